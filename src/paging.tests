import server/scenarios
import ./bodies { captan_label, label }
import ./farm {
  add_ingredient, add_label, correct_label, has_bad_field, hire, names_in, owner, read_list,
  with_server,
}

with scenarios

data Replaced { name: Text, preharvest_days: Int }
data CorrectionSeen is Json { replaced: Replaced }

test "ingredients, products and corrections are listed by name, and people as they were added" {
  with_server(() => {
    for name in ["Captan", "sulfur", "Boscalid"] { add_ingredient(name, "32") }
    for name in ["Zoe", "Al"] { _ = hire(name, "applicator") }

    // A label may add up to over 100 percent, or differ from another by inner spaces alone.
    blend = [("Captan", "80"), ("sulfur", "80")]
    add_label(captan_label("Captan 80"))
    add_label(label("Blend", blend))
    add_label(captan_label("Captan  80"))

    correct_label(captan_label("Captan 80", preharvest_days: 4))
    correct_label(label("Blend", blend, preharvest_days: 9))
    correct_label(captan_label("Captan 80", preharvest_days: 5))

    expect names_in("/ingredients") == ["Boscalid", "Captan", "sulfur"]
    expect names_in("/products") == ["Blend", "Captan  80", "Captan 80"]
    expect names_in("/people") == ["Zoe", "Al"]

    corrections = read_list<CorrectionSeen>("/label-corrections", limit: 2)
    expect corrections.map(one => "{one.replaced.name}: {one.replaced.preharvest_days}")
      == ["Blend: 3", "Captan 80: 3", "Captan 80: 4"]
  })
}

test "a page's limit is from 1 to 200" {
  with_server(() => {
    for limit in [1, 200] {
      expect owner().get("/ingredients?limit={limit}").status() == 200
    }

    for limit in [0, 201] {
      expect has_bad_field(owner().get("/ingredients?limit={limit}"), "limit")
    }
  })
}
