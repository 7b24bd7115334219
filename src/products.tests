import server/scenarios
import ./farm { add_ingredient, captan_label, owner, with_server }

with scenarios

test "a label is listed as it was entered, and its name can't be used again" {
  with_server(() => {
    add_ingredient("Captan", "32")
    expect owner().post("/products", captan_label).status() == 201
    expect owner().post("/products", captan_label.replace("WDG", "wdg")).status() == 409

    listed = owner().get("/products")
    expect listed.int_at("items.size") == 1
    expect listed.json_at("items.0.ingredients") == `[{"name":"Captan","concentration":80.0000}]`
    expect listed.int_at("items.0.reentry_hours") == 24
    expect listed.int_at("items.0.preharvest_days") == 3
  })
}

test "a label can't name an ingredient that has no limit" {
  with_server(() => {
    refused = owner().post("/products", captan_label)
    expect refused.text_at("error") == "unknown_ingredient"
    expect refused.text_at("field") == "ingredients[0].name"
  })
}

test "a label with a missing or impossible figure is refused" {
  with_server(() => {
    add_ingredient("Captan", "32")
    active = `{"name":"captan","concentration":80}`
    for (good, bad) in [
      (`"reentry_hours":24,`, ""),
      (`"preharvest_days":3`, `"preharvest_days":-3`),
      (`"concentration":80`, `"concentration":0`),
      (`"concentration":80`, `"concentration":101`),
      (active, ""),
      (active, `{"name":"captan","concentration":40},{"name":"Captan","concentration":40}`),
    ] {
      expect owner().post("/products", captan_label.replace(good, bad)).status() == 400
    }
  })
}
