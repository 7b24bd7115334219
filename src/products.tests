import server/scenarios
import ./bodies { at, captan_label, crew, label, spray_on }
import ./farm {
  add_field, add_ingredient, add_label, correct_label, log_captan, names_in, owner, post_correction,
  set_clock, set_up_captan, with_server,
}

with scenarios

test "a label is listed as it was entered, and its name can't be used again" {
  with_server(() => {
    add_ingredient("Captan", "32")
    expect owner().post("/products", captan_label()).status() == 201
    expect owner().post("/products", captan_label("Captan 80 wdg")).status() == 409

    listed = owner().get("/products")
    expect listed.int_at("items.size") == 1
    expect listed.json_at("items.0.ingredients") == `[{"name":"Captan","concentration":80.0000}]`
    expect listed.int_at("items.0.reentry_hours") == 24
    expect listed.int_at("items.0.preharvest_days") == 3
  })
}

test "a label can't name an ingredient that has no limit" {
  with_server(() => {
    refused = owner().post("/products", captan_label())
    expect refused.text_at("error") == "unknown_ingredient"
    expect refused.text_at("field") == "ingredients[0].name"
  })
}

test "a label with a missing or impossible figure is refused" {
  with_server(() => {
    add_ingredient("Captan", "32")
    active = `{"name":"captan","concentration":80}`
    for (good, bad) in [
      (`"reentry_hours":24,`, ""),
      (`"preharvest_days":3`, `"preharvest_days":-3`),
      (`"concentration":80`, `"concentration":0`),
      (`"concentration":80`, `"concentration":101`),
      (active, ""),
      (active, `{"name":"captan","concentration":40},{"name":"Captan","concentration":40}`),
    ] {
      expect owner().post("/products", captan_label().replace(good, bad)).status() == 400
    }
  })
}

test "a correction applies to sprays already logged, and flags crews that it makes unsafe" {
  with_server(() => {
    north = set_up_captan()
    _ = log_captan(north, "03-01T06:00", "03-01T08:00")
    expect owner().post("{north}/dispatches", crew("03-05T08:00", "03-05T17:00")).status() == 201

    correct_label(captan_label(concentration: "50", preharvest_days: 30))
    expect owner().get("/unsafe-dispatches").text_at("items.0.flags.0.until") == at("03-31T08:00")
    expect owner().get("{north}/usage").json_at("ingredients.0.used_lb_per_acre") == "2.500000"

    history = owner().get("/label-corrections")
    expect history.int_at("items.0.replaced.preharvest_days") == 3
    expect history.text_at("items.0.correction.by") == "owner"
  })
}

test "a correction needs a known product, and known ingredients" {
  with_server(() => {
    _ = set_up_captan()
    expect post_correction(captan_label("Captan 80 WP")).status() == 404
    refused = post_correction(label("Captan 80 WDG", [("captn", "80")]))
    expect refused.text_at("field") == "label.ingredients[0].name"
  })
}

test "a correction respells its product, but a hold keeps the name that its spray gave" {
  with_server(() => {
    set_clock("01-07T12:00")
    add_ingredient("Captan", "32")
    add_label(captan_label("Captan 80"))
    north = add_field("North")
    expect owner().post("{north}/sprays", spray_on("01-07", "Captan 80")).status() == 201

    correct_label(captan_label(" CAPTAN 80 ", preharvest_days: 5))
    expect names_in("/products") == [" CAPTAN 80 "]
    expect owner().get("/label-corrections").text_at("items.0.replaced.name") == "Captan 80"

    held = owner().get("{north}/clearance?at={at("01-09T07:00")}")
    expect held.int_at("holds.size") == 1 and held.text_at("holds.0.cause") == "preharvest"
    expect held.text_at("holds.0.until") == at("01-12T08:00")
    expect held.text_at("holds.0.product") == "Captan 80"
  })
}
