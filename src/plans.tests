import server/scenarios { Reply }
import ./bodies { crew, label, portion, spray }
import ./farm {
  add_field, add_ingredient, add_label, log_captan, owner, post_plan, set_up_captan, with_server,
}

with scenarios

fn set_up_premix() -> Text {
  north = set_up_captan()
  add_ingredient("Sulfur", "100")
  actives = [("CAPTAN", "4"), ("Sulfur", "1")]
  add_label(label("Orchard Duo", actives, "lb_per_gal", reentry_hours: 12, preharvest_days: 7))
  north
}

fn check_mix(field: Str, mix: [Text]) -> Reply {
  post_plan(field, spray("03-02T06:00", "03-02T08:00", mix))
}

test "a limit adds up across differently named products, and may be reached but not passed" {
  with_server(() => {
    north = set_up_premix()
    _ = log_captan(north, "02-01T06:00", "02-01T08:00", pounds: "35")  // 28 of the 32 lb
    expect check_mix(north, [portion("Orchard Duo", "128", "fl_oz")]).json_at("approved") == "true"

    refused = check_mix(north, [portion("Orchard Duo", "128.0001", "fl_oz")])
    expect refused.status() == 409 and refused.text_at("error") == "over_limit"
    expect refused.text_at("ingredients.0.so_far.name") == "Captan"
    expect refused.json_at("ingredients.0.so_far.left_lb_per_acre") == "4.000000"
    expect refused.json_at("ingredients.0.planned_lb_per_acre") == "4.000004"
    expect [0, 1].map(i => refused.json_at("ingredients.{i}.fits")) == ["false", "true"]
    expect owner().get("{north}/sprays").int_at("items.size") == 1
  })
}

test "products that each fit are refused together in one tank" {
  with_server(() => {
    north = set_up_premix()
    (dry, liquid) = (portion("Captan 80 WDG", "25", "lb"), portion("Orchard Duo", "5", "gal"))
    expect check_mix(north, [dry]).status() == 200 and check_mix(north, [liquid]).status() == 200
    expect check_mix(north, [dry, liquid]).status() == 409
      and check_mix(north, [dry, dry]).status() == 409
  })
}

test "a used-up limit doesn't touch other fields, seasons or ingredients" {
  with_server(() => {
    north = set_up_premix()
    _ = owner().post("{north}/sprays", spray("02-01T06:00", "02-01T08:00", [
      portion("Orchard Duo", "1", "gal"),
    ]))
    _ = owner().put("/ingredients/sulfur/limit", `{"limit_lb_per_acre":0.5}`)
    mix = [portion("Orchard Duo", "1", "pt")]
    expect check_mix(north, mix).status() == 409
    expect check_mix(add_field("Hill"), mix).status() == 200
    expect check_mix(north, [portion("Captan 80 WDG", "5", "lb")]).status() == 200

    for (year, status) in [(2028, 200), (2026, 400)] {
      body = spray("{year}-03-02T06:00", "{year}-03-02T08:00", mix)
      expect post_plan(north, body).status() == status
    }
  })
}

test "a plan isn't approved if it or the season's log can't be counted" {
  with_server(() => {
    north = set_up_captan()
    mystery = [portion("Mystery", "1", "pt")]
    expect check_mix(north, mystery).text_at("uncounted.0.cause") == "label_missing"
    expect check_mix(north, [portion("Captan 80 WDG", "1", "pt")]).text_at("error")
      == "cannot_count"

    _ = owner().post("{north}/sprays", spray("02-01T06:00", "02-01T08:00", mystery))
    expect check_mix(north, [portion("Captan 80 WDG", "1", "lb")]).text_at("error")
      == "cannot_count"
  })
}

test "a plan is warned of the crews that it would make unsafe" {
  with_server(() => {
    north = set_up_captan()
    id = owner().post("{north}/dispatches", crew("03-03T08:00", "03-03T17:00")).text_at("id")
    expect check_mix(north, [portion("Captan 80 WDG", "1", "lb")])
        .text_at("dispatches_at_risk.0.id")
      == id
    expect owner().get("/unsafe-dispatches").int_at("items.size") == 0
  })
}
