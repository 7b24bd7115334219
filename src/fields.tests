import server/scenarios
import ./bodies { at, captan_on, crew }
import ./farm { add_field, hire, owner, post_field, set_clock, set_up_captan, with_server }

with scenarios

test "fields are listed in pages, in the order that they were added" {
  with_server(() => {
    for name in ["North", "Creek", "Hill"] { _ = add_field(name) }
    first = owner().get("/fields?limit=2")
    expect first.text_at("items.0.name") == "North" and first.int_at("items.size") == 2

    second = owner().get("/fields?from={first.text_at("next")}")
    expect second.text_at("items.0.name") == "Hill" and second.json_at("next") == "null"
  })
}

test "two fields can't share a name, however it's typed" {
  with_server(() => {
    _ = add_field("North")
    expect owner().post("/fields", `{"name":" north"}`).text_at("error") == "name_taken"
    expect owner().post("/fields", `{"name":" "}`).status() == 400
  })
}

test "a name that only looks different leads to the real field, whose spray then holds its crew" {
  with_server(() => {
    set_clock("01-06T09:00")
    north = set_up_captan("North Block")
    (al, _) = hire("Al", "applicator")
    for name in ["North  Block", "northblock", "North\u{a0}Block", "North\u{200b} Block"] {
      refused = post_field(al, name)
      expect refused.status() == 409 and refused.text_at("error") == "name_taken"
      expect "/fields/{refused.text_at("existing.id")}" == north
      expect refused.text_at("existing.name") == "North Block"
    }

    expect owner().get("/fields").int_at("items.size") == 1

    expect al.post("{north}/sprays", captan_on("01-05")).status() == 201
    held = owner().post("{north}/dispatches", crew("01-07T07:00", "01-07T15:00"))
    expect held.status() == 409 and held.text_at("earliest_safe_at") == at("01-08T08:00")
  })
}

test "any other difference makes another field" {
  with_server(() => {
    _ = set_up_captan("North Block")
    for name in ["North-Block", "Block 1-2", "Block 12", "Captan"] {
      expect post_field(owner(), name).status() == 201
    }

    refused = post_field(owner(), "Block 1 2")
    expect refused.status() == 409 and refused.text_at("existing.name") == "Block 12"
    expect post_field(owner(), "\u{200b}").status() == 400
  })
}
