import server/scenarios
import ./farm { add_field, owner, with_server }

with scenarios

test "fields are listed in pages, in the order that they were added" {
  with_server(() => {
    for name in ["North", "Creek", "Hill"] { _ = add_field(name) }
    first = owner().get("/fields?limit=2")
    expect first.text_at("items.0.name") == "North" and first.int_at("items.size") == 2

    second = owner().get("/fields?from={first.text_at("next")}")
    expect second.text_at("items.0.name") == "Hill" and second.json_at("next") == "null"
  })
}

test "two fields can't share a name, however it's typed" {
  with_server(() => {
    _ = add_field("North")
    expect owner().post("/fields", `{"name":" north"}`).text_at("error") == "name_taken"
    expect owner().post("/fields", `{"name":" "}`).status() == 400
  })
}
