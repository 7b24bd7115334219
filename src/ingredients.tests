import server/scenarios
import ./farm { add_ingredient, owner, post_ingredient, with_server }

with scenarios

test "an ingredient has one limit, however its name is typed" {
  with_server(() => {
    add_ingredient("Captan", "32")
    again = owner().post("/ingredients", `{"name":"CAPTAN ","limit_lb_per_acre":64}`)
    expect again.text_at("error") == "name_taken"

    expect owner().put("/ingredients/captan/limit", `{"limit_lb_per_acre":0.047}`).status() == 200
    expect owner().get("/ingredients").json_at("items")
      == `[{"name":"Captan","limit_lb_per_acre":0.047000}]`
  })
}

test "a limit needs a known ingredient, and an amount that's kept exactly" {
  with_server(() => {
    add_ingredient("Captan", "32")
    expect owner().put("/ingredients/captn/limit", `{"limit_lb_per_acre":1}`).status() == 404
    for bad in ["-1", "0.0000001", "1e30", "null"] {
      expect owner().put("/ingredients/captan/limit", "\{\"limit_lb_per_acre\":{bad}}").status()
        == 400
    }
  })
}

test "a name that only looks different doesn't give an ingredient a second limit" {
  with_server(() => {
    add_ingredient("Copper hydroxide", "6")
    refused = post_ingredient("Copper  hydroxide", "9")
    expect refused.status() == 409 and refused.text_at("error") == "name_taken"
    expect refused.json_at("existing") == `{"name":"Copper hydroxide"}`
    expect owner().get("/ingredients").json_at("items")
      == `[{"name":"Copper hydroxide","limit_lb_per_acre":6.000000}]`
  })
}

test "a limit can be changed for a name that has a slash or a comma" {
  with_server(() => {
    for (name, in_path) in [("Copper/zinc", "copper%2Fzinc"), ("2,4-D", "2,4-d")] {
      add_ingredient(name, "32")
      changed = owner().put("/ingredients/{in_path}/limit", `{"limit_lb_per_acre":2}`)
      expect changed.status() == 200 and changed.text_at("name") == name
      expect changed.json_at("limit_lb_per_acre") == "2.000000"
    }
  })
}
