// Scenes about the whole server.
import server/access_test { Customer }
import server/request_search
import server/scenarios { anonymous, kill, start }
import ./farm { add_field, add_ingredient, captan_label, hire, owner, with_server }

with scenarios

test "nobody gets in without a token" {
  with_server(() => {
    expect anonymous().get("/fields").status() == 401
    expect anonymous().with_header("authorization", "Bearer a-guess").get("/fields").status() == 401
  })
}

test "a field survives a crash" {
  with_server(() => {
    _ = add_field("North")
    kill()
    start([])
    expect owner().get("/fields").text_at("items.0.name") == "North"
  })
}

// The next two tests find each route by themselves. A server has one farm, whose people share
// everything, so they're about roles and revoked tokens.
fn set_up_people(name: Str) -> Customer {
  (manager, _) = hire("{name} manager", "manager")
  (applicator, _) = hire("{name} applicator", "applicator")
  (leaver, leaver_id) = hire("{name} leaver", "manager")
  _ = manager.delete("/people/{leaver_id}/token")
  _ = add_field("{name} field")
  add_ingredient(name, "10")
  _ = manager.put("/ingredients/{name}/limit", `{"limit_lb_per_acre":5}`)
  _ = manager.post("/products", captan_label.replace("captan", name).replace("Captan", name))
  Customer {
    people: [manager, applicator],
    refused: [
      (applicator, "POST PUT PATCH DELETE /* except /fields"),
      (leaver, "/* except /healthz"),
    ],
  }
}

test "each route refuses those who may not use it" {
  set_time_limit(5m)
  access_test.run(with_server, set_up_people, [:shared("/*")])
}

test "no sequence of requests breaks a rule" (seed: request_search.Seed) {
  set_time_limit(5m)
  request_search.run(with_server, seed, set_up_people)
}
