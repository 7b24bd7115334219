import tasks
import server/scenarios
import ./bodies { crew }
import ./farm { hire, owner, set_clock, set_up_captan, with_server }

with scenarios

test "a manager can issue tokens, and an applicator can't" {
  with_server(() => {
    (meg, meg_id) = hire("Meg", "manager")
    (al, _) = hire("Al", "applicator")
    expect meg.post("/people", `{"name":"Bo","role":"manager"}`).status() == 201
    expect al.post("/people", `{"name":"Al","role":"manager"}`).status() == 403
    expect al.delete("/people/{meg_id}/token").status() == 403
    expect al.post("/fields", `{"name":"North"}`).status() == 201
  })
}

test "a revoked token stops working, and its holder stays on the list" {
  with_server(() => {
    (al, id) = hire("Al", "applicator")
    expect owner().delete("/people/{id}/token").status() == 204
    expect al.get("/fields").status() == 401
    expect owner().get("/people").json_at("items.0.has_token") == "false"
    expect owner().delete("/people/nobody/token").status() == 404
  })
}

test "a token outlives that of the manager who issued it" {
  with_server(() => {
    set_clock("01-07T12:00")
    north = set_up_captan()
    (first, first_id) = hire("Meg", "manager")
    (second, _) = hire("Sam", "manager", by: first)
    expect owner().delete("/people/{first_id}/token").status() == 204

    body = crew("01-10T07:00", "01-10T15:00")
    expect first.post("{north}/dispatches", body).status() == 401
    expect second.post("{north}/dispatches", body).status() == 201
  })
}

test "a request that's under way when its token is revoked saves nothing afterwards" {
  with_server(() => {
    (al, id) = hire("Al", "applicator")
    replies = simulate(only: [], () => tasks.map_index(4, i => {
      if i > 0 { return al.post("/fields", "\{\"name\":\"Field {i}\"}") }
      expect owner().delete("/people/{id}/token").status() == 204
      owner().get("/fields")
    }))

    saved = replies[1..].count(reply => reply.status() == 201)
    expect saved + replies[1..].count(reply => reply.status() == 401) == 3
    expect replies[0].int_at("items.size") == saved
    expect owner().get("/fields").int_at("items.size") == saved
  })
}
