import server/scenarios
import ./farm { hire, owner, with_server }

with scenarios

test "a manager can issue tokens, and an applicator can't" {
  with_server(() => {
    (meg, meg_id) = hire("Meg", "manager")
    (al, _) = hire("Al", "applicator")
    expect meg.post("/people", `{"name":"Bo","role":"manager"}`).status() == 201
    expect al.post("/people", `{"name":"Al","role":"manager"}`).status() == 403
    expect al.delete("/people/{meg_id}/token").status() == 403
    expect al.post("/fields", `{"name":"North"}`).status() == 201
  })
}

test "a revoked token stops working, and its holder stays on the list" {
  with_server(() => {
    (al, id) = hire("Al", "applicator")
    expect owner().delete("/people/{id}/token").status() == 204
    expect al.get("/fields").status() == 401
    expect owner().get("/people").json_at("items.0.has_token") == "false"
    expect owner().delete("/people/nobody/token").status() == 404
  })
}
