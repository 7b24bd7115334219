// Scenes about the whole server.
import server/scenarios { anonymous, kill, start }
import ./farm { add_field, owner, with_server }

with scenarios

test "nobody gets in without a token" {
  with_server(() => {
    expect anonymous().get("/fields").status() == 401
    expect anonymous().with_header("authorization", "Bearer a-guess").get("/fields").status() == 401
  })
}

test "a field survives a crash" {
  with_server(() => {
    _ = add_field("North")
    kill()
    start([])
    expect owner().get("/fields").text_at("items.0.name") == "North"
  })
}
