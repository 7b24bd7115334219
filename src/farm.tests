// Helpers for the scenes, which run the real server on a simulated network, disk and clock. Each
// scene starts on 2027-03-01, just after 09:00 UTC.
import json { Json }
import time
import server/scenarios { Reply, TestClient, as_user, move_clock }
import ./bodies { at, captan, captan_label, captan_on }
import ./main

const owner_token = "the-owner's-long-token"

pub fn with_server(scene: fn()) { with_settings([], scene) }

pub fn with_settings(more: [Str], scene: fn()) { with_files(more, [], scene) }

pub fn with_files(more: [Str], files: [(Str, [u8])], scene: fn()) {
  token = "OWNER_TOKEN={owner_token}"
  var settings: List<Str> = [token]
  settings.extend(more)
  scenarios.run(main.main, settings: settings, files: files, scene)
}

// A scene's variables last from one start to the next, and an empty one counts as not set.
pub fn restart(first_month: Int?) {
  scenarios.start(["SEASON_START_MONTH={first_month.map(month => "{month}") else ""}"])
}

pub fn set_clock(to: Str) {
  move_clock((time.parse(at(to)) else panic("that's a time")) - Clock.now())
}

pub fn owner() -> TestClient {
  as_user("owner").with_header("authorization", "Bearer {owner_token}")
}

// Returns a client who sends this idempotency key with every request.
pub fn with_key(key: Str, client: TestClient = owner()) -> TestClient {
  client.with_header("idempotency-key", key)
}

// Issues a token, and returns its holder with their id.
pub fn hire(name: Str, role: Str, by: TestClient = owner()) -> (TestClient, Text) {
  reply = by.post("/people", json.object().put("name", name).put("role", role).finish())
  (
    as_user(name).with_header("authorization", "Bearer {reply.text_at("token")}"),
    reply.text_at("id"),
  )
}

pub fn post_field(by: TestClient, name: Str) -> Reply {
  by.post("/fields", json.object().put("name", name).finish())
}

// Returns the new field's path.
pub fn add_field(name: Str) -> Text { "/fields/{post_field(owner(), name).text_at("id")}" }

pub fn post_ingredient(name: Str, limit: Str) -> Reply {
  owner().post("/ingredients", "\{\"name\":{json.quote(name)},\"limit_lb_per_acre\":{limit}}")
}

pub fn add_ingredient(name: Str, limit: Str) { expect post_ingredient(name, limit).status() == 201 }

pub fn add_label(body: Str) { expect owner().post("/products", body).status() == 201 }

pub fn post_correction(body: Str, by: TestClient = owner()) -> Reply {
  by.post("/label-corrections", "\{\"label\":{body},\"reason\":\"misread\"}")
}

pub fn correct_label(body: Str) { expect post_correction(body).status() == 200 }

// Enters captan with a limit of 32 lb, its label and a field, and returns the field's path.
pub fn set_up_captan(field: Str = "North") -> Text {
  add_ingredient("Captan", "32")
  add_label(captan_label())
  add_field(field)
}

pub fn log_captan(field: Str, start: Str, end: Str, pounds: Str = "5") -> Reply {
  reply = owner().post("{field}/sprays", captan(start, end, pounds))
  expect reply.status() == 201
  reply
}

pub fn void_spray(field: Str, id: Str, by: TestClient = owner()) -> Reply {
  by.post("{field}/sprays/{id}/void", `{"reason":"a slip"}`)
}

pub fn post_plan(field: Str, body: Str, by: TestClient = owner()) -> Reply {
  by.post("{field}/plan-checks", body)
}

// Books captan for May 1 from 06:00 to 08:00, and passes on the field's path and the booking's id.
pub fn with_booking(scene: fn(Text, Text)) {
  with_server(() => {
    north = set_up_captan()
    booked = owner().post("{north}/bookings", captan_on("05-01"))
    expect booked.status() == 201
    scene(north, booked.text_at("booking.id"))
  })
}

pub fn is_refused(reply: Reply, code: Str) -> Bool {
  reply.status() == 409 and reply.text_at("error") == code
}

pub fn has_bad_field(reply: Reply, name: Str) -> Bool {
  reply.status() == 400 and reply.text_at("field") == name
}

// Returns the items of all of a list's pages.
pub fn read_list<T: Json + Copy + Owned>(path: Str, limit: Int) -> List<T> {
  var items = List<T>(), from = ""
  loop {
    page = owner().get("{path}?limit={limit}&from={from}")
    items.append(json.decode<List<T>>(page.json_at("items")))
    if page.json_at("next") == "null" { return items }
    from = page.text_at("next")
  }
}

data Item is Json { id: Text }

// Returns the ids in a list. Its pages are short, so that most lists have several.
pub fn ids_in(path: Str) -> List<Text> { read_list<Item>(path, limit: 2).map(one => one.id) }

data Named is Json { name: Text }

pub fn names_in(path: Str) -> List<Text> { read_list<Named>(path, limit: 2).map(one => one.name) }
