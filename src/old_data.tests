// Scenes on stores that earlier builds wrote. Don't write their files again.
import json { Json }
import server/scenarios
import ./bodies { at, captan, captan_on, crew, label, naming, new_times }
import ./farm {
  ids_in, log_captan, owner, post_field, post_ingredient, read_list, restart, set_clock, void_spray,
  with_files, with_key,
}

with scenarios

// This build took names that only look different, and didn't keep the season's first month.
const before_name_rule = embed "../test/before_name_rule/"

const before_bookings = embed "../test/before_bookings/"
const before_moves = embed "../test/before_moves/"

// This build let any spray close a booking for good, and took any times for one.
const before_reopening = embed "../test/before_reopening/"

// This build stored a spray's response in another shape than a booking's.
const before_tidying = embed "../test/before_tidying/"

// Each store's journal has had its trailing zeros cut off.
fn with_store(files: [(Str, [u8])], scene: fn()) {
  named = files.map(((name, bytes)) => ("data/{name}", bytes))
  with_files([], named.map(((path, bytes)) => (path[..], bytes)), () => {
    set_clock("01-06T09:00")
    scene()
  })
}

data Field is Json { id: Text, name: Text }
data Ingredient is Json { name: Text, limit_lb_per_acre: F64 }

fn limits() -> List<(Text, F64)> {
  read_list<Ingredient>("/ingredients", 50).map(one => (one.name, one.limit_lb_per_acre))
}

// Returns the path of the field that has this name.
fn field_named(name: Str) -> Text {
  field = read_list<Field>("/fields", 50).first_where(one => one.name == name)
  "/fields/{field?.id else panic("the store has that field")}"
}

fn booking_status(field: Str) -> Text { owner().get("{field}/bookings").text_at("items.0.status") }

// In the store from before moves, Al booked January 10 and January 20, and cancelled the second.
fn al() -> scenarios.TestClient {
  scenarios.as_user("Al").with_header("authorization", "Bearer [REDACTED]")
}

test "fields that were stored as twins stay apart, with their sprays" {
  with_store(before_name_rule, () => {
    fields = read_list<Field>("/fields", 50)
    expect fields.map(field => field.name) == ["North Block", "North  Block", "\u{200b}"]

    paths = fields.map(field => "/fields/{field.id}")
    expect paths.map(path => owner().get("{path}/sprays").int_at("items.size")) == [0, 1, 0]
    expect paths.map(path => {
      owner().get("{path}/clearance?at={at("01-07T07:00")}").json_at("cleared")
    }) == ["true", "false", "true"]

    expect paths.map(path => {
      log_captan(path, "01-06T06:00", "01-06T08:00").json_at("usage.ingredients.0.used_lb_per_acre")
    }) == ["4.000000", "8.000000", "4.000000"]
  })
}

test "ingredients that were stored as twins stay apart, with their limits" {
  with_store(before_name_rule, () => {
    expect limits()
      == [("Captan", 32), ("Copper  hydroxide", 9), ("Copper hydroxide", 6), ("\u{200b}", 1)]

    for name in ["copper%20%20hydroxide", "%E2%80%8B"] {
      expect owner().put("/ingredients/{name}/limit", `{"limit_lb_per_acre":7}`).status() == 200
    }

    expect limits()
      == [("Captan", 32), ("Copper  hydroxide", 7), ("Copper hydroxide", 6), ("\u{200b}", 7)]

    copper = label("Copper 80 WDG", [("COPPER  HYDROXIDE", "80")])
    expect owner().post("/products", copper).text_at("ingredients.0.name") == "Copper  hydroxide"
  })
}

test "a name that's like two stored twins leads to the one that's spaced as it is" {
  with_store(before_name_rule, () => {
    for (typed, stored) in [("NORTH  BLOCK", "North  Block"), (" north block", "North Block")] {
      refused = post_field(owner(), typed)
      expect refused.status() == 409 and refused.text_at("existing.name") == stored
    }

    either = post_field(owner(), "NorthBlock")
    expect either.status() == 409
    expect read_list<Field>("/fields", 50)[..2].has(json.decode<Field>(either.json_at("existing")))

    for name in ["Copper hydroxide", "Copper  hydroxide"] {
      expect post_ingredient(name.upper_ascii(), "1").text_at("existing.name") == name
    }

    // These are blank, and not the twins of the blank names that are stored.
    expect post_field(owner(), "\u{200b}").status() == 400
    expect post_ingredient("\u{200b}", "1").status() == 400
  })
}

test "the season starts in January until a start is given a month, which is then kept" {
  with_store(before_name_rule, () => {
    usage = "/fields/{read_list<Field>("/fields", 50)[1].id}/usage"
    expect owner().get(usage).int_at("first_month") == 1

    restart(7)
    restart(none)
    used = owner().get(usage)
    expect used.int_at("season") == 2026 and used.int_at("first_month") == 7
    expect used.json_at("ingredients.0.used_lb_per_acre") == "4.000000"
  })
}

test "a store from before bookings opens with none, and can take one" {
  with_store(before_bookings, () => {
    north = "/fields/{read_list<Field>("/fields", 50)[0].id}"
    expect owner().get("{north}/bookings").int_at("items.size") == 0
    expect owner().get("/open-bookings").int_at("items.size") == 0
    expect owner().get("/unsafe-dispatches").json_at("items.0.flags.0.booking") == "null"

    used = owner().get("{north}/usage")
    expect used.int_at("first_month") == 7
    expect used.json_at("ingredients.0.used_lb_per_acre") == "4.000000"
    expect used.json_at("ingredients.0.booked_lb_per_acre") == "0.000000"

    expect owner().post("{north}/bookings", captan_on("01-10")).status() == 201
    restart(none)
    expect owner().get("{north}/usage").json_at("ingredients.0.left_lb_per_acre") == "24.000000"
  })
}

test "bookings from before moves have none, even in the reply to a repeated cancel" {
  with_store(before_moves, () => {
    bookings = "/fields/{read_list<Field>("/fields", 50)[0].id}/bookings"
    listed = al().get(bookings)
    expect listed.text_at("items.0.status") == "cancelled"
    expect listed.text_at("items.1.status") == "open"
    expect listed.json_at("items.0.moves") == "[]" and listed.json_at("items.1.moves") == "[]"

    phone = with_key("cancel", al())
    again = phone.post("{bookings}/{listed.text_at("items.0.id")}/cancel", `{"reason":"Rain."}`)
    expect again.status() == 200 and again.body == listed.json_at("items.0")
  })
}

test "an open booking from before moves can be moved" {
  with_store(before_moves, () => {
    open = al().get("/open-bookings")
    path = "/fields/{open.text_at("items.0.field")}/bookings/{open.text_at("items.0.id")}/move"
    moved = al().post(path, new_times("01-12T06:00", "01-12T08:00"))
    expect moved.status() == 200 and moved.text_at("starts_at") == at("01-12T06:00")
    expect moved.text_at("moves.0.from.starts_at") == at("01-10T06:00")

    restart(none)
    expect al().get("/open-bookings").json_at("items") == "[{moved.body}]"
  })
}

// North's booking was closed by a spray dated 2020, and Hill's by one that was then voided.
test "a void reopens an older booking, but one whose spray was voided already stays done" {
  with_store(before_reopening, () => {
    (north, hill) = (field_named("North"), field_named("Hill"))
    expect booking_status(north) == "done" and booking_status(hill) == "done"

    voids = [north, hill].map(field => {
      id = owner().get("{field}/bookings").text_at("items.0.spray")
      void_spray(field, id).status()
    })

    expect voids == [200, 409]
    if each(false, true) { restart(none) }
    expect booking_status(north) == "open" and booking_status(hill) == "done"
  })
}

test "repeating an older spray and its void neither closes nor reopens its booking" {
  with_store(before_reopening, () => {
    hill = field_named("Hill")
    done = owner().get("{hill}/bookings")
    phone = with_key("void")
    expect void_spray(hill, done.text_at("items.0.spray"), phone).status() == 200

    named = naming(done.text_at("items.0.id"), captan_on("01-07"))
    again = with_key("spray").post("{hill}/sprays", named)
    expect again.contains("x-already-done") and again.json_at("booking_closed") == "false"
    expect owner().get("{hill}/bookings").body == done.body
  })
}

// Ridge's booking was for December 30 to January 2, and was then moved to start a day later.
test "an older booking that spans two seasons counts where it ends, and its requests repeat" {
  with_store(before_reopening, () => {
    ridge = field_named("Ridge")
    booking = owner().get("{ridge}/bookings")
    expect owner().get("{ridge}/usage?season=2028").json_at("ingredients.0.booked_lb_per_acre")
      == "4.000000"

    body = captan("12-30T06:00", "2028-01-02T08:00")
    again = with_key("book").post("{ridge}/bookings", body)
    expect again.status() == 201 and again.json_at("booking") == booking.json_at("items.0")

    path = "{ridge}/bookings/{booking.text_at("items.0.id")}/move"
    same_times = new_times("12-31T06:00", "2028-01-02T08:00")
    expect with_key("move").post(path, same_times).status() == 200
    expect owner().post(path, same_times).status() == 400
    expect owner().post(path, new_times("12-31T06:00", "12-31T08:00")).status() == 200
  })
}

test "times whose years could once be sent are still shown, and their booking can be moved" {
  with_store(before_reopening, () => {
    far = field_named("Far")
    expect owner().get("{far}/sprays").text_at("items.0.ends_at") == "-000001-01-01T00:00:00.000Z"
    expect owner().get("{far}/dispatches").text_at("items.0.ends_at")
      == "+010000-02-02T00:00:00.000Z"

    path = "{far}/bookings/{owner().get("{far}/bookings").text_at("items.0.id")}/move"
    moved = owner().post(path, new_times("01-12T06:00", "01-12T08:00"))
    expect moved.text_at("moves.0.from.ends_at") == "+010000-01-01T00:00:00.000Z"
  })
}

// On January 7, crews were sent to North for January 9 and 20, and the second was called off.
test "an older dispatch and call-off repeat as they were answered, until a spray holds the crew" {
  with_store(before_tidying, () => {
    set_clock("01-07T12:00")
    north = field_named("North")
    (phone, body) = (with_key("first"), crew("01-09T07:00", "01-09T15:00"))
    sent = phone.post("{north}/dispatches", body)
    expect sent.status() == 201 and sent.header("x-already-done") == "1"
    expect sent.body
      == `{"id":"066476dc7f1f08c8410f9d947cd82a91","field":"066476dc7f173897a307ba76bd941cc7",`
        + `"crew":"Blue","starts_at":"2027-01-09T07:00:00.000Z",`
        + `"ends_at":"2027-01-09T15:00:00.000Z","sent_by":"owner",`
        + `"sent_at":"2027-01-07T08:45:28.501Z","unsafe":false,"flags":[]}`

    second = ids_in("{north}/dispatches")[0]
    off = with_key("call-off").post("{north}/dispatches/{second}/call-off", "")
    expect off.status() == 200 and off.header("x-already-done") == "1"
    expect off.body
      == `{"id":"066476dc7f22f02f8d70d618cc228b5a","field":"066476dc7f173897a307ba76bd941cc7",`
        + `"crew":"Blue","starts_at":"2027-01-20T07:00:00.000Z",`
        + `"ends_at":"2027-01-20T15:00:00.000Z","sent_by":"owner",`
        + `"sent_at":"2027-01-07T08:45:28.502Z","called_off":{"by":"owner",`
        + `"at":"2027-01-07T08:45:28.503Z"},"unsafe":false,"flags":[]}`

    _ = log_captan(north, "01-07T06:00", "01-07T08:00")
    held = phone.post("{north}/dispatches", body)
    expect held.status() == 409 and held.header("x-already-done") == "1"
    expect held.text_at("earliest_safe_at") == at("01-10T08:00")
    expect held.text_at("dispatch.id") == sent.text_at("id")
    expect ids_in("{north}/dispatches").size == 2
  })
}

// Hill was booked for January 8, and a spray on January 7 closed that booking.
test "an older booking and its spray repeat with the ids that they were saved under" {
  with_store(before_tidying, () => {
    set_clock("01-07T12:00")
    hill = field_named("Hill")
    booked = with_key("book").post("{hill}/bookings", captan_on("01-08"))
    id = booked.text_at("booking.id")
    expect booked.status() == 201 and ids_in("{hill}/bookings") == [id]

    receipt = with_key("spray").post("{hill}/sprays", naming(id, captan_on("01-07")))
    expect receipt.status() == 201 and receipt.json_at("booking_closed") == "true"
    expect ids_in("{hill}/sprays") == [receipt.text_at("spray.id")]
    expect booked.contains("x-already-done") and receipt.contains("x-already-done")
  })
}
