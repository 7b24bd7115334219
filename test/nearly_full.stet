// Has an applicator fill the built server's memory, and tries what has to work even then.
import exec
import json { Json }
import web
import ./largest { Portion, Saved, most }

const at = Moment.from_seconds(1_590_000_000)  // in May 2020

// The sprays are spread over these, so that their receipts take little memory.
const field_count = 1_000

data Hired is Json { id: Text, token: Text }

data BookedSpray is Json {
  starts_at: Moment,
  ends_at: Moment,
  products: List<Portion>,
  booking: Text,
}

data Receipt is Json { spray: Saved, booking_closed: Bool }

fn post(api: web.Client, path: Url, body: Str, headers: [(Str, Str)] = []) -> web.Response {
  request = web.Request { method: "POST", headers, body: :bytes("application/json", body) }
  :response(response) = api.send(path, request) else panic("the server didn't answer")
  response
}

// Logs the largest sprays until one is refused for lack of room. Some are repeated on the way,
// since the store keeps only short responses once memory is half full.
fn fill(api: web.Client, fields: [Text], round: Int) {
  spray = largest.spray(at)
  for i in 0..50_000 {
    path: Url = "/fields/{fields[i % fields.size]}/sprays"
    key = "spray-{round}-{i}"
    first = post(api, path, spray, [("idempotency-key", key)])
    if first.status == 507 { return }
    if first.status != 201 { panic("a spray got {first.status}") }
    if i % 100 == 0 and post(api, path, spray, [("idempotency-key", key)]).body != first.body {
      panic("a repeated spray didn't get its receipt")
    }
  }

  panic("memory never ran short")
}

const small_spray = """
  \{"starts_at":"2020-05-01T06:00:00Z","ends_at":"2020-05-01T08:00:00Z",
  "products":[\{"name":"Captan 80","rate_per_acre":5,"unit":"lb"}]}
  """

// All that it takes to log a spray has to fit in the store's reserve.
fn log_on_new_field(api: web.Client, name: Str) {
  added = post(api, "/fields", json.object().put("name", name).finish())
  if added.status != 201 { panic("a new field got {added.status}") }
  logged = post(api, "/fields/{added.parse_json<Saved>().id}/sprays", small_spray)
  if logged.status != 201 { panic("a small spray got {logged.status}") }
}

// Closing a booking rewrites its large row, which mustn't cost a small spray its place.
fn log_booked(api: web.Client, field: Str, booking: Str) -> Saved {
  now = Clock.now()
  last = Portion { name: largest.long_name("product", most - 1), rate_per_acre: 1, unit: "gal" }
  body = json.encode(BookedSpray { starts_at: now, ends_at: now, products: [last], booking })
  receipt = api.post_json<Receipt>("/fields/{field}/sprays", body)
  if not receipt.booking_closed { panic("the booking is still open") }
  receipt.spray
}

fn main() {
  var server = largest.start(memory: "128M")
  owner = largest.client()
  largest.enter_labels(owner)
  hired = owner.post_json<Hired>("/people", `{"name":"Al","role":"applicator"}`)
  al = largest.client_with(hired.token)
  fields = List.filled_by(field_count, i => {
    al.post_json<Saved>("/fields", json.object().put("name", "Field {i}").finish()).id
  })

  plan = largest.booking(Clock.now() + 12h)
  bookings = fields[..10].map(
    field => al.post_json<largest.Booked>("/fields/{field}/bookings", plan).booking.id
  )

  // A megabyte of moves mustn't keep the spray that closes their booking out of the log.
  later = largest.move_to(Clock.now() + 18h)
  for _ in 0..500 {
    _ = al.post_json<Saved>("/fields/{fields[0]}/bookings/{bookings[0]}/move", later)
  }

  // Memory that's freed may make a little room, so one round could pass by luck.
  for round, booking in bookings {
    fill(al, fields, round)
    log_on_new_field(al, "New {round}")
    spray = log_booked(al, fields[round], booking)

    // The void has to reopen the booking, or the spray couldn't close it again.
    void: Url = "/fields/{fields[round]}/sprays/{spray.id}/void"
    _ = owner.post_json<Saved>(void, `{"reason":"a slip"}`)
    _ = log_booked(al, fields[round], booking)
  }

  _ = owner.request("/people/{hired.id}/token", web.Request { method: "DELETE" })
  if exec.stop(server, :term, 10s) is not :exited(0) { panic("the server didn't stop cleanly") }
}
