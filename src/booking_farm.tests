// Helpers for the scenes about bookings, which share a farm with one field and two applicators.
import json { Json }
import server/scenarios { Reply, TestClient }
import ./bodies { at, crew, naming }
import ./farm {
  hire, owner, post_plan, read_list, set_clock, set_up_captan, void_spray, with_server,
}
import ./spray_json { PortionJson }
import ./state { Correction }

// `field` is the path of North, and Al and Bo are applicators.
pub data Farm { field: Text, al: TestClient, al_id: Text, bo: TestClient }

// The scene starts on January 7 at noon.
pub fn with_farm(scene: fn(Farm)) {
  with_server(() => {
    set_clock("01-07T12:00")
    ((al, al_id), (bo, _)) = (hire("Al", "applicator"), hire("Bo", "applicator"))
    scene(Farm { field: set_up_captan(), al, al_id, bo })
  })
}

pub fn Farm.plan(self, body: Str) -> Reply { post_plan(@field, body, @al) }
pub fn Farm.book(self, body: Str) -> Reply { @al.post("{@field}/bookings", body) }

pub fn Farm.cancel(self, by: TestClient, id: Str) -> Reply {
  by.post("{@field}/bookings/{id}/cancel", `{"reason":"Rain."}`)
}

pub fn Farm.move(self, by: TestClient, id: Str, body: Str) -> Reply {
  by.post("{@field}/bookings/{id}/move", body)
}

// Logs a spray that names the booking.
pub fn Farm.log(self, by: TestClient, booking: Str, body: Str) -> Reply {
  receipt = by.post("{@field}/sprays", naming(booking, body))
  expect receipt.status() == 201
  receipt
}

pub fn Farm.void(self, receipt: Reply) -> Reply { void_spray(@field, receipt.text_at("spray.id")) }

pub fn Farm.send(self, start: Str, end: Str) -> Reply {
  owner().post("{@field}/dispatches", crew(start, end))
}

pub fn Farm.clearance(self, start: Str, end: Str? = none) -> Reply {
  until = end.map(given => "&until={at(given)}") else ""
  @al.get("{@field}/clearance?at={at(start)}{until}")
}

pub fn Farm.usage(self) -> Reply { @al.get("{@field}/usage") }
pub fn Farm.pounds(self) -> (F64, F64, F64) { pounds_at(@usage(), "ingredients.0") }

data Pounds is Json { used_lb_per_acre: F64, booked_lb_per_acre: F64, left_lb_per_acre: F64 }

// Returns what's used, booked and left.
pub fn pounds_at(reply: Reply, path: Str) -> (F64, F64, F64) {
  shown = json.decode<Pounds>(reply.json_at(path))
  (shown.used_lb_per_acre, shown.booked_lb_per_acre, shown.left_lb_per_acre)
}

pub type Status = open | done | cancelled
pub data Times { starts_at: Moment, ends_at: Moment }
pub data MoveSeen { by: Text, at: Moment, reason: Text, from: Times }

pub data BookingSeen is Json {
  id: Text,
  field: Text,
  starts_at: Moment,
  ends_at: Moment,
  products: List<PortionJson>,
  booked_by: Text,
  booked_at: Moment,
  status: Status,
  spray: Text?,
  cancelled: Correction?,
  moves: List<MoveSeen>,
}

// Returns the field's bookings as JSON.
pub fn Farm.bookings(self) -> Text { @al.get("{@field}/bookings").json_at("items") }

pub fn Farm.booking(self, id: Str) -> BookingSeen {
  all = read_list<BookingSeen>("{@field}/bookings", limit: 50)
  all.first_where(one => one.id == id) else panic("it was booked")
}

pub fn closed_it(receipt: Reply) -> Bool { json.decode<Bool>(receipt.json_at("booking_closed")) }

// Returns the JSON of a hold by a booking of captan.
pub fn hold(booking: Str, cause: Str, until: Str?) -> Text {
  shown = until.map(end => json.quote(at(end))) else "null"
  source = "\"spray\":null,\"booking\":\"{booking}\""
  "\{{source},\"product\":\"Captan 80 WDG\",\"cause\":\"{cause}\",\"until\":{shown}}"
}
