// Scenes about the whole server.
import tasks
import server/access_test { Customer }
import server/request_search
import server/scenarios { Reply, anonymous, kill, start }
import ./bodies { at, captan, captan_on, crew, label, new_times, portion, spray }
import ./farm {
  add_field, add_ingredient, hire, owner, post_correction, post_plan, with_booking, with_key,
  with_server,
}

with scenarios

test "nobody gets in without a token" {
  with_server(() => {
    expect anonymous().get("/fields").status() == 401
    expect anonymous().with_header("authorization", "Bearer a-guess").get("/fields").status() == 401
  })
}

test "the server won't start with an owner's token that's missing or short enough to guess" {
  scenarios.run(main, autostart: false, () => {
    ended = scenarios.run_command(each("", "OWNER_TOKEN=", "OWNER_TOKEN=fifteen-letters"))
    expect ended.exit_code == 2 and ended.stderr.contains("OWNER_TOKEN")
  })
}

test "a field survives a crash" {
  with_server(() => {
    _ = add_field("North")
    kill()
    start([])
    expect owner().get("/fields").text_at("items.0.name") == "North"
  })
}

fn log_spray(field: Str, number: Int) -> Reply {
  body = captan_on("03-01", "2")
  with_key("key-{number}").post("{field}/sprays", body)
}

// This runs many times, each with a different fault inside `simulate`: a crash, a power loss, a
// full disk or a failed sync.
test "whatever fails, an acknowledged spray is kept and a retry doesn't log it twice" {
  with_server(() => {
    north = add_field("North")
    replies = simulate(() => tasks.map_index(3, number => log_spray(north, number)))
    log = owner().get("{north}/sprays")
    for reply in replies {
      if reply.end is :status(201) { expect log.contains(reply.text_at("spray.id")) }
    }

    retries = tasks.map_index(3, number => log_spray(north, number))
    expect retries.all(reply => reply.status() == 201)
    expect owner().get("{north}/sprays").int_at("items.size") == 3
  })
}

const open_to_applicators: List<Text> = [
  "/fields",
  "/fields/:field/sprays",
  "/fields/:field/plan-checks",
  "/fields/:field/bookings",
  "/fields/:field/bookings/:id/cancel",
  "/fields/:field/bookings/:id/move",
]

// The next two tests find each route by themselves. A server has one farm, whose people share
// everything, so they're about roles and revoked tokens.
fn set_up_people(name: Str) -> Customer {
  (manager, _) = hire("{name} manager", "manager")
  (applicator, _) = hire("{name} applicator", "applicator")
  (leaver, leaver_id) = hire("{name} leaver", "manager")
  _ = manager.delete("/people/{leaver_id}/token")
  field = add_field("{name} field")
  add_ingredient(name, "10")
  _ = manager.put("/ingredients/{name}/limit", `{"limit_lb_per_acre":5}`)
  dry = label("{name} 80 WDG", [(name, "80")])
  _ = manager.post("/products", dry)
  _ = post_correction(dry, manager)
  mix = [portion("{name} 80 WDG", "2", "lb")]
  _ = applicator.post("{field}/sprays", spray("02-01T06:00", "02-01T08:00", mix))
  _ = manager.post("{field}/dispatches", crew("03-02T08:00", "03-02T17:00"))
  _ = post_plan(field, spray("04-01T06:00", "04-01T08:00", mix), applicator)
  booked = applicator.post("{field}/bookings", spray("04-01T06:00", "04-01T08:00", mix))
  booking = "{field}/bookings/{booked.text_at("booking.id")}"
  _ = applicator.post("{booking}/move", new_times("04-02T06:00", "04-02T08:00"))
  _ = manager.post("/products", label("{name} 80 L", [(name, "80")], "lb_per_gal"))
  for unit in ["gal", "qt", "pt", "fl_oz"] {
    liquid_mix = [portion("{name} 80 L", "0.01", unit)]
    for route in ["plan-checks", "bookings"] {
      _ = applicator.post("{field}/{route}", spray("04-01T06:00", "04-01T08:00", liquid_mix))
    }
  }

  Customer {
    people: [manager, applicator],
    refused: [
      (applicator, "POST PUT PATCH DELETE /* except {open_to_applicators.join(" ")}"),
      (leaver, "/* except /healthz"),
    ],
  }
}

test "each route refuses those who may not use it" {
  set_time_limit(5m)
  access_test.run(with_server, set_up_people, [:shared("/*")])
}

test "no sequence of requests breaks a rule" (seed: request_search.Seed) {
  set_time_limit(5m)
  request_search.run(with_server, seed, set_up_people)
}

// Each place where a caller sends a time.
table TimeSlot  | route: Str          | key: Str {
  spray_start   | "sprays"            | "starts_at"
  spray_end     | "sprays"            | "ends_at"
  plan_start    | "plan-checks"       | "starts_at"
  plan_end      | "plan-checks"       | "ends_at"
  booking_start | "bookings"          | "starts_at"
  booking_end   | "bookings"          | "ends_at"
  move_start    | "move"              | "starts_at"
  move_end      | "move"              | "ends_at"
  crew_start    | "dispatches"        | "starts_at"
  crew_end      | "dispatches"        | "ends_at"
  visit_start   | "clearance"         | "at"
  visit_end     | "clearance"         | "until"
  unsafe_since  | "unsafe-dispatches" | "ends_after"
}

// Makes a request that would be accepted, but with this time in the slot.
fn send_time(field: Str, booking: Str, slot: TimeSlot, time: Str) -> Reply {
  query = "{slot.key}={time.percent_encode()}"
  day = if slot.route == "sprays" { "02-01" } else { "04-01" }
  (start, end) = ("{day}T06:00", "{day}T08:00")
  (path, body) = match slot.route {
    "clearance" => return owner().get("{field}/clearance?{query}")
    "unsafe-dispatches" => return owner().get("/unsafe-dispatches?{query}")
    "move" => ("{field}/bookings/{booking}/move", new_times(start, end))
    "dispatches" => ("{field}/dispatches", crew(start, end))
    else => ("{field}/{slot.route}", captan(start, end))
  }

  owner().post(path, body.replace(at(if slot.key == "starts_at" { start } else { end }), time))
}

fn saved_on(field: Str) -> List<Text> {
  ["sprays", "bookings", "dispatches"].map(list => owner().get("{field}/{list}").json_at("items"))
}

test "a time whose year isn't four plain digits is refused wherever it's sent" {
  with_booking((north, booking) => {
    before = saved_on(north)
    for time in [
      "+020000-01-03T00:00:00Z",
      "+010000-01-01T00:00:00Z",
      "+002027-01-10T08:00:00Z",
      "-000001-01-01T00:00:00Z",
    ] {
      for slot in TimeSlot.all {
        refused = send_time(north, booking, slot, time)
        expect refused.status() == 400 and refused.text_at("field") == slot.key
      }
    }

    expect saved_on(north) == before

    expect post_plan(north, captan_on("9999-12-30")).status() == 200
  })
}

table Sign | sent: Str {
  no_sign  | ""
  plus     | "+"
  minus    | "-"
}

type Year = Int where 0 <= it <= 30_000
type Width = Int where 3 <= it <= 7

test "no time makes a request fail, and only a year of four digits is read" (
  slot: TimeSlot,
  sign: Sign,
  number: Year,
  width: Width,
  is_late: Bool,
) {
  set_time_limit(5m)
  year = "{sign.sent}{number.zero_pad(width)}"
  time = if is_late { "{year}-12-31T23:59:59-23:59" } else { "{year}-01-01T00:00:00+23:59" }
  with_booking((north, booking) => {
    before = saved_on(north)
    reply = send_time(north, booking, slot, time)
    expect reply.status() < 500
    if sign is not :no_sign or year.size != 4 {
      expect reply.status() == 400 and reply.text_at("field") == slot.key
      expect saved_on(north) == before
    }
  })
}
