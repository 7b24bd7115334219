import sim
import tasks
import server/scenarios { move_clock, wait }
import ./bodies {
  at, captan, captan_label, captan_on, crew, label, naming, new_times, portion, spray, spray_on,
  to_day,
}
import ./booking_farm { BookingSeen, Farm, closed_it, hold, pounds_at, with_farm }
import ./farm {
  add_field, add_ingredient, add_label, correct_label, ids_in, is_refused, log_captan, owner,
  read_list, restart, set_clock,
}

with scenarios

test "a booking is answered as its plan check is, with the booking added" {
  with_farm(farm => {
    planned = farm.plan(captan_on("01-10"))
    booked = farm.book(captan_on("01-10"))
    expect booked.status() == 201
    expect booked.body == "{planned.body.trim_suffix("}")},\"booking\":{booked.json_at("booking")}}"

    shown = json.decode<BookingSeen>(booked.json_at("booking"))
    expect "/fields/{shown.field}" == farm.field and shown.status is :open
    expect "{shown.starts_at} {shown.ends_at}" == "{at("01-10T06:00")} {at("01-10T08:00")}"
    expect shown.products == [PortionJson { name: "Captan 80 WDG", rate_per_acre: 5, unit: :lb }]
    expect shown.booked_by == farm.al_id and "{shown.booked_at}".starts_with("2027-01-07T12:00")
    expect booked.json_at("booking.moves") == "[]"
    expect farm.bo.get("{farm.field}/bookings").json_at("items.0") == booked.json_at("booking")
  })
}

test "a field lists its bookings newest first, and the farm its open ones by their start" {
  with_farm(farm => {
    hill = Farm { ..farm, field: add_field("Hill") }
    late = farm.book(captan_on("01-20")).text_at("booking.id")
    between = hill.book(captan_on("01-15")).text_at("booking.id")
    early = farm.book(captan("01-10T06:00", "01-30T08:00")).text_at("booking.id")
    tied = farm.book(captan_on("01-15")).text_at("booking.id")
    expect ids_in("{farm.field}/bookings") == [tied, early, late]
    expect ids_in("/open-bookings") == [early, between, tied, late]
    expect farm.al.get("/fields/nowhere/bookings").status() == 404
    expect farm.al.post("/fields/nowhere/bookings", captan_on("01-10")).status() == 404
  })
}

test "a crew at risk refuses a booking that would otherwise pass, and a refusal saves nothing" {
  with_farm(farm => {
    sent = farm.send("01-12T07:00", "01-12T15:00").text_at("id")
    refused = farm.book(captan_on("01-10"))
    expect is_refused(refused, "crew_at_risk") and refused.json_at("approved") == "false"
    expect refused.text_at("dispatches_at_risk.0.id") == sent

    warned = farm.plan(captan_on("01-10"))
    expect warned.status() == 200
    expect warned.json_at("dispatches_at_risk") == refused.json_at("dispatches_at_risk")

    expect is_refused(farm.book(captan_on("01-10", "45")), "over_limit")
    expect is_refused(farm.book(spray_on("01-10", "Mystery")), "cannot_count")
    expect farm.book(captan_on("01-06")).status() == 400
    expect ids_in("{farm.field}/bookings") == []

    _ = owner().post("{farm.field}/dispatches/{sent}/call-off", "")
    expect farm.book(captan_on("01-10")).status() == 201
  })
}

test "a repeated request gets the same booking, even once that has ended" {
  with_farm(farm => {
    phone = Farm { ..farm, al: farm.al.with_header("idempotency-key", "first") }
    body = captan("01-07T13:00", "01-07T14:00", "25")
    first = phone.book(body)
    wait(each(0h, 3h))
    again = phone.book(body)
    expect again.status() == 201 and again.body == first.body
    expect again.contains("x-already-done") and not first.contains("x-already-done")
    expect ids_in("{farm.field}/bookings").size == 1
  })
}

test "a booking reserves its share of its season's limit, and outlasts a lower limit" {
  with_farm(farm => {
    first = farm.book(captan_on("01-20", "25"))
    expect first.status() == 201 and first.text_at("booking.status") == "open"
    expect farm.pounds() == (0, 20, 12)
    expect is_refused(farm.book(captan_on("01-10", "20")), "over_limit")
    expect is_refused(farm.plan(captan_on("01-10", "20")), "over_limit")

    second = farm.book(captan_on("01-10", "15"))
    expect second.status() == 201 and pounds_at(second, "ingredients.0.so_far") == (0, 20, 12)
    next_year = farm.book(captan_on("2028-01-10", "25"))
    expect next_year.status() == 201 and farm.pounds() == (0, 32, 0)
    in_order = [second, first, next_year].map(reply => reply.text_at("booking.id"))
    expect ids_in("/open-bookings") == in_order

    _ = owner().put("/ingredients/captan/limit", `{"limit_lb_per_acre":30}`)
    expect ids_in("/open-bookings") == in_order and farm.pounds() == (0, 32, 0)
    expect farm.usage().json_at("ingredients.0.over_limit") == "false"
  })
}

test "what's booked is rounded up, and what's left is worked out before any rounding" {
  with_farm(farm => {
    correct_label(captan_label(concentration: "0.4"))
    _ = log_captan(farm.field, "01-06T06:00", "01-06T08:00", pounds: "0.0001")
    _ = farm.book(captan_on("01-10", "0.0001"))
    expect farm.pounds() == (0.000001, 0.000001, 31.999999)
    expect farm.usage().int_at("ingredients.size") == 1
  })
}

test "a new first month regroups the open bookings" {
  with_farm(farm => {
    _ = farm.book(captan_on("08-10", "25"))
    _ = farm.book(captan_on("2028-01-10", "25"))
    restart(7)
    expect pounds_at(farm.al.get("{farm.field}/usage?season=2027"), "ingredients.0") == (0, 40, 0)
    expect farm.book(captan_on("01-10", "40")).status() == 201
  })
}

test "a booking that a correction has made uncountable stops its season's plans" {
  with_farm(farm => {
    id = farm.book(captan_on("01-10")).text_at("booking.id")
    correct_label(captan_label(unit: "lb_per_gal"))
    refused = farm.book(captan_on("01-20").replace(`"lb"`, `"fl_oz"`))
    expect is_refused(refused, "cannot_count") and refused.int_at("uncounted.size") == 1
    expect refused.text_at("uncounted.0.booking") == id
      and refused.json_at("uncounted.0.spray") == "null"
    expect farm.usage().json_at("uncounted") == refused.json_at("uncounted")
  })
}

test "of two bookings that race for one limit, exactly one is saved" {
  with_farm(farm => {
    days = ["01-10", "01-20"]
    replies = simulate(only: [], () => tasks.map_index(2, i => farm.book(captan_on(days[i], "25"))))
    expect replies.map(reply => reply.status()).sorted() == [201, 409]
    expect farm.pounds() == (0, 20, 12)
  })
}

fn holds_of_january_10(booking: Str) -> Text {
  "[{hold(booking, "reentry", "01-11T08:00")},{hold(booking, "preharvest", "01-13T08:00")}]"
}

test "a crew may finish ahead of a booking, which holds the field from its very start" {
  with_farm(farm => {
    id = farm.book(captan_on("01-10")).text_at("booking.id")
    ahead = farm.send("01-09T22:00", "01-10T06:00")
    expect ahead.status() == 201 and ahead.json_at("unsafe") == "false"

    refused = farm.send("01-09T22:00", "01-10T06:01")
    expect is_refused(refused, "not_cleared")
      and refused.json_at("holds") == holds_of_january_10(id)
    expect refused.text_at("earliest_safe_at") == at("01-13T08:00")

    expect farm.clearance("01-10T05:59").json_at("cleared") == "true"
    expect farm.al.get("{farm.field}/clearance?at=2027-01-10T05:59:59.999999Z").json_at("cleared")
      == "true"
    expect farm.clearance("01-10T06:00").json_at("cleared") == "false"
    expect farm.clearance("01-10T05:59", "01-10T07:00").json_at("cleared") == "false"
    for until in ["01-10T05:58", "01-10T05:59"] {
      expect farm.clearance("01-10T05:59", until).status() == 400
    }
  })
}

test "the earliest safe time is between two bookings if the visit fits there" {
  with_farm(farm => {
    first = farm.book(captan_on("01-10")).text_at("booking.id")
    _ = farm.book(captan_on("01-14"))
    for (end, safe, safe_end) in [
      ("01-12T05:00", "01-13T08:00", "01-14T06:00"),
      ("01-12T06:00", "01-17T08:00", "01-18T07:00"),
    ] {
      refused = farm.send("01-11T07:00", end)
      expect refused.status() == 409 and refused.text_at("earliest_safe_at") == at(safe)
      expect refused.json_at("holds") == holds_of_january_10(first)
      expect farm.send(safe, safe_end).status() == 201
    }
  })
}

test "a repeated dispatch isn't cleared once a booking is past its end" {
  with_farm(farm => {
    id = farm.book(captan("01-07T13:00", "01-07T14:00")).text_at("booking.id")
    phone = owner().with_header("idempotency-key", "blue")
    body = crew("02-01T07:00", "02-01T15:00")
    expect phone.post("{farm.field}/dispatches", body).status() == 201

    wait(3h)
    held = phone.post("{farm.field}/dispatches", body)
    expect held.status() == 409 and held.text_at("message").contains("hasn't been logged")
    expect held.json_at("dispatch.flags") == "[{hold(id, "not_logged", none)}]"

    called_off = owner().post("{farm.field}/dispatches/{held.text_at("dispatch.id")}/call-off", "")
    expect called_off.json_at("unsafe") == "false"
  })
}

test "a repeated booking warns of a crew that a correction has since put at risk" {
  with_farm(farm => {
    phone = Farm { ..farm, al: farm.al.with_header("idempotency-key", "first") }
    _ = phone.book(captan_on("01-10"))
    sent = farm.send("01-13T08:00", "01-13T16:00").text_at("id")
    correct_label(captan_label(preharvest_days: 5))
    again = phone.book(captan_on("01-10"))
    expect again.status() == 201 and again.text_at("dispatches_at_risk.0.id") == sent
  })
}

test "a booking on the last day that can be written holds even the longest visit" {
  with_farm(farm => {
    expect farm.book(captan_on("9999-12-31")).status() == 201
    held = farm.al.get("{farm.field}/clearance?at=0001-01-01T00:00:00Z&until=9999-12-31T23:00:00Z")
    expect held.json_at("cleared") == "false"
    expect held.text_at("earliest_safe_at") == "+010000-01-03T08:00:00.000Z"
    expect farm.send("01-10T07:00", "01-10T15:00").status() == 201
  })
}

test "of a booking and a crew that race for one field, exactly one is saved" {
  with_farm(farm => {
    replies = simulate(only: [], () => tasks.map_index(2, i => {
      if i == 0 { farm.book(captan_on("01-10")) } else { farm.send("01-10T07:00", "01-10T15:00") }
    }))

    expect replies.map(reply => reply.status()).sorted() == [201, 409]
    expect ids_in("/open-bookings").size + ids_in("{farm.field}/dispatches").size == 1
  })
}

test "whoever booked it may cancel a booking, which is kept and holds and reserves nothing" {
  with_farm(farm => {
    phone = Farm { ..farm, al: farm.al.with_header("idempotency-key", "first") }
    id = phone.book(captan_on("01-10")).text_at("booking.id")
    expect farm.cancel(farm.bo, id).status() == 403
    expect Farm { ..farm, field: add_field("Hill") }.cancel(farm.al, id).status() == 404
    expect farm.al.post("{farm.field}/bookings/{id}/cancel", `{"reason":" "}`).status() == 400

    cancelled = farm.cancel(farm.al, id)
    expect cancelled.status() == 200 and cancelled.text_at("status") == "cancelled"
    expect cancelled.text_at("cancelled.by") == farm.al_id
    expect cancelled.text_at("cancelled.at").starts_with("2027-01-07T12:00")
    expect cancelled.text_at("cancelled.reason") == "Rain."
    expect is_refused(farm.cancel(owner(), id), "not_open")
    expect farm.cancel(farm.bo, id).status() == 403

    expect farm.usage().int_at("ingredients.size") == 0 and ids_in("/open-bookings") == []
    expect farm.send("01-10T07:00", "01-10T15:00").status() == 201

    again = phone.book(captan_on("01-10"))
    expect again.status() == 201 and again.json_at("booking") == cancelled.body
    expect again.int_at("dispatches_at_risk.size") == 0
    expect ids_in("{farm.field}/bookings") == [id]
  })
}

test "a label's correction reaches a booking, whose flag lasts until a manager cancels it" {
  with_farm(farm => {
    id = farm.book(captan_on("01-10")).text_at("booking.id")
    sent = farm.send("01-13T08:00", "01-13T16:00").text_at("id")
    correct_label(captan_label(concentration: "50", preharvest_days: 5))
    if each(false, true) { restart(none) }

    expect ids_in("/unsafe-dispatches") == [sent] and farm.pounds() == (0, 2.5, 29.5)
    expect owner().get("/unsafe-dispatches").json_at("items.0.flags")
      == "[{hold(id, "preharvest", "01-15T08:00")}]"

    expect farm.cancel(owner(), id).status() == 200 and ids_in("/unsafe-dispatches") == []
  })
}

test "a booking that's past its end holds every crew until its spray is logged" {
  sim.set_max_delay(0ms)  // so that a request can arrive at the booking's very end
  with_farm(farm => {
    id = farm.book(captan("01-07T13:00", "01-07T14:00")).text_at("booking.id")
    set_clock("01-07T14:00")
    sent = farm.send("02-01T07:00", "02-01T15:00")
    expect sent.status() == 201 and sent.text_at("sent_at") == at("01-07T14:00")

    set_clock("01-07T14:01")
    refused = farm.send("02-01T07:00", "02-01T15:00")
    expect refused.status() == 409 and refused.json_at("earliest_safe_at") == "null"
    expect refused.json_at("holds") == "[{hold(id, "not_logged", none)}]"
    expect owner().get("/unsafe-dispatches").json_at("items.0.flags") == refused.json_at("holds")
    expect farm.pounds() == (0, 4, 28)

    set_clock("01-07T16:00")
    phone = farm.bo.with_header("idempotency-key", "done")
    body = naming(id, captan("01-07T14:00", "01-07T16:00", "6"))
    receipt = phone.post("{farm.field}/sprays", body)
    expect receipt.status() == 201 and receipt.json_at("booking_closed") == "true"
    expect pounds_at(receipt, "usage.ingredients.0") == (4.8, 0, 27.2)
    expect phone.post("{farm.field}/sprays", body).body == receipt.body

    done = farm.al.get("{farm.field}/bookings")
    expect done.text_at("items.0.status") == "done"
    expect done.text_at("items.0.spray") == receipt.text_at("spray.id")
    expect ids_in("/unsafe-dispatches") == []
    expect farm.clearance("01-07T16:00").text_at("earliest_safe_at") == at("01-10T16:00")
    expect is_refused(farm.cancel(farm.al, id), "not_open")
  })
}

test "a spray that names anything but an open booking of its field is logged, and closes none" {
  with_farm(farm => {
    cancelled = farm.book(captan_on("01-08")).text_at("booking.id")
    _ = farm.cancel(farm.al, cancelled)
    on_hill =
      Farm { ..farm, field: add_field("Hill") }.book(captan_on("01-08")).text_at("booking.id")
    ids: List<Text> = [cancelled, "nonsense", on_hill, "", "\u{0}", "x".repeat(60_000)]
    for id in ids {
      expect not closed_it(farm.log(farm.al, id, captan_on("01-07")))
    }

    expect not closed_it(log_captan(farm.field, "01-06T06:00", "01-06T08:00"))
    expect ids_in("{farm.field}/sprays").size == ids.size + 1
    expect ids_in("/open-bookings") == [on_hill]
    expect farm.al.get("{farm.field}/bookings").text_at("items.0.status") == "cancelled"
  })
}

test "a repeated booking doesn't count its share twice once it's done" {
  with_farm(farm => {
    phone = Farm { ..farm, al: farm.al.with_header("idempotency-key", "first") }
    body = captan("01-07T12:00", "01-07T12:30", "25")
    first = phone.book(body)
    _ = farm.log(farm.al, first.text_at("booking.id"), body)
    again = phone.book(body)
    expect again.status() == 201 and again.text_at("booking.status") == "done"
    expect again.json_at("ingredients") == first.json_at("ingredients")
  })
}

test "when two sprays and a cancel race for one booking, exactly one closes it" {
  with_farm(farm => {
    id = farm.book(captan_on("01-08")).text_at("booking.id")
    has_closed = simulate(only: [], () => tasks.map_index(3, i => {
      if i == 1 { return farm.cancel(farm.al, id).status() == 200 }
      closed_it(farm.log(farm.bo, id, captan_on("01-07")))
    }))

    expect has_closed.sorted() == [false, false, true] and ids_in("{farm.field}/sprays").size == 2
  })
}

test "only a spray may name a booking, and not under a misspelled name" {
  with_farm(farm => {
    body = naming("1", captan("01-07T12:00", "01-07T12:30"))
    expect farm.plan(body).status() == 400 and farm.book(body).status() == 400
    expect farm.al.post("{farm.field}/sprays", body.replace("booking", "bokking")).status() == 400
  })
}

test "whatever fails, a booking is done exactly if its spray is in the log" {
  set_time_limit(5m)
  with_farm(farm => {
    id = farm.book(captan_on("01-08")).text_at("booking.id")
    reply = simulate(() => farm.al.post("{farm.field}/sprays", naming(id, captan_on("01-07"))))
    booking = read_list<BookingSeen>("{farm.field}/bookings", limit: 1)[0]
    expect booking.spray == ids_in("{farm.field}/sprays").first()
    if reply.end is :status(201) { expect booking.status is :done }
  })
}

fn earlier_starts(booking: Str) -> List<Text> {
  json.decode<BookingSeen>(booking).moves.map(moved => "{moved.from.starts_at}")
}

test "a moved booking keeps all but its times, and holds crews by the new ones alone" {
  sim.set_max_delay(0ms)  // so that the move is made at 12:00:30 exactly
  with_farm(farm => {
    booked = json.decode<BookingSeen>(farm.book(captan_on("01-10", "25")).json_at("booking"))
    set_clock("01-07T12:00")
    move_clock(30s)
    moved = farm.move(farm.al, booked.id, new_times("01-12T06:00", "01-12T09:00"))
    expect moved.status() == 200 and farm.bookings() == "[{moved.body}]"

    shown = json.decode<BookingSeen>(moved.body)
    expect "{shown.starts_at} {shown.ends_at}" == "{at("01-12T06:00")} {at("01-12T09:00")}"
    expect booked
      == BookingSeen { ..shown, starts_at: booked.starts_at, ends_at: booked.ends_at, moves: [] }

    from = json.object().put("starts_at", at("01-10T06:00")).put("ends_at", at("01-10T08:00"))
    first = json.object()
      .put("by", farm.al_id)
      .put("at", "2027-01-07T12:00:30.000Z")
      .put("reason", "rain")
    expect moved.json_at("moves") == "[{first.object("from", from).finish()}]"

    expect farm.pounds() == (0, 20, 12)
    expect farm.clearance("01-10T07:00").json_at("cleared") == "true"
    held = farm.clearance("01-12T07:00")
    expect held.json_at("cleared") == "false"
    expect held.text_at("earliest_safe_at") == at("01-15T09:00")
  })
}

test "a booking that a manager moves is still its booker's, and keeps its moves once cancelled" {
  with_farm(farm => {
    other = farm.book(captan_on("01-10")).text_at("booking.id")
    id = farm.book(captan_on("01-20")).text_at("booking.id")
    for day in ["01-15", "01-08"] { expect farm.move(owner(), id, to_day(day)).status() == 200 }
    if each(false, true) { restart(none) }

    expect ids_in("/open-bookings") == [id, other]
    open = farm.bo.get("/open-bookings")
    expect earlier_starts(open.json_at("items.0")) == [at("01-20T06:00"), at("01-15T06:00")]
    expect open.text_at("items.0.booked_by") == farm.al_id
    expect open.text_at("items.0.moves.0.by") == "owner" and open.json_at("items.1.moves") == "[]"

    cancelled = farm.cancel(farm.al, id)
    expect cancelled.status() == 200 and cancelled.json_at("moves") == open.json_at("items.0.moves")
  })
}

test "a move needs the right caller, an open booking, a reason and times that aren't over" {
  with_farm(farm => {
    id = farm.book(captan_on("01-10")).text_at("booking.id")
    (before, body) = (farm.bookings(), to_day("01-12"))
    expect farm.move(farm.bo, id, body).status() == 403
    expect farm.move(scenarios.anonymous(), id, body).status() == 401
    expect farm.move(farm.al, "unknown", body).status() == 404
    expect Farm { ..farm, field: add_field("Hill") }.move(farm.al, id, body).status() == 404
    for bad in [
      body.replace(`,"reason":"rain"`, ""),
      body.replace("rain", " "),
      body.replace(`"rain"`, `"rain","products":[]`),
      to_day("01-06"),
      new_times("01-12T08:00", "01-12T06:00"),
    ] {
      expect farm.move(farm.al, id, bad).status() == 400
    }

    expect farm.bookings() == before

    _ = farm.cancel(farm.al, id)
    expect is_refused(farm.move(farm.al, id, body), "not_open")
    expect farm.move(farm.bo, id, body).status() == 403
  })
}

test "a booking that was rained off is moved, and its spray closes it by the same id" {
  with_farm(farm => {
    id = farm.book(captan("01-07T13:00", "01-07T14:00")).text_at("booking.id")
    set_clock("01-07T15:00")
    expect farm.al.get("{farm.field}/clearance").text_at("holds.0.cause") == "not_logged"
    expect farm.move(farm.al, id, to_day("01-08")).status() == 200
    expect farm.al.get("{farm.field}/clearance").json_at("cleared") == "true"

    set_clock("01-08T09:00")
    expect closed_it(farm.log(farm.al, id, captan_on("01-08")))
    done = farm.al.get("{farm.field}/bookings")
    expect done.text_at("items.0.status") == "done"
    expect earlier_starts(done.json_at("items.0")) == [at("01-07T13:00")]
    expect is_refused(farm.move(farm.al, id, to_day("01-20")), "not_open")
  })
}

test "a repeated move adds none and gets the booking as it stands, but a new one always counts" {
  with_farm(farm => {
    id = farm.book(captan_on("01-10")).text_at("booking.id")
    phone = farm.al.with_header("idempotency-key", "first")
    expect not farm.move(phone, id, to_day("01-12")).contains("x-already-done")
    _ = farm.move(farm.al, id, to_day("01-14"))

    again = farm.move(phone, id, to_day("01-12"))
    expect again.status() == 200 and again.contains("x-already-done")
    expect again.text_at("starts_at") == at("01-14T06:00") and again.int_at("moves.size") == 2

    in_place = farm.move(farm.al, id, to_day("01-14"))
    expect in_place.status() == 200 and in_place.int_at("moves.size") == 3
  })
}

test "a move and its booking can be repeated once that has ended and been cancelled" {
  with_farm(farm => {
    booker = Farm { ..farm, al: farm.al.with_header("idempotency-key", "book") }
    id = booker.book(captan_on("01-10")).text_at("booking.id")
    phone = farm.al.with_header("idempotency-key", "move")
    body = new_times("01-07T11:00", "01-07T13:00")
    expect farm.move(phone, id, body).status() == 200
    wait(3h)
    cancelled = farm.cancel(farm.al, id)

    again = farm.move(phone, id, body)
    expect again.status() == 200 and again.body == cancelled.body
    expect booker.book(captan_on("01-10")).json_at("booking") == cancelled.body
  })
}

test "a move onto a crew is refused as a booking would be, and changes nothing" {
  with_farm(farm => {
    sent = farm.send("01-20T08:00", "01-20T15:00").text_at("id")
    as_booking = farm.book(captan_on("01-18", "25"))
    id = farm.book(captan_on("01-10", "25")).text_at("booking.id")
    before = farm.bookings()

    refused = farm.move(each(farm.al, owner()), id, to_day("01-18"))
    expect is_refused(refused, "crew_at_risk") and refused.body == as_booking.body
    for (start, end) in [("01-10T06:00", "01-17T08:01"), ("01-20T14:59", "01-20T16:00")] {
      expect is_refused(farm.move(farm.al, id, new_times(start, end)), "crew_at_risk")
    }

    expect farm.bookings() == before and ids_in("/unsafe-dispatches") == []

    expect farm.move(farm.al, id, to_day("01-17")).status() == 200
    expect farm.move(farm.al, id, new_times("01-20T15:00", "01-20T15:00")).status() == 200
    _ = owner().post("{farm.field}/dispatches/{sent}/call-off", "")
    expect farm.move(farm.al, id, to_day("01-18")).status() == 200
  })
}

test "an overdue booking can be moved clear of a crew that it flags, but not onto it" {
  with_farm(farm => {
    id = farm.book(captan("01-07T13:00", "01-07T14:00")).text_at("booking.id")
    sent = farm.send("01-12T07:00", "01-12T15:00").text_at("id")
    wait(3h)
    expect ids_in("/unsafe-dispatches") == [sent]
    expect is_refused(farm.move(farm.al, id, to_day("01-10")), "crew_at_risk")
    expect farm.move(farm.al, id, to_day("01-08")).status() == 200
    expect ids_in("/unsafe-dispatches") == []
  })
}

test "a move to the same times is recorded even if a correction has put a crew at risk" {
  with_farm(farm => {
    id = farm.book(captan_on("01-10")).text_at("booking.id")
    sent = farm.send("01-13T08:00", "01-13T16:00").text_at("id")
    correct_label(captan_label(preharvest_days: 5))
    expect is_refused(farm.move(farm.al, id, to_day("01-09")), "crew_at_risk")
    expect farm.move(farm.al, id, to_day("01-10")).int_at("moves.size") == 1
    expect ids_in("/unsafe-dispatches") == [sent]
  })
}

test "a move into another season takes its share along, if it fits there" {
  with_farm(farm => {
    there = farm.book(captan_on("2028-01-20", "20")).text_at("booking.id")
    id = farm.book(captan_on("12-31", "25")).text_at("booking.id")
    before = farm.bookings()

    at_the_turn = new_times("2028-01-01T00:00", "2028-01-01T00:00")
    refused = farm.move(farm.al, id, at_the_turn)
    expect is_refused(refused, "over_limit") and refused.int_at("season") == 2028
    expect farm.bookings() == before

    _ = farm.cancel(farm.al, there)
    _ = farm.book(captan_on("2028-01-20", "15"))
    expect farm.move(farm.al, id, at_the_turn).status() == 200
    expect farm.usage().int_at("ingredients.size") == 0
    expect pounds_at(farm.al.get("{farm.field}/usage?season=2028"), "ingredients.0") == (0, 32, 0)
  })
}

test "a season that's over its limit or can't be counted takes no move in, but allows one within" {
  with_farm(farm => {
    inside = farm.book(captan_on("01-10")).text_at("booking.id")
    outside = farm.book(captan_on("2028-01-10")).text_at("booking.id")
    (product, code) = each(("Captan 80 WDG", "over_limit"), ("Mystery", "cannot_count"))
    _ = farm.al.post("{farm.field}/sprays", spray_on("01-06", product, "40"))
    expect is_refused(farm.move(farm.al, outside, to_day("01-12")), code)
    expect farm.move(farm.al, inside, to_day("01-12")).status() == 200
    expect farm.move(farm.al, inside, to_day("2028-01-12")).status() == 200
  })
}

test "of a move and a crew that race for one day, exactly one is saved" {
  with_farm(farm => {
    id = farm.book(captan_on("01-10")).text_at("booking.id")
    is_saved = simulate(only: [], () => tasks.map_index(2, i => {
      if i == 0 {
        return farm.move(farm.al, id, to_day("01-20")).status() == 200
      }

      farm.send("01-20T07:00", "01-20T15:00").status() == 201
    }))

    expect is_saved.sorted() == [false, true] and ids_in("/unsafe-dispatches") == []
  })
}

test "of two moves that race for one season's limit, exactly one is saved" {
  with_farm(farm => {
    ids = ["2028", "2029"].map(year => {
      farm.book(captan_on("{year}-01-10", "25")).text_at("booking.id")
    })

    replies =
      simulate(only: [], () => tasks.map(ids, id => farm.move(farm.al, id, to_day("01-20"))))
    expect replies.map(reply => reply.status()).sorted() == [200, 409]
    expect farm.pounds() == (0, 20, 12)
  })
}

test "whatever fails, two moves of one booking lose no time, and their retries add none" {
  set_time_limit(5m)
  with_farm(farm => {
    id = farm.book(captan_on("01-10")).text_at("booking.id")
    days: List<Text> = ["01-12", "01-14"]
    phones = days.map(day => farm.al.with_header("idempotency-key", day))
    replies = simulate(() => tasks.map_index(2, i => farm.move(phones[i], id, to_day(days[i]))))
    for i, reply in replies {
      if reply.end is :status(200) { expect farm.bookings().contains(at("{days[i]}T06:00")) }
      expect farm.move(phones[i], id, to_day(days[i])).status() == 200
    }

    open = farm.al.get("/open-bookings")
    starts = earlier_starts(open.json_at("items.0")) + [open.text_at("items.0.starts_at")]
    expect starts.sorted() == [at("01-10T06:00"), at("01-12T06:00"), at("01-14T06:00")]
  })
}

fn add_sulfur() {
  add_ingredient("Sulfur", "100")
  add_label(label("Sulfur 90", [("Sulfur", "90")], reentry_hours: 0, preharvest_days: 0))
}

test "a spray from last year, or of another product, is logged and leaves its booking open" {
  with_farm(farm => {
    add_sulfur()
    body = captan("01-07T11:00", "01-07T13:00")
    id = farm.book(body).text_at("booking.id")
    set_clock("01-07T14:00")
    expect not closed_it(farm.log(farm.al, id, captan("2026-01-07T11:00", "2026-01-07T13:00")))
    expect not closed_it(farm.log(farm.bo, id, body.replace("Captan 80 WDG", "Sulfur 90")))
    expect ids_in("{farm.field}/sprays").size == 2 and farm.booking(id).status is :open

    from_now = json.object().put("crew", "Blue").put("ends_at", at("01-07T20:00")).finish()
    refused = owner().post("{farm.field}/dispatches", from_now)
    expect refused.status() == 409
    expect refused.json_at("holds") == "[{hold(id, "not_logged", none)}]"

    set_clock("01-12T09:00")
    expect closed_it(farm.log(farm.al, id, captan_on("01-12")))
  })
}

test "a spray closes a booking from 24 hours before its current start, by any one product" {
  with_farm(farm => {
    add_sulfur()
    id = farm.book(captan_on("01-20")).text_at("booking.id")
    expect farm.move(farm.al, id, new_times("01-08T08:00", "01-08T10:00")).status() == 200
    expect not closed_it(farm.log(farm.al, id, captan("01-07T06:00", "01-07T07:59")))

    mix = [portion(" captan 80 wdg ", "6", "lb"), portion("Sulfur 90", "5", "lb")]
    expect closed_it(farm.log(farm.bo, id, spray("01-07T06:00", "01-07T08:00", mix)))
  })
}

test "a booking that's named by a spray days too soon keeps its share, and holds its crews" {
  with_farm(farm => {
    hill = Farm { ..farm, field: add_field("Hill") }
    id = hill.book(captan_on("01-10", "25")).text_at("booking.id")
    expect not closed_it(hill.log(farm.al, id, captan_on("01-07")))
    expect hill.pounds() == (4, 20, 8)

    refused = hill.send("01-10T10:00", "01-10T15:00")
    expect refused.status() == 409 and refused.text_at("earliest_safe_at") == at("01-13T08:00")
  })
}

test "voiding the spray that closed a booking reopens it, until the spray is entered again" {
  with_farm(farm => {
    body = captan("01-07T11:00", "01-07T13:00")
    id = farm.book(body).text_at("booking.id")
    as_booked = farm.bookings()
    set_clock("01-07T14:00")
    phone = farm.al.with_header("idempotency-key", "first")
    too_much = captan("01-07T11:00", "01-07T13:00", "50")
    first = farm.log(phone, id, too_much)
    expect closed_it(first)
    sent = farm.send("01-11T07:00", "01-11T15:00").text_at("id")

    expect farm.void(first).status() == 200
    expect farm.bookings() == as_booked and ids_in("/open-bookings") == [id]
    expect farm.pounds() == (0, 4, 28)
    not_logged = "[{hold(id, "not_logged", none)}]"
    held = farm.al.get("{farm.field}/clearance")
    expect held.json_at("cleared") == "false" and held.json_at("holds") == not_logged
    expect ids_in("/unsafe-dispatches") == [sent]
    expect owner().get("/unsafe-dispatches").json_at("items.0.flags") == not_logged

    expect not closed_it(farm.log(phone, id, too_much)) and farm.bookings() == as_booked
    restart(none)
    expect not closed_it(farm.log(phone, id, too_much)) and farm.bookings() == as_booked

    second = farm.log(farm.al, id, body)
    expect closed_it(second) and ids_in("/unsafe-dispatches") == []
    expect farm.al.get("{farm.field}/clearance").text_at("earliest_safe_at") == at("01-10T13:00")

    expect is_refused(farm.void(first), "already_void")
    expect farm.booking(id).status is :done and farm.booking(id).spray == second.text_at("spray.id")
  })
}

test "a void reopens a booking that no longer fits its limit, but never one that's cancelled" {
  with_farm(farm => {
    first = farm.book(captan_on("01-08", "25")).text_at("booking.id")
    receipt = farm.log(farm.al, first, captan_on("01-07"))
    expect closed_it(receipt)
    second = farm.book(captan_on("01-20", "30")).text_at("booking.id")
    expect farm.void(receipt).status() == 200
    expect ids_in("/open-bookings") == [first, second] and farm.pounds() == (0, 44, 0)

    expect farm.cancel(farm.al, first).status() == 200
    expect farm.void(farm.log(farm.al, first, captan_on("01-07"))).status() == 200
    expect farm.booking(first).status is :cancelled
  })
}

test "a booking that's reopened has its moves, and its booker may move it again" {
  with_farm(farm => {
    id = farm.book(captan_on("01-20")).text_at("booking.id")
    moved = farm.move(farm.al, id, to_day("01-08"))
    _ = farm.void(farm.log(farm.bo, id, captan_on("01-07")))
    expect farm.bookings() == "[{moved.body}]"
    expect farm.move(farm.al, id, to_day("01-10")).int_at("moves.size") == 2
  })
}

test "no crew gets in while a booking's spray is voided and entered again" {
  with_farm(farm => {
    body = captan("01-07T11:00", "01-07T13:00")
    id = farm.book(body).text_at("booking.id")
    first = farm.log(farm.al, id, body)
    replies = simulate(only: [], () => tasks.map_index(3, i => match i {
      0 => farm.void(first)
      1 => farm.send("01-07T14:00", "01-07T20:00")
      else => farm.log(farm.bo, id, body)
    }))

    expect replies.map(reply => reply.status()) == [200, 409, 201]
    second = replies[2].text_at("spray.id")
    expect farm.booking(id).spray == if closed_it(replies[2]) { some(second) } else { none }
  })
}

test "whatever fails, a booking is open again exactly if its spray is voided" {
  set_time_limit(5m)
  with_farm(farm => {
    id = farm.book(captan_on("01-08")).text_at("booking.id")
    receipt = farm.log(farm.al, id, captan_on("01-07"))
    reply = simulate(() => farm.void(receipt))
    is_voided = farm.al.get("{farm.field}/sprays").contains("a slip")
    expect farm.booking(id).status == if is_voided { :open } else { :done }
    if reply.end is :status(200) { expect is_voided }
  })
}

fn has_bad_end(reply: scenarios.Reply) -> Bool {
  reply.status() == 400 and reply.text_at("field") == "ends_at"
}

test "no plan, booking or move may reach into the next season, though a logged spray may" {
  with_farm(farm => {
    _ = log_captan(farm.field, "01-02T06:00", "01-02T08:00", pounds: "40")
    expect is_refused(farm.plan(captan_on("12-30")), "over_limit")
    for body in [
      captan("01-10T06:00", "2028-01-10T08:00"),
      captan("12-31T22:00", "2028-01-01T00:00"),
    ] {
      expect has_bad_end(farm.plan(body))
      expect has_bad_end(farm.book(body))
    }

    id = farm.book(captan("2028-01-01T00:00", "2028-01-01T02:00")).text_at("booking.id")
    earlier = new_times("12-31T23:00", "2028-01-01T02:00")
    expect has_bad_end(farm.move(farm.al, id, earlier))
    expect ids_in("{farm.field}/bookings") == [id] and farm.booking(id).moves == []

    overnight = captan("2026-12-31T23:00", "01-01T01:00")
    receipt = farm.al.post("{farm.field}/sprays", overnight)
    expect receipt.status() == 201 and receipt.int_at("usage.season") == 2027
  })
}

test "it's the farm's own seasons that a plan may not span, and not the years" {
  with_farm(farm => {
    restart(7)
    expect farm.plan(captan("12-31T23:00", "2028-01-01T01:00")).status() == 200
    expect has_bad_end(farm.plan(captan("06-30T23:00", "07-01T01:00")))
  })
}
