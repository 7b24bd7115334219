// Scenes about making and cancelling bookings. src/moves.tests and src/closing.tests have the rest.
import tasks
import server/scenarios { wait }
import ./bodies { at, captan, captan_label, captan_on, crew, spray_on }
import ./booking_farm { BookingSeen, Farm, hold, pounds_at, with_farm }
import ./farm { add_field, correct_label, ids_in, is_refused, log_captan, owner, restart, with_key }

with scenarios

fn holds_of_january_10(booking: Str) -> Text {
  "[{hold(booking, "reentry", "01-11T08:00")},{hold(booking, "preharvest", "01-13T08:00")}]"
}

test "a booking is answered as its plan check is, with the booking added" {
  with_farm(farm => {
    planned = farm.plan(captan_on("01-10"))
    booked = farm.book(captan_on("01-10"))
    expect booked.status() == 201
    expect booked.body == "{planned.body.trim_suffix("}")},\"booking\":{booked.json_at("booking")}}"

    shown = json.decode<BookingSeen>(booked.json_at("booking"))
    expect "/fields/{shown.field}" == farm.field and shown.status is :open
    expect "{shown.starts_at} {shown.ends_at}" == "{at("01-10T06:00")} {at("01-10T08:00")}"
    expect shown.products == [PortionJson { name: "Captan 80 WDG", rate_per_acre: 5, unit: :lb }]
    expect shown.booked_by == farm.al_id and "{shown.booked_at}".starts_with("2027-01-07T12:00")
    expect booked.json_at("booking.moves") == "[]"
    expect farm.bo.get("{farm.field}/bookings").json_at("items.0") == booked.json_at("booking")
  })
}

test "a field lists its bookings newest first, and the farm its open ones by their start" {
  with_farm(farm => {
    hill = Farm { ..farm, field: add_field("Hill") }
    late = farm.book(captan_on("01-20")).text_at("booking.id")
    between = hill.book(captan_on("01-15")).text_at("booking.id")
    early = farm.book(captan("01-10T06:00", "01-30T08:00")).text_at("booking.id")
    tied = farm.book(captan_on("01-15")).text_at("booking.id")
    expect ids_in("{farm.field}/bookings") == [tied, early, late]
    expect ids_in("/open-bookings") == [early, between, tied, late]
    expect farm.al.get("/fields/nowhere/bookings").status() == 404
    expect farm.al.post("/fields/nowhere/bookings", captan_on("01-10")).status() == 404
  })
}

test "a crew at risk refuses a booking that would otherwise pass, and a refusal saves nothing" {
  with_farm(farm => {
    sent = farm.send("01-12T07:00", "01-12T15:00").text_at("id")
    refused = farm.book(captan_on("01-10"))
    expect is_refused(refused, "crew_at_risk") and refused.json_at("approved") == "false"
    expect refused.text_at("dispatches_at_risk.0.id") == sent

    warned = farm.plan(captan_on("01-10"))
    expect warned.status() == 200
    expect warned.json_at("dispatches_at_risk") == refused.json_at("dispatches_at_risk")

    expect is_refused(farm.book(captan_on("01-10", "45")), "over_limit")
    expect is_refused(farm.book(spray_on("01-10", "Mystery")), "cannot_count")
    expect farm.book(captan_on("01-06")).status() == 400
    expect ids_in("{farm.field}/bookings") == []

    _ = owner().post("{farm.field}/dispatches/{sent}/call-off", "")
    expect farm.book(captan_on("01-10")).status() == 201
  })
}

test "a repeated request gets the same booking, even once that has ended" {
  with_farm(farm => {
    phone = Farm { ..farm, al: with_key("first", farm.al) }
    body = captan("01-07T13:00", "01-07T14:00", "25")
    first = phone.book(body)
    wait(each(0h, 3h))
    again = phone.book(body)
    expect again.status() == 201 and again.body == first.body
    expect again.contains("x-already-done") and not first.contains("x-already-done")
    expect ids_in("{farm.field}/bookings").size == 1
  })
}

test "a booking reserves its share of its season's limit, and outlasts a lower limit" {
  with_farm(farm => {
    first = farm.book(captan_on("01-20", "25"))
    expect first.status() == 201 and first.text_at("booking.status") == "open"
    expect farm.pounds() == (0, 20, 12)
    expect is_refused(farm.book(captan_on("01-10", "20")), "over_limit")
    expect is_refused(farm.plan(captan_on("01-10", "20")), "over_limit")

    second = farm.book(captan_on("01-10", "15"))
    expect second.status() == 201 and pounds_at(second, "ingredients.0.so_far") == (0, 20, 12)
    next_year = farm.book(captan_on("2028-01-10", "25"))
    expect next_year.status() == 201 and farm.pounds() == (0, 32, 0)
    in_order = [second, first, next_year].map(reply => reply.text_at("booking.id"))
    expect ids_in("/open-bookings") == in_order

    _ = owner().put("/ingredients/captan/limit", `{"limit_lb_per_acre":30}`)
    expect ids_in("/open-bookings") == in_order and farm.pounds() == (0, 32, 0)
    expect farm.usage().json_at("ingredients.0.over_limit") == "false"
  })
}

test "a booking that no longer fits puts no season over its limit, and repeats as approved" {
  with_farm(farm => {
    phone = Farm { ..farm, al: with_key("first", farm.al) }
    expect phone.book(captan_on("01-20", "25")).status() == 201
    receipt = log_captan(farm.field, "01-07T06:00", "01-07T08:00", pounds: "25")
    expect receipt.text_at("usage.ingredients.0.name") == "Captan"
    expect pounds_at(receipt, "usage.ingredients.0") == (20, 20, 0)
    expect receipt.json_at("usage.ingredients.0.over_limit") == "false"

    again = phone.book(captan_on("01-20", "25"))
    expect again.status() == 201 and again.json_at("approved") == "true"
    expect again.json_at("ingredients.0.fits") == "false"
    expect pounds_at(again, "ingredients.0.so_far") == (20, 0, 12)
  })
}

test "what's booked is rounded up, and what's left is worked out before any rounding" {
  with_farm(farm => {
    correct_label(captan_label(concentration: "0.4"))
    _ = log_captan(farm.field, "01-06T06:00", "01-06T08:00", pounds: "0.0001")
    _ = farm.book(captan_on("01-10", "0.0001"))
    expect farm.pounds() == (0.000001, 0.000001, 31.999999)
    expect farm.usage().int_at("ingredients.size") == 1
  })
}

test "a booking that a correction has made uncountable stops its season's plans" {
  with_farm(farm => {
    id = farm.book(captan_on("01-10")).text_at("booking.id")
    correct_label(captan_label(unit: "lb_per_gal"))
    refused = farm.book(captan_on("01-20").replace(`"lb"`, `"fl_oz"`))
    expect is_refused(refused, "cannot_count") and refused.int_at("uncounted.size") == 1
    expect refused.text_at("uncounted.0.booking") == id
      and refused.json_at("uncounted.0.spray") == "null"
    expect farm.usage().json_at("uncounted") == refused.json_at("uncounted")
  })
}

test "of two bookings that race for one limit, exactly one is saved" {
  with_farm(farm => {
    days = ["01-10", "01-20"]
    replies = simulate(only: [], () => tasks.map_index(2, i => farm.book(captan_on(days[i], "25"))))
    expect replies.map(reply => reply.status()).sorted() == [201, 409]
    expect farm.pounds() == (0, 20, 12)
  })
}

test "a crew may finish ahead of a booking, which holds the field from its very start" {
  with_farm(farm => {
    id = farm.book(captan_on("01-10")).text_at("booking.id")
    ahead = farm.send("01-09T22:00", "01-10T06:00")
    expect ahead.status() == 201 and ahead.json_at("unsafe") == "false"

    refused = farm.send("01-09T22:00", "01-10T06:01")
    expect is_refused(refused, "not_cleared")
      and refused.json_at("holds") == holds_of_january_10(id)
    expect refused.text_at("earliest_safe_at") == at("01-13T08:00")

    expect farm.clearance("01-10T05:59").json_at("cleared") == "true"
    expect farm.al.get("{farm.field}/clearance?at=2027-01-10T05:59:59.999999Z").json_at("cleared")
      == "true"
    expect farm.clearance("01-10T06:00").json_at("cleared") == "false"
    expect farm.clearance("01-10T05:59", "01-10T07:00").json_at("cleared") == "false"
    for until in ["01-10T05:58", "01-10T05:59"] {
      expect farm.clearance("01-10T05:59", until).status() == 400
    }
  })
}

test "the earliest safe time is between two bookings if the visit fits there" {
  with_farm(farm => {
    first = farm.book(captan_on("01-10")).text_at("booking.id")
    _ = farm.book(captan_on("01-14"))
    for (end, safe, safe_end) in [
      ("01-12T05:00", "01-13T08:00", "01-14T06:00"),
      ("01-12T06:00", "01-17T08:00", "01-18T07:00"),
    ] {
      refused = farm.send("01-11T07:00", end)
      expect refused.status() == 409 and refused.text_at("earliest_safe_at") == at(safe)
      expect refused.json_at("holds") == holds_of_january_10(first)
      expect farm.send(safe, safe_end).status() == 201
    }
  })
}

test "a repeated dispatch isn't cleared once a booking is past its end" {
  with_farm(farm => {
    id = farm.book(captan("01-07T13:00", "01-07T14:00")).text_at("booking.id")
    phone = with_key("blue")
    body = crew("02-01T07:00", "02-01T15:00")
    expect phone.post("{farm.field}/dispatches", body).status() == 201

    wait(3h)
    held = phone.post("{farm.field}/dispatches", body)
    expect held.status() == 409 and held.text_at("message").contains("hasn't been logged")
    expect held.json_at("dispatch.flags") == "[{hold(id, "not_logged", none)}]"

    called_off = owner().post("{farm.field}/dispatches/{held.text_at("dispatch.id")}/call-off", "")
    expect called_off.json_at("unsafe") == "false"
  })
}

test "a repeated booking warns of a crew that a correction has since put at risk" {
  with_farm(farm => {
    phone = Farm { ..farm, al: with_key("first", farm.al) }
    _ = phone.book(captan_on("01-10"))
    sent = farm.send("01-13T08:00", "01-13T16:00").text_at("id")
    correct_label(captan_label(preharvest_days: 5))
    again = phone.book(captan_on("01-10"))
    expect again.status() == 201 and again.text_at("dispatches_at_risk.0.id") == sent
  })
}

test "a booking on the last day that can be written holds even the longest visit" {
  with_farm(farm => {
    expect farm.book(captan_on("9999-12-31")).status() == 201
    held = farm.al.get("{farm.field}/clearance?at=0001-01-01T00:00:00Z&until=9999-12-31T23:00:00Z")
    expect held.json_at("cleared") == "false"
    expect held.text_at("earliest_safe_at") == "+010000-01-03T08:00:00.000Z"
    expect farm.send("01-10T07:00", "01-10T15:00").status() == 201
  })
}

test "of a booking and a crew that race for one field, exactly one is saved" {
  with_farm(farm => {
    replies = simulate(only: [], () => tasks.map_index(2, i => {
      if i == 0 { farm.book(captan_on("01-10")) } else { farm.send("01-10T07:00", "01-10T15:00") }
    }))

    expect replies.map(reply => reply.status()).sorted() == [201, 409]
    expect ids_in("/open-bookings").size + ids_in("{farm.field}/dispatches").size == 1
  })
}

test "whoever booked it may cancel a booking, which is kept and holds and reserves nothing" {
  with_farm(farm => {
    phone = Farm { ..farm, al: with_key("first", farm.al) }
    id = phone.book(captan_on("01-10")).text_at("booking.id")
    expect farm.cancel(farm.bo, id).status() == 403
    expect Farm { ..farm, field: add_field("Hill") }.cancel(farm.al, id).status() == 404
    expect farm.al.post("{farm.field}/bookings/{id}/cancel", `{"reason":" "}`).status() == 400

    cancelled = farm.cancel(farm.al, id)
    expect cancelled.status() == 200 and cancelled.text_at("status") == "cancelled"
    expect cancelled.text_at("cancelled.by") == farm.al_id
    expect cancelled.text_at("cancelled.at").starts_with("2027-01-07T12:00")
    expect cancelled.text_at("cancelled.reason") == "Rain."
    expect is_refused(farm.cancel(owner(), id), "not_open")
    expect farm.cancel(farm.bo, id).status() == 403

    expect farm.usage().int_at("ingredients.size") == 0 and ids_in("/open-bookings") == []
    expect farm.send("01-10T07:00", "01-10T15:00").status() == 201

    again = phone.book(captan_on("01-10"))
    expect again.status() == 201 and again.json_at("booking") == cancelled.body
    expect again.int_at("dispatches_at_risk.size") == 0
    expect ids_in("{farm.field}/bookings") == [id]
  })
}

test "a label's correction reaches a booking, whose flag lasts until a manager cancels it" {
  with_farm(farm => {
    id = farm.book(captan_on("01-10")).text_at("booking.id")
    sent = farm.send("01-13T08:00", "01-13T16:00").text_at("id")
    correct_label(captan_label(concentration: "50", preharvest_days: 5))
    if each(false, true) { restart(none) }

    expect ids_in("/unsafe-dispatches") == [sent] and farm.pounds() == (0, 2.5, 29.5)
    expect owner().get("/unsafe-dispatches").json_at("items.0.flags")
      == "[{hold(id, "preharvest", "01-15T08:00")}]"

    expect farm.cancel(owner(), id).status() == 200 and ids_in("/unsafe-dispatches") == []
  })
}
