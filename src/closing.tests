// Scenes about the spray that closes a booking, and the void that reopens it.
import json
import sim
import tasks
import server/scenarios
import ./bodies { at, captan, captan_on, label, naming, new_times, portion, spray, to_day }
import ./booking_farm { BookingSeen, Farm, closed_it, hold, pounds_at, with_farm }
import ./farm {
  add_field, add_ingredient, add_label, ids_in, is_refused, log_captan, owner, read_list, restart,
  set_clock, with_key,
}

with scenarios

fn add_sulfur() {
  add_ingredient("Sulfur", "100")
  add_label(label("Sulfur 90", [("Sulfur", "90")], reentry_hours: 0, preharvest_days: 0))
}

test "a booking that's past its end holds every crew until its spray is logged" {
  sim.set_max_delay(0ms)  // so that a request can arrive at the booking's very end
  with_farm(farm => {
    id = farm.book(captan("01-07T13:00", "01-07T14:00")).text_at("booking.id")
    set_clock("01-07T14:00")
    sent = farm.send("02-01T07:00", "02-01T15:00")
    expect sent.status() == 201 and sent.text_at("sent_at") == at("01-07T14:00")

    set_clock("01-07T14:01")
    refused = farm.send("02-01T07:00", "02-01T15:00")
    expect refused.status() == 409 and refused.json_at("earliest_safe_at") == "null"
    expect refused.json_at("holds") == "[{hold(id, "not_logged", none)}]"
    expect owner().get("/unsafe-dispatches").json_at("items.0.flags") == refused.json_at("holds")
    expect farm.pounds() == (0, 4, 28)

    set_clock("01-07T16:00")
    phone = with_key("done", farm.bo)
    body = naming(id, captan("01-07T14:00", "01-07T16:00", "6"))
    receipt = phone.post("{farm.field}/sprays", body)
    expect receipt.status() == 201 and receipt.json_at("booking_closed") == "true"
    expect pounds_at(receipt, "usage.ingredients.0") == (4.8, 0, 27.2)
    expect phone.post("{farm.field}/sprays", body).body == receipt.body

    done = farm.al.get("{farm.field}/bookings")
    expect done.text_at("items.0.status") == "done"
    expect done.text_at("items.0.spray") == receipt.text_at("spray.id")
    expect ids_in("/unsafe-dispatches") == []
    expect farm.clearance("01-07T16:00").text_at("earliest_safe_at") == at("01-10T16:00")
    expect is_refused(farm.cancel(farm.al, id), "not_open")
  })
}

test "a spray that names anything but an open booking of its field is logged, and closes none" {
  with_farm(farm => {
    cancelled = farm.book(captan_on("01-08")).text_at("booking.id")
    _ = farm.cancel(farm.al, cancelled)
    on_hill =
      Farm { ..farm, field: add_field("Hill") }.book(captan_on("01-08")).text_at("booking.id")
    ids: List<Text> = [cancelled, "nonsense", on_hill, "", "\u{0}", "x".repeat(60_000)]
    for id in ids {
      expect not closed_it(farm.log(farm.al, id, captan_on("01-07")))
    }

    expect not closed_it(log_captan(farm.field, "01-06T06:00", "01-06T08:00"))
    expect ids_in("{farm.field}/sprays").size == ids.size + 1
    expect ids_in("/open-bookings") == [on_hill]
    expect farm.al.get("{farm.field}/bookings").text_at("items.0.status") == "cancelled"
  })
}

test "a repeated booking doesn't count its share twice once it's done" {
  with_farm(farm => {
    phone = Farm { ..farm, al: with_key("first", farm.al) }
    body = captan("01-07T12:00", "01-07T12:30", "25")
    first = phone.book(body)
    _ = farm.log(farm.al, first.text_at("booking.id"), body)
    again = phone.book(body)
    expect again.status() == 201 and again.text_at("booking.status") == "done"
    expect again.json_at("ingredients") == first.json_at("ingredients")
  })
}

test "when two sprays and a cancel race for one booking, exactly one closes it" {
  with_farm(farm => {
    id = farm.book(captan_on("01-08")).text_at("booking.id")
    has_closed = simulate(only: [], () => tasks.map_index(3, i => {
      if i == 1 { return farm.cancel(farm.al, id).status() == 200 }
      closed_it(farm.log(farm.bo, id, captan_on("01-07")))
    }))

    expect has_closed.sorted() == [false, false, true] and ids_in("{farm.field}/sprays").size == 2
  })
}

test "only a spray may name a booking, and not under a misspelled name" {
  with_farm(farm => {
    body = naming("1", captan("01-07T12:00", "01-07T12:30"))
    expect farm.plan(body).status() == 400 and farm.book(body).status() == 400
    expect farm.al.post("{farm.field}/sprays", body.replace("booking", "bokking")).status() == 400
  })
}

test "whatever fails, a booking is done exactly if its spray is in the log" {
  set_time_limit(5m)
  with_farm(farm => {
    id = farm.book(captan_on("01-08")).text_at("booking.id")
    reply = simulate(() => farm.al.post("{farm.field}/sprays", naming(id, captan_on("01-07"))))
    booking = read_list<BookingSeen>("{farm.field}/bookings", limit: 1)[0]
    expect booking.spray == ids_in("{farm.field}/sprays").first()
    if reply.end is :status(201) { expect booking.status is :done }
  })
}

test "a spray from last year, or of another product, is logged and leaves its booking open" {
  with_farm(farm => {
    add_sulfur()
    body = captan("01-07T11:00", "01-07T13:00")
    id = farm.book(body).text_at("booking.id")
    set_clock("01-07T14:00")
    expect not closed_it(farm.log(farm.al, id, captan("2026-01-07T11:00", "2026-01-07T13:00")))
    expect not closed_it(farm.log(farm.bo, id, body.replace("Captan 80 WDG", "Sulfur 90")))
    expect ids_in("{farm.field}/sprays").size == 2 and farm.booking(id).status is :open

    from_now = json.object().put("crew", "Blue").put("ends_at", at("01-07T20:00")).finish()
    refused = owner().post("{farm.field}/dispatches", from_now)
    expect refused.status() == 409
    expect refused.json_at("holds") == "[{hold(id, "not_logged", none)}]"

    set_clock("01-12T09:00")
    expect closed_it(farm.log(farm.al, id, captan_on("01-12")))
  })
}

test "a spray closes a booking from 24 hours before its current start, by any one product" {
  with_farm(farm => {
    add_sulfur()
    id = farm.book(captan_on("01-20")).text_at("booking.id")
    expect farm.move(farm.al, id, new_times("01-08T08:00", "01-08T10:00")).status() == 200
    expect not closed_it(farm.log(farm.al, id, captan("01-07T06:00", "01-07T07:59")))

    mix = [portion(" captan 80 wdg ", "6", "lb"), portion("Sulfur 90", "5", "lb")]
    expect closed_it(farm.log(farm.bo, id, spray("01-07T06:00", "01-07T08:00", mix)))
  })
}

test "a booking that's named by a spray days too soon keeps its share, and holds its crews" {
  with_farm(farm => {
    hill = Farm { ..farm, field: add_field("Hill") }
    id = hill.book(captan_on("01-10", "25")).text_at("booking.id")
    expect not closed_it(hill.log(farm.al, id, captan_on("01-07")))
    expect hill.pounds() == (4, 20, 8)

    refused = hill.send("01-10T10:00", "01-10T15:00")
    expect refused.status() == 409 and refused.text_at("earliest_safe_at") == at("01-13T08:00")
  })
}

test "voiding the spray that closed a booking reopens it, until the spray is entered again" {
  with_farm(farm => {
    body = captan("01-07T11:00", "01-07T13:00")
    id = farm.book(body).text_at("booking.id")
    as_booked = farm.bookings()
    set_clock("01-07T14:00")
    phone = with_key("first", farm.al)
    too_much = captan("01-07T11:00", "01-07T13:00", "50")
    first = farm.log(phone, id, too_much)
    expect closed_it(first)
    sent = farm.send("01-11T07:00", "01-11T15:00").text_at("id")

    expect farm.void(first).status() == 200
    expect farm.bookings() == as_booked and ids_in("/open-bookings") == [id]
    expect farm.pounds() == (0, 4, 28)
    not_logged = "[{hold(id, "not_logged", none)}]"
    held = farm.al.get("{farm.field}/clearance")
    expect held.json_at("cleared") == "false" and held.json_at("holds") == not_logged
    expect ids_in("/unsafe-dispatches") == [sent]
    expect owner().get("/unsafe-dispatches").json_at("items.0.flags") == not_logged

    expect not closed_it(farm.log(phone, id, too_much)) and farm.bookings() == as_booked
    restart(none)
    expect not closed_it(farm.log(phone, id, too_much)) and farm.bookings() == as_booked

    second = farm.log(farm.al, id, body)
    expect closed_it(second) and ids_in("/unsafe-dispatches") == []
    expect farm.al.get("{farm.field}/clearance").text_at("earliest_safe_at") == at("01-10T13:00")

    expect is_refused(farm.void(first), "already_void")
    expect farm.booking(id).status is :done and farm.booking(id).spray == second.text_at("spray.id")
  })
}

test "a void reopens a booking that no longer fits its limit, but never one that's cancelled" {
  with_farm(farm => {
    first = farm.book(captan_on("01-08", "25")).text_at("booking.id")
    receipt = farm.log(farm.al, first, captan_on("01-07"))
    expect closed_it(receipt)
    second = farm.book(captan_on("01-20", "30")).text_at("booking.id")
    expect farm.void(receipt).status() == 200
    expect ids_in("/open-bookings") == [first, second] and farm.pounds() == (0, 44, 0)

    expect farm.cancel(farm.al, first).status() == 200
    expect farm.void(farm.log(farm.al, first, captan_on("01-07"))).status() == 200
    expect farm.booking(first).status is :cancelled
  })
}

test "a booking that's reopened has its moves, and its booker may move it again" {
  with_farm(farm => {
    id = farm.book(captan_on("01-20")).text_at("booking.id")
    moved = farm.move(farm.al, id, to_day("01-08"))
    _ = farm.void(farm.log(farm.bo, id, captan_on("01-07")))
    expect farm.bookings() == "[{moved.body}]"
    expect farm.move(farm.al, id, to_day("01-10")).int_at("moves.size") == 2
  })
}

test "no crew gets in while a booking's spray is voided and entered again" {
  with_farm(farm => {
    body = captan("01-07T11:00", "01-07T13:00")
    id = farm.book(body).text_at("booking.id")
    first = farm.log(farm.al, id, body)
    replies = simulate(only: [], () => tasks.map_index(3, i => match i {
      0 => farm.void(first)
      1 => farm.send("01-07T14:00", "01-07T20:00")
      else => farm.log(farm.bo, id, body)
    }))

    expect replies.map(reply => reply.status()) == [200, 409, 201]
    second = replies[2].text_at("spray.id")
    expect farm.booking(id).spray == if closed_it(replies[2]) { some(second) } else { none }
  })
}

test "whatever fails, a booking is open again exactly if its spray is voided" {
  set_time_limit(5m)
  with_farm(farm => {
    id = farm.book(captan_on("01-08")).text_at("booking.id")
    receipt = farm.log(farm.al, id, captan_on("01-07"))
    reply = simulate(() => farm.void(receipt))
    is_voided = farm.al.get("{farm.field}/sprays").contains("a slip")
    expect farm.booking(id).status == if is_voided { :open } else { :done }
    if reply.end is :status(200) { expect is_voided }
  })
}
