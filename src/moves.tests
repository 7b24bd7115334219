// Scenes about moving a booking to other times.
import json
import sim
import tasks
import server/scenarios { move_clock, wait }
import ./bodies { at, captan, captan_label, captan_on, new_times, spray_on, to_day }
import ./booking_farm { BookingSeen, Farm, closed_it, pounds_at, with_farm }
import ./farm { add_field, correct_label, ids_in, is_refused, owner, restart, set_clock, with_key }

with scenarios

fn earlier_starts(booking: Str) -> List<Text> {
  json.decode<BookingSeen>(booking).moves.map(moved => "{moved.from.starts_at}")
}

test "a moved booking keeps all but its times, and holds crews by the new ones alone" {
  sim.set_max_delay(0ms)  // so that the move is made at 12:00:30 exactly
  with_farm(farm => {
    booked = json.decode<BookingSeen>(farm.book(captan_on("01-10", "25")).json_at("booking"))
    set_clock("01-07T12:00")
    move_clock(30s)
    moved = farm.move(farm.al, booked.id, new_times("01-12T06:00", "01-12T09:00"))
    expect moved.status() == 200 and farm.bookings() == "[{moved.body}]"

    shown = json.decode<BookingSeen>(moved.body)
    expect "{shown.starts_at} {shown.ends_at}" == "{at("01-12T06:00")} {at("01-12T09:00")}"
    expect booked
      == BookingSeen { ..shown, starts_at: booked.starts_at, ends_at: booked.ends_at, moves: [] }

    from = json.object().put("starts_at", at("01-10T06:00")).put("ends_at", at("01-10T08:00"))
    first = json.object()
      .put("by", farm.al_id)
      .put("at", "2027-01-07T12:00:30.000Z")
      .put("reason", "rain")
    expect moved.json_at("moves") == "[{first.object("from", from).finish()}]"

    expect farm.pounds() == (0, 20, 12)
    expect farm.clearance("01-10T07:00").json_at("cleared") == "true"
    held = farm.clearance("01-12T07:00")
    expect held.json_at("cleared") == "false"
    expect held.text_at("earliest_safe_at") == at("01-15T09:00")
  })
}

test "a booking that a manager moves is still its booker's, and keeps its moves once cancelled" {
  with_farm(farm => {
    other = farm.book(captan_on("01-10")).text_at("booking.id")
    id = farm.book(captan_on("01-20")).text_at("booking.id")
    for day in ["01-15", "01-08"] { expect farm.move(owner(), id, to_day(day)).status() == 200 }
    if each(false, true) { restart(none) }

    expect ids_in("/open-bookings") == [id, other]
    open = farm.bo.get("/open-bookings")
    expect earlier_starts(open.json_at("items.0")) == [at("01-20T06:00"), at("01-15T06:00")]
    expect open.text_at("items.0.booked_by") == farm.al_id
    expect open.text_at("items.0.moves.0.by") == "owner" and open.json_at("items.1.moves") == "[]"

    cancelled = farm.cancel(farm.al, id)
    expect cancelled.status() == 200 and cancelled.json_at("moves") == open.json_at("items.0.moves")
  })
}

test "a move needs the right caller, an open booking, a reason and times that aren't over" {
  with_farm(farm => {
    id = farm.book(captan_on("01-10")).text_at("booking.id")
    (before, body) = (farm.bookings(), to_day("01-12"))
    expect farm.move(farm.bo, id, body).status() == 403
    expect farm.move(scenarios.anonymous(), id, body).status() == 401
    expect farm.move(farm.al, "unknown", body).status() == 404
    expect Farm { ..farm, field: add_field("Hill") }.move(farm.al, id, body).status() == 404
    for bad in [
      body.replace(`,"reason":"rain"`, ""),
      body.replace("rain", " "),
      body.replace(`"rain"`, `"rain","products":[]`),
      to_day("01-06"),
      new_times("01-12T08:00", "01-12T06:00"),
    ] {
      expect farm.move(farm.al, id, bad).status() == 400
    }

    expect farm.bookings() == before

    _ = farm.cancel(farm.al, id)
    expect is_refused(farm.move(farm.al, id, body), "not_open")
    expect farm.move(farm.bo, id, body).status() == 403
  })
}

test "a booking that was rained off is moved, and its spray closes it by the same id" {
  with_farm(farm => {
    id = farm.book(captan("01-07T13:00", "01-07T14:00")).text_at("booking.id")
    set_clock("01-07T15:00")
    expect farm.al.get("{farm.field}/clearance").text_at("holds.0.cause") == "not_logged"
    expect farm.move(farm.al, id, to_day("01-08")).status() == 200
    expect farm.al.get("{farm.field}/clearance").json_at("cleared") == "true"

    set_clock("01-08T09:00")
    expect closed_it(farm.log(farm.al, id, captan_on("01-08")))
    done = farm.al.get("{farm.field}/bookings")
    expect done.text_at("items.0.status") == "done"
    expect earlier_starts(done.json_at("items.0")) == [at("01-07T13:00")]
    expect is_refused(farm.move(farm.al, id, to_day("01-20")), "not_open")
  })
}

test "moving a booking that's under way lifts its hold, until what was sprayed is logged" {
  with_farm(farm => {
    clearance = "{farm.field}/clearance"
    id = farm.book(captan("01-07T11:00", "01-07T13:00")).text_at("booking.id")
    expect farm.al.get(clearance).json_at("cleared") == "false"
    expect farm.move(farm.al, id, to_day("01-10")).status() == 200
    expect farm.al.get(clearance).json_at("cleared") == "true"

    expect not closed_it(farm.log(farm.al, id, captan("01-07T11:00", "01-07T12:00", "2")))
    held = farm.al.get(clearance)
    expect held.json_at("cleared") == "false"
    expect held.text_at("earliest_safe_at") == at("01-13T08:00")
  })
}

test "a repeated move adds none and gets the booking as it stands, but a new one always counts" {
  with_farm(farm => {
    id = farm.book(captan_on("01-10")).text_at("booking.id")
    phone = with_key("first", farm.al)
    expect not farm.move(phone, id, to_day("01-12")).contains("x-already-done")
    _ = farm.move(farm.al, id, to_day("01-14"))

    again = farm.move(phone, id, to_day("01-12"))
    expect again.status() == 200 and again.contains("x-already-done")
    expect again.text_at("starts_at") == at("01-14T06:00") and again.int_at("moves.size") == 2

    in_place = farm.move(farm.al, id, to_day("01-14"))
    expect in_place.status() == 200 and in_place.int_at("moves.size") == 3
  })
}

test "a move and its booking can be repeated once that has ended and been cancelled" {
  with_farm(farm => {
    booker = Farm { ..farm, al: with_key("book", farm.al) }
    id = booker.book(captan_on("01-10")).text_at("booking.id")
    phone = with_key("move", farm.al)
    body = new_times("01-07T11:00", "01-07T13:00")
    expect farm.move(phone, id, body).status() == 200
    wait(3h)
    cancelled = farm.cancel(farm.al, id)

    again = farm.move(phone, id, body)
    expect again.status() == 200 and again.body == cancelled.body
    expect booker.book(captan_on("01-10")).json_at("booking") == cancelled.body
  })
}

test "a move onto a crew is refused as a booking would be, and changes nothing" {
  with_farm(farm => {
    sent = farm.send("01-20T08:00", "01-20T15:00").text_at("id")
    as_booking = farm.book(captan_on("01-18", "25"))
    id = farm.book(captan_on("01-10", "25")).text_at("booking.id")
    before = farm.bookings()

    refused = farm.move(each(farm.al, owner()), id, to_day("01-18"))
    expect is_refused(refused, "crew_at_risk") and refused.body == as_booking.body
    for (start, end) in [("01-10T06:00", "01-17T08:01"), ("01-20T14:59", "01-20T16:00")] {
      expect is_refused(farm.move(farm.al, id, new_times(start, end)), "crew_at_risk")
    }

    expect farm.bookings() == before and ids_in("/unsafe-dispatches") == []

    expect farm.move(farm.al, id, to_day("01-17")).status() == 200
    expect farm.move(farm.al, id, new_times("01-20T15:00", "01-20T15:00")).status() == 200
    _ = owner().post("{farm.field}/dispatches/{sent}/call-off", "")
    expect farm.move(farm.al, id, to_day("01-18")).status() == 200
  })
}

test "an overdue booking can be moved clear of a crew that it flags, but not onto it" {
  with_farm(farm => {
    id = farm.book(captan("01-07T13:00", "01-07T14:00")).text_at("booking.id")
    sent = farm.send("01-12T07:00", "01-12T15:00").text_at("id")
    wait(3h)
    expect ids_in("/unsafe-dispatches") == [sent]
    expect is_refused(farm.move(farm.al, id, to_day("01-10")), "crew_at_risk")
    expect farm.move(farm.al, id, to_day("01-08")).status() == 200
    expect ids_in("/unsafe-dispatches") == []
  })
}

test "a move to the same times is recorded even if a correction has put a crew at risk" {
  with_farm(farm => {
    id = farm.book(captan_on("01-10")).text_at("booking.id")
    sent = farm.send("01-13T08:00", "01-13T16:00").text_at("id")
    correct_label(captan_label(preharvest_days: 5))
    expect is_refused(farm.move(farm.al, id, to_day("01-09")), "crew_at_risk")
    expect farm.move(farm.al, id, to_day("01-10")).int_at("moves.size") == 1
    expect ids_in("/unsafe-dispatches") == [sent]
  })
}

test "a move into another season takes its share along, if it fits there" {
  with_farm(farm => {
    there = farm.book(captan_on("2028-01-20", "20")).text_at("booking.id")
    id = farm.book(captan_on("12-31", "25")).text_at("booking.id")
    before = farm.bookings()

    at_the_turn = new_times("2028-01-01T00:00", "2028-01-01T00:00")
    refused = farm.move(farm.al, id, at_the_turn)
    expect is_refused(refused, "over_limit") and refused.int_at("season") == 2028
    expect farm.bookings() == before

    _ = farm.cancel(farm.al, there)
    _ = farm.book(captan_on("2028-01-20", "15"))
    expect farm.move(farm.al, id, at_the_turn).status() == 200
    expect farm.usage().int_at("ingredients.size") == 0
    expect pounds_at(farm.al.get("{farm.field}/usage?season=2028"), "ingredients.0") == (0, 32, 0)
  })
}

test "a season that's over its limit or can't be counted takes no move in, but allows one within" {
  with_farm(farm => {
    inside = farm.book(captan_on("01-10")).text_at("booking.id")
    outside = farm.book(captan_on("2028-01-10")).text_at("booking.id")
    (product, code) = each(("Captan 80 WDG", "over_limit"), ("Mystery", "cannot_count"))
    _ = farm.al.post("{farm.field}/sprays", spray_on("01-06", product, "40"))
    expect is_refused(farm.move(farm.al, outside, to_day("01-12")), code)
    expect farm.move(farm.al, inside, to_day("01-12")).status() == 200
    expect farm.move(farm.al, inside, to_day("2028-01-12")).status() == 200
  })
}

test "of a move and a crew that race for one day, exactly one is saved" {
  with_farm(farm => {
    id = farm.book(captan_on("01-10")).text_at("booking.id")
    is_saved = simulate(only: [], () => tasks.map_index(2, i => {
      if i == 0 {
        return farm.move(farm.al, id, to_day("01-20")).status() == 200
      }

      farm.send("01-20T07:00", "01-20T15:00").status() == 201
    }))

    expect is_saved.sorted() == [false, true] and ids_in("/unsafe-dispatches") == []
  })
}

test "of two moves that race for one season's limit, exactly one is saved" {
  with_farm(farm => {
    ids = ["2028", "2029"].map(year => {
      farm.book(captan_on("{year}-01-10", "25")).text_at("booking.id")
    })

    replies =
      simulate(only: [], () => tasks.map(ids, id => farm.move(farm.al, id, to_day("01-20"))))
    expect replies.map(reply => reply.status()).sorted() == [200, 409]
    expect farm.pounds() == (0, 20, 12)
  })
}

test "whatever fails, two moves of one booking lose no time, and their retries add none" {
  set_time_limit(5m)
  with_farm(farm => {
    id = farm.book(captan_on("01-10")).text_at("booking.id")
    days: List<Text> = ["01-12", "01-14"]
    phones = days.map(day => with_key(day, farm.al))
    replies = simulate(() => tasks.map_index(2, i => farm.move(phones[i], id, to_day(days[i]))))
    for i, reply in replies {
      if reply.end is :status(200) { expect farm.bookings().contains(at("{days[i]}T06:00")) }
      expect farm.move(phones[i], id, to_day(days[i])).status() == 200
    }

    open = farm.al.get("/open-bookings")
    starts = earlier_starts(open.json_at("items.0")) + [open.text_at("items.0.starts_at")]
    expect starts.sorted() == [at("01-10T06:00"), at("01-12T06:00"), at("01-14T06:00")]
  })
}
