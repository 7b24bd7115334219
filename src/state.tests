// These tests break each rule in `State.rules` on purpose. The routes never do, so nothing else
// would notice if a rule were weakened or removed.
import tasks
import ./clearance
import ./labels { Active }
import ./samples { captan_80, five_pounds, hour, hours }
import ./usage

const al = Person { name: "Al", role: :applicator, token_hash: "hash" }
const captan = Ingredient { name: "Captan", limit: 32 }

const spray = Spray { period: hours(0, 1), mix: [five_pounds], logged_by: "al", logged_at: hour(1) }

const booking = Booking {
  period: hours(200, 202),
  mix: [five_pounds],
  booked_by: "someone",
  booked_at: hour(0),
}

const as_booked = Spray { ..spray, period: booking.period }
const last_season = hours(-9_000, -8_998)
const next_season = hours(9_000, 9_002)
const rained_off = Move { by: "someone", at: hour(0), reason: "rain", from: booking.period }

const correction = Correction { by: "meg", at: hour(2), reason: "a slip" }
fn old_label() -> OldLabel { OldLabel { label: captan_80(), correction } }

fn sample_farm() -> State {
  var state = State {}
  state.people.insert("al", al)
  state.fields.insert("north", Field { name: "North" })
  state.ingredients.insert("captan", captan)
  state.labels.insert("captan 80", captan_80())
  state.old_labels.insert(("captan 80", "1"), old_label())
  state.sprays.insert(("north", "1"), spray)
  state.sprays.insert(("north", "void"), Spray { ..spray, voided: correction })
  state.sprays.insert(("north", "booked"), Spray { ..spray, period: last_season })
  state.dispatches.insert(("north", "1"), crew_at(100))
  state.dispatches.insert(("north", "off"), called_off_at(-1))
  state.bookings.insert(("north", "1"), booking)
  state.bookings.insert(("north", "al's"), Booking { ..booking, booked_by: "al" })
  state.bookings.insert(("north", "done"), Booking { ..booking, status: :done("booked") })
  state.bookings.insert(("north", "done long ago"), Booking { ..booking, status: :done("void") })
  state.bookings.insert(("north", "cancelled"), Booking {
    ..booking,
    status: :cancelled(correction),
  })

  large = Booking { ..booking, period: next_season, mix: List.filled(7, five_pounds) }
  state.bookings.insert(("north", "large"), large)
  state.moves.insert(("north", "1", "1"), Move { ..rained_off, from: hours(150, 152) })
  state
}

// Returns whether the rules let someone in this role make this edit to the sample farm.
fn is_allowed(role: Role, make_edit: fn(edit State)) -> Bool {
  before = sample_farm()
  var after = copy before, tx = saved_state.fake_tx("someone", Moment.epoch(), role.rank)
  make_edit(edit after)
  saved_state.run_rules(before, after, edit tx)
  tx.broken_rule is none
}

test "only a manager issues or revokes a token" {
  role = each(Role.all)
  promoted = Person { ..al, role: :manager }
  expect is_allowed(role, state => state.people.put("al", promoted)) == (role is :manager)
}

test "no caller moves the season's boundary" {
  expect not is_allowed(each(Role.all), state => { state.calendar.first_month = 7 })
}

test "a field is kept as it was added" {
  expect is_allowed(:applicator, state => state.fields.insert("hill", Field { name: "Hill" }))
  expect not is_allowed(:manager, state => state.fields.remove("north"))
}

test "no field or ingredient is given a name that looks like another's" {
  expect not is_allowed(:manager, state => state.fields.insert("twin", Field { name: "Nor th" }))

  for (name, is_new) in [("Cap tan", false), ("Cap-tan", true)] {
    another = Ingredient { ..captan, name }
    expect is_allowed(:manager, state => state.ingredients.insert("another", another)) == is_new
  }
}

test "only a manager sets a limit, and nobody removes one" {
  role = each(Role.all)
  raised = Ingredient { ..captan, limit: 64 }
  expect is_allowed(role, state => state.ingredients.put("captan", raised)) == (role is :manager)
  expect not is_allowed(role, state => state.ingredients.remove("captan"))
}

test "only a manager enters a label, and nobody removes one" {
  role = each(Role.all)
  expect is_allowed(role, state => state.labels.insert("another", captan_80()))
    == (role is :manager)
  expect not is_allowed(role, state => state.labels.remove("captan 80"))
}

test "a label lists only known ingredients" {
  misspelled = Label {
    ..captan_80(),
    actives: Frozen.of([Active { ingredient: "captn", concentration: 80 }]),
  }

  expect not is_allowed(:manager, state => state.labels.insert("another", misspelled))
}

test "a corrected label's old figures are kept" {
  shortened = Label { ..captan_80(), preharvest_days: 0 }
  expect not is_allowed(:manager, state => state.labels.put("captan 80", shortened))
  expect not is_allowed(:manager, state => state.old_labels.remove(("captan 80", "1")))
  for kept in [captan_80(), shortened] {
    expect is_allowed(:manager, state => {
      state.labels.put("captan 80", shortened)
      state.old_labels.insert(("captan 80", "2"), OldLabel { label: kept, correction })
    }) == (kept == captan_80())
  }
}

test "a logged spray is kept as it is, unless a manager voids it" {
  role = each(Role.all)
  voided = Spray { ..spray, voided: correction }
  expect is_allowed(role, state => state.sprays.put(("north", "1"), voided)) == (role is :manager)
  expect not is_allowed(role, state => state.sprays.insert(("north", "2"), voided))
  expect is_allowed(:applicator, state => state.sprays.insert(("north", "2"), spray))
  expect not is_allowed(:manager, state => state.sprays.remove(("north", "1")))
  expect not is_allowed(:manager, state => state.sprays.put(("north", "1"), Spray {
    ..spray,
    mix: [],
  }))
}

test "a void can't be undone, or rewritten" {
  voided = each(none, some(Correction { ..correction, by: "someone else" }))
  expect not is_allowed(:manager, state => state.sprays.put(("north", "void"), Spray {
    ..spray,
    voided,
  }))
}

fn crew_at(start: Int) -> Dispatch {
  Dispatch { crew: "Blue", period: hours(start, start + 8), sent_by: "meg", sent_at: hour(2) }
}

fn called_off_at(when: Int) -> Dispatch {
  Dispatch { ..crew_at(100), called_off: CallOff { by: "meg", at: hour(when) } }
}

test "only a manager sends a crew or calls it off, and its dispatch is kept" {
  role = each(Role.all)
  expect is_allowed(role, state => state.dispatches.insert(("north", "2"), crew_at(100)))
    == (role is :manager)
  expect not is_allowed(role, state => state.dispatches.put(("north", "1"), crew_at(2)))
  expect not is_allowed(role, state => state.dispatches.remove(("north", "1")))

  // A call-off is dated now, which here is hour 0.
  for when in [-1, 0] {
    expect is_allowed(role, state => state.dispatches.put(("north", "1"), called_off_at(when)))
      == (role is :manager and when == 0)
  }
}

test "a call-off can't be undone, or moved" {
  dispatch = each(crew_at(100), called_off_at(0))
  expect not is_allowed(:manager, state => state.dispatches.put(("north", "off"), dispatch))
}

test "a dispatch isn't saved as called off already, which would hide its crew from every flag" {
  expect not is_allowed(
    :manager,
    state => state.dispatches.insert(("north", "2"), called_off_at(0)),
  )
}

test "a booking is saved open and in its caller's name, and isn't removed or rewritten" {
  expect is_allowed(:applicator, state => state.bookings.insert(("north", "2"), booking))
  for bad in [Booking { ..booking, booked_by: "al" }, Booking { ..booking, status: :done("1") }] {
    expect not is_allowed(:manager, state => state.bookings.insert(("north", "2"), bad))
  }

  moved = Booking { ..booking, period: hours(300, 302) }
  expect not is_allowed(:manager, state => state.bookings.put(("north", "1"), moved))
  expect not is_allowed(
    :manager,
    state => state.bookings.remove(("north", each("1", "done", "cancelled"))),
  )
}

test "only a manager or whoever booked it cancels a booking" {
  role = each(Role.all)
  cancelled = Booking { ..booking, status: :cancelled(correction) }
  expect is_allowed(role, state => state.bookings.put(("north", "1"), cancelled))

  als = Booking { ..cancelled, booked_by: "al" }
  expect is_allowed(role, state => state.bookings.put(("north", "al's"), als)) == (role is :manager)
}

fn State.move_booking(edit self, id: Str, to: Period, moved: Move = rained_off) {
  expect @bookings.update(("north", id), row => { row.period = to })
  @moves.insert(("north", id, "2"), moved)
}

test "only a manager or whoever booked it moves a booking" {
  (role, to) = (each(Role.all), each(booking.period, hours(300, 302)))
  expect is_allowed(role, state => state.move_booking("1", to))
  expect is_allowed(role, state => state.move_booking("al's", to)) == (role is :manager)
}

test "only an open booking is moved, and nothing but its times changes" {
  for id in ["done", "cancelled"] {
    for to in [booking.period, hours(300, 302)] {
      expect not is_allowed(:manager, state => state.move_booking(id, to))
    }
  }

  for changed in [
    Booking { ..booking, mix: [] },
    Booking { ..booking, booked_by: "al" },
    Booking { ..booking, booked_at: hour(1) },
    Booking { ..booking, status: :cancelled(correction) },
  ] {
    expect not is_allowed(:manager, state => {
      state.bookings.put(("north", "1"), changed)
      state.move_booking("1", hours(300, 302))
    })
  }
}

test "a moved booking's earlier times are kept" {
  expect not is_allowed(:manager, state => state.moves.remove(("north", "1", "1")))
  expect not is_allowed(:manager, state => state.moves.put(("north", "1", "1"), rained_off))
  for untrue in [
    Move { ..rained_off, from: hours(300, 302) },
    Move { ..rained_off, by: "al" },
    Move { ..rained_off, at: hour(1) },
  ] {
    expect not is_allowed(:manager, state => state.move_booking("1", hours(300, 302), untrue))
  }
}

fn may_close(new: Spray, by: Str = "2") -> Bool {
  is_allowed(:applicator, state => {
    state.sprays.insert(("north", "2"), new)
    state.bookings.put(("north", "1"), Booking { ..booking, status: :done(by) })
  })
}

test "a booking is done only as a spray that matches it is logged" {
  for id in ["1", "2", "3"] { expect may_close(as_booked, by: id) == (id == "2") }

  // The booking starts at hour 200.
  for end in [1, 175, 176, 202, 90_000] {
    expect may_close(Spray { ..spray, period: hours(0, end) }) == (end >= 176)
  }

  sulfur = Portion { ..five_pounds, product: "sulfur 90", name: "Sulfur 90" }
  expect not may_close(Spray { ..as_booked, mix: [sulfur] })
  expect may_close(Spray { ..as_booked, mix: [sulfur, Portion { ..five_pounds, rate: 50 }] })
}

fn State.void_spray(edit self, id: Str) {
  expect @sprays.update(("north", id), row => { row.voided = correction })
}

test "no booking stays done as its spray is voided" {
  expect not is_allowed(:manager, state => state.void_spray("booked"))
}

test "a booking reopens only as the spray that closed it is voided, and just as it was" {
  (id, voided) = (each("done", "done long ago", "cancelled"), each(none, some("1"), some("booked")))
  reopened =
    each(booking, Booking { ..booking, mix: [] }, Booking { ..booking, period: hours(1, 2) })
  expect is_allowed(:manager, state => {
    if voided is some(spray_id) { state.void_spray(spray_id) }
    state.bookings.put(("north", id), reopened)
  }) == (id == "done" and voided == "booked" and reopened == booking)
}

test "a spray, a crew or a booking is on a known field" {
  expect not is_allowed(:manager, state => state.bookings.insert(("North", "2"), booking))
  expect not is_allowed(:manager, state => state.sprays.insert(("North", "2"), spray))
  expect not is_allowed(:manager, state => state.dispatches.insert(("North", "2"), crew_at(100)))
}

test "a crew is sent only once every spray has worn off" {
  expect is_allowed(:manager, state => state.dispatches.insert(("north", "2"), crew_at(73)))
  expect not is_allowed(:manager, state => state.dispatches.insert(("north", "2"), crew_at(72)))
}

test "no crew is sent that an open booking holds" {
  for (start, is_clear) in [(192, true), (193, false), (273, false), (274, true)] {
    expect is_allowed(:manager, state => state.dispatches.insert(("north", "2"), crew_at(start)))
      == is_clear
  }
}

test "a booking is saved only if it's approved" {
  // The sample farm has 20 lb left, and a crew from hour 100.
  all_left = Booking { ..booking, mix: List.filled(5, five_pounds) }
  too_much = Booking { ..booking, mix: List.filled(6, five_pounds) }
  too_soon = Booking { ..booking, period: hours(90, 92) }
  for new in [all_left, too_much, too_soon] {
    expect is_allowed(:manager, state => state.bookings.insert(("north", "2"), new))
      == (new == all_left)
  }

  expect not is_allowed(:manager, state => {
    for id in ["2", "3"] { state.bookings.insert(("north", id), all_left) }
  })
}

test "no booking is moved onto a crew or over a limit" {
  // The sample farm's crew goes in at hour 100, and the preharvest interval is 72 hours.
  for end in [28, 29] {
    expect is_allowed(:manager, state => state.move_booking("1", hours(26, end))) == (end == 28)
  }

  // The next season has room for just one more.
  expect is_allowed(:manager, state => state.move_booking("1", next_season))
  expect not is_allowed(:manager, state => {
    for id in ["1", "al's"] { state.move_booking(id, next_season) }
  })

  expect not is_allowed(:manager, state => {
    state.move_booking("1", next_season)
    state.bookings.insert(("north", "2"), Booking { ..booking, period: next_season })
  })

  brought_forward = Move { ..rained_off, from: next_season }
  expect not is_allowed(:manager, state => {
    state.move_booking("large", booking.period, brought_forward)
  })
}

test "no booking is saved or moved across two seasons" {
  // The season turns at hour 8,760.
  for (start, end) in [(8_750, 8_759), (8_759, 8_760), (8_760, 8_761), (200, 9_000)] {
    is_in_one = end < 8_760 or start >= 8_760
    new = Booking { ..booking, period: hours(start, end) }
    expect is_allowed(:manager, state => state.bookings.insert(("north", "2"), new)) == is_in_one
    expect is_allowed(:manager, state => state.move_booking("1", new.period)) == is_in_one
  }
}

// This one isn't about `State.rules`. Nothing is ever deleted, so voiding is the only way back from
// a log that has outgrown a request.
test "voided sprays and cancelled bookings take none of a reader's memory" {
  plain = sample_farm()
  var flooded = copy plain
  for i in 0..5_000 {
    flooded.sprays.insert(("north", "void {i}"), Spray { ..spray, voided: correction })
    flooded.bookings.insert(("north", "off {i}"), Booking {
      ..booking,
      status: :cancelled(correction),
    })
  }

  expect tasks.isolated(limits: tasks.Limits { memory: 256 << 10 }, () => answers(flooded))
    == answers(plain)
}

fn answers(state: State) -> (List<Application>, clearance.Clearance, usage.Usage) {
  (
    state.logged_on("north"),
    clearance.of_field(state, "north", hours(2, 3), hour(2)),
    usage.of_field(state, "north", 1970),
  )
}
