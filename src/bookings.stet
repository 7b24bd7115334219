// The routes for booking sprays. While it's open, a booking reserves its share of each limit and
// keeps crews out.
import error
import format
import json { Json }
import time { Timestamp }
import server/http { Created, Reply, Request, Response }
import server/saved_state { Tx }
import server/verbs { Verbs }
import ./access { Worker }
import ./applications { Period }
import ./flags
import ./paging { Page, Wanted }
import ./plans { Answer }
import ./repeats
import ./spray_json { PortionJson, SprayJson, Why }
import ./state { database, Booking, Correction, Move, Reason, Role, Spray, State }

pub fn add_routes(edit router: http.Router<Text>) {
  router.write("POST /fields/:field/bookings", book)
  router.read("GET /fields/:field/bookings", list)
  router.write("POST /fields/:field/bookings/:id/cancel", cancel)
  router.write("POST /fields/:field/bookings/:id/move", move)
  router.read("GET /open-bookings", list_open)
}

type StatusName = open | done | cancelled

data Times { starts_at: Moment, ends_at: Moment }
data MoveView { by: Text, at: Moment, reason: Text, from: Times }

data BookingView is Json {
  id: Text,
  field: Text,
  starts_at: Moment,
  ends_at: Moment,
  products: List<PortionJson>,
  booked_by: Text,
  booked_at: Moment,
  status: StatusName,
  spray: Text? = none,
  cancelled: Correction? = none,
  moves: List<MoveView>,
}

fn move_view(moved: Move) -> MoveView {
  from = Times { starts_at: moved.from.starts_at, ends_at: moved.from.ends_at }
  MoveView { by: moved.by, at: moved.at, reason: moved.reason, from }
}

fn view(state: State, field: Str, id: Str, booking: Booking) -> BookingView {
  shown = BookingView {
    id,
    field,
    starts_at: booking.period.starts_at,
    ends_at: booking.period.ends_at,
    products: booking.mix.map(portion => spray_json.portion_view(portion)),
    booked_by: booking.booked_by,
    booked_at: booking.booked_at,
    status: :open,
    moves: state.moves.all().under((field, id)).values().map(moved => move_view(moved)),
  }

  match booking.status {
    :open => shown
    :done(spray) => BookingView { ..shown, status: :done, spray }
    :cancelled(cancelled) => BookingView { ..shown, status: :cancelled, cancelled }
  }
}

data Booked is Json { answer: format.Flat<Answer>, booking: BookingView }

// The check is in the same change as the save, so no spray, crew or other booking can come between
// them. The clock is read there too, so a repeat isn't refused once its booking has ended.
fn book(caller: Worker, request: Request, field: Str, given: SprayJson) -> Response {
  period = given.period()
  saved = database.write(request, caller, (state, tx) => {
    plans.refuse_bad_times(state.calendar, period, tx.now)
    _ = error.found(state.fields.get(field))
    booking = Booking { period, mix: given.mix(), booked_by: tx.user_id, booked_at: tx.now }
    book_if_approved(edit state, field, tx.new_id(), booking, tx.now)
  })

  if saved.status != 201 { return saved }

  id = repeats.id_in(saved)
  now = Clock.now()
  reply = database.read(request, state => Created(confirm(state, field, id, now)).respond())
  repeats.mark(saved, reply)
}

fn book_if_approved(
  edit state: State,
  field: Str,
  id: Str,
  booking: Booking,
  now: Moment,
) -> Response {
  claim if plans.check_booking(old state, field, booking.period, booking.mix, now).approved {
    result.status == 201 and state.bookings.row((field, id)) == booking
  } else {
    result.status == 409 and identical(state, old state)
  }

  answer = plans.check_booking(state, field, booking.period, booking.mix, now)
  if not answer.approved { return answer.response() }

  state.bookings.insert((field, id), booking)
  repeats.created(id)
}

// Answers for a booking that's saved. It was approved then, whatever its figures have come to
// since.
fn confirm(state: State, field: Str, id: Str, now: Moment) -> Booked {
  booking = state.bookings.get((field, id)) else panic("a booking is never removed")
  still_booked = state.applications_in([((field, id), booking)])
  answer = Answer {
    ..plans.check_saved_booking(state, field, id, booking, booking.period, now),
    approved: true,
    error: none,
    dispatches_at_risk: flags.made_unsafe_by(state, field, still_booked, now),
  }

  Booked { answer: format.Flat(answer), booking: view(state, field, id, booking) }
}

fn list(_: Worker, request: Request, field: Str, wanted: Wanted) -> Page<BookingView> {
  database.read(request, state => {
    _ = error.found(state.fields.get(field))
    newest_first = state.bookings.all().under(field).reversed()
    wanted.page_of(newest_first, ((_, id), booking) => view(state, field, id, booking))
  })
}

fn list_open(_: Worker, request: Request, wanted: Wanted) -> Page<BookingView> {
  database.read(request, state => {
    earliest_first = state.bookings.all_by(it => it.start)
    wanted.page_of(earliest_first, ((field, id), booking) => view(state, field, id, booking))
  })
}

// Fails unless the caller may cancel or move the booking, and it's open.
fn booking_to_change(state: State, tx: Tx, field: Str, id: Str) -> Booking {
  booking = error.found(state.bookings.get((field, id)))
  if tx.role < Role.manager.rank and tx.user_id != booking.booked_by { fail error.forbidden() }
  if booking.status is not :open {
    fail error.conflict("that booking isn't open", code: "not_open")
  }

  booking
}

fn cancel(caller: Worker, request: Request, field: Str, id: Str, why: Why) -> Response {
  saved = database.write(request, caller, (state, tx) => {
    var booking = booking_to_change(state, tx, field, id)
    booking.status = :cancelled(Correction { by: tx.user_id, at: tx.now, reason: why.reason })
    state.bookings.put((field, id), booking)
    http.empty(204)
  })

  show_after(saved, request, field, id)
}

data NewTimes is Json { starts_at: Timestamp, ends_at: Timestamp, reason: Reason }

// As with a new booking, the check and the clock are in the same change as the save.
fn move(caller: Worker, request: Request, field: Str, id: Str, new: NewTimes) -> Response {
  saved = database.write(request, caller, (state, tx) => {
    booking = booking_to_change(state, tx, field, id)
    to = spray_json.period_of(new.starts_at, new.ends_at)
    plans.refuse_bad_times(state.calendar, to, tx.now)

    moved = Move { by: tx.user_id, at: tx.now, reason: new.reason, from: booking.period }
    move_if_allowed(edit state, field, id, booking, to, tx.new_id(), moved)
  })

  if saved.status != 204 { return saved }
  show_after(saved, request, field, id)
}

fn move_if_allowed(
  edit state: State,
  field: Str,
  id: Str,
  booking: Booking,
  to: Period,
  move_id: Str,
  moved: Move,
) -> Response {
  claim if plans.refusal_of_move(old state, field, id, booking, to, moved.at) is none {
    result.status == 204
      and state.bookings.row((field, id)) == Booking { ..booking, period: to }
      and state.moves.row((field, id, move_id)) == moved
  } else {
    result.status == 409 and identical(state, old state)
  }

  if plans.refusal_of_move(state, field, id, booking, to, moved.at) is some(refusal) {
    return refusal.response()
  }

  state.moves.insert((field, id, move_id), moved)
  state.bookings.put((field, id), Booking { ..booking, period: to })
  http.empty(204)
}

// The booking is read after its change, so that a repeat gets it as it stands, and other writes
// don't wait while its moves are read.
fn show_after(saved: Response, request: Request, field: Str, id: Str) -> Response {
  reply = database.read(request, state => {
    booking = state.bookings.get((field, id)) else panic("a booking is never removed")
    http.json_of(200, view(state, field, id, booking))
  })

  repeats.mark(saved, reply)
}

// Marks the booking as done by this spray, if it's an open one of the field's and they match.
pub fn close(edit state: State, field: Str, id: Str, spray_id: Str, spray: Spray) {
  claim if (old state).bookings.row((field, id)) is some(booked)
      and booked.status is :open
      and spray.matches(booked) {
    state.bookings.row((field, id)) == Booking { ..booked, status: :done(spray_id) }
      and state.bookings.differs_only_at((old state).bookings, (field, id))
  } else {
    identical(state, old state)
  }

  var booking = state.bookings.get((field, id)) else return
  if booking.status is not :open or not spray.matches(booking) { return }
  booking.status = :done(spray_id)
  state.bookings.put((field, id), booking)
}

// Reopens the booking that this spray closed, if there is one. Its spray may really have happened,
// so no crew or limit is asked about.
pub fn reopen(edit state: State, field: Str, spray: Str) {
  claim identical(state, State { ..old state, bookings: state.bookings })
  claim every key: (Text, Text) {
    state.bookings.row(key) == match (old state).bookings.row(key) {
      some(booked) if key.0 == field and booked.status == :done(spray) =>
        some(Booking { ..booked, status: :open })
      other => other
    }
  }

  (key, booking) = state.bookings.find(it => it.spray, (field, spray)) else return
  state.bookings.put(key, Booking { ..booking, status: :open })
}

pub fn was_closed_by(state: State, field: Str, id: Str, spray: Str) -> Bool {
  state.bookings.get((field, id))?.status is some(:done(closer)) and closer == spray
}
