// The routes for sending picking crews to fields.
import error
import json { Json }
import time { Timestamp }
import server/http { Created, Reply, Request, Response }
import server/verbs { Verbs }
import ./access { Manager, Worker }
import ./applications { Application, Period }
import ./clearance { Clearance }
import ./names { Name }
import ./paging { Page, Wanted }
import ./repeats
import ./state { database, CallOff, Dispatch, State }
import ./waiting { Hold }

pub fn add_routes(edit router: http.Router<Text>) {
  router.write("POST /fields/:field/dispatches", send)
  router.read("GET /fields/:field/dispatches", list)
  router.write("POST /fields/:field/dispatches/:id/call-off", call_off)
  router.read("GET /unsafe-dispatches", list_unsafe)
}

pub data DispatchView {
  id: Text,
  field: Text,
  crew: Text,
  starts_at: Moment,
  ends_at: Moment,
  sent_by: Text,
  sent_at: Moment,
  called_off: CallOff?,
  unsafe: Bool,
  flags: List<Hold>,
}

pub DispatchView is Json

pub spec fn is_exposed(dispatch: Dispatch, applications: [Application], now: Moment) -> Bool {
  visit = dispatch.visit() else return false
  any application in applications { waiting.exposes(application, visit, now) }
}

// Whether these applications make none of the field's dispatches unsafe.
pub spec fn spares_crews(
  state: State,
  field: Str,
  applications: [Application],
  now: Moment,
) -> Bool {
  every id: Text {
    if state.dispatches.row((field, id)) is some(dispatch) {
      not is_exposed(dispatch, applications, now)
    }
  }
}

// Whether the view has the dispatch's crew and times, and exactly the flags that these applications
// give it.
pub spec fn shows(
  shown: DispatchView,
  dispatch: Dispatch,
  applications: [Application],
  now: Moment,
) -> Bool {
  shown.crew == dispatch.crew
    and shown.starts_at == dispatch.period.starts_at
    and shown.ends_at == dispatch.period.ends_at
    and shown.unsafe == is_exposed(dispatch, applications, now)
    and every flag: Hold {
      shown.flags.has(flag)
        == (dispatch.visit() is some(visit) and any application in applications {
          waiting.is_flag_for(flag, application, visit, now)
        })
    }
}

// Returns all that can flag a crew on the field.
fn logged_and_booked_on(state: State, field: Str) -> List<Application> {
  claim every application: Application {
    result.has(application) == state.has_logged_or_booked(field, application)
  }

  state.logged_on(field) + state.booked_on(field)
}

// Flags are worked out each time and never stored, so they can't fall behind the log, the bookings,
// the labels or the clock.
fn view(
  field: Str,
  id: Str,
  dispatch: Dispatch,
  applications: [Application],
  now: Moment,
) -> DispatchView {
  claim result.field == field and result.id == id and shows(result, dispatch, applications, now)

  flags: List<Hold> = if dispatch.visit() is some(visit) {
    waiting.flags(applications, visit, now)
  } else {
    []
  }

  DispatchView {
    id,
    field,
    crew: dispatch.crew,
    starts_at: dispatch.period.starts_at,
    ends_at: dispatch.period.ends_at,
    sent_by: dispatch.sent_by,
    sent_at: dispatch.sent_at,
    called_off: dispatch.called_off,
    unsafe: not flags.is_empty(),
    flags,
  }
}

// Returns the field's dispatches that these applications make unsafe, with just their flags.
pub fn made_unsafe_by(
  state: State,
  field: Str,
  applications: [Application],
  now: Moment,
) -> List<DispatchView> {
  claim every shown in result {
    shown.field == field
      and shown.unsafe
      and state.dispatches.row((field, shown.id)) is some(dispatch)
      and shows(shown, dispatch, applications, now)
  }

  claim every id: Text {
    if state.dispatches.row((field, id)) is some(dispatch)
        and is_exposed(dispatch, applications, now) {
      any shown in result { shown.id == id }
    }
  }

  var found = List<DispatchView>()
  for row in state.dispatches.all().under(field) {
    invariant every id: Text {
      if state.dispatches.row((field, id)) is some(dispatch)
          and is_exposed(dispatch, applications, now) {
        _rest.rows_left().has((field, id)) or any shown in found { shown.id == id }
      }
    }

    (_, id) = row.key()
    dispatch = view(field, id, row.value(), applications, now)
    if dispatch.unsafe { found.push(dispatch) }
  }

  found
}

// Only the refusal of a repeated request has `dispatch`, which is what its first try saved.
data Refusal {
  error: Text,
  message: Text,
  earliest_safe_at: Moment?,
  holds: List<Hold>,
  dispatch: DispatchView??,
}

Refusal is Json { writes_null = true }

fn refuse(found: Clearance, dispatch: DispatchView?? = none) -> Response {
  message = if found.earliest_safe_at is some(safe) {
    "the field isn't safe to pick until {safe}"
  } else if found.holds.any(hold => hold.cause is :label_missing) {
    "a product that was sprayed here has no label, so no time is known to be safe"
  } else {
    "a spray that was booked here hasn't been logged, so no time is known to be safe"
  }

  refusal = Refusal {
    error: "not_cleared",
    message,
    earliest_safe_at: found.earliest_safe_at,
    holds: found.holds,
    dispatch,
  }

  http.json(409, json.encode(refusal))
}

// With no `starts_at`, the crew goes in now.
data NewDispatch is Json { crew: Name, starts_at: Timestamp?, ends_at: Timestamp }

// The check is in the same change as the save, so no spray is logged or booked between them.
fn send(caller: Manager, request: Request, field: Str, new: NewDispatch) -> Response {
  saved = database.write(request, caller, (state, tx) => {
    _ = error.found(state.fields.get(field))
    starts_at: Moment = new.starts_at?.moment() else tx.now
    ends_at = new.ends_at.moment()
    if ends_at <= starts_at {
      fail error.with_field(error.bad_request("has to be after the crew goes in"), "ends_at")
    }

    period = Period { starts_at, ends_at }
    dispatch = Dispatch { crew: new.crew, period, sent_by: tx.user_id, sent_at: tx.now }
    send_if_safe(edit state, field, tx.new_id(), dispatch, tx.now)
  })

  if not saved.is_repeat { return saved }

  // The stored response says that the crew is cleared, but something may have come to hold it
  // since.
  id = repeats.id_in(saved)
  now = Clock.now()
  reply = database.read(request, state => {
    dispatch = state.dispatches.get((field, id)) else panic("a dispatch is never removed")
    confirm_if_safe(state, field, id, dispatch, now)
  })

  repeats.mark(saved, reply)
}

fn send_if_safe(
  edit state: State,
  field: Str,
  id: Str,
  dispatch: Dispatch,
  now: Moment,
) -> Response {
  // The store's rule would also hold if every crew were refused.
  claim if clearance.is_clear(
    old state,
    field,
    dispatch.period.starts_at,
    dispatch.period.length(),
    now,
  ) {
    result.status == 201 and state.dispatches.row((field, id)) == dispatch
  } else {
    result.status == 409 and identical(state, old state)
  }

  found = clearance.of_field(state, field, dispatch.period, now)
  if not found.cleared { return refuse(found) }

  state.dispatches.insert((field, id), dispatch)
  http.json_of(201, view(field, id, dispatch, logged_and_booked_on(state, field), now))
}

// Answers a repeated request, whose dispatch is saved already.
fn confirm_if_safe(state: State, field: Str, id: Str, dispatch: Dispatch, now: Moment) -> Response {
  claim result.status
    == if clearance.is_clear(
      state,
      field,
      dispatch.period.starts_at,
      dispatch.period.length(),
      now,
    ) {
      201
    } else {
      409
    }

  shown = view(field, id, dispatch, logged_and_booked_on(state, field), now)
  found = clearance.of_field(state, field, dispatch.period, now)
  if found.cleared { http.json_of(201, shown) } else { refuse(found, some(shown)) }
}

// This records that the crew won't go in, or has just come out. Its flags are read after the
// change, so that a repeat gets them as they stand.
fn call_off(caller: Manager, request: Request, field: Str, id: Str) -> Response {
  saved = database.write(request, caller, (state, tx) => {
    var dispatch = error.found(state.dispatches.get((field, id)))
    if dispatch.called_off is not none or dispatch.period.ends_at <= tx.now {
      fail error.conflict("that dispatch is over already", code: "already_over")
    }

    dispatch.called_off = CallOff { by: tx.user_id, at: tx.now }
    state.dispatches.put((field, id), dispatch)
    http.empty(204)
  })

  now = Clock.now()
  reply = database.read(request, state => {
    dispatch = state.dispatches.get((field, id)) else panic("a dispatch is never removed")
    http.json_of(200, view(field, id, dispatch, logged_and_booked_on(state, field), now))
  })

  repeats.mark(saved, reply)
}

// Whether a logged spray or an open booking has made the dispatch unsafe. Nothing here depends on
// which of them was entered first.
spec fn is_unsafe(state: State, field: Str, dispatch: Dispatch, now: Moment) -> Bool {
  visit = dispatch.visit() else return false
  any application: Application {
    state.has_logged_or_booked(field, application) and waiting.exposes(application, visit, now)
  }
}

// Whether the view has exactly the flags that its own field's log and bookings give the dispatch.
spec fn matches_field(state: State, shown: DispatchView, dispatch: Dispatch, now: Moment) -> Bool {
  shown.unsafe == is_unsafe(state, shown.field, dispatch, now) and every flag: Hold {
    shown.flags.has(flag)
      == (dispatch.visit() is some(visit) and any application: Application {
        state.has_logged_or_booked(shown.field, application)
          and waiting.is_flag_for(flag, application, visit, now)
      })
  }
}

// Shows stored dispatches, and holds the log of just the field that it has reached. The
// applications of all fields together may not fit in one request's memory.
type Viewer {
  state: read State,
  now: Moment,
  field: Text? = none,
  applications: List<Application> = [],
}
  claim if @field is some(field) {
    every application: Application {
      @applications.has(application) == @state.has_logged_or_booked(field, application)
    }
  }

fn Viewer.show(edit self, field: Str, id: Str, dispatch: Dispatch) -> DispatchView {
  claim result.field == field and result.id == id and matches_field(@state, result, dispatch, @now)
  claim identical(@state, old @state) and @now == old @now

  if @field != field {
    @applications = logged_and_booked_on(@state, field)
    @field = field
  }

  view(field, id, dispatch, @applications, @now)
}

fn list(_: Worker, request: Request, field: Str, wanted: Wanted) -> Page<DispatchView> {
  now = Clock.now()
  database.read(request, state => {
    _ = error.found(state.fields.get(field))
    var viewer = Viewer { state, now }
    newest_first = state.dispatches.all().under(field).reversed()
    page = newest_first.page(
      wanted.from,
      wanted.limit,
      ((_, id), dispatch) => viewer.show(field, id, dispatch),
    )

    Page { items: page.items, next: page.next }
  })
}

// `ends_after` leaves out visits that were over by then.
data Recent is http.Query { ends_after: Timestamp? }

// Returns the dispatch's view if it belongs on the farm's list.
fn Viewer.show_if_unsafe(
  edit self,
  field: Str,
  id: Str,
  dispatch: Dispatch,
  recent: Recent,
) -> DispatchView? {
  claim (result is not none)
    == (is_unsafe(@state, field, dispatch, @now)
      and not (recent.ends_after is some(since) and dispatch.period.ends_at <= since.moment()))
  claim if result is some(shown) {
    shown.field == field and shown.id == id and matches_field(@state, shown, dispatch, @now)
  }

  claim identical(@state, old @state) and @now == old @now

  if recent.ends_after is some(since) and dispatch.period.ends_at <= since.moment() { return none }
  shown = @show(field, id, dispatch)
  if shown.unsafe { shown } else { none }
}

// This covers the whole farm, field by field.
fn list_unsafe(_: Worker, request: Request, recent: Recent, wanted: Wanted) -> Page<DispatchView> {
  now = Clock.now()
  database.read(request, state => {
    var viewer = Viewer { state, now }
    rows = state.dispatches.all().reversed()
    page = rows.page<DispatchView>(wanted.from, wanted.limit, ((field, id), dispatch) => {
      viewer.show_if_unsafe(field, id, dispatch, recent)
    })

    Page { items: page.items, next: page.next }
  })
}
