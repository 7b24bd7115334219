// The routes for sending picking crews to fields.
import error
import json { Json }
import time { Timestamp }
import server/http { Request, Response }
import server/verbs { Verbs }
import ./access { Manager, Worker }
import ./clearance { Clearance }
import ./flags { DispatchView, Viewer }
import ./names { Name }
import ./paging { Page, Wanted }
import ./repeats
import ./state { database, CallOff, Dispatch, State }
import ./waiting { Hold }

pub fn add_routes(edit router: http.Router<Text>) {
  router.write("POST /fields/:field/dispatches", send)
  router.read("GET /fields/:field/dispatches", list)
  router.write("POST /fields/:field/dispatches/:id/call-off", call_off)
  router.read("GET /unsafe-dispatches", list_unsafe)
}

// Only the refusal of a repeated request has `dispatch`, which is what its first try saved.
data NotCleared {
  error: Text,
  message: Text,
  earliest_safe_at: Moment?,
  holds: List<Hold>,
  dispatch: DispatchView??,
}

NotCleared is Json { writes_null = true }

fn refuse(found: Clearance, dispatch: DispatchView?? = none) -> Response {
  message = if found.earliest_safe_at is some(safe) {
    "the field isn't safe to pick until {safe}"
  } else if found.holds.any(hold => hold.cause is :label_missing) {
    "a product that was sprayed here has no label, so no time is known to be safe"
  } else {
    "a spray that was booked here hasn't been logged, so no time is known to be safe"
  }

  refusal = NotCleared {
    error: "not_cleared",
    message,
    earliest_safe_at: found.earliest_safe_at,
    holds: found.holds,
    dispatch,
  }

  http.json(409, json.encode(refusal))
}

// With no `starts_at`, the crew goes in now.
data NewDispatch is Json { crew: Name, starts_at: Timestamp?, ends_at: Timestamp }

// The check is in the same change as the save, so no spray is logged or booked between them.
fn send(caller: Manager, request: Request, field: Str, new: NewDispatch) -> Response {
  saved = database.write(request, caller, (state, tx) => {
    _ = error.found(state.fields.get(field))
    starts_at: Moment = new.starts_at?.moment() else tx.now
    period = clearance.visit_of(starts_at, new.ends_at.moment(), "ends_at")
    dispatch = Dispatch { crew: new.crew, period, sent_by: tx.user_id, sent_at: tx.now }
    send_if_safe(edit state, field, tx.new_id(), dispatch, tx.now)
  })

  if not saved.is_repeat { return saved }

  // The stored response says that the crew is cleared, but something may have come to hold it
  // since.
  id = repeats.id_in(saved)
  now = Clock.now()
  reply = database.read(request, state => {
    dispatch = state.dispatches.get((field, id)) else panic("a dispatch is never removed")
    confirm_if_safe(state, field, id, dispatch, now)
  })

  repeats.mark(saved, reply)
}

fn send_if_safe(
  edit state: State,
  field: Str,
  id: Str,
  dispatch: Dispatch,
  now: Moment,
) -> Response {
  // The store's rule would also hold if every crew were refused.
  claim if clearance.is_clear(
    old state,
    field,
    dispatch.period.starts_at,
    dispatch.period.length(),
    now,
  ) {
    result.status == 201 and state.dispatches.row((field, id)) == dispatch
  } else {
    result.status == 409 and identical(state, old state)
  }

  found = clearance.of_field(state, field, dispatch.period, now)
  if not found.cleared { return refuse(found) }

  state.dispatches.insert((field, id), dispatch)
  http.json_of(201, flags.show(state, field, id, dispatch, now))
}

// Answers a repeated request, whose dispatch is saved already.
fn confirm_if_safe(state: State, field: Str, id: Str, dispatch: Dispatch, now: Moment) -> Response {
  claim result.status
    == if clearance.is_clear(
      state,
      field,
      dispatch.period.starts_at,
      dispatch.period.length(),
      now,
    ) {
      201
    } else {
      409
    }

  shown = flags.show(state, field, id, dispatch, now)
  found = clearance.of_field(state, field, dispatch.period, now)
  if found.cleared { http.json_of(201, shown) } else { refuse(found, some(shown)) }
}

// This records that the crew won't go in, or has just come out. Its flags are read after the
// change, so that a repeat gets them as they stand.
fn call_off(caller: Manager, request: Request, field: Str, id: Str) -> Response {
  saved = database.write(request, caller, (state, tx) => {
    var dispatch = error.found(state.dispatches.get((field, id)))
    if dispatch.called_off is not none or dispatch.period.ends_at <= tx.now {
      fail error.conflict("that dispatch is over already", code: "already_over")
    }

    dispatch.called_off = CallOff { by: tx.user_id, at: tx.now }
    state.dispatches.put((field, id), dispatch)
    http.empty(204)
  })

  now = Clock.now()
  reply = database.read(request, state => {
    dispatch = state.dispatches.get((field, id)) else panic("a dispatch is never removed")
    http.json_of(200, flags.show(state, field, id, dispatch, now))
  })

  repeats.mark(saved, reply)
}

fn list(_: Worker, request: Request, field: Str, wanted: Wanted) -> Page<DispatchView> {
  now = Clock.now()
  database.read(request, state => {
    _ = error.found(state.fields.get(field))
    var viewer = Viewer(state, now)
    newest_first = state.dispatches.all().under(field).reversed()
    wanted.page_of(newest_first, ((_, id), dispatch) => viewer.show(field, id, dispatch))
  })
}

// `ends_after` leaves out visits that were over by then.
data Recent is http.Query { ends_after: Timestamp? }

// This covers the whole farm, field by field.
fn list_unsafe(_: Worker, request: Request, recent: Recent, wanted: Wanted) -> Page<DispatchView> {
  now = Clock.now()
  database.read(request, state => {
    var viewer = Viewer(state, now)
    rows = state.dispatches.all().reversed()
    wanted.page_of(rows, ((field, id), dispatch) => {
      viewer.show_if_unsafe(field, id, dispatch, recent.ends_after)
    })
  })
}
