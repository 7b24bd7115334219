// The routes for each field's log of finished sprays.
import error
import format
import json { Json, RawJson }
import tasks
import server/http { Created, Reply, Request, Response }
import server/saved_state
import server/verbs { Verbs }
import ./access { Manager, Worker }
import ./bookings
import ./flags
import ./paging { Page, Wanted }
import ./repeats
import ./spray_json { PortionJson, SprayJson, Why }
import ./state { database, Correction, Spray, State }
import ./usage

pub fn add_routes(edit router: http.Router<Text>) {
  router.write("POST /fields/:field/sprays", log)
  router.read("GET /fields/:field/sprays", list)
  router.write("POST /fields/:field/sprays/:id/void", void)
}

// A spray that has just ended may be logged from a device whose clock is this far ahead.
const clock_allowance = 1h

data SprayView is Json {
  id: Text,
  starts_at: Moment,
  ends_at: Moment,
  products: List<PortionJson>,
  logged_by: Text,
  logged_at: Moment,
  voided: Correction?,
}

fn view(id: Str, spray: Spray) -> SprayView {
  SprayView {
    id,
    starts_at: spray.period.starts_at,
    ends_at: spray.period.ends_at,
    products: spray.mix.map(portion => spray_json.portion_view(portion)),
    logged_by: spray.logged_by,
    logged_at: spray.logged_at,
    voided: spray.voided,
  }
}

// A part that couldn't be worked out is null, so that it can't be taken for an empty list.
data Receipt is Json {
  spray: SprayView,
  booking_closed: Bool,
  unsafe_dispatches: RawJson,
  usage: RawJson,
}

// `booking` may be any text, since a wrong one mustn't keep a spray out of the log.
data NewSpray is Json { spray: format.Flat<SprayJson>, booking: Text? }

// The change that saves the spray reads nothing of the field's history. The receipt comes after it,
// so no failure or limit there can keep a spray out of the log.
fn log(caller: Worker, request: Request, field: Str, new: NewSpray) -> Response {
  // There's no receipt without the write, and no failure after it is passed on as a refusal.
  claim if succeeds { saved_state.Database<State>.write returned _ }
  claim if saved_state.Database<State>.write returned _ { succeeds and result.status == 201 }

  given = new.spray.value
  period = given.period()
  saved = database.write(request, caller, (state, tx) => {
    id = tx.new_id()
    spray = Spray { period, mix: given.mix(), logged_by: tx.user_id, logged_at: tx.now }
    record(edit state, field, id, spray)
    if new.booking is some(booking) { bookings.close(edit state, field, booking, id, spray) }
    tx.allow_when_full()
    repeats.created(id)
  })

  receipt = receipt_for(request, field, repeats.id_in(saved), new.booking)
  repeats.mark(saved, Created(receipt).respond())
}

// Only what can't have happened is refused. Nothing about a label, a limit or a crew may keep a
// spray out of the log, since a missing spray would let a crew in.
fn record(edit state: State, field: Str, id: Str, spray: Spray) {
  claim succeeds
    == ((old state).fields.row(field) is not none and spray.period.ends_at <= spray.logged_at + 1h)
  claim if succeeds { state.sprays.row((field, id)) == spray }

  _ = error.found(state.fields.get(field))
  if spray.period.ends_at > spray.logged_at + clock_allowance {
    early =
      error.bad_request("is in the future: log a spray once it's finished", code: "not_finished")
    fail error.with_field(early, "ends_at")
  }

  state.sprays.insert((field, id), spray)
}

fn receipt_for(request: Request, field: Str, id: Str, booking: Text?) -> Receipt {
  spray = database.state().sprays.get((field, id)) else panic("a logged spray is never removed")
  now = Clock.now()
  Receipt {
    spray: view(id, spray),

    // In older data, a booking may still be done by a spray that's voided.
    booking_closed: spray.voided is none
      and booking is some(named)
      and bookings.was_closed_by(database.state(), field, named, id),
    unsafe_dispatches: read_or_null(request, state => {
      applications = state.applications_in([((field, id), spray)])
      json.encode_raw(flags.made_unsafe_by(state, field, applications, now))
    }),
    usage: read_or_null(request, state => {
      season = state.calendar.season_of(spray.period.ends_at)
      json.encode_raw(usage.of_field(state, field, season))
    }),
  }
}

// These are well inside the request's own limits, so that it's left to send its reply.
const part_limits = tasks.Limits { cpu: :total(2s), memory: 128 << 20 }

fn read_or_null(request: Request, part: pure fn(State) -> RawJson) -> RawJson {
  tasks.isolated(limits: part_limits, () => database.read(request, part)) catch e {
    Log.line("a spray is logged, but part of its receipt is left out: {e}")
    json.encode_raw<Int?>(none)
  }
}

fn list(_: Worker, request: Request, field: Str, wanted: Wanted) -> Page<SprayView> {
  database.read(request, state => {
    _ = error.found(state.fields.get(field))
    newest_first = state.sprays.all().under(field).reversed()
    wanted.page_of(newest_first, ((_, id), spray) => view(id, spray))
  })
}

fn void(caller: Manager, request: Request, field: Str, id: Str, why: Why) -> Response {
  database.write(request, caller, (state, tx) => {
    var spray = error.found(state.sprays.get((field, id)))
    if spray.voided is not none {
      fail error.conflict("it's void already", code: "already_void")
    }

    spray.voided = Correction { by: tx.user_id, at: tx.now, reason: why.reason }
    state.sprays.put((field, id), spray)
    bookings.reopen(edit state, field, id)
    http.json_of(200, view(id, spray))
  })
}
