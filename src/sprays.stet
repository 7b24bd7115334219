// The routes for each field's log of finished sprays.
import error
import json { Json }
import settings
import server/http { Created, Reply, Request, Response }
import server/verbs { Verbs }
import ./access { Manager, Worker }
import ./dispatches { DispatchView }
import ./paging { Page, Wanted }
import ./seasons { Calendar }
import ./spray_json { PortionJson, SprayJson }
import ./state { database, Correction, Reason, Spray }
import ./usage { Usage }

pub fn add_routes(edit router: http.Router<Text>) {
  router.write("POST /fields/:field/sprays", log)
  router.read("GET /fields/:field/sprays", list)
  router.write("POST /fields/:field/sprays/:id/void", void)
}

// A spray that has just ended may be logged from a device whose clock is this far ahead.
const clock_allowance = 1h

data SprayView is Json {
  id: Text,
  starts_at: Moment,
  ends_at: Moment,
  products: List<PortionJson>,
  logged_by: Text,
  logged_at: Moment,
  voided: Correction?,
}

fn view(id: Str, spray: Spray) -> SprayView {
  SprayView {
    id,
    starts_at: spray.period.starts_at,
    ends_at: spray.period.ends_at,
    products: spray.mix.map(portion => spray_json.portion_view(portion)),
    logged_by: spray.logged_by,
    logged_at: spray.logged_at,
    voided: spray.voided,
  }
}

data Receipt is Json { spray: SprayView, unsafe_dispatches: List<DispatchView>, usage: Usage }

// Only what can't have happened is refused. Nothing about a label, a limit or a crew may keep a
// spray out of the log, since a missing spray would let a crew in.
fn log(caller: Worker, request: Request, field: Str, given: SprayJson) -> Response {
  calendar = settings.Given<Calendar>.get()
  period = given.period()
  database.write(request, caller, (state, tx) => {
    _ = error.found(state.fields.get(field))
    if period.ends_at > tx.now + clock_allowance {
      early =
        error.bad_request("is in the future: log a spray once it's finished", code: "not_finished")
      fail error.with_field(early, "ends_at")
    }

    tx.allow_when_full()
    id = tx.new_id()
    spray = Spray { period, mix: given.mix(), logged_by: tx.user_id, logged_at: tx.now }
    state.sprays.insert((field, id), spray)

    applications = state.applications_of(id, period, spray.mix)
    receipt = Receipt {
      spray: view(id, spray),
      unsafe_dispatches: dispatches.made_unsafe_by(state, field, applications),
      usage: usage.of_field(state, field, calendar, calendar.season_of(period.ends_at)),
    }

    Created(receipt).respond()
  })
}

fn list(_: Worker, request: Request, field: Str, wanted: Wanted) -> Page<SprayView> {
  database.read(request, state => {
    _ = error.found(state.fields.get(field))
    newest_first = state.sprays.all().under(field).reversed()
    page = newest_first.page(wanted.from, wanted.limit, ((_, id), spray) => view(id, spray))
    Page { items: page.items, next: page.next }
  })
}

data Why is Json { reason: Reason }

fn void(caller: Manager, request: Request, field: Str, id: Str, why: Why) -> Response {
  database.write(request, caller, (state, tx) => {
    var spray = error.found(state.sprays.get((field, id)))
    if spray.voided is not none {
      fail error.conflict("it's void already", code: "already_void")
    }

    spray.voided = Correction { by: tx.user_id, at: tx.now, reason: why.reason }
    state.sprays.put((field, id), spray)
    http.json_of(200, view(id, spray))
  })
}
