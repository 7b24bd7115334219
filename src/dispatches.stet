// The routes for sending picking crews to fields.
import error
import json { Json }
import server/http { Created, Reply, Request, Response }
import server/verbs { Verbs }
import ./access { Manager, Worker }
import ./applications { Period }
import ./clearance { Clearance }
import ./names { Name }
import ./paging { Page, Wanted }
import ./state { database, Dispatch }
import ./waiting { Hold }

pub fn add_routes(edit router: http.Router<Text>) {
  router.write("POST /fields/:field/dispatches", send)
  router.read("GET /fields/:field/dispatches", list)
}

data DispatchView is Json {
  id: Text,
  field: Text,
  crew: Text,
  starts_at: Moment,
  ends_at: Moment,
  sent_by: Text,
  sent_at: Moment,
}

fn view(field: Str, id: Str, dispatch: Dispatch) -> DispatchView {
  DispatchView {
    id,
    field,
    crew: dispatch.crew,
    starts_at: dispatch.period.starts_at,
    ends_at: dispatch.period.ends_at,
    sent_by: dispatch.sent_by,
    sent_at: dispatch.sent_at,
  }
}

data Refusal { error: Text, message: Text, earliest_safe_at: Moment?, holds: List<Hold> }
Refusal is Json { writes_null = true }

fn refuse(found: Clearance) -> Response {
  message = if found.earliest_safe_at is some(safe) {
    "the field isn't safe to pick until {safe}"
  } else {
    "a product that was sprayed here has no label, so no time is known to be safe"
  }

  refusal = Refusal {
    error: "not_cleared",
    message,
    earliest_safe_at: found.earliest_safe_at,
    holds: found.holds,
  }

  http.json(409, json.encode(refusal))
}

// With no `starts_at`, the crew goes in now.
data NewDispatch is Json { crew: Name, starts_at: Moment?, ends_at: Moment }

// The check is in the same change as the save, so no spray can be logged between them.
fn send(caller: Manager, request: Request, field: Str, new: NewDispatch) -> Response {
  database.write(request, caller, (state, tx) => {
    _ = error.found(state.fields.get(field))
    starts_at: Moment = new.starts_at else tx.now
    if new.ends_at <= starts_at {
      fail error.with_field(error.bad_request("has to be after the crew goes in"), "ends_at")
    }

    found = clearance.of_field(state, field, starts_at)
    if not found.cleared { return refuse(found) }

    id = tx.new_id()
    period = Period { starts_at, ends_at: new.ends_at }
    dispatch = Dispatch { crew: new.crew, period, sent_by: tx.user_id, sent_at: tx.now }
    state.dispatches.insert((field, id), dispatch)
    Created(view(field, id, dispatch)).respond()
  })
}

fn list(_: Worker, request: Request, field: Str, wanted: Wanted) -> Page<DispatchView> {
  database.read(request, state => {
    _ = error.found(state.fields.get(field))
    newest_first = state.dispatches.all().under(field).reversed()
    page =
      newest_first.page(wanted.from, wanted.limit, ((_, id), dispatch) => view(field, id, dispatch))
    Page { items: page.items, next: page.next }
  })
}
