// The route that says whether a field may be picked.
import error
import json { Json }
import server/http { Request }
import server/verbs { Verbs }
import ./access { Worker }
import ./state { database, State }
import ./waiting { Hold }

pub fn add_routes(edit router: http.Router<Text>) {
  router.read("GET /fields/:field/clearance", show)
}

pub data Clearance { cleared: Bool, earliest_safe_at: Moment?, holds: List<Hold> }
pub Clearance is Json { writes_null = true }

pub fn of_field(state: State, field: Str, at: Moment) -> Clearance {
  applications = state.applications_on(field)
  holds = waiting.holds(applications, at)
  Clearance {
    cleared: holds.is_empty(),
    earliest_safe_at: waiting.earliest_safe_time(applications, at),
    holds,
  }
}

data When is http.Query { at: Moment? }

fn show(_: Worker, request: Request, field: Str, when: When) -> Clearance {
  at = when.at else Clock.now()
  database.read(request, state => {
    _ = error.found(state.fields.get(field))
    of_field(state, field, at)
  })
}
