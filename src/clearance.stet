// The route that says whether a field may be picked.
import error
import json { Json }
import server/http { Request }
import server/verbs { Verbs }
import ./access { Worker }
import ./state { database, State }
import ./waiting { Hold }
import ./applications { Application }

pub fn add_routes(edit router: http.Router<Text>) {
  router.read("GET /fields/:field/clearance", show)
}

pub data Clearance { cleared: Bool, earliest_safe_at: Moment?, holds: List<Hold> }
pub Clearance is Json { writes_null = true }

pub spec fn is_safe(state: State, field: Str, at: Moment) -> Bool {
  every application: Application {
    if state.has_logged(field, application) { waiting.has_worn_off(application, at) }
  }
}

pub fn of_field(state: State, field: Str, at: Moment) -> Clearance {
  claim result.cleared == is_safe(state, field, at)
  claim if result.earliest_safe_at is some(safe) { safe >= at and is_safe(state, field, safe) }
  claim if result.earliest_safe_at is some(safe) {
    every sooner: Moment {
      if at <= sooner < safe { not is_safe(state, field, sooner) }
    }
  }

  claim (result.earliest_safe_at is none) == any application: Application {
    state.has_logged(field, application) and application.label is none
  }

  claim result.cleared == result.holds.is_empty()

  // Each cause is true, and none is left out.
  claim every hold: Hold {
    result.holds.has(hold) == any application: Application {
      state.has_logged(field, application) and waiting.explains(hold, application, at)
    }
  }

  // The harm: someone waits out every cause that they were given, and the field still isn't safe.
  claim every later: Moment {
    if later >= at and waiting.are_over(result.holds, later) { is_safe(state, field, later) }
  }

  applications = state.applications_on(field)
  holds = waiting.holds(applications, at)
  Clearance {
    cleared: holds.is_empty(),
    earliest_safe_at: waiting.earliest_safe_time(applications, at),
    holds,
  }
}

data When is http.Query { at: Moment? }

fn show(_: Worker, request: Request, field: Str, when: When) -> Clearance {
  at = when.at else Clock.now()
  database.read(request, state => {
    _ = error.found(state.fields.get(field))
    of_field(state, field, at)
  })
}
