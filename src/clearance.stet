// The route that says whether a field may be picked.
import error
import json { Json }
import time { Timestamp }
import url
import server/http { Request }
import server/verbs { Verbs }
import ./access { Worker }
import ./state { database, State }
import ./waiting { Hold }
import ./applications { Application, Period }

pub fn add_routes(edit router: http.Router<Text>) {
  router.read("GET /fields/:field/clearance", show)
}

pub data Clearance { cleared: Bool, earliest_safe_at: Moment?, holds: List<Hold> }
pub Clearance is Json { writes_null = true }

// Whether every logged spray has worn off.
pub spec fn is_safe(state: State, field: Str, at: Moment) -> Bool {
  every application: Application {
    if state.has_logged(field, application) { waiting.has_worn_off(application, at) }
  }
}

// Whether neither a logged spray nor an open booking holds a visit of this length from `at`.
pub spec fn is_clear(state: State, field: Str, at: Moment, length: Duration, now: Moment) -> Bool {
  is_safe(state, field, at) and every application: Application {
    if state.has_booked(field, application) { not waiting.blocks(application, at, length, now) }
  }
}

pub fn of_field(state: State, field: Str, visit: Period, now: Moment) -> Clearance {
  spec at = visit.starts_at
  claim result.cleared == is_clear(state, field, at, visit.length(), now)
  claim if result.earliest_safe_at is some(safe) {
    safe >= at and is_clear(state, field, safe, visit.length(), now)
  }

  // No start before the earliest safe time would be cleared, and if there's none, no start at all.
  claim every sooner: Moment {
    if at <= sooner and not (result.earliest_safe_at is some(safe) and safe <= sooner) {
      not is_clear(state, field, sooner, visit.length(), now)
    }
  }

  claim if result.earliest_safe_at is none {
    any application: Application {
      state.has_logged_or_booked(field, application)
        and (application.label is none or waiting.is_unaccounted_for(application, now))
    }
  }

  claim result.cleared == result.holds.is_empty()

  // Each cause is true, and none is left out.
  claim every hold: Hold {
    result.holds.has(hold) == any application: Application {
      (state.has_logged(field, application) and waiting.explains(hold, application, at))
        or (state.has_booked(field, application)
          and waiting.is_flag_for(hold, application, visit, now))
    }
  }

  // The harm: someone waits out every cause that they were given, and a spray still hasn't worn
  // off.
  claim every later: Moment {
    if later >= at and waiting.are_over(result.holds, later) { is_safe(state, field, later) }
  }

  (logged, booked) = (state.logged_on(field), state.booked_on(field))
  holds = waiting.holds(logged, visit.starts_at) + waiting.flags(booked, visit, now)
  earliest_safe_at = match waiting.earliest_safe_time(logged, visit.starts_at) {
    some(worn_off) => waiting.first_gap(booked, worn_off, visit.length(), now)
    none => none
  }

  Clearance { cleared: holds.is_empty(), earliest_safe_at, holds }
}

// Returns the visit that a caller asked for. `end_name` is what their request calls its end.
pub fn visit_of(starts_at: Moment, ends_at: Moment, end_name: Literal) -> Period {
  if ends_at <= starts_at {
    fail error.with_field(error.bad_request("has to be after the crew goes in"), end_name)
  }

  Period { starts_at, ends_at }
}

// A value that's empty, or under another name, would otherwise count as left out. The answer would
// then be for a visit that nobody asked about.
data When { at: Timestamp?, until: Timestamp? }
When is http.Query { null_is_none = false }

fn refuse_other_names(request: Request) {
  (_, query) = request.target().cut('?')
  for param in url.parse_query(query else "") {
    if param.name != "at" and param.name != "until" {
      fail error.with_field(error.bad_request("isn't known: ask with at and until"), param.name)
    }
  }
}

// No time is finer than this, so a visit this long meets just the bookings that have started by
// then.
const one_instant = 1us

fn show(_: Worker, request: Request, field: Str, when: When) -> Clearance {
  refuse_other_names(request)
  now = Clock.now()
  at = when.at?.moment() else now
  visit = visit_of(at, when.until?.moment() else (at + one_instant), "until")
  database.read(request, state => {
    _ = error.found(state.fields.get(field))
    of_field(state, field, visit, now)
  })
}
