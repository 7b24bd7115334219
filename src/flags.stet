// Which dispatches a spray, a booking or a plan makes unsafe, and how a dispatch is shown with its
// flags.
import json { Json }
import time { Timestamp }
import ./applications { Application }
import ./state { CallOff, Dispatch, State }
import ./waiting { Hold }

pub data DispatchView {
  id: Text,
  field: Text,
  crew: Text,
  starts_at: Moment,
  ends_at: Moment,
  sent_by: Text,
  sent_at: Moment,
  called_off: CallOff?,
  unsafe: Bool,
  flags: List<Hold>,
}

pub DispatchView is Json

pub spec fn is_exposed(dispatch: Dispatch, applications: [Application], now: Moment) -> Bool {
  visit = dispatch.visit() else return false
  any application in applications { waiting.exposes(application, visit, now) }
}

// Whether these applications make none of the field's dispatches unsafe.
pub spec fn spares_crews(
  state: State,
  field: Str,
  applications: [Application],
  now: Moment,
) -> Bool {
  every id: Text {
    if state.dispatches.row((field, id)) is some(dispatch) {
      not is_exposed(dispatch, applications, now)
    }
  }
}

// Whether the view has the dispatch's crew and times, and exactly the flags that these applications
// give it.
pub spec fn shows(
  shown: DispatchView,
  dispatch: Dispatch,
  applications: [Application],
  now: Moment,
) -> Bool {
  shown.crew == dispatch.crew
    and shown.starts_at == dispatch.period.starts_at
    and shown.ends_at == dispatch.period.ends_at
    and shown.unsafe == is_exposed(dispatch, applications, now)
    and every flag: Hold {
      shown.flags.has(flag)
        == (dispatch.visit() is some(visit) and any application in applications {
          waiting.is_flag_for(flag, application, visit, now)
        })
    }
}

// Returns all that can flag a crew on the field.
fn logged_and_booked_on(state: State, field: Str) -> List<Application> {
  claim every application: Application {
    result.has(application) == state.has_logged_or_booked(field, application)
  }

  state.logged_on(field) + state.booked_on(field)
}

// Flags are worked out each time and never stored, so they can't fall behind the log, the bookings,
// the labels or the clock.
fn view(
  field: Str,
  id: Str,
  dispatch: Dispatch,
  applications: [Application],
  now: Moment,
) -> DispatchView {
  claim result.field == field and result.id == id and shows(result, dispatch, applications, now)

  flags: List<Hold> = if dispatch.visit() is some(visit) {
    waiting.flags(applications, visit, now)
  } else {
    []
  }

  DispatchView {
    id,
    field,
    crew: dispatch.crew,
    starts_at: dispatch.period.starts_at,
    ends_at: dispatch.period.ends_at,
    sent_by: dispatch.sent_by,
    sent_at: dispatch.sent_at,
    called_off: dispatch.called_off,
    unsafe: not flags.is_empty(),
    flags,
  }
}

// Returns the field's dispatches that these applications make unsafe, with just their flags.
pub fn made_unsafe_by(
  state: State,
  field: Str,
  applications: [Application],
  now: Moment,
) -> List<DispatchView> {
  claim every shown in result {
    shown.field == field
      and shown.unsafe
      and state.dispatches.row((field, shown.id)) is some(dispatch)
      and shows(shown, dispatch, applications, now)
  }

  claim every id: Text {
    if state.dispatches.row((field, id)) is some(dispatch)
        and is_exposed(dispatch, applications, now) {
      any shown in result { shown.id == id }
    }
  }

  var found = List<DispatchView>()
  for row in state.dispatches.all().under(field) {
    invariant every id: Text {
      if state.dispatches.row((field, id)) is some(dispatch)
          and is_exposed(dispatch, applications, now) {
        _rest.rows_left().has((field, id)) or any shown in found { shown.id == id }
      }
    }

    (_, id) = row.key()
    dispatch = view(field, id, row.value(), applications, now)
    if dispatch.unsafe { found.push(dispatch) }
  }

  found
}

// Whether a logged spray or an open booking has made the dispatch unsafe. Nothing here depends on
// which of them was entered first.
spec fn is_unsafe(state: State, field: Str, dispatch: Dispatch, now: Moment) -> Bool {
  visit = dispatch.visit() else return false
  any application: Application {
    state.has_logged_or_booked(field, application) and waiting.exposes(application, visit, now)
  }
}

// Whether the view has exactly the flags that its own field's log and bookings give the dispatch.
spec fn matches_field(state: State, shown: DispatchView, dispatch: Dispatch, now: Moment) -> Bool {
  shown.unsafe == is_unsafe(state, shown.field, dispatch, now) and every flag: Hold {
    shown.flags.has(flag)
      == (dispatch.visit() is some(visit) and any application: Application {
        state.has_logged_or_booked(shown.field, application)
          and waiting.is_flag_for(flag, application, visit, now)
      })
  }
}

// Shows one dispatch, with the flags that its field's log and bookings give it.
pub fn show(state: State, field: Str, id: Str, dispatch: Dispatch, now: Moment) -> DispatchView {
  view(field, id, dispatch, logged_and_booked_on(state, field), now)
}

// Shows stored dispatches, and holds the log of just the field that it has reached. The
// applications of all fields together may not fit in one request's memory.
pub type Viewer {
  state: read State,
  now: Moment,
  field: Text? = none,
  applications: List<Application> = [],
}
  claim if @field is some(field) {
    every application: Application {
      @applications.has(application) == @state.has_logged_or_booked(field, application)
    }
  }

pub fn Viewer.new(state: State, now: Moment) -> Viewer { Viewer { state, now } }

pub fn Viewer.show(edit self, field: Str, id: Str, dispatch: Dispatch) -> DispatchView {
  claim result.field == field and result.id == id and matches_field(@state, result, dispatch, @now)
  claim identical(@state, old @state) and @now == old @now

  if @field != field {
    @applications = logged_and_booked_on(@state, field)
    @field = field
  }

  view(field, id, dispatch, @applications, @now)
}

// Returns the dispatch's view if it's unsafe, unless its visit was over by `ends_after`.
pub fn Viewer.show_if_unsafe(
  edit self,
  field: Str,
  id: Str,
  dispatch: Dispatch,
  ends_after: Timestamp?,
) -> DispatchView? {
  claim (result is not none)
    == (is_unsafe(@state, field, dispatch, @now)
      and not (ends_after is some(since) and dispatch.period.ends_at <= since.moment()))
  claim if result is some(shown) {
    shown.field == field and shown.id == id and matches_field(@state, shown, dispatch, @now)
  }

  claim identical(@state, old @state) and @now == old @now

  if ends_after is some(since) and dispatch.period.ends_at <= since.moment() { return none }
  shown = @show(field, id, dispatch)
  if shown.unsafe { shown } else { none }
}
