// The route that checks a planned spray against the seasonal limits. It saves nothing. A
// booking and a move are judged here too.
import error
import json { Json }
import server/http { Request, Response }
import server/verbs { Verbs }
import ./access { Worker }
import ./amounts { Pounds }
import ./applications { Application, Period, Portion }
import ./flags { DispatchView }
import ./seasons { Calendar }
import ./spray_json { SprayJson }
import ./state { database, Booking, State }
import ./totals { total_of }
import ./usage { IngredientUse, Uncounted }

pub fn add_routes(edit router: http.Router<Text>) {
  router.read("POST /fields/:field/plan-checks", check_plan)
}

pub data PlannedUse { so_far: IngredientUse, planned_lb_per_acre: Pounds, fits: Bool }

data Verdict { approved: Bool, ingredients: List<PlannedUse>, uncounted: List<Uncounted> }

spec fn is_within_limit(state: State, ingredient: Str, specks: Int) -> Bool {
  state.ingredients.row(ingredient) is some(row) and specks <= amounts.in_specks(row.limit)
}

spec fn are_countable(applications: [Application]) -> Bool {
  applications.all(one => totals.is_countable(one))
}

// `logged` is what the field has had in the plan's season, and `booked` what's still to come in it.
fn judge(
  state: State,
  logged: [Application],
  booked: [Application],
  planned: [Application],
) -> Verdict {
  // A plan is approved just when all can be counted, and each ingredient that it adds fits.
  spec all_count = are_countable(logged) and are_countable(booked) and are_countable(planned)
  claim result.approved
    == (all_count and every ingredient: Text {
      if total_of(planned, ingredient) > 0 {
        is_within_limit(
          state,
          ingredient,
          total_of(logged, ingredient)
            + total_of(booked, ingredient)
            + total_of(planned, ingredient),
        )
      }
    })

  claim result.uncounted.is_empty() == all_count

  // The harm: carrying out the bookings and an approved plan takes a field over a limit that it
  // would have stayed within.
  claim every ingredient: Text {
    if result.approved
        and is_within_limit(state, ingredient, total_of(logged + booked, ingredient)) {
      is_within_limit(state, ingredient, total_of(logged + booked + planned, ingredient))
    }
  }

  (used, reserved, added) = (totals.add_up(logged), totals.add_up(booked), totals.add_up(planned))
  ingredients = added.ingredients().map(key => {
    ingredient = state.ingredient(key)
    PlannedUse {
      so_far: usage.ingredient_use(ingredient, used.of(key), reserved.of(key)),
      planned_lb_per_acre: amounts.in_pounds(added.of(key), :up),
      fits: used.of(key) + reserved.of(key) + added.of(key) <= amounts.in_specks(ingredient.limit),
    }
  })

  uncounted = usage.uncounted(logged) + usage.uncounted(booked) + usage.uncounted(planned)
  Verdict {
    approved: uncounted.is_empty() and ingredients.all(one => one.fits),
    ingredients,
    uncounted,
  }
}

// Only a booking or a move is refused for a crew.
pub type ErrorCode = over_limit | cannot_count | crew_at_risk

pub data Answer {
  approved: Bool,
  error: ErrorCode?,
  season: Int,
  first_month: Int,
  ingredients: List<PlannedUse>,
  uncounted: List<Uncounted>,
  dispatches_at_risk: List<DispatchView>,
}

pub Answer is Json

// With the wrong year by mistake, a plan would be checked against the wrong season.
pub fn refuse_bad_times(calendar: Calendar, period: Period, now: Moment) {
  claim succeeds == (now <= period.ends_at and calendar.is_in_one_season(period))

  if period.ends_at < now {
    fail error.with_field(
      error.bad_request("is in the past: log a spray that's finished"),
      "ends_at",
    )
  }

  if not calendar.is_in_one_season(period) {
    fail error.with_field(
      error.bad_request("is in a later season than starts_at: split the plan in two"),
      "ends_at",
    )
  }
}

fn check_plan(_: Worker, request: Request, field: Str, given: SprayJson) -> Response {
  period = given.period()
  now = Clock.now()
  database.read(request, state => answer_plan(state, field, period, given.mix(), now).response())
}

fn answer_plan(state: State, field: Str, period: Period, mix: [Portion], now: Moment) -> Answer {
  // The harm: spraying starts in a season whose limits weren't asked about.
  claim if succeeds { state.calendar.is_in(result.season, period.starts_at) }

  refuse_bad_times(state.calendar, period, now)
  _ = error.found(state.fields.get(field))
  check_against_field(state, field, period, mix, now)
}

// Whether the plan, and all that the field has had or booked in the season, can be added up.
spec fn can_count(state: State, field: Str, season: Int, planned: [Application]) -> Bool {
  planned.all(one => totals.is_countable(one)) and every one: Application {
    if state.has_logged_or_booked(field, one) and state.calendar.is_in(season, one.period.ends_at) {
      totals.is_countable(one)
    }
  }
}

pub fn check_against_field(
  state: State,
  field: Str,
  period: Period,
  mix: [Portion],
  now: Moment,
) -> Answer {
  // This is `judge`'s rule again, in terms of what's stored and not of the lists that it's handed.
  spec plan = state.in_mix(:plan, period, mix)
  claim state.calendar.is_in(result.season, period.ends_at)
  claim result.approved
    == (can_count(state, field, result.season, plan) and every ingredient: Text {
      if total_of(plan, ingredient) > 0 {
        is_within_limit(
          state,
          ingredient,
          usage.logged_total(state, field, result.season, ingredient)
            + usage.booked_total(state, field, result.season, ingredient)
            + total_of(plan, ingredient),
        )
      }
    })

  claim (result.error is none) == result.approved
  claim (result.error == :cannot_count) == not can_count(state, field, result.season, plan)

  season = state.calendar.season_of(period.ends_at)
  planned = state.applications_of(:plan, period, mix)
  logged = usage.logged_in_season(state, field, season)
  booked = usage.booked_in_season(state, field, season)
  Verdict { approved, ingredients, uncounted } = judge(state, logged, booked, planned)
  Answer {
    approved,
    error: if approved { none } else if uncounted.is_empty() { :over_limit } else { :cannot_count },
    season,
    first_month: state.calendar.first_month,
    ingredients,
    uncounted,
    dispatches_at_risk: flags.made_unsafe_by(state, field, planned, now),
  }
}

// A booking is judged as its plan is, except that a crew at risk refuses it.
pub fn check_booking(
  state: State,
  field: Str,
  period: Period,
  mix: [Portion],
  now: Moment,
) -> Answer {
  spec as_plan = check_against_field(state, field, period, mix, now)
  claim result.approved
    == (as_plan.approved
      and flags.spares_crews(state, field, state.in_mix(:plan, period, mix), now))
  claim if as_plan.approved and not result.approved {
    result.error == :crew_at_risk
  } else {
    result.error == as_plan.error
  }

  answer = check_against_field(state, field, period, mix, now)
  if not answer.approved or answer.dispatches_at_risk.is_empty() { return answer }
  Answer { ..answer, approved: false, error: :crew_at_risk }
}

// Checks a booking that's saved already as a plan for these times. The figures count it as planned,
// so neither it nor a spray that closed it is in `so_far` too.
pub fn check_saved_booking(
  state: State,
  field: Str,
  id: Str,
  booking: Booking,
  period: Period,
  now: Moment,
) -> Answer {
  var without = copy state

  // allow(lost-edit): the copy is only for working out the figures.
  without.bookings.remove((field, id))
  if booking.status is :done(spray) { without.sprays.remove((field, spray)) }
  check_against_field(without, field, period, booking.mix, now)
}

spec fn has_room(state: State, field: Str, season: Int, ingredient: Str, more: Int) -> Bool {
  logged = usage.logged_total(state, field, season, ingredient)
  booked = usage.booked_total(state, field, season, ingredient)
  is_within_limit(state, ingredient, logged + booked + more)
}

// Returns the answer that refuses to move this booking to these times, or none if it may go there.
// Only what the move changes is judged, and within its season it changes no total.
pub fn refusal_of_move(
  state: State,
  field: Str,
  id: Str,
  booking: Booking,
  to: Period,
  now: Moment,
) -> Answer? {
  spec share = state.in_mix(:plan, to, booking.mix)
  spec keeps_season =
    state.calendar.is_in(state.calendar.season_of(booking.period.ends_at), to.ends_at)
  claim (result is none)
    == (to == booking.period
      or (flags.spares_crews(state, field, share, now)
        and (keeps_season or check_against_field(state, field, to, booking.mix, now).approved)))
  claim if result is some(answer) { not answer.approved }

  // The harm: a move brings its share into a season, and that takes the season over a limit.
  claim every season: Int {
    every ingredient: Text {
      if result is none
          and state.calendar.is_in(season, to.ends_at)
          and not state.calendar.is_in(season, booking.period.ends_at)
          and has_room(state, field, season, ingredient, 0) {
        has_room(state, field, season, ingredient, total_of(share, ingredient))
      }
    }
  }

  if to == booking.period { return none }

  if state.calendar.season_of(to.ends_at) != state.calendar.season_of(booking.period.ends_at) {
    as_new = check_booking(state, field, to, booking.mix, now)
    return if as_new.approved { none } else { as_new }
  }

  planned = state.applications_of(:plan, to, booking.mix)
  if flags.made_unsafe_by(state, field, planned, now).is_empty() { return none }

  figures = check_saved_booking(state, field, id, booking, to, now)
  Answer { ..figures, approved: false, error: :crew_at_risk }
}

pub fn Answer.response(self) -> Response {
  claim (result.status == 200) == @approved

  http.json(if @approved { 200 } else { 409 }, json.encode(self))
}
