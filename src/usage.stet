// The route that says how much of each ingredient a field has had, or has booked, in a season.
import error
import json { Json }
import time
import server/http { Request }
import server/verbs { Verbs }
import ./access { Worker }
import ./amounts { Pounds, Specks }
import ./applications { Application }
import ./state { database, Booking, Entry, Ingredient, Spray, State, is_booked_on, is_logged_on }
import ./totals { total_of }

pub fn add_routes(edit router: http.Router<Text>) { router.read("GET /fields/:field/usage", show) }

// Returns the products of the sprays or bookings that end in a season. The others are left out
// before their labels are looked up, since a field may have many years of them.
fn in_season<T: Entry>(
  state: State,
  take rows: List<((Text, Text), T)>,
  season: Int,
) -> List<Application> {
  claim every application: Application {
    result.has(application)
      == (state.calendar.is_in(season, application.period.ends_at)
        and any row in (old rows) { state.in_row(row).has(application) })
  }

  claim every ingredient: Text {
    total_of(result, ingredient) == (old rows).sum(row => {
      if state.calendar.is_in(season, row.1.ends_at()) {
        total_of(state.in_row(row), ingredient)
      } else {
        0
      }
    })
  }

  rows.retain(((_, entry)) => state.calendar.season_of(entry.ends_at()) == season)
  state.applications_in(rows)
}

// A spray counts in the season in which it ended, whenever it was logged.
pub spec fn is_logged_in_season(
  state: State,
  row: ((Text, Text), Spray),
  field: Str,
  season: Int,
) -> Bool {
  is_logged_on(row, field) and state.calendar.is_in(season, row.1.period.ends_at)
}

// How much of an ingredient the field has had in a season, as a sum over the whole stored log.
pub spec fn logged_total(state: State, field: Str, season: Int, ingredient: Str) -> Int {
  state.sprays.entries().sum(row => {
    if is_logged_in_season(state, row, field, season) {
      total_of(state.in_row(row), ingredient)
    } else {
      0
    }
  })
}

// Returns what the field has had in a season.
pub fn logged_in_season(state: State, field: Str, season: Int) -> List<Application> {
  claim every application in result {
    state.has_logged(field, application)
      and state.calendar.is_in(season, application.period.ends_at)
  }

  claim every application: Application {
    if state.has_logged(field, application)
        and state.calendar.is_in(season, application.period.ends_at) {
      result.has(application)
    }
  }

  claim every ingredient: Text {
    total_of(result, ingredient) == logged_total(state, field, season, ingredient)
  }

  in_season(state, state.logged_rows(field), season)
}

// An open booking counts in the season in which it's to end, even once that time has passed.
pub spec fn is_booked_in_season(
  state: State,
  row: ((Text, Text), Booking),
  field: Str,
  season: Int,
) -> Bool {
  is_booked_on(row, field) and state.calendar.is_in(season, row.1.period.ends_at)
}

// How much of an ingredient the field has booked in a season, as a sum over all stored bookings.
pub spec fn booked_total(state: State, field: Str, season: Int, ingredient: Str) -> Int {
  state.bookings.entries().sum(row => {
    if is_booked_in_season(state, row, field, season) {
      total_of(state.in_row(row), ingredient)
    } else {
      0
    }
  })
}

// Returns what the field's open bookings would add to a season.
pub fn booked_in_season(state: State, field: Str, season: Int) -> List<Application> {
  claim every application in result {
    state.has_booked(field, application)
      and state.calendar.is_in(season, application.period.ends_at)
  }

  claim every application: Application {
    if state.has_booked(field, application)
        and state.calendar.is_in(season, application.period.ends_at) {
      result.has(application)
    }
  }

  claim every ingredient: Text {
    total_of(result, ingredient) == booked_total(state, field, season, ingredient)
  }

  in_season(state, state.booked_rows(field), season)
}

pub data IngredientUse {
  name: Text,
  limit_lb_per_acre: Pounds,
  used_lb_per_acre: Pounds,
  booked_lb_per_acre: Pounds,
  left_lb_per_acre: Pounds,
  over_limit: Bool,
}

pub IngredientUse is Json

// What's used or booked is rounded up and what's left down, so what's shown as left always fits.
pub fn ingredient_use(ingredient: Ingredient, used: Specks, booked: Specks) -> IngredientUse {
  limit = amounts.in_specks(ingredient.limit)
  taken = used + booked
  IngredientUse {
    name: ingredient.name,
    limit_lb_per_acre: ingredient.limit,
    used_lb_per_acre: amounts.in_pounds(used, :up),
    booked_lb_per_acre: amounts.in_pounds(booked, :up),
    left_lb_per_acre: if taken > limit { 0 } else { amounts.in_pounds(limit - taken, :down) },
    over_limit: used > limit,
  }
}

pub type Gap = label_missing | unit_mismatch

// A product that's missing from the totals.
pub data Uncounted { spray: Text?, booking: Text?, product: Text, cause: Gap }
pub Uncounted is Json { writes_null = true }

pub fn uncounted(applications: [Application]) -> List<Uncounted> {
  applications.filter(application => not totals.is_countable(application)).map(application => {
    Uncounted {
      spray: application.source.spray_id(),
      booking: application.source.booking_id(),
      product: application.portion.name,
      cause: if application.label is none { :label_missing } else { :unit_mismatch },
    }
  })
}

pub data Usage {
  season: Int,
  first_month: Int,
  ingredients: List<IngredientUse>,
  uncounted: List<Uncounted>,
}

pub Usage is Json

pub fn of_field(state: State, field: Str, season: Int) -> Usage {
  (logged, booked) =
    (logged_in_season(state, field, season), booked_in_season(state, field, season))
  (used, reserved) = (totals.add_up(logged), totals.add_up(booked))
  keys = Set.of(used.ingredients() + reserved.ingredients()).keys().sorted()
  Usage {
    season,
    first_month: state.calendar.first_month,
    ingredients: keys.map(
      key => ingredient_use(state.ingredient(key), used.of(key), reserved.of(key))
    ),
    uncounted: uncounted(logged) + uncounted(booked),
  }
}

data When is http.Query { season: time.Year? }

fn show(_: Worker, request: Request, field: Str, when: When) -> Usage {
  now = Clock.now()
  database.read(request, state => {
    _ = error.found(state.fields.get(field))
    season: Int = when.season else state.calendar.season_of(now)
    of_field(state, field, season)
  })
}
