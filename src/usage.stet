// The route that says how much of each ingredient a field has had in a season.
import error
import json { Json }
import settings
import time
import server/http { Request }
import server/verbs { Verbs }
import ./access { Worker }
import ./amounts { Pounds, Specks }
import ./applications { Application }
import ./seasons { Calendar }
import ./state { database, Ingredient, State }
import ./totals

pub fn add_routes(edit router: http.Router<Text>) { router.read("GET /fields/:field/usage", show) }

// A spray counts in the season in which it ended, whenever it was logged.
pub fn in_season(
  applications: [Application],
  calendar: Calendar,
  season: Int,
) -> List<Application> {
  claim identical(result, applications.filter(one => calendar.is_in(season, one.period.ends_at)))

  applications.filter(application => calendar.season_of(application.period.ends_at) == season)
}

pub data IngredientUse {
  name: Text,
  limit_lb_per_acre: Pounds,
  used_lb_per_acre: Pounds,
  left_lb_per_acre: Pounds,
  over_limit: Bool,
}

pub IngredientUse is Json

// What's used is rounded up and what's left down, so that what's shown as left always fits.
pub fn ingredient_use(ingredient: Ingredient, used: Specks) -> IngredientUse {
  limit = amounts.in_specks(ingredient.limit)
  IngredientUse {
    name: ingredient.name,
    limit_lb_per_acre: ingredient.limit,
    used_lb_per_acre: amounts.in_pounds(used, :up),
    left_lb_per_acre: if used > limit { 0 } else { amounts.in_pounds(limit - used, :down) },
    over_limit: used > limit,
  }
}

pub type Gap = label_missing | unit_mismatch

// A product that's missing from the totals.
pub data Uncounted { spray: Text?, product: Text, cause: Gap }
pub Uncounted is Json { writes_null = true }

pub fn uncounted(applications: [Application]) -> List<Uncounted> {
  applications.filter(application => not totals.is_countable(application)).map(application => {
    Uncounted {
      spray: application.spray,
      product: application.portion.name,
      cause: if application.label is none { :label_missing } else { :unit_mismatch },
    }
  })
}

pub data Usage { season: Int, ingredients: List<IngredientUse>, uncounted: List<Uncounted> }
pub Usage is Json

pub fn of_field(state: State, field: Str, calendar: Calendar, season: Int) -> Usage {
  logged = in_season(state.applications_on(field), calendar, season)
  used = totals.add_up(logged)
  Usage {
    season,
    ingredients: used.ingredients()
      .sorted()
      .map(key => ingredient_use(state.ingredient(key), used.of(key))),
    uncounted: uncounted(logged),
  }
}

data When is http.Query { season: time.Year? }

fn show(_: Worker, request: Request, field: Str, when: When) -> Usage {
  calendar = settings.Given<Calendar>.get()
  season: Int = when.season else calendar.season_of(Clock.now())
  database.read(request, state => {
    _ = error.found(state.fields.get(field))
    of_field(state, field, calendar, season)
  })
}
