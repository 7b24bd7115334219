// Adding up each active ingredient across products.
import ./amounts { Specks }
import ./applications { Application }
import ./labels { Active }

// An application can't be counted without a label, or if its rate is a volume and the label goes by
// weight, or the other way round.
pub fn is_countable(application: Application) -> Bool {
  claim result
    == (application.label is some(label)
      and (label.concentration_unit is :percent) == (application.portion.unit is :lb | :oz))

  application.label?.concentration_unit == application.portion.unit.goes_with
}

spec fn dose_from(application: Application, active: Active, ingredient: Str) -> Int {
  if active.ingredient != ingredient { return 0 }
  amounts.exact_dose(application.portion.rate, application.portion.unit, active.concentration)
}

spec fn dose_of(application: Application, ingredient: Str) -> Int {
  label = application.label else return 0
  if not is_countable(application) { return 0 }
  label.actives.sum(active => dose_from(application, active, ingredient))
}

// How much of an ingredient these put on each acre, whatever their products are called.
pub spec fn total_of(applications: [Application], ingredient: Str) -> Int {
  applications.sum(application => dose_of(application, ingredient))
}

pub type Totals { by_ingredient: Map<Text, Specks> }
  claim every _, specks in @by_ingredient { specks > 0 }

pub fn Totals.of(self, ingredient: Str) -> Specks { @by_ingredient.get(ingredient) else 0 }

pub fn Totals.ingredients(self) -> List<Text> {
  claim every ingredient: Text { result.has(ingredient) == (@of(ingredient) > 0) }

  @by_ingredient.keys()
}

fn Totals.add(edit self, application: Application) {
  claim every ingredient: Text {
    @of(ingredient) == (old self).of(ingredient) + dose_of(application, ingredient)
  }

  label = application.label else return
  if not is_countable(application) { return }
  portion = application.portion
  for active in label.actives {
    dose = amounts.dose(portion.rate, portion.unit, active.concentration)
    @by_ingredient[active.ingredient] = @of(active.ingredient) + dose
  }
}

// This leaves out what isn't countable, so callers have to report those.
pub fn add_up(applications: [Application]) -> Totals {
  claim every ingredient: Text { result.of(ingredient) == total_of(applications, ingredient) }

  var totals = Totals { by_ingredient: Map() }
  for application in applications { totals.add(application) }
  totals
}
