// Sample values for the tests of the rules.
import ./applications { Application, Period, Portion }
import ./labels { Active, Label }

// Times are counted in hours from the start of 1970.
pub fn hour(n: Int) -> Moment { Moment.epoch() + n * 1h }

pub fn hours(start: Int, end: Int) -> Period {
  Period { starts_at: hour(start), ends_at: hour(end) }
}

pub fn captan_80() -> Label {
  Label {
    name: "Captan 80",
    concentration_unit: :percent,
    actives: Frozen.of([Active { ingredient: "captan", concentration: 80 }]),
    reentry_hours: 24,
    preharvest_days: 3,
  }
}

pub const five_pounds = Portion { product: "captan 80", name: "Captan 80", rate: 5, unit: :lb }

pub fn applied(label: Label?, period: Period) -> Application {
  Application { source: :spray("1"), period, portion: five_pounds, label }
}
