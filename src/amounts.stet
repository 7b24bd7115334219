// Amounts of products and ingredients.
import json { Json }

// Pounds of an active ingredient on each acre.
pub type Pounds = Decimal(6)
pub type SeasonLimit = Pounds where 0 <= it <= 1_000_000

// A dry product's label gives each ingredient as a percent of its weight, and a liquid's gives
// pounds in each gallon.
pub type ConcentrationUnit = percent | lb_per_gal
pub ConcentrationUnit is Json

pub type Figure = Decimal(4)
pub type Concentration = Figure where 0 < it <= 100

// How much of a product goes on each acre.
pub type Rate = Figure where 0 < it <= 100_000

// Ingredients are added up in specks, which are so small that every dose is a whole number of them.
// So nothing is rounded before it's compared with a limit.
pub type Specks = i128
const specks_per_pound = 320_000_000_000

// `specks` is the dose from the least rate and the least concentration, 0.0001 of each.
pub table RateUnit | goes_with: ConcentrationUnit | specks: Int {
  lb               | :percent                     | 32
  oz               | :percent                     | 2
  gal              | :lb_per_gal                  | 3200
  qt               | :lb_per_gal                  | 800
  pt               | :lb_per_gal                  | 400
  fl_oz            | :lb_per_gal                  | 25
}

pub RateUnit is Json

// The claims work a dose out from the units' definitions, and not from the table.
pub spec fn exact_dose(rate: Rate, unit: RateUnit, concentration: Concentration) -> Int {
  whole = rate.units * concentration.units * (specks_per_pound / (10_000 * 10_000))
  match unit {
    :lb => whole / 100
    :oz => whole / 100 / 16
    :gal => whole
    :qt => whole / 4
    :pt => whole / 8
    :fl_oz => whole / 128
  }
}

// Returns how much of an ingredient goes on each acre.
pub fn dose(rate: Rate, unit: RateUnit, concentration: Concentration) -> Specks {
  claim result == exact_dose(rate, unit, concentration) and result > 0

  rate.units * concentration.units * unit.specks
}

const specks_per_millionth = 320_000

pub fn in_specks(pounds: Pounds) -> Specks {
  claim result * 1_000_000 == pounds.units * specks_per_pound

  i128(pounds.units) * specks_per_millionth
}

pub type Rounding = up | down

// This is only for showing an amount.
pub fn in_pounds(specks: Specks, rounding: Rounding) -> Pounds {
  require specks >= 0

  extra: Specks = if rounding is :up { specks_per_millionth - 1 } else { 0 }
  Pounds.units(Int((specks + extra) / specks_per_millionth))
}
