// Amounts of products and ingredients.
import json { Json }

// Pounds of an active ingredient on each acre.
pub type Pounds = Decimal(6)
pub type SeasonLimit = Pounds where 0 <= it <= 1_000_000

// A dry product's label gives each ingredient as a percent of its weight, and a liquid's gives
// pounds in each gallon.
pub type ConcentrationUnit = percent | lb_per_gal
pub ConcentrationUnit is Json

pub type Figure = Decimal(4)
pub type Concentration = Figure where 0 < it <= 100

// How much of a product goes on each acre.
pub type Rate = Figure where 0 < it <= 100_000
pub type RateUnit = lb | oz | gal | qt | pt | fl_oz
pub RateUnit is Json
