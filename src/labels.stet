// The figures on a product's label.
import ./amounts { Concentration, ConcentrationUnit }
import ./names { Name }

// Ten years is far longer than any label's interval.
pub type Hours = Int where 0 <= it <= 87_600
pub type Days = Int where 0 <= it <= 3_650

// `ingredient` is the key of an ingredient's name, which is what joins up different products.
pub data Active { ingredient: Text, concentration: Concentration }

// Each application has a copy of its label. `actives` is shared among those, or a field's long log
// wouldn't fit in a request's memory.
pub data Label {
  name: Name,
  concentration_unit: ConcentrationUnit,
  actives: Frozen<List<Active>>,
  reentry_hours: Hours,
  preharvest_days: Days,
}

pub fn Label.reentry(self) -> Duration { @reentry_hours * 1h }

// A day is a full 24 hours, so an evening's spray isn't picked early on the last morning.
pub fn Label.preharvest(self) -> Duration { @preharvest_days * 24h }
