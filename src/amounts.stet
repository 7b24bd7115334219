// Amounts of products and ingredients.

// Pounds of an active ingredient on each acre.
pub type Pounds = Decimal(6)
pub type SeasonLimit = Pounds where 0 <= it <= 1_000_000
