// What's put on a field, and when. A planned spray and a finished one are both made of these.
import ./amounts { Rate, RateUnit }
import ./names { Name }

pub data Period { starts_at: Moment, ends_at: Moment } where starts_at <= ends_at

// One of the products in a tank. `product` is the key of `name`, and there may be no label under
// it yet.
pub data Portion { product: Text, name: Name, rate: Rate, unit: RateUnit }
