// What's put on a field, and when. A planned spray and a finished one are both made of these.
import ./amounts { Rate, RateUnit }
import ./labels { Label }
import ./names { Name }

// This is after the last time that JSON can express, and long before adding an interval to a Moment
// would be cut short.
const end_of_time = Moment.from_seconds(300_000_000_000)

pub data Period { starts_at: Moment, ends_at: Moment } where starts_at <= ends_at < end_of_time

// One of the products in a tank. `product` is the key of `name`, and there may be no label under
// it yet.
pub data Portion { product: Text, name: Name, rate: Rate, unit: RateUnit }

// One product of one spray, with its label as it stands now. The rules work on lists of these.
// `spray` is its id in the log, so a plan has none.
pub data Application { spray: Text?, period: Period, portion: Portion, label: Label? }
