// What's put on a field, and when. Planned, booked and finished sprays are all made of these.
import ./amounts { Rate, RateUnit }
import ./labels { Label }
import ./names { Name }

// This is after the last time that a caller can send, which is read as a `time.Timestamp`. It's
// long before adding an interval to a Moment would be cut short.
const end_of_time = Moment.from_seconds(300_000_000_000)

pub data Period { starts_at: Moment, ends_at: Moment } where starts_at <= ends_at < end_of_time

pub fn Period.length(self) -> Duration { @ends_at - @starts_at }

// One of the products in a tank. `product` is the key of `name`, and there may be no label under
// it yet.
pub data Portion { product: Text, name: Name, rate: Rate, unit: RateUnit }

// A logged spray and a booking each have an id. A plan isn't saved, so it has none.
pub type Source = plan | spray(Text) | booking(Text)

pub fn Source.spray_id(self) -> Text? {
  if self is :spray(id) { id } else { none }
}

pub fn Source.booking_id(self) -> Text? {
  if self is :booking(id) { id } else { none }
}

// One product of one spray, with its label as it stands now. The rules work on lists of these.
pub data Application { source: Source, period: Period, portion: Portion, label: Label? }
