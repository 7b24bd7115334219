// How a spray is written in requests and replies.
import error
import json { Json }
import time { Timestamp }
import ./amounts { Rate, RateUnit }
import ./applications { Period, Portion }
import ./names { Name }
import ./state { Reason }

pub data PortionJson { name: Name, rate_per_acre: Rate, unit: RateUnit }
pub PortionJson is Json

pub type Mix = List<PortionJson> where 1 <= it.size <= 20, "needs 1 to 20 products"

pub data SprayJson { starts_at: Timestamp, ends_at: Timestamp, products: Mix }
pub SprayJson is Json

pub fn SprayJson.period(self) -> Period { period_of(@starts_at, @ends_at) }

pub fn period_of(start: Timestamp, end: Timestamp) -> Period {
  claim never panics

  (starts_at, ends_at) = (start.moment(), end.moment())
  if ends_at < starts_at {
    fail error.with_field(error.bad_request("can't be before starts_at"), "ends_at")
  }

  Period { starts_at, ends_at }
}

pub fn SprayJson.mix(self) -> List<Portion> {
  @products.map(given => {
    Portion {
      product: names.key_of(given.name),
      name: given.name,
      rate: given.rate_per_acre,
      unit: given.unit,
    }
  })
}

pub fn portion_view(portion: Portion) -> PortionJson {
  PortionJson { name: portion.name, rate_per_acre: portion.rate, unit: portion.unit }
}

// The body of a request to void a spray, or to cancel a booked one.
pub data Why is Json { reason: Reason }
