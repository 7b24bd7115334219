// The bodies of the scenes' requests. The stores in test/ remember some of these byte for byte, so
// that src/old_data.tests can repeat them.
import json

// Writes out a time as the server does. It's given as "03-01T08:00" if it's in 2027, and otherwise
// as "2028-03-01T08:00".
pub fn at(time: Str) -> Text {
  year = if time.size == "03-01T08:00".size { "2027-" } else { "" }
  "{year}{time}:00.000Z"
}

pub fn portion(name: Str, rate: Str, unit: Str) -> Text {
  "\{\"name\":\"{name}\",\"rate_per_acre\":{rate},\"unit\":\"{unit}\"}"
}

// This is also the body of a plan check, and of a booking.
pub fn spray(start: Str, end: Str, portions: [Text]) -> Text {
  spray_between(at(start), at(end), portions)
}

// This takes its times just as they're to be sent.
pub fn spray_between(starts_at: Str, ends_at: Str, portions: [Text]) -> Text {
  "\{\"starts_at\":\"{starts_at}\",\"ends_at\":\"{ends_at}\",\"products\":[{portions.join(",")}]}"
}

// A spray of one dry product, from 06:00 to 08:00 on a day such as "03-01".
pub fn spray_on(day: Str, product: Str, pounds: Str = "5") -> Text {
  spray("{day}T06:00", "{day}T08:00", [portion(product, pounds, "lb")])
}

const captan_product = "Captan 80 WDG"

pub fn captan(start: Str, end: Str, pounds: Str = "5") -> Text {
  spray(start, end, [portion(captan_product, pounds, "lb")])
}

pub fn captan_on(day: Str, pounds: Str = "5") -> Text { spray_on(day, captan_product, pounds) }

pub fn naming(booking: Str, body: Str) -> Text {
  "{body.trim_suffix("}")},\"booking\":{json.quote(booking)}}"
}

pub fn crew(start: Str, end: Str) -> Text {
  json.object().put("crew", "Blue").put("starts_at", at(start)).put("ends_at", at(end)).finish()
}

pub fn new_times(start: Str, end: Str) -> Text {
  json.object().put("starts_at", at(start)).put("ends_at", at(end)).put("reason", "rain").finish()
}

pub fn to_day(day: Str) -> Text { new_times("{day}T06:00", "{day}T08:00") }

// `actives` has each ingredient's name and concentration.
pub fn label(
  name: Str,
  actives: [(Str, Str)],
  unit: Str = "percent",
  reentry_hours: Int = 24,
  preharvest_days: Int = 3,
) -> Text {
  listed = actives.map(((active, share)) => "\{\"name\":\"{active}\",\"concentration\":{share}}")
  """
    \{"name":"{name}","concentration_unit":"{unit}","reentry_hours":{reentry_hours},
    "preharvest_days":{preharvest_days},"ingredients":[{listed.join(",")}]}
    """
}

pub fn captan_label(
  name: Str = captan_product,
  concentration: Str = "80",
  unit: Str = "percent",
  preharvest_days: Int = 3,
) -> Text {
  label(name, [("captan", concentration)], unit, preharvest_days: preharvest_days)
}
