import ./labels { Label }
import ./samples { applied, captan_80, hour, hours }

fn causes(applications: [Application], at: Moment) -> List<Cause> {
  holds(applications, at).map(hold => hold.cause)
}

test "each interval runs from the end of the spray, and is over at its last instant" {
  field = [applied(captan_80(), hours(-2, 0))]
  expect causes(field, hour(24) - 1us) == [:reentry, :preharvest]
  expect causes(field, hour(24)) == [:preharvest]
  expect causes(field, hour(72) - 1us) == [:preharvest]
  expect causes(field, hour(72)) == []
  expect earliest_safe_time(field, hour(1)) == hour(72)
}

test "reentry holds a crew even if the fruit may be picked the same day" {
  field = [applied(Label { ..captan_80(), preharvest_days: 0 }, hours(0, 0))]
  expect causes(field, hour(1)) == [:reentry]
  expect earliest_safe_time(field, hour(1)) == hour(24)
}

test "an older spray with a longer interval decides, in whichever order they were logged" {
  long = applied(Label { ..captan_80(), preharvest_days: 77 }, hours(0, 0))
  short = applied(captan_80(), hours(500, 501))
  expect earliest_safe_time(each([long, short], [short, long]), hour(502)) == hour(77 * 24)
}

test "a field with no sprays is safe at once" {
  expect holds([], hour(5)) == [] and earliest_safe_time([], hour(5)) == hour(5)
}

test "a spray with no label never wears off" {
  field = [applied(captan_80(), hours(0, 0)), applied(none, hours(0, 0))]
  expect causes(field, hour(1_000_000)) == [:label_missing]
  expect earliest_safe_time(field, hour(1_000_000)) is none
}

test "a visit is flagged if it meets any time from a spray's start until it wears off" {
  field = [applied(captan_80(), hours(10, 12))]
  for visit in [hours(2, 11), hours(2, 100), hours(11, 12), hours(50, 58), hours(83, 90)] {
    expect not flags(field, visit, hour(500)).is_empty()
  }

  for visit in [hours(2, 10), hours(84, 90)] { expect flags(field, visit, hour(500)).is_empty() }
}

test "a visit's flags name each spray that exposed it, and none that began once it was over" {
  field = [("worn off", -80), ("before", 0), ("during", 12), ("after", 16)].map(
    ((spray, start)) => {
      Application {
        ..applied(Label { ..captan_80(), reentry_hours: 0 }, hours(start, start + 1)),
        source: :spray(spray),
      }
    }
  )

  expect flags(field, hours(8, 16), hour(500)).filter_map(flag => flag.spray)
    == ["before", "during", "during"]
}

test "a spray with no intervals still flags a crew that was there while it went on" {
  field = [applied(Label { ..captan_80(), reentry_hours: 0, preharvest_days: 0 }, hours(10, 10))]
  expect not flags(field, hours(8, 16), hour(500)).is_empty()
}

fn booked(label: Label, period: Period) -> Application {
  Application { ..applied(label, period), source: :booking("1") }
}

test "a visit fits in the first gap that's long enough, in whichever order sprays were booked" {
  (first, second) = (booked(captan_80(), hours(0, 2)), booked(captan_80(), hours(80, 82)))
  within_first = booked(Label { ..captan_80(), preharvest_days: 0 }, hours(5, 6))
  field = each([first, within_first, second], [second, within_first, first])
  expect first_gap(field, hour(-6), 6h, hour(0)) == hour(-6)
  expect first_gap(field, hour(-5), 6h, hour(0)) == hour(74)
  expect first_gap(field, hour(-5), 6h + 1us, hour(0)) == hour(154)
}

test "once a booking's end has passed, it holds every crew that leaves after its start" {
  field = [booked(captan_80(), hours(10, 12))]
  expect flags(field, hours(900, 908), hour(12)) == []

  past = hour(12) + 1us
  expect flags(field, hours(900, 908), past).map(flag => flag.cause) == [:not_logged]
  expect flags(field, hours(2, 10), past) == [] and first_gap(field, hour(2), 8h, past) == hour(2)
  expect first_gap(field, hour(3), 8h, past) is none
}
