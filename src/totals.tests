import ./amounts { Rate, RateUnit }
import ./applications { Portion }
import ./labels { Label }
import ./samples { applied, captan_80, five_pounds, hours }

fn premix() -> Label {
  Label {
    ..captan_80(),
    concentration_unit: :lb_per_gal,
    actives: Frozen.of([
      Active { ingredient: "sulfur", concentration: 1 },
      Active { ingredient: "captan", concentration: 4 },
    ]),
  }
}

fn at_rate(label: Label?, rate: Rate, unit: RateUnit) -> Application {
  Application { ..applied(label, hours(0, 1)), portion: Portion { ..five_pounds, rate, unit } }
}

test "an ingredient adds up across dry products, liquids and premixes" {
  totals = add_up([at_rate(captan_80(), 5, :lb), at_rate(premix(), 3, :qt)])
  expect totals.of("captan") == amounts.in_specks(7)
  expect totals.of("sulfur") == amounts.in_specks(0.75)
  expect totals.of("copper") == 0
}

test "the same amount counts the same in each unit" {
  for (rate, unit) in [(1, RateUnit.gal), (4, :qt), (8, :pt), (128, :fl_oz)] {
    expect add_up([at_rate(premix(), Rate(rate), unit)]).of("captan") == amounts.in_specks(4)
  }

  expect add_up([at_rate(captan_80(), 16, :oz)]).of("captan") == amounts.in_specks(0.8)
}

test "many small doses add up with no rounding" {
  ounce = at_rate(premix(), 1, :fl_oz)
  expect add_up(List.filled(128, ounce)).of("sulfur") == amounts.in_specks(1)

  one = add_up([ounce]).of("sulfur")  // This is 0.0078125 lb.
  expect amounts.in_pounds(one, :up) == 0.007813 and amounts.in_pounds(one, :down) == 0.007812
}

test "a rate that doesn't suit the label can't be counted" {
  expect not is_countable(
    each(at_rate(none, 1, :lb), at_rate(captan_80(), 1, :gal), at_rate(premix(), 1, :oz))
  )
}
