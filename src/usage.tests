import server/scenarios
import ./bodies { portion, spray }
import ./farm { add_field, log_captan, owner, set_up_captan, with_server, with_settings }

with scenarios

test "a spray that goes over a limit is recorded, and says so" {
  with_server(() => {
    (north, hill) = (set_up_captan(), add_field("Hill"))
    at_limit = log_captan(north, "02-01T06:00", "02-01T08:00", pounds: "40")
    expect at_limit.json_at("usage.ingredients.0.over_limit") == "false"

    over = log_captan(north, "02-08T06:00", "02-08T08:00", pounds: "0.0001")
    expect over.json_at("usage.ingredients.0.over_limit") == "true"

    used = owner().get("{north}/usage")
    expect used.int_at("season") == 2027
    expect used.json_at("ingredients.0.used_lb_per_acre") == "32.000080"
    expect used.json_at("ingredients.0.left_lb_per_acre") == "0.000000"
    expect owner().get("{hill}/usage").int_at("ingredients.size") == 0
  })
}

test "equal entries of a mix each count, and so do equal sprays" {
  with_server(() => {
    north = set_up_captan()
    five_pounds = portion("Captan 80 WDG", "5", "lb")
    body = spray("03-01T06:00", "03-01T08:00", [five_pounds, five_pounds])
    for _ in 0..2 { expect owner().post("{north}/sprays", body).status() == 201 }

    expect owner().get("{north}/usage").json_at("ingredients.0.used_lb_per_acre") == "16.000000"
  })
}

test "what can't be counted is recorded, and listed beside the totals" {
  with_server(() => {
    north = set_up_captan()
    mix = [portion("Captan 80 WDG", "1", "gal"), portion("Mystery", "1", "pt")]
    receipt = owner().post("{north}/sprays", spray("03-01T06:00", "03-01T08:00", mix))
    expect receipt.status() == 201
    expect receipt.text_at("usage.uncounted.0.cause") == "unit_mismatch"
    expect receipt.text_at("usage.uncounted.1.cause") == "label_missing"
    expect receipt.text_at("usage.uncounted.1.spray") == receipt.text_at("spray.id")
    expect receipt.json_at("usage.uncounted.1.booking") == "null"
  })
}

test "a spray that's logged late counts in the season in which it ended" {
  with_settings(["SEASON_START_MONTH=2"], () => {
    north = set_up_captan()
    expect log_captan(north, "01-31T20:00", "01-31T23:59", pounds: "10").int_at("usage.season")
      == 2026
    expect log_captan(north, "01-31T20:00", "02-01T00:00", pounds: "5").int_at("usage.season")
      == 2027
    expect owner().get("{north}/usage").json_at("ingredients.0.used_lb_per_acre") == "4.000000"
    expect owner().get("{north}/usage?season=2026").json_at("ingredients.0.used_lb_per_acre")
      == "8.000000"
  })
}
