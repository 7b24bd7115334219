import server/scenarios
import ./farm { add_field, at, crew, log_captan, owner, portion, set_up_captan, spray, with_server }

with scenarios

test "a crew is refused with the causes and the earliest safe time, and cleared for that time" {
  with_server(() => {
    north = set_up_captan()
    id = log_captan(north, "03-01T06:00", "03-01T08:00").text_at("id")

    refused = owner().post("{north}/dispatches", crew("03-02T09:00", "03-02T17:00"))
    expect refused.status() == 409 and refused.text_at("error") == "not_cleared"
    expect refused.text_at("earliest_safe_at") == at("03-04T08:00")
    expect refused.int_at("holds.size") == 1 and refused.text_at("holds.0.spray") == id
    expect refused.text_at("holds.0.cause") == "preharvest"
    expect refused.text_at("holds.0.product") == "Captan 80 WDG"

    expect owner().post("{north}/dispatches", crew("03-04T07:59", "03-04T17:00")).status() == 409
    expect owner().post("{north}/dispatches", crew("03-04T08:00", "03-04T17:00")).status() == 201
    expect owner().get("{north}/dispatches").int_at("items.size") == 1
  })
}

test "a crew with no start goes in now, and a spray holds only its own field" {
  with_server(() => {
    (north, hill) = (set_up_captan(), add_field("Hill"))
    _ = log_captan(north, "03-01T06:00", "03-01T08:00")
    body = `{"crew":"Blue","ends_at":"2027-03-09T17:00:00Z"}`
    expect owner().post("{north}/dispatches", body).text_at("holds.0.cause") == "reentry"
    expect owner()
      .post("{hill}/dispatches", body)
      .text_at("starts_at")
      .starts_with("2027-03-01T09:0")
  })
}

test "dating a dispatch before the spray doesn't get it cleared" {
  with_server(() => {
    north = set_up_captan()
    _ = log_captan(north, "03-01T06:00", "03-01T08:00")
    expect owner().post("{north}/dispatches", crew("02-20T08:00", "03-01T17:00")).status() == 409
  })
}

test "one product with no label in a mix keeps every crew out" {
  with_server(() => {
    north = set_up_captan()
    mix = [portion("Captan 80 WDG", "1", "lb"), portion("Mystery", "1", "pt")]
    _ = owner().post("{north}/sprays", spray("01-01T06:00", "01-01T08:00", mix))
    refused = owner().post("{north}/dispatches", crew("12-01T08:00", "12-01T17:00"))
    expect refused.json_at("earliest_safe_at") == "null"
    expect refused.text_at("holds.0.product") == "Mystery"
  })
}

test "a dispatch needs a known field, and an end after its start" {
  with_server(() => {
    north = add_field("North")
    expect owner().post("{north}/dispatches", crew("03-02T08:00", "03-02T08:00")).status() == 400
    expect owner().post("/fields/nowhere/dispatches", crew("03-02T08:00", "03-02T09:00")).status()
      == 404
  })
}
