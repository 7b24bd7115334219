import server/scenarios { day, wait }
import ./farm { add_field, add_ingredient, at, captan_label, owner, portion, spray, with_server }

with scenarios

test "a sprayed field is held until its label is entered, and then until its intervals pass" {
  with_server(() => {
    (north, hill) = (add_field("North"), add_field("Hill"))
    body = spray("03-01T06:00", "03-01T08:00", [portion("captan 80 wdg", "2.5", "lb")])
    id = owner().post("{north}/sprays", body).text_at("spray.id")
    expect owner().get("{hill}/clearance").json_at("cleared") == "true"

    unknown = owner().get("{north}/clearance?at=2030-01-01T00:00:00Z")
    expect unknown.json_at("cleared") == "false" and unknown.json_at("earliest_safe_at") == "null"
    expect unknown.text_at("holds.0.cause") == "label_missing"

    add_ingredient("Captan", "32")
    _ = owner().post("/products", captan_label)
    held = owner().get("{north}/clearance")
    expect held.text_at("earliest_safe_at") == at("03-04T08:00")
    expect held.text_at("holds.0.spray") == id and held.text_at("holds.0.cause") == "reentry"
    expect held.json_at("holds.0.booking") == "null"
    expect held.text_at("holds.0.until") == at("03-02T08:00")
    expect held.text_at("holds.1.cause") == "preharvest"

    wait(3 * day)
    expect owner().get("{north}/clearance").json_at("cleared") == "true"
  })
}

test "a field that doesn't exist isn't called safe" {
  with_server(() => {
    expect owner().get("/fields/nowhere/clearance").status() == 404
  })
}
