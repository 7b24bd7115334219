import server/scenarios
import ./bodies { captan_on, crew, portion, spray }
import ./farm {
  add_field, hire, log_captan, owner, set_up_captan, void_spray, with_key, with_server,
}

with scenarios

test "a tank mix is logged on its field, with who logged it" {
  with_server(() => {
    (north, hill) = (add_field("North"), add_field("Hill"))
    (al, al_id) = hire("Al", "applicator")
    mix = [portion("Captan 80 WDG", "2.5", "lb"), portion("Mite Away", "3", "fl_oz")]
    expect al.post("{north}/sprays", spray("03-01T06:00", "03-01T08:00", mix)).status() == 201

    log = owner().get("{north}/sprays")
    expect log.text_at("items.0.logged_by") == al_id
    expect log.text_at("items.0.ends_at") == "2027-03-01T08:00:00.000Z"
    expect log.json_at("items.0.products.1")
      == `{"name":"Mite Away","rate_per_acre":3.0000,"unit":"fl_oz"}`
    expect owner().get("{hill}/sprays").int_at("items.size") == 0
  })
}

test "a spray is logged however late, or from a clock that's a little fast" {
  with_server(() => {
    north = add_field("North")
    mix = [portion("Captan 80 WDG", "2.5", "lb")]
    long_ago = spray("1999-01-05T06:00", "1999-01-05T08:00", mix)
    expect owner().post("{north}/sprays", long_ago).status() == 201
    expect owner().post("{north}/sprays", spray("03-01T08:00", "03-01T10:00", mix)).status() == 201
  })
}

test "a repeated request gets the same spray, with its receipt as things now stand" {
  with_server(() => {
    north = set_up_captan()
    _ = owner().post("{north}/dispatches", crew("03-02T08:00", "03-02T17:00"))
    body = captan_on("03-01")
    phone = with_key("first")
    first = phone.post("{north}/sprays", body)
    again = phone.post("{north}/sprays", body)
    expect again.status() == 201 and again.body == first.body
    expect again.contains("x-already-done") and not first.contains("x-already-done")
    expect again.int_at("unsafe_dispatches.size") == 1
    expect phone.post("{north}/sprays", body.replace(":5,", ":6,")).status() == 409

    _ = void_spray(north, first.text_at("spray.id"))
    voided = phone.post("{north}/sprays", body)
    expect voided.text_at("spray.voided.reason") == "a slip"
    expect voided.int_at("unsafe_dispatches.size") == 0
    expect owner().get("{north}/sprays").int_at("items.size") == 1
  })
}

test "a spray that can't have happened is refused" {
  with_server(() => {
    north = add_field("North")
    mix = [portion("Captan 80 WDG", "2.5", "lb")]
    for bad in [
      spray("03-01T08:00", "03-01T10:01", mix),
      spray("03-01T08:00", "03-01T07:00", mix),
      spray("03-01T06:00", "03-01T08:00", []),
      spray("03-01T06:00", "03-01T08:00", [portion("Captan 80 WDG", "-1", "lb")]),
    ] {
      expect owner().post("{north}/sprays", bad).status() == 400
    }

    expect owner().post("/fields/nowhere/sprays", spray("03-01T06:00", "03-01T08:00", mix)).status()
      == 404
    expect owner().get("{north}/sprays").int_at("items.size") == 0
  })
}

test "a manager can void a mistaken spray, which stays in the log and counts for nothing" {
  with_server(() => {
    north = set_up_captan()
    (al, _) = hire("Al", "applicator")
    _ = owner().post("{north}/dispatches", crew("03-02T08:00", "03-02T17:00"))
    _ = log_captan(north, "02-01T06:00", "02-01T08:00")
    id = log_captan(north, "03-01T06:00", "03-01T08:00", pounds: "50").text_at("spray.id")

    expect void_spray(north, id, al).status() == 403
    expect owner().post("{north}/sprays/{id}/void", `{"reason":" "}`).status() == 400
    expect owner().get("/unsafe-dispatches").int_at("items.size") == 1
    expect void_spray(north, id).status() == 200 and void_spray(north, id).status() == 409

    expect al.get("{north}/sprays").text_at("items.0.voided.reason") == "a slip"
    expect al.get("{north}/clearance").json_at("cleared") == "true"
    expect al.get("{north}/usage").json_at("ingredients.0.used_lb_per_acre") == "4.000000"
    expect al.get("/unsafe-dispatches").int_at("items.size") == 0
  })
}
