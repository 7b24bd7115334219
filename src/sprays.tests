import server/scenarios
import ./farm { add_field, hire, owner, portion, spray, with_server }

with scenarios

test "a tank mix is logged on its field, with who logged it" {
  with_server(() => {
    (north, hill) = (add_field("North"), add_field("Hill"))
    (al, al_id) = hire("Al", "applicator")
    mix = [portion("Captan 80 WDG", "2.5", "lb"), portion("Mite Away", "3", "fl_oz")]
    expect al.post("{north}/sprays", spray("03-01T06:00", "03-01T08:00", mix)).status() == 201

    log = owner().get("{north}/sprays")
    expect log.text_at("items.0.logged_by") == al_id
    expect log.text_at("items.0.ends_at") == "2027-03-01T08:00:00.000Z"
    expect log.json_at("items.0.products.1")
      == `{"name":"Mite Away","rate_per_acre":3.0000,"unit":"fl_oz"}`
    expect owner().get("{hill}/sprays").int_at("items.size") == 0
  })
}

test "a spray is logged however late, or from a clock that's a little fast" {
  with_server(() => {
    north = add_field("North")
    mix = [portion("Captan 80 WDG", "2.5", "lb")]
    long_ago = spray("01-05T06:00", "01-05T08:00", mix).replace("2027", "1999")
    expect owner().post("{north}/sprays", long_ago).status() == 201
    expect owner().post("{north}/sprays", spray("03-01T08:00", "03-01T10:00", mix)).status() == 201
  })
}

test "a spray that can't have happened is refused" {
  with_server(() => {
    north = add_field("North")
    mix = [portion("Captan 80 WDG", "2.5", "lb")]
    for bad in [
      spray("03-01T08:00", "03-01T10:01", mix),
      spray("03-01T08:00", "03-01T07:00", mix),
      spray("03-01T06:00", "03-01T08:00", []),
      spray("03-01T06:00", "03-01T08:00", [portion("Captan 80 WDG", "-1", "lb")]),
    ] {
      expect owner().post("{north}/sprays", bad).status() == 400
    }

    expect owner().post("/fields/nowhere/sprays", spray("03-01T06:00", "03-01T08:00", mix)).status()
      == 404
    expect owner().get("{north}/sprays").int_at("items.size") == 0
  })
}
