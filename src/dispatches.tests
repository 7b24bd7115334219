import tasks
import server/scenarios { day, wait }
import ./bodies { at, captan_label, captan_on, crew, portion, spray }
import ./farm {
  add_field, add_ingredient, add_label, has_bad_field, log_captan, owner, read_list, set_up_captan,
  with_key, with_server,
}

with scenarios

test "a crew is refused with the causes and the earliest safe time, and cleared for that time" {
  with_server(() => {
    north = set_up_captan()
    id = log_captan(north, "03-01T06:00", "03-01T08:00").text_at("spray.id")

    refused = owner().post("{north}/dispatches", crew("03-02T09:00", "03-02T17:00"))
    expect refused.status() == 409 and refused.text_at("error") == "not_cleared"
    expect refused.text_at("earliest_safe_at") == at("03-04T08:00")
    expect refused.int_at("holds.size") == 1 and refused.text_at("holds.0.spray") == id
    expect refused.text_at("holds.0.cause") == "preharvest"
    expect refused.text_at("holds.0.product") == "Captan 80 WDG"

    expect owner().post("{north}/dispatches", crew("03-04T07:59", "03-04T17:00")).status() == 409
    expect owner().post("{north}/dispatches", crew("03-04T08:00", "03-04T17:00")).status() == 201
    expect owner().get("{north}/dispatches").int_at("items.size") == 1
  })
}

test "a refusal gives every cause, of every product of every spray" {
  with_server(() => {
    north = set_up_captan()
    first = log_captan(north, "02-27T06:00", "02-27T08:00").text_at("spray.id")
    mix = [portion("Captan 80 WDG", "1", "lb"), portion("Mystery", "1", "pt")]
    second =
      owner().post("{north}/sprays", spray("03-01T06:00", "03-01T08:00", mix)).text_at("spray.id")

    refused = owner().post("{north}/dispatches", crew("03-01T10:00", "03-01T17:00"))
    holds = List.filled_by(refused.int_at("holds.size"), i => {
      ["spray", "product", "cause"].map(part => refused.text_at("holds.{i}.{part}")).join(", ")
    })

    expect holds == [
      "{first}, Captan 80 WDG, preharvest",
      "{second}, Captan 80 WDG, reentry",
      "{second}, Captan 80 WDG, preharvest",
      "{second}, Mystery, label_missing",
    ]
  })
}

test "the earliest safe time isn't rounded down to one that would be refused" {
  with_server(() => {
    north = set_up_captan()
    body = captan_on("03-01", "1")
    _ = owner().post("{north}/sprays", body.replace("08:00:00.000Z", "09:00:00.000001+01:00"))

    too_soon = crew("03-04T08:00", "03-04T17:00")
    safe = owner().post("{north}/dispatches", too_soon).text_at("earliest_safe_at")
    expect safe == "2027-03-04T08:00:00.000001Z"
    expect owner().post("{north}/dispatches", too_soon.replace(at("03-04T08:00"), safe)).status()
      == 201
  })
}

test "a crew with no start goes in now, and a spray holds only its own field" {
  with_server(() => {
    (north, hill) = (set_up_captan(), add_field("Hill"))
    _ = log_captan(north, "03-01T06:00", "03-01T08:00")
    body = `{"crew":"Blue","ends_at":"2027-03-09T17:00:00Z"}`
    expect owner().post("{north}/dispatches", body).text_at("holds.0.cause") == "reentry"
    expect owner()
      .post("{hill}/dispatches", body)
      .text_at("starts_at")
      .starts_with("2027-03-01T09:0")
  })
}

test "dating a dispatch before the spray doesn't get it cleared" {
  with_server(() => {
    north = set_up_captan()
    _ = log_captan(north, "03-01T06:00", "03-01T08:00")
    expect owner().post("{north}/dispatches", crew("02-20T08:00", "03-01T17:00")).status() == 409
  })
}

test "one product with no label in a mix keeps every crew out" {
  with_server(() => {
    north = set_up_captan()
    mix = [portion("Captan 80 WDG", "1", "lb"), portion("Mystery", "1", "pt")]
    _ = owner().post("{north}/sprays", spray("01-01T06:00", "01-01T08:00", mix))
    refused = owner().post("{north}/dispatches", crew("12-01T08:00", "12-01T17:00"))
    expect refused.json_at("earliest_safe_at") == "null"
    expect refused.text_at("holds.0.product") == "Mystery"
  })
}

test "a dispatch needs a known field, and an end after its start" {
  with_server(() => {
    north = add_field("North")
    too_soon = owner().post("{north}/dispatches", crew("03-02T08:00", "03-02T08:00"))
    expect has_bad_field(too_soon, "ends_at")
    expect owner().post("/fields/nowhere/dispatches", crew("03-02T08:00", "03-02T09:00")).status()
      == 404
  })
}

test "a spray that's logged late flags the crews it exposed, and no others" {
  with_server(() => {
    (north, hill) = (set_up_captan(), add_field("Hill"))
    ids = ["03-02", "03-04", "03-06", "03-07"].map(date => {
      owner().post("{north}/dispatches", crew("{date}T08:00", "{date}T17:00")).text_at("id")
    })

    _ = owner().post("{hill}/dispatches", crew("03-04T08:00", "03-04T17:00"))
    wait(10 * day)
    expect owner().get("/unsafe-dispatches").int_at("items.size") == 0

    receipt = log_captan(north, "03-03T18:00", "03-03T20:00")
    expect receipt.int_at("unsafe_dispatches.size") == 2
    expect receipt.text_at("unsafe_dispatches.0.id") == ids[1]

    first = owner().get("/unsafe-dispatches?limit=1")
    expect first.text_at("items.0.id") == ids[2]
    expect first.text_at("items.0.flags.0.spray") == receipt.text_at("spray.id")
    second = owner().get("/unsafe-dispatches?from={first.text_at("next")}")
    expect second.int_at("items.size") == 1 and second.text_at("items.0.id") == ids[1]

    recent = owner().get("/unsafe-dispatches?ends_after={at("03-04T17:00")}")
    expect recent.int_at("items.size") == 1 and recent.text_at("items.0.id") == ids[2]

    listed = owner().get("{north}/dispatches")
    expect [0, 1, 2, 3].map(i => listed.json_at("items.{i}.unsafe"))
      == ["false", "true", "true", "false"]
  })
}

test "the lists reach every flagged crew past a full page, each by its own field's log" {
  with_server(() => {
    fields = [set_up_captan(), add_field("Hill"), add_field("Creek")]
    var exposed = List<Text>()
    for i in 0..120 {
      // Only North and Creek are sprayed, and every fourth crew comes once it has worn off.
      date = if i % 4 == 0 { "03-09" } else { "03-02" }
      sent = owner().post("{fields[i % 3]}/dispatches", crew("{date}T08:00", "{date}T17:00"))
      if i % 3 != 1 and i % 4 != 0 { exposed.push(sent.text_at("id")) }
    }

    for i in [0, 2] { _ = log_captan(fields[i], "03-01T06:00", "03-01T08:00") }

    expect exposed.size == 60 and owner().get("/unsafe-dispatches").int_at("items.size") == 50
    for limit in [1, 30, 50, 60] {
      listed = read_list<Listed>("/unsafe-dispatches", limit)
      expect listed.map(one => one.id).sorted() == exposed
    }

    by_field = fields.flat_map(field => read_list<Listed>("{field}/dispatches", limit: 7))
    expect by_field.size == 120
    expect by_field.filter(one => one.unsafe).map(one => one.id).sorted() == exposed
  })
}

data Listed is Json { id: Text, unsafe: Bool }

test "a spray with no label flags every later crew, until its label says which were safe" {
  with_server(() => {
    north = add_field("North")
    for date in ["03-02", "04-02"] {
      _ = owner().post("{north}/dispatches", crew("{date}T08:00", "{date}T17:00"))
    }

    expect log_captan(north, "03-01T06:00", "03-01T08:00").int_at("unsafe_dispatches.size") == 2
    add_ingredient("Captan", "32")
    add_label(captan_label())
    flagged = owner().get("/unsafe-dispatches")
    expect flagged.int_at("items.size") == 1
    expect flagged.text_at("items.0.starts_at") == at("03-02T08:00")
  })
}

test "when a spray and crews race, each crew is either refused or flagged" {
  with_server(() => {
    north = set_up_captan()
    replies = simulate(only: [], () => tasks.map_index(3, i => {
      if i == 1 { return log_captan(north, "03-01T06:00", "03-01T08:00") }
      owner().post("{north}/dispatches", crew("03-02T08:00", "03-02T17:00"))
    }))

    cleared = [0, 2].count(i => replies[i].status() == 201)
    expect cleared + [0, 2].count(i => replies[i].status() == 409) == 2
    expect replies[1].int_at("unsafe_dispatches.size") == cleared
    expect owner().get("/unsafe-dispatches").int_at("items.size") == cleared
  })
}

fn send_crew(field: Str, start: Str, end: Str) -> Text {
  "{field}/dispatches/{owner().post("{field}/dispatches", crew(start, end)).text_at("id")}"
}

test "calling a crew off clears its flag only if it never went in" {
  with_server(() => {
    north = set_up_captan()
    gone = send_crew(north, "03-01T07:00", "03-01T08:00")
    picking = send_crew(north, "03-01T08:00", "03-01T17:00")
    due = send_crew(north, "03-02T08:00", "03-02T17:00")
    expect log_captan(north, "03-01T05:00", "03-01T06:00").int_at("unsafe_dispatches.size") == 3

    expect owner().post("{gone}/call-off", "").status() == 409
    expect owner().post("{picking}/call-off", "").json_at("unsafe") == "true"
    expect owner().post("{due}/call-off", "").json_at("unsafe") == "false"
    expect owner().post("{due}/call-off", "").status() == 409
    expect owner().get("/unsafe-dispatches").int_at("items.size") == 2
  })
}

test "a crew that came out early isn't flagged by a later spray" {
  with_server(() => {
    north = set_up_captan()
    _ = owner().post("{send_crew(north, "03-01T08:00", "03-01T17:00")}/call-off", "")
    wait(4h)
    expect log_captan(north, "03-01T10:00", "03-01T12:00").int_at("unsafe_dispatches.size") == 0
    expect log_captan(north, "03-01T08:30", "03-01T12:00").int_at("unsafe_dispatches.size") == 1
  })
}

test "a repeated dispatch isn't cleared once a spray holds its field" {
  with_server(() => {
    north = set_up_captan()
    phone = with_key("blue")
    body = crew("03-02T08:00", "03-02T17:00")
    first = phone.post("{north}/dispatches", body)
    again = phone.post("{north}/dispatches", body)
    expect again.status() == 201 and again.body == first.body and again.contains("x-already-done")

    _ = log_captan(north, "03-01T06:00", "03-01T08:00")
    held = phone.post("{north}/dispatches", body)
    expect held.status() == 409 and held.contains("x-already-done")
    expect held.text_at("earliest_safe_at") == at("03-04T08:00")
    expect held.text_at("dispatch.id") == first.text_at("id")
    expect held.json_at("dispatch.unsafe") == "true"
    expect owner().get("{north}/dispatches").int_at("items.size") == 1
  })
}

test "a repeated call-off shows the flags of a spray that was logged since" {
  with_server(() => {
    north = set_up_captan()
    path = "{send_crew(north, "03-01T08:00", "03-01T17:00")}/call-off"
    phone = with_key("blue")
    expect phone.post(path, "").json_at("unsafe") == "false"

    _ = log_captan(north, "03-01T05:00", "03-01T06:00")
    again = phone.post(path, "")
    expect again.status() == 200 and again.contains("x-already-done")
    expect again.json_at("unsafe") == "true"
  })
}
