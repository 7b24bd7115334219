import json { Json }
import server/scenarios { day, wait }
import ./bodies { at, captan_label, portion, spray }
import ./farm { add_field, add_ingredient, add_label, owner, with_booking, with_server }

with scenarios

test "a sprayed field is held until its label is entered, and then until its intervals pass" {
  with_server(() => {
    (north, hill) = (add_field("North"), add_field("Hill"))
    body = spray("03-01T06:00", "03-01T08:00", [portion("captan 80 wdg", "2.5", "lb")])
    id = owner().post("{north}/sprays", body).text_at("spray.id")
    expect owner().get("{hill}/clearance").json_at("cleared") == "true"

    unknown = owner().get("{north}/clearance?at=2030-01-01T00:00:00Z")
    expect unknown.json_at("cleared") == "false" and unknown.json_at("earliest_safe_at") == "null"
    expect unknown.text_at("holds.0.cause") == "label_missing"

    add_ingredient("Captan", "32")
    add_label(captan_label())
    held = owner().get("{north}/clearance")
    expect held.text_at("earliest_safe_at") == at("03-04T08:00")
    expect held.text_at("holds.0.spray") == id and held.text_at("holds.0.cause") == "reentry"
    expect held.json_at("holds.0.booking") == "null"
    expect held.text_at("holds.0.until") == at("03-02T08:00")
    expect held.text_at("holds.1.cause") == "preharvest"

    wait(3 * day)
    expect owner().get("{north}/clearance").json_at("cleared") == "true"
  })
}

test "a field that doesn't exist isn't called safe" {
  with_server(() => {
    expect owner().get("/fields/nowhere/clearance").status() == 404
  })
}

test "a query with another name or an empty time is refused, and not answered for another visit" {
  with_booking((north, _) => {
    path = "{north}/clearance"
    (five, seven, three) = (at("05-01T05:00"), at("05-01T07:00"), at("05-01T15:00"))
    mistakes: List<(Text, Text)> = [
      ("starts_at={seven}", "starts_at"),
      ("at={five}&ends_at={three}", "ends_at"),
      ("At={seven}", "At"),
      ("at=", "at"),
      ("at", "at"),
      ("at={five}&until=", "until"),
    ]

    for (query, name) in mistakes {
      refused = owner().get("{path}?{query}")
      expect refused.status() == 400 and refused.text_at("field") == name
    }

    expect owner().get(path).json_at("cleared") == "true"
    expect owner().get("{path}?at={five}").json_at("cleared") == "true"
    held = owner().get("{path}?at={five}&until={three}")
    expect held.json_at("cleared") == "false"
    expect held.text_at("earliest_safe_at") == at("05-04T08:00")
  })
}

test "clearance ignores a body, and names no field for a query value that has no name" {
  with_booking((north, _) => {
    body = json.object().put("at", at("05-01T07:00")).finish()
    expect owner().call("GET", "{north}/clearance", body).json_at("cleared") == "true"

    refused = owner().get("{north}/clearance?={at("05-01T07:00")}")
    expect refused.status() == 400 and not refused.body.contains(`"field"`)
  })
}

test "other routes still ignore a query's unknown names and empty values" {
  with_server(() => {
    north = add_field("North")
    expect owner().get("{north}/usage?season=&year=2026").int_at("season") == 2027
    expect owner().get("/unsafe-dispatches?ends_after=&from=&since=1").status() == 200
  })
}

// What a caller might send for a name, and the name that it decodes to.
table QueryName | sent: Str | meant: Str {
  at            | "at"      | "at"
  until         | "until"   | "until"
  escaped_at    | "%61t"    | "at"
  capital       | "Until"   | "Until"
  longer        | "at_"     | "at_"
  spaced        | "at+"     | "at "
  indexed       | "at[]"    | "at[]"
  paging        | "limit"   | "limit"
  nameless      | ""        | ""
}

// 05:00 is before the booking, 07:00 is during it, and 15:00 is after it.
table QueryValue | sent: Str               | hour: Int? {
  five           | "=2027-05-01T05:00:00Z" | 5
  seven          | "=2027-05-01T07:00:00Z" | 7
  three          | "=2027-05-01T15:00:00Z" | 15
  empty          | "="                     | none
  blank          | "=+"                    | none
  junk           | "=tomorrow"             | none
}

type Query = List<(QueryName, QueryValue)> where it.size <= 3

// A value that's sent with no name is refused with no `field`.
data BadQuery is Json { field: Text = "" }

test "clearance answers for the visit that was asked about, or says what it couldn't read" (
  query: Query,
) {
  with_booking((north, _) => {
    sent = query.map(((name, value)) => "{name.sent}{value.sent}").join("&")
    reply = owner().get("{north}/clearance?{sent}")

    var hours = Map<Text, Int>(), unread = List<Text>()
    for (name, value) in query {
      if value.hour is some(hour)
          and ["at", "until"].has(name.meant)
          and not hours.has(name.meant) {
        hours[name.meant] = hour
      } else {
        unread.push(name.meant)
      }
    }

    // Left out, `at` is now, which is before the day's first hour.
    start = hours.get("at") else -1
    end = hours.get("until") else (start + 1)
    if end <= start { unread.push("until") }

    if unread.is_empty() {
      expect reply.json_at("cleared") == "{end <= 6}"
    } else {
      expect reply.status() == 400 and unread.has(json.decode<BadQuery>(reply.body).field)
    }
  })
}
