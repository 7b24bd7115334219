// Logs sprays through the built server, on fields that have a long history of the largest mixes.
// That history is put straight into the store, since sending it would take many minutes.
import exec
import json { Json }
import tasks
import web
import server/rules
import server/saved_state
import /src/applications { Period, Portion }
import /src/state { database, Spray }
import ./largest { Crew, Saved, Use, most }

const at = Moment.from_seconds(1_590_000_000)  // in May 2020
const year = 8_766h

// The aged field has been sprayed for 50 years. The flooded one has more than a request can hold.
const seasons = 50
const sprays_a_season = 100
const flood = 30_000
const at_once = 4

data Receipt is Json { spray: Saved, unsafe_dispatches: List<Saved>?, usage: largest.Usage? }
data Page is Json { items: List<Saved>, next: Text? }
data Clearance is Json { cleared: Bool }

fn add_history(field: Str, count: Int, ends_at: Moment) {
  mix = List.filled_by(most, i => {
    name = largest.long_name("product", i)
    Portion { product: copy name, name, rate: 100_000, unit: :gal }
  })

  period = Period { starts_at: ends_at, ends_at }
  database.change(rules.no_caller(), (state, tx) => {
    if not state.fields.has(field) { panic("the field wasn't added") }
    for _ in 0..count {
      spray = Spray { period, mix, logged_by: "owner", logged_at: tx.now }
      state.sprays.insert((field, tx.new_id()), spray)
    }
  })
}

fn fill_store(aged: Str, flooded: Str) {
  with saved_state.Store = database.open() {
    database.upkeep().run(() => {
      for ago in 0..seasons { add_history(aged, sprays_a_season, at - ago * year) }
      for _ in 0..flood / 1_000 { add_history(flooded, 1_000, at) }
    })
  }
}

fn check_newest(api: web.Client, field: Str, receipts: [Receipt]) {
  newest = api.get_json<Page>("/fields/{field}/sprays?limit={receipts.size}").items
  if not receipts.all(receipt => newest.has(receipt.spray)) { panic("a spray is lost") }
}

fn void_all(api: web.Client, field: Str) {
  var from = ""
  loop {
    page = api.get_json<Page>("/fields/{field}/sprays?limit=200&from={from}")
    _ = tasks.map(page.items, spray => {
      api.post_json<Saved>("/fields/{field}/sprays/{spray.id}/void", `{"reason":"a flood"}`)
    })

    from = page.next else return
  }
}

fn main() {
  var server = largest.start()
  api = largest.client()
  largest.enter_labels(api)
  aged = api.post_json<Saved>("/fields", `{"name":"Aged"}`).id
  flooded = api.post_json<Saved>("/fields", `{"name":"Flooded"}`).id
  tomorrow = Crew { crew: "Red", starts_at: Clock.now() + 24h, ends_at: Clock.now() + 32h }
  due = api.post_json<Saved>("/fields/{flooded}/dispatches", json.encode(tomorrow))
  _ = exec.stop(server, :term, 10s)
  fill_store(aged, flooded)
  server = largest.start()

  // The history has worn off by then, but a spray that's logged 100 days later won't have.
  later = at + 10 * year + 24h
  crew = Crew { crew: "Blue", starts_at: later, ends_at: later + 8h }
  sent = api.post_json<Saved>("/fields/{aged}/dispatches", json.encode(crew))

  spray = largest.spray(at + 100 * 24h)
  old = api.post_json<Receipt>("/fields/{aged}/sprays", spray)
  if old.unsafe_dispatches != [sent] { panic("the crew wasn't flagged") }
  if old.usage != largest.usage_after(sprays_a_season + 1) { panic("the usage is wrong") }

  plan = largest.booking(Clock.now() + 20 * year)
  booked = api.post_json<largest.Booked>("/fields/{aged}/bookings", plan).booking
  next_season = largest.move_to(Clock.now() + 21 * year)
  _ = api.post_json<Saved>("/fields/{aged}/bookings/{booked.id}/move", next_season)

  // The crew's flags can't be worked out, but it's called off all the same.
  call_off: Url = "/fields/{flooded}/dispatches/{due.id}/call-off"
  statuses =
    List.filled_by(2, _ => api.send(call_off, web.Request { method: "POST" }).status() else 0)
  if statuses != [500, 409] { panic("the crew wasn't called off") }

  receipts =
    tasks.map_index(at_once, _ => api.post_json<Receipt>("/fields/{flooded}/sprays", spray))
  for receipt in receipts {
    if receipt.unsafe_dispatches != [] { panic("the flags were given up with the usage") }
    if receipt.usage is not none { panic("this no longer tests a receipt that can't be made") }
  }

  _ = exec.stop(server, :kill, 0s)
  server = largest.start()
  check_newest(api, aged, [old])
  check_newest(api, flooded, receipts)

  void_all(api, flooded)
  if not api.get_json<Clearance>("/fields/{flooded}/clearance").cleared { panic("it's still held") }
  _ = api.post_json<Saved>("/fields/{flooded}/dispatches", json.encode(crew))
  flagged = api.get_json<Page>("/unsafe-dispatches").items
  if flagged != [sent] { panic("the crew isn't on the farm's list") }

  if exec.stop(server, :term, 10s) is not :exited(0) { panic("the server didn't stop cleanly") }
}
