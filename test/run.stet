// Runs the built server on real sockets and files, with the largest labels and mixes that it takes.
import exec
import json { Json }
import web
import ./largest { Crew, Saved, Usage, long_name }

const sprays = 200
const crews = 100
const bookings = 100

data Receipt is Json { spray: Saved, unsafe_dispatches: List<Saved> }
data Page is Json { items: List<Saved>, next: Text? }
data Clearance is Json { cleared: Bool, earliest_safe_at: Moment? }

// These items are so large that a page may end well short of its limit.
fn list_all(api: web.Client, list: Str) -> List<Saved> {
  var listed = List<Saved>(), from = ""
  loop {
    page = api.get_json<Page>("/{list}?from={from}")
    listed.extend(page.items)
    from = page.next else return listed
  }
}

fn book_a_field(api: web.Client) {
  field = api.post_json<Saved>("/fields", `{"name":"Hill"}`).id
  last = Clock.now() + 1_000h
  booked = List.filled_by(bookings, i => {
    api.post_json<largest.Booked>(
      "/fields/{field}/bookings",
      largest.booking(last - i * 1h),
    ).booking
  })

  if list_all(api, "open-bookings") != booked.reversed() { panic("the open list missed a booking") }

  clearance = api.get_json<Clearance>("/fields/{field}/clearance?at={last - (bookings - 1) * 1h}")
  if clearance != Clearance { cleared: false, earliest_safe_at: last + 87_600h } {
    panic("the bookings don't hold the field")
  }
}

fn main() {
  var server = largest.start()
  api = largest.client()
  largest.enter_labels(api)
  field = api.post_json<Saved>("/fields", `{"name":"North"}`).id

  at = Moment.from_seconds(1_590_000_000)  // in May 2020
  sent = List.filled_by(crews, i => {
    crew = Crew { crew: long_name("crew", i), starts_at: at + i * 1h, ends_at: at + (i + 1) * 1h }
    api.post_json<Saved>("/fields/{field}/dispatches", json.encode(crew))
  })

  spray = largest.spray(at)
  for _ in 0..sprays {
    receipt = api.post_json<Receipt>("/fields/{field}/sprays", spray)
    if receipt.unsafe_dispatches.size != crews { panic("a crew wasn't flagged") }
  }

  // The sprays are really on the disk.
  _ = exec.stop(server, :kill, 0s)
  server = largest.start()
  usage = api.get_json<Usage>("/fields/{field}/usage?season=2020")
  if usage != largest.usage_after(sprays) { panic("a spray is lost") }

  clearance = api.get_json<Clearance>("/fields/{field}/clearance?at={at}")
  if clearance != Clearance { cleared: false, earliest_safe_at: at + 87_600h } {
    panic("the field isn't held")
  }

  if list_all(api, "unsafe-dispatches") != sent.reversed() {
    panic("the farm's list missed a crew")
  }

  book_a_field(api)
  if exec.stop(server, :term, 10s) is not :exited(0) { panic("the server didn't stop cleanly") }
}
