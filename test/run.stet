// Runs the built server on real sockets and files, with the largest labels and mixes that it takes.
import exec
import json { Json }
import web
import ./largest { Crew, Saved, Usage, long_name }

const sprays = 200
const crews = 100

data Receipt is Json { spray: Saved, unsafe_dispatches: List<Saved> }
data Page is Json { items: List<Saved>, next: Text? }
data Clearance is Json { cleared: Bool, earliest_safe_at: Moment? }

// These crews have so many flags that each page ends well short of its limit.
fn list_unsafe(api: web.Client) -> List<Saved> {
  var listed = List<Saved>(), from = ""
  loop {
    page = api.get_json<Page>("/unsafe-dispatches?from={from}")
    listed.extend(page.items)
    from = page.next else return listed
  }
}

fn main() {
  var server = largest.start()
  api = largest.client()
  largest.enter_labels(api)
  field = api.post_json<Saved>("/fields", `{"name":"North"}`).id

  at = Moment.from_seconds(1_590_000_000)  // in May 2020
  sent = List.filled_by(crews, i => {
    crew = Crew { crew: long_name("crew", i), starts_at: at + i * 1h, ends_at: at + (i + 1) * 1h }
    api.post_json<Saved>("/fields/{field}/dispatches", json.encode(crew))
  })

  spray = largest.spray(at)
  for _ in 0..sprays {
    receipt = api.post_json<Receipt>("/fields/{field}/sprays", spray)
    if receipt.unsafe_dispatches.size != crews { panic("a crew wasn't flagged") }
  }

  // The sprays are really on the disk.
  _ = exec.stop(server, :kill, 0s)
  server = largest.start()
  usage = api.get_json<Usage>("/fields/{field}/usage?season=2020")
  if usage != largest.usage_after(sprays) { panic("a spray is lost") }

  clearance = api.get_json<Clearance>("/fields/{field}/clearance?at={at}")
  if clearance != Clearance { cleared: false, earliest_safe_at: at + 87_600h } {
    panic("the field isn't held")
  }

  if list_unsafe(api) != sent.reversed() { panic("the farm's list missed a crew") }
  if exec.stop(server, :term, 10s) is not :exited(0) { panic("the server didn't stop cleanly") }
}
