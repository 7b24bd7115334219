// Runs the built server on real sockets and files, with the largest labels and mixes that it
// takes. PROGRAM is its path, and URL is the address that it will listen on.
import exec
import json { Json }
import settings
import web

const token = "a-token-for-this-script-only"
const most = 20  // ingredients in a label, and products in a mix
const sprays = 200
const crews = 100

data Ingredient is Json { name: Text, limit_lb_per_acre: Int }
data Active { name: Text, concentration: Int }

data Label is Json {
  name: Text,
  concentration_unit: Text,
  ingredients: List<Active>,
  reentry_hours: Int,
  preharvest_days: Int,
}

data Portion { name: Text, rate_per_acre: Int, unit: Text }
data Spray is Json { starts_at: Moment, ends_at: Moment, products: List<Portion> }
data Crew is Json { crew: Text, starts_at: Moment, ends_at: Moment }

data Saved is Json { id: Text }
data Receipt is Json { spray: Saved, unsafe_dispatches: List<Saved> }
data Clearance is Json { cleared: Bool, earliest_safe_at: Moment? }
data Use { used_lb_per_acre: F64, over_limit: Bool }
data Usage is Json { ingredients: List<Use> }

fn start() -> exec.Child {
  program = settings.program("PROGRAM") else panic("PROGRAM isn't set")
  options = exec.Start {
    output: :pipe,
    overrides: exec.any_environment(),
    env: [exec.Variable { name: "OWNER_TOKEN", value: token }],
  }

  :started(server) = exec.start(program, options) else panic("the server didn't start")
  if Exec.stream(server, :output)?.next() is none { panic("the server didn't start") }
  server
}

fn long_name(kind: Str, number: Int) -> Text { "{kind} {number} ".pad_end(200, 'x') }

fn enter_labels(api: web.Client) {
  actives = List.filled_by(most, i => Active { name: long_name("active", i), concentration: 100 })
  for active in actives {
    ingredient = Ingredient { name: active.name, limit_lb_per_acre: 1_000_000 }
    _ = api.post_json<json.RawJson>("/ingredients", json.encode(ingredient))
  }

  for i in 0..most {
    label = Label {
      name: long_name("product", i),
      concentration_unit: "lb_per_gal",
      ingredients: copy actives,
      reentry_hours: 87_600,
      preharvest_days: 3_650,
    }

    _ = api.post_json<json.RawJson>("/products", json.encode(label))
  }
}

fn main() {
  url = settings.url("URL") else panic("URL isn't set")
  var api = web.Client { site: web.site(url) }, server = start()
  api.auth = web.bearer_from_secret(Text(token), url)
  enter_labels(api)
  field = api.post_json<Saved>("/fields", `{"name":"North"}`).id

  at = Moment.from_seconds(1_590_000_000)  // in May 2020
  for i in 0..crews {
    crew = Crew { crew: long_name("crew", i), starts_at: at + i * 1h, ends_at: at + (i + 1) * 1h }
    _ = api.post_json<Saved>("/fields/{field}/dispatches", json.encode(crew))
  }

  products = List.filled_by(most, i => {
    Portion { name: long_name("product", i), rate_per_acre: 100_000, unit: "gal" }
  })

  spray = json.encode(Spray { starts_at: at, ends_at: at, products })
  for _ in 0..sprays {
    receipt = api.post_json<Receipt>("/fields/{field}/sprays", spray)
    if receipt.unsafe_dispatches.size != crews { panic("a crew wasn't flagged") }
  }

  // The sprays are really on the disk.
  _ = exec.stop(server, :kill, 0s)
  server = start()
  usage = api.get_json<Usage>("/fields/{field}/usage?season=2020")
  expected = Use { used_lb_per_acre: F64(sprays * most * 100_000 * 100), over_limit: true }
  if usage.ingredients != List.filled(most, expected) { panic("a spray is lost") }

  clearance = api.get_json<Clearance>("/fields/{field}/clearance?at={at}")
  if clearance != Clearance { cleared: false, earliest_safe_at: at + 87_600h } {
    panic("the field isn't held")
  }

  _ = api.get_json<json.RawJson>("/unsafe-dispatches")
  if exec.stop(server, :term, 10s) is not :exited(0) { panic("the server didn't stop cleanly") }
}
