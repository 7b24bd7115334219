// What the scripts share: the built server, and the largest labels and mixes that it takes. PROGRAM
// is its path, and URL is the address that it will listen on.
import exec
import json { Json }
import settings
import web

const token = "a-token-for-this-script-only"
pub const most = 20  // ingredients in a label, and products in a mix

data Ingredient is Json { name: Text, limit_lb_per_acre: Int }
data Active { name: Text, concentration: Int }

data Label is Json {
  name: Text,
  concentration_unit: Text,
  ingredients: List<Active>,
  reentry_hours: Int,
  preharvest_days: Int,
}

pub data Portion { name: Text, rate_per_acre: Int, unit: Text }
data Spray is Json { starts_at: Moment, ends_at: Moment, products: List<Portion> }
data NewTimes is Json { starts_at: Moment, ends_at: Moment, reason: Text }
pub data Crew { crew: Text, starts_at: Moment, ends_at: Moment }
pub Crew is Json

pub data Saved { id: Text }
pub Saved is Json

pub data Booked { booking: Saved }
pub Booked is Json

pub data Use { used_lb_per_acre: F64, over_limit: Bool }
pub data Usage { ingredients: List<Use> }
pub Usage is Json

// With no `memory`, it may use all of the machine's.
pub fn start(memory: Str? = none) -> exec.Child {
  program = settings.program("PROGRAM") else panic("PROGRAM isn't set")
  var env: List<exec.Variable> = [exec.Variable { name: "OWNER_TOKEN", value: token }]
  if memory is some(limit) {
    env.push(exec.Variable { name: "STET_MEMORY", value: limit })
  }

  options = exec.Start { output: :pipe, overrides: exec.any_environment(), env }
  :started(server) = exec.start(program, options) else panic("the server didn't start")
  if Exec.stream(server, :output)?.next() is none { panic("the server didn't start") }
  server
}

pub fn client() -> web.Client { client_with(token) }

pub fn client_with(bearer: Str) -> web.Client {
  url = settings.url("URL") else panic("URL isn't set")
  web.Client { site: web.site(url), auth: web.bearer_from_secret(Text(bearer), url) }
}

pub fn long_name(kind: Str, number: Int) -> Text { "{kind} {number} ".pad_end(200, 'x') }

pub fn enter_labels(api: web.Client) {
  actives = List.filled_by(most, i => Active { name: long_name("active", i), concentration: 100 })
  for active in actives {
    ingredient = Ingredient { name: active.name, limit_lb_per_acre: 1_000_000 }
    _ = api.post_json<json.RawJson>("/ingredients", json.encode(ingredient))
  }

  for i in 0..most {
    label = Label {
      name: long_name("product", i),
      concentration_unit: "lb_per_gal",
      ingredients: copy actives,
      reentry_hours: 87_600,
      preharvest_days: 3_650,
    }

    _ = api.post_json<json.RawJson>("/products", json.encode(label))
  }
}

pub fn spray(at: Moment, rate_per_acre: Int = 100_000) -> Text {
  products = List.filled_by(most, i => {
    Portion { name: long_name("product", i), rate_per_acre, unit: "gal" }
  })

  json.encode(Spray { starts_at: at, ends_at: at, products })
}

// The mix is as long, but its rates are low enough to be approved.
pub fn booking(at: Moment) -> Text { spray(at, rate_per_acre: 1) }

pub fn move_to(at: Moment) -> Text {
  json.encode(NewTimes { starts_at: at, ends_at: at, reason: "x".repeat(2_000) })
}

// Returns the usage of a season that has had this many of those sprays.
pub fn usage_after(sprays: Int) -> Usage {
  of_each = Use { used_lb_per_acre: F64(sprays * most * 100_000 * 100), over_limit: true }
  Usage { ingredients: List.filled(most, of_each) }
}
