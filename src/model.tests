// Runs generated days on a farm through the real server, and compares each answer with a plain
// model. The model counts in whole hours and pounds, and calls none of the server's code. This
// covers what the proofs leave out: the routes, the choice of season, and counting each spray once.
import json
import time
import server/scenarios { Reply, wait }
import ./farm { add_field, add_ingredient, owner, portion, with_settings }

// `captan` and `sulfur` are pounds in each unit, and `wait` is the longer interval in hours.
table Product | unit: Str | captan: Int | sulfur: Int | wait: Int {
  dust        | "lb"      | 1           | 0           | 30
  duo         | "gal"     | 2           | 3           | 48
  brimstone   | "gal"     | 0           | 4           | 4
}

const labels = [
  `{"name":"Dust","concentration_unit":"percent","reentry_hours":30,"preharvest_days":1,"ingredients":[{"name":"captan","concentration":100}]}`,
  `{"name":"Duo","concentration_unit":"lb_per_gal","reentry_hours":12,"preharvest_days":2,"ingredients":[{"name":"Sulfur","concentration":3},{"name":"Captan","concentration":2}]}`,
  `{"name":"Brimstone","concentration_unit":"lb_per_gal","reentry_hours":4,"preharvest_days":0,"ingredients":[{"name":"sulfur","concentration":4}]}`,
]

const limit = 12

// Hours count from 09:00 on the first day of a season.
const season_start = -9

type Plot = Int where 0 <= it <= 1
type Small = Int where 1 <= it <= 4
type Hour = Int where -20 <= it <= 50
data Tank { first: Product, second: Product?, rate: Small }

type Step =
  | log(Plot, Tank, Hour, Small)
  | plan(Plot, Tank)
  | send(Plot, Hour, Small)
  | void_latest
  | pass(Small)

type Steps = List<Step> where it.size <= 25

data Sprayed { id: Text, plot: Plot, tank: Tank, start: Int, end: Int }
data Sent { id: Text, plot: Plot, start: Int, end: Int }

fn Tank.products(self) -> List<Product> {
  if @second is some(second) { [@first, second] } else { [@first] }
}

fn Tank.captan(self) -> Int { @products().sum(product => product.captan * @rate) }

fn Tank.sulfur(self) -> Int { @products().sum(product => product.sulfur * @rate) }

fn Sprayed.holds_at(self, hour: Int) -> Bool {
  @tank.products().any(product => hour < @end + product.wait)
}

fn Sprayed.exposes(self, sent: Sent) -> Bool {
  for hour in sent.start..sent.end {
    if @plot == sent.plot and @start <= hour and @holds_at(hour) { return true }
  }

  false
}

fn stamp(hour: Int) -> Text {
  "{(time.parse("2027-03-01T09:00:00Z") else panic("that's a time")) + hour * 1h}"
}

fn body(tank: Tank, start: Int, end: Int) -> Text {
  mix = tank.products().map(product => portion(product.name, "{tank.rate}", product.unit))
  "\{\"starts_at\":\"{stamp(start)}\",\"ends_at\":\"{stamp(end)}\",\"products\":[{mix.join(",")}]}"
}

fn ids_in(reply: Reply, list: Str) -> List<Text> {
  List.filled_by(reply.int_at("{list}.size"), i => reply.text_at("{list}.{i}.id")).sorted()
}

type Model { paths: List<Text>, now: Int = 0, sprays: List<Sprayed> = [], crews: List<Sent> = [] }

fn Model.log(edit self, plot: Plot, tank: Tank, start: Int, end: Int) {
  reply = owner().post("{@paths[plot]}/sprays", body(tank, start, end))
  sprayed = Sprayed { id: reply.text_at("spray.id"), plot, tank, start, end }
  exposed = @crews.filter(sent => sprayed.exposes(sent))
  expect ids_in(reply, "unsafe_dispatches") == exposed.map(sent => sent.id).sorted()
  @sprays.push(sprayed)
}

fn Model.plan(self, plot: Plot, tank: Tank) {
  season = @sprays.filter(one => one.plot == plot and one.end >= season_start)
  fits = (tank.captan() == 0 or season.sum(one => one.tank.captan()) + tank.captan() <= limit)
    and (tank.sulfur() == 0 or season.sum(one => one.tank.sulfur()) + tank.sulfur() <= limit)
  reply = owner().post("{@paths[plot]}/plan-checks", body(tank, @now + 1, @now + 2))
  expect reply.status() == if fits { 200 } else { 409 }
}

fn Model.send(edit self, plot: Plot, start: Int, end: Int) {
  var safe = start
  while @sprays.any(one => one.plot == plot and one.holds_at(safe)) { safe += 1 }

  crew = json.object().put("crew", "Blue").put("starts_at", stamp(start)).put("ends_at", stamp(end))
  reply = owner().post("{@paths[plot]}/dispatches", crew.finish())
  if safe == start {
    @crews.push(Sent { id: reply.text_at("id"), plot, start, end })
  } else {
    expect reply.status() == 409 and reply.text_at("earliest_safe_at") == stamp(safe)
  }
}

fn Model.run(edit self, step: Step) {
  match step {
    :log(plot, tank, ago, length) => @log(plot, tank, @now - ago.abs() - length, @now - ago.abs())
    :plan(plot, tank) => @plan(plot, tank)
    :send(plot, ahead, length) => @send(plot, @now + ahead, @now + ahead + 3 * length)
    :void_latest => if @sprays.pop() is some(one) {
      expect owner().post("{@paths[one.plot]}/sprays/{one.id}/void", `{"reason":"a slip"}`).status()
        == 200
    }
    :pass(length) => {
      wait(length * 6h)
      @now += length * 6
    }
  }
}

test "the server agrees with a plain model" (steps: Steps) with scenarios {
  set_time_limit(5m)
  with_settings(["SEASON_START_MONTH=3"], () => {
    for name in ["Captan", "Sulfur"] { add_ingredient(name, "{limit}") }
    for label in labels { expect owner().post("/products", label).status() == 201 }

    var model = Model { paths: [add_field("North"), add_field("Hill")] }
    for step in steps {
      model.run(step)
      exposed = model.crews.filter(sent => model.sprays.any(one => one.exposes(sent)))
      expect ids_in(owner().get("/unsafe-dispatches"), "items")
        == exposed.map(sent => sent.id).sorted()
    }
  })
}
