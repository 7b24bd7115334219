// Runs generated days on a farm through the real server, and compares each answer with a plain
// model. The model counts in whole hours and pounds, and calls none of the server's code. This
// covers what the proofs leave out: the routes, the JSON, the names and the pages.
import json { Json }
import random
import time
import server/scenarios { Reply, power_loss, start, wait }
import ./bodies { portion }
import ./farm {
  add_field, add_ingredient, add_label, correct_label, owner, post_plan, read_list, restart,
  void_spray, with_key, with_settings,
}

type Chemical = captan | sulfur

table Product | unit: Str {
  dust        | "lb"
  duo         | "gal"
  brimstone   | "gal"
}

// The figures that a manager may enter for a product. `captan` and `sulfur` are pounds in each
// unit. A label that has the wrong unit makes its product uncountable.
table Label      | product: Product | unit: Str | reentry: Int | days: Int | captan: Int | sulfur: Int {
  dust           | :dust            | "lb"      | 30           | 1         | 1           | 0
  sulfur_dust    | :dust            | "lb"      | 60           | 0         | 0           | 1
  wet_dust       | :dust            | "gal"     | 30           | 1         | 1           | 0
  duo            | :duo             | "gal"     | 12           | 2         | 2           | 3
  instant_duo    | :duo             | "gal"     | 0            | 0         | 3           | 1
  brimstone      | :brimstone       | "gal"     | 4            | 0         | 0           | 4
  slow_brimstone | :brimstone       | "gal"     | 4            | 3         | 0           | 2
}

const first_limit = 12
const page_size = 2

type Plot = Int where 0 <= it <= 1
type Small = Int where 1 <= it <= 4
type Hour = Int where -20 <= it <= 50
type Limit = Int where 0 <= it <= 24

// A plan, a booking or a move may be put a year further, which is in another season. Or just its
// end may.
table Reach      | start: Int | end: Int {
  this_year      | 0          | 0
  next_year      | 8_784      | 8_784
  into_next_year | 0          | 8_784
}

data Tank { first: Product, second: Product?, rate: Small }

// `void`, `call_off` and `repeat` count back from the latest spray, crew or write, and `cancel`,
// `move` and `finish` from the latest booking. `finish` logs a spray that names it, on either
// field.
type Step =
  | log(Plot, Tank, Hour, Small)
  | plan(Plot, Tank, Hour, Reach)
  | book(Plot, Tank, Hour, Small, Reach)
  | cancel(Small)
  | move(Small, Hour, Small, Reach)
  | finish(Small, Plot, Tank)
  | send(Plot, Hour, Small)
  | void(Small)
  | call_off(Small)
  | repeat(Small)
  | enter(Label)
  | set_limit(Chemical, Limit)
  | pass(Small)
  | lose_power
  | restart(time.Month?)

type Steps = List<Step> where it.size <= 25

// The parts of the server's replies that the model knows.
data Hold is Json { spray: Text?, booking: Text?, product: Text, cause: Text, until: Moment? }
data Refusal is Json { earliest_safe_at: Moment?, holds: List<Hold> }
data CrewSeen is Json { id: Text, unsafe: Bool, flags: List<Hold> }
data SpraySeen is Json { id: Text, voided: json.RawJson? }
data Times { starts_at: Moment, ends_at: Moment }
data MoveSeen { from: Times }
data BookingSeen is Json { id: Text, status: Text, spray: Text?, moves: List<MoveSeen> }

data Use {
  name: Text,
  used_lb_per_acre: F64,
  booked_lb_per_acre: F64,
  left_lb_per_acre: F64,
  over_limit: Bool,
}

data Uncounted { spray: Text?, booking: Text?, product: Text }

data Usage is Json {
  season: Int,
  first_month: Int,
  ingredients: List<Use>,
  uncounted: List<Uncounted>,
}

data Receipt is Json {
  spray: SpraySeen,
  booking_closed: Bool,
  unsafe_dispatches: List<CrewSeen>,
  usage: Usage,
}

data Verdict is Json {
  approved: Bool,
  error: Text?,
  season: Int,
  first_month: Int,
  dispatches_at_risk: List<CrewSeen>,
}

// A logged spray has an `id`, a booked one a `booking`, and a plan neither.
data Sprayed {
  id: Text?,
  booking: Text? = none,
  plot: Plot,
  tank: Tank,
  start: Int,
  end: Int,
  is_void: Bool = false,
}

data Booked { planned: Sprayed, seen: BookingSeen }

data Sent {
  id: Text,
  plot: Plot,
  start: Int,
  end: Int,
  asked_end: Int,
  is_called_off: Bool = false,
}

// A write whose reply tells of safety. `did` has the position of its spray, booking or crew.
type Deed = logged(Int) | booked(Int) | moved(Int) | sent(Int) | called_off(Int)
data Write { key: Text, path: Text, body: Text, hour: Int, did: Deed }

type Model {
  paths: List<Text>,
  now: Int = 0,
  first_month: time.Month = 3,  // the last one that a start was given
  labels: List<Label> = [],     // all that were entered, in order
  limits: List<Int> = [first_limit, first_limit],
  sprays: List<Sprayed> = [],
  bookings: List<Booked> = [],
  crews: List<Sent> = [],
  writes: List<Write> = [],  // those that were saved
}

// Hours count from 09:00 on the first day of a season that starts in March.
fn moment(hour: Int) -> Moment {
  (time.parse("2027-03-01T09:00:00Z") else panic("that's a time")) + hour * 1h
}

fn Tank.products(self) -> List<Product> {
  if @second is some(second) { [@first, second] } else { [@first] }
}

fn Label.pounds_of(self, chemical: Chemical) -> Int {
  if chemical is :captan { @captan } else { @sulfur }
}

fn Model.label(self, product: Product) -> Label? {
  @labels.filter(label => label.product == product).last()
}

fn Model.sprays_on(self, plot: Plot) -> List<Sprayed> {
  @sprays.filter(one => one.plot == plot and not one.is_void)
}

fn Model.open(self) -> List<Sprayed> {
  @bookings.filter(one => one.seen.status == "open").map(one => one.planned)
}

fn Model.open_on(self, plot: Plot) -> List<Sprayed> { @open().filter(one => one.plot == plot) }
fn Model.all_on(self, plot: Plot) -> List<Sprayed> { @sprays_on(plot) + @open_on(plot) }

// Returns what's still to wear off from these sprays at this hour.
fn Model.holds(self, sprays: [Sprayed], hour: Int) -> List<Hold> {
  var found = List<Hold>()
  for one in sprays {
    for product in one.tank.products() {
      unknown = Hold {
        spray: one.id,
        booking: one.booking,
        product: product.name,
        cause: "label_missing",
        until: none,
      }

      // The server's clock is just past the hour.
      if one.booking is not none and one.end <= @now {
        found.push(Hold { ..unknown, cause: "not_logged" })
        continue
      }

      label = @label(product) else {
        found.push(unknown)
        continue
      }

      for (cause, length) in [("reentry", label.reentry), ("preharvest", label.days * 24)] {
        until = one.end + length
        if hour < until { found.push(Hold { ..unknown, cause, until: moment(until) }) }
      }
    }
  }

  found
}

fn Model.holds_on(self, plot: Plot, from: Int, to: Int) -> List<Hold> {
  @holds(@sprays_on(plot) + @open_on(plot).filter(one => one.start < to), from)
}

// Tries each hour in turn, until the visit is cleared or meets a hold that never ends.
fn Model.refusal(self, plot: Plot, from: Int, to: Int) -> Refusal {
  holds = @holds_on(plot, from, to)
  var delay = 0
  loop {
    found = @holds_on(plot, from + delay, to + delay)
    if found.is_empty() {
      return Refusal { earliest_safe_at: moment(from + delay), holds }
    }

    if found.any(hold => hold.until is none) { return Refusal { earliest_safe_at: none, holds } }
    delay += 1
  }
}

// A spray flags a crew with whatever held the field in the first hour that they shared.
fn Model.seen(self, sent: Sent, sprays: [Sprayed]) -> CrewSeen {
  flags = sprays.flat_map(one => {
    for hour in sent.start..sent.end {
      if one.plot == sent.plot and one.start <= hour { return @holds([one], hour) }
    }

    []
  })

  CrewSeen { id: sent.id, unsafe: not flags.is_empty(), flags }
}

fn Model.exposed_by(self, sprays: [Sprayed]) -> List<CrewSeen> {
  @crews.map(sent => @seen(sent, sprays)).filter(crew => crew.unsafe)
}

// Every hour of a run is in 2027 or 2028.
fn Model.season_at(self, hour: Int) -> Int {
  for year in [2028, 2027] {
    turn = time.Date.of(year, @first_month, 1) else panic("that's a date")
    if moment(hour) >= turn.start_of_day() { return year }
  }

  2026
}

fn Model.season_on(self, plot: Plot, season: Int) -> List<Sprayed> {
  @all_on(plot).filter(one => @season_at(one.end) == season)
}

fn Model.total(self, sprays: [Sprayed], chemical: Chemical) -> Int {
  sprays.sum(one => one.tank.products().sum(product => {
    label = @label(product) else return 0
    if label.unit == product.unit { label.pounds_of(chemical) * one.tank.rate } else { 0 }
  }))
}

fn Model.usage(self, season: Int, sprays: [Sprayed]) -> Usage {
  ingredients = Chemical.all.filter(chemical => @total(sprays, chemical) > 0).map(chemical => {
    used = @total(sprays.filter(one => one.booking is none), chemical)
    booked = @total(sprays.filter(one => one.booking is not none), chemical)
    limit = @limits[Int(chemical)]
    Use {
      name: chemical.name,
      used_lb_per_acre: F64(used),
      booked_lb_per_acre: F64(booked),
      left_lb_per_acre: F64(max(limit - used - booked, 0)),
      over_limit: used > limit,
    }
  })

  uncounted = sprays.flat_map(one => {
    unsuited = one.tank.products().filter(product => @label(product)?.unit != product.unit)
    unsuited.map(product => Uncounted {
      spray: one.id,
      booking: one.booking,
      product: product.name,
    })
  })

  Usage { season, first_month: @first_month, ingredients, uncounted }
}

// The rest takes each step on the server too, and compares.

fn Sprayed.body(self, named: Text? = none) -> Text {
  mix = @tank.products().map(product => portion(product.name, "{@tank.rate}", product.unit))
  times = "\"starts_at\":\"{moment(@start)}\",\"ends_at\":\"{moment(@end)}\""
  booking = named.map(id => ",\"booking\":\"{id}\"") else ""
  "\{{times}{booking},\"products\":[{mix.join(",")}]}"
}

fn Write.post(self) -> Reply { with_key(@key).post(@path, @body) }

fn Model.write(edit self, path: Str, body: Str, did: Deed) -> Reply {
  write = Write { key: "write-{@writes.size}", path, body, hour: @now, did }
  reply = write.post()
  if reply.status() < 300 { @writes.push(write) }
  reply
}

fn Model.compare_receipt(self, reply: Reply, logged: Sprayed) {
  expect reply.status() == 201
  receipt = json.decode<Receipt>(reply.body)
  expect receipt.spray.id == logged.id
  expect receipt.booking_closed == @bookings.any(one => one.seen.spray == logged.id)
  expect receipt.unsafe_dispatches == if logged.is_void { [] } else { @exposed_by([logged]) }
  season = @season_at(logged.end)
  expect receipt.usage == @usage(season, @season_on(logged.plot, season))
}

fn Model.log(edit self, take sprayed: Sprayed, named: Text? = none) {
  reply = @write("{@paths[sprayed.plot]}/sprays", sprayed.body(named), :logged(@sprays.size))
  logged = Sprayed { ..sprayed, id: reply.text_at("spray.id") }
  @sprays.push(logged)
  for edit one in @bookings {
    is_named = one.seen.id == named and one.planned.plot == logged.plot
    has_product = one.planned.tank.products().any(product => logged.tank.products().has(product))
    hours_early = one.planned.start - logged.end
    if is_named and one.seen.status == "open" and has_product and hours_early <= 24 {
      one.seen = BookingSeen { ..one.seen, status: "done", spray: logged.id }
    }
  }

  @compare_receipt(reply, logged)
}

fn Model.verdict(self, planned: Sprayed) -> Verdict {
  season = @season_at(planned.end)
  sprays = @season_on(planned.plot, season) + [planned]
  is_over = Chemical.all.any(chemical => {
    @total([planned], chemical) > 0 and @total(sprays, chemical) > @limits[Int(chemical)]
  })

  error: Text? = if not @usage(season, sprays).uncounted.is_empty() {
    "cannot_count"
  } else if is_over {
    "over_limit"
  } else {
    none
  }

  Verdict {
    approved: error is none,
    error,
    season,
    first_month: @first_month,
    dispatches_at_risk: @exposed_by([planned]),
  }
}

// Whether a plan, a booking or a move has to be refused for its times, which this then checks.
fn Model.refuses_times(self, reply: Reply, from: Int, to: Int) -> Bool {
  if to > @now and @season_at(from) == @season_at(to) { return false }
  expect reply.status() == 400 and reply.text_at("field") == "ends_at"
  true
}

fn Model.plan(self, planned: Sprayed) {
  reply = post_plan(@paths[planned.plot], planned.body())
  if @refuses_times(reply, planned.start, planned.end) { return }

  verdict = @verdict(planned)
  expect reply.status() == if verdict.approved { 200 } else { 409 }
  expect json.decode<Verdict>(reply.body) == verdict
}

fn Model.book(edit self, planned: Sprayed) {
  reply = @write("{@paths[planned.plot]}/bookings", planned.body(), :booked(@bookings.size))
  if @refuses_times(reply, planned.start, planned.end) { return }

  var verdict = @verdict(planned)
  if verdict.approved and not verdict.dispatches_at_risk.is_empty() {
    verdict = Verdict { ..verdict, approved: false, error: "crew_at_risk" }
  }

  expect reply.status() == if verdict.approved { 201 } else { 409 }
  expect json.decode<Verdict>(reply.body) == verdict
  if verdict.approved {
    seen = BookingSeen { id: reply.text_at("booking.id"), status: "open", spray: none, moves: [] }
    @bookings.push(Booked { planned: Sprayed { ..planned, booking: seen.id }, seen })
  }
}

fn Model.cancel(edit self, back: Int) {
  if @bookings.is_empty() { return }
  edit one = @bookings[(-back).floor_mod(@bookings.size)]
  path = "{@paths[one.planned.plot]}/bookings/{one.seen.id}/cancel"
  is_open = one.seen.status == "open"
  expect owner().post(path, `{"reason":"rain"}`).status() == if is_open { 200 } else { 409 }
  if is_open { one.seen.status = "cancelled" }
}

fn Model.move(edit self, back: Int, from: Int, to: Int) {
  if @bookings.is_empty() { return }
  at = (-back).floor_mod(@bookings.size)
  Booked { planned, seen } = copy @bookings[at]
  body = json.object().put("starts_at", moment(from)).put("ends_at", moment(to))
  path = "{@paths[planned.plot]}/bookings/{seen.id}/move"
  reply = @write(path, body.put("reason", "rain").finish(), :moved(at))
  if seen.status != "open" {
    expect reply.status() == 409 and reply.text_at("error") == "not_open"
    return
  }

  if @refuses_times(reply, from, to) { return }

  verdict = @verdict(Sprayed { ..planned, booking: none, start: from, end: to })
  var error: Text? = if verdict.season == @season_at(planned.end) { none } else { verdict.error }
  has_new_times = (from, to) != (planned.start, planned.end)
  if error is none and has_new_times and not verdict.dispatches_at_risk.is_empty() {
    error = "crew_at_risk"
  }

  if error is not none {
    expect reply.status() == 409
    expect json.decode<Verdict>(reply.body) == Verdict { ..verdict, approved: false, error }
    return
  }

  earlier = Times { starts_at: moment(planned.start), ends_at: moment(planned.end) }
  @bookings[at].planned = Sprayed { ..planned, start: from, end: to }
  @bookings[at].seen.moves.push(MoveSeen { from: earlier })
  expect reply.status() == 200 and json.decode<BookingSeen>(reply.body) == @bookings[at].seen
}

fn Model.send(edit self, plot: Plot, from: Int, to: Int) {
  crew = json.object().put("crew", "Blue").put("starts_at", moment(from)).put("ends_at", moment(to))
  reply = @write("{@paths[plot]}/dispatches", crew.finish(), :sent(@crews.size))
  refusal = @refusal(plot, from, to)
  if refusal.holds.is_empty() {
    expect reply.status() == 201 and reply.json_at("unsafe") == "false"
    @crews.push(Sent { id: reply.text_at("id"), plot, start: from, end: to, asked_end: to })
  } else {
    expect reply.status() == 409 and json.decode<Refusal>(reply.body) == refusal
  }
}

fn Model.void(edit self, back: Int) {
  if @sprays.is_empty() { return }
  edit one = @sprays[(-back).floor_mod(@sprays.size)]
  reply = void_spray(@paths[one.plot], one.id else panic("it was logged"))
  expect reply.status() == if one.is_void { 409 } else { 200 }
  one.is_void = true
  for edit booked in @bookings {
    if booked.seen.spray == one.id {
      booked.seen = BookingSeen { ..booked.seen, status: "open", spray: none }
    }
  }
}

fn Model.call_off(edit self, back: Int) {
  if @crews.is_empty() { return }
  at = (-back).floor_mod(@crews.size)
  sent = @crews[at]
  reply = @write("{@paths[sent.plot]}/dispatches/{sent.id}/call-off", "", :called_off(at))
  if sent.is_called_off or sent.end <= @now {
    expect reply.status() == 409
    return
  }

  // The server's clock is just past the hour, so a crew that's in has been there for some of it.
  @crews[at] = Sent { ..sent, end: max(sent.start, @now + 1), is_called_off: true }
  expect json.decode<CrewSeen>(reply.body) == @seen(@crews[at], @all_on(sent.plot))
}

// A repeat saves nothing, and tells of things as they stand and not as they first did.
fn Model.repeat(self, back: Int) {
  recent = @writes.filter(write => @now - write.hour < 24)  // A key lasts for a day.
  if recent.is_empty() { return }
  write = recent[(-back).floor_mod(recent.size)]
  reply = write.post()
  expect reply.contains("x-already-done")
  match write.did {
    :logged(at) => @compare_receipt(reply, @sprays[at])
    :booked(at) => {
      Booked { planned, seen } = @bookings[at]
      expect reply.status() == 201 and json.decode<BookingSeen>(reply.json_at("booking")) == seen
      expect json.decode<Verdict>(reply.body).dispatches_at_risk
        == if seen.status == "open" { @exposed_by([planned]) } else { [] }
    }
    :moved(at) => {
      expect reply.status() == 200 and json.decode<BookingSeen>(reply.body) == @bookings[at].seen
    }
    :sent(at) => {
      sent = @crews[at]
      (seen, refusal) =
        (@seen(sent, @all_on(sent.plot)), @refusal(sent.plot, sent.start, sent.asked_end))
      if refusal.holds.is_empty() {
        expect reply.status() == 201 and json.decode<CrewSeen>(reply.body) == seen
      } else {
        expect reply.status() == 409 and json.decode<Refusal>(reply.body) == refusal
        expect json.decode<CrewSeen>(reply.json_at("dispatch")) == seen
      }
    }
    :called_off(at) => {
      expect reply.status() == 200
      expect json.decode<CrewSeen>(reply.body) == @seen(@crews[at], @all_on(@crews[at].plot))
    }
  }
}

// Names are typed in capitals here, and in small letters everywhere else.
fn Model.enter(edit self, label: Label) {
  (unit, scale) = if label.unit == "lb" { ("percent", 100) } else { ("lb_per_gal", 1) }
  actives = Chemical.all.reversed()
    .filter(chemical => label.pounds_of(chemical) > 0)
    .map(chemical => {
      name = chemical.name.upper_ascii()
      "\{\"name\":\"{name}\",\"concentration\":{label.pounds_of(chemical) * scale}}"
    })

  body = """
    \{"name":"{label.product.name.upper_ascii()}","concentration_unit":"{unit}",
    "reentry_hours":{label.reentry},"preharvest_days":{label.days},
    "ingredients":[{actives.join(",")}]}
    """
  if @label(label.product) is none { add_label(body) } else { correct_label(body) }
  @labels.push(label)
}

fn Model.run(edit self, step: Step) {
  match step {
    :log(plot, tank, ago, length) => {
      end = @now - ago.abs()
      @log(Sprayed { id: none, plot, tank, start: end - length, end })
    }
    :plan(plot, tank, ahead, reach) => {
      (start, end) = (@now + ahead + reach.start, @now + ahead.abs() + 1 + reach.end)
      @plan(Sprayed { id: none, plot, tank, start, end })
    }
    :book(plot, tank, ahead, length, reach) => {
      (start, end) = (@now + ahead + reach.start, @now + ahead + length + reach.end)
      @book(Sprayed { id: none, plot, tank, start, end })
    }
    :cancel(back) => @cancel(back)
    :move(back, ahead, length, reach) =>
      @move(back, @now + ahead + reach.start, @now + ahead + length + reach.end)
    :finish(back, plot, tank) => {
      named = @bookings.get(@bookings.size - back)?.seen.id
      @log(Sprayed { id: none, plot, tank, start: @now - 1, end: @now }, named)
    }
    :send(plot, ahead, length) => @send(plot, @now + ahead, @now + ahead + 3 * length)
    :void(back) => @void(back)
    :call_off(back) => @call_off(back)
    :repeat(back) => @repeat(back)
    :enter(label) => @enter(label)
    :set_limit(chemical, limit) => {
      body = "\{\"limit_lb_per_acre\":{limit}}"
      expect owner().put("/ingredients/{chemical.name}/limit", body).status() == 200
      @limits[Int(chemical)] = limit
    }
    :pass(length) => {
      wait(length * 6h)
      @now += length * 6
    }
    :lose_power => {
      power_loss()
      start([])
    }
    :restart(given) => {
      restart(given)
      if given is some(month) { @first_month = month }
    }
  }

  expect read_list<CrewSeen>("/unsafe-dispatches", page_size).sorted_by(crew => crew.id[..])
    == @exposed_by(@sprays.filter(one => not one.is_void) + @open())
  expect read_list<BookingSeen>("/open-bookings", page_size).map(one => some(one.id))
    == @open().sorted_by(one => one.start).map(one => one.booking)
}

fn Model.compare_field(self, plot: Plot) {
  path = @paths[plot]
  sprays = read_list<SpraySeen>("{path}/sprays", page_size).reversed()
  expect sprays.map(one => (some(one.id), one.voided is not none))
    == @sprays.filter(one => one.plot == plot).map(one => (one.id, one.is_void))
  expect read_list<CrewSeen>("{path}/dispatches", page_size).reversed()
    == @crews.filter(sent => sent.plot == plot).map(sent => @seen(sent, @all_on(plot)))
  expect read_list<BookingSeen>("{path}/bookings", page_size).reversed()
    == @bookings.filter(one => one.planned.plot == plot).map(one => one.seen)

  // Sprays start on the hour, so an instant is held by just what holds the hour that it begins.
  for (length, until) in [(1, ""), (9, "&until={moment(@now + 9)}")] {
    clearance = owner().get("{path}/clearance?at={moment(@now)}{until}")
    refusal = @refusal(plot, @now, @now + length)
    expect json.decode<Refusal>(clearance.body) == refusal
    expect clearance.json_at("cleared") == "{refusal.holds.is_empty()}"
  }

  for season in [2026, 2027, 2028] {
    expect json.decode<Usage>(owner().get("{path}/usage?season={season}").body)
      == @usage(season, @season_on(plot, season))
  }
}

fn run_farm(labels: [Label], steps: [Step]) {
  with_settings(["SEASON_START_MONTH=3"], () => {
    for chemical in Chemical.all { add_ingredient(chemical.name, "{first_limit}") }

    var model = Model { paths: [add_field("North"), add_field("Hill")] }
    for label in labels { model.enter(label) }
    for step in steps { model.run(step) }
    for plot in [0, 1] { model.compare_field(plot) }
  })
}

with scenarios

test "the server agrees with a plain model" (steps: Steps, knows_brimstone: Bool) {
  set_time_limit(5m)
  run_farm(if knows_brimstone { [:dust, :duo, :brimstone] } else { [:dust, :duo] }, steps)
}

// Generated runs are short, so few of them fill a page or use up a limit.
test "the server agrees with a plain model through a busy week" (seed: u32, books: Bool) {
  set_time_limit(5m)
  var rng = random.new(seed), steps = List<Step>()
  for _ in 0..100 {
    (plot, small, hour) = (rng.below(2), 1 + rng.below(4), rng.below(71) - 20)
    second = Product.all.get(rng.below(6))
    tank = Tank { first: Product.all[rng.below(3)], second, rate: 1 + rng.below(4) }
    reach = Reach.all.get(rng.below(8)) else :this_year
    steps.push(match rng.below(if books { 48 } else { 26 }) {
      0..=2 => :log(plot, tank, hour, small)
      3..=5 => :plan(plot, tank, hour, reach)
      6..=11 => :send(plot, hour, small)
      12 => :void(small)
      13 | 14 => :call_off(small)
      15 | 16 => :enter(Label.all[rng.below(Label.all.size)])
      17 => :set_limit(Chemical.all[rng.below(2)], rng.below(25))
      18..=22 => :repeat(small)
      23 => :restart(time.Month.of(rng.below(18)))  // A third of these have no month.
      26..=33 => :book(plot, tank, hour, small, reach)
      34..=37 => :cancel(small)
      38 | 39 => :finish(small, plot, tank)
      40..=47 =>
        :move(small, hour, 1 + rng.below(4), if rng.below(4) == 0 { :next_year } else { reach })
      else => :pass(small)
    })
  }

  run_farm([:dust, :duo], steps + [:lose_power])
}

// Few sprays in a busy week name an open booking of their own field, so here they all do.
test "the server agrees with a plain model on which bookings are open" (seed: u32) {
  set_time_limit(5m)
  var rng = random.new(seed), steps = List<Step>()
  for _ in 0..40 {
    (small, hour) = (1 + rng.below(2), rng.below(31))
    second = Product.all.get(rng.below(6))
    tank = Tank { first: Product.all[rng.below(3)], second, rate: 1 }
    steps.push(match rng.below(16) {
      0..=2 => :book(0, tank, hour, small, :this_year)
      3..=7 => :finish(small, 0, tank)
      8..=10 => :void(small)
      11 => :move(small, hour, small, :this_year)
      12 => :cancel(small)
      13 => :repeat(small)
      14 => :send(0, hour, small)
      else => :pass(small)
    })
  }

  run_farm([:dust, :instant_duo, :brimstone], steps + [:lose_power])
}
