// The proofs begin where the rows have been read. This covers the SQL before that and the JSON
// after it, by taking generated steps on both the real server and a plain post office. A day here
// is counted from the start of March 2027.
//
// `PlainOffice` is the model, and the helpers in `office` call the real server.
import json
import keys
import time { Date }
import server/scenarios { TestClient, move_clock }
import ./model { Fate, Form, Place, Whose }
import ./office {
  Coast, add_household, add_resident, add_sailing, created, ids_of, postmaster, settle_coast,
  with_server,
}

with scenarios
with Keys, keys.KeyChecks = office.fake_keys()

type Few = Int where 0 <= it <= 2
type EarlyDay = Int where 1 <= it <= 5
data Span { first: EarlyDay, last: EarlyDay }
type Route = outer | inner | far

// A `Few` that picks a record counts round those that there are.
type Step =
  | file(form: Form, starts_in: Few, lasts: Few?, season: Span?)
  | withdraw(Few)
  | add_item(Whose)
  | add_sailing(route: Route, leaves_in: Few)
  | cancel(Few)
  | doubt(boat: Few, is_doubtful: Bool)
  | depart(boat: Few, left_behind: Few, is_careless: Bool)
  | report(boat: Few, days_ago: Few, shift: Few, is_careless: Bool)
  | take_back
  | next_day

type Steps = List<Step> where it.size <= 12

// ## The plain post office

data Filed { id: Int, form: Form, first: Int, last: Int?, season: Span? }
data Item { id: Int, whose: Whose, aboard: Int? = none }
data Boat { id: Int, route: Route, day: Int, is_doubtful: Bool = false }
data Halt { at: Place, days_out: Int, season: Span? = none }
data PlainCall { boat: Int, at: Place, day: Int }

data PlainOffice {
  today: Int = 1,
  orders: List<Filed> = [],
  items: List<Item> = [],
  open_boats: List<Boat> = [],
}

fn Route.halts(self) -> List<Halt> {
  match self {
    :outer => [
      Halt { at: 1, days_out: 0 },
      Halt { at: 2, days_out: 1, season: Span { first: 3, last: 4 } },
      Halt { at: 3, days_out: 2 },
    ]
    :inner => [
      Halt { at: 2, days_out: 0 },
      Halt { at: 1, days_out: 0 },
      Halt { at: 2, days_out: 1 },
    ]
    :far => [
      Halt { at: 2, days_out: 3 },
      Halt { at: 3, days_out: 29 },
      Halt { at: 1, days_out: 30 },
    ]
  }
}

fn covers(season: Span?, day: Int) -> Bool {
  span = season else return true
  if span.first <= span.last {
    span.first <= day <= span.last
  } else {
    not span.last < day < span.first
  }
}

// The Bergs live at the station, and the Hansens at Sund.
fn PlainOffice.fate(self, who: Whose, day: Int) -> Fate {
  in_force = @orders.filter(
    order => order.first <= day <= (order.last else day) and covers(order.season, day)
  )
  model.fate(who, if who is :berg { 3 } else { 1 }, in_force.map(order => order.form))
}

fn Boat.stops(self, leaves: Int) -> List<PlainCall> {
  @route.halts().map(halt => PlainCall { boat: @id, at: halt.at, day: leaves + halt.days_out })
}

fn Boat.calls(self, leaves: Int) -> List<PlainCall> {
  @route.halts()
    .filter(halt => covers(halt.season, leaves + halt.days_out))
    .map(halt => PlainCall { boat: @id, at: halt.at, day: leaves + halt.days_out })
}

fn PlainOffice.boat(self, id: Int) -> Boat {
  @open_boats.first_where(boat => boat.id == id) else panic("an open boat")
}

fn PlainOffice.leaves(self, boat: Int) -> Int { max(@boat(boat).day, @today) }

fn PlainOffice.is_next(self, boat: Int) -> Bool {
  @open_boats.all(other => @leaves(boat) <= @leaves(other.id))
}

fn PlainOffice.calls(self) -> List<PlainCall> {
  @open_boats
    .flat_map(boat => boat.calls(@leaves(boat.id)))
    .filter(call => @open_boats.all(boat => call.day <= @leaves(boat.id) + 30))
}

fn PlainOffice.next_calls(self) -> List<PlainCall> { @calls().filter(call => @is_next(call.boat)) }

fn PlainOffice.call_for(self, item: Item) -> PlainCall? {
  able = @calls().filter(call => @fate(item.whose, call.day) == :at(call.at))
  able
    .filter(
      call => not (@boat(call.boat).is_doubtful
        and able.any(other => @leaves(other.boat) < @leaves(call.boat)))
    )
    .min_by(call => (call.day, @leaves(call.boat), call.boat))
}

fn PlainOffice.load_for(self, call: PlainCall) -> List<Int> {
  @items.filter(item => item.aboard is none and @call_for(item) == call).map(item => item.id)
}

// ## Taking a step in both

const day_zero = Date.of(2027, 2, 28) else panic("a date")

fn march(day: Int) -> Text { "{day_zero.plus_days(day) else panic("a date")}" }

fn Span.text(self) -> Text { "03-0{@first}/03-0{@last}" }

fn add_route(route: Route) {
  stops = route.halts().map(halt => office.stop(halt.at, halt.days_out, halt.season?.text()))
  _ = office.add_route(stops)
}

fn PlainOffice.file(edit self, coast: Coast, form: Form, first: Int, last: Int?, season: Span?) {
  (kind, to): (Str, Int?) = match form.wish {
    :forward(place) => ("forward", place)
    :hold => ("hold", none)
    :stay => ("stay", none)
  }

  order = json.object()
    .put("kind", kind)
    .put("landing_id", form.at)
    .put("to_landing_id", to)
    .put("starts_on", march(first))
    .put("ends_on", last.map(day => march(day)))
    .put("season", season?.text())
    .finish()
  reply = match form.whose {
    :ola => coast.ola.file(order)
    :kari => coast.kari.file(order)
    :hansens => coast.file_for_family(order)
    :berg => postmaster().post("/households/2/orders", order)
  }

  never_acts = last is some(end)
    and List.filled_by(end + 1 - first, n => first + n).all(day => not covers(season, day))
  if to == form.at or never_acts {
    expect reply.status() == 400
  } else {
    @orders.push(Filed { id: created(reply), form, first, last, season })
  }
}

// The crew load by the lists, apart from the first few items of each. A careless crew add an empty
// load for each of the route's stops, as if the boat left on its day and all were in season.
fn PlainOffice.depart(edit self, at: Int, left_behind: Int, is_careless: Bool) {
  boat = @open_boats[at]
  var loads = List<Text>(), aboard = List<Int>()
  for call in @next_calls().filter(call => call.boat == boat.id) {
    listed = @load_for(call)
    ids = listed.last_items(max(listed.size - left_behind, 0))
    aboard.extend(ids)
    loads.push(office.load(call.at, march(call.day), ids))
  }

  empty = if is_careless { boat.stops(boat.day) } else { List<PlainCall>() }
  for call in empty { loads.push(office.load(call.at, march(call.day), [])) }

  reply = office.depart_with(postmaster(), boat.id, loads)
  if boat.day > @today {
    expect reply.text_at("code") == "not_due"
  } else if empty.any(call => not boat.calls(@today).has(call)) {
    expect reply.text_at("code") == "no_such_call"
  } else {
    @record_departure(at, aboard, reply)
  }
}

// The boat took most of the waiting mail, whatever the lists said. A careless report has a load for
// each of the route's stops, even one that's out of season.
fn PlainOffice.report(edit self, at: Int, left: Int, shift: Int, is_careless: Bool) {
  boat = @open_boats[at]
  calls = if is_careless { boat.stops(left) } else { boat.calls(left) }
  var loads = List<Text>(), aboard = List<Int>(), misdirected = List<Int>()
  for i, call in calls {
    items = @items.filter(item => item.aboard is none and (item.id + shift) % (calls.size + 1) == i)
    for item in items {
      aboard.push(item.id)
      if @fate(item.whose, call.day) != :at(call.at) { misdirected.push(item.id) }
    }

    loads.push(office.load(call.at, march(call.day), items.map(item => item.id)))
  }

  reply = office.report(postmaster(), boat.id, march(left), loads)
  if left < boat.day {
    expect reply.text_at("code") == "not_due"
  } else if calls != boat.calls(left) {
    expect reply.text_at("code") == "no_such_call"
  } else {
    expect reply.text_at("departed_on") == march(left)
    expect reply.json_at("misdirected") == json.encode(misdirected.sorted())
    @record_departure(at, aboard, reply)
  }
}

fn PlainOffice.record_departure(edit self, at: Int, aboard: [Int], reply: scenarios.Reply) {
  boat = @open_boats[at]
  expect reply.int_at("item_count") == aboard.size
  cargo = json.parse(postmaster().get("/sailings/{boat.id}/cargo").body)
  expect ids_of(cargo.at("items")).sorted() == aboard.sorted()
  @open_boats.remove(at)
  for edit item in @items {
    if aboard.has(item.id) { item.aboard = boat.id }
  }
}

fn PlainOffice.step(edit self, coast: Coast, step: Step) {
  match step {
    :file(form, starts_in, lasts, season) => {
      first = @today + starts_in
      @file(coast, form, first, lasts.map(days => first + days), season)
    }
    :withdraw(pick) => if not @orders.is_empty() {
      order = @orders.remove(pick % @orders.size)
      expect postmaster().delete("/orders/{order.id}").status() == 204
    }
    :add_item(whose) => {
      id = match whose {
        :ola => coast.ola.add_letter()
        :kari => coast.kari.add_letter()
        :hansens => coast.add_family_parcel()
        :berg => created(postmaster().post("/items", office.parcel_to(2)))
      }

      @items.push(Item { id, whose })
    }
    :add_sailing(route, leaves_in) => {
      day = @today + leaves_in
      @open_boats.push(Boat { id: add_sailing(Int(route) + 1, march(day)), route, day })
    }
    :cancel(pick) => if not @open_boats.is_empty() {
      boat = @open_boats.remove(pick % @open_boats.size)
      expect postmaster().delete("/sailings/{boat.id}").status() == 204
    }
    :doubt(pick, is_doubtful) => if not @open_boats.is_empty() {
      edit boat = @open_boats[pick % @open_boats.size]
      reply = if is_doubtful {
        office.mark_doubtful(boat.id)
      } else {
        office.clear_doubtful(boat.id)
      }

      expect reply.status() == 204
      boat.is_doubtful = is_doubtful
    }
    :depart(pick, left_behind, is_careless) => if not @open_boats.is_empty() {
      @depart(pick % @open_boats.size, left_behind, is_careless)
    }
    :report(pick, days_ago, shift, is_careless) => if not @open_boats.is_empty() {
      @report(pick % @open_boats.size, max(@today - days_ago, 1), shift, is_careless)
    }
    :take_back => for edit item in @items {
      boat = item.aboard else continue
      expect postmaster().delete("/sailings/{boat}/cargo/{item.id}").status() == 204
      item.aboard = none
      break
    }
    :next_day => {
      move_clock(scenarios.day)
      @today += 1
    }
  }
}

// ## Comparing them

fn day_of(date: json.Node) -> Int {
  Int(Date.parse(date.text())?.day_number() else panic("a date")) - day_zero.day_number()
}

fn call_of(node: json.Node) -> PlainCall {
  PlainCall {
    boat: node.at("sailing_id").int(),
    at: node.at("landing_id").int(),
    day: day_of(node.at("arrives_on")),
  }
}

fn loads_of(lists: json.Node) -> List<(PlainCall, List<Int>)> {
  lists.items().map(list => (call_of(list), ids_of(list.at("items"))))
}

fn PlainOffice.expect_same_lists(self) {
  loading = json.parse(postmaster().get("/loading-lists").body)
  expect loads_of(loading.at("lists")) == @next_calls().map(call => (call, @load_for(call)))

  holding = json.parse(postmaster().get("/holding-list").body)
  ashore = @items.filter(
    item => item.aboard is none and not @next_calls().any(call => @call_for(item) == call)
  )
  expect ids_of(holding.at("items")) == ashore.map(item => item.id)
  for i, line in holding.at("items").items() {
    told: Fate = match line.at("reason").text() {
      "on_hold" => :held
      "forwarding_loop" => :looping
      else => :at(line.at("landing_id").int())
    }

    expect told == @fate(ashore[i].whose, day_of(line.at("on")))
    planned = line.at("planned")
    if @call_for(ashore[i]) is some(call) {
      expect call_of(planned) == call and day_of(planned.at("leaves_on")) == @leaves(call.boat)
    } else {
      expect planned.at("sailing_id").opt_int() is none
    }
  }

  both = json.parse(postmaster().get("/lists").body)
  expect both.at("leaves_on").opt_text() == loading.at("leaves_on").opt_text()
  expect both.at("lists").json() == loading.at("lists").json()
  expect both.at("holding").json() == holding.at("items").json()
}

fn PlainOffice.expect_same_plans(self) {
  for boat in @open_boats {
    plan = json.parse(postmaster().get("/sailings/{boat.id}/plan").body)
    expect day_of(plan.at("leaves_on")) == @leaves(boat.id)
    expect plan.at("provisional").bool() == not @is_next(boat.id)
    expect loads_of(plan.at("lists"))
      == @calls().filter(call => call.boat == boat.id).map(call => (call, @load_for(call)))
  }
}

// Whoever asks is shown the waiting mail for `shown`, as the office has planned it.
fn PlainOffice.expect_same_mail(self, reader: TestClient, household: Int, shown: [Whose]) {
  holding = json.parse(postmaster().get("/holding-list").body)
  reply = json.parse(reader.get("/households/{household}/mail").body)
  waiting = @items.filter(item => item.aboard is none and shown.has(item.whose))
  expect ids_of(reply.at("items")) == waiting.map(item => item.id)
  for i, line in reply.at("items").items() {
    (planned, reason) = (line.at("planned"), line.at("reason").opt_text())
    if @call_for(waiting[i]) is some(call) {
      expect call_of(planned) == call and day_of(planned.at("leaves_on")) == @leaves(call.boat)
      expect reason is none
      boat = @boat(call.boat)
      expect line.at("uncertain").opt_bool() == some(boat.is_doubtful or boat.day < @today)
    } else {
      held = holding.at("items").items().first_where(held => held.at("id").int() == waiting[i].id)
        else panic("it isn't held")
      expect reason == held.at("reason").text() and planned.at("sailing_id").opt_int() is none
      expect not line.json().contains(`"uncertain"`)
    }
  }
}

// It begins with an item for everybody, and a boat on each of the two short routes.
fn play(steps: [Step]) {
  with_server(() => {
    coast = settle_coast()
    nils = add_resident("Nils", add_household("Berg", coast.station))
    var plain = PlainOffice {}
    for whose in Whose.all { plain.step(coast, :add_item(whose)) }
    for route in Route.all { add_route(route) }
    for route in [Route.outer, Route.inner] {
      plain.step(coast, :add_sailing(route, leaves_in: Int(route)))
    }

    for step in steps {
      plain.step(coast, step)
      plain.expect_same_lists()
      plain.expect_same_plans()
      plain.expect_same_mail(coast.ola.client, 1, [:ola, :hansens])
      plain.expect_same_mail(postmaster(), 1, [:ola, :kari, :hansens])
      plain.expect_same_mail(nils.client, 2, [:berg])
    }
  })
}

test "the server's lists agree with a plain post office" (steps: Steps) {
  set_time_limit(5m)
  play(steps)
}

test "they agree through a week with every kind of step" {
  play([
    :file(Form { whose: :hansens, at: 1, wish: :forward(2) }, 0, none, Span { first: 2, last: 4 }),
    :file(Form { whose: :ola, at: 1, wish: :stay }, 0, 2, none),
    :file(Form { whose: :kari, at: 1, wish: :hold }, 0, 1, none),
    :file(Form { whose: :berg, at: 3, wish: :forward(1) }, 1, none, none),
    :file(Form { whose: :berg, at: 1, wish: :forward(3) }, 1, 2, none),
    :depart(0, 0, true),  // The island is out of season.
    :depart(1, 0, false),
    :next_day,
    :depart(1, 1, true),
    :withdraw(0),
    :take_back,
    :add_sailing(:inner, 2),
    :next_day,
    :depart(0, 0, false),
    :add_item(:ola),
    :next_day,
    :next_day,
    :cancel(0),
  ])
}

test "they agree about boats that are reported days after they sailed" {
  shift = each(0..3)
  play([
    :file(Form { whose: :hansens, at: 1, wish: :forward(2) }, 1, 1, none),
    :file(Form { whose: :ola, at: 1, wish: :hold }, 0, 1, none),
    :file(Form { whose: :berg, at: 3, wish: :forward(1) }, 0, 2, none),
    :report(1, 0, shift, false),  // It isn't due.
    :next_day,
    :next_day,
    :report(0, 2, shift, true),  // The island was out of season.
    :next_day,
    :report(0, 2, shift, false),
    :take_back,
    :report(0, 2, shift, false),
  ])
}

test "they agree about doubtful boats, and calls at the end of the 30 days" {
  play([
    :file(Form { whose: :kari, at: 1, wish: :forward(2) }, 0, none, none),
    :add_sailing(:far, 0),
    :add_sailing(:far, 2),
    :doubt(1, true),
    :cancel(0),
    :add_sailing(:outer, 2),
    :doubt(0, false),
    :doubt(1, true),
    :depart(1, 0, false),
    :next_day,
    :next_day,
    :depart(0, 0, false),
  ])
}
