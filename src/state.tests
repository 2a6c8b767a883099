import json
import ./api/campus { blue_loop }
import ./route { Id, Plan }

type Edit =
  | add_event
  | mark_full
  | put_route
  | remove_blu
  | issue_key
  | revoke_key
  | put_outage
  | remove_outage
  | remove_blu_outage

// Whether the rules let this caller make the edits in one change. Events and keys are b1's. The
// edits are to "blue", which has an event, unless they name "blu", which has none.
fn is_allowed(edits: [Edit], caller: Str, role: Int) -> Bool {
  key: EventKey = ("blue", "gym", 0, "b1", "departure")
  var before = State {}
  before.events.put(key, EventRow { full: false })
  before.buses.put("b1", BusKey { hash: "old" })
  outage = Frozen.of(Outage { start: 0, end: none, stops: none, reason: "roadworks" })
  for route_id in ["blu", "blue"] {
    before.routes.put(route_id, json.decode<Route>(blue_loop.replace("Blue", "Old")))
    before.outages.put((route_id, "old"), outage)
  }

  var after = copy before, tx = saved_state.fake_tx(caller, Moment.epoch(), role)
  for change in edits {
    match change {
      :add_event => after.events.put(("blue", "gym", 1, "b1", "arrival"), EventRow { full: false })
      :mark_full => after.events.put(key, EventRow { full: true })
      :put_route => after.routes.put("blue", json.decode<Route>(blue_loop))
      :remove_blu => after.routes.remove("blu")
      :issue_key => after.buses.put("b1", BusKey { hash: "new" })
      :revoke_key => after.buses.remove("b1")
      :put_outage => after.outages.put(("blue", "new"), outage)
      :remove_outage => after.outages.remove(("blue", "old"))
      :remove_blu_outage => after.outages.remove(("blu", "old"))
    }
  }

  saved_state.run_rules(before, after, edit tx)
  tx.broken_rule is none
}

test "the store takes events only from their own bus, and all else only from dispatchers" {
  change = each(Edit.all)
  is_event = change is :add_event | :mark_full
  expect is_allowed([change], "bus:b1", bus_role) == is_event
  expect is_allowed([change], each("dana", "bus:b1"), dispatcher_role) == not is_event
  expect not is_allowed([change], each("bus:b2", "bus:b10", "b1", ""), bus_role)
}

test "the store refuses a change to outages that also changes a route" {
  change = each(Edit.put_outage, Edit.remove_outage)
  expect not is_allowed([change, :put_route], "dana", dispatcher_role)
}

test "the store lets a route's own outages be removed with it, and nothing else change" {
  change = each(Edit.all)
  expect is_allowed([:remove_blu, change], "dana", dispatcher_role)
    == (change is :remove_blu | :remove_blu_outage)
}

test "the store refuses to remove a route that has an event" {
  var before = State {}
  before.routes.put("blue", json.decode<Route>(blue_loop))
  before.events.put(("blue", "gym", 0, "b1", "departure"), EventRow { full: false })
  var after = copy before, tx = saved_state.fake_tx("dana", Moment.epoch(), dispatcher_role)
  after.routes.remove("blue")
  saved_state.run_rules(before, after, edit tx)
  expect tx.broken_rule is not none
}

// Each name begins with the one before, so their keys are next to each other in the store.
const names: List<Id> = ["a", "a1", "a10"]

type Few = Int where 0 <= it <= 2
type Nudge = Int where -1 <= it <= 1

// A route with a plan for each of `stops`, on one day after another from the `first` of 2027.
data Draft { first: Few, in_honolulu: Bool, stops: List<Few> } where 1 <= stops.size <= 3

// An event within a second of midnight.
data Stored { route: Few, stop: Few, day: Few, in_honolulu: Bool, nudge: Nudge }

fn midnight(day: Int, in_honolulu: Bool) -> Int {
  1_798_761_600 + 86_400 * day + if in_honolulu { 36_000 } else { 0 }
}

fn Stored.at(self) -> Int { midnight(@day, @in_honolulu) + @nudge }

fn Draft.route(self) -> Route {
  var plans = List<Plan>()
  for later, stop in @stops {
    starts = time.date(Moment.from_seconds(midnight(@first + later, false)))
    plans.push(Plan { starts, stops: ["union", names[stop]], hours: [] })
  }

  Route { name: "Blue", time_zone: if @in_honolulu { "Pacific/Honolulu" } else { "UTC" }, plans }
}

fn Draft.takes(self, event: Stored) -> Bool {
  @stops.has(event.stop) and event.at() >= midnight(@first, @in_honolulu)
}

test "the store refuses just the puts after which a route wouldn't take an event that it did" (
  was: Draft,
  draft: Draft,
  events: List<Stored>,
) {
  var before = State {}
  before.routes.put("a1", was.route())
  for event in events {
    key: EventKey = (names[event.route], names[event.stop], event.at(), "b1", "arrival")
    before.events.put(key, EventRow { full: false })
  }

  var after = copy before, tx = saved_state.fake_tx("dana", Moment.epoch(), dispatcher_role)
  after.routes.put("a1", draft.route())
  saved_state.run_rules(before, after, edit tx)
  expect (tx.broken_rule is not none)
    == events.any(event => event.route == 1 and was.takes(event) and not draft.takes(event))
}
