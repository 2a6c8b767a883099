import server/saved_state
import ./route { Plan }
import ./service_day { Span }

fn leaves(bus: Str, at: Int, full: Bool = false) -> Event {
  Event { bus, stop: "gym", kind: :departure, at, full }
}

type Few = Int where 0 <= it <= 2

test "neither order nor repeats change what's stored" (posts: List<(Few, Few, Bool)>) {
  events = posts.map(((bus, at, full)) => leaves("b{bus}", at, full))
  var once = State {}, jumbled = State {}
  for event in events { _ = record(edit once, "blue", event) }
  for event in (events + events).reversed() { _ = record(edit jumbled, "blue", event) }
  expect once.events.all().to_list() == jumbled.events.all().to_list()
  expect jumbled.event_counts.all().values().sum() == once.events.size()
  for (key, row) in once.events.all().to_list() {
    expect row.full == events.has(leaves(key.3, key.2, full: true))
  }
}

test "a quota stops only new events, on its own route and date" {
  quota = Quota { per_bus: 2, per_route: 3 }
  var state = State {}
  for at in 0..2 { expect record(edit state, "blue", leaves("b1", at), quota) }
  expect record(edit state, "blue", leaves("b1", 2), quota) fails :bus_quota
  expect record(edit state, "blue", leaves("b2", 2), quota)
  expect record(edit state, "blue", leaves("b2", 3), quota) fails :route_quota

  expect not record(edit state, "blue", leaves("b1", 1), quota)
  expect record(edit state, "blue", leaves("b1", 86_400), quota)
  expect record(edit state, "red", leaves("b1", 2), quota)
}

// Each name begins with the one before, so their keys are next to each other in the store.
const names: List<Text> = ["a", "a1", "a10"]

type NearTheDay = Int where 9 <= it <= 13
data Posting { route: Few, stop: Few, bus: Few, kind: Kind, at: NearTheDay }

test "a day reads back just its own route's events, at its plan's stops" (
  posts: List<Posting>,
  ends_as_next_date_opens: Bool,
) {
  var state = State {}, expected = Set<Event>()
  for post in posts {
    (bus, stop) = (names[post.bus], names[post.stop])
    event = Event { bus, stop, kind: post.kind, at: post.at, full: post.bus == 0 }
    _ = record(edit state, names[post.route], event)
    if post.route == 1 and post.stop <= 1 and 10 <= post.at <= 12 { expected.add(event) }
  }

  date = time.date(Clock.now())
  plan = Plan { starts: date, stops: ["a1", "a"], hours: [] }
  day = ServiceDay {
    date,
    plan,
    span: Span { start: 10, end: 12 },
    clock_hours: [],
    ends_as_next_date_opens,
  }

  found = events_on(state, "a1", day)
  expect found.size == expected.size and Set.of(found) == expected
  expect has_departures(state, "a1", day) == expected.any(
    event => event.kind is :departure and (event.at < 12 or not ends_as_next_date_opens)
  )

  pickups = found.filter(event => event.stop == "a" and event.kind is :departure and not event.full)
  expect first_pickup(state, "a1", "a", day) == pickups.min_by(event => event.at)
}

test "the store refuses a change that drops an event or gives a full bus room" {
  var before = State {}
  _ = record(edit before, "blue", leaves("b1", 0, full: true))
  key = before.events.all().keys()[0]
  var after = copy before, tx = saved_state.fake_tx("", Moment.epoch())
  if each(true, false) {
    after.events.remove(key)
  } else {
    after.events.put(key, EventRow { full: false })
  }

  saved_state.run_rules(before, after, edit tx)
  expect tx.broken_rule is not none
}
