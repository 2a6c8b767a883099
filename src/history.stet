// Saves events, and reads them back. Nothing that's measured from them is stored, so it doesn't
// matter in what order they're posted.
import time
import server/store
import ./event { Event, Kind }
import ./service_day { ServiceDay }
import ./state { EventKey, EventRow, State }

// The most events that a route keeps for one date. The limit on each bus stops a faulty one from
// using up the route's, which in turn bounds the work of a report.
pub data Quota { per_bus: Int = 5000, per_route: Int = 50_000 }

pub type OverQuota = bus_quota | route_quota

// Returns whether the event is new. If two copies disagree, the bus was full.
pub fn record(edit state: State, route_id: Str, event: Event, quota: Quota = Quota {}) -> Bool {
  // An event that's accepted is stored, and no other event changes.
  spec own_key = key_of(route_id, event)
  spec was = (old state).events.row(own_key)
  claim if succeeds {
    state.events.row(own_key)?.full == (event.full or was?.full == true) and result == (was is none)
  }

  claim every other: EventKey {
    other == own_key or state.events.row(other) == (old state).events.row(other)
  }

  // A repeat is always accepted, and uses up no quota.
  claim if was is not none {
    succeeds and identical(state.event_counts, old state.event_counts)
  }

  key = (route_id, event.stop, event.at, event.bus, event.kind.name)
  if state.events.has(key) {
    if event.full { state.events.put(key, EventRow { full: true }) }
    return false
  }

  date = time.date(Moment.from_seconds(event.at))
  from_bus = state.event_counts.get((route_id, date, event.bus)) else 0
  on_route = state.event_counts.all().under((route_id, date)).values().sum()
  if from_bus >= quota.per_bus { fail OverQuota.bus_quota }
  if on_route >= quota.per_route { fail OverQuota.route_quota }

  state.event_counts.put((route_id, date, event.bus), from_bus + 1)
  state.events.insert(key, EventRow { full: event.full })
  true
}

spec fn key_of(route_id: Str, event: Event) -> EventKey {
  (route_id, event.stop, event.at, event.bus, event.kind.name)
}

pub fn events_at(state: State, route_id: Str, stop: Str, day: ServiceDay) -> List<Event> {
  rows_at(state, route_id, stop, day).map(row => event_of(stop, row))
}

// The day's first departure with room from the stop. It reads no further than that.
pub fn first_pickup(state: State, route_id: Str, stop: Str, day: ServiceDay) -> Event? {
  for row in rows_at(state, route_id, stop, day) {
    event = event_of(stop, row)
    if event.kind is :departure and not event.full { return event }
  }

  none
}

// In order of time, including those in the very second that the day opens or closes.
fn rows_at(
  state: State,
  route_id: Str,
  stop: Str,
  day: ServiceDay,
) -> store.Iter<EventKey, EventRow, store.OnDisk> {
  state.events.all().from((route_id, stop, day.span.start)).through((route_id, stop, day.span.end))
}

fn event_of(stop: Str, row: store.IterRow<EventKey, EventRow>) -> Event {
  (_, _, at, bus, kind_name) = row.key()
  kind = Kind.from_name(kind_name) else panic("a key has the name of a kind")
  Event { bus, stop, kind, at, full: row.value().full }
}

pub fn events_on(state: State, route_id: Str, day: ServiceDay) -> List<Event> {
  day.plan.stops.flat_map(stop => events_at(state, route_id, stop, day))
}

// Whether any bus left a stop, full or not. A departure in the second that the next date opens
// only shows that buses ran on that day.
pub fn has_departures(state: State, route_id: Str, day: ServiceDay) -> Bool {
  for stop in day.plan.stops {
    for row in rows_at(state, route_id, stop, day) {
      // This may scan a whole day of arrivals, and it's slower if `event_of` builds each one.
      (_, _, at, _, kind_name) = row.key()
      is_next_days = day.ends_as_next_date_opens and at == day.span.end
      if kind_name == Kind.departure.name and not is_next_days { return true }
    }
  }

  false
}
