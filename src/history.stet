// Saves events. Nothing that's worked out from them is stored, so their order of arrival is of no
// importance.
import time
import ./event { Event }
import ./state { EventRow, State }

// The most events that a route keeps for one date. The limit on each bus stops a faulty one from
// using up the route's, which in turn bounds the work of a report.
pub data Quota { per_bus: Int = 5000, per_route: Int = 50_000 }

pub type OverQuota = bus_quota | route_quota

// Returns whether the event is new. If two copies disagree, the bus was full.
pub fn record(edit state: State, route_id: Str, event: Event, quota: Quota = Quota {}) -> Bool {
  key = (route_id, event.stop, event.at, event.bus, event.kind.name)
  if state.events.has(key) {
    if event.full { state.events.put(key, EventRow { full: true }) }
    return false
  }

  date = time.date(Moment.from_seconds(event.at))
  from_bus = state.event_counts.get((route_id, date, event.bus)) else 0
  on_route = state.event_counts.all().under((route_id, date)).values().sum()
  if from_bus >= quota.per_bus { fail OverQuota.bus_quota }
  if on_route >= quota.per_route { fail OverQuota.route_quota }

  state.event_counts.put((route_id, date, event.bus), from_bus + 1)
  state.events.insert(key, EventRow { full: event.full })
  true
}
