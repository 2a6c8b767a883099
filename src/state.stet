// The stored data, and the rules that every change to it follows.
import error
import time
import server/saved_state
import server/store
import ./access { bus_prefix, bus_role, dispatcher_role }
import ./outage { Outage }
import ./route { Route }

// A bus that may post events. Only the hash of its key is kept.
pub data BusKey { hash: Text }

pub data BusIndexes { hash: store.Index<Text> }

BusIndexes is store.Indexes<Text, BusKey> {
  fn add_keys(edit self, _bus: Text, key: BusKey) { @hash.add_unique(key.hash) }
}

// The route, stop, second, bus and kind. An event that's posted again has the same key.
pub type EventKey = (Text, Text, Int, Text, Text)
pub data EventRow { full: Bool }

pub type State {
  pub routes: store.Table<Text, Route> = store.Table(),
  pub buses: store.Table<Text, BusKey, store.InMemory, BusIndexes> = store.Table(),
  pub events: store.Table<EventKey, EventRow, store.OnDisk> = store.Table(),

  // For the quotas: how many events there are for each route, date in UTC and bus.
  pub event_counts: store.Table<(Text, time.Date, Text), Int, store.OnDisk> = store.Table(),

  // By route and id. Every report reads all of its route's, so they're shared and not copied.
  pub outages: store.Table<(Text, Text), Frozen<Outage>> = store.Table(),
}

pub State is store.Tables

pub State is saved_state.Stored {
  // A `proved require` has to be here, and not in a helper, to be proved of every handler.
  fn rules(before: State, after: State, edit tx: saved_state.Tx) {
    // Events stay readable. An event is only read through its route, its stop and a plan, so one
    // that loses any of those is as lost as one that's removed.
    events_stand = loses_no_event(before, after)
    kept_events =
      tx.keeps_rule("an event is never removed, and a full bus never gains room", events_stand)
    proved require kept_events

    routes_stand = removes_only_empty_routes(before, after)
    kept_routes = tx.keeps_rule("a route that has events is never removed", routes_stand)
    proved require kept_routes

    // This one is only guarded, since a proof doesn't know that two searches of the disk agree.
    plans_cover = puts_strand_no_event(before, after)
    tx.guard_rule("an event never loses its stop or its first plan", plans_cover)

    // Each caller only changes what's theirs to change.
    only_own_bus = events_are_callers_own(before, after, tx)
    kept_own_bus = tx.keeps_rule("only a bus can post its events", only_own_bus)
    proved require kept_own_bus

    is_dispatcher = tx.role == dispatcher_role
    routes_allowed = is_dispatcher
      or (is_unchanged(before.routes, after.routes) and is_unchanged(before.buses, after.buses))
    kept_dispatchers = tx.keeps_rule("only dispatchers can change routes or keys", routes_allowed)
    proved require kept_dispatchers

    outages_allowed = is_dispatcher or is_unchanged(before.outages, after.outages)
    kept_outages = tx.keeps_rule("only dispatchers can change outages", outages_allowed)
    proved require kept_outages

    // Outages and removals touch nothing else. Reports are worked out on each read, so removing an
    // outage then undoes all that it did, and removing a route changes no answer about another.
    outages_alone = outages_change_alone(before, after)
    kept_apart = tx.keeps_rule("an outage changes no route or event", outages_alone)
    proved require kept_apart

    removed_alone = routes_are_removed_alone(before, after)
    kept_others = tx.keeps_rule("removing a route changes only it and its outages", removed_alone)
    proved require kept_others
  }

  // A key may be revoked while a request that signed in with it is still running.
  fn check_caller(self, user: saved_state.AppUser, _now: Moment) {
    hash = user.key_hash else return
    if @buses.find(it => it.hash, hash) is none { fail error.new(401, code: "key_revoked") }
  }
}

pub fn State.outages_on(self, route_id: Str) -> List<Frozen<Outage>> {
  @outages.all().under(route_id).values()
}

pub const database = saved_state.Database<State>.new()

fn loses_no_event(before: State, after: State) -> Bool {
  after.events.all_changes(before.events, (_, old_row, new_row) => {
    was = old_row else return true
    new_row is some(row) and (row.full or not was.full)
  })
}

fn removes_only_empty_routes(before: State, after: State) -> Bool {
  after.routes.all_changes(before.routes, (route_id, _, new_row) => {
    new_row is not none or after.events.count_under(route_id) == 0
  })
}

fn puts_strand_no_event(before: State, after: State) -> Bool {
  after.routes.all_changes(before.routes, (route_id, old_row, new_row) => {
    not (old_row is some(was) and new_row is some(now) and before.strands_event(route_id, was, now))
  })
}

// Whether putting `route` in place of `was` would leave an event before the first plan, or at a
// stop that no plan has. One that's already in that state doesn't count.
pub fn State.strands_event(self, route_id: Str, was: Route, route: Route) -> Bool {
  (began, begins) = (was.begins().seconds(), route.begins().seconds())
  kept = route.all_stops()
  was.all_stops().any(stop => {
    is_kept = kept.has(stop)
    if is_kept and begins <= began { return false }
    since = @events.all().under((route_id, stop)).from((route_id, stop, began))
    stranded = if is_kept { since.before((route_id, stop, begins)) } else { since }
    not stranded.limit(1).keys().is_empty()
  })
}

// The proof for posting events only goes through if this is inline.
inline fn events_are_callers_own(before: State, after: State, tx: saved_state.Tx) -> Bool {
  after.events.all_changes(before.events, ((_, _, _, bus, _), _, _) => {
    tx.role == bus_role and tx.user_id == "{bus_prefix}{bus}"
  })
}

// Whether a change to outages leaves routes and events as they were. The one exception is that
// outages go with a route that's removed.
fn outages_change_alone(before: State, after: State) -> Bool {
  if is_unchanged(before.outages, after.outages) { return true }
  go_with_route = after.outages.all_changes(before.outages, ((route_id, _), _, new_row) => {
    new_row is none and before.routes.has(route_id) and not after.routes.has(route_id)
  })

  (go_with_route or is_unchanged(before.routes, after.routes))
    and is_unchanged(before.events, after.events)
}

fn routes_are_removed_alone(before: State, after: State) -> Bool {
  after.routes.all_changes(before.routes, (route_id, _, new_row) => {
    new_row is not none or changes_only_route(before, after, route_id)
  })
}

// Whether all else is as it was, but for this route and its outages.
fn changes_only_route(before: State, after: State, route_id: Str) -> Bool {
  after.routes.all_changes(before.routes, (id, _, _) => id == route_id)
    and after.outages.all_changes(before.outages, ((id, _), _, _) => id == route_id)
    and is_unchanged(before.buses, after.buses)
    and is_unchanged(before.events, after.events)
    and is_unchanged(before.event_counts, after.event_counts)
}

fn is_unchanged<K: store.SavedKey, V: Copy + Equal + Owned, In: store.Place<V>, By: store.Indexes<K, V>>(
  before: store.Table<K, V, In, By>,
  after: store.Table<K, V, In, By>,
) -> Bool {
  after.all_changes(before, (_, _, _) => false)
}
