// The stored data, and the rules that every change to it follows.
import error
import time
import server/saved_state
import server/store
import ./access { bus_prefix, bus_role, dispatcher_role }
import ./outage { Outage }
import ./route { Route }

// A bus that may post events. Only the hash of its key is kept.
pub data BusKey { hash: Text }

pub data BusIndexes { hash: store.Index<Text> }

BusIndexes is store.Indexes<Text, BusKey> {
  fn add_keys(edit self, _bus: Text, key: BusKey) { @hash.add_unique(key.hash) }
}

// The route, stop, second, bus and kind. An event that's posted again has the same key.
pub type EventKey = (Text, Text, Int, Text, Text)
pub data EventRow { full: Bool }

pub type State {
  pub routes: store.Table<Text, Route> = store.Table(),
  pub buses: store.Table<Text, BusKey, store.InMemory, BusIndexes> = store.Table(),
  pub events: store.Table<EventKey, EventRow, store.OnDisk> = store.Table(),

  // For the quotas: how many events there are for each route, date in UTC and bus.
  pub event_counts: store.Table<(Text, time.Date, Text), Int, store.OnDisk> = store.Table(),

  // By route and id. Every report reads all of its route's, so they're shared and not copied.
  pub outages: store.Table<(Text, Text), Frozen<Outage>> = store.Table(),
}

pub State is store.Tables

pub State is saved_state.Stored {
  fn rules(before: State, after: State, edit tx: saved_state.Tx) {
    events_stand = after.events.all_changes(before.events, (_, old_row, new_row) => {
      was = old_row else return true
      new_row is some(row) and (row.full or not was.full)
    })

    kept_events =
      tx.keeps_rule("an event is never removed, and a full bus never gains room", events_stand)
    proved require kept_events

    only_own_bus = after.events.all_changes(before.events, ((_, _, _, bus, _), _, _) => {
      tx.role == bus_role and tx.user_id == "{bus_prefix}{bus}"
    })

    kept_own_bus = tx.keeps_rule("only a bus can post its events", only_own_bus)
    proved require kept_own_bus

    only_dispatchers = tx.role == dispatcher_role
      or (after.routes.all_changes(before.routes, (_, _, _) => false)
        and after.buses.all_changes(before.buses, (_, _, _) => false))

    kept_dispatchers = tx.keeps_rule("only dispatchers can change routes or keys", only_dispatchers)
    proved require kept_dispatchers

    outages_stand = after.outages.all_changes(before.outages, (_, _, _) => false)
    kept_outages = tx.keeps_rule(
      "only dispatchers can change outages",
      tx.role == dispatcher_role or outages_stand,
    )

    proved require kept_outages

    // Reports are worked out on each read, so with this, removing an outage undoes all that it did.
    // The one exception is that outages go with a route that's removed.
    go_with_route = after.outages.all_changes(before.outages, ((route_id, _), _, new_row) => {
      new_row is none and before.routes.has(route_id) and not after.routes.has(route_id)
    })

    rest_stands = (go_with_route or after.routes.all_changes(before.routes, (_, _, _) => false))
      and after.events.all_changes(before.events, (_, _, _) => false)

    kept_apart = tx.keeps_rule("an outage changes no route or event", outages_stand or rest_stands)
    proved require kept_apart

    // An event whose route is gone can't be read, so it's as lost as one that's removed.
    none_stranded = after.routes.all_changes(before.routes, (route_id, _, new_row) => {
      new_row is not none or after.events.count_under(route_id) == 0
    })

    kept_readable = tx.keeps_rule("a route that has events is never removed", none_stranded)
    proved require kept_readable

    // So is one that's before its route's first plan, or at a stop that no plan has.
    plans_cover = after.routes.all_changes(before.routes, (route_id, old_row, new_row) => {
      not (old_row is some(was)
        and new_row is some(now)
        and before.strands_event(route_id, was, now))
    })

    // It's only guarded, since a proof doesn't know that two searches of the disk agree.
    tx.guard_rule("an event never loses its stop or its first plan", plans_cover)

    removed_alone = after.routes.all_changes(before.routes, (route_id, _, new_row) => {
      new_row is not none or changes_only_route(before, after, route_id)
    })

    kept_others = tx.keeps_rule("removing a route changes only it and its outages", removed_alone)
    proved require kept_others
  }

  // A key may be revoked while a request that signed in with it is still running.
  fn check_caller(self, user: saved_state.AppUser, _now: Moment) {
    hash = user.key_hash else return
    if @buses.find(it => it.hash, hash) is none { fail error.new(401, code: "key_revoked") }
  }
}

// Whether all else is as it was, but for this route and its outages.
fn changes_only_route(before: State, after: State, route_id: Str) -> Bool {
  after.routes.all_changes(before.routes, (id, _, _) => id == route_id)
    and after.outages.all_changes(before.outages, ((id, _), _, _) => id == route_id)
    and after.buses.all_changes(before.buses, (_, _, _) => false)
    and after.events.all_changes(before.events, (_, _, _) => false)
    and after.event_counts.all_changes(before.event_counts, (_, _, _) => false)
}

// Whether putting `route` in place of `was` would leave an event before the first plan, or at a
// stop that no plan has. One that's already in that state doesn't count.
pub fn State.strands_event(self, route_id: Str, was: Route, route: Route) -> Bool {
  (began, begins) = (was.begins().seconds(), route.begins().seconds())
  kept = route.all_stops()
  was.all_stops().any(stop => {
    is_kept = kept.has(stop)
    if is_kept and begins <= began { return false }
    since = @events.all().under((route_id, stop)).from((route_id, stop, began))
    stranded = if is_kept { since.before((route_id, stop, begins)) } else { since }
    not stranded.limit(1).keys().is_empty()
  })
}

pub fn State.outages_on(self, route_id: Str) -> List<Frozen<Outage>> {
  @outages.all().under(route_id).values()
}

pub const database = saved_state.Database<State>.new()
