// The stored data, and the rules that every change to it follows.
import error
import time
import server/saved_state
import server/store
import ./route { Route }

// A bus that may post events. Only the hash of its key is kept.
pub data BusKey { hash: Text }

pub data BusIndexes { hash: store.Index<Text> }

BusIndexes is store.Indexes<Text, BusKey> {
  fn add_keys(edit self, _bus: Text, key: BusKey) { @hash.add_unique(key.hash) }
}

// The route, stop, second, bus and kind. An event that's posted again has the same key.
pub type EventKey = (Text, Text, Int, Text, Text)
pub data EventRow { full: Bool }

pub type State {
  pub routes: store.Table<Text, Route> = store.Table(),
  pub buses: store.Table<Text, BusKey, store.InMemory, BusIndexes> = store.Table(),
  pub events: store.Table<EventKey, EventRow, store.OnDisk> = store.Table(),

  // For the quotas: how many events there are for each route, date in UTC and bus.
  pub event_counts: store.Table<(Text, time.Date, Text), Int, store.OnDisk> = store.Table(),
}

pub State is store.Tables

pub State is saved_state.Stored {
  fn rules(before: State, after: State, edit tx: saved_state.Tx) {
    events_stand = after.events.all_changes(before.events, (_, old_row, new_row) => {
      was = old_row else return true
      new_row is some(row) and (row.full or not was.full)
    })

    kept_events =
      tx.keeps_rule("an event is never removed, and a full bus never gains room", events_stand)
    proved require kept_events
  }

  // A key may be revoked while a request that signed in with it is still running.
  fn check_caller(self, user: saved_state.AppUser, _now: Moment) {
    hash = user.key_hash else return
    if @buses.find(it => it.hash, hash) is none { fail error.new(401, code: "key_revoked") }
  }
}

pub const database = saved_state.Database<State>.new()
