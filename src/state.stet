// The stored data.
import error
import server/saved_state
import server/store
import ./route { Route }

// A bus that may post events. Only the hash of its key is kept.
pub data BusKey { hash: Text }

pub data BusIndexes { hash: store.Index<Text> }

BusIndexes is store.Indexes<Text, BusKey> {
  fn add_keys(edit self, _bus: Text, key: BusKey) { @hash.add_unique(key.hash) }
}

pub type State {
  pub routes: store.Table<Text, Route> = store.Table(),
  pub buses: store.Table<Text, BusKey, store.InMemory, BusIndexes> = store.Table(),
}

pub State is store.Tables

pub State is saved_state.Stored {
  fn rules(_before: State, _after: State, edit _tx: saved_state.Tx) {}

  // A key may be revoked while a request that signed in with it is still running.
  fn check_caller(self, user: saved_state.AppUser, _now: Moment) {
    hash = user.key_hash else return
    if @buses.find(it => it.hash, hash) is none { fail error.new(401, code: "key_revoked") }
  }
}

pub const database = saved_state.Database<State>.new()
