// The stored data.
import server/saved_state
import server/store
import ./route { Route }

pub type State { pub routes: store.Table<Text, Route> = store.Table() }

pub State is store.Tables

pub State is saved_state.Stored {
  fn rules(_before: State, _after: State, edit _tx: saved_state.Tx) {}
}

pub const database = saved_state.Database<State>.new()
