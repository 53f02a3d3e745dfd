// The saved data, and the changes that can be made to it.
import server/saved_state
import server/store
import ./tuning { Limit }

pub type State { pub limit: Limit? = none }

pub State is store.Tables

pub State is saved_state.Stored {
  fn rules(_before: State, _after: State, edit _tx: saved_state.Tx) {}
}

pub const database = saved_state.Database<State>.new()
