// The saved data.
import server/saved_state
import server/store
import ./assertion { Key, Revision }

pub type State {
  // The latest revision under each id that an agency has used.
  pub revisions: store.Table<Key, Revision> = store.Table(),
}

pub State is store.Tables

pub const database = saved_state.Database<State>.new()

pub State is saved_state.Stored {
  fn rules(_before: State, _after: State, edit _tx: saved_state.Tx) {}
}
