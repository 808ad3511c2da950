// The saved data.
import server/saved_state
import server/store
import ./assertion { Key, Revision }

pub type State {
  // The latest revision under each id that an agency has used. A retraction is kept for good,
  // since there's no telling how long an assertion may be delayed.
  pub revisions: store.Table<Key, Revision> = store.Table(),
}

pub State is store.Tables

pub const database = saved_state.Database<State>.new()

pub State is saved_state.Stored {
  // This runs after every change, and nothing is saved if a rule is broken.
  fn rules(before: State, after: State, edit tx: saved_state.Tx) {
    retractions_hold = after.revisions.all_changes(before.revisions, (_, was, now) => {
      earlier = was else return true
      later = now else return false
      later.version > earlier.version
        or (later.version == earlier.version and later.assertion is none)
    })

    kept_retractions = tx.keeps_rule("only a higher version undoes a retraction", retractions_hold)
    proved require kept_retractions
  }
}
