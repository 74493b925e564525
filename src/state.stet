// The stored data, and the rules that every change to it follows.
import server/saved_state { Tx }
import server/store
import ./access
import ./staff { Job }

pub type State {
  pub people: store.Table<Text, Job> = store.Table(),  // the latest roster
}

pub State is store.Tables

pub const database = saved_state.Database<State>.new()

pub State is saved_state.Stored {
  // This runs after every change, whichever route or job made it. If a rule is broken, nothing is
  // saved.
  fn rules(before: State, after: State, edit tx: Tx) {
    State { people } = after

    tx.guard_rule(
      "a reader never changes the roster",
      tx.role >= access.submitter or people.all_changes(before.people, (_, was, job) => was == job),
    )
  }
}
