// The stored data, and the rules that every change to it follows.
import server/saved_state { Tx }
import server/store
import ./access
import ./group { Group }
import ./staff { Job }

pub type State {
  pub people: store.Table<Text, Job> = store.Table(),  // the latest roster
  pub groups: store.Table<Text, Group, store.InMemory, GroupIndexes> = store.Table(),
}

pub State is store.Tables

pub const database = saved_state.Database<State>.new()

pub data GroupIndexes { expiry: store.Due }

GroupIndexes is store.Indexes<Text, Group> {
  fn add_keys(edit self, _name: Text, group: Group) { @expiry.add(group.next_expiry()) }
}

pub State is saved_state.Stored {
  // This runs after every change, whichever route or job made it. If a rule is broken, nothing is
  // saved.
  fn rules(before: State, after: State, edit tx: Tx) {
    State { people, groups } = after

    tx.guard_rule(
      "a reader never changes the roster",
      tx.role >= access.submitter or people.all_changes(before.people, (_, was, job) => was == job),
    )

    same_policies =
      groups.all_changes(before.groups, (_, was, group) => was?.policy == group?.policy)
    tx.guard_rule(
      "only an administrator changes a policy",
      tx.role >= access.admin or same_policies,
    )
  }
}
