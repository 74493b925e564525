// The stored data, and the rules that every change to it follows.
import server/saved_state { Tx }
import server/store
import ./access
import ./group { Group }
import ./membership { Exception }
import ./staff { Job }

pub type State {
  pub people: store.Table<Text, Job> = store.Table(),  // the latest roster
  pub groups: store.Table<Text, Group, store.InMemory, GroupIndexes> = store.Table(),
  // By group and person.
  pub exceptions: store.Table<(Text, Text), Exception, store.InMemory, ExceptionIndexes> =
    store.Table(),
}

pub State is store.Tables

pub const database = saved_state.Database<State>.new()

pub data GroupIndexes { expiry: store.Due }

GroupIndexes is store.Indexes<Text, Group> {
  fn add_keys(edit self, _name: Text, group: Group) { @expiry.add(group.next_expiry()) }
}

pub data ExceptionIndexes { expiry: store.Due }

ExceptionIndexes is store.Indexes<(Text, Text), Exception> {
  fn add_keys(edit self, _key: (Text, Text), exception: Exception) { @expiry.add(exception.until) }
}

pub fn State.has_exception(self, group: Str, person: Str, now: Moment) -> Bool {
  @exceptions.get((group, person)) is some(exception) and exception.is_live(now)
}

pub State is saved_state.Stored {
  // This runs after every change, whichever route or job made it. If a rule is broken, nothing is
  // saved.
  fn rules(before: State, after: State, edit tx: Tx) {
    State { people, groups, exceptions } = after

    tx.guard_rule(
      "a reader never changes the roster",
      tx.role >= access.submitter or people.all_changes(before.people, (_, was, job) => was == job),
    )

    same_policies =
      groups.all_changes(before.groups, (_, was, group) => was?.policy == group?.policy)
    tx.guard_rule(
      "only an administrator changes a policy",
      tx.role >= access.admin or same_policies,
    )

    tx.guard_rule(
      "only an administrator lets a removal past a hold or a threshold",
      tx.role >= access.admin or groups.all_changes(before.groups, (_, was, group) => {
        needs_no_confirmation(was else return true, group else return false, tx.now)
      }),
    )

    only_expired = exceptions.all_changes(before.exceptions, (_, was, exception) => {
      was == exception or (was is some(ended) and ended.until <= tx.now and exception is none)
    })

    tx.guard_rule(
      "only an administrator changes an exception before it expires",
      tx.role >= access.admin or only_expired,
    )
  }
}

// This judges a change by its outcome alone, so it also covers routes that are added later.
fn needs_no_confirmation(before: Group, after: Group, now: Moment) -> Bool {
  var removed = 0
  for person, was in before.standings {
    if after.standings.has(person) or not was.is_live(now) { continue }
    if was.hold() is not none { return false }
    removed += 1
  }

  removed * 100 <= before.policy.max_removal_percent * before.standings.size
}
