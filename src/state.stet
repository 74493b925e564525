// The stored data, and the rules that every change to it follows.
import server/saved_state { Tx }
import server/store
import ./access
import ./group { Group, Standing }
import ./history { History }
import ./membership { Exception, Support }
import ./policy { Policy }
import ./staff { Job }
import ./standings { Standings }
import ./threshold

pub type State {
  pub people: store.Table<Text, Job> = store.Table(),       // the latest roster
  pub policies: store.Table<Text, Policy> = store.Table(),  // by group
  pub standings: Standings = Standings.new(),
  // By group and person.
  pub exceptions: store.Table<(Text, Text), Exception, store.InMemory, ExceptionIndexes> =
    store.Table(),
  pub history: History = History.new(),
  // These two say what's left for src/upgrade.stet to do.
  pub older_groups: store.Table<Text, Group> = store.Table(),
  pub is_reviewed: Bool = false,
}

pub State is store.Tables { older_groups as "groups" }

pub const database = saved_state.Database<State>.new()

pub data ExceptionIndexes { expiry: store.Due }

ExceptionIndexes is store.Indexes<(Text, Text), Exception> {
  fn add_keys(edit self, _key: (Text, Text), exception: Exception) { @expiry.add(exception.until) }
}

// Reads a whole group, with any handovers that have run out.
pub fn State.group(self, name: Str) -> Group? {
  claim (result is none) == (@policies.row(name) is none)
  claim if result is some(group) { @has_group(name, group) }

  Group { policy: try @policies.get(name), standings: @standings.of_group(name) }
}

pub fn State.has_exception(self, group: Str, person: Str, now: Moment) -> Bool {
  @exceptions.get((group, person)) is some(exception) and exception.is_live(now)
}

// Returns those who have a standing or an exception in a group, even one that has run out, in
// order.
pub fn State.people_in(self, name: Str) -> List<Text> {
  merged(
    @standings.rows.all().under(name).map(row => row.key().1),
    @exceptions.all().under(name).map(row => row.key().1),
  )
}

fn merged(take people: List<Text>, take others: List<Text>) -> List<Text> {
  people += others
  people.sort()
  people.dedup()
  people
}

// What the member list shows for a person. It's empty if they aren't a member, or there's no such
// group.
pub fn State.supports_of(self, name: Str, person: Str, now: Moment) -> List<Support> {
  membership.supports(@standings.get(name, person), @exceptions.get((name, person)), now)
}

// A time at which some of a group's handovers or exceptions run out.
pub data Expiry { at: Moment, group: Text }
pub Expiry is Ordered

// Returns the first that's due and hasn't been cleared.
pub fn State.first_expiry(self, now: Moment) -> Expiry? {
  var due = List<Expiry>()
  for row in @standings.rows.all_by(it => it.expiry.index).through(now).limit(1) {
    at = row.value().ends_at() else panic("a standing that's due is a handover")
    due.push(Expiry { at, group: row.key().0 })
  }

  for row in @exceptions.all_by(it => it.expiry.index).through(now).limit(1) {
    due.push(Expiry { at: row.value().until, group: row.key().0 })
  }

  due.min()
}

// Returns those whose handover or exception this ends, in order.
pub fn State.people_due(self, expiry: Expiry) -> List<Text> {
  Expiry { at, group: name } = expiry
  merged(
    @standings.rows.all_with_key(it => it.expiry.index, at).under(name).map(row => row.key().1),
    @exceptions.all_with_key(it => it.expiry.index, at).under(name).map(row => row.key().1),
  )
}

// Whether this is the group that's saved under that name.
pub spec fn State.has_group(self, name: Text, group: Group) -> Bool {
  @policies.row(name) == group.policy and every person: Text {
    @standings.row((name, person)) == group.standings.get(person)
  }
}

pub spec fn State.live_standing(self, key: (Text, Text), now: Moment) -> Standing? {
  if @standings.row(key) is some(standing) and standing.is_live(now) { standing } else { none }
}

// Whether the group that's saved under this name agrees with the saved roster. If there's no such
// group, it has no members.
pub spec fn saved_group_agrees(state: State, name: Text) -> Bool {
  every person: Text {
    standing = state.standings.row((name, person))
    match state.policies.row(name) {
      some(policy) => group.person_agrees(standing, policy, state.people.row(person))
      none => standing is none
    }
  }
}

// Whether every group does, and none is still to be upgraded.
pub spec fn store_agrees(state: State) -> Bool {
  every name: Text {
    saved_group_agrees(state, name) and state.older_groups.row(name) is none
  }
}

// The rules that are proved of every change.
pub spec fn State.keeps_rules(self, earlier: State, now: Moment) -> Bool {
  if earlier.standings.is_in_step() {
    @standings.is_in_step()
      and threshold.store_keeps_threshold(earlier, self, now)
      and if store_agrees(earlier) { store_agrees(self) }
  }
}

pub proof fn new_store_is_sound() {
  claim store_agrees(State {}) and State {}.standings.is_in_step()
}

pub State is saved_state.Stored {
  // This runs after every change, whichever route or job made it. If a rule is broken, nothing is
  // saved.
  fn rules(before: State, after: State, edit tx: Tx) {
    State {
      people,
      policies,
      standings: _,
      exceptions,
      history: _,
      older_groups: _,
      is_reviewed: _,
    } = after

    tx.guard_rule(
      "a reader never changes the roster",
      tx.role >= access.submitter or people.all_changes(before.people, (_, was, job) => was == job),
    )

    same_policies = policies.all_changes(before.policies, (name, was, policy) => {
      (was else before.older_groups.read(name, group => group.policy)) == policy
    })

    tx.guard_rule(
      "only an administrator changes a policy",
      tx.role >= access.admin or same_policies,
    )

    allowed = threshold.who_may_save(before, after, tx.now)
    tx.guard_rule(
      "only an administrator lets a removal past a hold or a threshold",
      tx.role >= access.admin or allowed is :anyone,
    )

    tx.guard_rule(
      "even an administrator's removals are held first if they're over the threshold",
      allowed is not :nobody,
    )

    only_expired = exceptions.all_changes(before.exceptions, (_, was, exception) => {
      was == exception or (was is some(ended) and ended.until <= tx.now and exception is none)
    })

    tx.guard_rule(
      "only an administrator changes an exception before it expires",
      tx.role >= access.admin or only_expired,
    )

    // This is proved of every route and job, and never runs.
    if not tx.skips_proof {
      proved require after.keeps_rules(before, tx.now)
    }
  }
}
