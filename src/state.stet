// The stored data, and the rules that every change to it follows.
import server/saved_state { Tx }
import server/store
import ./access
import ./group { Group, Review, Standing }
import ./history { History }
import ./membership { Exception, Support }
import ./policy { Policy }
import ./staff { Job }

part proofs/state

pub type State {
  pub people: store.Table<Text, Job> = store.Table(),  // the latest roster
  pub groups: store.Table<Text, Group, store.InMemory, GroupIndexes> = store.Table(),
  // By group and person.
  pub exceptions: store.Table<(Text, Text), Exception, store.InMemory, ExceptionIndexes> =
    store.Table(),
  pub history: History = History.new(),
  // Whether the groups have been reviewed since an older release saved them. It told i from ı.
  pub is_reviewed: Bool = false,
}

pub State is store.Tables

pub const database = saved_state.Database<State>.new()

pub data GroupIndexes { expiry: store.Due }

GroupIndexes is store.Indexes<Text, Group> {
  fn add_keys(edit self, _name: Text, group: Group) { @expiry.add(group.next_expiry()) }
}

pub data ExceptionIndexes { expiry: store.Due }

ExceptionIndexes is store.Indexes<(Text, Text), Exception> {
  fn add_keys(edit self, _key: (Text, Text), exception: Exception) { @expiry.add(exception.until) }
}

pub fn State.has_exception(self, group: Str, person: Str, now: Moment) -> Bool {
  @exceptions.get((group, person)) is some(exception) and exception.is_live(now)
}

// Returns those who have a standing or an exception in a group, even one that has run out, in
// order.
pub fn State.people_in(self, name: Str) -> List<Text> {
  var people = @groups.read(name, group => group.standings.keys()) else return []
  people += @exceptions.all().under(name).map(row => row.key().1)
  people.sort()
  people.dedup()
  people
}

// What the member list shows for a person. It's empty if they aren't a member, or there's no such
// group.
pub fn State.supports_of(self, name: Str, person: Str, now: Moment) -> List<Support> {
  standing = @groups.read(name, group => copy group.standings.get(person)) else return []
  membership.supports(standing, @exceptions.get((name, person)), now)
}

// A time at which some of a group's handovers or exceptions run out.
pub data Expiry { at: Moment, group: Text }
pub Expiry is Ordered

// Returns the first that's due and hasn't been cleared.
pub fn State.first_expiry(self, now: Moment) -> Expiry? {
  var due = List<Expiry>()
  for row in @groups.all_by(it => it.expiry.index).through(now).limit(1) {
    at = row.read(group => group.next_expiry()) else panic("a group that's due has a handover")
    due.push(Expiry { at, group: row.key() })
  }

  for row in @exceptions.all_by(it => it.expiry.index).through(now).limit(1) {
    due.push(Expiry { at: row.value().until, group: row.key().0 })
  }

  due.min()
}

pub fn State.clear(edit self, expiry: Expiry, now: Moment) {
  require expiry.at <= now
  claim @lost_only_expired(old self, now)
  claim if (old self).is_settled() { @is_settled() }

  Expiry { at, group: name } = expiry
  for key in @exceptions.all_with_key(it => it.expiry.index, at).under(name).keys() {
    @exceptions.remove(key)
  }

  if @groups.all_with_key(it => it.expiry.index, at).from(name).through(name).count() > 0 {
    saved = @groups.get(name) else panic("a group that's due is there")
    cleared = saved.as_of(at)
    proof clearing_hides_no_removal(saved, cleared, at, now)
    @groups.put(name, cleared)
  }
}

// Whether the groups are those that `earlier` had, but for handovers that have run out.
pub spec fn State.lost_only_expired(self, earlier: State, now: Moment) -> Bool {
  every name: Text {
    if earlier.groups.row(name) is some(was) {
      @groups.row(name) is some(group) and stands_in_for(group, was, now)
    }
  }
}

// Whether `group` has all of the members that `was` has, and a change that's within its threshold
// is within that of `was`.
pub spec fn stands_in_for(group: Group, was: Group, now: Moment) -> Bool {
  (every person, standing in was.standings {
    if standing.is_live(now) { group.standings.get(person) == standing }
  })
    and every next: Group {
      if skips_no_hold(group, next, now) { skips_no_hold(was, next, now) }
    }
}

// Whether every saved group agrees with the saved roster.
pub spec fn State.is_settled(self) -> Bool {
  every name: Text {
    if @groups.row(name) is some(group) { @agrees_with(group) }
  }
}

pub spec fn State.agrees_with(self, group: Group) -> Bool {
  every person: Text { group.reflects(person, @people.row(person)) }
}

pub proof fn new_state_is_settled() { claim State {}.is_settled() }

pub State is saved_state.Stored {
  // This runs after every change, whichever route or job made it. If a rule is broken, nothing is
  // saved.
  fn rules(before: State, after: State, edit tx: Tx) {
    State { people, groups, exceptions, history: _, is_reviewed: _ } = after

    tx.guard_rule(
      "a reader never changes the roster",
      tx.role >= access.submitter or people.all_changes(before.people, (_, was, job) => was == job),
    )

    same_policies =
      groups.all_changes(before.groups, (_, was, group) => was?.policy == group?.policy)
    tx.guard_rule(
      "only an administrator changes a policy",
      tx.role >= access.admin or same_policies,
    )

    tx.guard_rule(
      "only an administrator lets a removal past a hold or a threshold",
      tx.role >= access.admin or groups.all_changes(before.groups, (_, was, group) => {
        needs_no_confirmation(was else return true, group else return false, tx.now)
      }),
    )

    held_first = groups.all_changes(before.groups, (_, was, group) => {
      earlier = was else return true
      later = group else return earlier.standings.all((_, it) => not it.is_live(tx.now))
      skips_no_hold(earlier, later, tx.now)
    })

    kept_held_first = tx.keeps_rule(
      "even an administrator's removals are held first if they're over the threshold",
      held_first,
    )
    proved require kept_held_first

    only_expired = exceptions.all_changes(before.exceptions, (_, was, exception) => {
      was == exception or (was is some(ended) and ended.until <= tx.now and exception is none)
    })

    tx.guard_rule(
      "only an administrator changes an exception before it expires",
      tx.role >= access.admin or only_expired,
    )

    // This is proved of every route and job, and never runs.
    if not tx.skips_proof {
      proved require if before.is_settled() { after.is_settled() }
    }
  }
}

// The functions below judge a change by its outcome alone, so they also cover routes that are added
// later. They don't share src/group.stet's counting, or one slip would change both.
fn needs_no_confirmation(before: Group, after: Group, now: Moment) -> Bool {
  not lets_go(before, after, now, _ => true)
    or (is_within_threshold(before, after, now)
      and not lets_go(before, after, now, was => was.hold() is not none))
}

// An administrator may confirm a hold or end a handover, so this is about everyone else.
pub fn skips_no_hold(before: Group, after: Group, now: Moment) -> Bool {
  not lets_go(before, after, now, was => was.status is :matched)
    or is_within_threshold(before, after, now)
}

// Whether any such member is removed, or is given a new time at which their access ends.
fn lets_go(before: Group, after: Group, now: Moment, is_such: fn(Standing) -> Bool) -> Bool {
  before.standings.any((person, was) => {
    if not was.is_live(now) or not is_such(was) { return false }
    kept = after.standings.get(person) else return true
    kept.ends_at() is not none and kept.ends_at() != was.ends_at()
  })
}

fn is_within_threshold(before: Group, after: Group, now: Moment) -> Bool {
  staying =
    before.standings.count((person, was) => was.is_live(now) and stays(after.standings.get(person)))
  leaving = before.standings.count(
    (person, was) => was.is_live(now) and leaves(was, after.standings.get(person))
  )
  leaving * 100 <= before.policy.max_removal_percent * (leaving + staying)
    and leaving * 100 <= after.policy.max_removal_percent * (leaving + staying)
}

fn stays(standing: Standing?) -> Bool { standing?.status is some(:matched) }

// A handover that runs on counts as neither staying nor leaving.
fn leaves(was: Standing, standing: Standing?) -> Bool {
  match standing?.status {
    some(:matched) => false
    some(:handover(until)) => was.ends_at() != until
    none | some(:held(_) | :held_handover(_, _)) => true
  }
}
