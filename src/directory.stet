// The changes that routes make to the stored groups, and what they report.
import json { Json }
import server/saved_state { Tx }
import ./group { Group, Held, Review, Standing }
import ./policy { Policy }
import ./staff { Roster }
import ./state { State }
import ./threshold { holds_first, spares }

part proofs/directory

// What one change did to one group. Each list is of people's ids, in order.
pub data Changes is Json {
  group: Text,
  joined: List<Text> = [],
  left: List<Text> = [],
  handed_over: List<Text> = [],
  restored: List<Text> = [],  // They were on their way out, and that's been undone.
  held: List<Text> = [],
  hold: Text? = none,  // the id that confirms the removals in `held`
}

pub data RosterReport is Json {
  people: Int,
  hired: Int,
  transferred: Int,
  departed: Int,
  groups: List<Changes>,  // only those that had any
}

pub fn saved_roster(state: State) -> Roster {
  claim has_roster(state, result)

  state.people.all().to_map()
}

pub fn submit_roster(edit state: State, edit tx: Tx, roster: Roster) -> RosterReport {
  // It saves exactly this roster, and brings every group into line with it.
  claim has_roster(state, roster)

  // The roster that's already saved changes no row, and reports no change to a group.
  claim if has_roster(old state, roster) {
    identical(state, old state) and result.groups.is_empty()
  }

  // Transfers are found by comparing it with the saved roster, and their handovers begin now.
  claim before review_groups(_, used) {
    has_roster(old state, used.previous) and used.roster == roster and used.now == (old tx).now
  }

  claim state.keeps_rules(old state, tx.now)

  // No roster touches an exception.
  claim identical(state.exceptions, old state.exceptions)

  previous = saved_roster(state)
  var groups = List<Changes>()
  if roster != previous {
    replace_people(edit state, previous, roster)
    review = Review { previous, roster, now: tx.now, hold: tx.new_id() }
    groups = review_groups(edit state, review)
  }

  RosterReport {
    people: roster.size,
    hired: roster.count((id, _) => not previous.has(id)),
    transferred: roster.count((id, job) => previous.get(id) is some(was) and was != job),
    departed: previous.count((id, _) => not roster.has(id)),
    groups,
  }
}

fn replace_people(edit state: State, previous: Roster, roster: Roster) {
  proved require has_roster(state, previous)
  claim has_roster(state, roster)

  for id, _ in previous {
    invariant every each: Text {
      state.people.row(each)
        == if _rest.has(each) or roster.has(each) { previous.get(each) } else { none }
    }

    if not roster.has(id) { state.people.remove(id) }
  }

  for id, job in roster {
    invariant every each: Text {
      state.people.row(each) == if _rest.has(each) { previous.get(each) } else { roster.get(each) }
    }

    if previous.get(id) != job { state.people.put(id, job) }
  }
}

// Takes one person off the saved roster. Returns none if they aren't on it.
pub fn take_off_roster(edit state: State, edit tx: Tx, person: Str) -> RosterReport? {
  // It's refused only for someone who isn't on the roster, and then nothing changes.
  claim (result is none) == ((old state).people.row(person) is none)
  claim if result is none { identical(state, old state) }

  // It takes away their job and nobody else's, and touches no exception.
  claim every each: Text {
    state.people.row(each) == if each == person { none } else { (old state).people.row(each) }
  }

  claim identical(state.exceptions, old state.exceptions)

  // In each group, everyone else stays as they were, and they're out unless that has to wait.
  claim every key: (Text, Text) {
    key.1 == person or state.standings.row(key) == (old state).standings.row(key)
  }

  claim if result is not none and (old state).standings.is_in_step() {
    every name: Text { is_out_or_must_wait(old state, state, name, person) }
  }

  claim state.keeps_rules(old state, tx.now)

  if not state.people.has(person) { return none }
  state.people.remove(person)
  hold = tx.new_id()
  var groups = List<Changes>()
  names = state.policies.all().keys()
  for done, name in names {
    invariant if (old state).standings.is_in_step() { state.standings.is_in_step() }
    invariant every key: (Text, Text) {
      (key.1 == person and names[..done].has(key.0))
        or state.standings.row(key) == (old state).standings.row(key)
    }

    invariant every each: Text {
      if names[..done].has(each) {
        is_departure(old state, state, each, person, tx.now)
      } else {
        state.standings.headcount(each) == (old state).standings.headcount(each)
      }
    }

    changes = take_out_of(edit state, name, person, hold, tx.now)
    if changes != (Changes { group: name }) { groups.push(changes) }
  }

  proof departure_follows(old state, state, person, tx.now)
  RosterReport { people: state.people.size(), hired: 0, transferred: 0, departed: 1, groups }
}

// This reads nobody else's standing, so it takes no longer in a large group.
fn take_out_of(edit state: State, name: Str, person: Str, hold: Str, now: Moment) -> Changes {
  claim is_departure(old state, state, name, person, now)
  claim every key: (Text, Text) {
    key == (name, person) or state.standings.row(key) == (old state).standings.row(key)
  }

  claim every other: Text {
    other == name or state.standings.headcount(other) == (old state).standings.headcount(other)
  }

  claim if (old state).standings.is_in_step() { state.standings.is_in_step() }

  var changes = Changes { group: name }
  was = state.standings.get(name, person) else return changes
  percent = state.policies.read(name, policy => policy.max_removal_percent)
    else panic("a listed group is there")
  standing = was.departed(percent, state.standings.headcount(name), hold, now)
  if standing != was {
    state.standings.set(name, person, standing)
    changes.add(state, person, was, standing, now)
  }

  changes
}

pub fn review_groups(edit state: State, review: Review) -> List<Changes> {
  // Each saved group is what `Group.reviewed` makes of it.
  claim every name: Text { has_saved_review(old state, state, name, review) }
  claim holds_first(old state, state, review.now)
  claim every name: Text { agrees(old state, state, name, review.roster) }
  claim if (old state).standings.is_in_step() { state.standings.is_in_step() }

  before = copy state
  var groups = List<Changes>()
  names = before.policies.all().keys()
  for done, name in names {
    invariant if before.standings.is_in_step() { state.standings.is_in_step() }
    invariant every key: (Text, Text) {
      names[..done].has(key.0) or state.standings.row(key) == before.standings.row(key)
    }

    invariant every each: Text {
      if names[..done].has(each) { has_saved_review(before, state, each, review) }
    }

    invariant every each: Text {
      if names[..done].has(each) { agrees(before, state, each, review.roster) }
    }

    invariant every each: Text {
      if names[..done].has(each) { spares(before, state, each, review.now) }
    }

    saved = before.group(name) else panic("a listed group is there")
    live = saved.as_of(review.now)
    reviewed = live.reviewed(saved.policy, review)
    changes = save_group(edit state, name, saved, reviewed, review.now)
    proof threshold.review_skips_no_hold(live, reviewed, review)
    prove state.has_group(name, reviewed) and threshold.has_members(before, name, live, review.now)
    proof threshold.spares_if_one_does(before, state, name, live, reviewed, review.now)
    if changes != (Changes { group: name }) { groups.push(changes) }
  }

  prove every name: Text { before.policies.row(name) is none or names.has(name) }
  groups
}

// Creates or changes a group, and applies its rules to the latest roster.
pub fn define_group(edit state: State, edit tx: Tx, name: Str, policy: Policy) -> Changes {
  claim state.keeps_rules(old state, tx.now)

  // It saves the review of this policy against the saved roster, in which nobody is a transfer.
  claim before Group.reviewed(live, wanted, used) {
    wanted == policy
      and has_roster(old state, used.previous)
      and has_roster(old state, used.roster)
      and used.now == (old tx).now
      and if (old state).group(name) is some(was) { identical(live, was.as_of(used.now)) }
  }

  claim last Group.reviewed returned answer and state.has_group(name, answer)

  roster = saved_roster(state)
  review = Review { previous: roster, roster, now: tx.now, hold: tx.new_id() }
  saved = Group {
    policy: state.policies.get(name) else policy,
    standings: state.standings.of_group(name),
  }

  live = saved.as_of(tx.now)
  reviewed = live.reviewed(policy, review)
  state.policies.put(name, policy)
  changes = save_group(edit state, name, saved, reviewed, tx.now)
  proof threshold.review_skips_no_hold(live, reviewed, review)
  prove state.has_group(name, reviewed)
  prove (old state).policies.row(name) is none
    or threshold.has_members(old state, name, live, tx.now)
  proof threshold.spares_if_one_does(old state, state, name, live, reviewed, tx.now)
  prove every other: Text {
    if other != name { spares(old state, state, other, tx.now) }
  } by {
    threshold.spares_if_matched_stay(old state, state, other, tx.now)
  }

  changes
}

// Returns false if the group still has members, since deleting it would get around its threshold.
pub fn delete_group(edit state: State, name: Str, now: Moment) -> Bool {
  claim state.keeps_rules(old state, now)

  has_exceptions = state.exceptions.all().under(name).values().any(it => it.is_live(now))
  if has_exceptions or state.standings.rows.count_under(name) > 0 { return false }
  state.policies.remove(name)
  state.standings.trim_holds(name, Map())
  prove every person: Text { state.standings.row((name, person)) is none }
  prove every other: Text {
    if other != name { spares(old state, state, other, now) }
  } by {
    threshold.spares_if_matched_stay(old state, state, other, now)
  }

  true
}

// Returns none unless the group has such a hold.
pub fn confirm_hold(edit state: State, name: Str, hold: Str, now: Moment) -> Changes? {
  claim state.keeps_rules(old state, now)

  // A hold can be confirmed for as long as anyone is in it.
  claim if (old state).policies.row(name) is not none and (old state).standings.is_in_step() {
    (result is not none) == any person: Text {
      (old state).live_standing((name, person), now)?.hold() == hold
    }
  }

  // What's saved is that each person in it is let go, and nobody else.
  claim if result is none { identical(state, old state) }
  claim identical(state, State { ..old state, standings: state.standings })
  claim if result is not none and (old state).standings.is_in_step() {
    every key: (Text, Text) { is_confirmation(old state, state, key, name, hold, now) }
  }

  // Only those in the hold are read, so this takes no longer in a large group.
  held = Group {
    policy: try state.policies.get(name),
    standings: state.standings.in_hold(name, hold),
  }

  live = held.as_of(now)
  if live.standings.is_empty() { return none }

  confirmed = live.confirmed(hold, jobs_of(state, live), now)
  changes = save(edit state, name, held, confirmed, now)
  state.standings.trim_hold(name, hold, confirmed.standings)
  prove if (old state).standings.is_in_step() {
    state.standings.is_in_step()
      and every key: (Text, Text) { is_confirmation(old state, state, key, name, hold, now) }
  }

  proof if (old state).standings.is_in_step() {
    confirmation_follows(old state, state, name, hold, now)
  }

  changes
}

fn jobs_of(state: State, group: Group) -> Roster {
  claim every person, _ in group.standings { result.get(person) == state.people.row(person) }

  var jobs = Roster()
  for person, _ in group.standings {
    invariant every each: Text {
      jobs.get(each)
        == if group.standings.has(each) and not _rest.has(each) {
          state.people.row(each)
        } else {
          none
        }
    }

    if state.people.get(person) is some(job) { jobs[person] = job }
  }

  jobs
}

// Returns false if the person isn't in a handover.
pub fn end_handover(edit state: State, name: Str, person: Str, now: Moment) -> Bool {
  claim state.keeps_rules(old state, now)

  // It ends that person's handover, and nothing else.
  claim result == ((old state).live_standing((name, person), now)?.ends_at() is not none)
  claim identical(state, State { ..old state, standings: state.standings })
  claim every key: (Text, Text) {
    state.standings.row(key)
      == if result and key == (name, person) { none } else { (old state).standings.row(key) }
  }

  standing = state.standings.get(name, person) else return false
  if standing.ends_at() is none or not standing.is_live(now) { return false }
  state.standings.set(name, person, none)
  prove every each: Text { spares(old state, state, each, now) } by {
    threshold.spares_if_matched_stay(old state, state, each, now)
  }

  true
}

// Saves a whole group's standings in place of those of `before`, which is how it's saved now.
fn save_group(edit state: State, name: Str, before: Group, after: Group, now: Moment) -> Changes {
  proved require every person: Text {
    state.standings.row((name, person)) == before.standings.get(person)
  }

  claim every key: (Text, Text) {
    state.standings.row(key)
      == if key.0 == name { after.standings.get(key.1) } else { (old state).standings.row(key) }
  }

  claim if (old state).standings.is_in_step() { state.standings.is_in_step() }

  changes = save(edit state, name, before, after, now)
  state.standings.trim_holds(name, after.standings)
  changes
}

// Saves the standings that differ, and reports them.
fn save(edit state: State, name: Str, before: Group, after: Group, now: Moment) -> Changes {
  proved require every person: Text {
    before.standings.get(person) == after.standings.get(person)
      or before.standings.get(person) == state.standings.row((name, person))
  }

  claim every key: (Text, Text) {
    if key.0 == name and before.standings.get(key.1) != after.standings.get(key.1) {
      state.standings.row(key) == after.standings.get(key.1)
    } else {
      state.standings.row(key) == (old state).standings.row(key)
    }
  }

  claim if (old state).standings.is_in_step() { state.standings.is_in_step() }

  var changes = Changes { group: name }
  for person in state.standings.save(name, before.standings, after.standings) {
    changes.add(state, person, before.standings.get(person), after.standings.get(person), now)
  }

  changes
}

fn Changes.add(
  edit self,
  state: State,
  person: Str,
  was: read Standing?,
  standing: read Standing?,
  now: Moment,
) {
  status = if was is some(saved) and saved.is_live(now) { some(saved.status) } else { none }
  match (status, standing?.status) {
    (none, none) => {}  // Their handover had run out.
    (none, _) | (_, none) if state.has_exception(@group, person, now) => {}  // They're in anyway.
    (none, _) => @joined.push(person)
    (_, none) => @left.push(person)
    (some(:matched), some(:matched)) => {}  // Only their rules differ.
    (_, some(:matched)) | (some(:held_handover(_, _)), some(:handover(_))) => @restored.push(person)
    (_, some(:handover(_))) => @handed_over.push(person)
    (_, some(:held(Held { hold, .. }) | :held_handover(_, hold))) => {
      @held.push(person)
      @hold = hold
    }
  }
}

// The rest is terms for the claims above.

spec fn has_roster(state: State, roster: Roster) -> Bool {
  every person: Text { state.people.row(person) == roster.get(person) }
}

// Only a hold keeps them: one that they were already in, or one that the threshold calls for.
spec fn is_out_or_must_wait(before: State, after: State, name: Text, person: Text) -> Bool {
  standing = after.standings.row((name, person)) else return true
  every was: Group {
    if before.has_group(name, was) { must_wait(was, person, standing) }
  }
}

spec fn must_wait(was: Group, person: Text, standing: Standing) -> Bool {
  staying = was.standings.count((each, it) => each != person and it.status is :matched)
  leaving = was.standings.count((each, it) => each == person or it.hold() is not none)
  standing.hold() is not none
    and (was.standings.get(person) == standing
      or leaving * 100 > was.policy.max_removal_percent * (leaving + staying))
}

// Whether the group reflects this roster. If there's no such group, nothing has been added to it.
spec fn agrees(before: State, after: State, name: Text, roster: Roster) -> Bool {
  every person: Text {
    match before.policies.row(name) {
      some(policy) =>
        group.reflects(after.standings.row((name, person)), policy, roster.get(person))
      none => after.standings.row((name, person)) == before.standings.row((name, person))
    }
  }
}

// Whether this row is let go if it was in the hold, and is otherwise left alone.
spec fn is_confirmation(
  before: State,
  after: State,
  key: (Text, Text),
  name: Text,
  hold: Text,
  now: Moment,
) -> Bool {
  standing = after.standings.row(key)
  if key.0 == name and before.standings.row(key) is some(was) and was.hold() == hold {
    group.is_confirmed(was, standing, before.people.row(key.1), now)
  } else {
    standing == before.standings.row(key)
  }
}

pub spec fn all_agree(state: State) -> Bool {
  every key: (Text, Text) {
    if state.policies.row(key.0) is some(policy) {
      group.reflects(state.standings.row(key), policy, state.people.row(key.1))
    }
  }
}

spec fn has_saved_review(before: State, after: State, name: Text, review: Review) -> Bool {
  before.policies.row(name) is none
    or (next_group(before, name, review) is some(group) and after.has_group(name, group))
}

// This isn't a spec function, so that a proof can take its result as none if the review
// doesn't return.
fn next_group(state: State, name: Str, review: Review) -> Group? {
  saved = try state.group(name)
  saved.as_of(review.now).reviewed(saved.policy, review)
}
