// The changes that routes make to the stored groups, and what they report.
import json { Json }
import server/saved_state { Tx }
import ./group { Group, Held, Review }
import ./policy { Policy }
import ./staff { Roster }
import ./state { State, review_skips_no_hold, skips_no_hold }

part proofs/directory

// What one change did to one group. Each list is of people's ids, in order.
pub data Changes is Json {
  group: Text,
  joined: List<Text> = [],
  left: List<Text> = [],
  handed_over: List<Text> = [],
  restored: List<Text> = [],  // They were on their way out, and that's been undone.
  held: List<Text> = [],
  hold: Text? = none,  // the id that confirms the removals in `held`
}

pub fn find_group(state: State, name: Str, now: Moment) -> Group? {
  claim (result is none) == (state.groups.row(name) is none)
  claim if state.groups.row(name) is some(saved) and result is some(group) {
    identical(group, saved.as_of(now))
      and group.is_live_part_of(saved, now)
      and group.reflects_as_much_as(saved)
  }

  state.groups.read(name, group => group.as_of(now))
}

pub data RosterReport is Json {
  people: Int,
  hired: Int,
  transferred: Int,
  departed: Int,
  groups: List<Changes>,  // only those that had any
}

fn saved_roster(state: State) -> Roster {
  claim has_roster(state, result)

  state.people.all().to_map()
}

pub fn submit_roster(edit state: State, edit tx: Tx, roster: Roster) -> RosterReport {
  // It saves exactly this roster, and brings every group into line with it.
  claim has_roster(state, roster)
  claim if (old state).is_settled() { state.is_settled() }

  // The roster that's already saved changes no row, and reports no change to a group.
  claim if (old state).is_settled() and has_roster(old state, roster) {
    identical(state, old state) and result.groups.is_empty()
  }

  // Transfers are found by comparing it with the saved roster, and their handovers begin now.
  claim before review_groups(_, used, _) {
    has_roster(old state, used.previous) and used.roster == roster and used.now == (old tx).now
  }

  claim holds_first(old state, state, tx.now)

  // No roster touches an exception.
  claim identical(state.exceptions, old state.exceptions)

  previous = saved_roster(state)
  is_repeat = roster == previous
  if not is_repeat { replace_people(edit state, previous, roster) }
  review = Review { previous, roster, now: tx.now, hold: tx.new_id() }
  groups = review_groups(edit state, review, is_repeat)

  RosterReport {
    people: roster.size,
    hired: roster.count((id, _) => not previous.has(id)),
    transferred: roster.count((id, job) => previous.get(id) is some(was) and was != job),
    departed: previous.count((id, _) => not roster.has(id)),
    groups,
  }
}

fn replace_people(edit state: State, previous: Roster, roster: Roster) {
  proved require has_roster(state, previous)
  claim has_roster(state, roster)

  for id, _ in previous {
    invariant every each: Text {
      state.people.row(each)
        == if _rest.has(each) or roster.has(each) { previous.get(each) } else { none }
    }

    if not roster.has(id) { state.people.remove(id) }
  }

  for id, job in roster {
    invariant every each: Text {
      state.people.row(each) == if _rest.has(each) { previous.get(each) } else { roster.get(each) }
    }

    if previous.get(id) != job { state.people.put(id, job) }
  }
}

// Takes one person off the saved roster. Returns none if they aren't on it.
pub fn take_off_roster(edit state: State, edit tx: Tx, person: Str) -> RosterReport? {
  // It's refused only for someone who isn't on the roster, and then nothing changes.
  claim (result is none) == ((old state).people.row(person) is none)
  claim if result is none { identical(state, old state) }

  // It takes away their job and nobody else's, and touches no exception.
  claim every each: Text {
    state.people.row(each) == if each == person { none } else { (old state).people.row(each) }
  }

  claim identical(state.exceptions, old state.exceptions)

  // In each group, everyone else stays as they were, and they're out unless that has to wait.
  claim if result is not none and (old state).is_settled() {
    every name: Text { is_departure(old state, state, name, person, tx.now) }
  }

  claim if (old state).is_settled() { state.is_settled() }
  claim holds_first(old state, state, tx.now)

  if not state.people.has(person) { return none }
  state.people.remove(person)

  // With no old job to compare, a removal that's held can't become a transfer if they're rehired.
  roster = saved_roster(state)
  review = Review { previous: roster, roster, now: tx.now, hold: tx.new_id() }
  groups = review_groups(edit state, review, is_repeat: false)
  prove every name: Text {
    if (old state).is_settled() { is_departure(old state, state, name, person, review.now) }
  } by {
    if (old state).is_settled()
        and (old state).groups.row(name) is some(was)
        and state.groups.row(name) is some(group) {
      review_is_departure(was, group, person, review)
    }
  }

  RosterReport { people: roster.size, hired: 0, transferred: 0, departed: 1, groups }
}

// Admits those whom an older release left out, because it read their labels differently. Both
// rosters are the saved one, so nobody is a transfer.
pub fn review_older_data(edit state: State, edit tx: Tx) {
  claim state.is_settled()
  claim holds_first(old state, state, tx.now)

  roster = saved_roster(state)
  review = Review { previous: roster, roster, now: tx.now, hold: tx.new_id() }
  _ = review_groups(edit state, review, is_repeat: false)
  state.is_reviewed = true
}

fn review_groups(edit state: State, review: Review, is_repeat: Bool) -> List<Changes> {
  // After a new roster, each saved group is what `Group.reviewed` makes of it.
  claim if not is_repeat {
    every name: Text { is_reviewed(old state, state, name, review) }
  }

  // This restates what a departure's proof needs of that, without a call that might not return.
  claim if not is_repeat {
    every name: Text { follows_roster(old state, state, name, review) }
  }

  claim holds_first(old state, state, review.now)
  claim if not is_repeat { all_settled(state, review.roster) }
  claim if is_repeat and all_settled(old state, review.roster) {
    identical(state, old state) and result.is_empty()
  }

  var groups = List<Changes>()
  names = state.groups.all().keys()
  for done, name in names {
    invariant every each: Text { state.groups.row(each) is none or names.has(each) }
    invariant if not is_repeat {
      every i in 0..done {
        state.groups.row(names[i]) is some(group) and group.is_settled(review.roster)
      }
    }

    invariant every each: Text {
      if names[..done].has(each) {
        is_repeat or is_reviewed(old state, state, each, review)
      } else {
        identical(state.groups.row(each), (old state).groups.row(each))
      }
    }

    invariant every each: Text {
      if not is_repeat and names[..done].has(each) {
        follows_roster(old state, state, each, review)
      }
    }

    group = find_group(state, name, review.now) else panic("a listed group is there")
    reviewed = group.reviewed(group.policy, review)
    proof review_skips_no_hold(state.groups.row(name) else group, group, reviewed, review)

    // Saving also clears any handovers that have just run out. A new roster has to do that, since
    // they may not agree with it, but a repeated one leaves the rows as they are.
    if is_repeat and reviewed == group { continue }
    changes = save(edit state, name, group, reviewed, review.now)
    if changes != (Changes { group: name }) { groups.push(changes) }
  }

  groups
}

// Creates or changes a group, and applies its rules to the latest roster.
pub fn define_group(edit state: State, edit tx: Tx, name: Str, policy: Policy) -> Changes {
  claim if (old state).is_settled() { state.is_settled() }
  claim holds_first(old state, state, tx.now)

  // It saves the review of this policy against the saved roster, in which nobody is a transfer.
  claim before Group.reviewed(live, wanted, used) {
    wanted == policy
      and has_roster(old state, used.previous)
      and has_roster(old state, used.roster)
      and used.now == (old tx).now
      and if (old state).groups.row(name) is some(was) { identical(live, was.as_of(used.now)) }
  }

  claim last Group.reviewed returned answer and state.groups.row(name) == answer

  roster = saved_roster(state)
  review = Review { previous: roster, roster, now: tx.now, hold: tx.new_id() }
  group = find_group(state, name, tx.now) else Group.new(policy)
  reviewed = group.reviewed(policy, review)
  proof review_skips_no_hold(state.groups.row(name) else group, group, reviewed, review)
  save(edit state, name, group, reviewed, tx.now)
}

// Returns none unless the group has such a hold.
pub fn confirm_hold(edit state: State, name: Str, hold: Str, now: Moment) -> Changes? {
  claim if (old state).is_settled() { state.is_settled() }
  claim holds_first(old state, state, now)

  // A hold can be confirmed for as long as anyone is in it, and that's saved.
  claim if (old state).groups.row(name) is some(was) {
    (result is not none) == any _, it in was.standings { it.is_live(now) and it.hold() == hold }
  }

  claim if result is none {
    identical(state, old state)
  } else {
    (old state).groups.row(name) is some(was)
      and state.groups.row(name) == was.as_of(now).confirmed(hold, saved_roster(old state), now)
  }

  group = try find_group(state, name, now)
  if not group.standings.any((_, standing) => standing.hold() == hold) { return none }
  save(edit state, name, group, group.confirmed(hold, saved_roster(state), now), now)
}

fn save(edit state: State, name: Str, before: Group, take after: Group, now: Moment) -> Changes {
  claim state.groups.row(name) is some(saved)
    and saved == old after
    and saved.reflects_as_much_as(old after)
  claim every other: Text {
    other == name or identical(state.groups.row(other), (old state).groups.row(other))
  }

  claim if (old state).groups.row(name) is some(was) and skips_no_hold(was, old after, now) {
    state.groups.row(name) is some(saved) and skips_no_hold(was, saved, now)
  }

  changes = changes_to(state, name, before, after, now)
  is_saved = state.groups.read(name, saved => saved == after) else false
  if not is_saved { state.groups.put(name, after) }
  changes
}

fn changes_to(state: State, name: Str, before: Group, after: Group, now: Moment) -> Changes {
  var changes = Changes { group: name }
  for person in group.changed_people(before, after) {
    match (before.standings.get(person)?.status, after.standings.get(person)?.status) {
      (none, _) | (_, none) if state.has_exception(name, person, now) => {}  // They're in anyway.
      (none, _) => changes.joined.push(person)
      (_, none) => changes.left.push(person)
      (some(:matched), some(:matched)) => {}  // Only their rules differ.
      (_, some(:matched)) | (some(:held_handover(_, _)), some(:handover(_))) =>
        changes.restored.push(person)
      (_, some(:handover(_))) => changes.handed_over.push(person)
      (_, some(:held(Held { hold, .. }) | :held_handover(_, hold))) => {
        changes.held.push(person)
        changes.hold = hold
      }
    }
  }

  changes
}

// The rest is terms for the claims above.

spec fn has_roster(state: State, roster: Roster) -> Bool {
  every person: Text { state.people.row(person) == roster.get(person) }
}

// Whether every group is still there, and none has lost more than its threshold without a hold.
spec fn holds_first(before: State, after: State, now: Moment) -> Bool {
  every name: Text {
    if before.groups.row(name) is some(was) {
      after.groups.row(name) is some(group) and skips_no_hold(was, group, now)
    }
  }
}

spec fn is_departure(before: State, after: State, name: Text, person: Str, now: Moment) -> Bool {
  was = before.groups.row(name) else return after.groups.row(name) is none
  after.groups.row(name) is some(group)
    and differs_only_for(person, was.as_of(now), group)
    and is_out_or_must_wait(person, was.as_of(now), group)
}

spec fn differs_only_for(person: Str, before: Group, after: Group) -> Bool {
  every other: Text {
    other == person or after.standings.get(other) == before.standings.get(other)
  }
}

// Only a hold keeps them: one that they were already in, or one that the threshold calls for.
spec fn is_out_or_must_wait(person: Str, before: Group, after: Group) -> Bool {
  standing = after.standings.get(person) else return true
  staying = before.standings.count((each, was) => each != person and was.status is :matched)
  leaving = before.standings.count((each, was) => each == person or was.hold() is not none)
  standing.hold() is not none
    and (before.standings.get(person) == standing
      or leaving * 100 > before.policy.max_removal_percent * (leaving + staying))
}

spec fn all_settled(state: State, roster: Roster) -> Bool {
  every name: Text {
    if state.groups.row(name) is some(group) { group.is_settled(roster) }
  }
}

spec fn is_reviewed(before: State, after: State, name: Text, review: Review) -> Bool {
  was = before.groups.row(name) else return after.groups.row(name) is none
  after.groups.row(name) is some(saved) and next_group(was, review) == saved
}

spec fn follows_roster(before: State, after: State, name: Text, review: Review) -> Bool {
  was = before.groups.row(name) else return after.groups.row(name) is none
  after.groups.row(name) is some(saved) and follows(was.as_of(review.now), saved, review.roster)
}

// Whether only those whose job `live` doesn't reflect have changed, and whoever isn't on the roster
// is out unless that has to wait.
spec fn follows(live: Group, after: Group, roster: Roster) -> Bool {
  every person: Text {
    (if live.reflects(person, roster.get(person)) {
      after.standings.get(person) == live.standings.get(person)
    })
      and if not roster.has(person) and after.standings.get(person) is some(standing) {
        standing.hold() is not none
          and (live.standings.get(person) == standing
            or live.would_lose_too_many(live.policy, roster))
      }
  }
}

// This isn't a spec function, so that a proof can take its result as none if the review
// doesn't return.
fn next_group(was: Group, review: Review) -> Group? {
  was.as_of(review.now).reviewed(was.policy, review)
}
