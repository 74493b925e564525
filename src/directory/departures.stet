// Taking one person off the roster.
import server/saved_state { Tx }
import /src/group { Group, Standing }
import /src/state { State, store_agrees }
import /src/threshold { saved_group_keeps_threshold, store_keeps_threshold }
import ./reports { Changes, RosterReport }

part proofs/departures

// Takes one person off the saved roster. Returns none if they aren't on it.
pub fn take_off_roster(edit state: State, edit tx: Tx, person: Str) -> RosterReport? {
  // It's refused only for someone who isn't on the roster, and then nothing changes.
  claim (result is none) == ((old state).people.row(person) is none)
  claim if result is none { identical(state, old state) }

  // It takes away their job and nobody else's, and touches no exception.
  claim every each: Text {
    state.people.row(each) == if each == person { none } else { (old state).people.row(each) }
  }

  claim identical(state.exceptions, old state.exceptions)

  // In each group, everyone else stays as they were, and they're out unless that has to wait.
  claim every key: (Text, Text) {
    key.1 == person or state.standings.row(key) == (old state).standings.row(key)
  }

  claim if result is not none and (old state).standings.is_in_step() {
    every name: Text { is_out_or_must_wait(old state, state, name, person) }
  }

  claim state.keeps_rules(old state, tx.now)

  if not state.people.has(person) { return none }
  state.people.remove(person)
  hold = tx.new_id()
  var groups = List<Changes>()
  names = state.policies.all().keys()
  for done, name in names {
    invariant if (old state).standings.is_in_step() { state.standings.is_in_step() }
    invariant every key: (Text, Text) {
      (key.1 == person and names[..done].has(key.0))
        or state.standings.row(key) == (old state).standings.row(key)
    }

    invariant every each: Text {
      if names[..done].has(each) {
        is_departure(old state, state, each, person, tx.now)
      } else {
        state.standings.headcount(each) == (old state).standings.headcount(each)
      }
    }

    changes = take_out_of(edit state, name, person, hold, tx.now)
    if changes != (Changes { group: name }) { groups.push(changes) }
  }

  proof departure_follows(old state, state, person, tx.now)
  RosterReport { people: state.people.size(), hired: 0, transferred: 0, departed: 1, groups }
}

// This reads nobody else's standing, so it takes no longer in a large group.
fn take_out_of(edit state: State, name: Str, person: Str, hold: Str, now: Moment) -> Changes {
  claim is_departure(old state, state, name, person, now)
  claim every key: (Text, Text) {
    key == (name, person) or state.standings.row(key) == (old state).standings.row(key)
  }

  claim every other: Text {
    other == name or state.standings.headcount(other) == (old state).standings.headcount(other)
  }

  claim if (old state).standings.is_in_step() { state.standings.is_in_step() }

  var changes = Changes { group: name }
  was = state.standings.get(name, person) else return changes
  percent = state.policies.read(name, policy => policy.max_removal_percent)
    else panic("a listed group is there")
  standing = was.departed(percent, state.standings.headcount(name), hold, now)
  if standing != was {
    state.standings.set(name, person, standing)
    changes.add(state, person, was, standing, now)
  }

  changes
}

// The rest is terms for the claims above.

// Whether the person is out of the group, unless they were held or its headcount says to hold them.
spec fn is_departure(before: State, after: State, name: Text, person: Text, now: Moment) -> Bool {
  standing = after.standings.row((name, person))
  policy = before.policies.row(name) else return true
  was = before.live_standing((name, person), now) else return standing is none
  if was.hold() is not none { return standing == was }
  headcount = before.standings.headcount(name)
  if headcount.allows_one_more(policy.max_removal_percent, was.status is :matched) {
    standing is none
  } else {
    standing is some(kept) and kept.hold() is not none and kept.ends_at() == was.ends_at()
  }
}

// Only a hold keeps them: one that they were already in, or one that the threshold calls for.
spec fn is_out_or_must_wait(before: State, after: State, name: Text, person: Text) -> Bool {
  standing = after.standings.row((name, person)) else return true
  every was: Group {
    if before.has_group(name, was) { must_wait(was, person, standing) }
  }
}

spec fn must_wait(was: Group, person: Text, standing: Standing) -> Bool {
  staying = was.standings.count((each, it) => each != person and it.status is :matched)
  leaving = was.standings.count((each, it) => each == person or it.hold() is not none)
  standing.hold() is not none
    and (was.standings.get(person) == standing
      or leaving * 100 > was.policy.max_removal_percent * (leaving + staying))
}
