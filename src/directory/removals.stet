// The removals that only an administrator may make: confirming a hold, and ending a handover early.
import /src/group { Standing }
import /src/state { State, store_agrees }
import /src/threshold { saved_group_keeps_threshold, store_keeps_threshold }
import ./reports { Changes }

// Returns none unless the group has such a hold.
pub fn confirm_hold(edit state: State, name: Str, hold: Str, now: Moment) -> Changes? {
  claim state.keeps_rules(old state, now)

  // A hold can be confirmed for as long as anyone is in it.
  claim if (old state).policies.row(name) is not none and (old state).standings.is_in_step() {
    (result is not none) == any person: Text {
      (old state).live_standing((name, person), now)?.hold() == hold
    }
  }

  // What's saved is that each person in it is let go, and nobody else.
  claim if result is none { identical(state, old state) }
  claim identical(state, State { ..old state, standings: state.standings })
  claim every key: (Text, Text) {
    (key.0 == name and (old state).standings.row(key)?.hold() == hold)
      or state.standings.row(key) == (old state).standings.row(key)
  }

  claim if result is not none and (old state).standings.is_in_step() {
    every key: (Text, Text) { is_confirmation(old state, state, key, name, hold, now) }
  }

  // Only those in the hold are read, so this takes no longer in a large group.
  if not state.policies.has(name) { return none }
  held = state.standings.in_hold(name, hold)
  if not held.any((_, standing) => standing.is_live(now)) { return none }

  var handovers = Map<Text, Standing>()
  for person, was in held {
    invariant every each: Text {
      if held.get(each) is some(done) and not _rest.has(each) {
        group.is_confirmed(done, handovers.get(each), state.people.row(each), now)
      } else {
        not handovers.has(each)
      }
    }

    if was.confirmed(state.people.get(person), now) is some(next) { handovers[person] = next }
  }

  changed = state.standings.save(name, held, handovers)
  state.standings.trim_hold(name, hold, handovers)
  prove if (old state).standings.is_in_step() {
    state.standings.is_in_step()
      and every key: (Text, Text) { is_confirmation(old state, state, key, name, hold, now) }
  }

  proof if (old state).standings.is_in_step() {
    confirmation_follows(old state, state, name, hold, now)
  }

  Changes.of(state, name, changed, held, handovers, now)
}

// Returns false if the person isn't in a handover.
pub fn end_handover(edit state: State, name: Str, person: Str, now: Moment) -> Bool {
  claim state.keeps_rules(old state, now)

  // It ends that person's handover, and nothing else.
  claim result == ((old state).live_standing((name, person), now)?.ends_at() is not none)
  claim identical(state, State { ..old state, standings: state.standings })
  claim every key: (Text, Text) {
    state.standings.row(key)
      == if result and key == (name, person) { none } else { (old state).standings.row(key) }
  }

  standing = state.standings.get(name, person) else return false
  if standing.ends_at() is none or not standing.is_live(now) { return false }
  state.standings.set(name, person, none)
  prove every each: Text { saved_group_keeps_threshold(old state, state, each, now) } by {
    threshold.kept_if_matched_stay(old state, state, each, now)
  }

  true
}

// The rest is for the claims above.

// Whether this row is let go if it was in the hold, and is otherwise left alone.
spec fn is_confirmation(
  before: State,
  after: State,
  key: (Text, Text),
  name: Text,
  hold: Text,
  now: Moment,
) -> Bool {
  standing = after.standings.row(key)
  if key.0 == name and before.standings.row(key) is some(was) and was.hold() == hold {
    group.is_confirmed(was, standing, before.people.row(key.1), now)
  } else {
    standing == before.standings.row(key)
  }
}

proof fn confirmation_follows(before: State, after: State, name: Text, hold: Text, now: Moment) {
  require identical(after.policies, before.policies),
    identical(after.older_groups, before.older_groups)
  require identical(after.people, before.people)
  require every key: (Text, Text) { is_confirmation(before, after, key, name, hold, now) }
  claim store_keeps_threshold(before, after, now)
  claim if store_agrees(before) { store_agrees(after) }

  prove every each: Text { saved_group_keeps_threshold(before, after, each, now) } by {
    threshold.kept_if_matched_stay(before, after, each, now)
  }
}
