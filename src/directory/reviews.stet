// Bringing whole groups into line with the roster, as a roster, an edit and an upgrade do.
import /src/group { Group, Review }
import /src/policy { Policy }
import /src/staff { Roster }
import /src/state { State, saved_group_agrees }
import /src/threshold { saved_group_keeps_threshold, store_keeps_threshold }
import ./reports { Changes }

pub fn saved_roster(state: State) -> Roster {
  claim has_roster(state, result)

  state.people.all().to_map()
}

pub fn review_groups(edit state: State, review: Review) -> List<Changes> {
  proved require has_roster(state, review.roster)

  // Each saved group is what `Group.reviewed` makes of it.
  claim every name: Text { has_saved_review(old state, state, name, review) }
  claim store_keeps_threshold(old state, state, review.now)
  claim every name: Text {
    state.policies.row(name) is none or saved_group_agrees(state, name)
  }

  claim every key: (Text, Text) {
    state.policies.row(key.0) is not none
      or state.standings.row(key) == (old state).standings.row(key)
  }

  claim if (old state).standings.is_in_step() { state.standings.is_in_step() }
  claim every name: Text { state.policies.row(name) == (old state).policies.row(name) }

  before = copy state
  var groups = List<Changes>()
  names = before.policies.all().keys()
  for done, name in names {
    invariant if before.standings.is_in_step() { state.standings.is_in_step() }
    invariant every each: Text { state.policies.row(each) == before.policies.row(each) }
    invariant every key: (Text, Text) {
      names[..done].has(key.0) or state.standings.row(key) == before.standings.row(key)
    }

    invariant every each: Text {
      if names[..done].has(each) { has_saved_review(before, state, each, review) }
    }

    invariant every each: Text {
      if names[..done].has(each) { saved_group_agrees(state, each) }
    }

    invariant every each: Text {
      if names[..done].has(each) { saved_group_keeps_threshold(before, state, each, review.now) }
    }

    saved = before.group(name) else panic("a listed group is there")
    changes = review_group(edit state, name, saved, saved.policy, review)
    if changes != (Changes { group: name }) { groups.push(changes) }
  }

  prove every name: Text { before.policies.row(name) is none or names.has(name) }
  groups
}

// Reviews one group under `policy`, which may be a new one, and saves the answer. `saved` is the
// group as it's saved now, or an empty one if it's being created.
pub fn review_group(
  edit state: State,
  name: Str,
  saved: Group,
  policy: Policy,
  review: Review,
) -> Changes {
  proved require has_roster(state, review.roster)
  proved require (state.policies.row(name) else saved.policy) == saved.policy
  proved require every person: Text {
    state.standings.row((name, person)) == saved.standings.get(person)
  }

  claim state.has_group(name, saved.as_of(review.now).reviewed(policy, review))
  claim saved_group_agrees(state, name)
  claim saved_group_keeps_threshold(old state, state, name, review.now)
  claim if (old state).standings.is_in_step() { state.standings.is_in_step() }

  // It touches no other group.
  claim every other: Text {
    other == name or state.policies.row(other) == (old state).policies.row(other)
  }

  claim every key: (Text, Text) {
    key.0 == name or state.standings.row(key) == (old state).standings.row(key)
  }

  live = saved.as_of(review.now)
  reviewed = live.reviewed(policy, review)
  if policy != saved.policy or not state.policies.has(name) { state.policies.put(name, policy) }
  changed = state.standings.save(name, saved.standings, reviewed.standings)
  state.standings.trim_holds(name, reviewed.standings)

  proof threshold.review_keeps_threshold(live, reviewed, review)
  prove state.has_group(name, reviewed)
  prove (old state).policies.row(name) is none
    or threshold.has_members(old state, name, live, review.now)
  proof threshold.kept_if_one_copy_keeps(old state, state, name, live, reviewed, review.now)
  Changes.of(state, name, changed, saved.standings, reviewed.standings, review.now)
}

// The rest is terms for the claims above.

pub spec fn has_roster(state: State, roster: Roster) -> Bool {
  every person: Text { state.people.row(person) == roster.get(person) }
}

spec fn has_saved_review(before: State, after: State, name: Text, review: Review) -> Bool {
  before.policies.row(name) is none
    or (next_group(before, name, review) is some(group) and after.has_group(name, group))
}

// This isn't a spec function, so that a proof can take its result as none if the review
// doesn't return.
fn next_group(state: State, name: Str, review: Review) -> Group? {
  saved = try state.group(name)
  saved.as_of(review.now).reviewed(saved.policy, review)
}
