// Bringing whole groups into line with the roster, as a roster, an edit and an upgrade do.
import /src/group { Group, Review }
import /src/staff { Roster }
import /src/state { State }
import /src/threshold { holds_first, spares }
import ./reports { Changes }

pub fn saved_roster(state: State) -> Roster {
  claim has_roster(state, result)

  state.people.all().to_map()
}

pub fn review_groups(edit state: State, review: Review) -> List<Changes> {
  // Each saved group is what `Group.reviewed` makes of it.
  claim every name: Text { has_saved_review(old state, state, name, review) }
  claim holds_first(old state, state, review.now)
  claim every name: Text { agrees(old state, state, name, review.roster) }
  claim if (old state).standings.is_in_step() { state.standings.is_in_step() }

  before = copy state
  var groups = List<Changes>()
  names = before.policies.all().keys()
  for done, name in names {
    invariant if before.standings.is_in_step() { state.standings.is_in_step() }
    invariant every key: (Text, Text) {
      names[..done].has(key.0) or state.standings.row(key) == before.standings.row(key)
    }

    invariant every each: Text {
      if names[..done].has(each) { has_saved_review(before, state, each, review) }
    }

    invariant every each: Text {
      if names[..done].has(each) { agrees(before, state, each, review.roster) }
    }

    invariant every each: Text {
      if names[..done].has(each) { spares(before, state, each, review.now) }
    }

    saved = before.group(name) else panic("a listed group is there")
    live = saved.as_of(review.now)
    reviewed = live.reviewed(saved.policy, review)
    changes = save_group(edit state, name, saved, reviewed, review.now)
    proof threshold.review_skips_no_hold(live, reviewed, review)
    prove state.has_group(name, reviewed) and threshold.has_members(before, name, live, review.now)
    proof threshold.spares_if_one_does(before, state, name, live, reviewed, review.now)
    if changes != (Changes { group: name }) { groups.push(changes) }
  }

  prove every name: Text { before.policies.row(name) is none or names.has(name) }
  groups
}

// Saves a whole group's standings in place of those of `before`, which is how it's saved now.
pub fn save_group(
  edit state: State,
  name: Str,
  before: Group,
  after: Group,
  now: Moment,
) -> Changes {
  proved require every person: Text {
    state.standings.row((name, person)) == before.standings.get(person)
  }

  claim every key: (Text, Text) {
    state.standings.row(key)
      == if key.0 == name { after.standings.get(key.1) } else { (old state).standings.row(key) }
  }

  claim if (old state).standings.is_in_step() { state.standings.is_in_step() }

  changed = state.standings.save(name, before.standings, after.standings)
  state.standings.trim_holds(name, after.standings)
  Changes.of(state, name, changed, before.standings, after.standings, now)
}

// The rest is terms for the claims above.

pub spec fn has_roster(state: State, roster: Roster) -> Bool {
  every person: Text { state.people.row(person) == roster.get(person) }
}

// Whether the group reflects this roster. If there's no such group, nothing has been added to it.
spec fn agrees(before: State, after: State, name: Text, roster: Roster) -> Bool {
  every person: Text {
    match before.policies.row(name) {
      some(policy) =>
        group.reflects(after.standings.row((name, person)), policy, roster.get(person))
      none => after.standings.row((name, person)) == before.standings.row((name, person))
    }
  }
}

pub spec fn all_agree(state: State) -> Bool {
  every key: (Text, Text) {
    if state.policies.row(key.0) is some(policy) {
      group.reflects(state.standings.row(key), policy, state.people.row(key.1))
    }
  }
}

spec fn has_saved_review(before: State, after: State, name: Text, review: Review) -> Bool {
  before.policies.row(name) is none
    or (next_group(before, name, review) is some(group) and after.has_group(name, group))
}

// This isn't a spec function, so that a proof can take its result as none if the review
// doesn't return.
fn next_group(state: State, name: Str, review: Review) -> Group? {
  saved = try state.group(name)
  saved.as_of(review.now).reviewed(saved.policy, review)
}
