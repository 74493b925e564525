// Creating, changing and deleting a group.
import server/saved_state { Tx }
import /src/group { Group, Review }
import /src/policy { Policy }
import /src/state { State }
import /src/threshold { saved_group_keeps_threshold }
import ./reports { Changes }
import ./reviews { has_roster, review_group, saved_roster }

// Creates or changes a group, and applies its rules to the latest roster.
pub fn define_group(edit state: State, edit tx: Tx, name: Str, policy: Policy) -> Changes {
  claim state.keeps_rules(old state, tx.now)

  // It saves the review of this policy against the saved roster, in which nobody is a transfer.
  claim before Group.reviewed(live, wanted, used) {
    wanted == policy
      and has_roster(old state, used.previous)
      and has_roster(old state, used.roster)
      and used.now == (old tx).now
      and if (old state).group(name) is some(was) { identical(live, was.as_of(used.now)) }
  }

  claim last Group.reviewed returned answer and state.has_group(name, answer)

  roster = saved_roster(state)
  review = Review { previous: roster, roster, now: tx.now, hold: tx.new_id() }
  saved = Group {
    policy: state.policies.get(name) else policy,
    standings: state.standings.of_group(name),
  }

  changes = review_group(edit state, name, saved, policy, review)
  prove every other: Text {
    if other != name { saved_group_keeps_threshold(old state, state, other, tx.now) }
  } by {
    threshold.kept_if_matched_stay(old state, state, other, tx.now)
  }

  changes
}

// Returns false if the group still has members, since deleting it would get around its threshold.
pub fn delete_group(edit state: State, name: Str, now: Moment) -> Bool {
  claim state.keeps_rules(old state, now)

  has_exceptions = state.exceptions.all().under(name).values().any(it => it.is_live(now))
  if has_exceptions or state.standings.rows.count_under(name) > 0 { return false }
  state.policies.remove(name)
  state.standings.trim_holds(name, Map())
  prove every person: Text { state.standings.row((name, person)) is none }
  prove every other: Text {
    if other != name { saved_group_keeps_threshold(old state, state, other, now) }
  } by {
    threshold.kept_if_matched_stay(old state, state, other, now)
  }

  true
}
