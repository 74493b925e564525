// Submitting the whole roster.
import server/saved_state { Tx }
import /src/group { Review }
import /src/staff { Roster }
import /src/state { State }
import ./reports { Changes, RosterReport }
import ./reviews { has_roster, review_groups, saved_roster }

pub fn submit_roster(edit state: State, edit tx: Tx, roster: Roster) -> RosterReport {
  // It saves exactly this roster, and brings every group into line with it.
  claim has_roster(state, roster)

  // The roster that's already saved changes no row, and reports no change to a group.
  claim if has_roster(old state, roster) {
    identical(state, old state) and result.groups.is_empty()
  }

  // Transfers are found by comparing it with the saved roster, and their handovers begin now.
  claim before review_groups(_, used) {
    has_roster(old state, used.previous) and used.roster == roster and used.now == (old tx).now
  }

  claim state.keeps_rules(old state, tx.now)

  // No roster touches an exception.
  claim identical(state.exceptions, old state.exceptions)

  previous = saved_roster(state)
  var groups = List<Changes>()
  if roster != previous {
    replace_people(edit state, previous, roster)
    review = Review { previous, roster, now: tx.now, hold: tx.new_id() }
    groups = review_groups(edit state, review)
  }

  RosterReport {
    people: roster.size,
    hired: roster.count((id, _) => not previous.has(id)),
    transferred: roster.count((id, job) => previous.get(id) is some(was) and was != job),
    departed: previous.count((id, _) => not roster.has(id)),
    groups,
  }
}

fn replace_people(edit state: State, previous: Roster, roster: Roster) {
  proved require has_roster(state, previous)
  claim has_roster(state, roster)

  for id, _ in previous {
    invariant every each: Text {
      state.people.row(each)
        == if _rest.has(each) or roster.has(each) { previous.get(each) } else { none }
    }

    if not roster.has(id) { state.people.remove(id) }
  }

  for id, job in roster {
    invariant every each: Text {
      state.people.row(each) == if _rest.has(each) { previous.get(each) } else { roster.get(each) }
    }

    if previous.get(id) != job { state.people.put(id, job) }
  }
}
