// Brings an older release's data up to date. It's a part of recording because no other module may
// save a change.
part of recording

type UpgradeStep = move_groups | review | record_members

// Each step is saved as it goes, so a start that's interrupted leaves the rest for the next one.
//
//   The data                 Its steps
//   is fresh                 record_members (there are none), review
//   has no history           move_groups, review, record_members
//   has half of its opening  move_groups, record_members, review
//   has a history            move_groups, review
fn next_upgrade_step(state: State) -> UpgradeStep? {
  if state.older_groups.size() > 0 { return :move_groups }
  if state.history.is_open {
    return if state.is_reviewed { none } else { :review }
  }

  is_fresh = state.policies.size() + state.people.size() + state.exceptions.size() == 0
  if is_fresh or state.history.opened_at is not none { :record_members } else { :review }
}

// Call this before serving any request. Where a step goes through the groups, each has its own
// change, since all of them together may not fit in one.
pub fn upgrade_older_data() {
  while next_upgrade_step(database.state()) is some(step) {
    match step {
      :move_groups => for name in database.state().older_groups.all().keys() {
        database.change(rules.no_caller(), (state, _) => move_group(edit state, name))
      }
      :review => {
        // The entries of the expiries that are due may not fit in the review's change.
        if database.state().history.is_open { catch_up() }
        database.change(rules.no_caller(), (state, tx) => review_older_data(edit state, edit tx))
      }
      :record_members => {
        for name in database.state().policies.all().keys() {
          database.change(rules.no_caller(), (state, _) => record_members(edit state, name))
        }

        database.change(rules.no_caller(), (state, _) => state.history.finish_opening())
      }
    }
  }
}

// Older releases saved each group in one row. This moves it into today's tables, as it is.
fn move_group(edit state: State, name: Str) {
  claim every now: Moment { state.keeps_rules(old state, now) }

  older = state.older_groups.get(name) else return
  state.older_groups.remove(name)
  state.policies.insert(name, older.policy)
  _ = state.standings.save(name, state.standings.of_group(name), older.standings)
  state.is_reviewed = false
}

// Admits those whom an older release left out, because it told i from ı.
fn review_older_data(edit state: State, edit tx: Tx) {
  claim every name: Text {
    state.policies.row(name) is none or saved_group_agrees(state, name)
  }

  claim state.keeps_rules(old state, tx.now)

  expiries.expire(edit state, tx.now)
  before = copy state

  // Both rosters are the saved one, so nobody is a transfer.
  roster = reviews.saved_roster(state)
  review = Review { previous: roster, roster, now: tx.now, hold: tx.new_id() }
  _ = reviews.review_groups(edit state, review)
  state.is_reviewed = true

  // If there's no history, it begins here, and each member gets one entry from `record_members`.
  if state.history.is_open {
    record_since(edit state, before, Event { at: tx.now, cause: :opening })
  } else {
    state.history.begin_opening(tx.now)
  }
}

// Records that a group's members joined when the history began, unless that's been done.
fn record_members(edit state: State, name: Str) {
  if state.history.has_group(name) { return }

  at = state.history.opened_at else panic("data that has a group has begun its opening")
  effects = state.people_in(name)
    .filter_map(person => history.effect_on(person, [], state.supports_of(name, person, at)))
  state.history.record(Event { at, cause: :opening }, [(name, effects)])
}
