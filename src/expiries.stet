// Clearing the handovers and exceptions that have run out, with their entries in the history.
// Clearing one makes its end final, even if the clock is set back.
import server/http
import server/jobs
import ./group { Standing }
import ./history { Event }
import ./state { Expiry, State, database, store_agrees }

// A job is called for one row that's due. Entries go in order, so it clears any earlier ones too.
pub fn add_jobs(edit router: http.Router<Text>) {
  router.background(() => {
    jobs.when_due(
      database,
      s => s.standings.rows.times(it => it.expiry),
      (state, tx, key) => {
        expire_until(edit state, tx.now, it => not it.standings.rows.has(key))
      },
    )
  })

  router.background(() => {
    jobs.when_due(
      database,
      s => s.exceptions.times(it => it.expiry),
      (state, tx, key) => {
        expire_until(edit state, tx.now, it => not it.exceptions.has(key))
      },
    )
  })
}

// Clears and records all that's due.
pub fn expire(edit state: State, now: Moment) { expire_until(edit state, now, _ => false) }

// Clears and records what's due, in order, but stops early once the state `is_done`.
pub fn expire_until(edit state: State, now: Moment, is_done: fn(State) -> Bool) {
  claim lost_only_expired(old state, state, now)

  while not is_done(state) {
    expiry = state.first_expiry(now) else return

    // What ran out before the history began gets no entry.
    if state.history.is_open {
      clear_and_record(edit state, expiry, now)
    } else {
      clear(edit state, expiry, now)
    }
  }
}

// This compares just the people who are due. Comparing the tables, as a route's change does, would
// go through all of this change's edits again for each expiry.
fn clear_and_record(edit state: State, expiry: Expiry, now: Moment) {
  Expiry { at, group: name } = expiry

  // A support is already gone at its `until`. Times are in microseconds, so this is the last moment
  // at which they had it.
  just_before = at - 1us
  had = state.people_due(expiry)
    .map(person => (person, state.supports_of(name, person, just_before)))
  clear(edit state, expiry, now)
  effects = had.filter_map(((person, was)) => {
    history.effect_on(person, was, state.supports_of(name, person, at))
  })

  state.history.record(Event { at, cause: :expiry }, [(name, effects)])
}

fn clear(edit state: State, expiry: Expiry, now: Moment) {
  require expiry.at <= now
  claim lost_only_expired(old state, state, now)

  Expiry { at, group: name } = expiry
  var ended = Map<Text, Standing>()
  for person in state.people_due(expiry) {
    invariant every each, it in ended {
      state.standings.row((name, each)) == it and it.ends_at() == at
    }

    if state.exceptions.get((name, person))?.until == at { state.exceptions.remove((name, person)) }
    if state.standings.get(name, person) is some(standing) and standing.ends_at() == at {
      ended[person] = standing
    }
  }

  _ = state.standings.save(name, ended, Map())
}

// Whether the groups are as they were, and as sound, but for handovers that have run out.
spec fn lost_only_expired(before: State, after: State, now: Moment) -> Bool {
  identical(after.policies, before.policies)
    and (every key: (Text, Text) {
      after.live_standing(key, now) == before.live_standing(key, now)
    })
    and (if store_agrees(before) { store_agrees(after) })
    and if before.standings.is_in_step() { after.standings.is_in_step() }
}
