// Every change to the stored data goes through here, and is saved together with its entries in the
// history. A route's come from comparing the tables before and after, so it can't leave one out.
import tasks
import server/http { Request, Response }
import server/rules
import server/saved_state { Tx }
import ./directory
import ./history { Cause, Effect, Event }
import ./membership
import ./state { Expiry, State, database }

// Makes a route's change as `database.write` does, after any expiries that came before it.
pub inline fn write(
  request: Request,
  caller: http.SignedIn<Text>,
  cause: Cause,
  change: saved_state.Edit<State, Response>,
) -> Response {
  catch_up()
  database.write(request, caller, (state, tx) => {
    expire(edit state, tx.now)  // More may have come due meanwhile.
    before = copy state
    response = change(edit state, edit tx)
    record_since(edit state, before, Event { at: tx.now, cause, by: tx.user_id })
    response
  })
}

// Saves every expiry that's due. There may be too many for one change, as after a long stop.
pub fn catch_up() {
  began = Clock.now()
  while database.state().first_expiry(min(began, Clock.now())) is not none {
    was_due = database.change(rules.no_caller(), (state, tx) => {
      if state.first_expiry(tx.now) is none { return false }
      expire(edit state, tx.now, enough: 10_000)
      true
    })

    // A change's time is in whole milliseconds, and an `until` may not be.
    if not was_due { _ = tasks.sleep(1ms) }
  }
}

// Clears what has run out and records it, in order. Clearing it makes that final, even if the clock
// is set back. It stops after the expiry `last`, or once it has added `enough` entries.
pub fn expire(edit state: State, now: Moment, last: Expiry? = none, enough: Int? = none) {
  claim state.lost_only_expired(old state, now)
  claim if (old state).is_settled() { state.is_settled() }
  claim if (old state).standings.is_in_step() { state.standings.is_in_step() }

  first_seq = state.history.last_seq
  loop {
    expiry = state.first_expiry(now) else return
    if last is some(wanted) and wanted < expiry { return }
    if enough is some(count) and state.history.last_seq - first_seq >= count { return }

    // Comparing the tables would go through all of this change's edits again for each expiry.
    Expiry { at, group: name } = expiry
    had = state.people_due(expiry)
      .map(person => (person, state.supports_of(name, person, at - 1us)))
    state.clear(expiry, now)
    effects = had.filter_map(((person, was)) => {
      history.effect_on(person, was, state.supports_of(name, person, at))
    })

    state.history.record(Event { at, cause: :expiry }, [(name, effects)])
  }
}

// Records how the members differ from those that `before` had.
fn record_since(edit state: State, before: State, event: Event) {
  var groups = Map<Text, List<Effect>>()
  _ = state.standings.rows.all_changes(before.standings.rows, (key, was, standing) => {
    effect = history.effect_on(
      key.1,
      membership.supports(was, before.exceptions.get(key), event.at),
      membership.supports(standing, state.exceptions.get(key), event.at),
    )
    if effect is some(found) { groups.get_or_insert(key.0, []).push(found) }
    true
  })

  _ = state.exceptions.all_changes(before.exceptions, (key, was, exception) => {
    standing = state.standings.rows.get(key)
    if standing != before.standings.rows.get(key) { return true }  // That was compared above.
    effect = history.effect_on(
      key.1,
      membership.supports(standing, was, event.at),
      membership.supports(standing, exception, event.at),
    )
    if effect is some(found) { groups.get_or_insert(key.0, []).push(found) }
    true
  })

  var in_order = List<(Text, List<Effect>)>()
  for name in groups.keys().sorted() {
    var effects = groups.swap_remove(name) else panic("a listed group is there")
    effects.sort_by(effect => effect.person[..])
    in_order.push((name, effects))
  }

  state.history.record(event, in_order)
}

// Brings an older release's data up to date, once. That takes several changes, so call this before
// serving any request. If it's interrupted, the next call goes on from there.
pub fn open() {
  for name in database.state().older_groups.all().keys() {
    database.change(rules.no_caller(), (state, _) => state.move_older_group(name))
  }

  if not database.state().history.is_open { open_history() }
  if database.state().is_reviewed { return }
  catch_up()
  database.change(rules.no_caller(), (state, tx) => {
    expire(edit state, tx.now)
    before = copy state
    directory.review_older_data(edit state, edit tx)
    record_since(edit state, before, Event { at: tx.now, cause: :opening })
  })
}

// Records the members of data that's older than the history. Each group has its own change, since
// all of them together may not fit in one.
fn open_history() {
  names = database.change(rules.no_caller(), (state, tx) => begin_opening(edit state, edit tx))
  for name in names {
    database.change(rules.no_caller(), (state, _) => open_group(edit state, name))
  }

  database.change(rules.no_caller(), (state, _) => state.history.finish_opening())
}

// Returns the groups that are still to be recorded.
fn begin_opening(edit state: State, edit tx: Tx) -> List<Text> {
  if state.policies.size() + state.people.size() + state.exceptions.size() == 0 { return [] }
  if state.history.opened_at is none {
    // What ran out before the history began gets no entry, and each member gets only one.
    clear_unrecorded(edit state, tx.now)
    directory.review_older_data(edit state, edit tx)
    state.history.begin_opening(tx.now)
  }

  state.policies.all().keys().filter(name => not state.history.has_group(name))
}

fn clear_unrecorded(edit state: State, now: Moment) {
  claim state.lost_only_expired(old state, now)
  claim if (old state).is_settled() { state.is_settled() }
  claim if (old state).standings.is_in_step() { state.standings.is_in_step() }

  loop {
    expiry = state.first_expiry(now) else return
    state.clear(expiry, now)
  }
}

fn open_group(edit state: State, name: Str) {
  at = state.history.opened_at else panic("the opening has begun")
  effects = state.people_in(name)
    .filter_map(person => history.effect_on(person, [], state.supports_of(name, person, at)))
  state.history.record(Event { at, cause: :opening }, [(name, effects)])
}
