// Every change to the stored data goes through here, and is saved together with its entries in the
// history. A route's come from comparing the tables before and after, so it can't leave one out.
import tasks
import server/http { Request, Response }
import server/rules
import server/saved_state { Tx }
import ./directory
import ./group { Review }
import ./history { Cause, Effect, Event }
import ./membership
import ./state { Expiry, State, database }

part upgrade

// Makes a route's change as `database.write` does, after any expiries that came before it.
pub inline fn write(
  request: Request,
  caller: http.SignedIn<Text>,
  cause: Cause,
  change: saved_state.Edit<State, Response>,
) -> Response {
  catch_up()
  database.write(request, caller, (state, tx) => {
    expire(edit state, tx.now)  // More may have come due meanwhile.
    before = copy state
    response = change(edit state, edit tx)
    record_since(edit state, before, Event { at: tx.now, cause, by: tx.user_id })
    response
  })
}

// Saves every expiry that's due. There may be too many for one change, as after a long stop.
pub fn catch_up() {
  began = Clock.now()
  while database.state().first_expiry(min(began, Clock.now())) is not none {
    was_due = database.change(rules.no_caller(), (state, tx) => {
      if state.first_expiry(tx.now) is none { return false }
      expire(edit state, tx.now, enough: 10_000)
      true
    })

    // A change's time is in whole milliseconds, and an `until` may not be.
    if not was_due { _ = tasks.sleep(1ms) }
  }
}

// Clears what has run out and records it, in order. Clearing it makes that final, even if the clock
// is set back. It stops after the expiry `last`, or once it has added `enough` entries.
pub fn expire(edit state: State, now: Moment, last: Expiry? = none, enough: Int? = none) {
  claim state.lost_only_expired(old state, now)
  claim if (old state).is_settled() { state.is_settled() }
  claim if (old state).standings.is_in_step() { state.standings.is_in_step() }

  first_seq = state.history.last_seq
  loop {
    expiry = state.first_expiry(now) else return
    if last is some(wanted) and wanted < expiry { return }
    if enough is some(count) and state.history.last_seq - first_seq >= count { return }

    // What ran out before the history began gets no entry.
    if not state.history.is_open {
      state.clear(expiry, now)
      continue
    }

    // Comparing the tables would go through all of this change's edits again for each expiry.
    Expiry { at, group: name } = expiry
    had = state.people_due(expiry)
      .map(person => (person, state.supports_of(name, person, at - 1us)))
    state.clear(expiry, now)
    effects = had.filter_map(((person, was)) => {
      history.effect_on(person, was, state.supports_of(name, person, at))
    })

    state.history.record(Event { at, cause: :expiry }, [(name, effects)])
  }
}

// Records how the members differ from those that `before` had.
fn record_since(edit state: State, before: State, event: Event) {
  var groups = Map<Text, List<Effect>>()
  _ = state.standings.rows.all_changes(before.standings.rows, (key, was, standing) => {
    effect = history.effect_on(
      key.1,
      membership.supports(was, before.exceptions.get(key), event.at),
      membership.supports(standing, state.exceptions.get(key), event.at),
    )
    if effect is some(found) { groups.get_or_insert(key.0, []).push(found) }
    true
  })

  _ = state.exceptions.all_changes(before.exceptions, (key, was, exception) => {
    standing = state.standings.rows.get(key)
    if standing != before.standings.rows.get(key) { return true }  // That was compared above.
    effect = history.effect_on(
      key.1,
      membership.supports(standing, was, event.at),
      membership.supports(standing, exception, event.at),
    )
    if effect is some(found) { groups.get_or_insert(key.0, []).push(found) }
    true
  })

  var in_order = List<(Text, List<Effect>)>()
  for name in groups.keys().sorted() {
    var effects = groups.swap_remove(name) else panic("a listed group is there")
    effects.sort_by(effect => effect.person[..])
    in_order.push((name, effects))
  }

  state.history.record(event, in_order)
}
