// Every route's change goes through here, and is saved together with its entries in the history.
// Those come from comparing the tables before and after, so it can't leave one out.
import tasks
import server/http { Request, Response }
import server/rules
import server/saved_state { Tx }
import ./directory/reviews
import ./expiries
import ./group { Review }
import ./history { Cause, Effect, Event }
import ./membership { Support }
import ./state { State, database, saved_group_agrees }

part upgrade

// Makes a route's change as `database.write` does, after any expiries that came before it.
pub inline fn write(
  request: Request,
  caller: http.SignedIn<Text>,
  cause: Cause,
  change: saved_state.Edit<State, Response>,
) -> Response {
  catch_up()
  database.write(request, caller, (state, tx) => {
    expiries.expire(edit state, tx.now)  // More may have come due meanwhile.
    before = copy state
    response = change(edit state, edit tx)
    record_since(edit state, before, Event { at: tx.now, cause, by: tx.user_id })
    response
  })
}

// Saves every expiry that's due. There may be too many for one change, as after a long stop.
pub fn catch_up() {
  began = Clock.now()
  while database.state().first_expiry(min(began, Clock.now())) is not none {
    was_due = database.change(rules.no_caller(), (state, tx) => {
      if state.first_expiry(tx.now) is none { return false }
      enough = state.history.last_seq + 10_000
      expiries.expire_until(edit state, tx.now, it => it.history.last_seq >= enough)
      true
    })

    // A change's time is in whole milliseconds, and an `until` may not be.
    if not was_due { _ = tasks.sleep(1ms) }
  }
}

// Records how the members differ from those that `before` had.
fn record_since(edit state: State, before: State, event: Event) {
  var found = Effects {}
  _ = state.standings.rows.all_changes(before.standings.rows, (key, was, standing) => {
    had = membership.supports(was, before.exceptions.get(key), event.at)
    found.add(key, had, membership.supports(standing, state.exceptions.get(key), event.at))
    true
  })

  // That leaves those of whom only the exception has changed.
  _ = state.exceptions.all_changes(before.exceptions, (key, _, _) => {
    (name, person) = key
    if state.standings.get(name, person) == before.standings.get(name, person) {
      had = before.supports_of(name, person, event.at)
      found.add(key, had, state.supports_of(name, person, event.at))
    }

    true
  })

  state.history.record(event, found.in_order())
}

// What one change did to the members of each group.
type Effects { by_group: Map<Text, List<Effect>> = Map() }

fn Effects.add(edit self, key: (Text, Text), had: List<Support>, take has: List<Support>) {
  effect = history.effect_on(key.1, had, has) else return
  @by_group.get_or_insert(key.0, []).push(effect)
}

fn Effects.in_order(take self) -> List<(Text, List<Effect>)> {
  var groups = List<(Text, List<Effect>)>()
  for name in @by_group.keys().sorted() {
    var effects = @by_group.swap_remove(name) else panic("a listed group is there")
    effects.sort_by(effect => effect.person[..])
    groups.push((name, effects))
  }

  groups
}
