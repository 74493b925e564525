// Every change to the stored data goes through here, and is saved together with its entries in the
// history. Those come from comparing the tables before and after, so a route can't leave one out.
import server/http { Request, Response }
import server/saved_state
import ./group { Group }
import ./history { Cause, Event }
import ./state { State, database }

// Makes a route's change, as `database.write` does.
pub inline fn write(
  request: Request,
  caller: http.SignedIn<Text>,
  cause: Cause,
  change: saved_state.Edit<State, Response>,
) -> Response {
  database.write(request, caller, (state, tx) => {
    before = copy state
    response = change(edit state, edit tx)
    record_since(edit state, before, Event { at: tx.now, cause, by: tx.user_id })
    response
  })
}

fn record_since(edit state: State, before: State, event: Event) {
  touched = touched_people(before, state)
  groups = touched.keys().sorted().map(name => {
    effects = touched[name].filter_map(person => {
      was = before.supports_of(name, person, event.at)
      history.effect_on(person, was, state.supports_of(name, person, event.at))
    })

    (name, effects)
  })

  state.history.record(event, groups)
}

// Returns those whose standing or exception was edited, in order, under their group's name.
fn touched_people(before: State, after: State) -> Map<Text, List<Text>> {
  var found = Map<Text, List<Text>>()
  _ = after.groups.all_changes(before.groups, (name, was, now) => {
    found[name] = group.changed_people(was, now)
    true
  })

  _ = after.exceptions.all_changes(before.exceptions, ((name, person), _, _) => {
    found.get_or_insert(name, []).push(person)
    true
  })

  for _, edit people in found {
    people.sort()
    people.dedup()
  }

  found
}
