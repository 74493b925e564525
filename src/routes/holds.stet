// Removals that wait for an administrator. A hold is those that one change held in one group.
// Nobody is added to it later, so confirming its id never removes more people than were shown.
import error
import json { Json }
import server/http { Request, Response }
import server/verbs { Verbs }
import /src/access { Admin, Reader }
import /src/directory/removals
import /src/recording
import /src/staff { Name }
import /src/state { State, database }
import ./limits

pub fn add_routes(edit router: http.Router<Text>) {
  router.with(limits.bulk, bulk => {
    bulk.read("GET /holds", list)
    bulk.write("POST /groups/:name/holds/:hold/confirm", confirm)
  })
}

data HoldView { group: Text, hold: Text, people: List<Text> }
data Holds is Json { holds: List<HoldView> }

fn list(_: Reader, request: Request) -> Holds {
  now = Clock.now()
  database.read(request, state => {
    var holds = List<HoldView>()
    for name in state.policies.all().keys() {
      if state.standings.headcount(name).held > 0 { holds += holds_in(state, name, now) }
    }

    Holds { holds }
  })
}

fn holds_in(state: State, name: Str, now: Moment) -> List<HoldView> {
  var held = Map<Text, List<Text>>()
  for person, standing in state.standings.of_group(name) {
    if standing.hold() is some(hold) and standing.is_live(now) {
      held.get_or_insert(hold, []).push(person)
    }
  }

  held
    .map((hold, people) => HoldView { group: name, hold, people: people.sorted() })
    .sorted_by(view => view.hold[..])
}

fn confirm(by: Admin, request: Request, name: Name, hold: Str) -> Response {
  recording.write(request, by.caller, :confirm, (state, tx) => {
    http.json_of(200, error.found(removals.confirm_hold(edit state, name, hold, tx.now)))
  })
}
