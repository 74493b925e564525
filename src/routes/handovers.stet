// Ending handovers, early or on time.
import error
import server/http { Request, Response }
import server/jobs
import server/saved_state { Tx }
import server/verbs { Verbs }
import /src/access { Admin }
import /src/directory
import /src/recording
import /src/staff { Name }
import /src/state { Expiry, State, database }
import ./limits

pub fn add_routes(edit router: http.Router<Text>) {
  router.with(limits.bulk, bulk => bulk.write("DELETE /groups/:name/handovers/:person", end_early))
  router.background(
    () => jobs.when_due(database, s => s.groups.times(it => it.expiry), clear_expired)
  )
}

// This takes back access that a wrong roster gave, since its correction looks like a transfer.
fn end_early(by: Admin, request: Request, name: Name, person: Name) -> Response {
  recording.write(request, by.caller, :end_handover, (state, tx) => {
    var group = error.found(directory.find_group(state, name, tx.now))
    if not group.end_handover(person) { fail error.not_found() }
    state.groups.put(name, group)
    http.empty(204)
  })
}

fn clear_expired(edit state: State, edit tx: Tx, name: Str) {
  some(some(at)) = state.groups.read(name, group => group.next_expiry()) else {
    panic("a group that's due has a handover")
  }

  recording.expire(edit state, tx.now, last: Expiry { at, group: name })
}
