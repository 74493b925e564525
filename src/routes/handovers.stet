// Ending handovers, early or on time.
import error
import server/http { Request, Response }
import server/jobs
import server/saved_state { Tx }
import server/verbs { Verbs }
import /src/access { Admin }
import /src/directory
import /src/recording
import /src/staff { Name }
import /src/state { Expiry, State, database }
import ./limits

pub fn add_routes(edit router: http.Router<Text>) {
  router.with(limits.bulk, bulk => bulk.write("DELETE /groups/:name/handovers/:person", end_early))
  router.background(
    () => jobs.when_due(database, s => s.standings.rows.times(it => it.expiry), clear_expired)
  )
}

// This takes back access that a wrong roster gave, since its correction looks like a transfer.
fn end_early(by: Admin, request: Request, name: Name, person: Name) -> Response {
  recording.write(request, by.caller, :end_handover, (state, tx) => {
    if not directory.end_handover(edit state, name, person, tx.now) { fail error.not_found() }
    http.empty(204)
  })
}

fn clear_expired(edit state: State, edit tx: Tx, key: (Text, Text)) {
  at = state.standings.rows.get(key)?.ends_at() else panic("a standing that's due is a handover")
  recording.expire(edit state, tx.now, last: Expiry { at, group: key.0 })
}
