// Ending a handover early.
import error
import server/http { Request, Response }
import server/verbs { Verbs }
import /src/access { Admin }
import /src/directory/removals
import /src/recording
import /src/staff { Name }
import ./limits

pub fn add_routes(edit router: http.Router<Text>) {
  router.with(limits.bulk, bulk => bulk.write("DELETE /groups/:name/handovers/:person", end_early))
}

// This takes back access that a wrong roster gave, since its correction looks like a transfer.
fn end_early(by: Admin, request: Request, name: Name, person: Name) -> Response {
  recording.write(request, by.caller, :end_handover, (state, tx) => {
    if not removals.end_handover(edit state, name, person, tx.now) { fail error.not_found() }
    http.empty(204)
  })
}
