// Manual exceptions, which put someone in a group until a set time, whatever the roster says.
import error
import json { Json }
import time
import server/http { Request, Response }
import server/verbs { Verbs }
import /src/access { Admin }
import /src/membership { Exception, Reason }
import /src/recording
import /src/staff { Name }
import ./limits

pub fn add_routes(edit router: http.Router<Text>) {
  // Like any write, these may have to record a large group's expiries first.
  router.with(limits.bulk, bulk => {
    bulk.write("PUT /groups/:name/exceptions/:person", grant)
    bulk.write("DELETE /groups/:name/exceptions/:person", revoke)
  })
}

// Replies give times in UTC, and RFC 3339 has no way to write a later year.
type Until = Moment where it.ms() <= time.max_millis, "must be before the year 10000 in UTC"
data Grant is Json { reason: Reason, until: Until }

fn grant(by: Admin, request: Request, name: Name, person: Name, wanted: Grant) -> Response {
  recording.write(request, by.caller, :grant, (state, tx) => {
    if not state.policies.has(name) { fail error.not_found() }
    if wanted.until <= tx.now {
      fail error.with_field(
        error.bad_request("That time has passed.", code: "in_the_past"),
        "until",
      )
    }

    status: u16 = if state.has_exception(name, person, tx.now) { 200 } else { 201 }
    exception = Exception { reason: wanted.reason, granted_by: tx.user_id, until: wanted.until }
    state.exceptions.put((name, person), exception)
    http.json_of(status, exception)
  })
}

fn revoke(by: Admin, request: Request, name: Name, person: Name) -> Response {
  recording.write(request, by.caller, :revoke, (state, tx) => {
    if not state.has_exception(name, person, tx.now) { fail error.not_found() }
    state.exceptions.remove((name, person))
    http.empty(204)
  })
}
