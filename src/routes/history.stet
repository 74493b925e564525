// Reading the history in pages.
import error
import json { Json }
import url
import server/http { Request }
import server/verbs { Verbs }
import /src/access { Reader }
import /src/history { Entry }
import /src/recording
import /src/staff { Name }
import /src/state { database }
import ./limits

pub fn add_routes(edit router: http.Router<Text>) {
  // This is a `write` because it saves any expiries that are due, rather than wait for the jobs.
  router.with(limits.bulk, bulk => bulk.write("GET /history", list))
}

type After = Int where it >= 0
type Limit = Int where 1 <= it <= 10_000
data Wanted { after: After = 0, limit: Limit = 1_000, group: Name? = none, person: Name? = none }

// An empty value is refused, so that a script's unset variable can't drop a filter.
Wanted is http.Query { null_is_none = false }

data Page is Json { entries: List<Entry>, next: Int }

fn list(_: Reader, request: Request, wanted: Wanted) -> Page {
  refuse_unknown_parameters(request)
  recording.catch_up()
  Wanted { after, limit, group, person } = wanted
  entries = database.read(request, state => state.history.page(after, limit, group, person))
  Page { next: entries.last()?.seq else after, entries }
}

fn refuse_unknown_parameters(request: Request) {
  (_, query) = request.target().cut('?')
  for url.Param { name, .. } in url.parse_query(query else return) {
    if name is not "after" | "limit" | "group" | "person" {
      fail error.with_field(
        error.bad_request("There's no such parameter.", code: "unknown_parameter"),
        name,
      )
    }
  }
}
