// Creating, changing and deleting groups.
import error
import json { Json }
import server/http { Request, Response }
import server/verbs { Verbs }
import /src/access { Admin, Reader }
import /src/directory/edits
import /src/policy { BadRule, Policy }
import /src/recording
import /src/staff { Name }
import /src/state { database }
import ./limits

pub fn add_routes(edit router: http.Router<Text>) {
  router.read("GET /groups", list)
  router.read("GET /groups/:name", show)
  router.with(limits.bulk, bulk => {
    // allow(mass-assignment): an administrator writes the whole policy
    bulk.write("PUT /groups/:name", define)
    bulk.write("DELETE /groups/:name", delete)
  })
}

data GroupView is Json { group: Text, policy: Policy }
data Groups is Json { groups: List<GroupView> }

fn list(_: Reader, request: Request) -> Groups {
  database.read(request, state => Groups {
    groups: state.policies.all().map(row => GroupView { group: row.key(), policy: row.value() }),
  })
}

fn show(_: Reader, request: Request, name: Name) -> Policy {
  error.found(database.read(request, state => state.policies.get(name)))
}

fn refusal(bad: BadRule) -> error.Error {
  reason = match bad.fault {
    :name_used_twice => error.bad_request("Two rules have the same name.", code: "duplicate_rule")
    :levels_reversed => error.bad_request("min_level is over max_level.", code: "levels_reversed")
  }

  error.with_field(reason, "rules[{bad.at}]")
}

fn define(by: Admin, request: Request, name: Name, policy: Policy) -> Response {
  policy.validate() catch bad { fail refusal(bad) }
  recording.write(request, by.caller, :edit, (state, tx) => {
    status: u16 = if state.policies.has(name) { 200 } else { 201 }
    http.json_of(status, edits.define_group(edit state, edit tx, name, policy))
  })
}

fn delete(by: Admin, request: Request, name: Name) -> Response {
  recording.write(request, by.caller, :edit, (state, tx) => {
    if not state.policies.has(name) { fail error.not_found() }
    if not edits.delete_group(edit state, name, tx.now) {
      fail error.conflict("The group still has members.", code: "not_empty")
    }

    http.empty(204)
  })
}
