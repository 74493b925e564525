// The nightly roster.
import error
import json { Json }
import server/http { Request, Response }
import server/verbs { Verbs }
import /src/access { Submitter }
import /src/directory { Changes }
import /src/staff { Job, Label, Name, Roster }
import /src/state { database }
import ./limits

pub fn add_routes(edit router: http.Router<Text>) {
  router.with(http.Options { ..limits.bulk, max_body: 32 << 20 }, large => {
    large.write("PUT /roster", replace_roster)
  })
}

data Person { id: Name, department: Label, location: Label, level: Int }
type People = List<Person> where it.size <= 100_000
data Submission is Json { people: People }

fn Submission.roster(self) -> Roster {
  var roster = Roster()
  for at, person in @people {
    if roster.has(person.id) {
      fail error.with_field(
        error.bad_request("Someone is listed twice.", code: "duplicate_person"),
        "people[{at}].id",
      )
    }

    roster[person.id] = Job {
      department: person.department,
      location: person.location,
      level: person.level,
    }
  }

  roster
}

data Report is Json {
  people: Int,
  hired: Int,
  transferred: Int,
  departed: Int,
  groups: List<Changes>,
}

fn replace_roster(by: Submitter, request: Request, submission: Submission) -> Response {
  roster = submission.roster()
  database.write(request, by.caller, (state, _) => {
    previous = state.people.all().to_map()
    groups = directory.submit_roster(edit state, roster)
    http.json_of(200, Report {
      people: roster.size,
      hired: roster.count((id, _) => not previous.has(id)),
      transferred: roster.count((id, job) => previous.get(id) is some(was) and was != job),
      departed: previous.count((id, _) => not roster.has(id)),
      groups,
    })
  })
}
