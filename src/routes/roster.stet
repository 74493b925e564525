// The nightly roster, and departures between nights.
import error
import json { Json }
import server/http { Request, Response }
import server/verbs { Verbs }
import /src/access { Submitter }
import /src/directory/departures
import /src/directory/rosters
import /src/recording
import /src/staff { Job, Label, Name, Roster }
import /src/state { database }
import ./limits

pub fn add_routes(edit router: http.Router<Text>) {
  router.with(http.Options { ..limits.bulk, max_body: 32 << 20 }, large => {
    large.write("PUT /roster", replace_roster)
  })

  router.with(limits.bulk, bulk => bulk.write("DELETE /roster/:person", take_off))
}

data Person { id: Name, department: Label, location: Label, level: Int }
type People = List<Person> where it.size <= 100_000
data Submission is Json { people: People }

fn Submission.roster(self) -> Roster {
  // It's refused only if someone is listed twice, and otherwise has just the jobs that were sent.
  claim fails == any later in 0..@people.size {
    any earlier in 0..later { @people[earlier].id == @people[later].id }
  }

  claim if succeeds {
    result.size == @people.size and every person in @people {
      result.get(person.id) is some(job)
        and job.department == person.department
        and job.location == person.location
        and job.level == person.level
    }
  }

  var roster = Roster()
  for at, person in @people {
    invariant every id, _ in roster {
      any earlier in 0..at { @people[earlier].id == id }
    }

    if roster.has(person.id) {
      fail error.with_field(
        error.bad_request("Someone is listed twice.", code: "duplicate_person"),
        "people[{at}].id",
      )
    }

    roster[person.id] = Job {
      department: person.department,
      location: person.location,
      level: person.level,
    }
  }

  roster
}

fn replace_roster(by: Submitter, request: Request, submission: Submission) -> Response {
  roster = request.compute(() => submission.roster())
  recording.write(request, by.caller, :roster, (state, tx) => {
    http.json_of(200, rosters.submit_roster(edit state, edit tx, roster))
  })
}

fn take_off(by: Submitter, request: Request, person: Name) -> Response {
  recording.write(request, by.caller, :departure, (state, tx) => {
    http.json_of(200, error.found(departures.take_off_roster(edit state, edit tx, person)))
  })
}
