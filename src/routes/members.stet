// Reading memberships, by group or by person.
import error
import json { Json }
import server/http { Request }
import server/verbs { Verbs }
import /src/access { Reader }
import /src/membership { Support }
import /src/staff { Job, Name }
import /src/state { State, database }
import ./limits

pub fn add_routes(edit router: http.Router<Text>) {
  router.with(limits.bulk, bulk => bulk.read("GET /groups/:name/members", list))
  router.read("GET /groups/:name/members/:person", show)
  router.read("GET /people/:person", show_person)
}

data Member is Json { person: Text, on_roster: Bool, supports: List<Support> }

fn find_member(state: State, name: Str, person: Str, now: Moment) -> Member? {
  supports = state.supports_of(name, person, now)
  if supports.is_empty() { return none }
  Member { person, on_roster: state.people.has(person), supports }
}

data Members is Json { members: List<Member> }

// The list has no pages, so that a program that copies it to another system sees one moment.
fn list(_: Reader, request: Request, name: Name) -> Members {
  now = Clock.now()
  database.read(request, state => {
    var people = error.found(state.groups.read(name, group => group.standings.keys()))
    people += state.exceptions.all().under(name).map(row => row.key().1)
    people.sort()
    people.dedup()
    Members { members: people.filter_map(person => find_member(state, name, person, now)) }
  })
}

fn show(_: Reader, request: Request, name: Name, person: Name) -> Member {
  now = Clock.now()
  error.found(database.read(request, state => find_member(state, name, person, now)))
}

data Membership { group: Text, supports: List<Support> }
data Person { person: Text, job: Job?, memberships: List<Membership> }
Person is Json { writes_null = true }

fn show_person(_: Reader, request: Request, person: Name) -> Person {
  now = Clock.now()
  database.read(request, state => {
    var memberships = List<Membership>()
    for name in state.groups.all().keys() {
      supports = state.supports_of(name, person, now)
      if not supports.is_empty() { memberships.push(Membership { group: name, supports }) }
    }

    job = state.people.get(person)
    if job is none and memberships.is_empty() { fail error.not_found() }
    Person { person, job, memberships }
  })
}
