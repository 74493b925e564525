// Reading memberships, by group or by person.
import error
import json { Json }
import server/http { Request, Response }
import server/verbs { Verbs }
import /src/access { Reader }
import /src/membership { Support }
import /src/staff { Job, Name }
import /src/state { State, database }
import ./limits

pub fn add_routes(edit router: http.Router<Text>) {
  router.with(limits.bulk, bulk => bulk.read("GET /groups/:name/members", list))
  router.read("GET /groups/:name/members/:person", show)
  router.read("GET /people/:person", show_person)
}

data Member is Json { person: Text, on_roster: Bool, supports: List<Support> }

fn find_member(state: State, name: Str, person: Str, now: Moment) -> Member? {
  supports = state.supports_of(name, person, now)
  if supports.is_empty() { return none }
  Member { person, on_roster: state.people.has(person), supports }
}

data When { at: Moment? = none }

// An empty time is refused, so that a script's unset variable can't pass the present off as the
// past.
When is http.Query { null_is_none = false }

fn list(_: Reader, request: Request, name: Name, when: When) -> Response {
  at = when.at else return http.json_of(200, present_members(request, name))
  http.json_of(200, past_members(request, name, at))
}

data Members is Json { members: List<Member> }

// The list has no pages, so that a program that copies it to another system sees one moment.
fn present_members(request: Request, name: Str) -> Members {
  now = Clock.now()
  database.read(request, state => {
    if not state.policies.has(name) { fail error.not_found() }
    people = state.people_in(name)
    Members { members: people.filter_map(person => find_member(state, name, person, now)) }
  })
}

data PastMember { person: Text, supports: List<Support> }
data PastMembers is Json { members: List<PastMember> }

fn past_members(request: Request, name: Str, at: Moment) -> PastMembers {
  now = Clock.now()
  database.read(request, state => {
    if state.history.at_least(now) < at {
      fail error.with_field(
        error.bad_request("That time hasn't come.", code: "in_the_future"),
        "at",
      )
    }

    if state.history.opened_at is some(opened_at) and at < opened_at {
      fail error.with_field(
        error.bad_request("The history began later.", code: "before_history"),
        "at",
      )
    }

    if not state.policies.has(name) and not state.history.has_group(name) { fail error.not_found() }

    var members = List<PastMember>()
    for person, recorded in state.history.replay(name, at) {
      // An expiry that's due may not have been saved yet.
      supports = recorded.filter(support => support.is_live(min(at, now)))
      if not supports.is_empty() { members.push(PastMember { person, supports }) }
    }

    members.sort_by(member => member.person[..])
    PastMembers { members }
  })
}

fn show(_: Reader, request: Request, name: Name, person: Name) -> Member {
  now = Clock.now()
  error.found(database.read(request, state => find_member(state, name, person, now)))
}

data Membership { group: Text, supports: List<Support> }
data Person { person: Text, job: Job?, memberships: List<Membership> }
Person is Json { writes_null = true }

fn show_person(_: Reader, request: Request, person: Name) -> Person {
  now = Clock.now()
  database.read(request, state => {
    var memberships = List<Membership>()
    for name in state.policies.all().keys() {
      supports = state.supports_of(name, person, now)
      if not supports.is_empty() { memberships.push(Membership { group: name, supports }) }
    }

    job = state.people.get(person)
    if job is none and memberships.is_empty() { fail error.not_found() }
    Person { person, job, memberships }
  })
}
