// Helpers for the tests that run the real server on a simulated network, disk and clock.
import json
import server/scenarios { Reply, TestClient, as_user, kill, start, wait }
import ./history { Entry }
import ./main

pub const tokens: List<Text> = [
  "ADMIN_TOKENS=admin:admin-token-0123456789",
  "ROSTER_TOKENS=nightly:nightly-token-0123456789",
  "READER_TOKENS=reader:reader-token-0123456789",
]

pub fn with_server(scene: fn()) { scenarios.run(main.main, settings: tokens, scene) }

pub fn stop_for(period: Duration) {
  kill()
  wait(period)
  start([])
}

pub fn client(name: Str) -> TestClient {
  as_user(name).with_header("authorization", "Bearer {name}-token-0123456789")
}

pub fn admin() -> TestClient { client("admin") }
pub fn nightly() -> TestClient { client("nightly") }
pub fn reader() -> TestClient { client("reader") }

// Submits a roster such as "ann:sales bo:legal:lima:2". A job is in Oslo and at level 1, unless it
// says otherwise.
pub fn submit(people: Str) -> Reply {
  entries = people.words().map(word => {
    parts = word.split(':').list()
    json.object()
      .put("id", parts[0])
      .put("department", parts[1])
      .put("location", parts.get(2) else "Oslo")
      .put("level", (parts.get(3) else "1").to_int() else panic("a level is a number"))
      .finish()
  })

  nightly().put("/roster", `{"people":[` + entries.join(",") + "]}")
}

pub fn take_off(person: Str) -> Reply { nightly().delete("/roster/{person}") }

pub const sales_rule = `{"name":"sales","departments":["Sales"]}`

// `rules` is the items of a JSON list.
pub fn policy_with(rules: Str, handover_hours: Int = 48, percent: Int = 100) -> Text {
  "\{\"rules\":[{rules}],\"handover_hours\":{handover_hours},\"max_removal_percent\":{percent}}"
}

pub fn put_group(name: Str, rules: Str, handover_hours: Int = 48, percent: Int = 100) -> Reply {
  admin().put("/groups/{name}", policy_with(rules, handover_hours, percent))
}

// What a scene begins with. Its groups share a handover period and a threshold.
pub data Company {
  groups: List<(Text, Text)> = [("crm", sales_rule)],  // Each has a name and its rules.
  handover_hours: Int = 48,
  percent: Int = 100,
  people: Text? = none,  // the first roster
}

pub const four_sellers = "ann:sales bo:sales cy:sales di:sales"

pub fn Company.set_up(self) {
  for (name, rules) in @groups {
    expect put_group(name, rules, @handover_hours, @percent).status() == 201
  }

  if @people is some(people) { expect submit(people).status() == 200 }
}

pub fn with_company(company: Company, scene: fn()) {
  with_server(() => {
    company.set_up()
    scene()
  })
}

// Returns the members' ids, with spaces between them.
pub fn members_of(group: Str) -> Text { people_in(reader().get("/groups/{group}/members")) }

fn people_in(reply: Reply) -> Text {
  List.filled_by(reply.int_at("members.size"), i => reply.text_at("members.{i}.person")).join(" ")
}

// Returns a member's supports, as JSON.
pub fn support_of(group: Str, person: Str) -> Text {
  reader().get("/groups/{group}/members/{person}").json_at("supports")
}

pub fn grant_until(until: Moment, group: Str, person: Str) -> Reply {
  body = json.object().put("reason", "audit").put("until", until).finish()
  admin().put("/groups/{group}/exceptions/{person}", body)
}

pub fn grant_for(period: Duration, group: Str, person: Str) -> Reply {
  grant_until(Clock.now() + period, group, person)
}

pub fn confirm(group: Str, hold: Str, by: TestClient = admin()) -> Reply {
  by.post("/groups/{group}/holds/{hold}/confirm", "")
}

pub fn entries(query: Str = "") -> List<Entry> {
  json.decode<List<Entry>>(reader().get("/history?{query}").json_at("entries"))
}

// Returns a line for each entry, such as "1 crm ann joined roster nightly".
pub fn history_lines(query: Str = "") -> List<Text> {
  entries(query).map(it => {
    "{it.seq} {it.group} {it.person} {it.change.name} {it.cause.name} {it.by else "-"}"
  })
}

// Returns one entry's supports, as JSON.
pub fn supports_in(seq: Int) -> Text {
  reader().get("/history?after={seq - 1}").json_at("entries.0.supports")
}

pub fn list_at(group: Str, at: Moment) -> Reply {
  reader().get("/groups/{group}/members?at={json.encode(at).trim_chars("\"")}")
}

pub fn members_at(group: Str, at: Moment) -> Text { people_in(list_at(group, at)) }
