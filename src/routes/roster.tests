import server/scenarios { anonymous, power_loss, start, wait }
import /src/directory/reports { Changes, RosterReport }
import /src/scenes {
  Company, admin, client, entries, grant_for, history_lines, members_of, nightly, put_group, reader,
  sales_rule, submit, with_company, with_server,
}

with scenarios

test "a roster is compared with the last one, even after a power loss" {
  with_server(() => {
    expect submit("ann:sales bo:sales cy:legal").int_at("hired") == 3
    power_loss()
    start([])
    report = submit("ann:sales bo:legal di:legal ed:legal")
    expect report.int_at("people") == 4 and report.int_at("hired") == 2
    expect report.int_at("transferred") == 1 and report.int_at("departed") == 1
  })
}

test "each part of a new job is saved, and a later group is worked out from it" {
  (job, condition) = each(
    ("legal:oslo:1", `"departments":["legal"]`),
    ("sales:lima:1", `"locations":["lima"]`),
    ("sales:oslo:2", `"min_level":2`),
  )

  with_server(() => {
    _ = submit("ann:sales:oslo:1 bo:sales:oslo:1")
    for transferred in [1, 0] {
      expect submit("ann:{job} bo:sales:oslo:1").int_at("transferred") == transferred
    }

    expect put_group("crm", `{"name":"moved",` + condition + "}").json_at("joined") == `["ann"]`
  })
}

const ann = `{"people":[{"id":"ann","department":" SALES ","location":"oslo","level":1}]}`

test "case and spacing don't make a transfer" {
  with_server(() => {
    _ = submit("ann:Sales")
    expect nightly().put("/roster", ann).int_at("transferred") == 0
  })
}

// Eight people are in the first of these locations, and one is in each of the others.
fn sellers_in(locations: [Str]) -> Text {
  List.filled_by(locations.size + 7, i => "p{i}:sales:{locations[max(i - 7, 0)]}").join(" ")
}

test "Turkish names are the same in capitals, and other accents still count" {
  with_server(() => {
    rule = `{"name":"offices","locations":["Oslo","İzmir","Diyarbakır","Malmö"]}`
    _ = put_group("crm", rule, handover_hours: 0, percent: 50)
    expect submit(sellers_in(["Oslo", "İzmir", "Diyarbakır"])).int_at("groups.0.joined.size") == 10
    for locations in [["OSLO", "İZMİR", "DİYARBAKIR"], ["oslo", "izmir", "DIYARBAKIR"]] {
      report = submit(sellers_in(locations))
      expect report.int_at("transferred") == 0 and report.json_at("groups") == "[]"
      expect entries().size == 10
    }

    expect reader().get("/groups/crm").json_at("rules.0.locations")
      == `["oslo","izmir","diyarbakir","malmö"]`
    report = submit(sellers_in(["oslo", "izmir", "DIYARBAKIR", "IZMIR", "Malmo"]))
    expect report.int_at("hired") == 2 and report.json_at("groups.0.joined") == `["p10"]`
  })
}

test "an id may have 100 letters, and a location 200 once its case is folded" {
  with_company(Company { groups: [("crm", `{"name":"street","locations":["Straße"]}`)] }, () => {
    expect reader().get("/groups/crm").json_at("rules.0.locations") == `["strasse"]`
    id = "a".repeat(100)
    report = submit("{id}:sales:STRASSE bo:sales:{"ß".repeat(100)}")
    expect report.status() == 200 and report.json_at("groups.0.joined") == json.encode([id])

    for (people, field) in [
      ("{id}a:sales:STRASSE", "people[0].id"),
      ("bo:sales:{"ß".repeat(101)}", "people[0].location"),
    ] {
      reply = submit(people)
      expect reply.status() == 400 and reply.text_at("field") == field
    }

    expect members_of("crm") == id
  })
}

test "a roster with one bad entry is refused whole" {
  with_server(() => {
    expect submit("ann:sales bo:sales ann:legal").text_at("field") == "people[2].id"
    expect submit("ann:sales bo:").text_at("field") == "people[1].department"
    expect submit("ann:sales a/b:sales").text_at("field") == "people[1].id"
    expect nightly().put("/roster", `{}`).status() == 400
    expect submit("ann:sales").int_at("hired") == 1
  })
}

test "only the nightly job or an administrator submits a roster" {
  with_server(() => {
    expect anonymous().put("/roster", ann).status() == 401
    expect client("stranger").put("/roster", ann).status() == 401
    expect reader().put("/roster", ann).status() == 403
    expect admin().put("/roster", ann).status() == 200
  })
}

// Ann, Bo, Cy, Di and Ed are in crm and wiki, which may each lose half of their members.
const company = Company {
  groups: [("crm", sales_rule), ("wiki", `{"name":"staff"}`)],
  handover_hours: 72,
  percent: 50,
  people: "ann:sales bo:sales cy:sales di:sales ed:sales",
}

// Returns the report of a departure in which `person` left these groups, and nothing else changed.
fn departure_report(people: Int, person: Str, groups: [Str]) -> RosterReport {
  changes = groups.map(group => Changes { group, left: [person] })
  RosterReport { people, hired: 0, transferred: 0, departed: 1, groups: changes }
}

fn report_in(reply: scenarios.Reply) -> RosterReport {
  expect reply.status() == 200
  json.decode<RosterReport>(reply.body)
}

test "people are taken off between nights, until a roster lists them again" {
  with_company(company, () => {
    expect report_in(scenes.take_off("bo")) == departure_report(4, "bo", ["crm", "wiki"])
    expect reader().get("/people/bo").status() == 404
    power_loss()
    start([])
    expect reader().get("/people/bo").status() == 404
    expect history_lines("after=10")
      == ["11 crm bo left departure nightly", "12 wiki bo left departure nightly"]
    expect entries()[10].at == entries()[11].at

    // Neither a refusal nor that night's roster changes anything.
    for person in ["bo", "zed", "Ann", ".ann"] { expect scenes.take_off(person).status() == 404 }
    expect reader().delete("/roster/ann").status() == 403
    expect anonymous().delete("/roster/ann").status() == 401
    for group in ["crm", "wiki"] { expect members_of(group) == "ann cy di ed" }
    night = report_in(submit("ann:sales cy:sales di:sales ed:sales"))
    expect night.people == 4 and night.departed == 0 and night.groups.is_empty()
    expect entries().size == 12

    // A handover ends with the job, and doesn't expire later.
    _ = submit("ann:sales cy:legal di:sales ed:sales")
    wait(1h)
    expect report_in(admin().delete("/roster/cy")) == departure_report(3, "cy", ["crm", "wiki"])
    wait(72h)
    expect history_lines("after=12") == [
      "13 crm cy changed roster nightly",
      "14 crm cy left departure admin",
      "15 wiki cy left departure admin",
    ]

    // An exception stays, but doesn't put anyone on the roster.
    _ = grant_for(365 * 24h, "crm", "di")
    expect report_in(scenes.take_off("di")) == departure_report(2, "di", ["wiki"])
    expect history_lines("after=16")
      == ["17 crm di changed departure nightly", "18 wiki di left departure nightly"]
    expect entries()[16].supports is [:exception(_)]
    expect members_of("crm") == "ann di ed"
    expect reader().get("/groups/crm/members").json_at("members.1.on_roster") == "false"
    expect scenes.take_off("di").status() == 404

    rehired = report_in(submit("ann:sales bo:sales ed:sales"))
    expect rehired.hired == 1 and rehired.departed == 0
    expect rehired.groups.map(it => it.joined) == [["bo"], ["bo"]]
    expect history_lines("after=18")
      == ["19 crm bo joined roster nightly", "20 wiki bo joined roster nightly"]
  })
}

test "the only person can be taken off when there are no groups" {
  with_server(() => {
    _ = submit("ann:sales")
    expect report_in(scenes.take_off("ann")) == departure_report(0, "ann", [])
    expect reader().get("/people/ann").status() == 404
    expect entries().is_empty()
  })
}
