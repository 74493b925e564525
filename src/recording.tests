import json
import server/scenarios { move_clock }
import ./scenes {
  admin, entries, grant_for, history_lines, put_group, reader, sales_rule, submit, with_server,
}

with scenarios

const sellers = `{"name":"sellers","departments":["Sales"]}`

fn set_up() {
  _ = put_group("crm", sellers, handover_hours: 72, percent: 50)
  _ = submit("bo:sales ann:sales")
}

fn supports_in(seq: Int) -> Text {
  reader().get("/history?after={seq - 1}").json_at("entries.0.supports")
}

test "a roster's entries share a time, and one that's repeated or refused adds none" {
  with_server(() => {
    set_up()
    _ = submit("bo:sales ann:sales")
    expect submit("ann:sales ann:sales cy:sales").status() == 400

    expect history_lines() == ["1 crm ann joined roster nightly", "2 crm bo joined roster nightly"]
    at = entries()[0].at
    expect Clock.now() - 1s < at <= Clock.now()
    expect reader().get("/history").json_at("entries.1")
      == `{"seq":2,"at":`
        + json.encode(at)
        + `,"group":"crm","person":"bo","change":"joined",`
        + `"supports":[{"kind":"rule","rules":["sellers"]}],"cause":"roster","by":"nightly"}`
  })
}

test "one request's entries go by group and then person, and creating a group is an edit" {
  with_server(() => {
    set_up()
    _ = put_group("ads", sellers)
    _ = submit("cy:sales bo:legal ann:sales")
    _ = admin().delete("/groups/crm/handovers/bo")
    expect history_lines("after=2") == [
      "3 ads ann joined edit admin",
      "4 ads bo joined edit admin",
      "5 ads bo changed roster nightly",
      "6 ads cy joined roster nightly",
      "7 crm bo changed roster nightly",
      "8 crm cy joined roster nightly",
      "9 crm bo left end_handover admin",
    ]
  })
}

test "renaming a rule is recorded, but changing only the threshold isn't" {
  with_server(() => {
    set_up()
    _ = put_group("crm", sales_rule)
    _ = put_group("crm", sales_rule, percent: 10)
    expect history_lines("after=2&person=ann") == ["3 crm ann changed edit admin"]
    expect supports_in(3) == `[{"kind":"rule","rules":["sales"]}]`
  })
}

test "`at` doesn't decrease when the clock is set back" {
  with_server(() => {
    set_up()
    move_clock(-5h)
    _ = grant_for(24h, "crm", "cy")
    expect entries()[2].at == entries()[1].at
  })
}
