import json
import server/scenarios { move_clock, set_disk_fault, wait }
import ./scenes {
  Company, admin, confirm, entries, grant_for, grant_until, history_lines, list_at, members_at,
  put_group, reader, sales_rule, stop_for, submit, support_of, supports_in, with_company,
  with_server,
}

with scenarios

const company = Company { people: "bo:sales ann:sales", handover_hours: 72, percent: 50 }

test "a roster's entries share a time, and one that's repeated or refused adds none" {
  with_company(company, () => {
    _ = submit("bo:sales ann:sales")
    expect submit("ann:sales ann:sales cy:sales").status() == 400

    expect history_lines() == ["1 crm ann joined roster nightly", "2 crm bo joined roster nightly"]
    at = entries()[0].at
    expect Clock.now() - 1s < at <= Clock.now()
    expect reader().get("/history").json_at("entries.1")
      == `{"seq":2,"at":`
        + json.encode(at)
        + `,"group":"crm","person":"bo","change":"joined",`
        + `"supports":[{"kind":"rule","rules":["sales"]}],"cause":"roster","by":"nightly"}`
  })
}

test "one request's entries go by group and then person, and creating a group is an edit" {
  with_company(company, () => {
    _ = put_group("ads", sales_rule)
    _ = submit("cy:sales bo:legal ann:sales")
    _ = admin().delete("/groups/crm/handovers/bo")
    expect history_lines("after=2") == [
      "3 ads ann joined edit admin",
      "4 ads bo joined edit admin",
      "5 ads bo changed roster nightly",
      "6 ads cy joined roster nightly",
      "7 crm bo changed roster nightly",
      "8 crm cy joined roster nightly",
      "9 crm bo left end_handover admin",
    ]
  })
}

test "renaming a rule is recorded, but changing only the threshold isn't" {
  with_company(company, () => {
    renamed = `{"name":"renamed","departments":["Sales"]}`
    _ = put_group("crm", renamed)
    _ = put_group("crm", renamed, percent: 10)
    expect history_lines("after=2&person=ann") == ["3 crm ann changed edit admin"]
    expect supports_in(3) == `[{"kind":"rule","rules":["renamed"]}]`
  })
}

test "`at` doesn't decrease when the clock is set back" {
  with_company(company, () => {
    move_clock(-5h)
    _ = grant_for(24h, "crm", "cy")
    expect entries()[2].at == entries()[1].at
  })
}

// Bo moves to Legal. Returns the end of his handover.
fn move_bo() -> Moment {
  _ = submit("ann:sales bo:legal")
  json.decode<Moment>(reader().get("/groups/crm/members/bo").json_at("supports.0.until"))
}

fn expect_bo_left_at(until: Moment) {
  expect members_at("crm", until - 1s) == "ann bo"
  expect list_at("crm", until - 1s).json_at("members.1")
    == `{"person":"bo","supports":` + supports_in(3) + "}"
  expect members_at("crm", until) == "ann"
  expect members_at("crm", entries()[0].at - 1ms) == ""
}

test "a group's whole life is recorded, and outlasts it" {
  with_company(company, () => {
    until = move_bo()
    handover = support_of("crm", "bo")
    stop_for(100h)
    expect reader().get("/history").json_at("entries.3")
      == `{"seq":4,"at":`
        + json.encode(until)
        + `,"group":"crm","person":"bo","change":"left","supports":[],"cause":"expiry"}`
    expect supports_in(3) == handover
    expect_bo_left_at(until)

    hold = submit("").text_at("groups.0.hold")
    expect supports_in(5) == `[{"kind":"rule","rules":["sales"],"hold":"` + hold + `"}]`
    _ = confirm("crm", hold)

    now = Clock.now()
    for period in [1h, 2h, 2h] { expect grant_until(now + period, "crm", "cy").status() < 300 }
    wait(90m)
    _ = admin().delete("/groups/crm/exceptions/cy")
    expect admin().delete("/groups/crm").status() == 204
    wait(24h)

    expect history_lines("after=2") == [
      "3 crm bo changed roster nightly",
      "4 crm bo left expiry -",
      "5 crm ann changed roster nightly",
      "6 crm ann left confirm admin",
      "7 crm cy joined grant admin",
      "8 crm cy changed grant admin",
      "9 crm cy left revoke admin",
    ]

    expect_bo_left_at(until)
    expect entries("person=bo&limit=2").map(it => it.seq) == [2, 3]
    expect entries("person=bo&limit=2&after=3").map(it => it.seq) == [4]
    expect entries("person=bo&limit=2&after=4").is_empty()
  })
}

test "an exception that runs out leaves a rule's support" {
  with_company(company, () => {
    _ = grant_for(1h, "crm", "ann")
    wait(1h)
    expect history_lines("after=3") == ["4 crm ann changed expiry -"]
    expect supports_in(4) == supports_in(1)
  })
}

test "nothing is recorded when a handover that's set aside runs out" {
  with_company(company, () => {
    _ = move_bo()
    _ = put_group("crm", `{"name":"sales","departments":["Sales","Legal"]}`)
    wait(100h)
    expect history_lines("after=3") == ["4 crm bo changed edit admin"]
    expect supports_in(4) == supports_in(1)
  })
}

test "expiries go by time, group and person, with one entry for each membership" {
  is_stopped = each(false, true)
  with_server(() => {
    _ = put_group("crm-2", sales_rule, handover_hours: 72)
    _ = put_group("ads", "")
    company.set_up()
    until = move_bo()
    expect grant_until(until + 1ms, "ads", "al").status() < 300
    for (group, person) in [("crm", "cy"), ("crm", "bo"), ("crm", "al"), ("ads", "di")] {
      expect grant_until(until, group, person).status() < 300
    }

    expect grant_until(until - 1ms, "crm-2", "bo").status() < 300
    if is_stopped { stop_for(100h) } else { wait(100h) }
    expect history_lines("after=12") == [
      "13 crm-2 bo changed expiry -",
      "14 ads di left expiry -",
      "15 crm al left expiry -",
      "16 crm bo left expiry -",
      "17 crm cy left expiry -",
      "18 crm-2 bo left expiry -",
      "19 ads al left expiry -",
    ]
    expect entries("after=12").map(it => (it.at - until).ms()) == [-1, 0, 0, 0, 0, 0, 1]
  })
}

// The jobs take a while to notice that the clock has moved.
test "a read or a write records an expiry before the job does, and that's final" {
  is_read_first = each(false, true)
  with_company(company, () => {
    _ = move_bo()
    move_clock(72h)
    if is_read_first { expect entries().size == 4 }
    _ = grant_for(1h, "crm", "bo")
    move_clock(-2h)
    expect history_lines("after=3") == ["4 crm bo left expiry -", "5 crm bo joined grant admin"]
    expect support_of("crm", "bo") == supports_in(5)
  })
}

test "an expiry that falls within a millisecond is read from that moment, with its exact time" {
  with_company(company, () => {
    second = Moment.from_seconds(Clock.now().seconds() + 2)
    expect grant_until(second + 700us, "crm", "cy").status() < 300
    expect grant_until(second + 300us, "crm", "di").status() < 300

    // A scene waits whole milliseconds, so this may stop just short.
    wait(second + 700us - Clock.now())
    if Clock.now() < second + 700us { wait(1ms) }
    expect second + 700us <= Clock.now() < second + 1700us
    expect entries("after=4").map(it => (copy it.person, it.at - second))
      == [("di", 300us), ("cy", 700us)]
  })
}

test "the history isn't shown without an expiry that can't be saved" {
  with_company(company, () => {
    _ = grant_for(1h, "crm", "cy")
    set_disk_fault(:error)
    expect entries().size == 3
    wait(1h)
    expect reader().get("/history").status() == 503

    set_disk_fault(:ok)
    stop_for(1m)
    expect history_lines("after=3") == ["4 crm cy left expiry -"]
  })
}

test "handovers that began one by one all end during a stop, before the next call" {
  with_server(() => {
    for n in 0..5 { _ = put_group("g{n}", sales_rule) }
    for moved in 0..=72 {
      _ = submit(
        List.filled_by(80, n => "p{n}:{if n < moved { "legal" } else { "sales" }}").join(" ")
      )
    }

    stop_for(49h)
    statuses = tasks.map_index(2, i => {
      if i == 0 { grant_for(1h, "g0", "cy").status() } else { reader().get("/history").status() }
    })

    expect statuses == [201, 200]
    expect history_lines("after=760")
      == List.filled_by(360, n => "{761 + n} g{n % 5} p{n / 5} left expiry -")
        + ["1121 g0 cy joined grant admin"]
  })
}
