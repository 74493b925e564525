import json
import settings
import server/scenarios { move_clock, set_disk_fault, start, wait }
import server/store
import ./main
import ./membership { Exception }
import ./older
import ./policy
import ./samples { job_in }
import ./staff
import ./scenes {
  Company, admin, confirm, entries, grant_for, grant_until, history_lines, list_at, members_at,
  put_group, reader, sales_rule, stop_for, submit, support_of, with_company, with_server,
}
import ./group

with scenarios

const company = Company { people: "bo:sales ann:sales", handover_hours: 72, percent: 50 }

fn supports_in(seq: Int) -> Text {
  reader().get("/history?after={seq - 1}").json_at("entries.0.supports")
}

test "a roster's entries share a time, and one that's repeated or refused adds none" {
  with_company(company, () => {
    _ = submit("bo:sales ann:sales")
    expect submit("ann:sales ann:sales cy:sales").status() == 400

    expect history_lines() == ["1 crm ann joined roster nightly", "2 crm bo joined roster nightly"]
    at = entries()[0].at
    expect Clock.now() - 1s < at <= Clock.now()
    expect reader().get("/history").json_at("entries.1")
      == `{"seq":2,"at":`
        + json.encode(at)
        + `,"group":"crm","person":"bo","change":"joined",`
        + `"supports":[{"kind":"rule","rules":["sales"]}],"cause":"roster","by":"nightly"}`
  })
}

test "one request's entries go by group and then person, and creating a group is an edit" {
  with_company(company, () => {
    _ = put_group("ads", sales_rule)
    _ = submit("cy:sales bo:legal ann:sales")
    _ = admin().delete("/groups/crm/handovers/bo")
    expect history_lines("after=2") == [
      "3 ads ann joined edit admin",
      "4 ads bo joined edit admin",
      "5 ads bo changed roster nightly",
      "6 ads cy joined roster nightly",
      "7 crm bo changed roster nightly",
      "8 crm cy joined roster nightly",
      "9 crm bo left end_handover admin",
    ]
  })
}

test "renaming a rule is recorded, but changing only the threshold isn't" {
  with_company(company, () => {
    renamed = `{"name":"renamed","departments":["Sales"]}`
    _ = put_group("crm", renamed)
    _ = put_group("crm", renamed, percent: 10)
    expect history_lines("after=2&person=ann") == ["3 crm ann changed edit admin"]
    expect supports_in(3) == `[{"kind":"rule","rules":["renamed"]}]`
  })
}

test "`at` doesn't decrease when the clock is set back" {
  with_company(company, () => {
    move_clock(-5h)
    _ = grant_for(24h, "crm", "cy")
    expect entries()[2].at == entries()[1].at
  })
}

// Bo moves to Legal. Returns the end of his handover.
fn move_bo() -> Moment {
  _ = submit("ann:sales bo:legal")
  json.decode<Moment>(reader().get("/groups/crm/members/bo").json_at("supports.0.until"))
}

fn expect_bo_left_at(until: Moment) {
  expect members_at("crm", until - 1s) == "ann bo"
  expect list_at("crm", until - 1s).json_at("members.1")
    == `{"person":"bo","supports":` + supports_in(3) + "}"
  expect members_at("crm", until) == "ann"
  expect members_at("crm", entries()[0].at - 1ms) == ""
}

test "a group's whole life is recorded, and outlasts it" {
  with_company(company, () => {
    until = move_bo()
    handover = support_of("crm", "bo")
    stop_for(100h)
    expect reader().get("/history").json_at("entries.3")
      == `{"seq":4,"at":`
        + json.encode(until)
        + `,"group":"crm","person":"bo","change":"left","supports":[],"cause":"expiry"}`
    expect supports_in(3) == handover
    expect_bo_left_at(until)

    hold = submit("").text_at("groups.0.hold")
    expect supports_in(5) == `[{"kind":"rule","rules":["sales"],"hold":"` + hold + `"}]`
    _ = confirm("crm", hold)

    now = Clock.now()
    for period in [1h, 2h, 2h] { expect grant_until(now + period, "crm", "cy").status() < 300 }
    wait(90m)
    _ = admin().delete("/groups/crm/exceptions/cy")
    expect admin().delete("/groups/crm").status() == 204
    wait(24h)

    expect history_lines("after=2") == [
      "3 crm bo changed roster nightly",
      "4 crm bo left expiry -",
      "5 crm ann changed roster nightly",
      "6 crm ann left confirm admin",
      "7 crm cy joined grant admin",
      "8 crm cy changed grant admin",
      "9 crm cy left revoke admin",
    ]

    expect_bo_left_at(until)
    expect entries("person=bo&limit=2").map(it => it.seq) == [2, 3]
    expect entries("person=bo&limit=2&after=3").map(it => it.seq) == [4]
    expect entries("person=bo&limit=2&after=4").is_empty()
  })
}

test "an exception that runs out leaves a rule's support" {
  with_company(company, () => {
    _ = grant_for(1h, "crm", "ann")
    wait(1h)
    expect history_lines("after=3") == ["4 crm ann changed expiry -"]
    expect supports_in(4) == supports_in(1)
  })
}

test "nothing is recorded when a handover that's set aside runs out" {
  with_company(company, () => {
    _ = move_bo()
    _ = put_group("crm", `{"name":"sales","departments":["Sales","Legal"]}`)
    wait(100h)
    expect history_lines("after=3") == ["4 crm bo changed edit admin"]
    expect supports_in(4) == supports_in(1)
  })
}

test "expiries go by time, group and person, with one entry for each membership" {
  is_stopped = each(false, true)
  with_server(() => {
    _ = put_group("crm-2", sales_rule, handover_hours: 72)
    _ = put_group("ads", "")
    company.set_up()
    until = move_bo()
    expect grant_until(until + 1ms, "ads", "al").status() < 300
    for (group, person) in [("crm", "cy"), ("crm", "bo"), ("crm", "al"), ("ads", "di")] {
      expect grant_until(until, group, person).status() < 300
    }

    expect grant_until(until - 1ms, "crm-2", "bo").status() < 300
    if is_stopped { stop_for(100h) } else { wait(100h) }
    expect history_lines("after=12") == [
      "13 crm-2 bo changed expiry -",
      "14 ads di left expiry -",
      "15 crm al left expiry -",
      "16 crm bo left expiry -",
      "17 crm cy left expiry -",
      "18 crm-2 bo left expiry -",
      "19 ads al left expiry -",
    ]
    expect entries("after=12").map(it => (it.at - until).ms()) == [-1, 0, 0, 0, 0, 0, 1]
  })
}

// The jobs take a while to notice that the clock has moved.
test "a read or a write records an expiry before the job does, and that's final" {
  is_read_first = each(false, true)
  with_company(company, () => {
    _ = move_bo()
    move_clock(72h)
    if is_read_first { expect entries().size == 4 }
    _ = grant_for(1h, "crm", "bo")
    move_clock(-2h)
    expect history_lines("after=3") == ["4 crm bo left expiry -", "5 crm bo joined grant admin"]
    expect support_of("crm", "bo") == supports_in(5)
  })
}

test "an expiry that falls within a millisecond is read from that moment, with its exact time" {
  with_company(company, () => {
    second = Moment.from_seconds(Clock.now().seconds() + 2)
    expect grant_until(second + 700us, "crm", "cy").status() < 300
    expect grant_until(second + 300us, "crm", "di").status() < 300

    // A scene waits whole milliseconds, so this may stop just short.
    wait(second + 700us - Clock.now())
    if Clock.now() < second + 700us { wait(1ms) }
    expect second + 700us <= Clock.now() < second + 1700us
    expect entries("after=4").map(it => (copy it.person, it.at - second))
      == [("di", 300us), ("cy", 700us)]
  })
}

test "the history isn't shown without an expiry that can't be saved" {
  with_company(company, () => {
    _ = grant_for(1h, "crm", "cy")
    set_disk_fault(:error)
    expect entries().size == 3
    wait(1h)
    expect reader().get("/history").status() == 503

    set_disk_fault(:ok)
    stop_for(1m)
    expect history_lines("after=3") == ["4 crm cy left expiry -"]
  })
}

// The tables as they were before there was a history.
type OlderState {
  people: store.Table<Text, staff.Job> = store.Table(),
  groups: store.Table<Text, group.Group> = store.Table(),
  exceptions: store.Table<(Text, Text), Exception> = store.Table(),
}

OlderState is store.Tables

OlderState is saved_state.Stored {
  fn rules(_before: OlderState, _after: OlderState, edit _tx: saved_state.Tx) {}
}

const older_database = saved_state.Database<OlderState>.new()

// In crm and wiki, Ann has a rule and Bo a handover for 48 hours. Cy has an exception for one.
fn save_older_data() {
  seller = job_in("Sales")
  lawyer = job_in("Legal")
  for_sellers = json.decode<policy.Policy>(scenes.policy_with(sales_rule))
  var made = State {}, tx = saved_state.fake_tx("admin", Clock.now())
  _ = directory.submit_roster(edit made, edit tx, Map.of_pairs([("ann", seller), ("bo", seller)]))
  for name in ["crm", "wiki"] {
    _ = directory.define_group(edit made, edit tx, name, for_sellers)
  }

  _ = directory.submit_roster(edit made, edit tx, Map.of_pairs([("ann", seller), ("bo", lawyer)]))
  (people, groups) =
    (made.people.all().to_list(), made.policies.all().keys().map(name => (name, made.group(name))))
  exception = Exception { reason: "audit", granted_by: "admin", until: tx.now + 1h }

  with saved_state.Store = older_database.open() {
    older_database.change(rules.no_caller(), (older, _) => {
      for (id, job) in people { older.people.put(id, job) }
      for (name, row) in groups { older.groups.put(name, row else panic("it was defined")) }
      older.exceptions.put(("crm", "cy"), exception)
    })
  }
}

fn either_release() -> u8 {
  if not settings.has("OLDER") { return main.main() }
  save_older_data() catch _ { return 1 }
  0
}

test "whatever fails, the first start on older data records its members once" {
  set_time_limit(120s)
  scenarios.run(either_release, autostart: false, settings: scenes.tokens, () => {
    expect scenarios.run_command("OLDER=1").exit_code == 0
    wait(2h)
    simulate(() => start([]))
    stop_for(1h)
    stop_for(1h)

    expect history_lines() == [
      "1 crm ann joined opening -",
      "2 crm bo joined opening -",
      "3 wiki ann joined opening -",
      "4 wiki bo joined opening -",
    ]
    at = entries()[0].at
    expect entries().all(it => it.at == at)
    expect supports_in(2) == support_of("crm", "bo")
    expect members_at("crm", at) == "ann bo"
    refusal = list_at("crm", at - 1s)
    expect refusal.status() == 400 and refusal.text_at("error") == "before_history"

    stop_for(48h)
    expect history_lines("after=4") == ["5 crm bo left expiry -", "6 wiki bo left expiry -"]
  })
}

fn with_older_data(people: Str, has_history: Bool, scene: fn()) {
  scenarios.run(older.either_release, autostart: false, settings: scenes.tokens, () => {
    flag = if has_history { "" } else { "NO_HISTORY=1" }
    expect scenarios.run_command("OLDER='{people}' {flag}").exit_code == 0
    wait(2h)
    scene()
  })
}

test "whatever fails, the first start admits someone whose label differed by a dot, once" {
  set_time_limit(120s)
  with_older_data("ann:İzmir:rule bo:izmir:-", has_history: true, () => {
    saved_by = Clock.now() - 2h
    simulate(() => start([]))
    stop_for(1h)
    expect scenes.members_of("crm") == "ann bo"
    expect submit("ann:sales:İzmir bo:sales:izmir").body.trim()
      == `{"people":2,"hired":0,"transferred":0,"departed":0,"groups":[]}`
    stop_for(1h)

    expect history_lines() == ["1 crm ann joined roster nightly", "2 crm bo joined opening -"]
    expect entries()[0].at <= saved_by
    expect members_at("crm", entries()[0].at) == "ann"
    expect members_at("crm", entries()[0].at - 1s) == ""
  })
}

// Al, Bo and Cy were taken for transfers, and Al's handover ran out before the start.
const mistaken = "al:İZMİR:1 bo:İZMİR:48 cy:İZMİR:held di:Oslo:48 ed:Oslo:held fi:Oslo:1"

test "the first start takes nothing from anyone, and records earlier expiries first" {
  with_older_data(mistaken, has_history: true, () => {
    start([])
    expect history_lines("after=6") == [
      "7 crm al left expiry -",
      "8 crm fi left expiry -",
      "9 crm al joined opening -",
      "10 crm bo changed opening -",
      "11 crm cy changed opening -",
    ]
    for person in ["al", "bo", "cy"] {
      expect support_of("crm", person) == `[{"kind":"rule","rules":["office"]}]`
    }

    expect support_of("crm", "di") == supports_in(4) and support_of("crm", "ed") == supports_in(5)
    expect confirm("crm", "h").json_at("handed_over") == `["ed"]`

    // Bo's handover was only set aside.
    hold = put_group("crm", "").text_at("hold")
    _ = confirm("crm", hold)
    expect support_of("crm", "bo") == supports_in(2)
  })
}

test "data from before the history gets one entry for each member, including the new ones" {
  with_older_data(mistaken, has_history: false, () => {
    start([])
    expect entries().map(it => it.person) == ["al", "bo", "cy", "di", "ed"]
    for entry in entries() {
      expect entry.change is :joined and entry.cause is :opening and entry.at == entries()[0].at
      expect json.encode(entry.supports) == support_of("crm", entry.person)
    }

    expect support_of("crm", "bo") == `[{"kind":"rule","rules":["office"]}]`
  })
}

// Work that grows with the expiries already cleared, or with their groups, runs out of time here.
test "many expiries are recorded in time and in order, however they're spread" {
  set_time_limit(60s)
  (groups, others) = each((1, 50_000), (100, 500), (12_000, 0))
  gap = each(0us, 100us)
  is_handover = each(false, true)

  began = Moment.epoch() + 1h
  due = List.filled_by(12_000, n => (began + gap * n, "g{n % groups}", "p{n}"))
  var state = State {}
  staying = Map.of_pairs(List.filled_by(others, n => {
    ("other{n}", group.Standing { rules: ["all"], status: :matched })
  }))

  for n in 0..groups { _ = state.standings.save("g{n}", Map(), staying) }

  for (until, name, person) in due {
    if is_handover {
      state.standings.set(name, person, group.Standing { rules: ["all"], status: :handover(until) })
    } else {
      state.exceptions.put((name, person), Exception { reason: "audit", granted_by: "ada", until })
    }
  }

  expire(edit state, began + 1h)
  recorded = state.history.page(0, due.size + 1, none, none)
  expect recorded.all(it => it.change is :left and it.cause is :expiry)
  expect recorded.map(it => (it.at, copy it.group, copy it.person)) == due.sorted()
}

test "handovers that began one by one all end during a stop, before the next call" {
  with_server(() => {
    for n in 0..5 { _ = put_group("g{n}", sales_rule) }
    for moved in 0..=72 {
      _ = submit(
        List.filled_by(80, n => "p{n}:{if n < moved { "legal" } else { "sales" }}").join(" ")
      )
    }

    stop_for(49h)
    statuses = tasks.map_index(2, i => {
      if i == 0 { grant_for(1h, "g0", "cy").status() } else { reader().get("/history").status() }
    })

    expect statuses == [201, 200]
    expect history_lines("after=760")
      == List.filled_by(360, n => "{761 + n} g{n % 5} p{n / 5} left expiry -")
        + ["1121 g0 cy joined grant admin"]
  })
}
