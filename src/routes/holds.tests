import server/scenarios { wait }
import /src/scenes {
  Company, admin, entries, four_sellers, grant_for, history_lines, members_of, nightly, put_group,
  reader, sales_rule, submit, support_of, take_off, with_company,
}

with scenarios

// Crm has four members, and may lose a quarter of them.
const company = Company { people: four_sellers, percent: 25 }

fn hold_by(people: Str) -> Text { submit(people).text_at("groups.0.hold") }

test "a removal exactly at the threshold goes ahead" {
  with_company(company, () => {
    expect submit("ann:sales bo:sales cy:sales").json_at("groups.0.left") == `["di"]`
  })
}

test "larger removals wait for an administrator, while joins go ahead" {
  with_company(company, () => {
    hold = hold_by("ann:sales bo:sales ed:sales")
    expect support_of("crm", "cy") == `[{"kind":"rule","rules":["sales"],"hold":"` + hold + `"}]`
    expect reader().get("/holds").json_at("holds.0.people") == `["cy","di"]`
    expect scenes.confirm("crm", hold, by: nightly()).status() == 403
    wait(1000h)
    expect members_of("crm") == "ann bo cy di ed"
    expect scenes.confirm("crm", hold).json_at("left") == `["cy","di"]`
    expect members_of("crm") == "ann bo ed"
    expect scenes.confirm("crm", hold).status() == 404
  })
}

test "joiners don't dilute a removal, even when the roster is sent again" {
  with_company(company, () => {
    roster = "ann:sales bo:sales e:sales f:sales g:sales h:sales i:sales"
    expect submit(roster).json_at("groups.0.held") == `["cy","di"]`
    expect submit(roster).int_at("groups.size") == 0
    expect reader().get("/holds").json_at("holds.0.people") == `["cy","di"]`
  })
}

test "a corrected roster takes people out of a hold, and the rest still wait" {
  with_company(company, () => {
    hold = hold_by("")
    report = submit("ann:sales bo:sales cy:sales")
    expect report.json_at("groups.0.restored") == `["ann","bo","cy"]`
    expect members_of("crm") == "ann bo cy di"
    expect scenes.confirm("crm", hold).json_at("left") == `["di"]`
  })
}

test "a later removal adds to those that wait, but isn't confirmed with them" {
  with_company(company, () => {
    first = hold_by("ann:sales bo:sales")
    second = hold_by("ann:sales")
    expect scenes.confirm("crm", first).json_at("left") == `["cy","di"]`
    expect scenes.confirm("crm", second).json_at("left") == `["bo"]`
  })
}

test "a hold that was undone can't confirm a later one" {
  with_company(company, () => {
    stale = hold_by("")
    _ = submit(four_sellers)
    _ = submit("")
    expect scenes.confirm("crm", stale).status() == 404
    expect members_of("crm") == "ann bo cy di"
  })
}

test "an edit's hold that was undone can't confirm a later edit's" {
  with_company(company, () => {
    stale = put_group("crm", "", percent: 25).text_at("hold")
    _ = put_group("crm", sales_rule, percent: 25)
    _ = put_group("crm", "", percent: 25)
    expect scenes.confirm("crm", stale).status() == 404
    expect members_of("crm") == "ann bo cy di"
  })
}

test "a mass transfer doesn't empty the group when its handovers would have ended" {
  with_company(company, () => {
    hold = hold_by("ann:sails bo:sails cy:sails di:sails")
    wait(49h)
    expect members_of("crm") == "ann bo cy di"
    expect scenes.confirm("crm", hold).int_at("left.size") == 4
  })
}

test "a confirmed transfer gets the rest of its handover, even if a roster had missed them" {
  with_company(company, () => {
    hold = hold_by("ann:sales")
    _ = submit("ann:sales bo:legal")
    wait(24h)
    changes = scenes.confirm("crm", hold)
    expect changes.json_at("handed_over") == `["bo"]` and changes.json_at("left") == `["cy","di"]`
    wait(23h)
    expect members_of("crm") == "ann bo"
    wait(1h)
    expect members_of("crm") == "ann"
  })
}

test "a hold neither shortens nor extends a handover that had begun" {
  with_company(company, () => {
    _ = submit("ann:legal bo:sales cy:sales di:sales")
    support = support_of("crm", "ann")
    expect submit("").int_at("groups.0.held.size") == 4
    expect submit("ann:legal").json_at("groups.0.restored") == `["ann"]`
    expect support_of("crm", "ann") == support
    _ = submit("")
    wait(48h)
    expect members_of("crm") == "bo cy di"
  })
}

test "a rule's edit is held too, even if it raises the threshold" {
  with_company(company, () => {
    hold = put_group("crm", "", percent: 100).text_at("hold")
    _ = submit(four_sellers)
    expect members_of("crm") == "ann bo cy di"
    expect scenes.confirm("crm", hold).int_at("left.size") == 4
  })
}

test "a rule's edit earns no handover, even for someone who changes jobs while it's held" {
  with_company(company, () => {
    hold = put_group("crm", "", percent: 25).text_at("hold")
    _ = submit("ann:sales:oslo:2 bo:legal cy:sales di:sales")
    expect scenes.confirm("crm", hold).json_at("left") == `["ann","bo","cy","di"]`
  })
}

test "a departure is held only in a group whose threshold it's over, whoever calls" {
  caller = each("nightly", "admin")
  with_company(company, () => {
    _ = put_group("vault", sales_rule, percent: 24)
    report = scenes.client(caller).delete("/roster/di")
    expect report.json_at("groups.0.left") == `["di"]`
    expect report.json_at("groups.1.held") == `["di"]`
    expect members_of("crm") == "ann bo cy" and members_of("vault") == "ann bo cy di"
    expect take_off("di").status() == 404

    hold = report.text_at("groups.1.hold")
    expect scenes.confirm("vault", hold).json_at("left") == `["di"]`
    expect reader().get("/people/di").status() == 404
  })
}

test "a departure neither carries out a held removal nor joins its hold" {
  with_company(company, () => {
    first = hold_by("ann:sales bo:sales cy:legal di:legal")
    expect take_off("di").json_at("groups") == "[]"
    second = take_off("bo").text_at("groups.0.hold")
    expect members_of("crm") == "ann bo cy di"

    changes = scenes.confirm("crm", first)
    expect changes.json_at("handed_over") == `["cy"]` and changes.json_at("left") == `["di"]`
    expect scenes.confirm("crm", second).json_at("left") == `["bo"]`
  })
}

test "a held departure earns no handover, even if they're hired into another job" {
  with_company(company, () => {
    _ = take_off("di")
    hold = take_off("cy").text_at("groups.0.hold")
    expect submit("ann:sales bo:sales cy:legal").int_at("hired") == 1
    expect scenes.confirm("crm", hold).json_at("left") == `["cy"]`
  })
}

test "a hold is confirmed for those who are still in it, whichever way the others left it" {
  with_company(company, () => {
    _ = submit("ann:legal bo:sales cy:sales di:sales")
    hold = hold_by("")
    expect admin().delete("/groups/crm/handovers/ann").status() == 204
    _ = submit("bo:sales")
    later = hold_by("")
    expect scenes.confirm("crm", hold).json_at("left") == `["cy","di"]`
    expect scenes.confirm("crm", later).json_at("left") == `["bo"]`
  })
}

test "someone with an exception is held too, and confirming that leaves them the exception" {
  with_company(Company { people: "ann:sales bo:sales", handover_hours: 72, percent: 0 }, () => {
    _ = grant_for(24h, "crm", "bo")
    report = take_off("bo")
    expect report.json_at("groups.0.held") == `["bo"]`

    reply = scenes.confirm("crm", report.text_at("groups.0.hold"))
    expect reply.status() == 200
    expect reply.body.trim()
      == `{"group":"crm","joined":[],"left":[],"handed_over":[],"restored":[],"held":[]}`
    expect members_of("crm") == "ann bo"
    expect history_lines("after=4") == ["5 crm bo changed confirm admin"]
    expect entries()[4].supports is [:exception(_)]
  })
}

test "a held handover that has run out is no longer a hold, and counts for nothing" {
  stayers = "{four_sellers} fi:sales"
  with_company(Company { people: "{stayers} ed:sales", handover_hours: 1, percent: 25 }, () => {
    expect submit("{stayers} ed:legal").json_at("groups.0.handed_over") == `["ed"]`
    _ = put_group("crm", sales_rule, handover_hours: 1, percent: 0)
    report = take_off("ed")
    expect report.json_at("groups.0.held") == `["ed"]`
    _ = put_group("crm", sales_rule, handover_hours: 1, percent: 25)

    wait(1h)
    expect reader().get("/holds").json_at("holds") == "[]"
    expect scenes.confirm("crm", report.text_at("groups.0.hold")).status() == 404
    expect take_off("fi").json_at("groups.0.left") == `["fi"]`
  })
}

test "holds are listed by group and then id, and each is confirmed in one group" {
  groups: List<(Text, Text)> = [("wiki", sales_rule), ("crm", sales_rule)]
  people = "di:sales cy:sales bo:sales ann:sales"
  with_company(Company { groups, people, handover_hours: 72, percent: 0 }, () => {
    first = hold_by("bo:sales ann:sales")
    second = take_off("ann").text_at("groups.0.hold")
    in_each: List<(Text, List<Text>)> = [(first, ["cy", "di"]), (second, ["ann"])]
    holds = ["crm", "wiki"].flat_map(group => {
      in_each.sorted().map(((hold, held)) => HoldView { group, hold, people: held })
    })

    expect json.decode<Holds>(reader().get("/holds").body) == (Holds { holds })
    expect scenes.confirm("crm", first).status() == 200
    expect members_of("crm") == "ann bo" and members_of("wiki") == "ann bo cy di"
  })
}

test "an id that no hold could have is 404" {
  with_company(company, () => {
    expect scenes.confirm("crm", "x".repeat(4_000)).status() == 404
  })
}
