import server/scenarios { move_clock, wait }
import /src/scenes {
  Company, admin, confirm, members_of, nightly, put_group, reader, sales_rule, stop_for, submit,
  support_of, with_company, with_server,
}

with scenarios

// Ann moves out of sales, and Bo stays. The group's handover period is 48 hours.
fn transfer_ann() {
  _ = put_group("crm", sales_rule)
  _ = submit("ann:sales bo:sales")
  report = submit("ann:legal bo:sales")
  expect report.json_at("groups.0.handed_over") == `["ann"]`
  expect report.json_at("groups.0.left") == "[]"
}

test "a transfer keeps access for the handover period, which later rosters don't extend" {
  with_server(() => {
    transfer_ann()
    support = support_of("crm", "ann")
    expect support.starts_with(`[{"kind":"handover","rules":["sales"],"until":"2027-03-03T09:00`)
    wait(47h)
    expect submit("ann:legal bo:sales").int_at("groups.size") == 0
    expect submit("ann:support bo:sales").int_at("groups.size") == 0
    expect support_of("crm", "ann") == support
    wait(1h)
    expect members_of("crm") == "bo"
  })
}

const narrow_rule = `{"name":"narrow","departments":["Sales"],"locations":["Oslo"],"max_level":1}`

test "any change of job earns a handover, whether or not it has to be confirmed" {
  job = each("legal:oslo:1", "sales:lima:1", "sales:oslo:2")
  percent = each(0, 100)
  with_server(() => {
    _ = put_group("crm", narrow_rule, percent: percent)
    _ = submit("ann:sales:oslo:1")
    report = submit("ann:{job}")
    if percent == 0 { _ = confirm("crm", report.text_at("groups.0.hold")) }

    wait(47h)
    expect support_of("crm", "ann").starts_with(`[{"kind":"handover","rules":["narrow"]`)
    wait(1h)
    expect members_of("crm") == ""
  })
}

test "a handover ends while the server is down, and setting the clock back doesn't revive it" {
  with_server(() => {
    transfer_ann()
    stop_for(49h)
    expect members_of("crm") == "bo"
    wait(5m)
    move_clock(-24h)
    expect members_of("crm") == "bo"
  })
}

test "leaving the company earns no handover, and ends one" {
  with_server(() => {
    transfer_ann()
    expect submit("").json_at("groups.0.left") == `["ann","bo"]`
  })
}

test "someone who moves back is a member by rule again" {
  with_server(() => {
    transfer_ann()
    expect submit("ann:sales bo:sales").json_at("groups.0.restored") == `["ann"]`
    wait(49h)
    expect support_of("crm", "ann") == `[{"kind":"rule","rules":["sales"]}]`
  })
}

test "someone who has moved back has no handover to return to" {
  with_server(() => {
    transfer_ann()
    _ = submit("ann:sales bo:sales")
    expect put_group("crm", "").json_at("left") == `["ann","bo"]`
  })
}

test "a handover outlasts a rule's edit that's undone, whether or not it has to be confirmed" {
  percent = each(0, 100)
  confirms_transfer = each(true, false)
  with_server(() => {
    _ = put_group("crm", sales_rule, percent: percent)
    _ = submit("ann:sales")
    _ = submit("ann:legal")
    if confirms_transfer { confirm_any_hold() }

    wait(1h)
    _ = put_group("crm", `{"name":"all"}`, percent: percent)
    _ = put_group("crm", sales_rule, percent: percent)
    confirm_any_hold()

    wait(46h)
    expect members_of("crm") == "ann"
    expect support_of("crm", "ann").starts_with(`[{"kind":"handover","rules":["sales"]`)
    wait(1h)
    expect members_of("crm") == ""
  })
}

test "a handover that's set aside can't be ended, and returns as it was after a restart" {
  with_company(Company { people: "ann:sales bo:sales", handover_hours: 72 }, () => {
    _ = submit("ann:sales bo:legal")
    handover = support_of("crm", "bo")
    expect put_group("crm", `{"name":"all"}`, handover_hours: 72).json_at("restored") == `["bo"]`
    expect admin().delete("/groups/crm/handovers/bo").status() == 404

    stop_for(1m)
    expect put_group("crm", sales_rule, handover_hours: 72).json_at("handed_over") == `["bo"]`
    expect support_of("crm", "bo") == handover
    expect admin().delete("/groups/crm/handovers/bo").status() == 204
  })
}

fn confirm_any_hold() {
  holds = reader().get("/holds")
  if holds.int_at("holds.size") == 0 { return }
  _ = confirm("crm", holds.text_at("holds.0.hold"))
}

test "a group with no handover period drops a transfer at once" {
  with_server(() => {
    _ = put_group("crm", sales_rule, handover_hours: 0)
    _ = submit("ann:sales")
    expect submit("ann:legal").json_at("groups.0.left") == `["ann"]`
  })
}

test "an administrator can end a handover early, but not a rule's membership" {
  with_server(() => {
    transfer_ann()
    expect nightly().delete("/groups/crm/handovers/ann").status() == 403
    expect admin().delete("/groups/crm/handovers/bo").status() == 404
    expect admin().delete("/groups/crm/handovers/ann").status() == 204
    expect members_of("crm") == "bo"
  })
}
