import server/scenarios { anonymous, set_disk_fault, wait }
import /src/scenes {
  grant_for, list_at, members_at, members_of, put_group, reader, sales_rule, submit, support_of,
  with_server,
}

with scenarios

test "people join and leave as the roster changes" {
  with_server(() => {
    _ = put_group("crm", sales_rule)
    expect submit("bo:sales ann:sales cy:legal").json_at("groups.0.joined") == `["ann","bo"]`
    report = submit("ann:sales cy:sales")
    expect report.json_at("groups.0.joined") == `["cy"]`
    expect report.json_at("groups.0.left") == `["bo"]`
    expect members_of("crm") == "ann cy"
    expect reader().get("/groups/crm/members/bo").status() == 404
    expect reader().get("/people/bo").status() == 404
    expect reader().get("/people/cy").text_at("memberships.0.group") == "crm"
    expect submit("cy:sales ann:sales").int_at("groups.size") == 0
  })
}

test "a membership names each rule that supports it, and ends with the last" {
  with_server(() => {
    oslo_rule = `{"name":"oslo","locations":["Oslo"]}`
    _ = submit("ann:sales")
    expect put_group("crm", "{sales_rule},{oslo_rule}").json_at("joined") == `["ann"]`
    expect support_of("crm", "ann") == `[{"kind":"rule","rules":["sales","oslo"]}]`
    expect put_group("crm", oslo_rule).json_at("left") == "[]"
    expect support_of("crm", "ann") == `[{"kind":"rule","rules":["oslo"]}]`
    expect put_group("crm", "").json_at("left") == `["ann"]`
  })
}

test "an unknown group isn't shown as an empty one" {
  with_server(() => { expect reader().get("/groups/crm/members").status() == 404 })
}

test "nothing is shown without a token" {
  with_server(() => {
    for path in [
      "/groups", "/groups/g", "/groups/g/members", "/groups/g/members/p", "/people/p", "/holds",
    ] {
      expect anonymous().get(path).status() == 401
    }
  })
}

test "every read ends a support on time, even if the job that clears it can't save" {
  with_server(() => {
    _ = put_group("crm", sales_rule, handover_hours: 1, percent: 50)
    _ = submit("ann:sales bo:sales")
    _ = submit("ann:legal bo:sales")
    _ = put_group("crm", sales_rule, handover_hours: 1, percent: 0)
    _ = submit("bo:sales")  // Ann's handover is held.
    _ = grant_for(1h, "crm", "cy")
    set_disk_fault(:error)

    for (pause, is_running) in [(59m, true), (1m, false)] {
      wait(pause)
      expect members_of("crm") == if is_running { "ann bo cy" } else { "bo" }
      expect members_at("crm", Clock.now()) == members_of("crm")
      expect reader().get("/holds").int_at("holds.size") == if is_running { 1 } else { 0 }
      for path in [
        "/groups/crm/members/ann", "/groups/crm/members/cy", "/people/ann", "/people/cy",
      ] {
        expect reader().get(path).status() == if is_running { 200 } else { 404 }
      }
    }
  })
}

test "a past list needs a time that has come, and a name with a group or entries" {
  with_server(() => {
    _ = put_group("crm", sales_rule)
    expect members_at("crm", Moment.epoch()) == ""
    expect reader().get("/groups/crm/members?at=2020-01-01T00:00:00%2B02:00").status() == 200
    expect list_at("nope", Clock.now()).status() == 404
    for at in ["", "March", "2020-01-01", "2020-02-30T00:00:00Z", "{Clock.now() + 1m}"] {
      reply = reader().get("/groups/crm/members?at={at}")
      expect reply.status() == 400 and reply.text_at("field") == "at"
    }
  })
}
