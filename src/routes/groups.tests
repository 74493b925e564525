import server/scenarios
import /src/scenes {
  admin, nightly, policy_with, put_group, reader, sales_rule, submit, with_server,
}

with scenarios

test "a group is created, changed and deleted" {
  with_server(() => {
    expect put_group("crm", sales_rule).status() == 201
    expect reader().get("/groups/crm").text_at("rules.0.departments.0") == "sales"
    expect put_group("crm", `{"name":"all"}`).status() == 200
    expect reader().get("/groups").text_at("groups.0.policy.rules.0.name") == "all"
    expect admin().delete("/groups/crm").status() == 204
    expect admin().delete("/groups/crm").status() == 404
    expect reader().get("/groups/crm").status() == 404
  })
}

test "a rule that looks like a slip is refused" {
  with_server(() => {
    for rules in [
      `{"name":"a","department":["sales"]}`,
      `{"name":"a","departments":null}`,
      `{"name":"a","departments":[]}`,
      `{"name":"a","min_level":3,"max_level":2}`,
      `{"name":"a"},{"name":"a"}`,
    ] {
      expect put_group("crm", rules).status() == 400
    }

    expect reader().get("/groups").int_at("groups.size") == 0
  })
}

test "a policy needs all three fields, a handover of up to a year and a threshold of up to 100" {
  with_server(() => {
    expect put_group("crm", sales_rule, handover_hours: 8760, percent: 100).status() == 201
    for (policy, field) in [
      (policy_with(sales_rule, handover_hours: 8761), "handover_hours"),
      (policy_with(sales_rule, handover_hours: -1), "handover_hours"),
      (policy_with(sales_rule, percent: 101), "max_removal_percent"),
      (policy_with(sales_rule, percent: -1), "max_removal_percent"),
      (`{"handover_hours":1,"max_removal_percent":1}`, "rules"),
      (`{"rules":[],"max_removal_percent":1}`, "handover_hours"),
      (`{"rules":[],"handover_hours":1}`, "max_removal_percent"),
    ] {
      reply = admin().put("/groups/crm", policy)
      expect reply.status() == 400 and reply.text_at("field") == field
    }

    expect reader().get("/groups/crm").body.trim()
      == policy_with(`{"name":"sales","departments":["sales"]}`, handover_hours: 8760, percent: 100)
  })
}

test "only an administrator changes a group" {
  with_server(() => {
    _ = put_group("crm", sales_rule)
    for caller in [reader(), nightly()] {
      expect caller.put("/groups/crm", policy_with("")).status() == 403
      expect caller.delete("/groups/crm").status() == 403
    }
  })
}

test "a group that has members isn't deleted" {
  with_server(() => {
    _ = put_group("crm", sales_rule)
    _ = submit("ann:sales")
    expect admin().delete("/groups/crm").text_at("error") == "not_empty"
  })
}
