import time
import server/scenarios { move_clock, wait }
import /src/scenes { Company, admin, grant_for, members_of, nightly, reader, submit, with_company }

with scenarios

test "an exception outlasts every roster, and ends for good when it expires" {
  with_company(Company {}, () => {
    expect grant_for(24h, "crm", "ann").status() == 201

    // She was in already, so she doesn't join.
    expect submit("ann:sales").int_at("groups.size") == 0
    expect reader().get("/groups/crm/members").int_at("members.0.supports.size") == 2
    expect members_of("crm") == "ann"
    expect submit("").int_at("groups.size") == 0

    wait(23h)
    member = reader().get("/groups/crm/members/ann")
    expect member.json_at("on_roster") == "false"
    expect member.text_at("supports.0.kind") == "exception"
    expect member.text_at("supports.0.granted_by") == "admin"
    expect reader().get("/people/ann").text_at("memberships.0.supports.0.reason") == "audit"

    wait(65m)
    expect members_of("crm") == ""
    move_clock(-12h)
    expect members_of("crm") == ""
  })
}

test "a membership lasts until the later of its exception and its handover" {
  with_company(Company {}, () => {
    _ = submit("ann:sales bo:sales")
    _ = grant_for(24h, "crm", "ann")
    _ = grant_for(72h, "crm", "bo")
    _ = submit("ann:legal bo:legal")
    for members in ["ann bo", "bo", ""] {
      wait(24h)
      expect members_of("crm") == members
    }
  })
}

test "an exception is extended, and then revoked" {
  with_company(Company {}, () => {
    _ = grant_for(1h, "crm", "ann")
    expect grant_for(5h, "crm", "ann").status() == 200
    wait(2h)
    expect admin().delete("/groups/crm").status() == 409
    expect nightly().delete("/groups/crm/exceptions/ann").status() == 403
    expect admin().delete("/groups/crm/exceptions/ann").status() == 204
    expect admin().delete("/groups/crm/exceptions/ann").status() == 404
    expect members_of("crm") == ""
  })
}

test "an exception needs an administrator, a group, a reason and a time to come" {
  with_company(Company {}, () => {
    path = "/groups/crm/exceptions/o'neil@example.com"
    distant = `{"reason":"audit","until":"9999-12-31T23:59:59Z"}`
    expect nightly().put(path, distant).status() == 403
    expect grant_for(1h, "other", "ann").status() == 404
    expect grant_for(-1ms, "crm", "ann").text_at("error") == "in_the_past"
    expect admin().put(path, `{"reason":"audit"}`).status() == 400
    expect admin().put(path, distant.replace("audit", " ")).status() == 400
    expect members_of("crm") == ""
    expect admin().put(path, distant).status() == 201
    expect members_of("crm") == "o'neil@example.com"
  })
}

test "an expiry that falls after the year 9999 in UTC is refused" {
  with_company(Company {}, () => {
    body = `{"reason":"audit","until":"9999-12-31T23:59:59-05:00"}`
    reply = admin().put("/groups/crm/exceptions/ann", body)
    expect reply.status() == 400 and reply.text_at("field") == "until"
    expect members_of("crm") == ""
  })
}

type Hour = Int where 0 <= it <= 23

test "an expiry is accepted exactly if it can be shown in RFC 3339" (hour: Hour, offset: Hour) {
  until = "{each(2030, 9999)}-12-31T{hour.zero_pad(2)}:00:00{each("+", "-")}{offset.zero_pad(2)}:00"
  with_company(Company {}, () => {
    body = json.object().put("reason", "audit").put("until", until).finish()
    is_accepted = admin().put("/groups/crm/exceptions/ann", body).status() == 201
    shown = if is_accepted {
      some(reader().get("/groups/crm/members/ann").text_at("supports.0.until"))
    } else {
      none
    }

    expect shown == time.parse(until).map(it => time.format(it))
  })
}
