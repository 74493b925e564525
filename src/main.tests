// The whole server under races, faults and generated requests.
import tasks
import server/access_test { Customer }
import server/request_search
import server/scenarios { checkpoint, kill, move_clock, start }
import ./scenes {
  Company, admin, confirm, entries, four_sellers, grant_for, members_of, nightly, put_group, reader,
  sales_rule, submit, take_off, with_company, with_server,
}

with scenarios

// Each group has four members, and may lose a quarter of them.
const one_group = Company { people: four_sellers, percent: 25 }
const two_groups = Company { ..one_group, groups: [("crm", sales_rule), ("wiki", sales_rule)] }

test "the same roster sent twice at once is applied once" {
  with_company(one_group, () => {
    changed =
      simulate(only: [], () => tasks.map_index(2, _ => submit("ann:sales").int_at("groups.size")))
    expect changed.sorted() == [0, 1]
    expect reader().get("/holds").int_at("holds.size") == 1
  })
}

test "confirmations that race a roster remove only people who were shown and are still gone" {
  with_company(one_group, () => {
    hold = submit("ann:sales bo:sales").text_at("groups.0.hold")
    statuses = simulate(only: [], () => tasks.map_index(3, i => {
      if i == 0 { return submit("cy:sales").status() }
      confirm("crm", hold).status()
    }))

    expect statuses.sorted() == [200, 200, 404]
    expect members_of("crm") == "ann bo cy"
    expect reader().get("/holds").json_at("holds.0.people") == `["ann","bo"]`
  })
}

test "whatever fails, a roster reaches every group or none, and can be sent again" {
  with_company(two_groups, () => {
    tonight = "ann:sales bo:sales cy:sales ed:sales"
    reply = simulate(() => submit(tonight))

    is_saved = reader().get("/people/ed").status() == 200
    if reply.end is :status(200) { expect is_saved }
    for group in ["crm", "wiki"] {
      expect members_of(group) == if is_saved { "ann bo cy ed" } else { "ann bo cy di" }
    }

    expect entries().size == if is_saved { 12 } else { 8 }
    expect submit(tonight).int_at("groups.size") == if is_saved { 0 } else { 2 }
    expect entries().size == 12
  })
}

test "the same person taken off twice at once leaves once" {
  with_company(one_group, () => {
    statuses = simulate(only: [], () => tasks.map_index(2, _ => take_off("di").status()))
    expect statuses.sorted() == [200, 404]
    expect members_of("crm") == "ann bo cy" and entries().size == 5
  })
}

test "departures that are sent at once are each judged alone against the threshold" {
  with_server(() => {
    _ = put_group("all", `{"name":"all"}`, percent: 10)
    _ = submit(List.filled_by(100, i => "p{i}:sales").join(" "))
    replies = tasks.map_index(100, i => take_off("p{i}"))
    expect replies.all(reply => reply.status() == 200)
    expect replies.sum(reply => reply.int_at("groups.0.left.size")) == 91

    holds = reader().get("/holds")
    expect holds.int_at("holds.size") == 9
    held = List.filled_by(9, i => holds.text_at("holds.{i}.people.0"))
    expect members_of("all") == held.sorted().join(" ")
  })
}

test "departures that race each other and a roster are each applied once" {
  with_company(Company { people: four_sellers }, () => {
    departed = simulate(only: [], () => tasks.map_index(3, i => {
      reply = if i == 2 { submit("ann:sales") } else { take_off(["cy", "di"][i]) }
      if reply.status() == 404 { 0 } else { reply.int_at("departed") }
    }))

    expect departed.sum() == 3
    expect members_of("crm") == "ann" and entries().size == 7
  })
}

test "whatever fails, a departure reaches every group or none, and can be sent again" {
  with_company(two_groups, () => {
    reply = simulate(() => take_off("di"))

    is_saved = reader().get("/people/di").status() == 404
    if reply.end is :status(200) { expect is_saved }
    for group in ["crm", "wiki"] {
      expect members_of(group) == if is_saved { "ann bo cy" } else { "ann bo cy di" }
    }

    expect entries().size == if is_saved { 10 } else { 8 }
    expect take_off("di").status() == if is_saved { 404 } else { 200 }
    expect entries().size == 10
  })
}

test "what's read while a roster races an expiry is the start of the final history" {
  with_company(one_group, () => {
    _ = grant_for(1h, "crm", "ed")
    move_clock(1h)
    pages = simulate(only: [], () => tasks.map_index(3, i => {
      if i == 0 { _ = submit("{four_sellers} ed:sales") }
      entries("after=5")
    }))

    final = entries("after=5")
    expect final.map(it => "{it.change.name} {it.cause.name}") == ["left expiry", "joined roster"]
    for page in pages { expect page.size > 0 and page == final[..page.size] }
  })
}

fn set_up_customer(name: Str) -> Customer {
  Company { ..one_group, groups: [(name, sales_rule)] }.set_up()
  _ = grant_for(24h, name, "ed")
  hold = submit("ann:legal bo:legal cy:sales di:sales").text_at("groups.0.hold")
  _ = confirm(name, hold)
  _ = admin().delete("/groups/{name}/handovers/bo")
  _ = submit("ann:legal")
  Customer { people: [admin(), nightly(), reader()] }
}

test "no sequence of requests breaks a rule or panics" (seed: request_search.Seed) {
  set_time_limit(120s)
  request_search.run(with_server, seed, set_up_customer)
}

test "the server doesn't start if one token has two roles" {
  (setting, role) =
    each(("ROSTER_TOKENS", "admin"), ("READER_TOKENS", "admin"), ("READER_TOKENS", "nightly"))

  with_server(() => {
    kill()
    since = checkpoint()
    start(["{setting}=own:own-token-0123456789,copied:{role}-token-0123456789"])
    expect since.exit_codes() == [2]
    expect since.was_logged(setting) and not since.was_logged("token-0123456789")
  })
}

// This covers routes that are added later too.
test "a reader can't write, and the nightly job can only change the roster" {
  set_time_limit(120s)
  access_test.run(with_server, set_up_roles, [
    :shared("/*"),
    // Any other roster undoes what these act on, so their own tests check their roles.
    :untested("DELETE /groups/:name/handovers/:person"),
    :untested("POST /groups/:name/holds/:hold/confirm"),
  ])
}

fn set_up_roles(name: Str) -> Customer {
  Customer {
    ..set_up_customer(name),
    refused: [
      (reader(), "POST PUT PATCH DELETE /*"),
      (nightly(), "POST PUT PATCH DELETE /* except /roster /roster/:person"),
    ],
  }
}
