import json
import server/scenarios { start }
import ./older { OlderData, with_older_data }
import ./scenes {
  confirm, entries, history_lines, list_at, members_at, members_of, put_group, reader, stop_for,
  submit, support_of, supports_in,
}

with scenarios

test "whatever fails, the first start on older data records its members once" {
  set_time_limit(120s)
  older = OlderData {
    people: "ann:İzmir:rule bo:Oslo:48",
    groups: ["crm", "wiki"],
    exceptions: ["cy"],
  }

  with_older_data(older, () => {
    simulate(() => start([]))
    stop_for(1h)
    stop_for(1h)

    expect history_lines() == [
      "1 crm ann joined opening -",
      "2 crm bo joined opening -",
      "3 wiki ann joined opening -",
      "4 wiki bo joined opening -",
    ]
    at = entries()[0].at
    expect entries().all(it => it.at == at)
    expect supports_in(2) == support_of("crm", "bo")
    expect members_at("crm", at) == "ann bo"
    refusal = list_at("crm", at - 1s)
    expect refusal.status() == 400 and refusal.text_at("error") == "before_history"

    stop_for(48h)
    expect history_lines("after=4") == ["5 crm bo left expiry -", "6 wiki bo left expiry -"]
  })
}

test "whatever fails, the first start admits someone whose label differed by a dot, once" {
  set_time_limit(120s)
  with_older_data(OlderData { people: "ann:İzmir:rule bo:izmir:-", history: :complete }, () => {
    saved_by = Clock.now() - 2h
    simulate(() => start([]))
    stop_for(1h)
    expect members_of("crm") == "ann bo"
    expect submit("ann:sales:İzmir bo:sales:izmir").body.trim()
      == `{"people":2,"hired":0,"transferred":0,"departed":0,"groups":[]}`
    stop_for(1h)

    expect history_lines() == ["1 crm ann joined roster nightly", "2 crm bo joined opening -"]
    expect entries()[0].at <= saved_by
    expect members_at("crm", entries()[0].at) == "ann"
    expect members_at("crm", entries()[0].at - 1s) == ""
  })
}

// Al, Bo and Cy were taken for transfers, and Al's handover ran out before the start.
const mistaken = "al:İZMİR:1 bo:İZMİR:48 cy:İZMİR:held di:Oslo:48 ed:Oslo:held fi:Oslo:1"

test "the first start takes nothing from anyone, and records earlier expiries first" {
  with_older_data(OlderData { people: mistaken, history: :complete }, () => {
    start([])
    expect history_lines("after=6") == [
      "7 crm al left expiry -",
      "8 crm fi left expiry -",
      "9 crm al joined opening -",
      "10 crm bo changed opening -",
      "11 crm cy changed opening -",
    ]
    for person in ["al", "bo", "cy"] {
      expect support_of("crm", person) == `[{"kind":"rule","rules":["office"]}]`
    }

    expect support_of("crm", "di") == supports_in(4) and support_of("crm", "ed") == supports_in(5)
    expect confirm("crm", "h").json_at("handed_over") == `["ed"]`

    // Bo's handover was only set aside.
    hold = put_group("crm", "").text_at("hold")
    _ = confirm("crm", hold)
    expect support_of("crm", "bo") == supports_in(2)
  })
}

test "data from before the history gets one entry for each member, including the new ones" {
  with_older_data(OlderData { people: mistaken }, () => {
    start([])
    expect entries().map(it => it.person) == ["al", "bo", "cy", "di", "ed"]
    for entry in entries() {
      expect entry.change is :joined and entry.cause is :opening and entry.at == entries()[0].at
      expect json.encode(entry.supports) == support_of("crm", entry.person)
    }

    expect support_of("crm", "bo") == `[{"kind":"rule","rules":["office"]}]`
  })
}

test "an opening that an older release began is finished at its time, before anyone is admitted" {
  people = "ann:İzmir:rule bo:Oslo:1 cy:izmir:-"
  with_older_data(OlderData { people, groups: ["crm", "wiki"], history: :interrupted }, () => {
    start([])
    expect history_lines() == [
      "1 crm ann joined opening -",
      "2 crm bo joined opening -",
      "3 wiki ann joined opening -",
      "4 wiki bo joined opening -",
      "5 crm bo left expiry -",
      "6 wiki bo left expiry -",
      "7 crm cy joined opening -",
      "8 wiki cy joined opening -",
    ]
    expect entries()[3].at == entries()[0].at
  })
}

test "older data with no group has a time before its history, unless it has nothing at all" {
  (older, status) = each(
    (OlderData { groups: [], people: "ann:Oslo:-" }, 400),
    (OlderData { groups: [], exceptions: ["cy"] }, 400),
    (OlderData { groups: [] }, 404),
  )

  with_older_data(older, () => {
    start([])
    expect entries().is_empty()
    reply = reader().get("/groups/crm/members?at=2020-01-01T00:00:00Z")
    expect reply.status() == status
    if status == 400 { expect reply.text_at("error") == "before_history" }
  })
}
