#!/usr/bin/env python3
"""Takes the built server through a few nights, with the largest roster that it accepts."""
from service import DEPARTMENTS, LOCATIONS, PEOPLE, Server, promptly, staff

server = Server()
call, size = server.call, server.size

# The ids are as long as they may be, and the labels bring the roster near to its limit in bytes.
*everyone, one_too_many = staff(PEOPLE + 1, id_size=100, label_size=80)
ids = [each["id"] for each in everyone]


def add_group(name, **conditions):
    server.define(name, [{"name": name, **conditions}], percent=20, hours=24)


with server.on("data"):
    add_group("staff", min_level=1)
    for n, department in enumerate(sorted({each["department"] for each in everyone})):
        add_group(f"department-{n}", departments=[department])
    for n, location in enumerate(sorted({each["location"] for each in everyone})):
        add_group(f"location-{n}", locations=[location])

    call("PUT", "/roster", {"people": everyone + [one_too_many]}, status=400)
    assert sum(len(changes["joined"]) for changes in server.submit(everyone)) == 3 * PEOPLE
    assert server.submit(everyone) == []
    add_group("everyone")
    assert len(call("GET", f"/people/{ids[7]}")["memberships"]) == 4
    assert len(call("GET", "/groups")["groups"]) == DEPARTMENTS + LOCATIONS + 2

    moved = [{**each, "level": 0} for each in everyone[: PEOPLE // 5]]
    [changes] = server.submit(moved + everyone[len(moved) :])
    assert len(changes["handed_over"]) == PEOPLE // 5
    call("DELETE", f"/groups/staff/handovers/{ids[0]}", status=204)
    call("DELETE", "/groups/staff", status=409)

    # An empty export removes nobody, and its holds outlast a crash.
    assert not any(changes["left"] for changes in server.submit([]))
    server.restart()
    assert size("staff") == PEOPLE - 1

    [hold] = [hold for hold in call("GET", "/holds")["holds"] if hold["group"] == "staff"]
    assert server.confirm(hold)["left"] == hold["people"]
    assert (size("staff"), size("everyone")) == (0, PEOPLE)


def page(query):
    with promptly(f"the page at ?{query}", seconds=1):
        return call("GET", f"/history?{query}")["entries"]


def seqs(query):
    return [entry["seq"] for entry in page(query)]


# A first roster of a million memberships, and its history after a crash.
with server.on("million"):
    for n in range(10):
        add_group(f"all-{n}", min_level=1)
    server.submit(everyone)
    server.restart()

    assert seqs("") == list(range(1, 1001))
    assert seqs("after=999500") == list(range(999_501, 1_000_001))
    assert seqs("group=all-9") == list(range(900_001, 901_001))
    assert seqs(f"person={ids[64]}") == list(range(65, 1_000_000, PEOPLE))
    assert seqs(f"group=all-9&person={ids[-1]}") == [1_000_000]
    at = page("limit=1")[0]["at"]
    assert len(call("GET", f"/groups/all-9/members?at={at}")["members"]) == PEOPLE

    # One person leaves all ten groups, and nobody else gets an entry.
    report = call("DELETE", f"/roster/{ids[64]}")
    assert report["people"] == PEOPLE - 1
    assert [group["left"] for group in report["groups"]] == [[ids[64]]] * 10
    assert [entry["person"] for entry in page("after=1000000")] == [ids[64]] * 10
