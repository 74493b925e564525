#!/usr/bin/env python3
"""Takes the built server through a few nights, with the largest roster that it accepts."""
import time

from service import PEOPLE, Server

DEPARTMENTS = 200
LOCATIONS = 50

server = Server()
call, size = server.call, server.size


def person_id(n):
    return f"{n:0100}"  # as long as an id may be


def roster(numbers, moved=()):
    return {"people": [
        {
            "id": person_id(n),
            "department": f"Department {n % DEPARTMENTS:070}",
            "location": f"Location {n // DEPARTMENTS % LOCATIONS:070}",
            "level": 0 if n in moved else 1,
        }
        for n in numbers
    ]}


def define(group, **conditions):
    rules = [{"name": group, **conditions}]
    policy = {"rules": rules, "handover_hours": 24, "max_removal_percent": 20}
    call("PUT", f"/groups/{group}", policy, status=201)


with server.on("data"):
    define("staff", min_level=1)
    for n in range(DEPARTMENTS):
        define(f"department-{n}", departments=[f"Department {n:070}"])
    for n in range(LOCATIONS):
        define(f"location-{n}", locations=[f"Location {n:070}"])

    call("PUT", "/roster", roster(range(PEOPLE + 1)), status=400)
    report = call("PUT", "/roster", roster(range(PEOPLE)))
    assert sum(len(group["joined"]) for group in report["groups"]) == 3 * PEOPLE
    assert call("PUT", "/roster", roster(range(PEOPLE)))["groups"] == []
    define("everyone")
    assert len(call("GET", f"/people/{person_id(7)}")["memberships"]) == 4
    assert len(call("GET", "/groups")["groups"]) == DEPARTMENTS + LOCATIONS + 2

    [changes] = call("PUT", "/roster", roster(range(PEOPLE), moved=range(PEOPLE // 5)))["groups"]
    assert len(changes["handed_over"]) == PEOPLE // 5
    call("DELETE", f"/groups/staff/handovers/{person_id(0)}", status=204)
    call("DELETE", "/groups/staff", status=409)

    # An empty export removes nobody, and its holds outlast a crash.
    report = call("PUT", "/roster", roster([]))
    assert not any(group["left"] for group in report["groups"])
    server.restart()
    assert size("staff") == PEOPLE - 1

    [hold] = [hold for hold in call("GET", "/holds")["holds"] if hold["group"] == "staff"]
    assert call("POST", f"/groups/staff/holds/{hold['hold']}/confirm")["left"] == hold["people"]
    assert (size("staff"), size("everyone")) == (0, PEOPLE)


def page(query):
    began = time.monotonic()
    entries = call("GET", f"/history?{query}")["entries"]
    assert time.monotonic() - began < 1, query
    return entries


def seqs(query):
    return [entry["seq"] for entry in page(query)]


# A first roster of a million memberships, and its history after a crash.
with server.on("million"):
    for n in range(10):
        define(f"all-{n}", min_level=1)
    call("PUT", "/roster", roster(range(PEOPLE)))
    server.restart()

    assert seqs("") == list(range(1, 1001))
    assert seqs("after=999500") == list(range(999_501, 1_000_001))
    assert seqs("group=all-9") == list(range(900_001, 901_001))
    assert seqs(f"person={person_id(64)}") == list(range(65, 1_000_000, PEOPLE))
    assert seqs(f"group=all-9&person={person_id(PEOPLE - 1)}") == [1_000_000]
    at = page("limit=1")[0]["at"]
    assert len(call("GET", f"/groups/all-9/members?at={at}")["members"]) == PEOPLE

    # One person leaves all ten groups, and nobody else gets an entry.
    report = call("DELETE", f"/roster/{person_id(64)}")
    assert report["people"] == PEOPLE - 1
    assert [group["left"] for group in report["groups"]] == [[person_id(64)]] * 10
    assert [entry["person"] for entry in page("after=1000000")] == [person_id(64)] * 10
