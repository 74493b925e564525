#!/usr/bin/env python3
"""Takes the built server through a few nights, with the largest roster that it accepts."""
import json
import os
import subprocess
import time
import urllib.error
import urllib.request

PEOPLE = 100_000
DEPARTMENTS = 200
LOCATIONS = 50
TOKEN = "admin-token-0123456789"

opener = urllib.request.build_opener(urllib.request.ProxyHandler({}))


def call(method, path, body=None, status=200):
    request = urllib.request.Request(
        os.environ["URL"] + path,
        method=method,
        data=None if body is None else json.dumps(body).encode(),
        headers={"authorization": f"Bearer {TOKEN}", "content-type": "application/json"},
    )
    began = time.monotonic()
    try:
        reply = opener.open(request, timeout=300)
    except urllib.error.HTTPError as refusal:
        reply = refusal
    text = reply.read()
    took = time.monotonic() - began
    if took > 0.25:
        print(f"{method} {path}: {took:.1f} s", flush=True)
    assert reply.status == status, (method, path, reply.status, text[:300])
    return json.loads(text) if text.startswith(b"{") else None


def start(data="data"):
    with open("server.log", "a") as log:
        server = subprocess.Popen(
            [os.environ["PROGRAM"]],
            env={**os.environ, "ADMIN_TOKENS": f"admin:{TOKEN}", "DATA": data},
            stderr=log,
        )
    deadline = time.monotonic() + 120
    while server.poll() is None and time.monotonic() < deadline:
        try:
            call("GET", "/healthz")
            return server
        except OSError:
            time.sleep(0.1)
    server.kill()
    raise SystemExit("the server didn't start: " + open("server.log").read()[-2000:])


def person_id(n):
    return f"{n:0100}"  # as long as an id may be


def roster(numbers, moved=()):
    return {"people": [
        {
            "id": person_id(n),
            "department": f"Department {n % DEPARTMENTS:070}",
            "location": f"Location {n // DEPARTMENTS % LOCATIONS:070}",
            "level": 0 if n in moved else 1,
        }
        for n in numbers
    ]}


def define(group, **conditions):
    rules = [{"name": group, **conditions}]
    policy = {"rules": rules, "handover_hours": 24, "max_removal_percent": 20}
    call("PUT", f"/groups/{group}", policy, status=201)


def size(group):
    return len(call("GET", f"/groups/{group}/members")["members"])


server = start()
try:
    define("staff", min_level=1)
    for n in range(DEPARTMENTS):
        define(f"department-{n}", departments=[f"Department {n:070}"])
    for n in range(LOCATIONS):
        define(f"location-{n}", locations=[f"Location {n:070}"])

    call("PUT", "/roster", roster(range(PEOPLE + 1)), status=400)
    report = call("PUT", "/roster", roster(range(PEOPLE)))
    assert sum(len(group["joined"]) for group in report["groups"]) == 3 * PEOPLE
    assert call("PUT", "/roster", roster(range(PEOPLE)))["groups"] == []
    define("everyone")
    assert len(call("GET", f"/people/{person_id(7)}")["memberships"]) == 4
    assert len(call("GET", "/groups")["groups"]) == DEPARTMENTS + LOCATIONS + 2

    [changes] = call("PUT", "/roster", roster(range(PEOPLE), moved=range(PEOPLE // 5)))["groups"]
    assert len(changes["handed_over"]) == PEOPLE // 5
    call("DELETE", f"/groups/staff/handovers/{person_id(0)}", status=204)
    call("DELETE", "/groups/staff", status=409)

    # An empty export removes nobody, and its holds outlast a crash.
    report = call("PUT", "/roster", roster([]))
    assert not any(group["left"] for group in report["groups"])
    server.kill()
    server.wait()
    server = start()
    assert size("staff") == PEOPLE - 1

    [hold] = [hold for hold in call("GET", "/holds")["holds"] if hold["group"] == "staff"]
    assert call("POST", f"/groups/staff/holds/{hold['hold']}/confirm")["left"] == hold["people"]
    assert (size("staff"), size("everyone")) == (0, PEOPLE)
finally:
    server.kill()
    server.wait()


def page(query):
    began = time.monotonic()
    entries = call("GET", f"/history?{query}")["entries"]
    assert time.monotonic() - began < 1, query
    return entries


def seqs(query):
    return [entry["seq"] for entry in page(query)]


# A first roster of a million memberships, and its history after a crash.
server = start("million")
try:
    for n in range(10):
        define(f"all-{n}", min_level=1)
    call("PUT", "/roster", roster(range(PEOPLE)))
    server.kill()
    server.wait()
    server = start("million")

    assert seqs("") == list(range(1, 1001))
    assert seqs("after=999500") == list(range(999_501, 1_000_001))
    assert seqs("group=all-9") == list(range(900_001, 901_001))
    assert seqs(f"person={person_id(64)}") == list(range(65, 1_000_000, PEOPLE))
    assert seqs(f"group=all-9&person={person_id(PEOPLE - 1)}") == [1_000_000]
    at = page("limit=1")[0]["at"]
    assert len(call("GET", f"/groups/all-9/members?at={at}")["members"]) == PEOPLE

    # One person leaves all ten groups, and nobody else gets an entry.
    report = call("DELETE", f"/roster/{person_id(64)}")
    assert report["people"] == PEOPLE - 1
    assert [group["left"] for group in report["groups"]] == [[person_id(64)]] * 10
    assert [entry["person"] for entry in page("after=1000000")] == [person_id(64)] * 10
finally:
    server.kill()
    server.wait()
