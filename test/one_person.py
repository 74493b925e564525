#!/usr/bin/env python3
"""Checks that no call about one person gets much slower as their group grows.

Two servers have the same group, with a hundred times as many members in one, in each state that a
member can be in. They take turns at each call, so that other work on the machine slows both alike.
"""
import statistics
import time

from service import PEOPLE, Server, person

ROUNDS = 25
GRANT = {"reason": "Audit", "until": "2100-01-01T00:00:00Z"}


def set_up(server, count):
    """Makes a quarter each of members who are matched, in a handover, held, or both of those."""
    def roster(levels):
        return [person(f"{kind}{n}", level=level) for kind, level in levels for n in range(count // 4)]

    for group in "all", "lax":
        server.define(group, [{"name": "all", "min_level": 1}], percent=100)
    server.submit(roster([("matched", 1), ("moved", 1), ("held", 1), ("both", 1)]))
    server.submit(roster([("matched", 1), ("moved", 0), ("held", 1), ("both", 0)]))
    policy = server.call("GET", "/groups/all")
    server.call("PUT", "/groups/all", {**policy, "max_removal_percent": 0})
    server.submit(roster([("matched", 1), ("moved", 0)]))


def take_off(server, n):
    held, removed = server.call("DELETE", f"/roster/matched{n}")["groups"]
    assert held["held"] == removed["left"] == [f"matched{n}"]
    server.holds.append(held)


CALLS = {
    "look up a member": lambda server, n: server.call("GET", f"/groups/all/members/held{n}"),
    "look up a person": lambda server, n: server.call("GET", f"/people/moved{n}"),
    "read their history": lambda server, n: server.call("GET", f"/history?person=moved{n}"),
    "grant": lambda server, n: server.call("PUT", f"/groups/all/exceptions/held{n}", GRANT, 201),
    "revoke": lambda server, n: server.call("DELETE", f"/groups/all/exceptions/held{n}", None, 204),
    "end a handover": lambda server, n: server.call(
        "DELETE", f"/groups/all/handovers/moved{n}", None, 204
    ),
    "end a held handover": lambda server, n: server.call(
        "DELETE", f"/groups/all/handovers/both{n}", None, 204
    ),
    "take off": take_off,
    "confirm their hold": lambda server, n: server.confirm(server.holds[n]),
    "confirm it again": lambda server, n: server.call(
        "POST", f"/groups/all/holds/{server.holds[n]['hold']}/confirm", None, 404
    ),
    "take off in a handover": lambda server, n: server.call("DELETE", f"/roster/moved{ROUNDS + n}"),
}


def timed(call, server, n):
    began = time.monotonic()
    call(server, n)
    return time.monotonic() - began


small, large = Server(), Server(port_offset=1)
with small.on("small"), large.on("large"):
    for server, count in (small, PEOPLE // 100), (large, PEOPLE):
        server.holds = []
        set_up(server, count)

    slow = []
    for name, call in CALLS.items():
        times = [(timed(call, small, n), timed(call, large, n)) for n in range(ROUNDS)]
        in_small, in_large = (1000 * statistics.median(each) for each in zip(*times))
        print(f"{name}: {in_small:.1f} ms, and {in_large:.1f} ms in the large group", flush=True)
        if in_large > 3 * in_small + 5:
            slow.append(name)
    assert not slow, slow
