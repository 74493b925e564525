#!/usr/bin/env python3
"""Cleans up after a wrong roster, with thousands of small calls."""
from service import PEOPLE, Server, at_once, person, promptly

server = Server()

with server.on("handovers"):
    server.define("crm", [{"name": "senior", "min_level": 1}], percent=20)
    right = [person(f"p{n}", level=int(n >= 3_000)) for n in range(PEOPLE)]
    server.submit(right)
    server.submit([{**each, "level": 1} for each in right])
    [changes] = server.submit(right)
    paths = [f"/groups/crm/handovers/{id}" for id in changes["handed_over"]]
    assert len(paths) == 3_000

    with promptly("ending 3,000 handovers"):
        at_once(8, lambda path: server.call("DELETE", path, status=204), paths)
    assert server.size("crm") == 97_000

with server.on("holds"):
    groups = [f"d{n}" for n in range(5_000)]
    at_once(8, lambda it: server.define(it, [{"name": it, "departments": [it]}], percent=10), groups)
    everyone = [person(f"p{n}", department=groups[n % 5_000]) for n in range(PEOPLE)]
    server.submit(everyone)
    holds = server.submit(everyone[15_000:])
    assert len(holds) == 5_000

    with promptly("confirming 5,000 holds"):
        reports = at_once(8, server.confirm, holds)
    assert [report["left"] for report in reports] == [hold["held"] for hold in holds]
    assert set(at_once(8, server.size, groups)) == {17}
    assert server.call("GET", "/holds") == {"holds": []}
