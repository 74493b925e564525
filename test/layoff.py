#!/usr/bin/env python3
"""Takes 300 people off the largest roster at once."""
from service import PEOPLE, Server, at_once, person, promptly

server = Server()
groups = [f"all-{n}" for n in range(10)]
leavers = [f"p{n * 300}" for n in range(300)]

with server.on("data"):
    for group in groups:
        server.define(group, [{"name": "all"}], percent=20)
    server.submit([person(f"p{n}") for n in range(PEOPLE)])

    with promptly("300 departures"):
        reports = at_once(300, lambda id: server.call("DELETE", f"/roster/{id}"), leavers)
    for id, report in zip(leavers, reports):
        assert report["departed"] == 1
        assert [(it["group"], it["left"]) for it in report["groups"]] == [(it, [id]) for it in groups]

    assert [server.size(group) for group in groups] == [99_700] * 10
    server.restart()
    assert [server.size(group) for group in groups] == [99_700] * 10
    last = server.call("GET", "/history?after=999999&limit=10000")
    assert last["next"] == 1_003_000
    assert [entry["cause"] for entry in last["entries"]] == ["roster"] + ["departure"] * 3_000
