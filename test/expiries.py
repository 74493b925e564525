#!/usr/bin/env python3
"""Checks that calls don't wait long for many exceptions that have just run out."""
import itertools
import time
from datetime import datetime, timedelta, timezone

from service import Server, at_once, person, promptly

server = Server()


def now():
    return datetime.now(timezone.utc)


def wait_until(moment):
    time.sleep(max((moment - now()).total_seconds(), 0))


def grant_all(grants, first):
    """Returns whether all of them were saved before the first ran out."""
    def grant(each):
        offset, group, id = each
        body = {"reason": "Contract", "until": (first + offset).isoformat()}
        if now() < first - timedelta(seconds=2):
            server.call("PUT", f"/groups/{group}/exceptions/{id}", body, status=201)

    at_once(8, grant, grants)
    return now() < first - timedelta(seconds=2)


def entries_after(seq):
    page = server.call("GET", f"/history?after={seq}&limit=10000")
    return page["entries"] and page["entries"] + entries_after(page["next"])


def check(what, grants, is_stopped):
    """Each grant is how long after the first it runs out, its group and its person."""
    groups = {group for _, group, _ in grants} - {"all"}
    lead = timedelta(seconds=3 + len(grants) / 2_000)

    # On a slow machine, the first runs out too soon, so this starts again with more time.
    for attempt in itertools.count():
        with server.on("data"):
            server.define("all", [{"name": "all"}], percent=25)
            at_once(8, lambda group: server.define(group, [], percent=25), groups)
            server.submit([person(f"p{n}") for n in range(100)])
            first = now() + lead * 2**attempt
            if grant_all(grants, first):
                return check_expiries(what, grants, first, is_stopped)


def check_expiries(what, grants, first, is_stopped):
    if is_stopped:
        server.kill()
    wait_until(first + max(grants)[0] + timedelta(milliseconds=10))
    if is_stopped:
        server.start()
    with promptly(what):
        at_once(2, lambda it: server.call(*it), [("GET", "/history"), ("DELETE", "/roster/p1")])

    *expiries, departure = entries_after(100 + len(grants))
    assert {(entry["change"], entry["cause"]) for entry in expiries} == {("left", "expiry")}
    assert [
        (datetime.fromisoformat(entry["at"]) - first, entry["group"], entry["person"])
        for entry in expiries
    ] == sorted(grants)
    assert (departure["seq"], departure["cause"]) == (101 + 2 * len(grants), "departure")
    assert server.size("all") == 99


step = timedelta(microseconds=100)
check("50,000 times", [(n * step, "all", f"c{n}") for n in range(50_000)], is_stopped=True)
check("10,000 groups", [(0 * step, f"g{n}", "cy") for n in range(10_000)], is_stopped=False)
