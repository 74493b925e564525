#!/usr/bin/env python3
"""Checks that no policy, up to the largest, gets a roster refused for its size.

Whatever the sizes of a policy's rules, up to the 64 KiB that a request allows, the members' supports
may come to more than the store's 64 MiB for a row, in each state that they can be in.
"""
import random

from service import Server, staff

server = Server()
draw = random.Random(0)
for name_size in [100, draw.randint(10, 39), draw.randint(40, 99)]:
    most = 65_000 // (name_size + len('{"name": "", "min_level": 1}, '))
    rules = most if name_size == 100 else draw.randint(50, most)
    names = [f"{n:0{name_size}}" for n in range(rules)]
    count = (70 << 20) // (rules * name_size)
    everyone = staff(count, draw.randint(6, 100), draw.randint(3, 80))
    with server.on("data"):
        server.define("all", [{"name": name, "min_level": 1} for name in names], percent=0)
        assert len(server.submit(everyone)[0]["joined"]) == count
        [moved] = server.submit([{**each, "level": 0} for each in everyone])
        assert len(server.confirm(moved)["handed_over"]) == count
        assert len(server.submit([])[0]["held"]) == count
        server.restart()
        [support] = server.call("GET", f"/groups/all/members/{everyone[-1]['id']}")["supports"]
        assert support["kind"] == "handover" and support["rules"] == names and support["hold"]
