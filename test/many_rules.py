#!/usr/bin/env python3
"""Checks that a roster isn't refused because a group's members meet many rules."""
import random

from service import PEOPLE, Server, person

server = Server()


def staff(count, id_size, label_size):
    return [
        person(f"{n:0{id_size}}", f"{n % 200:0{label_size}}", f"{n % 50:0{label_size}}")
        for n in range(count)
    ]


for rules, name_size, id_size, label_size in [(12, 40, 36, 40), (16, 40, 36, 40), (4, 100, 100, 80)]:
    with server.on("data"):
        server.define("all", [{"name": f"{n:0{name_size}}"} for n in range(rules)], percent=50)
        everyone = staff(PEOPLE, id_size, label_size)
        server.submit(everyone)
        [first] = server.submit(everyone[:10_000])
        [second] = server.submit([])
        assert (len(first["held"]), len(second["held"])) == (90_000, 10_000)
        assert first["hold"] != second["hold"]
        assert server.size("all") == PEOPLE
        server.restart()
        assert server.size("all") == PEOPLE

        for changes in first, second:
            assert server.confirm(changes)["left"] == changes["held"]
        assert server.size("all") == 0

# Whatever the sizes of a policy's rules, up to the 64 KiB that a request allows, the members'
# supports may come to more than the store's 64 MiB for a row, in each state that they can be in.
draw = random.Random(0)
for name_size in [100, draw.randint(10, 39), draw.randint(40, 99)]:
    most = 65_000 // (name_size + len('{"name": "", "min_level": 1}, '))
    rules = most if name_size == 100 else draw.randint(50, most)
    names = [f"{n:0{name_size}}" for n in range(rules)]
    count = (70 << 20) // (rules * name_size)
    everyone = staff(count, draw.randint(6, 100), draw.randint(3, 80))
    with server.on("data"):
        server.define("all", [{"name": name, "min_level": 1} for name in names], percent=0)
        assert len(server.submit(everyone)[0]["joined"]) == count
        [moved] = server.submit([{**each, "level": 0} for each in everyone])
        assert len(server.confirm(moved)["handed_over"]) == count
        assert len(server.submit([])[0]["held"]) == count
        server.restart()
        [support] = server.call("GET", f"/groups/all/members/{everyone[-1]['id']}")["supports"]
        assert support["kind"] == "handover" and support["rules"] == names and support["hold"]
