#!/usr/bin/env python3
"""Holds and confirms the removal of 100,000 people, who each meet several rules with long names."""
from service import PEOPLE, Server, staff

server = Server()

for rules, name_size, id_size, label_size in [(12, 40, 36, 40), (16, 40, 36, 40), (4, 100, 100, 80)]:
    with server.on("data"):
        server.define("all", [{"name": f"{n:0{name_size}}"} for n in range(rules)], percent=50)
        everyone = staff(PEOPLE, id_size, label_size)
        server.submit(everyone)
        [first] = server.submit(everyone[:10_000])
        [second] = server.submit([])
        assert (len(first["held"]), len(second["held"])) == (90_000, 10_000)
        assert first["hold"] != second["hold"]
        assert server.size("all") == PEOPLE
        server.restart()
        assert server.size("all") == PEOPLE

        for changes in first, second:
            assert server.confirm(changes)["left"] == changes["held"]
        assert server.size("all") == 0
