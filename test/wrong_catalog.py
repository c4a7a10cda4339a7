#!/usr/bin/env python3
"""Takes back a wrong catalog of 30,000 items, with 200 stores and 500 MB of memory."""
import time

from harness import Office, Register, Server, list_of

STORES = [f"s{j}" for j in range(200)]


def items_from(first):
    return [f"{first + i:013}" for i in range(30_000)]


def catalog(items):
    own = [(item, 179, store) for j, store in enumerate(STORES) for item in items[j % 30 :: 30]]
    return [(item, 199) for item in items] + own


right, wrong = items_from(0), items_from(30_000)
right_list = dict.fromkeys(right, 199) | dict.fromkeys(right[7::30], 179)
for restarts in False, True:
    with Server(STORES, STET_MEMORY="500000000", DATA=f"data-{restarts}") as server:
        office = Office()
        office.load(catalog(right))
        time.sleep(3)
        office.publish([(item, "-") for item in right] + catalog(wrong))
        time.sleep(3)
        misled = Register("s7")
        misled.catch_up_by_stamp()
        assert misled.version == 49

        if restarts:
            server.restart()
            office.connect()
            misled.connect()
        office.undo()
        assert office.ask("STATUS") == ["OK", "50", "50"]
        misled.catch_up_by_stamp()
        assert misled.prices == list_of("s7") == right_list
        office.append([(right[0], 189)])
