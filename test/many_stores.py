#!/usr/bin/env python3
"""Checks that snapshots, merges and cleanup carry on with 250,000 items and 2,000 stores."""
import time

from harness import Office, Server, list_of, load_full_chain

STORES = [f"s{j}" for j in range(2_000)]

with Server(STORES):
    office = Office()
    load_full_chain(office, STORES, pause=3)
    for _ in range(3):
        for _ in range(1_100):
            office.append([("x000001", office.latest + 1)])
        time.sleep(6)

    pieces = office.pieces()
    assert max(end for start, end in pieces if start == 0) > 2_345, "there's no new snapshot"
    assert any(start > 2_345 and end - start == 8 for start, end in pieces), "nothing is merged"
    assert (45, 46) not in pieces, "nothing is cleaned up"
    assert list_of("s0")["x000001"] == 3_345 and list_of("s1")["x000001"] == 179
