"""Measures the built server with 3,000 stores, 250,000 items and 250,000 store prices.

    stet build && slow/run.sh tmp/main slow/largest_chain.py
"""
import random
import time
from contextlib import contextmanager

from harness import MAX_ITEMS, MAX_PRICE, Office, Server, list_of

STORES = [f"{j:016}" for j in range(3_000)]  # Longer names wouldn't fit in STORE_TOKENS.
rng = random.Random(1)


def shuffled_items(letter):
    return rng.sample([f"{letter}{i:031}" for i in range(MAX_ITEMS)], MAX_ITEMS)


def catalog(chain, own):
    prices = [(item, MAX_PRICE - 1, STORES[i % len(STORES)]) for i, item in enumerate(own)]
    return [(item, MAX_PRICE) for item in chain] + prices


def check(chain, own):
    j = rng.randrange(len(STORES))
    own_list = dict.fromkeys(own[j :: len(STORES)], MAX_PRICE - 1)
    assert list_of(STORES[j]) == dict.fromkeys(chain, MAX_PRICE) | own_list


@contextmanager
def measured(server, work):
    began = time.monotonic()
    yield
    seconds, peak = time.monotonic() - began, server.peak_megabytes()
    print(f"{work}: {seconds:.0f} s, peak so far {peak:.0f} MB", flush=True)


a, b = shuffled_items("a"), shuffled_items("b")
with Server(STORES) as server:
    office = Office()
    with measured(server, "loading"):
        office.load(catalog(a, b))

    times = []
    with measured(server, "5,000 sets of one line"):
        for i in range(5_000):
            began = time.monotonic()
            office.append([(a[0], MAX_PRICE - (i + 1) % 2)])
            times.append(1000 * (time.monotonic() - began))
            time.sleep(0.005)
    times.sort()
    print(f"  median {times[2_500]:.0f}, p99 {times[4_950]:.0f}, max {times[-1]:.0f} ms")
    office.wait_for_pieces(lambda pieces: all(end > office.latest - 2_500 for _, end in pieces))

    # This makes the largest piece. The chain and the stores swap items, so each of 500,000 lines of
    # the chain's is hidden from a store, whose own line has a price at both ends.
    changes = [(item, "-") for item in a + b] + catalog(b, a)
    with measured(server, "the largest promotion's linked sets"):
        for at in range(0, len(changes), 10_000):
            office.append(changes[at : at + 10_000], " LINKED")
    with measured(server, "its last set"):
        office.append([], " LAST")
    office.wait_for_pieces(lambda pieces: (0, office.latest) in pieces)
    check(b, a)

    with measured(server, "its undo"):
        office.undo()
    office.wait_for_pieces(lambda pieces: (0, office.latest) in pieces)
    with measured(server, "a restart"):
        server.restart()
    check(a, b)
