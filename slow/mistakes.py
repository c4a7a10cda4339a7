"""Checks that any mistake can be put right, with 30,000 items, 200 stores and 500 MB of memory.

It draws the mistakes, and the ways of mending them. Give it a seed to draw others.

    stet build && slow/run.sh tmp/main slow/mistakes.py [SEED]
"""
import random
import sys

from harness import Office, Server, list_of

STORES = [f"s{j}" for j in range(200)]
rng = random.Random(int(sys.argv[1]) if sys.argv[1:] else 0)


def draw_catalog():
    """It may have the same items as another, some of them, or none."""
    first = rng.choice([0, 15_000, 30_000, 60_000])
    items = [f"{first + i:013}" for i in range(30_000)]
    chain = [(item, rng.randrange(10_000)) for item in items]
    priced = rng.choice([items, items[:1_000]])
    keys = [(item, store) for store in STORES for item in rng.sample(priced, 1_000)]
    own = [(item, rng.randrange(10_000), store) for item, store in keys]
    if rng.randrange(2):
        rng.shuffle(own)
    return chain + own


def replace(office, old, new):
    office.publish([(item, "-") for item, _, *store in old if not store] + new)


def check(catalog):
    store = rng.choice(STORES)
    expected = {item: price for item, price, *where in catalog if where in ([], [store])}
    assert list_of(store) == expected


with Server(STORES, STET_MEMORY="500000000") as server:
    office, right = Office(), draw_catalog()
    office.load(right)
    for way in rng.sample(["undo", "resend", "undo thrice"], 3):
        wrong = draw_catalog()
        replace(office, right, wrong)
        check(wrong)
        if rng.randrange(3) == 0:
            server.restart()
            office.connect()

        print(way, flush=True)
        if way == "resend":
            replace(office, wrong, right)
        else:
            for _ in range(1 if way == "undo" else 3):
                office.undo()
        check(right)
