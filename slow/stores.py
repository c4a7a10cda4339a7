"""Measures the built server with 30,000 items, and 200 stores that each have 1,000 prices.

    stet build && slow/run.sh tmp/main slow/stores.py
"""
import random
import time
from collections import Counter
from concurrent.futures import ThreadPoolExecutor
from itertools import product

from harness import Client, Office, Register, Server

ITEMS = [f"{i:013}" for i in range(30_000)]
STORES = [f"store-{i}" for i in range(200)]
rng = random.Random(1)


def reprice(office, pairs):
    """Gives each (item, store) a new price. The chain's store is blank."""
    office.load([(item, rng.randrange(10_000), store) for item, store in pairs])


def sync(register, pause=0):
    """Calls on a new connection, and hangs up."""
    register.connect()
    route = register.request_route_by_stamp()
    time.sleep(pause)
    register.download(*route)
    register.close()


def milliseconds(action):
    began = time.perf_counter()
    action()
    return 1000 * (time.perf_counter() - began)


def report(name, times):
    times.sort()
    median, p95, p99 = (times[len(times) * n // 100] for n in (50, 95, 99))
    print(f"    {name}: median {median:.1f}, p95 {p95:.1f}, p99 {p99:.0f}, max {times[-1]:.0f} ms")
    assert p95 < 50


def report_memory(server):
    peak = server.peak_megabytes()
    print(f"    peak so far: {peak:.0f} MB", flush=True)
    assert peak < 500


def measure(server, own):
    office = Office()
    chain_prices = [(item, "") for item in ITEMS]
    store_prices = [(item, store) for store in STORES for item in own[store]]
    print(f"  loading: {milliseconds(lambda: reprice(office, chain_prices + store_prices)):.0f} ms")

    print("  a slow blank register in every store at once")
    registers = [Register(store) for store in STORES]
    with ThreadPoolExecutor(len(STORES)) as pool:
        list(pool.map(lambda register: sync(register, pause=2), registers))
    report_memory(server)

    def put_register_in_storage():
        ack = f"ACK stored-{office.latest} {office.latest}"
        assert Client(rng.choice(STORES)).ask(ack) == ["OK"]

    contested = [(item, "") for item in own[STORES[0]]]
    small_sets = {
        "5 chain, 5 store prices": lambda: rng.sample(contested, 5) + rng.sample(store_prices, 5),
        "a price for every store": lambda: [(rng.choice(own[store]), store) for store in STORES],
    }
    for name, draw in small_sets.items():
        print(f"  3,000 sets of {name}")
        appends, syncs = [], []
        for i in range(3_000):
            appends.append(milliseconds(lambda: reprice(office, draw())))
            syncs.append(milliseconds(lambda: sync(registers[i % 5])))
            if i % 30 == 0:
                put_register_in_storage()
            time.sleep(0.005)
        report("set", appends)
        report("sync", syncs)
        report_memory(server)

    print("  70 sets of 1,000 chain prices, and then every price three times")
    for _ in range(70):
        reprice(office, contested)
        put_register_in_storage()
    for _ in range(3):
        reprice(office, chain_prices + store_prices)
    time.sleep(3)
    report_memory(server)


def measure_undo(server, own):
    office = Office()
    store_prices = [(item, store) for store in STORES for item in own[store]]
    reprice(office, [(item, "") for item in ITEMS] + store_prices)

    print("  on a new server, 200 undos of a price for every store")
    undos = []
    for _ in range(200):
        reprice(office, [(rng.choice(own[store]), store) for store in STORES])
        undos.append(milliseconds(office.undo))
    report("undo", undos)

    print("  a recall of the 10,000 items that have the most store prices, and its undo")
    counts = Counter(item for item, _ in store_prices)
    recalls = [(item, "-") for item in sorted(ITEMS, key=lambda item: -counts[item])[:10_000]]
    print(f"    recall: {milliseconds(lambda: office.append(recalls)):.0f} ms")
    time.sleep(2)
    print(f"    undo: {milliseconds(office.undo):.0f} ms")
    time.sleep(3)
    report_memory(server)


popular = rng.sample(ITEMS, 1_000)
choices = {"different": lambda: rng.sample(ITEMS, 1_000), "the same": lambda: popular}
for run, (title, choose) in product([measure_undo, measure], choices.items()):
    print(f"The stores price {title} items")
    with Server(STORES, DATA=f"{run.__name__}-{title}") as server:
        run(server, {store: choose() for store in STORES})
