#!/usr/bin/env python3
"""Measures the built server with 30,000 items, and 200 stores that each have 1,000 prices.

    stet build && slow/stores.py tmp/main
"""
import os
import random
import socket
import subprocess
import sys
import tempfile
import time
from collections import Counter
from concurrent.futures import ThreadPoolExecutor
from itertools import product

PROGRAM, PORT = sys.argv[1], int(os.environ.get("PORT", 9100))
ITEMS = [f"{i:013}" for i in range(30_000)]
STORES = [f"store-{i}" for i in range(200)]
rng = random.Random(1)


def token(name):
    return f"{name}-token-0123456789"


class Client:
    def __init__(self, name):
        self.socket = socket.create_connection(("127.0.0.1", PORT), timeout=60)
        self.lines = self.socket.makefile("r")
        assert self.ask(f"HELLO {token(name)}") == ["OK"]

    def ask(self, request):
        self.socket.sendall(f"{request}\n".encode())
        return self.lines.readline().split()


class Office(Client):
    latest = 0

    def reprice(self, pairs):
        """Gives each (item, store) a new price. The chain's store is blank."""
        for at in range(0, len(pairs), 10_000):
            part = pairs[at : at + 10_000]
            body = "".join(f"\n{item} {rng.randrange(10_000)} {store}" for item, store in part)
            self.latest += 1
            assert self.ask(f"APPEND {self.latest} {len(part)}{body}") == ["OK"]

    def recall(self, items):
        self.latest += 1
        body = "".join(f"\n{item} -" for item in items)
        assert self.ask(f"APPEND {self.latest} {len(items)}{body}") == ["OK"]

    def undo(self):
        self.latest += 1
        assert self.ask(f"UNDO {self.latest}") == ["OK"]


class Register:
    def __init__(self, store):
        self.store, self.version, self.stamp = store, 0, "-"

    def sync(self, pause=0):
        client = Client(self.store)
        _, self.version, size, self.stamp = client.ask(f"SYNC {self.version} {self.stamp}")
        time.sleep(pause)
        assert len(client.lines.read(int(size))) == int(size)


def milliseconds(action):
    began = time.perf_counter()
    action()
    return 1000 * (time.perf_counter() - began)


def report(name, times):
    times.sort()
    median, p95, p99 = (times[len(times) * n // 100] for n in (50, 95, 99))
    print(f"    {name}: median {median:.1f}, p95 {p95:.1f}, p99 {p99:.0f}, max {times[-1]:.0f} ms")
    assert p95 < 50


def report_memory(server):
    with open(f"/proc/{server.pid}/status") as status:
        peak = next(int(line.split()[1]) for line in status if line.startswith("VmHWM")) * 1024
    print(f"    peak so far: {peak / 1e6:.0f} MB", flush=True)
    assert peak < 500e6


def measure(server, own):
    office = Office("pricing")
    chain_prices = [(item, "") for item in ITEMS]
    store_prices = [(item, store) for store in STORES for item in own[store]]
    print(f"  loading: {milliseconds(lambda: office.reprice(chain_prices + store_prices)):.0f} ms")

    print("  a slow blank register in every store at once")
    registers = [Register(store) for store in STORES]
    with ThreadPoolExecutor(len(STORES)) as pool:
        list(pool.map(lambda register: register.sync(pause=2), registers))
    report_memory(server)

    def put_register_in_storage():
        ack = f"ACK stored-{office.latest} {office.latest}"
        assert Client(rng.choice(STORES)).ask(ack) == ["OK"]

    contested = [(item, "") for item in own[STORES[0]]]
    small_sets = {
        "5 chain, 5 store prices": lambda: rng.sample(contested, 5) + rng.sample(store_prices, 5),
        "a price for every store": lambda: [(rng.choice(own[store]), store) for store in STORES],
    }
    for name, draw in small_sets.items():
        print(f"  3,000 sets of {name}")
        appends, syncs = [], []
        for i in range(3_000):
            appends.append(milliseconds(lambda: office.reprice(draw())))
            syncs.append(milliseconds(registers[i % 5].sync))
            if i % 30 == 0:
                put_register_in_storage()
            time.sleep(0.005)
        report("set", appends)
        report("sync", syncs)
        report_memory(server)

    print("  70 sets of 1,000 chain prices, and then every price three times")
    for _ in range(70):
        office.reprice(contested)
        put_register_in_storage()
    for _ in range(3):
        office.reprice(chain_prices + store_prices)
    time.sleep(3)
    report_memory(server)


def measure_undo(server, own):
    office = Office("pricing")
    store_prices = [(item, store) for store in STORES for item in own[store]]
    office.reprice([(item, "") for item in ITEMS] + store_prices)

    print("  on a new server, 200 undos of a price for every store")
    undos = []
    for _ in range(200):
        office.reprice([(rng.choice(own[store]), store) for store in STORES])
        undos.append(milliseconds(office.undo))
    report("undo", undos)

    print("  a recall of the 10,000 items that have the most store prices, and its undo")
    counts = Counter(item for item, _ in store_prices)
    recalled = sorted(ITEMS, key=lambda item: -counts[item])[:10_000]
    print(f"    recall: {milliseconds(lambda: office.recall(recalled)):.0f} ms")
    time.sleep(2)
    print(f"    undo: {milliseconds(office.undo):.0f} ms")
    time.sleep(3)
    report_memory(server)


popular = rng.sample(ITEMS, 1_000)
choices = {"different": lambda: rng.sample(ITEMS, 1_000), "the same": lambda: popular}
for run, (title, choose) in product([measure_undo, measure], choices.items()):
    print(f"The stores price {title} items")
    with tempfile.TemporaryDirectory() as folder:
        settings = {
            "DATA": f"{folder}/data",
            "OFFICE_TOKENS": f"pricing:{token('pricing')}",
            "STORE_TOKENS": ",".join(f"{store}:{token(store)}" for store in STORES),
        }
        command = [PROGRAM, "--listen", f"127.0.0.1:{PORT}"]
        with subprocess.Popen(command, env=os.environ | settings, stdout=subprocess.PIPE) as server:
            try:
                assert server.stdout.readline().startswith(b"listening")
                run(server, {store: choose() for store in STORES})
            finally:
                server.kill()
