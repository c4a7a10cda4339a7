#!/usr/bin/env python3
"""Runs the built server at its largest sizes. The test runner sets PROGRAM and PORT."""
import os
import socket
import struct
import subprocess
import sys
import time
from concurrent.futures import ThreadPoolExecutor
from hashlib import sha256

PORT = int(os.environ["PORT"])
OFFICE, STORE = "office-token-0123456789", "store-token-0123456789"
LONG_NAME, LONG_NAME_TOKEN = "x" * 64, "other-token-0123456789"
MAX_ITEMS, MAX_SET_SIZE, MAX_PRICE = 250_000, 10_000, 2**63 - 1


class Client:
    def __init__(self, token):
        self.connect(token)

    def connect(self, token):
        self.socket = socket.create_connection(("127.0.0.1", PORT), timeout=60)
        self.lines = self.socket.makefile("r")
        assert self.ask(f"HELLO {token}") == ["OK"]

    def ask(self, request):
        self.socket.sendall(f"{request}\n".encode())
        return self.lines.readline().split()


class Office(Client):
    def __init__(self):
        super().__init__(OFFICE)
        self.latest = int(self.ask("STATUS")[1])

    def publish(self, changes):
        """Sends any number of changes, as linked sets."""
        for at in range(0, len(changes), MAX_SET_SIZE):
            part = changes[at : at + MAX_SET_SIZE]
            link = " LINKED" if at + MAX_SET_SIZE < len(changes) else " LAST" if at > 0 else ""
            body = "".join("\n" + " ".join(map(str, change)) for change in part)
            self.latest += 1
            assert self.ask(f"APPEND {self.latest} {len(part)}{link}{body}") == ["OK"]

    def wait_for_pieces(self, condition):
        for _ in range(600):
            count = int(self.ask("PIECES")[1])
            if condition({tuple(map(int, self.lines.readline().split()[:2])) for _ in range(count)}):
                return
            time.sleep(0.1)
        raise AssertionError("the background work wasn't done")


class Register(Client):
    def __init__(self, token=STORE):
        super().__init__(token)
        self.version, self.stamp, self.prices = 0, "-", {}

    def request_route(self):
        word, present, size = self.ask(f"SYNC {self.version}")
        assert word == "ROUTE"
        return int(present), int(size)

    def catch_up_by_stamp(self):
        word, present, size, self.stamp = self.ask(f"SYNC {self.version} {self.stamp}")
        assert word == "ROUTE"
        self.follow(int(present), int(size))
        assert self.stamp == stamp_of(self.version, self.prices)

    def follow(self, present, size):
        while self.version != present:
            heading = self.lines.readline()
            kind, *start, end, count = heading.split()
            if kind == "SNAPSHOT":
                self.prices = {}
            else:
                assert start == [str(self.version)]
            lines = [self.lines.readline() for _ in range(int(count))]
            for item, price in map(str.split, lines):
                if price == "-":
                    del self.prices[item]
                else:
                    self.prices[item] = int(price)
            self.version = int(end)
            size -= len(heading) + sum(map(len, lines))
        assert size == 0


def stamp_of(version, prices):
    digests = (sha256(f"{item} {price}".encode()).digest() for item, price in prices.items())
    sums = (sum(words) % 2**64 for words in zip(*(struct.unpack(">4Q", d) for d in digests)))
    return sha256(" ".join(map(str, [version, *sums])).encode()).hexdigest()


def start():
    stores = f"leeds:{STORE},{LONG_NAME}:{LONG_NAME_TOKEN}"
    tokens = {"OFFICE_TOKENS": f"pricing:{OFFICE}", "STORE_TOKENS": stores}
    command = [os.environ["PROGRAM"], "--listen", f"127.0.0.1:{PORT}"]
    process = subprocess.Popen(command, env=os.environ | tokens, stdout=subprocess.PIPE)
    assert process.stdout.readline().startswith(b"listening")
    return process


def full_list(letter):
    return {f"{letter}{i:031}": MAX_PRICE - i for i in range(MAX_ITEMS)}


def own_changes(prices):
    return [(item, price, LONG_NAME) for item, price in prices.items()]


def download_and_acknowledge(lane):
    register = Register()
    present, size = register.request_route()
    while size > 0:
        chunk = register.lines.read(min(size, 1 << 20))
        assert chunk
        size -= len(chunk)
    assert register.ask(f"ACK lane-{lane} {present}") == ["OK"]


server = start()
try:
    office = Office()
    old_list, new_list = full_list("a"), full_list("b")
    office.publish(list(old_list.items()))
    stocked = office.latest

    # A refusal still arrives when megabytes of sets are behind it, and none of those is saved.
    refused, body = Office(), f"\n{'a':0<32} 1" * MAX_SET_SIZE
    behind = "".join(f"\nAPPEND {stocked + n} {MAX_SET_SIZE}{body}" for n in range(1, 51))
    assert refused.ask(f"APPEND {stocked + 1} 1\none-too-many 1{behind}") == ["ERR", "full"]
    assert refused.lines.read() == ""
    assert Office().latest == stocked

    time.sleep(2)  # This lets the server take its first snapshot at this version.

    stored, slow, stamped = Register(), Register(), Register()
    stamped.catch_up_by_stamp()
    stored.follow(*stored.request_route())
    assert stored.ask(f"ACK stored {stored.version}") == ["OK"]
    slow_route = slow.request_route()

    # The largest step that there can be replaces every item. Seven more get it merged.
    office.publish([(item, "-") for item in old_list] + list(new_list.items()))
    for item in list(new_list)[:7]:
        new_list[item] = 1
        office.publish([(item, 1)])
    office.wait_for_pieces(lambda pieces: (stocked, office.latest) in pieces)

    # A download that's under way outlives the deletion of its snapshot.
    office.wait_for_pieces(lambda pieces: (0, stocked) not in pieces)
    slow.follow(*slow_route)
    assert slow.prices == old_list
    stored.follow(*stored.request_route())
    assert stored.prices == new_list
    stamped.catch_up_by_stamp()
    assert stamped.prices == new_list

    with ThreadPoolExecutor(50) as pool:
        list(pool.map(download_and_acknowledge, range(50)))

    server.kill()
    server.wait()
    server = start()
    blank = Register()
    blank.follow(*blank.request_route())
    assert blank.prices == new_list
    present, stamp = str(stamped.version), stamped.stamp
    assert blank.ask(f"SYNC {present} {stamp}") == ["ROUTE", present, "0", stamp]
    assert Office().ask("REGISTERS leeds") == ["OK", "51"]

    # One store has all the store prices that there can be, for items that the chain doesn't list.
    office, local = Office(), Register(LONG_NAME_TOKEN)
    office.publish(own_changes(old_list))
    assert Office().ask(f"APPEND {office.latest + 1} 1\nmilk 1 leeds") == ["ERR", "full"]
    local.catch_up_by_stamp()
    assert local.prices == new_list | old_list

    # The largest promotion recalls everything, and fills both limits again.
    chain_list, own_list = full_list("c"), full_list("d")
    recalls = [(item, "-") for item in local.prices]
    office.publish(recalls + list(chain_list.items()) + own_changes(own_list))
    office.wait_for_pieces(lambda pieces: (0, office.latest) in pieces)

    server.kill()
    server.wait()
    server = start()
    office, local, other = Office(), Register(LONG_NAME_TOKEN), Register()
    local.catch_up_by_stamp()
    other.catch_up_by_stamp()
    assert local.prices == chain_list | own_list and other.prices == chain_list
    assert office.ask(f"PRICES {LONG_NAME}") == ["OK", str(len(own_list))]
    assert all(office.lines.readline() == f"{item} {price} -\n" for item, price in own_list.items())

    # This takes too long for the gate, so slow/undo.sh runs it.
    if "--undo" in sys.argv:
        for chain, own in (new_list, old_list), (chain_list, own_list):
            office, began = Office(), time.monotonic()
            assert office.ask(f"UNDO {office.latest + 1}") == ["OK"]
            print(f"the largest undo took {time.monotonic() - began:.0f} s")

            server.kill()
            server.wait()
            server = start()
            for register, token in (local, LONG_NAME_TOKEN), (other, STORE):
                register.connect(token)
                register.catch_up_by_stamp()
            assert local.prices == chain | own and other.prices == chain

    server.terminate()
    assert server.wait(30) == 0
finally:
    server.kill()
