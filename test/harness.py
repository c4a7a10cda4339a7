"""Starts the built server for a script, and calls it. The test runner sets PROGRAM and PORT."""
import os
import socket
import struct
import subprocess
import time
from hashlib import sha256

PORT = int(os.environ["PORT"])
MAX_ITEMS, MAX_SET_SIZE, MAX_PRICE = 250_000, 10_000, 2**63 - 1


def token(name):
    return sha256(name.encode()).hexdigest()[:24]


class Server:
    """Use it in a `with`, which starts it and kills it."""

    def __init__(self, stores, **settings):
        self.settings = settings | {
            "OFFICE_TOKENS": f"pricing:{token('pricing')}",
            "STORE_TOKENS": ",".join(f"{store}:{token(store)}" for store in stores),
        }

    def __enter__(self):
        self.start()
        return self

    def __exit__(self, *_):
        self.kill()

    def start(self):
        command = [os.environ["PROGRAM"], "--listen", f"127.0.0.1:{PORT}"]
        env = os.environ | self.settings
        self.process = subprocess.Popen(command, env=env, stdout=subprocess.PIPE)
        assert self.process.stdout.readline().startswith(b"listening")

    def kill(self):
        self.process.kill()
        self.process.wait()

    def restart(self):
        self.kill()
        self.start()


class Client:
    def __init__(self, name):
        self.name = name
        self.connect()

    def connect(self):
        self.socket = socket.create_connection(("127.0.0.1", PORT), timeout=60)
        self.lines = self.socket.makefile("r")
        assert self.ask(f"HELLO {token(self.name)}") == ["OK"]

    def ask(self, request):
        self.socket.sendall(f"{request}\n".encode())
        return self.lines.readline().split()


class Office(Client):
    def __init__(self):
        super().__init__("pricing")
        self.latest = int(self.ask("STATUS")[1])

    def append(self, changes, link=""):
        body = "".join("\n" + " ".join(map(str, change)) for change in changes)
        self.latest += 1
        reply = self.ask(f"APPEND {self.latest} {len(changes)}{link}{body}")
        assert reply == ["OK"], f"set {self.latest} got {reply}"

    def load(self, changes):
        """Sends any number of changes, as separate sets."""
        for at in range(0, len(changes), MAX_SET_SIZE):
            self.append(changes[at : at + MAX_SET_SIZE])

    def publish(self, changes):
        """Sends any number of changes, as linked sets."""
        for at in range(0, len(changes), MAX_SET_SIZE):
            link = " LINKED" if at + MAX_SET_SIZE < len(changes) else " LAST" if at > 0 else ""
            self.append(changes[at : at + MAX_SET_SIZE], link)

    def undo(self):
        self.latest += 1
        reply = self.ask(f"UNDO {self.latest}")
        assert reply == ["OK"], f"undo {self.latest} got {reply}"

    def pieces(self):
        count = int(self.ask("PIECES")[1])
        return {tuple(map(int, self.lines.readline().split()[:2])) for _ in range(count)}

    def wait_for_pieces(self, condition):
        for _ in range(600):
            if condition(self.pieces()):
                return
            time.sleep(0.1)
        raise AssertionError("the background work wasn't done")


class Register(Client):
    def __init__(self, store):
        super().__init__(store)
        self.version, self.stamp, self.prices = 0, "-", {}

    def request_route(self):
        word, present, size = self.ask(f"SYNC {self.version}")
        assert word == "ROUTE"
        return int(present), int(size)

    def catch_up_by_stamp(self):
        word, present, size, self.stamp = self.ask(f"SYNC {self.version} {self.stamp}")
        assert word == "ROUTE"
        self.follow(int(present), int(size))
        assert self.stamp == stamp_of(self.version, self.prices)

    def follow(self, present, size):
        while self.version != present:
            heading = self.lines.readline()
            kind, *start, end, count = heading.split()
            if kind == "SNAPSHOT":
                self.prices = {}
            else:
                assert start == [str(self.version)]
            lines = [self.lines.readline() for _ in range(int(count))]
            for item, price in map(str.split, lines):
                if price == "-":
                    del self.prices[item]
                else:
                    self.prices[item] = int(price)
            self.version = int(end)
            size -= len(heading) + sum(map(len, lines))
        assert size == 0


def list_of(store):
    """Returns the list that a blank register of this store ends with."""
    register = Register(store)
    register.follow(*register.request_route())
    return register.prices


def stamp_of(version, prices):
    digests = (sha256(f"{item} {price}".encode()).digest() for item, price in prices.items())
    sums = (sum(words) % 2**64 for words in zip(*(struct.unpack(">4Q", d) for d in digests)))
    return sha256(" ".join(map(str, [version, *sums])).encode()).hexdigest()
