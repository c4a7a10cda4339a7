"""Starts the built server for a script, and calls it.

PROGRAM and PORT come from the test runner, or from slow/run.sh.
"""
import os
import resource
import socket
import struct
import subprocess
import time
from hashlib import sha256

PORT = int(os.environ["PORT"])
MAX_ITEMS, MAX_SET_SIZE, MAX_PRICE = 250_000, 10_000, 2**63 - 1


def token(name):
    return sha256(name.encode()).hexdigest()[:24]


def open_socket(timeout=60):
    return socket.create_connection(("127.0.0.1", PORT), timeout)


class Server:
    """Use it in a `with`, which starts it and kills it."""

    def __init__(self, stores, max_files=None, **settings):
        self.max_files = max_files
        self.settings = settings | {
            "OFFICE_TOKENS": f"pricing:{token('pricing')}",
            "STORE_TOKENS": ",".join(f"{store}:{token(store)}" for store in stores),
        }

    def __enter__(self):
        self.start()
        return self

    def __exit__(self, *_):
        self.kill()

    def start(self):
        command = [os.environ["PROGRAM"], "--listen", f"127.0.0.1:{PORT}"]
        env = os.environ | self.settings
        prepare = self.limit_files if self.max_files else None
        self.process = subprocess.Popen(command, env=env, stdout=subprocess.PIPE, preexec_fn=prepare)
        assert self.process.stdout.readline().startswith(b"listening")

    def limit_files(self):
        resource.setrlimit(resource.RLIMIT_NOFILE, (self.max_files, self.max_files))

    def kill(self):
        self.process.kill()
        self.process.wait()

    def restart(self):
        self.kill()
        self.start()

    def stop(self):
        """Asks it to shut down, which it has to do cleanly."""
        self.process.terminate()
        assert self.process.wait(30) == 0

    def peak_megabytes(self):
        with open(f"/proc/{self.process.pid}/status") as status:
            kibibytes = next(int(line.split()[1]) for line in status if line.startswith("VmHWM"))
        return kibibytes * 1024 / 1e6


class Client:
    def __init__(self, name):
        self.name = name
        self.connect()

    def connect(self):
        self.socket = open_socket()
        self.lines = self.socket.makefile("r")
        assert self.ask(f"HELLO {token(self.name)}") == ["OK"]

    def close(self):
        self.lines.close()
        self.socket.close()

    def ask(self, request):
        self.socket.sendall(f"{request}\n".encode())
        return self.lines.readline().split()


class Office(Client):
    def __init__(self):
        super().__init__("pricing")
        self.latest = int(self.ask("STATUS")[1])

    def append(self, changes, link=""):
        body = "".join("\n" + " ".join(map(str, change)) for change in changes)
        self.latest += 1
        reply = self.ask(f"APPEND {self.latest} {len(changes)}{link}{body}")
        assert reply == ["OK"], f"set {self.latest} got {reply}"

    def load(self, changes):
        """Sends any number of changes, as separate sets."""
        for at in range(0, len(changes), MAX_SET_SIZE):
            self.append(changes[at : at + MAX_SET_SIZE])

    def publish(self, changes):
        """Sends any number of changes, as linked sets."""
        for at in range(0, len(changes), MAX_SET_SIZE):
            link = " LINKED" if at + MAX_SET_SIZE < len(changes) else " LAST" if at > 0 else ""
            self.append(changes[at : at + MAX_SET_SIZE], link)

    def undo(self):
        self.latest += 1
        reply = self.ask(f"UNDO {self.latest}")
        assert reply == ["OK"], f"undo {self.latest} got {reply}"

    def pieces(self):
        count = int(self.ask("PIECES")[1])
        return {tuple(map(int, self.lines.readline().split()[:2])) for _ in range(count)}

    def wait_for_pieces(self, condition):
        for _ in range(600):
            if condition(self.pieces()):
                return
            time.sleep(0.1)
        raise AssertionError("the background work wasn't done")


class Register(Client):
    def __init__(self, store):
        super().__init__(store)
        self.version, self.stamp, self.prices = 0, "-", {}

    def request_route(self):
        word, present, size = self.ask(f"SYNC {self.version}")
        assert word == "ROUTE"
        return int(present), int(size)

    def request_route_by_stamp(self):
        word, present, size, self.stamp = self.ask(f"SYNC {self.version} {self.stamp}")
        assert word == "ROUTE"
        return int(present), int(size)

    def catch_up_by_stamp(self):
        self.follow(*self.request_route_by_stamp())
        assert self.stamp == stamp_of(self.version, self.prices)

    def follow(self, present, size):
        while self.version != present:
            heading = self.lines.readline()
            kind, *start, end, count = heading.split()
            if kind == "SNAPSHOT":
                self.prices = {}
            else:
                assert start == [str(self.version)]
            lines = [self.lines.readline() for _ in range(int(count))]
            for item, price in map(str.split, lines):
                if price == "-":
                    del self.prices[item]
                else:
                    self.prices[item] = int(price)
            self.version = int(end)
            size -= len(heading) + sum(map(len, lines))
        assert size == 0

    def download(self, present, size):
        """Reads a route without applying it, so that the script's own work doesn't hold it up."""
        while size > 0:
            chunk = self.lines.read(min(size, 1 << 20))
            assert chunk
            size -= len(chunk)
        self.version = present


def load_full_chain(office, stores, pause=0):
    """Prices 250,000 items at 199, and returns them. Store j has every 2,500th from j on at 179.

    A pause lets the server take a snapshot before the stores have any prices.
    """
    items = [f"x{i:06}" for i in range(MAX_ITEMS)]
    office.load([(item, 199) for item in items])
    time.sleep(pause)
    office.load([(item, 179, store) for j, store in enumerate(stores) for item in items[j::2_500]])
    return items


def list_of(store):
    """Returns the list that a blank register of this store ends with."""
    register = Register(store)
    register.follow(*register.request_route())
    return register.prices


def stamp_of(version, prices):
    digests = (sha256(f"{item} {price}".encode()).digest() for item, price in prices.items())
    sums = (sum(words) % 2**64 for words in zip(*(struct.unpack(">4Q", d) for d in digests)))
    return sha256(" ".join(map(str, [version, *sums])).encode()).hexdigest()
