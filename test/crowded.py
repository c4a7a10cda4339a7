#!/usr/bin/env python3
"""Has one store try to take all of a small server. The test runner sets PROGRAM and PORT."""
import os
import resource
import socket
import subprocess
from contextlib import ExitStack, contextmanager, suppress

PORT = int(os.environ["PORT"])
OFFICE, LEEDS, YORK = (f"{name}-token-0123456789" for name in ["office", "leeds", "york"])
MAX_FILES = 256


@contextmanager
def small_server():
    """Gives a function that opens a connection, and returns it with the reply to its HELLO."""
    tokens = {"OFFICE_TOKENS": f"pricing:{OFFICE}", "STORE_TOKENS": f"leeds:{LEEDS},york:{YORK}"}
    server = subprocess.Popen(
        [os.environ["PROGRAM"], "--listen", f"127.0.0.1:{PORT}"],
        env=os.environ | tokens,
        stdout=subprocess.PIPE,
        preexec_fn=lambda: resource.setrlimit(resource.RLIMIT_NOFILE, (MAX_FILES, MAX_FILES)),
    )

    def hello(token):
        connection = held.enter_context(socket.create_connection(("127.0.0.1", PORT), timeout=30))
        connection.sendall(f"HELLO {token}\n".encode())
        return connection, connection.recv(100)

    with server, ExitStack() as held:
        held.callback(server.kill)
        assert server.stdout.readline().startswith(b"listening")
        yield hello


def count_sign_ins(hello, token):
    count = 0
    while (reply := hello(token)[1]) == b"OK\n":
        count += 1
    assert reply == b"ERR busy\n"
    return count


def flood(hello, capacity, dismiss):
    """Leeds keeps every connection that it's dismissed from, and goes on sending on them all."""
    dismissed = []
    for _ in range(2 * capacity):
        dismissed.append(dismiss())
        for connection in dismissed:
            with suppress(ConnectionError):
                connection.sendall(b"SYNC 0\n")

        for connection, reply in [hello(YORK), hello(OFFICE)]:
            assert reply == b"OK\n"
            connection.close()


def refused(hello, token, error):
    connection, reply = hello(token)
    assert reply == error and connection.recv(100) == b""
    return connection


def thrown_out(hello, request, error):
    connection, reply = hello(LEEDS)
    assert reply == b"OK\n"
    connection.sendall(request)
    assert connection.recv(100) == error and connection.recv(100) == b""
    return connection


with small_server() as hello:
    capacity = count_sign_ins(hello, OFFICE)

with small_server() as hello:
    flood(hello, capacity, lambda: thrown_out(hello, b"nonsense\n", b"ERR bad\n"))
    flood(hello, capacity, lambda: thrown_out(hello, b"x" * 600, b"ERR bad\n"))
    flood(hello, capacity, lambda: thrown_out(hello, b"STATUS\n", b"ERR forbidden\n"))

    assert count_sign_ins(hello, LEEDS) == capacity // 2
    flood(hello, capacity, lambda: refused(hello, LEEDS, b"ERR busy\n"))
    flood(hello, capacity, lambda: refused(hello, "an-old-token", b"ERR token\n"))
    flood(hello, capacity, lambda: refused(hello, "x" * 600, b"ERR bad\n"))
