#!/usr/bin/env python3
"""Has one store try to take all of a small server."""
from contextlib import ExitStack, contextmanager, suppress

from harness import Server, open_socket, token

OFFICE, LEEDS, YORK = map(token, ["pricing", "leeds", "york"])


@contextmanager
def small_server():
    """Gives a function that opens a connection, and returns it with the reply to its HELLO."""

    def hello(token):
        connection = held.enter_context(open_socket(timeout=30))
        connection.sendall(f"HELLO {token}\n".encode())
        return connection, connection.recv(100)

    with Server(["leeds", "york"], max_files=256), ExitStack() as held:
        yield hello


def count_sign_ins(hello, token):
    count = 0
    while (reply := hello(token)[1]) == b"OK\n":
        count += 1
    assert reply == b"ERR busy\n"
    return count


def flood(hello, capacity, dismiss):
    """Leeds keeps every connection that it's dismissed from, and goes on sending on them all."""
    dismissed = []
    for _ in range(2 * capacity):
        dismissed.append(dismiss())
        for connection in dismissed:
            with suppress(ConnectionError):
                connection.sendall(b"SYNC 0\n")

        for connection, reply in [hello(YORK), hello(OFFICE)]:
            assert reply == b"OK\n"
            connection.close()


def refused(hello, token, error):
    connection, reply = hello(token)
    assert reply == error and connection.recv(100) == b""
    return connection


def thrown_out(hello, request, error):
    connection, reply = hello(LEEDS)
    assert reply == b"OK\n"
    connection.sendall(request)
    assert connection.recv(100) == error and connection.recv(100) == b""
    return connection


with small_server() as hello:
    capacity = count_sign_ins(hello, OFFICE)

with small_server() as hello:
    flood(hello, capacity, lambda: thrown_out(hello, b"nonsense\n", b"ERR bad\n"))
    flood(hello, capacity, lambda: thrown_out(hello, b"x" * 600, b"ERR bad\n"))
    flood(hello, capacity, lambda: thrown_out(hello, b"STATUS\n", b"ERR forbidden\n"))

    assert count_sign_ins(hello, LEEDS) == capacity // 2
    flood(hello, capacity, lambda: refused(hello, LEEDS, b"ERR busy\n"))
    flood(hello, capacity, lambda: refused(hello, "an-old-token", b"ERR token\n"))
    flood(hello, capacity, lambda: refused(hello, "x" * 600, b"ERR bad\n"))
