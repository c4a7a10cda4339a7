#!/usr/bin/env python3
"""Runs the built server at its largest sizes."""
import sys
import time
from concurrent.futures import ThreadPoolExecutor

from harness import MAX_ITEMS, MAX_PRICE, MAX_SET_SIZE, Office, Register, Server

LONG_NAME = "x" * 64


def full_list(letter):
    return {f"{letter}{i:031}": MAX_PRICE - i for i in range(MAX_ITEMS)}


def own_changes(prices):
    return [(item, price, LONG_NAME) for item, price in prices.items()]


def download_and_acknowledge(lane):
    register = Register("leeds")
    register.download(*register.request_route())
    assert register.ask(f"ACK lane-{lane} {register.version}") == ["OK"]


with Server(["leeds", LONG_NAME]) as server:
    office = Office()
    old_list, new_list = full_list("a"), full_list("b")
    office.publish(list(old_list.items()))
    stocked = office.latest

    # A refusal still arrives when megabytes of sets are behind it, and none of those is saved.
    refused, body = Office(), f"\n{'a':0<32} 1" * MAX_SET_SIZE
    behind = "".join(f"\nAPPEND {stocked + n} {MAX_SET_SIZE}{body}" for n in range(1, 51))
    assert refused.ask(f"APPEND {stocked + 1} 1\none-too-many 1{behind}") == ["ERR", "full"]
    assert refused.lines.read() == ""
    assert Office().latest == stocked

    time.sleep(2)  # This lets the server take its first snapshot at this version.

    stored, slow, stamped = Register("leeds"), Register("leeds"), Register("leeds")
    stamped.catch_up_by_stamp()
    stored.follow(*stored.request_route())
    assert stored.ask(f"ACK stored {stored.version}") == ["OK"]
    slow_route = slow.request_route()

    # The largest step that there can be replaces every item. Seven more get it merged.
    office.publish([(item, "-") for item in old_list] + list(new_list.items()))
    for item in list(new_list)[:7]:
        new_list[item] = 1
        office.publish([(item, 1)])
    office.wait_for_pieces(lambda pieces: (stocked, office.latest) in pieces)

    # A download that's under way outlives the deletion of its snapshot.
    office.wait_for_pieces(lambda pieces: (0, stocked) not in pieces)
    slow.follow(*slow_route)
    assert slow.prices == old_list
    stored.follow(*stored.request_route())
    assert stored.prices == new_list
    stamped.catch_up_by_stamp()
    assert stamped.prices == new_list

    with ThreadPoolExecutor(50) as pool:
        list(pool.map(download_and_acknowledge, range(50)))

    server.restart()
    blank = Register("leeds")
    blank.follow(*blank.request_route())
    assert blank.prices == new_list
    present, stamp = str(stamped.version), stamped.stamp
    assert blank.ask(f"SYNC {present} {stamp}") == ["ROUTE", present, "0", stamp]
    assert Office().ask("REGISTERS leeds") == ["OK", "51"]

    # One store has all the store prices that there can be, for items that the chain doesn't list.
    office, local = Office(), Register(LONG_NAME)
    office.publish(own_changes(old_list))
    assert Office().ask(f"APPEND {office.latest + 1} 1\nmilk 1 leeds") == ["ERR", "full"]
    local.catch_up_by_stamp()
    assert local.prices == new_list | old_list

    # The largest promotion recalls everything, and fills both limits again.
    chain_list, own_list = full_list("c"), full_list("d")
    recalls = [(item, "-") for item in local.prices]
    office.publish(recalls + list(chain_list.items()) + own_changes(own_list))
    office.wait_for_pieces(lambda pieces: (0, office.latest) in pieces)

    server.restart()
    office, local, other = Office(), Register(LONG_NAME), Register("leeds")
    local.catch_up_by_stamp()
    other.catch_up_by_stamp()
    assert local.prices == chain_list | own_list and other.prices == chain_list
    assert office.ask(f"PRICES {LONG_NAME}") == ["OK", str(len(own_list))]
    assert all(office.lines.readline() == f"{item} {price} -\n" for item, price in own_list.items())

    # This takes too long for the gate, so slow/undo.sh runs it.
    if "--undo" in sys.argv:
        for chain, own in (new_list, old_list), (chain_list, own_list):
            office, began = Office(), time.monotonic()
            assert office.ask(f"UNDO {office.latest + 1}") == ["OK"]
            print(f"the largest undo took {time.monotonic() - began:.0f} s")

            server.restart()
            for register in local, other:
                register.connect()
                register.catch_up_by_stamp()
            assert local.prices == chain | own and other.prices == chain

    server.stop()
