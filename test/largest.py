#!/usr/bin/env python3
"""Runs the built server at its largest sizes. Each scenario starts where the one before ended."""
import time
from concurrent.futures import ThreadPoolExecutor

from harness import MAX_ITEMS, MAX_PRICE, MAX_SET_SIZE, Office, Register, Server, list_of

LONG_NAME = "x" * 64
STORES = ["leeds", LONG_NAME]


def full_list(letter):
    return {f"{letter}{i:031}": MAX_PRICE - i for i in range(MAX_ITEMS)}


FIRST_LIST, SECOND_LIST = full_list("a"), full_list("b")
MARKDOWNS = dict.fromkeys(list(SECOND_LIST)[:7], 1)

# The chain's prices and LONG_NAME's own, on each side of the largest promotion.
CHAIN_BEFORE, OWN_BEFORE = SECOND_LIST | MARKDOWNS, FIRST_LIST
CHAIN_AFTER, OWN_AFTER = full_list("c"), full_list("d")


def own_changes(prices):
    return [(item, price, LONG_NAME) for item, price in prices.items()]


def stamped_register(store):
    register = Register(store)
    register.catch_up_by_stamp()
    return register


def fill_the_chains_list():
    """A refusal still arrives when megabytes of sets are behind it, and none of those is saved."""
    office = Office()
    office.publish(list(FIRST_LIST.items()))
    stocked = office.latest

    body = f"\n{'a':0<32} 1" * MAX_SET_SIZE
    behind = "".join(f"\nAPPEND {stocked + n} {MAX_SET_SIZE}{body}" for n in range(1, 51))
    assert office.ask(f"APPEND {stocked + 1} 1\none-too-many 1{behind}") == ["ERR", "full"]
    assert office.lines.read() == ""
    assert Office().latest == stocked

    time.sleep(2)  # This lets the server take its first snapshot at this version.


def replace_every_item(stamped):
    """Registers cross the chain's largest step, from storage, mid-download and with a stamp."""
    office, stored, slow = Office(), Register("leeds"), Register("leeds")
    stocked = office.latest
    stored.follow(*stored.request_route())
    assert stored.ask(f"ACK stored {stored.version}") == ["OK"]
    slow_route = slow.request_route()

    # The seven markdowns get that step merged.
    office.publish([(item, "-") for item in FIRST_LIST] + list(SECOND_LIST.items()))
    for markdown in MARKDOWNS.items():
        office.publish([markdown])
    office.wait_for_pieces(lambda pieces: (stocked, office.latest) in pieces)

    # A download that's under way outlives the deletion of its snapshot.
    office.wait_for_pieces(lambda pieces: (0, stocked) not in pieces)
    slow.follow(*slow_route)
    assert slow.prices == FIRST_LIST
    stored.follow(*stored.request_route())
    assert stored.prices == CHAIN_BEFORE
    stamped.catch_up_by_stamp()
    assert stamped.prices == CHAIN_BEFORE


def serve_fifty_blank_registers_at_once():
    def download_and_acknowledge(lane):
        register = Register("leeds")
        register.download(*register.request_route())
        assert register.ask(f"ACK lane-{lane} {register.version}") == ["OK"]

    with ThreadPoolExecutor(50) as pool:
        list(pool.map(download_and_acknowledge, range(50)))


def restart_with_nothing_lost(server, stamped):
    server.restart()
    assert list_of("leeds") == CHAIN_BEFORE
    present, stamp = str(stamped.version), stamped.stamp
    assert Register("leeds").ask(f"SYNC {present} {stamp}") == ["ROUTE", present, "0", stamp]
    assert Office().ask("REGISTERS leeds") == ["OK", "51"]


def give_one_store_every_store_price():
    """They're all for items that the chain doesn't list."""
    office = Office()
    office.publish(own_changes(OWN_BEFORE))
    assert office.ask(f"APPEND {office.latest + 1} 1\nmilk 1 leeds") == ["ERR", "full"]
    assert stamped_register(LONG_NAME).prices == CHAIN_BEFORE | OWN_BEFORE


def publish_the_largest_promotion(server):
    """It recalls everything, and fills both limits again."""
    office = Office()
    recalls = [(item, "-") for item in CHAIN_BEFORE | OWN_BEFORE]
    office.publish(recalls + list(CHAIN_AFTER.items()) + own_changes(OWN_AFTER))
    office.wait_for_pieces(lambda pieces: (0, office.latest) in pieces)

    server.restart()
    assert stamped_register(LONG_NAME).prices == CHAIN_AFTER | OWN_AFTER
    assert stamped_register("leeds").prices == CHAIN_AFTER
    office = Office()
    assert office.ask(f"PRICES {LONG_NAME}") == ["OK", str(len(OWN_AFTER))]
    for item, price in OWN_AFTER.items():
        assert office.lines.readline() == f"{item} {price} -\n"


def run_scenarios(server):
    fill_the_chains_list()
    stamped = stamped_register("leeds")
    replace_every_item(stamped)
    serve_fifty_blank_registers_at_once()
    restart_with_nothing_lost(server, stamped)
    give_one_store_every_store_price()
    publish_the_largest_promotion(server)


if __name__ == "__main__":
    with Server(STORES) as server:
        run_scenarios(server)
        server.stop()
