#!/usr/bin/env python3
"""Publishes and undoes promotions of 250,000 items, in chains with many stores."""
from harness import MAX_ITEMS, Office, Server, list_of, load_full_chain


def reprice_everything():
    stores = [f"s{j}" for j in range(2_200)]
    with Server(stores, DATA="repriced") as server:
        office = Office()
        items = load_full_chain(office, stores)
        office.publish([(item, 189) for item in items])
        assert office.ask("STATUS") == ["OK", "72", "72"]

        server.restart()
        own = dict.fromkeys(items[::2_500], 179)
        assert list_of("s0") == dict.fromkeys(items, 189) | own
        Office().undo()
        assert list_of("s0") == dict.fromkeys(items, 199) | own


def replace_the_catalog():
    stores = [f"s{j}" for j in range(500)]

    def catalog(first):
        numbers = range(first, first + MAX_ITEMS)
        chain = [(f"{i:032}", 199) for i in numbers]
        return chain + [(f"{i:032}", 179, stores[i % 500]) for i in numbers]

    with Server(stores, DATA="replaced"):
        office = Office()
        office.load(catalog(0))
        office.publish([(f"{i:032}", "-") for i in range(MAX_ITEMS)] + catalog(MAX_ITEMS))
        assert office.ask("STATUS") == ["OK", "125", "125"]
        assert Office().ask("PRICES s0") == ["OK", "500"]
        office.undo()
        assert list_of("s0") == {f"{i:032}": 199 if i % 500 else 179 for i in range(MAX_ITEMS)}


reprice_everything()
replace_the_catalog()
