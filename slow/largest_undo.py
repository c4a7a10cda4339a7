"""Goes on from test/largest.py, to undo the largest promotion and then undo that.

    stet build && slow/run.sh tmp/main slow/largest_undo.py
"""
import time

import largest
from harness import Office, Server
from largest import CHAIN_AFTER, CHAIN_BEFORE, LONG_NAME, OWN_AFTER, OWN_BEFORE, stamped_register

with Server(largest.STORES) as server:
    largest.run_scenarios(server)
    local, other = stamped_register(LONG_NAME), stamped_register("leeds")
    for chain, own in (CHAIN_BEFORE, OWN_BEFORE), (CHAIN_AFTER, OWN_AFTER):
        office, began = Office(), time.monotonic()
        office.undo()
        print(f"the largest undo took {time.monotonic() - began:.0f} s")

        server.restart()
        for register in local, other:
            register.connect()
            register.catch_up_by_stamp()
        assert local.prices == chain | own and other.prices == chain

    server.stop()
