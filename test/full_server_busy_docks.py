#!/usr/bin/env python3
"""A server that has no memory for more passes can still block one, build an edition and serve docks,
whatever the docks have made it remember. An argument sets how many changes a day has."""
import random
import struct
import sys

sys.dont_write_bytecode = True
from rig import BLOCKED, SECRET, VALID, link, passlist, send_until_full, server, wait_for_settled_edition
from passlist import BLOCK, CASCADE, CHALLENGE, CHECK_IN, CONFLICT, FETCH, OFFER, SAVED, SET, TRY_LATER

TURNS = int(sys.argv[1]) if len(sys.argv) > 1 else 800
MEMORY = 16 << 20
NEW_DOCK = struct.pack(">I48x", MEMORY)


def change_at_once(number, status):
    """Takes whatever comes of the first try, where the sample office would ask again."""
    _, revision = clerk.call(SET, bytes(8), CONFLICT)
    change = struct.pack(">QB", number, status)
    kind, _ = clerk.call(SET, revision + change, SAVED, TRY_LATER, CHALLENGE, None)
    assert kind == SAVED, f"the server replied {kind}"


with server(megabytes=64):
    office, dock = link(0), link(1)
    send_until_full(office, ((number, VALID) for number in range(10_000_000)))

    def block_many(first):
        """These are too many for the last edition's exceptions, so a dock needs a new one."""
        numbers = range(first, first + 250_001)
        revision = passlist.send_changes(office, ((number, BLOCKED) for number in numbers))
        held, _ = passlist.update(dock, passlist.PassList(), MEMORY)
        assert held.revision == revision
        assert held.status_of(numbers[-1]) == BLOCKED and held.status_of(numbers[-1] + 1) == VALID
        print("reached revision", revision)

    block_many(0)

    # However many blocks are fetched, they mustn't take up memory.
    held = wait_for_settled_edition(dock, MEMORY)
    _, offer = dock.call(CHECK_IN, NEW_DOCK, OFFER)
    for _ in range(200_000):
        dock.call(FETCH, offer[:40] + struct.pack(">BI", CASCADE, 0), BLOCK)

    # Each dock that's heard from does take some, until the server stops.
    crowd = link(1000)
    for number in range(1000, 101_000):
        crowd.sender, crowd.key, crowd.count = number, passlist.derive_key(SECRET, number), 0
        crowd.call(CHECK_IN, NEW_DOCK, OFFER)

    # Long days, with few exceptions and then with many. After each change a dock checks in, which
    # is new, or has one of the lists that came before.
    docks, lists, draw = [link(number) for number in range(2, 502)], [held], random.Random(1)
    clerk = link(0, timeout=30)
    most = len(held.cascade) // 32 - len(held.exceptions) - 1
    for count in (0, most):
        passlist.send_changes(office, ((number, VALID) for number in range(1, count)))
        for turn in range(TURNS):
            change_at_once(0, turn % 2)
            asker, had = docks[turn % len(docks)], draw.choice(lists)
            if turn % 100 == 0:
                lists.append(passlist.update(asker, had, MEMORY)[0])
            elif turn % 10 == 0:
                asker.call(CHECK_IN, NEW_DOCK[:4] + had.numbers() + had.digest(), OFFER)
            else:
                asker.call(CHECK_IN, NEW_DOCK, OFFER)

    block_many(250_001)
