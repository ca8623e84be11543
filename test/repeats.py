#!/usr/bin/env python3
"""A request that's made again and again costs the server little, however long the exceptions are."""
import itertools
import struct
import sys
import time

sys.dont_write_bytecode = True
from rig import BLOCKED, VALID, link, passlist, server
from passlist import BAD_REQUEST, BLOCK, CHECK_IN, FETCH, OFFER, PATCH, PassList

MEMORY = 16 << 20
COUNT = 120_000


def check_in_with(held):
    return struct.pack(">I", MEMORY) + held.numbers() + held.digest()


def seconds_for(kind, body, expected):
    began = time.perf_counter()
    for _ in range(20):
        dock.call(kind, body, expected)
    return time.perf_counter() - began


with server():
    office, dock = link(0), link(1)
    passlist.send_changes(office, ((number, VALID) for number in range(COUNT)))

    # Flip every pass, and again if a new edition took in most of that before the dock asked.
    for status in itertools.islice(itertools.cycle([BLOCKED, VALID]), 20):
        held, _ = passlist.update(dock, PassList(), MEMORY)
        passlist.send_changes(office, ((number, status) for number in range(COUNT)))
        _, offer = dock.call(CHECK_IN, check_in_with(held), OFFER)
        patch_size = int.from_bytes(offer[44:48], "big")
        if patch_size >= 4 * COUNT:
            break
    else:
        raise AssertionError("no long patch was offered")

    requests = {
        "a bad request": (0x7F, b"", BAD_REQUEST),
        "a block of a patch": (FETCH, offer[:40] + struct.pack(">BI", PATCH, 0), BLOCK),
        "a check-in with an old list": (CHECK_IN, check_in_with(held), OFFER),
    }

    # Each one's best time is what it takes when nothing else has the processor.
    rounds = [{name: seconds_for(*request) for name, request in requests.items()} for _ in range(50)]
    best = {name: min(times[name] for times in rounds) for name in requests}
    ratios = {name: round(seconds / best["a bad request"], 1) for name, seconds in best.items()}
    print(ratios)
    assert max(ratios.values()) < 5
