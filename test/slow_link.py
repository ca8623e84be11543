#!/usr/bin/env python3
"""Every command works over a link with a long round trip."""
import sys
import time
from concurrent.futures import ThreadPoolExecutor

sys.dont_write_bytecode = True
from rig import ADDRESS, BLOCKED, VALID, link, passlist, relay, run, server

DELAY = float(sys.argv[1]) if len(sys.argv) > 1 else 1.5
DOCKS = {7: [], 8: ["--sections"]}


def update(dock, address):
    return run(dock, "update", address, dock, 8192, f"{dock}.list", *DOCKS[dock])


def expect_docks_to_reach(revision, blocked, address):
    with ThreadPoolExecutor() as pool:
        for dock, (code, said) in zip(DOCKS, pool.map(update, DOCKS, [address] * 2)):
            assert code == 0 and f"revision {revision}," in said, said
            assert [n for n in (1001, 1002, 1003) if passlist.load(f"{dock}.list").status_of(n)] == blocked


with server(), relay(lambda: DELAY) as far:
    passlist.send_changes(link(0), [(1001, VALID), (1002, VALID), (1003, BLOCKED)])
    expect_docks_to_reach(3, [1003], ADDRESS)
    passlist.send_changes(link(0), [(1002, BLOCKED)])

    began = time.monotonic()
    expect_docks_to_reach(4, [1002, 1003], far)
    assert time.monotonic() - began < 90

    assert run(0, "set", far, stdin=b"1001 blocked") == (0, "revision 5")
    assert run(0, "raise", far, 100) == (0, "revision 100")
    expect_docks_to_reach(100, [1001, 1002, 1003], ADDRESS)
