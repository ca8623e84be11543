#!/usr/bin/env python3
"""An update of a file that's already being updated changes nothing, and a killed one holds up no other."""
import os
import sys
import threading
import time

sys.dont_write_bytecode = True
from rig import ADDRESS, BLOCKED, VALID, link, passlist, relay, run, server, start
from passlist import mix

BUSY = "list is already being updated"
has_begun = threading.Event()


def update(address, *sort):
    return 7, "update", address, 7, 1_000_000, "list", *sort


def hold():
    has_begun.set()
    return 0.2


def start_slow_update(*sort):
    """Returns once it's well under way."""
    has_begun.clear()
    process = start(*update(far, *sort))
    assert has_begun.wait(60)
    time.sleep(3)
    return process


def set_nine(status):
    return passlist.send_changes(link(0), [(9, status)])


with server(), relay(hold) as far:
    passlist.send_changes(link(0), ((mix(index), index % 20 == 0) for index in range(1, 200_000)))
    set_nine(VALID)

    # This calls for an edition of them all, which the first update then waits for.
    passlist.raise_revision(link(0), 1_000_000)
    passlist.update(link(1), passlist.PassList(), 1_000_000)

    first = start_slow_update()
    revision = set_nine(BLOCKED)
    assert run(*update(ADDRESS)) == run(*update(ADDRESS, "--sections")) == (1, BUSY)
    assert not os.path.exists("list") and first.wait() == 0
    assert f"revision {revision}," in run(*update(ADDRESS))[1]

    first = start_slow_update("--sections")
    assert run(7, "lookup", "list", 9) == (0, "9 blocked") and run(*update(ADDRESS)) == (1, BUSY)
    os.symlink("list", "alias")
    assert run(7, "update", ADDRESS, 7, 1_000_000, "alias") == (1, "alias is already being updated")
    first.kill()
    first.wait()
    revision = set_nine(VALID)
    assert f"revision {revision}," in run(*update(ADDRESS))[1]
    assert run(7, "lookup", "list", 9) == (0, "9 valid")
