#!/usr/bin/env python3
"""A server that has no memory for more passes still takes suspensions, but not so many that it can't
block a pass, build an edition or end them."""
import sys
import time

sys.dont_write_bytecode = True
from rig import BLOCKED, LAST_TIME, VALID, link, passlist, send_until_full, server
from passlist import SUSPENDED, PassList, mix


def scattered(indexes, *change):
    """Scattered passes take more memory than those in a row."""
    return ((mix(index), *change) for index in indexes)


def send(indexes, *change):
    return passlist.send_changes(link(0), scattered(indexes, *change))


def statuses(*indexes):
    held, _ = passlist.update(link(7), PassList(), 16 << 20)
    assert held.revision == send([])
    return [held.status_of(mix(index)) for index in indexes]


with server(megabytes=64):
    send_until_full(link(0), scattered(range(10_000_000), VALID))
    count = send([])
    send_until_full(link(0), scattered(range(count), SUSPENDED, LAST_TIME))
    suspended = send([]) - count
    assert suspended >= count // 10

    # These are too many for the last edition's exceptions, so a dock needs a new one.
    revision = send(range(count - 250_001, count), BLOCKED)
    assert revision == count + suspended + 250_001
    assert statuses(suspended - 1, suspended, count - 1) == [BLOCKED, VALID, BLOCKED]

    # A suspension takes no memory if its pass is blocked with no end, even by the line before it.
    stolen, late = mix(count - 1), mix(suspended)
    changes = [(stolen, SUSPENDED, 0), (late, BLOCKED), (late, SUSPENDED, 0)]
    assert passlist.send_changes(link(0), changes) == revision + 1

    send(range(suspended), SUSPENDED, 0)
    time.sleep(10)
    assert statuses(0, suspended - 1, suspended, count - 1) == [VALID, VALID, BLOCKED, BLOCKED]
