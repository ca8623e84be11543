#!/usr/bin/env python3
"""However its passes are changed, a server that has filled its memory refuses none of the changes, and
brings docks of both sorts up to date.

The arguments are its megabytes, and the seed that the runs of changes are drawn from."""
import random
import struct
import sys
import time
from pathlib import Path

sys.dont_write_bytecode = True
from rig import BLOCKED, LAST_TIME, VALID, Restartable, link, passlist, send_until_full
from passlist import CONFLICT, SAVED, SET, SUSPENDED, PassList, mix

MEGABYTES, SEED = map(int, sys.argv[1:] or (24, 1))
MEMORY = 16 << 20
draw = random.Random(SEED)


def fill():
    """Returns how many passes the server takes, if it's given time to put its memory in order."""
    for pause in (6, 0):
        send_until_full(office, ((mix(index), VALID) for index in range(revision(), 10_000_000)))
        time.sleep(pause)
    return revision()


def revision():
    return passlist.send_changes(office, [])


def flip(requests, size):
    """Sends that many requests, each of which flips `size` passes that aren't kept for suspensions."""
    seen = struct.pack(">Q", revision())
    for _ in range(requests):
        kind, changes = None, b""
        for index in draw.choices(range(len(suspended), count), k=size):
            statuses[index] ^= 1
            changes += struct.pack(">QB", mix(index), statuses[index])
        while kind != SAVED:
            kind, seen = office.call(SET, seen + changes, SAVED, CONFLICT)


def suspend(until):
    passlist.send_changes(office, ((mix(index), SUSPENDED, until) for index in suspended))


def end_and_suspend_again():
    suspend(0)
    time.sleep(3)
    suspend(LAST_TIME)


def expect_docks_to_catch_up(whole, sections):
    whole = passlist.update(link(7), whole, MEMORY)[0]
    sections = passlist.update_sections(link(8), sections, MEMORY, lambda _: None)[0]
    assert [whole.revision] * 16 == sections.revisions() == [revision()] * 16
    for index in draw.sample(range(count), 5000):
        assert whole.status_of(mix(index)) == sections.status_of(mix(index)) == statuses[index]
    return whole, sections


with Restartable(MEGABYTES) as running:
    running.restart()
    office = link(0)
    count = fill()

    # It mustn't make room for the changes by taking fewer passes than it always has.
    assert count >= 12_160 * MEGABYTES - 13_000, count
    suspended = range(count // 10 - 128)
    statuses = bytearray([BLOCKED]) * len(suspended) + bytes(count - len(suspended))
    suspend(LAST_TIME)

    runs = [
        lambda: flip(count // 5, 1),
        lambda: flip(count // 20, draw.randrange(2, 8)),
        lambda: flip(count // 32, 128),
        lambda: flip(draw.randrange(count // 256), 128),
        lambda: passlist.raise_revision(office, revision() + draw.randrange(1, 200_000)),
        end_and_suspend_again,
        running.restart,
    ]
    draw.shuffle(runs)
    held = PassList(), PassList()
    for run in runs:
        run()
        held = expect_docks_to_catch_up(*held)
failures = [line for line in Path("log").read_text().splitlines() if "can't publish" in line]
assert not failures, failures
