#!/usr/bin/env python3
"""Many suspensions end at once, and docks of both sorts keep up.

The arguments are the passes, the step between those that are suspended, how many seconds ahead their
time is, and the memory of a dock with a whole list, which is twice that of one in sections."""
import sys
import time

sys.dont_write_bytecode = True
from rig import BLOCKED, VALID, link, passlist, peak_kilobytes, server, wait_until
from passlist import SUSPENDED, PassList

COUNT, STEP, LEAD, MEMORY = map(int, sys.argv[1:] or (1_000_000, 20, 20, 400_000))
numbers = range(1, COUNT + 1)
suspended = range(1, COUNT + 1, STEP)


def update(whole, sections, revision):
    whole = passlist.update(link(7), whole, MEMORY)[0]
    sections = passlist.update_sections(link(8), sections, MEMORY // 2, lambda _: None)[0]
    assert whole.revision == revision and sections.revisions() == [revision] * 16
    return whole, sections


def check(lists, also_blocked):
    """Looks at every pass of a million, and at about as many of a longer list."""
    for held in lists:
        for number in numbers[:: COUNT // 1_000_000 | 1]:
            assert held.status_of(number) == (number % 20 == 0 or number in also_blocked), number


with server() as process:
    office = link(0)
    assert passlist.send_changes(office, ((n, BLOCKED if n % 20 == 0 else VALID) for n in numbers)) == COUNT
    end = int(time.time()) + LEAD
    revision = passlist.send_changes(office, ((n, SUSPENDED, end) for n in suspended))
    assert revision == COUNT + len(suspended)
    held = update(PassList(), PassList(), revision)
    check(held, suspended)

    wait_until(end + 10)
    revision += len(suspended)
    assert passlist.send_changes(office, []) == revision
    check(update(*held, revision), [])

    print(f"the server took at most {peak_kilobytes(process)} kB")
