#!/usr/bin/env python3
"""Docks in sections that are all at different revisions update at once, and the office still gets in."""
import resource
import sys
import threading
import time
from concurrent.futures import ThreadPoolExecutor

sys.dont_write_bytecode = True
from rig import BLOCKED, link, passlist, send_lines, send_single_changes, server
from passlist import PassList, mix

COUNT, DOCKS = 1_000_000, 2000
MEMORY = 1_000_000


def update(dock, held):
    return passlist.update_sections(dock, held, MEMORY, lambda _: None)[0]


def update_on_the_hour(number):
    dock = link(1 + number)
    the_hour.wait()
    return update(dock, lists[number])


# Each dock has a socket.
_, most_files = resource.getrlimit(resource.RLIMIT_NOFILE)
resource.setrlimit(resource.RLIMIT_NOFILE, (most_files, most_files))

with server():
    office, lists = link(0), [PassList()]
    passlist.send_changes(office, ((mix(index), index % 20 == 0) for index in range(COUNT)))

    # This calls for editions of all the passes, so that none is due while the changes are made.
    passlist.raise_revision(office, 2 * COUNT)
    for number in range(DOCKS):
        send_single_changes(office, range(60 * number, 60 * number + 60))
        lists.append(update(link(1 + number), lists[-1]))
    del lists[0]
    passlist.send_changes(office, [(mix(2), BLOCKED)])

    the_hour = threading.Barrier(DOCKS + 1)
    with ThreadPoolExecutor(DOCKS) as pool:
        updated = pool.map(update_on_the_hour, range(DOCKS))
        the_hour.wait()
        began = time.monotonic()
        time.sleep(2)
        code, said = send_lines(f"{mix(4)} blocked")
        office_seconds = time.monotonic() - began - 2
        assert code == 0 and office_seconds < 10, (said, office_seconds)
        assert all(held.status_of(mix(2)) == BLOCKED for held in updated)
    seconds = time.monotonic() - began
    print(f"the docks took {seconds:.1f} s, and the office {office_seconds:.1f} s")
    assert seconds < 60
