#!/usr/bin/env python3
"""A server with little memory goes on serving its list, through many requests of one change each.

The arguments are its megabytes, the passes, the changes, and the seconds of a pause after each 25,000."""
import sys
import time
from pathlib import Path

sys.dont_write_bytecode = True
from rig import ADDRESS, BLOCKED, link, passlist, run, send_single_changes, server
from passlist import mix

MEGABYTES, COUNT, CHANGES, PAUSE = map(int, sys.argv[1:] or (16, 150_000, 150_000, 0))
DOCKS = {7: [], 8: ["--sections"]}


def update(dock, sort):
    code, said = run(dock, "update", ADDRESS, dock, 1_000_000, f"{dock}.list", *sort)
    assert code == 0, said
    return said


def expect_right_list(dock, sort):
    assert f"revision {revision}," in update(dock, sort)
    held = passlist.load(f"{dock}.list")
    assert all(held.status_of(mix(index)) == (index % 20 == 0 or index == 1) for index in range(COUNT))


with server(MEGABYTES):
    office = link(0)
    passlist.send_changes(office, ((mix(index), index % 20 == 0) for index in range(COUNT)))
    for dock, sort in DOCKS.items():
        update(dock, sort)

    for done in range(0, CHANGES, 25_000):
        send_single_changes(office, range(done, done + 25_000))
        if PAUSE:
            time.sleep(PAUSE)
            update(7, [])

    revision = passlist.send_changes(office, [(mix(1), BLOCKED)])
    assert revision == COUNT + CHANGES + 1
    for dock, sort in DOCKS.items():
        expect_right_list(dock, sort)

with server(MEGABYTES):
    for dock, sort in DOCKS.items():
        expect_right_list(dock + 10, sort)
assert "can't" not in Path("log").read_text()
