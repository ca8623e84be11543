#!/usr/bin/env python3
"""Docks with little memory start on sections, keep up, and go back to a whole list."""
import shutil
import sys
import time
from pathlib import Path

sys.dont_write_bytecode = True
from rig import ADDRESS, BLOCKED, VALID, back_up, link, passlist, restore, run, server, tapped
from passlist import BLOCK, FETCH, NO_ROOM, PassList, Refused

FIRST = {number: BLOCKED if number % 20 == 0 else VALID for number in range(1, 200_001)}


def members(section, status):
    return [n for n in FIRST if FIRST[n] == status and passlist.mix(n) % 16 == section]


def update(memory, *sort):
    return run(7, "update", ADDRESS, 7, memory, "list", *sort)


def is_right(held, statuses):
    return all(held.status_of(number) == status for number, status in statuses.items())


def expect_no_room(held, memory):
    dock = tapped(8)
    try:
        passlist.update_sections(dock, held, memory, None)
    except Refused:
        kinds = [reply[1] for reply in dock.socket.received]
        assert kinds[-1] == NO_ROOM and BLOCK not in kinds
    else:
        raise AssertionError("it had room")


class CutOff(Exception):
    pass


def save_five(held):
    held.save("list")
    if held.revisions().count(max(held.revisions())) == 5:
        raise CutOff


with server():
    passlist.send_changes(link(0), FIRST.items())
    expect_no_room(PassList(), 10_000)

    # Changing sorts takes room for both.
    assert update(26_000)[0] == 0
    whole = Path("list").read_bytes()
    expect_no_room(passlist.load("list"), 20_000)
    code, said = update(20_000, "--sections")
    assert code == 1 and said.startswith("no room: sections 0 to 15 take ")
    assert Path("list").read_bytes() == whole
    assert update(40_000, "--sections")[1].startswith("revision 200000,")
    in_sections = Path("list").read_bytes()
    assert update(26_000)[1].startswith("no room") and Path("list").read_bytes() == in_sections
    assert ", revision 200000," in update(40_000)[1] and is_right(PassList.load("list"), FIRST)

    Path("list").unlink()
    assert update(26_000, "--sections")[0] == 0 and is_right(passlist.load("list"), FIRST)
back_up()
shutil.copy("list", "first list")

# All the changes fall in one section, and would take nearly all of the memory as exceptions.
with server():
    changes = dict.fromkeys(members(0, VALID)[:3000], BLOCKED)
    passlist.send_changes(link(0), changes.items())
    began = time.monotonic()
    assert update(26_000, "--sections")[1].startswith("revision 203000,")
    assert time.monotonic() - began < 15 and is_right(passlist.load("list"), FIRST | changes)
restore()
shutil.copy("first list", "list")

# An update that's cut off keeps what it finished.
with server():
    changes = {}
    for section in range(16):
        changes |= dict.fromkeys(members(section, VALID)[:20], BLOCKED)
        changes |= dict.fromkeys(members(section, BLOCKED)[:200], VALID)
    revision = passlist.send_changes(link(0), changes.items())
    try:
        passlist.update_sections(link(7), passlist.load("list"), 26_000, save_five)
    except CutOff:
        pass

held = passlist.load("list")
done = [section for section in range(16) if held.lists[section].revision == revision]
assert len(done) == 5
assert is_right(held, FIRST | {n: changes[n] for n in changes if passlist.mix(n) % 16 in done})

with server():
    dock = tapped(7)
    held, _, lacking = passlist.update_sections(dock, held, 26_000, lambda _: None)
    fetched = {request[-17] for request in dock.socket.sent if request[1] == FETCH}
    assert fetched == set(range(16)) - set(done) and not lacking
    assert is_right(held, FIRST | changes)
