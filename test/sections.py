#!/usr/bin/env python3
"""The sample dock keeps a short list in sections, in few exchanges and across a restore."""
import shutil
import sys
from pathlib import Path

sys.dont_write_bytecode = True
from rig import ADDRESS, BLOCKED, VALID, back_up, link, passlist, restore, run, server, tapped

AHEAD = "the dock is ahead of the server: it has revision 1002, and the server has 1001"


def set_status(numbers, status):
    return passlist.send_changes(link(0), ((number, status) for number in numbers))


def update(*sort, memory=8192):
    return run(7, "update", ADDRESS, 7, memory, "list", *sort)


def lookup(*numbers):
    return run(7, "lookup", "list", *numbers)[1].split()[1::2]


def first_in(section):
    return next(number for number in range(4, 1000) if passlist.mix(number) % 16 == section)


def count_exchanges():
    """How many the next update will take."""
    dock = tapped(7)
    passlist.update_sections(dock, passlist.load("list"), 8192, lambda _: None)
    return len(dock.socket.received)


with server():
    passlist.send_changes(link(0), [(1001, VALID), (1002, VALID), (1003, BLOCKED)])
    assert update("--sections") == (0, "revision 3, fetched 16 bytes")
    assert lookup(1001, 1002, 1003) == ["valid", "valid", "blocked"]
    assert count_exchanges() == 2 and update("--sections") == (0, "revision 3, fetched 0 bytes")

    set_status([1002], BLOCKED)
    assert count_exchanges() == 5 and update("--sections") == (0, "revision 4, fetched 8 bytes")
    assert count_exchanges() == 2

    set_status([3], BLOCKED)
    assert update("--sections") == (0, "revision 5, fetched 8 bytes")
    assert lookup(1001, 1002, 1003, 3) == ["valid", "blocked", "blocked", "blocked"]

    # The dock has 32 bytes of lists. Section 0 fits only once section 3 has dropped its exception.
    assert [passlist.mix(number) % 16 for number in (3, 1002, 1003)] == [0, 3, 14]
    other = first_in(0)
    passlist.send_changes(link(0), [(other, BLOCKED), (1002, VALID)])
    assert update("--sections", memory=32 + 9) == (0, "revision 7, fetched 25 bytes")

    # Section 3 has no room, and those before and after it are renewed.
    set_status([1001, 1002, first_in(3)], BLOCKED)
    set_status([1003, 3, other], VALID)
    said = "no room: section 3 takes 25 free bytes"
    assert update("--sections", memory=32 + 1) == (1, f"revision 7, fetched 9 bytes\n{said}")
    assert lookup(1001, 1003, 3) == ["valid", "valid", "valid"]

shutil.rmtree("data")
Path("list").unlink()

with server():
    set_status(range(1, 1001), VALID)
    assert update("--sections") == (0, "revision 1000, fetched 16 bytes")
back_up()

with server():
    set_status([1, 3], BLOCKED)
    assert update("--sections") == (0, "revision 1002, fetched 16 bytes")
restore()

with server():
    assert set_status([2], BLOCKED) == 1001
    before = Path("list").read_bytes()
    assert update("--sections") == update() == (1, AHEAD)
    assert Path("list").read_bytes() == before

    # So is a dock whose whole list is ahead.
    passlist.PassList(1000, 1002, b"\1", frozenset([1, 3])).save("whole")
    assert run(7, "update", ADDRESS, 7, 8192, "whole", "--sections") == (1, AHEAD)

    set_status([3], BLOCKED)
    passlist.raise_revision(link(0), 2000)
    code, said = update("--sections")
    assert code == 0 and said.startswith("revision 2000,")
    assert lookup(1, 2, 3) == ["valid", "blocked", "blocked"]
