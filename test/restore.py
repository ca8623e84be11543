#!/usr/bin/env python3
"""README.md's restore, with the built server and the sample client."""
import sys
import time
from pathlib import Path

sys.dont_write_bytecode = True
from rig import ADDRESS, Tap, back_up, passlist, restore, run, send_lines, server, tapped


def set_status(numbers, status):
    return send_lines(*(f"{number} {status}" for number in numbers))


def update(dock):
    return run(dock, "update", ADDRESS, dock, 4096, f"{dock}.list")


def revision_after_update(dock):
    code, text = update(dock)
    assert code == 0, text
    return passlist.PassList.load(f"{dock}.list").revision


def blocked_at(dock):
    _, text = run(dock, "lookup", f"{dock}.list", *range(1, 1001))
    return [int(line.split()[0]) for line in text.splitlines() if line.endswith("blocked")]


class LosesFirstSaved(Tap):
    has_lost = False

    def recv(self, size):
        reply = super().recv(size)
        if reply[1] == passlist.SAVED and not self.has_lost:
            self.has_lost = True
            return b""
        return reply


TEN = list(range(1, 11))
AHEAD = "the dock is ahead of the server: it has revision 1012, and the server has"

with server():
    assert set_status(range(1, 1001), "valid") == (0, "revision 1000")
    assert revision_after_update(7) == 1000
back_up()

with server():
    set_status(range(1, 12), "blocked")
    assert set_status([11], "valid") == (0, "revision 1012")
    assert revision_after_update(7) == 1012
restore()

with server():
    before = Path("7.list").read_bytes()
    assert update(7) == (1, f"{AHEAD} 1000")
    assert Path("7.list").read_bytes() == before and blocked_at(7) == TEN
    assert revision_after_update(8) == 1000

    assert set_status(TEN, "blocked") == (0, "revision 1010")
    assert update(7) == (1, f"{AHEAD} 1010")
    assert run(0, "raise", ADDRESS, 1_000_000) == (0, "revision 1000000")
assert "dock 7 is ahead: it has revision 1012, and the server has 1000" in Path("log").read_text()

with server():
    began = time.monotonic()
    assert revision_after_update(7) == revision_after_update(8) == 1_000_000
    assert time.monotonic() - began < 15
    assert blocked_at(7) == blocked_at(8) == TEN

    for wanted in (1_000_000, 5, 2**62):
        refusal = "the new revision has to be above 1000000 and below 2^62"
        assert run(0, "raise", ADDRESS, wanted) == (1, refusal)
    assert set_status([12], "blocked") == (0, "revision 1000001")
    assert revision_after_update(7) == 1_000_001 and blocked_at(7) == TEN + [12]

    office = tapped(0, LosesFirstSaved)
    assert passlist.raise_revision(office, 2_000_000) == 2_000_000 and office.socket.has_lost
