#!/usr/bin/env python3
"""Only `valid` lifts a block that has no end, even among other lines of one input."""
import sys
import time

sys.dont_write_bytecode = True
from rig import ADDRESS, passlist, run, server


def send(*lines):
    return run(0, "set", ADDRESS, stdin="\n".join(lines).encode())


def expect_list(revision, blocked):
    for sort in ([], ["--sections"]):
        assert f"revision {revision}," in run(7, "update", ADDRESS, 7, 8192, "list", *sort)[1]
        assert [number for number in (5, 6, 8) if passlist.load("list").status_of(number)] == blocked


with server():
    end = int(time.time()) + 3
    until = f"blocked until {end}"
    assert send("5 blocked", f"5 {until}", f"6 {until}", "8 blocked", "8 valid", f"8 {until}") == (0, "revision 5")
    time.sleep(max(end + 10 - time.time(), 0))
    expect_list(7, [5])

    assert send("5 blocked until 0") == (0, "revision 8")
    time.sleep(10)
    expect_list(8, [5])
