#!/usr/bin/env python3
"""Only `valid` lifts a block that has no end, even among other lines of one input."""
import sys
import time

sys.dont_write_bytecode = True
from rig import ADDRESS, passlist, run, send_lines, server, wait_until


def expect_list(revision, blocked):
    for sort in ([], ["--sections"]):
        assert f"revision {revision}," in run(7, "update", ADDRESS, 7, 8192, "list", *sort)[1]
        assert [number for number in (5, 6, 8) if passlist.load("list").status_of(number)] == blocked


with server():
    end = int(time.time()) + 3
    until = f"blocked until {end}"
    lines = ["5 blocked", f"5 {until}", f"6 {until}", "8 blocked", "8 valid", f"8 {until}"]
    assert send_lines(*lines) == (0, "revision 5")
    wait_until(end + 10)
    expect_list(7, [5])

    assert send_lines("5 blocked until 0") == (0, "revision 8")
    time.sleep(10)
    expect_list(8, [5])
