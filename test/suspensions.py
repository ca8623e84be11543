#!/usr/bin/env python3
"""The sample office suspends passes, on a data folder and docks' files from before it could.

That version of the program wrote before_suspensions.tar.gz. It has 1001 and 1002 valid, and 1003
blocked. Dock 7 has them whole, and dock 8 in sections."""
import subprocess
import sys
import time
from pathlib import Path

sys.dont_write_bytecode = True
from rig import ADDRESS, LAST_TIME, link, passlist, run, send_lines, server, wait_until


def update_both():
    return [
        run(7, "update", ADDRESS, 7, 8192, "7.list")[1].removeprefix("edition 3, "),
        run(8, "update", ADDRESS, 8, 8192, "8.list", "--sections")[1],
    ]


def blocked_among(*numbers):
    """Both docks have to agree."""
    whole, sections = ([n for n in numbers if passlist.load(f"{dock}.list").status_of(n)] for dock in (7, 8))
    assert whole == sections
    return whole


subprocess.run(["tar", "-xf", Path(__file__).with_name("before_suspensions.tar.gz")], check=True)

with server():
    end = int(time.time()) + 10
    assert send_lines(f"1002 blocked until {end}") == (0, "revision 4")
    assert update_both() == ["revision 4, fetched 8 bytes"] * 2
    assert blocked_among(1001, 1002, 1003) == [1002, 1003]
    wait_until(end - 2)
    assert passlist.send_changes(link(0), []) == 4
    wait_until(end + 10)
    assert update_both() == ["revision 5, fetched 8 bytes"] * 2
    assert blocked_among(1001, 1002, 1003) == [1003]

    end = int(time.time()) + 12
    assert send_lines(f"5 blocked until {end}", "6 valid", "7 blocked") == (0, "revision 8")
    update_both()
    assert blocked_among(5, 6, 7) == [5, 7]

    # However the two sorts of line are mixed, each request fits, and they're carried out in order.
    numbers = range(2000, 2600)
    lines = [f"{n} blocked until {LAST_TIME}" if n % 100 < (n - 2000) // 5 else f"{n} valid" for n in numbers]
    assert send_lines(*lines, "2599 valid", "2000 blocked until 4294967295") == (0, "revision 610")

    try:
        passlist.send_changes(link(7), [(6, passlist.SUSPENDED, end)])
        raise AssertionError("a dock suspended a pass")
    except passlist.Unexpected as reply:
        assert reply.kind == passlist.FORBIDDEN

# The server has been killed, and 5 falls due before it's started.
wait_until(end + 1)
with server():
    assert send_lines("9 valid", "9 blocked until 0")[0] == 0
    time.sleep(10)
    assert all("revision 614," in said for said in update_both())
    assert blocked_among(5, 6, 7, 9) == [7]
    assert blocked_among(*numbers) == [2000] + [n for n, line in zip(numbers, lines) if "until" in line][:-1]
