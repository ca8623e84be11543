#!/usr/bin/env python3
"""The sample client's commands, with no input, the lowest and highest passes, and the least memory."""
import os
import shutil
import sys

sys.dont_write_bytecode = True
from rig import ADDRESS, run, send_lines, server

HIGHEST = 2**64 - 1


def update(path, memory, *sort):
    return run(7, "update", ADDRESS, 7, memory, path, *sort)


with server():
    assert send_lines() == (0, "revision 0")
    assert send_lines("0 blocked", f"{HIGHEST} blocked", "1 valid") == (0, "revision 3")
    assert run(0, "set", ADDRESS, stdin=b"\n\n") == (0, "revision 3")
    for path, *sort in (["whole"], ["sections", "--sections"]):
        assert update(path, 8192, *sort)[0] == 0
        assert run(7, "lookup", path, 0, 1, HIGHEST) == (0, f"0 blocked\n1 valid\n{HIGHEST} blocked")
        os.remove(path)
shutil.rmtree("data")

# When all the passes have one status, a cascade is a single byte.
with server():
    assert send_lines("1 blocked", "2 blocked") == (0, "revision 2")
    assert update("whole", 0) == (1, "no room: it takes 1 free bytes")
    assert update("sections", 15, "--sections") == (1, "no room: sections 0 to 15 take 16 free bytes")
    assert not os.path.exists("whole") and not os.path.exists("sections")

    assert update("whole", 1) == (0, "edition 2, revision 2, fetched 1 bytes")
    assert update("sections", 16, "--sections") == (0, "revision 2, fetched 16 bytes")
    for path in ("whole", "sections"):
        assert run(7, "lookup", path, 1, 2) == (0, "1 blocked\n2 blocked")
