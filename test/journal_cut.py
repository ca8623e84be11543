#!/usr/bin/env python3
"""Changes that cancel out cost a dock nothing, unless the server lacks the memory to remember them."""
import os
import shutil
import sys
import time

sys.dont_write_bytecode = True
from rig import ADDRESS, passlist, run, send_lines, server


def update():
    return run(7, "update", ADDRESS, 7, 8192, "list")


def update_after_changes(megabytes):
    with server(megabytes):
        assert send_lines(*(f"{number} valid" for number in range(1, 101))) == (0, "revision 100")
        assert update() == (0, "edition 100, revision 100, fetched 1 bytes")
        assert send_lines(*["1 blocked", "1 valid"] * 20_000) == (0, "revision 40100")
        time.sleep(10)
        said = update()
    assert run(7, "lookup", "list", 1) == (0, "1 valid")
    return said


assert update_after_changes(megabytes=None) == (0, "edition 100, revision 40100, fetched 0 bytes")
shutil.rmtree("data")
os.remove("list")

said = update_after_changes(megabytes=32)
edition = passlist.load("list").edition
assert edition > 100 and said == (0, f"edition {edition}, revision 40100, fetched 1 bytes"), said
