#!/usr/bin/env python3
"""A data folder and a dock's file from before there were sections go on working.

That version of the program wrote before_sections.tar.gz. It has passes 1 to 200, with the multiples
of 20 blocked."""
import subprocess
import sys
import time
from pathlib import Path

sys.dont_write_bytecode = True
from rig import ADDRESS, passlist, run, server


def update(memory, *sort):
    """Returns what the dock said, which has to be right for every pass afterwards."""
    _, said = run(7, "update", ADDRESS, 7, memory, "list", *sort)
    held = passlist.load("list")
    assert all(held.status_of(number) == (number % 20 == 0) for number in range(1, 201))
    return said


subprocess.run(["tar", "-xf", Path(__file__).with_name("before_sections.tar.gz")], check=True)
before = Path("list").read_bytes()

with server():
    began = time.monotonic()
    assert update(4096) == "edition 200, revision 200, fetched 0 bytes"
    assert update(100, "--sections").startswith("no room") and Path("list").read_bytes() == before
    assert update(4096, "--sections").startswith("revision 200,")
    assert update(4096) == "edition 200, revision 200, fetched 53 bytes"
    assert time.monotonic() - began < 15 and Path("list").read_bytes() == before
