#!/usr/bin/env python3
"""The sample client says what's mistyped, and then sends nothing."""
import sys

sys.dont_write_bytecode = True
from rig import ADDRESS, link, passlist, run, server

GOOD = b"".join(b"%d valid\n" % number for number in range(1, 201))


def revision():
    return passlist.send_changes(link(0), [])


def expect_refusal(lines, number):
    before = revision()
    said = run(0, "set", ADDRESS, stdin=lines)
    assert said == (1, f"line {number} isn't a pass and a status"), (lines[-50:], said)
    assert revision() == before


with server():
    for line in (b"201 blokced", b"201", b"-1 valid", b"18446744073709551616 valid"):
        expect_refusal(GOOD + line + b"\n", 201)
