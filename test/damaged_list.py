#!/usr/bin/env python3
"""The sample dock takes a saved list for a good one only if it's just as it was saved."""
import sys

sys.dont_write_bytecode = True
from rig import passlist
from passlist import PassList, Refused, Sections


def check(saved):
    saved.save("list")
    assert passlist.load("list") == saved
    with open("list", "rb") as file:
        whole = file.read()

    cut = [whole[:size] for size in range(len(whole))]
    grown = [whole + bytes(count) for count in range(1, 17)]
    flipped = [
        whole[:at] + bytes([whole[at] ^ 1 << bit]) + whole[at + 1 :]
        for at in range(len(whole))
        for bit in range(8)
    ]
    for damaged in reversed(cut + grown + flipped):
        with open("list", "wb") as file:
            file.write(damaged)
        try:
            raise AssertionError(f"it took {passlist.load('list')}")
        except Refused:
            pass


sample = PassList(edition=3, revision=5, cascade=bytes(range(1, 19)), exceptions=frozenset([7, 1002]))
check(sample)
check(Sections((PassList(2, 5, b"\1"),) * 16).switched(3, sample))
