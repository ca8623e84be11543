#!/usr/bin/env python3
"""Runs a city's list through the built server: a million passes, or the number given."""
import random
import sys
import time
from concurrent.futures import ThreadPoolExecutor

sys.dont_write_bytecode = True
from rig import BLOCKED, VALID, link, passlist, send_until_full, server, wait_for_settled_edition
from passlist import PassList

COUNT = int(sys.argv[1]) if len(sys.argv) > 1 else 1_000_000
MAX_PASSES = 10_000_000
MEMORY = 16 << 20
TIMEOUT = 2.0
began = time.monotonic()


def report(text):
    print(f"{time.monotonic() - began:6.1f} s  {text}", flush=True)


class LossySocket:
    """Loses, repeats and damages datagrams."""

    def __init__(self, inner):
        self.inner, self.gettimeout, self.random = inner, inner.gettimeout, random.Random(1)

    def send(self, data):
        for _ in range(self.random.choices([0, 1, 2], [1, 8, 1])[0]):
            self.inner.send(data)

    def recv(self, size):
        data = bytearray(self.inner.recv(size))
        if self.random.random() < 0.1:
            data[self.random.randrange(len(data))] ^= 1
        return bytes(data)


def pass_at(index):
    return passlist.mix(index)


changed = {}


def status_at(index):
    return changed.get(index, BLOCKED if index % 20 == 0 else VALID)


def flip(indexes):
    changed.update({index: 1 - status_at(index) for index in indexes})
    return passlist.send_changes(link(0, TIMEOUT), ((pass_at(i), status_at(i)) for i in indexes))


def check(held, step):
    for index in [*range(0, COUNT, step), *changed]:
        assert held.status_of(pass_at(index)) == status_at(index), index


with server():
    revision = passlist.send_changes(link(0, TIMEOUT), ((pass_at(i), status_at(i)) for i in range(COUNT)))
    assert revision == COUNT
    report(f"issued {COUNT} passes, with one in 20 blocked")
    if COUNT == MAX_PASSES:
        send_until_full(link(0, TIMEOUT), [(pass_at(COUNT), VALID)])

    # Outrun the newest edition, so that the next one is built from the whole list.
    held = None
    while held is None or held.exceptions:
        flip(range(130_000))
        flip(range(130_000))
        held = wait_for_settled_edition(link(1, TIMEOUT), MEMORY, seconds=120)
    changed.clear()
    assert 8 * len(held.cascade) < 0.65 * COUNT
    report(f"a dock has a cascade of {len(held.cascade)} bytes")
    check(held, 1)
    report("it's right for every pass")

    flip(range(7, COUNT, COUNT // 100))

with server() as process:
    report("restarted after a kill")

    def correct(dock):
        return passlist.update(link(dock, TIMEOUT), held, MEMORY)

    with ThreadPoolExecutor(50) as pool:
        results = set(pool.map(correct, range(2, 2002)))
    [(corrected, fetched)] = results
    assert corrected.cascade == held.cascade and fetched == 800
    check(corrected, 97)
    report("2,000 docks took 100 corrections")

    lossy = link(1, timeout=0.05)
    lossy.socket = LossySocket(lossy.socket)
    assert passlist.update(lossy, PassList(), MEMORY)[0] == corrected
    report("a dock on a bad link got the same list")

    process.terminate()
    assert process.wait() == 0
