#!/usr/bin/env python3
"""A dock with the memory that's advised for sections keeps up with a city's changes.

The arguments are the passes, the dock's memory, the rounds, and how many passes each round blocks,
unblocks and issues."""
import random
import sys

sys.dont_write_bytecode = True
from rig import BLOCKED, VALID, link, passlist, peak_kilobytes, server
from passlist import NO_ROOM, OFFER, PassList

COUNT, MEMORY, ROUNDS, *CHANGES = map(int, sys.argv[1:] or (200_000, 27_000, 16, 125, 50, 250))
statuses = bytearray(BLOCKED if number % 20 == 0 else VALID for number in range(COUNT + 1))
draw = random.Random(1)


class Dock:
    """Stands in for its link's socket, to check each offer against the memory that's in use."""

    def __init__(self, number):
        self.link, self.held = link(number), PassList()
        self.inner, self.link.socket = self.link.socket, self
        self.send, self.gettimeout = self.inner.send, self.inner.gettimeout

    def recv(self, size):
        reply = self.inner.recv(size)
        assert reply[1] != NO_ROOM
        if reply[1] == OFFER:
            cascade, patch, exceptions = (int.from_bytes(reply[at : at + 4], "big") for at in (54, 58, 62))
            assert self.held.size() + (cascade or patch) + exceptions <= MEMORY
        return reply

    def switch(self, held):
        assert held.size() <= MEMORY
        self.held = held

    def update(self, revision, numbers):
        self.switch(passlist.update_sections(self.link, self.held, MEMORY, self.switch)[0])
        assert self.held.revisions() == [revision] * 16
        assert all(self.held.status_of(number) == statuses[number] for number in numbers)


def draw_passes(count, status):
    found = set()
    while len(found) < count:
        number = draw.randrange(1, len(statuses))
        if statuses[number] == status:
            found.add(number)
    return found


def send(numbers):
    return passlist.send_changes(link(0), ((number, statuses[number]) for number in numbers))


with server() as process:
    daily, away = Dock(7), Dock(8)
    revision = send(range(1, COUNT + 1))
    daily.update(revision, [])
    away.update(revision, [])

    for _ in range(ROUNDS):
        blocks, unblocks, issues = CHANGES
        changed = [*draw_passes(blocks, VALID), *draw_passes(unblocks, BLOCKED)]
        for number in changed:
            statuses[number] ^= 1
        changed += range(len(statuses), len(statuses) + issues)
        statuses += bytes(issues)
        revision = send(changed)
        daily.update(revision, changed)

    daily.update(revision, range(1, len(statuses)))
    away.update(revision, range(1, len(statuses)))
    peak = peak_kilobytes(process)
    print(f"the server took at most {peak} kB")
    assert peak * 1024 <= 400_000_000
