#!/usr/bin/env python3
"""The sample dock finishes a download by itself, whatever happens when it's half done."""
import contextlib
import shutil
import socket
import sys

sys.dont_write_bytecode = True
from rig import VALID, Restartable, Tap, link, passlist, socket_at, tapped, wait_for_settled_edition
from passlist import BLOCK, CASCADE, FETCH, PassList, Refused

COUNT = 200_000
MEMORY = 1 << 20


def issue(count):
    """Returns the list that a new dock then gets."""
    passlist.send_changes(link(0), ((number, number % 2) for number in range(count)))
    return wait_for_settled_edition(link(1), MEMORY)


class Interrupted(Tap):
    """Calls `event` when half of the cascade has arrived, and lists the blocks that do."""

    def __init__(self, inner, event):
        super().__init__(inner)
        self.event, self.blocks, self.asked_again = event, [], []

    def send(self, data):
        if self.event and len(self.blocks) == len(wanted.cascade) // 1024:
            self.event(self)
            self.event = None
        if data[1] == FETCH and data[-21] == CASCADE and data[-20:-16] in self.blocks:
            self.asked_again.append(data)
        super().send(data)

    def recv(self, size):
        reply, request = super().recv(size), self.sent[-1]
        if reply[1] == BLOCK and reply[2:14] == request[2:14] and request[-21] == CASCADE:
            self.blocks.append(request[-20:-16])
        return reply


def download(event):
    """Returns the list, and whether the dock asked for a block of a cascade that it had had."""
    dock = tapped(7, lambda inner: Interrupted(inner, event))
    held, _ = passlist.update(dock, PassList(), MEMORY)
    assert dock.socket.event is None
    return held, bool(dock.socket.asked_again)


def move(tap):
    tap.inner = socket_at("127.0.0.2", 1)


def lose_everything(_):
    """The new list has no edition of the old one's number, or has one with other bytes."""
    global rebuilt
    running.close()
    shutil.rmtree("data")
    running.restart()
    rebuilt = issue(COUNT)


class LosesEveryOtherReply(Tap):
    def recv(self, size):
        reply = super().recv(size)
        return reply if len(self.received) % 2 == 0 else b""


class MovesAfterFive(Tap):
    """Takes another address once five sections are confirmed."""

    has_moved = False

    def send(self, data):
        if sum(reply[1] == passlist.ACTIVATE for reply in self.received) == 5 and not self.has_moved:
            move(self)
            self.has_moved = True
        super().send(data)


class KeepsRequests(Tap):
    """Lets the dock get its challenge, and keeps all else from the server."""

    def send(self, data):
        self.sent.append(data)
        if not self.received:
            self.inner.send(data)

    def recv(self, size):
        if self.received:
            raise socket.timeout
        return super().recv(size)


with Restartable() as running:
    running.restart()
    wanted = issue(COUNT)
    assert all(wanted.status_of(number) == number % 2 for number in range(0, COUNT, 7))

    assert download(lambda _: running.restart()) == (wanted, False)
    assert download(move) == (wanted, False)
    assert download(lose_everything)[0] == rebuilt

    dock = tapped(7, LosesEveryOtherReply)
    dock.socket.inner.settimeout(0.02)
    assert passlist.update(dock, PassList(), MEMORY)[0] == rebuilt

    # A dock that's starting on sections needs no more memory for having lost its tickets.
    sections, _ = passlist.start_sections(link(7), PassList(), 2 * len(rebuilt.cascade))
    dock = tapped(7, MovesAfterFive)
    assert passlist.start_sections(dock, PassList(), sections.size()) == (sections, sections.size())
    assert dock.socket.has_moved

    # Check-ins that never arrived are played later, each after a change, to use up its limit of work.
    dock = tapped(8, KeepsRequests)
    kept = dock.socket
    with contextlib.suppress(Refused):
        passlist.update(dock, PassList(), MEMORY)
    replies = []
    for request in kept.sent:
        passlist.send_changes(link(0), [(0, VALID)])
        kept.inner.send(request)
        with contextlib.suppress(socket.timeout):
            replies.append(kept.inner.recv(2048)[1])
    assert len(kept.sent) == 60 and 0 < replies.count(passlist.OFFER) <= 9
