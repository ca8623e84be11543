#!/usr/bin/env python3
"""Someone who has recorded 210,000 FETCHes at a gateway, and can forge its address, gains nothing."""
import struct
import sys

sys.dont_write_bytecode = True
from rig import Tap, link, passlist, server
from passlist import BAD_REQUEST, BLOCK, CASCADE, CHECK_IN, FETCH, OFFER, PassList

MEMORY = 1 << 20

gateway = Tap(link(1).socket)
marker, *docks = [link(number) for number in range(1, 12)]
for dock in (marker, *docks):
    dock.socket = gateway


def play(requests):
    """Sends them 50 at a time, so that none is dropped. A request that's refused ends each lot."""
    gateway.received.clear()
    for at in range(0, len(requests), 50):
        for request in requests[at : at + 50]:
            gateway.inner.send(request)
        marker.call(0x7F, b"", BAD_REQUEST)
    blocks = sum(reply[1] == BLOCK for reply in gateway.received)
    assert blocks == 0, f"{len(requests)} copies drew {blocks} blocks"
    assert max(map(len, gateway.received)) <= min(map(len, requests))

    held, _ = passlist.update(docks[0], PassList(), MEMORY)
    assert all(held.status_of(number) == number % 2 for number in range(5000))


with server():
    passlist.send_changes(link(0), ((number, number % 2) for number in range(5000)))
    for dock in docks:
        _, offer = dock.call(CHECK_IN, struct.pack(">I48x", MEMORY), OFFER)
        for _ in range(21_000):
            dock.call(FETCH, offer[:40] + struct.pack(">BI", CASCADE, 0), BLOCK)
    recorded = [request for request in gateway.sent if request[1] == FETCH]
    assert len(set(recorded)) >= 210_000
    play(recorded)
    play(recorded)

with server():
    play(recorded)
