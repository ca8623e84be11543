#!/usr/bin/env python3
"""Someone who has recorded a dock's request can't use it to flood anyone."""
import struct
import sys

sys.dont_write_bytecode = True
from rig import link, passlist, server, socket_at
from passlist import BLOCK, CASCADE, CHALLENGE, CHECK_IN, CONFIRM, FETCH, GONE, OFFER, OFFERS, START

MEMORY = 1 << 20


def replies_to_copies(request, count, copier):
    """Sends them 50 at a time, so that none is dropped. A request that's challenged ends each lot."""
    replies = []
    for _ in range(count // 50):
        for _ in range(50):
            copier.send(request)
        marker = office.seal(0x7F, b"")
        copier.send(marker)
        while (reply := copier.recv(2048))[2:14] != marker[2:14]:
            replies.append(reply)
    return replies


with server():
    office, dock = link(0), link(1)
    passlist.send_changes(office, ((number, number % 2) for number in range(5000)))
    _, offer = dock.call(CHECK_IN, struct.pack(">I48x", MEMORY), OFFER)
    recorded = dock.seal(FETCH, offer[:40] + struct.pack(">BI", CASCADE, 0))

    # Copies from elsewhere get there first, and then it comes from the dock's own address and port.
    for source in ("127.0.0.1", "127.0.0.2"):
        replies = replies_to_copies(recorded, 10_000, socket_at(source, 30))
        assert all(reply[1] == CHALLENGE and len(reply) <= len(recorded) for reply in replies)
    dock.socket.settimeout(30)
    [block] = replies_to_copies(recorded, 10_000, dock.socket)
    assert block[1] == BLOCK and len(block) == 542
    dock.socket.settimeout(1)

    held, _ = passlist.update(dock, passlist.PassList(), MEMORY)
    assert all(held.status_of(number) == number % 2 for number in range(5000))

    # Even with the dock's key, its ticket is no good at another address, which needs its own.
    elsewhere = link(1)
    elsewhere.socket = socket_at("127.0.0.2", 1)
    elsewhere.call(FETCH, offer[:40] + struct.pack(">BI", CASCADE, 0), GONE)
    elsewhere.call(CONFIRM, offer[:40] + held.digest(), GONE)
    assert passlist.update(elsewhere, passlist.PassList(), MEMORY)[0].revision == held.revision

    # Nor is a section's, and nor is it good for another dock.
    _, offers = dock.call(START, struct.pack(">IQ820x", MEMORY, held.revision), OFFERS)
    first_block = offers[:40] + struct.pack(">BIB", CASCADE, 0, 0)
    dock.call(FETCH, first_block, BLOCK)
    elsewhere.call(FETCH, first_block, GONE)
    link(8).call(FETCH, first_block, GONE)
