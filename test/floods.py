#!/usr/bin/env python3
"""Someone who has recorded a dock's request can't use it to flood anyone."""
import os
import socket
import struct
import subprocess
import sys

sys.dont_write_bytecode = True
sys.path.insert(0, os.path.join(os.path.dirname(__file__), "..", "client"))
import passlist
from passlist import BLOCK, CASCADE, CHALLENGE, CHECK_IN, CONFIRM, FETCH, GONE, OFFER, OFFERS, START

PORT = int(os.environ["PORT"])
ADDRESS = f"127.0.0.1:{PORT}"
SECRET = "0123456789abcdef0123456789abcdef"
MEMORY = 1 << 20


def socket_at(source):
    sender = socket.socket(socket.AF_INET, socket.SOCK_DGRAM)
    sender.bind((source, 0))
    sender.connect(("127.0.0.1", PORT))
    sender.settimeout(30)
    return sender


def replies_to_copies(request, count, copier):
    """Sends them 50 at a time, so that none is dropped. A request that's challenged ends each lot."""
    replies = []
    for _ in range(count // 50):
        for _ in range(50):
            copier.send(request)
        marker = office.seal(0x7F, b"")
        copier.send(marker)
        while (reply := copier.recv(2048))[2:14] != marker[2:14]:
            replies.append(reply)
    return replies


settings = {**os.environ, "PASS_SECRET": SECRET}
server = subprocess.Popen([os.environ["PROGRAM"], "--listen", ADDRESS], env=settings)
try:
    office, dock = (passlist.Link(ADDRESS, n, passlist.derive_key(SECRET, n)) for n in (0, 1))
    passlist.send_changes(office, ((number, number % 2) for number in range(5000)))
    _, offer = dock.call(CHECK_IN, struct.pack(">I48x", MEMORY), OFFER)
    recorded = dock.seal(FETCH, offer[:40] + struct.pack(">BI", CASCADE, 0))

    # Copies from elsewhere get there first, and then it comes from the dock's own address and port.
    for source in ("127.0.0.1", "127.0.0.2"):
        replies = replies_to_copies(recorded, 10_000, socket_at(source))
        assert all(reply[1] == CHALLENGE and len(reply) <= len(recorded) for reply in replies)
    dock.socket.settimeout(30)
    [block] = replies_to_copies(recorded, 10_000, dock.socket)
    assert block[1] == BLOCK and len(block) == 542

    held, _ = passlist.update(dock, passlist.PassList(), MEMORY)
    assert all(held.status_of(number) == number % 2 for number in range(5000))

    # Even with the dock's key, its ticket is no good at another address, which needs its own.
    elsewhere = passlist.Link(ADDRESS, 1, dock.key)
    elsewhere.socket = socket_at("127.0.0.2")
    elsewhere.call(FETCH, offer[:40] + struct.pack(">BI", CASCADE, 0), GONE)
    elsewhere.call(CONFIRM, offer[:40] + held.digest(), GONE)
    assert passlist.update(elsewhere, passlist.PassList(), MEMORY)[0].revision == held.revision

    # Nor is a section's, and nor is it good for another dock.
    _, offers = dock.call(START, struct.pack(">IQ820x", MEMORY, held.revision), OFFERS)
    first_block = offers[:40] + struct.pack(">BIB", CASCADE, 0, 0)
    dock.call(FETCH, first_block, BLOCK)
    elsewhere.call(FETCH, first_block, GONE)
    passlist.Link(ADDRESS, 8, passlist.derive_key(SECRET, 8)).call(FETCH, first_block, GONE)
finally:
    server.kill()
