#!/usr/bin/env python3
"""Someone who has recorded a dock's request can't use it to flood anyone."""
import os
import socket
import struct
import subprocess
import sys
import time

sys.dont_write_bytecode = True
sys.path.insert(0, os.path.join(os.path.dirname(__file__), "..", "client"))
import passlist
from passlist import BLOCK, CASCADE, CHECK_IN, CONFIRM, FETCH, GONE, OFFER

PORT = int(os.environ["PORT"])
ADDRESS = f"127.0.0.1:{PORT}"
SECRET = "0123456789abcdef0123456789abcdef"
MEMORY = 1 << 20


def seal(link, kind, body):
    request = struct.pack(">BBI", 1, kind, link.sender) + os.urandom(8) + body
    return request + link.tag(request)


def socket_at(source):
    sender = socket.socket(socket.AF_INET, socket.SOCK_DGRAM)
    sender.bind((source, 0))
    sender.connect(("127.0.0.1", PORT))
    sender.settimeout(30)
    return sender


def replies_to_copies(request, count):
    """Sends them 50 at a time, so that none is dropped. A request that's refused ends each lot."""
    copier, replies = socket_at("127.0.0.1"), []
    for _ in range(count // 50):
        for _ in range(50):
            copier.send(request)
        copier.send(seal(dock, 0x7F, b""))
        while (reply := copier.recv(2048))[1] != 0xF1:
            replies.append(reply)
    return replies


settings = {**os.environ, "PASS_SECRET": SECRET}
server = subprocess.Popen([os.environ["PROGRAM"], "--listen", ADDRESS], env=settings)
try:
    office, dock = (passlist.Link(ADDRESS, n, passlist.derive_key(SECRET, n)) for n in (0, 1))
    passlist.send_changes(office, ((number, number % 2) for number in range(5000)))
    _, offer = dock.call(CHECK_IN, struct.pack(">I48x", MEMORY), OFFER)
    recorded = seal(dock, FETCH, offer[:40] + struct.pack(">BI", CASCADE, 0))

    began = time.monotonic()
    replies = replies_to_copies(recorded, 10_000)
    minutes_begun = 1 + int(time.monotonic() - began) // 60
    assert all(reply[1] == BLOCK and len(reply) == 542 for reply in replies)
    assert 61 <= len(replies) <= 1 + 60 * minutes_begun, len(replies)
    print(f"10,000 copies of a request drew {len(replies)} blocks")

    held, _ = passlist.update(dock, passlist.PassList(), MEMORY)
    assert all(held.status_of(number) == number % 2 for number in range(5000))

    # Even with the dock's key, its ticket is no good at another address, which needs its own.
    elsewhere = passlist.Link(ADDRESS, 1, dock.key)
    elsewhere.socket = socket_at("127.0.0.2")
    elsewhere.call(FETCH, offer[:40] + struct.pack(">BI", CASCADE, 0), GONE)
    elsewhere.call(CONFIRM, offer[:40] + held.digest(), GONE)
    assert passlist.update(elsewhere, passlist.PassList(), MEMORY)[0].revision == held.revision
finally:
    server.kill()
