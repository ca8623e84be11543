#!/usr/bin/env python3
"""A server that has no memory for more passes can still block one, and still serves docks."""
import os
import subprocess
import sys

sys.dont_write_bytecode = True
sys.path.insert(0, os.path.join(os.path.dirname(__file__), "..", "client"))
import passlist

ADDRESS = f"127.0.0.1:{os.environ['PORT']}"
SECRET = "0123456789abcdef0123456789abcdef"
VALID, BLOCKED = 0, 1

settings = {**os.environ, "PASS_SECRET": SECRET, "STET_MEMORY": str(64 << 20)}
server = subprocess.Popen([os.environ["PROGRAM"], "--listen", ADDRESS], env=settings)
try:
    office, dock = (passlist.Link(ADDRESS, n, passlist.derive_key(SECRET, n)) for n in (0, 1))
    try:
        passlist.send_changes(office, ((number, VALID) for number in range(10_000_000)))
        raise AssertionError("the memory never filled")
    except passlist.Refused as refusal:
        assert str(refusal).endswith("0x83")

    # These are too many for the last edition's exceptions, so a dock needs a new one.
    revision = passlist.send_changes(office, ((number, BLOCKED) for number in range(250_001)))
    held, _ = passlist.update(dock, passlist.PassList(), 16 << 20)
    assert held.revision == revision
    assert held.status_of(250_000) == BLOCKED and held.status_of(250_001) == VALID
    print("reached revision", revision)
finally:
    server.kill()
