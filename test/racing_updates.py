#!/usr/bin/env python3
"""However updates of one file overlap or are killed, it never goes back or forgets a block."""
import os
import random
import signal
import sys
import time

sys.dont_write_bytecode = True
from rig import ADDRESS, BLOCKED, VALID, link, passlist, relay, run, server, start

draw = random.Random(1)
known = 0


def start_update(address):
    """The file has several names."""
    name = draw.choice(["list", "./list", "here/list", os.path.abspath("list")])
    return name, start(7, "update", address, 7, 1_000_000, name, *draw.choice([[], ["--sections"]]))


def watch():
    """The office blocks its passes in order, so the file has to know of at least as many as it did."""
    global known
    held = passlist.load("list")
    assert all(held.status_of(number) == BLOCKED for number in range(known)), known
    while held.status_of(known) == BLOCKED:
        known += 1


os.symlink(".", "here")
with server(), relay(lambda: 0.02) as far:
    office, blocked = link(0), 0
    passlist.send_changes(office, ((number, VALID) for number in range(200)))
    assert run(7, "update", ADDRESS, 7, 1_000_000, "list")[0] == 0

    for _ in range(12):
        updates = []
        for address in (far, *draw.choices([ADDRESS, far], k=2)):
            updates.append(start_update(address))
            time.sleep(draw.choice([0, 0.15, 0.3]))
            passlist.send_changes(office, [(blocked, BLOCKED)])
            blocked += 1
        if draw.random() < 0.3:
            draw.choice(updates)[1].kill()
        while any(process.poll() is None for _, process in updates):
            watch()
            time.sleep(0.01)
        watch()

        for name, process in updates:
            said = process.stderr.read().decode()
            refusal = (1, f"{name} is already being updated\n")
            assert process.returncode == -signal.SIGKILL or (process.returncode, said) in [(0, ""), refusal], said

        assert start_update(ADDRESS)[1].wait() == 0
        watch()
        assert known == blocked
