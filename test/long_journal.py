#!/usr/bin/env python3
"""Docks that are all at different revisions cost the server about as much late in an edition's life as
they do early, whichever sort they are."""
import random
import struct
import sys
from dataclasses import replace
from pathlib import Path

sys.dont_write_bytecode = True
from rig import BLOCKED, VALID, link, passlist, server
from passlist import SAVED, SET, PassList, Sections

COUNT, DOCKS, MEMORY = 10_000, 500, 1 << 20
draw = random.Random(1)


def change_until(wanted):
    """Each request blocks a few passes and unblocks them, so every revision has the same list."""
    global revision
    while revision < wanted:
        numbers = draw.sample(range(COUNT), draw.randint(1, 4))
        changes = b"".join(struct.pack(">QB", number, status) for number in numbers for status in (BLOCKED, VALID))
        kind, body = office.call(SET, struct.pack(">Q", revision) + changes, SAVED, passlist.CONFLICT)
        revision = int.from_bytes(body, "big")


def update_whole(dock, at):
    assert passlist.update(dock, replace(whole, revision=at), MEMORY) == (replace(whole, revision=revision), 0)


def update_sections(dock, at):
    held = Sections(tuple(replace(section, revision=at) for section in sections.lists))
    held, fetched, _ = passlist.update_sections(dock, held, MEMORY, None)
    assert (held.revisions(), fetched) == ([revision] * 16, 0)


def server_time():
    return int(Path(f"/proc/{process.pid}/schedstat").read_text().split()[0])


def cost_of(update):
    """The server's processor time, for docks that are up to 5,000 changes behind."""
    before = server_time()
    for number, behind in enumerate(draw.sample(range(1, 5000), DOCKS), 1):
        update(link(number), revision - behind)
    return server_time() - before


with server() as process:
    office = link(0)
    passlist.send_changes(office, ((number, VALID) for number in range(COUNT)))
    revision = passlist.raise_revision(office, 1_000_000)
    whole = passlist.update(link(1), PassList(), MEMORY)[0]
    sections = passlist.update_sections(link(1), PassList(), MEMORY, None)[0]

    change_until(1_005_000)
    early = [cost_of(update_whole), cost_of(update_sections)]
    change_until(1_120_000)
    late = [cost_of(update_whole), cost_of(update_sections)]
    ratios = [round(after / before, 1) for before, after in zip(early, late)]
    print(ratios)
    assert max(ratios) < 5, ratios
