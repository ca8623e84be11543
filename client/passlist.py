#!/usr/bin/env python3
"""A sample office and dock, written from PROTOCOL.md.

  passlist.py key SENDER                          print a sender's key, from PASS_SECRET
  passlist.py set HOST:PORT                       send lines such as "1234 blocked" from stdin
  passlist.py raise HOST:PORT REVISION            raise the list's revision, after a restore
  passlist.py update HOST:PORT DOCK MEMORY FILE   bring the list in FILE up to date
  passlist.py lookup FILE PASS...                 answer from FILE, with no network

`set`, `raise` and `update` need the sender's key in PASS_KEY. The office is sender 0.
"""
import array
import hashlib
import hmac
import itertools
import os
import re
import socket
import struct
import sys
import time
from dataclasses import dataclass

STATUSES = ["valid", "blocked"]
SET, CHECK_IN, FETCH, CONFIRM, RAISE = range(1, 6)
SAVED, CONFLICT, FULL, CURRENT, OFFER, NO_ROOM, BLOCK, ACTIVATE, MISMATCH, GONE = range(0x81, 0x8B)
AHEAD = 0x8B
TRY_LATER, BAD_REQUEST, FORBIDDEN, CHALLENGE = range(0xF0, 0xF4)
CASCADE, PATCH = 0, 1


class Refused(Exception):
    pass


class Damaged(Refused):
    pass


class Unexpected(Refused):
    def __init__(self, kind):
        super().__init__(f"the server replied {kind:#x}")
        self.kind = kind


def derive_key(secret, sender):
    return hmac.digest(secret.encode(), b"sender" + struct.pack(">I", sender), "sha256")


class Link:
    def __init__(self, address, sender, key, timeout=1.0):
        host, _, port = address.rpartition(":")
        family, *_, place = socket.getaddrinfo(host.strip("[]"), port, type=socket.SOCK_DGRAM)[0]
        self.socket = socket.socket(family, socket.SOCK_DGRAM)
        self.socket.connect(place)
        self.socket.settimeout(timeout)
        self.sender, self.key, self.timeout = sender, key, timeout
        self.challenge, self.count = 0, 0

    def tag(self, data):
        return hmac.digest(self.key, data, "sha256")[:16]

    def seal(self, kind, body):
        header = struct.pack(">BBI8sQQ", 2, kind, self.sender, os.urandom(8), self.challenge, self.count)
        return header + body + self.tag(header + body)

    def ask_once(self, kind, body):
        """Returns the reply's kind and body, which are None if there's no reply."""
        request = self.seal(kind, body)
        try:
            self.socket.send(request)
            while True:
                reply = self.socket.recv(2048)
                if hmac.compare_digest(reply[-16:], self.tag(reply[:-16] + request[-16:])):
                    break
        except socket.timeout:
            return None, None
        except ConnectionRefusedError:
            time.sleep(self.timeout)
            return None, None
        if reply[1] == CHALLENGE:
            self.challenge, self.count = struct.unpack(">QQ", reply[14:-16])
        else:
            self.count += 1
        return reply[1], reply[14:-16]

    def call(self, kind, body, *expected):
        """Asks until it gets an answer, and returns that answer's kind and body."""
        tries = 0
        while tries < 60:
            challenge = self.challenge
            answer, content = self.ask_once(kind, body)
            if answer in expected:
                return answer, content
            if answer == TRY_LATER:
                time.sleep(self.timeout)
            elif answer is None:
                # The last may have been acted on. But few tries should work if they're played later.
                if tries < 8:
                    self.count += 1
            elif answer != CHALLENGE:
                raise Unexpected(answer)

            # A count that was used, as by another of the office's clerks, isn't a failure.
            if answer != CHALLENGE or self.challenge != challenge:
                tries += 1
        raise Refused("the server didn't answer")


def read_number(word, bits):
    digits = re.fullmatch("0*([0-9]{1,20})", word)
    if not digits or int(digits[1]) >> bits:
        raise Refused(f"{word!r} isn't a number from 0 to {2**bits - 1}")
    return int(digits[1])


def read_changes(lines):
    """Checks every line before it returns any (pass, status) pairs. Each takes 9 bytes until then."""
    numbers, statuses = array.array("Q"), bytearray()
    for line_number, line in enumerate(lines, 1):
        if not line.strip():
            continue
        try:
            number, status = line.split()
            numbers.append(read_number(number, 64))
            statuses.append(STATUSES.index(status))
        except (ValueError, Refused):
            raise Refused(f"line {line_number} isn't a pass and a status") from None
    return zip(numbers, statuses)


def send_changes(link, changes):
    """Sends (pass, status) pairs, and returns the list's revision."""
    changes, revision = iter(changes), bytes(8)
    while True:
        batch = b"".join(struct.pack(">QB", *change) for change in itertools.islice(changes, 128))
        kind = CONFLICT
        while kind == CONFLICT:
            kind, revision = link.call(SET, revision + batch, SAVED, CONFLICT)
        if not batch:
            return int.from_bytes(revision, "big")


def raise_revision(link, wanted):
    """Returns the list's revision, once it has reached the one that's wanted."""
    revision = send_changes(link, [])
    if not revision < wanted < 2**62:
        raise Refused(f"the new revision has to be above {revision} and below 2^62")

    # If SAVED is lost, asking again gets CONFLICT with the new revision.
    while revision < wanted:
        _, body = link.call(RAISE, struct.pack(">QQ", revision, wanted), SAVED, CONFLICT)
        revision = int.from_bytes(body, "big")
    return revision


def mix(x):
    x = (x ^ x >> 30) * 0xBF58476D1CE4E5B9 % 2**64
    x = (x ^ x >> 27) * 0x94D049BB133111EB % 2**64
    return x ^ x >> 31


def read_passes(data):
    return frozenset(number for (number,) in struct.iter_unpack(">Q", data))


@dataclass(frozen=True)
class PassList:
    edition: int = 0
    revision: int = 0
    cascade: bytes = b""
    exceptions: frozenset = frozenset()

    def size(self):
        return len(self.cascade) + 8 * len(self.exceptions)

    def numbers(self):
        return struct.pack(">QQ", self.edition, self.revision)

    def exception_bytes(self):
        return b"".join(struct.pack(">Q", number) for number in sorted(self.exceptions))

    def digest(self):
        cascade_hash = hashlib.sha256(self.cascade).digest()
        return hashlib.sha256(self.numbers() + cascade_hash + self.exception_bytes()).digest()

    def status_of(self, number):
        at, matches = 1, 0
        while at < len(self.cascade):
            size, salt, probes = struct.unpack_from(">IIB", self.cascade, at)
            bits = (mix(number ^ mix(salt * 256 + i)) % (8 * (size - 5)) for i in range(probes))
            if not all(self.cascade[at + 9 + bit // 8] >> bit % 8 & 1 for bit in bits):
                break
            at, matches = at + 4 + size, matches + 1
        is_held = (matches % 2 == 1) != (number in self.exceptions)
        return self.cascade[0] if is_held else 1 - self.cascade[0]

    def save(self, path):
        """Renaming the file switches to the cascade and its exceptions in one step."""
        data = self.numbers() + struct.pack(">I", len(self.cascade))
        data += self.cascade + self.exception_bytes()
        with open(path + ".new", "wb") as file:
            file.write(hashlib.sha256(data).digest() + data)
            file.flush()
            os.fsync(file.fileno())
        os.replace(path + ".new", path)

    @staticmethod
    def load(path):
        with open(path, "rb") as file:
            checksum, data = file.read(32), file.read()
        if checksum != hashlib.sha256(data).digest():
            raise Damaged(f"{path} is damaged")
        edition, revision, size = struct.unpack_from(">QQI", data)
        return PassList(edition, revision, data[20 : 20 + size], read_passes(data[20 + size :]))


def check_in(link, held, memory):
    """Returns the offer, or None if the list is up to date."""
    free = struct.pack(">I", max(memory - held.size(), 0))
    request = free + held.numbers() + held.digest()
    kind, body = link.call(CHECK_IN, request, CURRENT, OFFER, NO_ROOM, AHEAD)
    if kind == NO_ROOM:
        raise Refused(f"no room: it takes {int.from_bytes(body, 'big')} free bytes")
    if kind == AHEAD:
        revisions = f"it has revision {held.revision}, and the server has {int.from_bytes(body, 'big')}"
        raise Refused(f"the dock is ahead of the server: {revisions}")
    return body if kind == OFFER else None


def fetch(link, ticket, part, size, blocks):
    """Adds the blocks that are missing from the end of `blocks`, and returns the whole part."""
    while 512 * len(blocks) < size:
        blocks.append(link.call(FETCH, ticket + struct.pack(">BI", part, len(blocks)), BLOCK)[1])
    return b"".join(blocks)


def update(link, held, memory):
    """Returns the list to activate, and the size of its download."""
    blocks_of, blocks, has_discarded = None, [], False
    while offer := check_in(link, held, memory):
        ticket = offer[:40]
        edition, revision, cascade_size, patch_size, _ = struct.unpack(">QQ24xIII", offer)
        if blocks_of != (edition, cascade_size):
            blocks_of, blocks = (edition, cascade_size), []
        try:
            cascade = fetch(link, ticket, CASCADE, cascade_size, blocks)
            base = PassList(cascade=cascade) if cascade_size else held
            exceptions = base.exceptions ^ read_passes(fetch(link, ticket, PATCH, patch_size, []))
            staged = PassList(edition, revision, base.cascade, exceptions)
            link.call(CONFIRM, ticket + staged.digest(), ACTIVATE)
            return staged, cascade_size + patch_size
        except Unexpected as reply:
            # After a restore, the same ticket may be for other bytes, or fewer.
            if reply.kind in (MISMATCH, BAD_REQUEST) and not has_discarded:
                blocks, has_discarded = [], True
            elif reply.kind != GONE:
                raise
    return held, 0


def main(args):
    def link_as(address, sender):
        return Link(address, sender, bytes.fromhex(os.environ["PASS_KEY"]))

    match args:
        case ["key", sender]:
            print(derive_key(os.environ["PASS_SECRET"], read_number(sender, 32)).hex())
        case ["set", address]:
            sys.stdin.reconfigure(errors="replace")
            changes = read_changes(sys.stdin)
            print("revision", send_changes(link_as(address, 0), changes))
        case ["raise", address, revision]:
            print("revision", raise_revision(link_as(address, 0), read_number(revision, 64)))
        case ["update", address, dock, memory, path]:
            try:
                held = PassList.load(path)
            except (FileNotFoundError, Damaged):
                held = PassList()
            new, fetched = update(link_as(address, read_number(dock, 32)), held, read_number(memory, 32))
            new.save(path)
            print(f"edition {new.edition}, revision {new.revision}, fetched {fetched} bytes")
        case ["lookup", path, *numbers]:
            held = PassList.load(path)
            statuses = [held.status_of(read_number(number, 64)) for number in numbers]
            for number, status in zip(numbers, statuses):
                print(number, STATUSES[status])
        case _:
            sys.exit(__doc__)


if __name__ == "__main__":
    try:
        main(sys.argv[1:])
    except Refused as refusal:
        sys.exit(str(refusal))
