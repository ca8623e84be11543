#!/usr/bin/env python3
"""A sample office and dock, written from PROTOCOL.md.

  passlist.py key SENDER                          print a sender's key, from PASS_SECRET
  passlist.py set HOST:PORT                       send lines from stdin, such as "1234 valid",
                                                  "1234 blocked" or "1234 blocked until 1800000000"
  passlist.py raise HOST:PORT REVISION            raise the list's revision, after a restore
  passlist.py update HOST:PORT DOCK MEMORY FILE   bring the list in FILE up to date
              [--sections]                        and keep it in sections, not whole
  passlist.py lookup FILE PASS...                 answer from FILE, with no network

`set`, `raise` and `update` need the sender's key in PASS_KEY. The office is sender 0.
"""
import array
import contextlib
import fcntl
import hashlib
import hmac
import itertools
import os
import re
import socket
import struct
import sys
import time
from dataclasses import dataclass, replace

STATUSES = ["valid", "blocked"]
SUSPENDED = 2  # In a change, this takes the place of a status.
SET, CHECK_IN, FETCH, CONFIRM, RAISE, SURVEY, START = range(1, 8)
SAVED, CONFLICT, FULL, CURRENT, OFFER, NO_ROOM, BLOCK, ACTIVATE, MISMATCH, GONE = range(0x81, 0x8B)
AHEAD, BEHIND, OFFERS = range(0x8B, 0x8E)
TRY_LATER, BAD_REQUEST, FORBIDDEN, CHALLENGE = range(0xF0, 0xF4)
CASCADE, PATCH = 0, 1
SECTIONS = range(16)

MAX_ROUND_TRIP = 5  # in seconds
ROUND_TRIP_MARGIN = 1.25  # A try waits for longer than this many round trips.

# A call's time is reckoned in its link's timeouts, which are normally a second each.
MAX_TIMEOUTS = 60  # It gives up after this many.
COUNTING_TIMEOUTS = 8  # After this many, a try that gets no reply leaves the count as it is.


class Refused(Exception):
    pass


class Damaged(Refused):
    pass


class NoRoom(Refused):
    def __init__(self, needed):
        super().__init__(f"no room: it takes {needed} free bytes")
        self.needed = needed


class MustWait(Exception):
    pass


class Unexpected(Refused):
    def __init__(self, kind):
        super().__init__(f"the server replied {kind:#x}")
        self.kind = kind


def derive_key(secret, sender):
    return hmac.digest(secret.encode(), b"sender" + struct.pack(">I", sender), "sha256")


def connect(address):
    parts = re.fullmatch("(.*):0*([0-9]{1,5})", address)
    if not parts or int(parts[2]) > 65535:
        raise Refused(f"{address!r} has no port: an address is HOST:PORT, with a port of up to 65535")
    try:
        family, *_, place = socket.getaddrinfo(parts[1].strip("[]"), parts[2], type=socket.SOCK_DGRAM)[0]
        connected = socket.socket(family, socket.SOCK_DGRAM)
        connected.connect(place)
        return connected
    except (OSError, UnicodeError) as error:
        raise Refused(f"can't reach {address!r}: {error}") from None


class Link:
    """Makes one sender's calls. A call is one request, which may take several tries."""

    def __init__(self, address, sender, key, timeout=1.0):
        self.socket = connect(address)
        self.socket.settimeout(timeout)
        self.sender, self.key = sender, key
        self.challenge, self.count = 0, 0
        self.round_trips = []  # the last two

    def timeout(self):
        return self.socket.gettimeout()

    def tag(self, data):
        return hmac.digest(self.key, data, "sha256")[:16]

    def seal(self, kind, body):
        header = struct.pack(">BBI8sQQ", 2, kind, self.sender, os.urandom(8), self.challenge, self.count)
        return header + body + self.tag(header + body)

    def patience(self):
        """How many timeouts a try waits for. One slow reply doesn't make it longer."""
        round_trip = min(min(self.round_trips, default=0), MAX_ROUND_TRIP)
        return 1 + int(ROUND_TRIP_MARGIN * round_trip / self.timeout())

    def receive(self, unanswered):
        """Returns a reply to any of those tries, or None if there's none before the timeout."""
        with contextlib.suppress(socket.timeout):
            while True:
                reply = self.socket.recv(2048)
                for request, sent_at in unanswered:
                    if hmac.compare_digest(reply[-16:], self.tag(reply[:-16] + request[-16:])):
                        self.round_trips = [*self.round_trips[-1:], time.monotonic() - sent_at]
                        return reply

    def try_once(self, kind, body, unanswered):
        """Returns the reply's kind and body, which are None if there's no reply.

        `unanswered` keeps the call's tries until there's one, since a late reply will do."""
        request = self.seal(kind, body)
        unanswered.append((request, time.monotonic()))
        try:
            self.socket.send(request)
            for _ in range(self.patience()):
                if reply := self.receive(unanswered):
                    unanswered.clear()
                    return reply[1], reply[14:-16]
        except ConnectionRefusedError:
            time.sleep(self.patience() * self.timeout())
        return None, None

    def move_count(self, answer, content, timeouts):
        """Sets the challenge and the count for the next try, from how the last one ended.

        A try that got no reply may have been acted on, and so have used its count. But if it was kept
        from the server, it can be played later, so only a call's first few get counts of their own."""
        if answer == CHALLENGE:
            self.challenge, self.count = struct.unpack(">QQ", content)
        elif answer is not None or timeouts < COUNTING_TIMEOUTS:
            self.count += 1

    def call(self, kind, body, *expected):
        """Asks until it gets an answer that's expected, and returns that answer's kind and body."""
        timeouts, unanswered = 0, []
        while timeouts < MAX_TIMEOUTS:
            old_challenge = self.challenge
            answer, content = self.try_once(kind, body, unanswered)
            self.move_count(answer, content, timeouts)
            if answer in expected:
                return answer, content

            if answer is None:
                timeouts += self.patience()
            elif answer == TRY_LATER:
                time.sleep(self.timeout())
                timeouts += 1
            elif answer != CHALLENGE:
                raise Unexpected(answer)
            elif self.challenge != old_challenge:
                # This is charged as one, in case the challenge never settles. A count that was used,
                # as by another of the office's clerks, costs nothing.
                timeouts += 1
        raise Refused("the server didn't answer")


def read_number(word, bits):
    digits = re.fullmatch("0*([0-9]{1,20})", word)
    if not digits or int(digits[1]) >> bits:
        raise Refused(f"{word!r} isn't a number from 0 to {2**bits - 1}")
    return int(digits[1])


def read_changes(lines):
    """Checks every line before it returns any changes. Each takes 9 or 13 bytes until then."""
    numbers, statuses, times = array.array("Q"), bytearray(), array.array("I")
    for line_number, line in enumerate(lines, 1):
        if not line.strip():
            continue
        try:
            match line.split():
                case [number, status]:
                    statuses.append(STATUSES.index(status))
                case [number, "blocked", "until", until]:
                    statuses.append(SUSPENDED)
                    times.append(read_number(until, 32))
                case _:
                    raise ValueError
            numbers.append(read_number(number, 64))
        except (ValueError, Refused):
            raise Refused(f"line {line_number} isn't a pass and a status") from None
    times = iter(times)
    return ((*change, next(times)) if change[1] == SUSPENDED else change for change in zip(numbers, statuses))


def batches(changes):
    """Yields the changes' bytes, with as many at a time as a SET can take."""
    batch, count = b"", 0
    for change in changes:
        packed = struct.pack(">QBI" if change[1] == SUSPENDED else ">QB", *change)
        if count == 128 or len(batch) + len(packed) > 1178:
            yield batch
            batch, count = b"", 0
        batch, count = batch + packed, count + 1
    if batch:
        yield batch


def send_changes(link, changes):
    """Sends each (pass, status) or (pass, SUSPENDED, time), and returns the list's revision."""
    revision = bytes(8)
    for batch in itertools.chain(batches(changes), [b""]):
        kind = CONFLICT
        while kind == CONFLICT:
            kind, revision = link.call(SET, revision + batch, SAVED, CONFLICT)
    return int.from_bytes(revision, "big")


def raise_revision(link, wanted):
    """Returns the list's revision, once it has reached the one that's wanted."""
    revision = send_changes(link, [])
    if not revision < wanted < 2**62:
        raise Refused(f"the new revision has to be above {revision} and below 2^62")

    # If SAVED is lost, asking again gets CONFLICT with the new revision.
    while revision < wanted:
        _, body = link.call(RAISE, struct.pack(">QQ", revision, wanted), SAVED, CONFLICT)
        revision = int.from_bytes(body, "big")
    return revision


def mix(x):
    x = (x ^ x >> 30) * 0xBF58476D1CE4E5B9 % 2**64
    x = (x ^ x >> 27) * 0x94D049BB133111EB % 2**64
    return x ^ x >> 31


def read_passes(data):
    return frozenset(number for (number,) in struct.iter_unpack(">Q", data))


def save_file(path, data, mark=b""):
    """Renaming the file switches to a cascade and its exceptions in one step."""
    with open(path + ".new", "wb") as file:
        file.write(mark + hashlib.sha256(mark + data).digest() + data)
        file.flush()
        os.fsync(file.fileno())
    os.replace(path + ".new", path)


def lock_file(path):
    """Keeps other updates from the file until this process ends, however it does.

    The file itself is replaced as it's saved, so the lock is on one beside it, which is left there.
    If it's a symbolic link, there's another beside its target, unless nothing can be saved there."""
    names, target = {os.path.realpath(path + ".lock")}, os.path.realpath(path)
    if os.access(os.path.dirname(target), os.W_OK):
        names.add(os.path.realpath(target + ".lock"))
    try:
        for name in sorted(names):
            fcntl.flock(os.open(name, os.O_RDONLY | os.O_CREAT, 0o666), fcntl.LOCK_EX | fcntl.LOCK_NB)
    except BlockingIOError:
        raise Refused(f"{path} is already being updated") from None


def load_file(path, mark=b""):
    with open(path, "rb") as file:
        head, data = file.read(len(mark) + 32), file.read()
    if head != mark + hashlib.sha256(mark + data).digest():
        raise Damaged(f"{path} is damaged")
    return data


@dataclass(frozen=True)
class PassList:
    edition: int = 0
    revision: int = 0
    cascade: bytes = b""
    exceptions: frozenset = frozenset()

    def size(self):
        return len(self.cascade) + 8 * len(self.exceptions)

    def numbers(self):
        return struct.pack(">QQ", self.edition, self.revision)

    def exception_bytes(self):
        return b"".join(struct.pack(">Q", number) for number in sorted(self.exceptions))

    def digest(self):
        cascade_hash = hashlib.sha256(self.cascade).digest()
        return hashlib.sha256(self.numbers() + cascade_hash + self.exception_bytes()).digest()

    def status_of(self, number):
        at, matches = 1, 0
        while at < len(self.cascade):
            size, salt, probes = struct.unpack_from(">IIB", self.cascade, at)
            bits = (mix(number ^ mix(salt * 256 + i)) % (8 * (size - 5)) for i in range(probes))
            if not all(self.cascade[at + 9 + bit // 8] >> bit % 8 & 1 for bit in bits):
                break
            at, matches = at + 4 + size, matches + 1
        is_held = (matches % 2 == 1) != (number in self.exceptions)
        return self.cascade[0] if is_held else 1 - self.cascade[0]

    def encode(self):
        return self.numbers() + struct.pack(">I", len(self.cascade)) + self.cascade + self.exception_bytes()

    @staticmethod
    def decode(data):
        edition, revision, size = struct.unpack_from(">QQI", data)
        return PassList(edition, revision, data[20 : 20 + size], read_passes(data[20 + size :]))

    def save(self, path):
        save_file(path, self.encode())

    @staticmethod
    def load(path):
        return PassList.decode(load_file(path))


@dataclass(frozen=True)
class Sections:
    lists: tuple  # a PassList for each section
    MARK = b"sections"

    def size(self):
        return sum(held.size() for held in self.lists)

    def revisions(self):
        return [held.revision for held in self.lists]

    def status_of(self, number):
        return self.lists[mix(number) % 16].status_of(number)

    def switched(self, section, new):
        return Sections(self.lists[:section] + (new,) + self.lists[section + 1 :])

    def save(self, path):
        parts = [held.encode() for held in self.lists]
        save_file(path, struct.pack(">16I", *map(len, parts)) + b"".join(parts), Sections.MARK)

    @staticmethod
    def load(path):
        data = load_file(path, Sections.MARK)
        ends = itertools.accumulate(struct.unpack_from(">16I", data), initial=64)
        return Sections(tuple(PassList.decode(data[a:b]) for a, b in itertools.pairwise(ends)))


def load(path):
    """Reads either sort of list."""
    try:
        return Sections.load(path)
    except Damaged:
        return PassList.load(path)


@dataclass(frozen=True)
class Offer:
    ticket: bytes
    edition: int
    revision: int
    cascade_size: int  # This is 0 if the dock is to keep its cascade.
    patch_size: int
    exceptions_size: int
    SIZE = 52

    @staticmethod
    def decode(data):
        """The edition and the revision are at the start of the ticket."""
        return Offer(data[:40], *struct.unpack(">QQ24xIII", data))


def ask(link, kind, request, revision, *expected):
    """Calls the server, and raises any refusal. `revision` is the highest that the request names."""
    answer, body = link.call(kind, request, NO_ROOM, AHEAD, *expected)
    if answer == NO_ROOM:
        raise NoRoom(int.from_bytes(body, "big"))
    if answer == AHEAD:
        revisions = f"it has revision {revision}, and the server has {int.from_bytes(body, 'big')}"
        raise Refused(f"the dock is ahead of the server: {revisions}")
    if answer == TRY_LATER:
        raise MustWait
    return body


def check_in(link, held, memory, section=None, goal=0, waits=True):
    """Returns the offer, or None if the list is up to date."""
    request = struct.pack(">I", max(memory - held.size(), 0)) + held.numbers() + held.digest()
    if section is not None:
        request += struct.pack(">BQ", section, goal)
    expected = (CURRENT, OFFER) if waits else (CURRENT, OFFER, TRY_LATER)
    body = ask(link, CHECK_IN, request, max(held.revision, goal), *expected)
    return Offer.decode(body) if body else None


def fetch(link, ticket, part, size, blocks, suffix):
    """Adds the blocks that are missing from the end of `blocks`, and returns the whole part."""
    while 512 * len(blocks) < size:
        blocks.append(link.call(FETCH, ticket + struct.pack(">BI", part, len(blocks)) + suffix, BLOCK)[1])
    return b"".join(blocks)


def download(link, held, next_offer, section=None):
    """Returns the list or section to activate, and the size of its download."""
    suffix = b"" if section is None else bytes([section])
    blocks_of, blocks, has_discarded = None, [], False
    while offer := next_offer():
        if blocks_of != (offer.edition, offer.cascade_size):
            blocks_of, blocks = (offer.edition, offer.cascade_size), []
        try:
            cascade = fetch(link, offer.ticket, CASCADE, offer.cascade_size, blocks, suffix)
            patch = fetch(link, offer.ticket, PATCH, offer.patch_size, [], suffix)
            base = PassList(cascade=cascade) if offer.cascade_size else held
            staged = PassList(offer.edition, offer.revision, base.cascade, base.exceptions ^ read_passes(patch))
            link.call(CONFIRM, offer.ticket + staged.digest() + suffix, ACTIVATE)
            return staged, offer.cascade_size + offer.patch_size
        except Unexpected as reply:
            # After a restore, the same ticket may be for other bytes, or fewer.
            if reply.kind in (MISMATCH, BAD_REQUEST) and not has_discarded:
                blocks, has_discarded = [], True
            elif reply.kind != GONE:
                raise
    return held, 0


def update(link, held, memory):
    """Returns the whole list to activate, and the size of its download."""
    if isinstance(held, Sections):
        held, memory = PassList(revision=max(held.revisions())), memory - held.size()
    return download(link, held, lambda: check_in(link, held, memory))


def survey(link, lists):
    """Returns the update's goal, and the sections that are behind it."""
    if not link.challenge:
        link.call(SURVEY, b"", CHALLENGE)  # This gets the challenge in fewer bytes.
    request = b"".join(held.numbers() + held.digest() for held in lists)
    body = ask(link, SURVEY, request, max(held.revision for held in lists), BEHIND)
    return int.from_bytes(body[:8], "big"), [section for section in SECTIONS if body[8 + section]]


def start_sections(link, held, memory):
    """Returns all 16 sections, to activate in place of a whole list, and their downloads' size."""
    goal, _ = survey(link, [PassList(revision=held.revision)] * 16)
    free = max(memory - held.size(), 0)
    try:
        body = ask(link, START, struct.pack(">IQ820x", free, goal), goal, OFFERS)
    except NoRoom as refusal:
        raise Refused(f"no room: sections 0 to 15 take {refusal.needed} free bytes") from None

    offers = [Offer.decode(body[Offer.SIZE * section :][: Offer.SIZE]) for section in SECTIONS]
    sizes = [offer.cascade_size + offer.exceptions_size for offer in offers]
    lists, fetched = [], 0
    for section in SECTIONS:
        # If its ticket ends, a section mustn't take the room that's kept for the others.
        others, first = sum(sizes) - sizes[section], [offers[section]]

        def next_offer():
            return first.pop() if first else check_in(link, PassList(), free - others, section, goal)

        try:
            new, size = download(link, PassList(), next_offer, section)
        except NoRoom as refusal:
            raise Refused(f"no room: sections 0 to 15 take {others + refusal.needed} free bytes") from None
        lists.append(new)
        sizes[section], fetched = new.size(), fetched + size
    return Sections(tuple(lists)), fetched


def update_sections(link, held, memory, save):
    """Calls `save` with the sections after each switch. Returns them, their downloads' size, and the
    free bytes that are needed by each one that had no room."""
    if isinstance(held, PassList):
        return *start_sections(link, held, memory), {}

    goal, behind = survey(link, held.lists)
    for section in set(SECTIONS) - set(behind):
        held = held.switched(section, replace(held.lists[section], revision=goal))

    fetched, lacking, waits = 0, {}, 0
    while behind:
        waiting = []
        for section in behind:
            old = held.lists[section]
            room = memory - held.size() + old.size()
            try:
                new, size = download(link, old, lambda: check_in(link, old, room, section, goal, False), section)
            except MustWait:
                waiting.append(section)
            except NoRoom as refusal:
                lacking[section] = refusal.needed
            else:
                held, fetched = held.switched(section, new), fetched + size
                save(held)

        if waiting:
            waits += 1
            if waits == MAX_TIMEOUTS:
                raise Refused("the server didn't answer")
            time.sleep(link.timeout())

        # A section that has shrunk may have made room for another.
        fitting = [section for section, needed in lacking.items() if needed <= memory - held.size()]
        lacking = {section: needed for section, needed in lacking.items() if section not in fitting}
        behind = waiting + fitting
    return held, fetched, lacking


def read_setting(name):
    if name not in os.environ:
        raise Refused(f"{name} isn't set")
    return os.environ[name]


def read_key():
    with contextlib.suppress(ValueError):
        if len(key := bytes.fromhex(read_setting("PASS_KEY"))) == 32:
            return key
    raise Refused("PASS_KEY isn't a key, which has 64 hexadecimal digits")


def link_as(address, sender):
    return Link(address, sender, read_key())


def load_for_update(path):
    if not os.path.isdir(folder := os.path.dirname(path) or "."):
        raise Refused(f"can't update {path}: there's no folder {folder}")
    lock_file(path)
    try:
        return load(path)
    except (FileNotFoundError, Damaged):
        return PassList()


def update_file(link, memory, path, in_sections):
    held, lacking = load_for_update(path), {}
    if in_sections:
        new, fetched, lacking = update_sections(link, held, memory, lambda new: new.save(path))
        reached = f"revision {min(new.revisions())}"
    else:
        new, fetched = update(link, held, memory)
        reached = f"edition {new.edition}, revision {new.revision}"
    new.save(path)
    print(f"{reached}, fetched {fetched} bytes")
    if lacking:
        needs = (f"section {section} takes {lacking[section]} free bytes" for section in sorted(lacking))
        raise Refused("no room: " + ", ".join(needs))


def main(args):
    match args:
        case ["key", sender]:
            print(derive_key(read_setting("PASS_SECRET"), read_number(sender, 32)).hex())
        case ["set", address]:
            link = link_as(address, 0)
            sys.stdin.reconfigure(errors="replace")
            print("revision", send_changes(link, read_changes(sys.stdin)))
        case ["raise", address, revision]:
            print("revision", raise_revision(link_as(address, 0), read_number(revision, 64)))
        case ["update", address, dock, memory, path, *flags] if flags in ([], ["--sections"]):
            link = link_as(address, read_number(dock, 32))
            update_file(link, read_number(memory, 32), path, in_sections=bool(flags))
        case ["lookup", path, *numbers]:
            held = load(path)
            statuses = [held.status_of(read_number(number, 64)) for number in numbers]
            for number, status in zip(numbers, statuses):
                print(number, STATUSES[status])
        case _:
            sys.exit(__doc__)


if __name__ == "__main__":
    try:
        main(sys.argv[1:])
    except Refused as refusal:
        sys.exit(str(refusal))
    except OSError as error:
        sys.exit(f"{error.filename}: {error.strerror}" if error.filename else str(error))
