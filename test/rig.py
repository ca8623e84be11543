"""What the scripts need to run the built server and the sample client's commands."""
import contextlib
import os
import select
import shutil
import socket
import struct
import subprocess
import sys
import threading
import time
from pathlib import Path

CLIENT_FOLDER = os.path.join(os.path.dirname(os.path.abspath(__file__)), "..", "client")
sys.path.insert(0, CLIENT_FOLDER)
import passlist

PORT = int(os.environ["PORT"])
ADDRESS = f"127.0.0.1:{PORT}"
SECRET = "0123456789abcdef0123456789abcdef"
VALID, BLOCKED = 0, 1
LAST_TIME = 2**32 - 1  # A suspension that lasts until then doesn't end during a test.


@contextlib.contextmanager
def server(megabytes=None):
    """Runs the server on the folder `data`, with its log in `log`, and kills it afterwards."""
    command = [os.environ["PROGRAM"], "--listen", ADDRESS]
    settings = {**os.environ, "PASS_SECRET": SECRET}
    if megabytes:
        settings["STET_MEMORY"] = str(megabytes << 20)
    with open("log", "ab") as log:
        process = subprocess.Popen(command, env=settings, stdout=subprocess.PIPE, stderr=log)
    try:
        assert process.stdout.readline().startswith(b"listening")
        yield process
    finally:
        process.kill()
        process.wait()


class Restartable(contextlib.ExitStack):
    """Runs the server from the first `restart` until it's closed."""

    def __init__(self, megabytes=None):
        super().__init__()
        self.megabytes = megabytes

    def restart(self):
        self.close()
        self.enter_context(server(self.megabytes))


def back_up():
    shutil.copytree("data", "backup")


def restore():
    shutil.rmtree("data")
    shutil.copytree("backup", "data")


def peak_kilobytes(process):
    return int(Path(f"/proc/{process.pid}/status").read_text().split("VmHWM:")[1].split()[0])


def wait_until(moment):
    time.sleep(max(moment - time.time(), 0))


@contextlib.contextmanager
def relay(delay):
    """Yields another address for the server. Each datagram is held for `delay()` seconds, either way."""
    front, backs, has_ended = socket.socket(socket.AF_INET, socket.SOCK_DGRAM), {}, threading.Event()
    front.bind(("127.0.0.1", 0))

    def carry():
        while not has_ended.is_set():
            for ready in select.select([front, *backs.values()], [], [], 0.1)[0]:
                data, source = ready.recvfrom(2048)
                if ready is front:
                    if source not in backs:
                        backs[source] = socket.socket(socket.AF_INET, socket.SOCK_DGRAM)
                    way_out, place = backs[source], ("127.0.0.1", PORT)
                else:
                    way_out, place = front, next(client for client in backs if backs[client] is ready)
                threading.Timer(delay(), way_out.sendto, (data, place)).start()

    threading.Thread(target=carry).start()
    try:
        yield f"127.0.0.1:{front.getsockname()[1]}"
    finally:
        has_ended.set()


def link(sender, timeout=1.0):
    return passlist.Link(ADDRESS, sender, passlist.derive_key(SECRET, sender), timeout)


def socket_at(source, timeout):
    """A socket that reaches the server from that IP address."""
    sender = socket.socket(socket.AF_INET, socket.SOCK_DGRAM)
    sender.bind((source, 0))
    sender.connect(("127.0.0.1", PORT))
    sender.settimeout(timeout)
    return sender


def start(sender, *args, **settings):
    """Starts the sample client with that sender's key. A setting that's None is left out."""
    command = [os.path.join(CLIENT_FOLDER, "passlist.py"), *map(str, args)]
    key = passlist.derive_key(SECRET, sender).hex()
    settings = {**os.environ, "PASS_SECRET": SECRET, "PASS_KEY": key, **settings}
    settings = {name: value for name, value in settings.items() if value is not None}
    pipe = subprocess.PIPE
    return subprocess.Popen(command, env=settings, stdin=pipe, stdout=pipe, stderr=pipe)


def run(sender, *args, stdin=b"", **settings):
    """Returns the sample client's exit code, and all that it said."""
    process = start(sender, *args, **settings)
    said = b"".join(process.communicate(stdin))
    return process.returncode, said.decode().strip()


def send_lines(*lines):
    """Gives the lines to the sample office's `set`."""
    return run(0, "set", ADDRESS, stdin="\n".join(lines).encode())


def send_until_full(office, changes):
    """Expects the server to reply FULL before it has taken them all."""
    try:
        passlist.send_changes(office, changes)
        raise AssertionError("the server never replied FULL")
    except passlist.Unexpected as reply:
        assert reply.kind == passlist.FULL


def wait_for_settled_edition(dock, memory, seconds=60):
    """Returns a new dock's list, once the server has no more cause to build."""
    for _ in range(seconds):
        held, _ = passlist.update(dock, passlist.PassList(), memory)
        if held.revision - held.edition <= 125_000 and 32 * len(held.exceptions) <= len(held.cascade):
            return held
        time.sleep(1)
    raise AssertionError("no edition was built")


def send_single_changes(office, turns):
    """Each is a request of its own. They block mix(1), unblock it, and do the same for mix(3) and so on."""
    revision = struct.pack(">Q", passlist.send_changes(office, []))
    for turn in turns:
        kind, change = None, struct.pack(">QB", passlist.mix(turn | 1), 1 - turn % 2)
        while kind != passlist.SAVED:
            kind, revision = office.call(passlist.SET, revision + change, passlist.SAVED, passlist.CONFLICT)


class Tap:
    """Stands in for a link's socket, and records what goes each way."""

    def __init__(self, inner):
        self.inner, self.sent, self.received = inner, [], []

    def gettimeout(self):
        return self.inner.gettimeout()

    def send(self, data):
        self.sent.append(data)
        self.inner.send(data)

    def recv(self, size):
        self.received.append(self.inner.recv(size))
        return self.received[-1]


def tapped(sender, tap=Tap):
    """A link whose socket is behind that sort of tap."""
    tapped_link = link(sender)
    tapped_link.socket = tap(tapped_link.socket)
    return tapped_link
