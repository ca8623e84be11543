#!/usr/bin/env python3
"""A server that's started on the wrong folder, or an update that's asked for wrongly, changes nothing."""
import os
import subprocess
import sys

sys.dont_write_bytecode = True
from rig import ADDRESS, PORT, SECRET, passlist, run, send_lines, server


def run_second_server(folder, **settings):
    """Returns its exit code and its output, which says so if it listens."""
    command = [os.environ["PROGRAM"], "--listen", f"127.0.0.1:{PORT + 1}", "--data", folder]
    settings = {**os.environ, "PASS_SECRET": SECRET, **settings}
    ended = subprocess.run(command, env=settings, stdout=subprocess.PIPE, timeout=120)
    return ended.returncode, ended.stdout


with server():
    assert send_lines("1 valid") == (0, "revision 1")

    for sort in ([], ["--sections"]):
        assert run(0, "update", ADDRESS, 0, 8192, "list", *sort) == (1, "the server replied 0xf2")
    assert run(7, "update", ADDRESS, 7, 8192, "list", "--section") == (1, passlist.__doc__.strip())
    assert not os.path.exists("list")

    assert run_second_server("data") == (3, b"")
    assert run_second_server("absent", DATA_THERE="1") == (2, b"") and not os.path.exists("absent")
    assert send_lines("2 valid") == (0, "revision 2")
