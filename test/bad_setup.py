#!/usr/bin/env python3
"""The sample client says in one line what's wrong with its files, its settings or its address."""
import os
import sys
from pathlib import Path

sys.dont_write_bytecode = True
from rig import ADDRESS, run


def expect_one_line(named, *args, **settings):
    code, said = run(0, *args, **settings)
    assert code == 1 and named in said and "\n" not in said, (args, settings, said)


expect_one_line("absent", "lookup", "absent", 9)
expect_one_line("no folder absent", "update", ADDRESS, 7, 8192, "absent/list")
expect_one_line("PASS_KEY", "set", ADDRESS, PASS_KEY=None)
expect_one_line("no port", "set", "127.0.0.1")


def calls(address=ADDRESS, path="list"):
    """Every command that calls the server."""
    update = ["update", address, 7, 8192, path]
    return [update, update + ["--sections"], ["set", address], ["raise", address, 100]]


os.mkdir("folder")
os.symlink("loop", "loop")
Path("file").touch()
for path in ("absent/list", "file/list", "folder", "loop", "x" * 300):
    for args in (["lookup", path, 9], *calls(path=path)[:2]):
        expect_one_line(path.removesuffix("/list"), *args)

for address in ("", ":", "127.0.0.1", "127.0.0.1:", "127.0.0.1:x", "127.0.0.1:65536", ":7000", "[::1]", "a..b:7000"):
    for args in calls(address):
        expect_one_line(repr(address), *args)

for key in (None, "", "0" * 63, "0" * 62, "x" * 64):
    for args in calls():
        expect_one_line("PASS_KEY", *args, PASS_KEY=key)
expect_one_line("PASS_SECRET", "key", 7, PASS_SECRET=None)
