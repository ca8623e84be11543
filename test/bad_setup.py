#!/usr/bin/env python3
"""The sample client says in one line what's wrong with its files, its settings or its address."""
import sys

sys.dont_write_bytecode = True
from rig import ADDRESS, run


def expect_one_line(named, *args, **settings):
    code, said = run(0, *args, **settings)
    assert code == 1 and named in said and "\n" not in said, (args, settings, said)


expect_one_line("absent", "lookup", "absent", 9)
expect_one_line("no folder absent", "update", ADDRESS, 7, 8192, "absent/list")
expect_one_line("PASS_KEY", "set", ADDRESS, PASS_KEY=None)
expect_one_line("no port", "set", "127.0.0.1")
