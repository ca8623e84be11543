#!/usr/bin/env python3
"""The sample client says what's mistyped, and then sends nothing."""
import random
import sys

sys.dont_write_bytecode = True
from rig import ADDRESS, link, passlist, run, server

GOOD = b"".join(b"%d valid\n" % number for number in range(1, 201))


def revision():
    return passlist.send_changes(link(0), [])


def expect_refusal(lines, number):
    before = revision()
    said = run(0, "set", ADDRESS, stdin=lines)
    assert said == (1, f"line {number} isn't a pass and a status"), (lines[-50:], said)
    assert revision() == before


def is_change(line):
    words = line.split()
    if len(words) == 4 and words[1:3] == [b"blocked", b"until"]:
        return words[3].isdigit() and int(words[3]) < 2**32 and is_change(words[0] + b" blocked")
    is_pair = len(words) == 2 and words[1] in (b"valid", b"blocked")
    return is_pair and words[0].isdigit() and int(words[0]) < 2**64


def mistype(line, draw):
    at = draw.randrange(len(line))
    typed = draw.choice([b"", b" ", b"9", b"x", b"-", b"+", b"_", b".", b"\0", b"\xff", "٣".encode()])
    return line[:at] + typed + line[at + draw.randrange(2) :]


with server():
    for line in (b"201 blokced", b"201", b"-1 valid", b"18446744073709551616 valid"):
        expect_refusal(GOOD + line + b"\n", 201)

    # Wherever the slip is, the line is either still a change, or the first that's named.
    draw = random.Random(1)
    for _ in range(80):
        line = mistype(draw.choice([b"0 valid", b"1002 blocked", b"18446744073709551615 valid"]), draw)
        good = draw.choice([0, 1, 127, 128, 129, 300])
        lines = b"7 blocked\n" * good + line + b"\n"
        if is_change(line):
            before = revision()
            assert run(0, "set", ADDRESS, stdin=lines)[0] == 0 and revision() > before, line
        else:
            expect_refusal(lines + b"8 valid\nnonsense\n", good + 1)

    for line in (
        b"9 valid until 5",
        b"9 blocked until",
        b"9 blocked until -1",
        b"9 blocked until tomorrow",
        b"9 blocked until 4294967296",
        b"9 blocked until 5 5",
        b"9 until 5",
        b"9 until",
    ):
        expect_refusal(b"8 blocked\n" + line + b"\n", 2)

    # A slip that leaves a suspension is ended in the same request, so that none is left to fall due.
    for _ in range(40):
        line = mistype(b"9 blocked until 4294967295", draw)
        if not is_change(line):
            expect_refusal(b"8 blocked until 4294967295\n" + line + b"\n", 2)
        else:
            assert run(0, "set", ADDRESS, stdin=b"%s\n%s valid\n" % (line, line.split()[0]))[0] == 0, line

    # A blank line is skipped, and still has a number.
    expect_refusal(b"1 valid\r\n\n \n" + b"9" * 5000 + b" valid", 4)
    before = revision()
    assert run(0, "set", ADDRESS, stdin=b"\n 005000\tvalid \r\n\n") == (0, f"revision {before + 1}")

    # The same goes for a number on the command line.
    passlist.PassList(cascade=b"\1").save("list")
    for word in ("1e6", "-1", "", str(2**64)):
        for args in (
            ["key", word],
            ["raise", ADDRESS, word],
            ["update", ADDRESS, word, 4096, "list"],
            ["update", ADDRESS, 7, word, "list"],
            ["update", ADDRESS, 7, word, "list", "--sections"],
            ["lookup", "list", 1, word],
        ):
            code, text = run(0, *args)
            assert code == 1 and text.startswith(f"{word!r} isn't a number"), (args, text)
    assert revision() == before + 1
