#!/usr/bin/env python3
"""Gives the built program, $PROGRAM, each kind of line that holds a list, with 100,000 items.

It has to answer or refuse in good time, and never crash. Each condition here tests only one field.
One that tests 100,000 different fields is slow, as README.md says.
"""
import subprocess

import program

COUNT = 100_000


def items(form):
    return " ".join(form.format(n=n, even=2 * n) for n in range(COUNT))


FIELDS = "satellites a\nmodes day\npacket p\nfield id\nbits 0..31 unsigned\nfield x\nbits 32..47 unsigned\n"

failures = []
for lines, exit_code in [
    (f"satellites {items('s{n}')}\noverride p.x for {items('s{n}')}\nwarn above 1e9", 1),
    (f"modes {items('m{n}')}\noverride p.x for a\nwarn above 1e9 in {items('m{n}')}", 1),
    (f"modes {items('m{n}')}\noverride p.x for a\nsent in {items('m{n}')}", 0),
    (f"modes {items('m{n}')}\noverride p.x for a\nsent in day\nwarn above 9 in {items('m{n}')}", 1),
    (f"modes {items('m{n}')}\noverride p.x for a\nsent in {items('m{n}')}\nwarn above 9 in day {items('m{n}')}", 1),
    (f"modes {items('m{n}')}\noverride p.x for a\nwarn above 9\ncritical above 9 in {items('m{n}')}", 1),
    (f"modes {items('m{n}')}\noverride p.x for a\nsent in day\ncritical above 9 in {items('m{n}')}", 1),
    (f"sent when id = {items('{even}')}", 0),
    (f"sent when id != {items('{even}')}", 0),
    (f"sent when {items('id != {even} and')} id != 1", 0),
    (f"convert table {items('{n}:{even}')}\nwarn above 9", 0),
    (f"sent when {items('id != 0x{even:X} and')} id != 1", 0),
    (f"convert table {items('0x{n:X}:{even}')}\noverride p.x for a\nbits 32..47 signed", 2),
    (f"satellites {items('s{n}')}\nmodes {items('m{n}')}\npacket q\nfield y\nbits 0 signed\nunit C\n"
     f"sent never\nwarn above 0\noverride q.y for {items('s{n}')}\nunit F", 2),
    (f"convert table 1:0 {items('{n}:{even}')} accepted", 0),
    (f"convert table 1:0 {items('{n}:{even}')} accepted\nwarn above 9", 1),
    (f"convert table {items('{n}:{even}')} accepted\nwarn above 9\noverride p.x for a\nbits 32..63 signed", 0),
    (f"convert polynomial {items('{n}')}\nwarn above 9", 2),
    ("convert polynomial" + " 1" * 501, 0),  # The longest that's allowed.
]:
    with open("long", "w") as file:
        file.write(FIELDS + lines)
    for command, expected in [(["check"], exit_code), (["show", "a"], 2 if exit_code == 2 else 0)]:
        try:
            done = program.run(*command, "long", timeout=60)
        except subprocess.TimeoutExpired:
            failures.append(f"{command[0]} hangs on {lines[:30]!r}")
            break
        if done.exit_code != expected:
            failures.append(f"{command[0]} gives {done.exit_code} for {lines[:30]!r}")
assert not failures, failures
