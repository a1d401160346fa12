#!/usr/bin/env python3
"""Gives the built program, $PROGRAM, every character in a comment.

What other software takes for the end of a line has to be refused, or the comment would hide the
next line. Python's splitlines says which those are. All the rest have to be accepted.
"""
import re

import program

chars = [chr(code) for code in range(0x110000) if code != 10 and not 0xD800 <= code <= 0xDFFF]
with open("comments", "wb") as file:
    file.write("".join(f"# a{char}b\n" for char in chars).encode())

run = program.run("check", "comments")
lines = re.findall(r"comments:(\d+): this line has a control character\n", run.stderr)
refused = [chars[int(line) - 1] for line in lines]
assert refused == [char for char in chars if len(f"a{char}b".splitlines()) > 1], refused
assert run.stderr.count("\n") == len(refused), run.stderr
