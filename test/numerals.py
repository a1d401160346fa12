#!/usr/bin/env python3
"""Gives the built program, $PROGRAM, every short word that looks like a number.

It has to refuse just those that aren't numbers, and read the rest as Python does.
"""
import itertools
import re
from fractions import Fraction

import program

WORDS = ["".join(word) for size in range(1, 6) for word in itertools.product("+-.07xeF_", repeat=size)]


def check(line, words):
    """Puts each word in a line of its own field, which is line 6 for the first word, then 9, 12..."""
    fields = [f"field f{at}\nbits {at} unsigned\n{line.format(word)}\n" for at, word in enumerate(words)]
    with open("numbers", "w") as file:
        file.write("satellites a\nmodes day\npacket p\n" + "".join(fields))
    return program.run("check", "numbers")


def compare(line, form, value_of, quoted):
    numbers = [word for word in WORDS if re.fullmatch(form, word)]
    complaints = re.findall(r"numbers:(\d+): ", check(line, WORDS).stderr)
    accepted = set(WORDS) - {WORDS[int(at) // 3 - 2] for at in complaints}
    wrong = sorted(accepted ^ set(numbers))
    assert not wrong, f"{len(wrong)} words are wrongly accepted or refused: {wrong}"

    values = re.findall(quoted, check(line, numbers).stdout)
    assert len(values) == len(numbers)
    for word, value in zip(numbers, values):
        assert Fraction(value) == value_of(word), f"{word} was read as {value}"


# Both lines are faulty conversions, so the report quotes the number that was read.
compare(
    "convert table {0}:0 {0}:0",
    r"[+-]?(\d+|0x[\da-fA-F]+)",
    lambda word: int(word, 16 if "x" in word else 10),
    r"Raw (\S+) follows",
)
compare(
    "convert polynomial {0}",
    r"[+-]?(\d+\.?\d*|\.\d+)([eE][+-]?\d+)?",
    Fraction,
    r"converts to (\S+)\.\n",
)
