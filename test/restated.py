#!/usr/bin/env python3
"""Checks that restating a line doesn't make the built program, $PROGRAM, go over a table again.

Each of 5,000 satellites restates some of a field's lines in an override of its own. With a table of
4,096 points, that should take about as long as with a short table, plus one pass over the long one.
"""
import sys

import program

COUNT = 5000
BITS, UNIT = "bits 0..11 unsigned", "unit C"
LIMITS = "warn below 100\nwarn above 3000\nwarn above 2900 in safe\ncritical below 50\ncritical above 3500"

# Each way of going over a table: its values, its last word, a further limit and the report's start.
OUTCOMES = [
    (lambda raw: raw, "", "", "Checked 1 field: no faults."),
    (lambda raw: raw, "", "warn below -1 in safe", "unreachable alarm"),
    (lambda raw: raw, "", "warn below 2950 in safe", "no normal range"),
    (lambda raw: raw, "", "critical above 2900 in safe", "masked warning"),
    (lambda raw: raw if raw < 4095 else 0, "", "", "faulty conversion"),
    (lambda raw: raw if raw < 4095 else None, "accepted", "", "Checked 1 field: no faults."),
    (lambda raw: raw if raw < 4095 else None, "accepted", "warn below -1 in safe", "faulty conversion"),
]


def check(lines, restated):
    """Returns the CPU time, and the report."""
    with open("fleet", "w") as file:
        print("satellites", *(f"s{n}" for n in range(COUNT)), file=file)
        print(f"modes nominal safe\npacket p\nfield t\n{lines}", file=file)
        for n in range(COUNT if restated else 0):
            print(f"override p.t for s{n}\n{restated}", file=file)

    run = program.run("check", "fleet")
    return run.seconds, run.stdout


def without_tables(report):
    return [row for row in report.splitlines() if "convert table" not in row]


for value_of, last_word, further, outcome in OUTCOMES:
    settings = [BITS, UNIT, "sent always", f"{LIMITS}\n{further}"]

    def field(raws):
        points = [f"{raw}:{value_of(raw)}" for raw in raws if value_of(raw) is not None]
        return "\n".join([*settings, f"convert table {' '.join(points)} {last_word}"])

    # The two tables give the same curve.
    long_table, short_table = field(range(4096)), field([0, 4094, 4095])
    once, report = check(long_table, "")
    assert report.startswith(outcome), report
    for restated in [*settings, "\n".join(settings)]:
        short, expected = check(short_table, restated)
        long, found = check(long_table, restated)
        assert without_tables(found) == without_tables(expected), found[-2000:]
        assert found.splitlines()[-1] == report.splitlines()[-1], found[-2000:]

        if long > 10 * (short + once) + 0.5:
            sys.exit(f"{outcome}: {restated!r} takes {long:.1f} s, against {short:.2f} s and {once:.2f} s")
