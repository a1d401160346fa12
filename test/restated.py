#!/usr/bin/env python3
"""Checks that restating a line doesn't make the built program, $PROGRAM, go over a table again.

Each of 5,000 satellites restates some of a field's lines in an override of its own. With a table of
4,096 points, that should take about as long as with a short table, plus one pass over the long one.
"""
import os
import subprocess
import sys

COUNT = 5000
BITS, UNIT = "bits 0..11 unsigned", "unit C"
LIMITS = "warn below 100\nwarn above 3000\nwarn above 2900 in safe\ncritical below 50\ncritical above 3500"


def check(raws, restated):
    """Returns the CPU time, and the report."""
    with open("fleet", "w") as file:
        print("satellites", *(f"s{n}" for n in range(COUNT)), file=file)
        print(f"modes nominal safe\npacket p\nfield t\n{BITS}\n{UNIT}\n{LIMITS}", file=file)
        print("convert table", *(f"{raw}:{raw}" for raw in raws), file=file)
        for n in range(COUNT if restated else 0):
            print(f"override p.t for s{n}\n{restated}", file=file)

    before = os.times().children_user
    done = subprocess.run([os.environ["PROGRAM"], "check", "fleet"], capture_output=True, text=True)
    return os.times().children_user - before, done.stdout


once, report = check(range(4096), "")
assert report == "Checked 1 field: no faults.\n", report
for restated in [BITS, UNIT]:
    short, _ = check([0, 4095], restated)
    long, found = check(range(4096), restated)
    assert found == report, found[-2000:]

    # These are CPU times, and two are the measure of the third, so a slow or busy machine passes too.
    if long > 10 * (short + once) + 0.5:
        sys.exit(f"{restated!r} takes {long:.1f} s, against {short:.2f} s and {once:.2f} s")
