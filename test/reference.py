#!/usr/bin/env python3
"""Compares the built program, $PROGRAM, with the checker in plain.py on random fleets.

An optional argument is the number of fleets.
"""
import collections
import os
import random
import re
import subprocess
import sys

from fleets import MODES, SATELLITES, random_fleet
from plain import expected_findings


def reported_findings(report, lines):
    *faults, _summary = report.split("\n\n")
    overrides = {line.number for line in lines if line.satellites}
    headlines = set()
    for fault in faults:
        heading, *cases = re.split(r"\n  (?=\S)", fault)
        headline, count = re.fullmatch(r"(.*) \((\d+) of 4 satellites\)", heading).groups()
        assert headline not in headlines, f"{headline} is listed twice"
        headlines.add(headline)
        affected, reasons = set(), set()
        for case in cases:
            label, reason = case.split(":\n", 1)
            who, _, modes = label.partition(" in ")
            assert (modes, reason) not in reasons, f"{headline} has two groups with one reason"
            reasons.add((modes, reason))
            citations = re.findall(r"fleet:(\d+): (\w+):", case)
            assert all((kind == "override") == (int(n) in overrides) for n, kind in citations)
            for satellite in SATELLITES if who == "every satellite" else who.split(", "):
                affected.add(satellite)
                for mode in MODES if modes == "every mode" else modes.split(", "):
                    yield headline, satellite, mode, sorted(int(n) for n, _ in citations)
        assert int(count) == len(affected)


def main():
    kinds = collections.Counter()
    for seed in range(int(sys.argv[1]) if len(sys.argv) > 1 else 500):
        text, lines = random_fleet(random.Random(seed))
        with open("fleet", "w") as file:
            file.write(text)
        run = subprocess.run([os.environ["PROGRAM"], "check", "fleet"], capture_output=True, text=True)
        expected = sorted(
            (headline, satellite, mode or "", sorted({line.number for line in cited if line}))
            for satellite in SATELLITES
            for headline, mode, cited in expected_findings(lines, satellite)
        )
        context = f"seed {seed}:\n{text}\n\n{run.stdout}{run.stderr}\nexpected {expected}"
        assert run.returncode == (1 if expected else 0), context
        assert sorted(reported_findings(run.stdout, lines)) == expected, context
        kinds.update(finding[0].split(":")[0] for finding in expected)

    assert len(kinds) == 5, f"some kinds of fault never came up: {kinds}"
    print(dict(kinds))


main()
