#!/usr/bin/env python3
"""Compares all that the built program, $PROGRAM, prints with plain.py's answers, on random fleets.

An optional argument is the number of fleets.
"""
import random
import sys

import plain
import program
from fleets import SATELLITES, random_fleet

# Each of these has to come up, or the fleets have stopped trying it.
PHRASES = [
    "are always sent", "for example when", "for example in",
    "It depends on", "No value of", "There's no mode",
    "follows raw", "has no value for", "converts to", "and then falls", "and then rises",
    "the lowest value", "the highest value", "always warns", ", and raw", "about ",
    "a lower limit but", "an upper limit but", "a lower critical limit", "an upper critical limit",
    "below its critical limit", "above its critical limit", "critical above: turned off",
    "whenever it's below", "whenever it's above",
    "none accepted", "clamp accepted", "extend accepted", "may hide a fault",
    "unknown, because", "turned off", "not sent", "no raw value", "no faults", " ...\n",
    "..18446744073709551615", "-9223372036854775808..",
    "changes the unit", "makes signed",
]  # fmt: skip


def run_program(arguments):
    run = program.run(*arguments)
    return run, f"{' '.join(arguments)} gave {run.exit_code}:\n{run.stdout}{run.stderr}"


def write_files(fleet):
    for name, text in fleet.files.items():
        with open(name, "wb") as file:
            file.write(text.encode())


def compare(arguments, exit_code, expected, complaint=""):
    run, context = run_program(arguments)
    assert (run.exit_code, run.stderr) == (exit_code, complaint), context
    printed = run.stdout.splitlines()
    for number, (parts, line) in enumerate(zip(expected, printed), start=1):
        assert plain.matches(parts, line), f"{context}\nexpected line {number} to be {parts}"
    assert len(printed) == len(expected), f"{context}\nexpected {len(expected)} lines"
    return run.stdout


def try_restating(rng, fleet):
    """Repeats a line of an override for one of its satellites, in a file that's read at any point."""
    overrides = [line for line in fleet.lines if line.satellites]
    if not overrides:
        return
    line = rng.choice(overrides)
    packet, position = line.field
    with open("again", "wb") as file:
        target = f"{packet}.{fleet.packets[packet][position]} for {rng.choice(line.satellites)}"
        file.write(f"override {target}\n{line.words}".encode())

    files = list(fleet.files)
    files.insert(rng.randint(0, len(files)), "again")
    earlier, later = sorted([line.place, "again:2"], key=lambda place: files.index(place.split(":")[0]))
    compare(["check", *files], 2, [], f"alarms: {later}: this is already set at {earlier}\n")


def try_mistakes(fleet, mistakes):
    """Each line that's a mistake gets one complaint, though several may be true of it."""
    write_files(fleet)
    for command in [["check"], ["show", SATELLITES[0]]]:
        run, context = run_program([*command, *fleet.files])
        complaints = run.stderr.splitlines()
        assert (run.exit_code, run.stdout, len(complaints)) == (2, "", len(mistakes)), context
        for complaint, (true_ones, _) in zip(complaints, mistakes):
            assert complaint in true_ones, f"{context}\nexpected one of {true_ones}"
    return run.stderr


def try_fleet(seed):
    """A fleet with mistakes is tried as it is, and again with just those lines mended."""
    rng, refused = random.Random(seed), ""
    fleet = random_fleet(rng)
    if mistakes := plain.mistakes(fleet):
        refused = try_mistakes(fleet, mistakes)
        fleet = random_fleet(random.Random(seed), [mended for _, mended in mistakes])

    write_files(fleet)
    report = plain.report(fleet)
    checked = compare(["check", *fleet.files], 1 if len(report) > 1 else 0, report)
    satellite = rng.choice(SATELLITES)
    shown = compare(["show", satellite, *fleet.files], 0, plain.listing(fleet, satellite))
    try_restating(rng, fleet)
    return refused + checked + shown


def main():
    unseen = PHRASES
    for seed in range(int(sys.argv[1]) if len(sys.argv) > 1 else 500):
        try:
            printed = try_fleet(seed)
        except AssertionError as failure:
            sys.exit(f"seed {seed}: {failure}")
        unseen = [phrase for phrase in unseen if phrase not in printed]
    assert not unseen, f"these never came up: {unseen}"


main()
