#!/usr/bin/env python3
"""Checks that no kind of override slows the built program, $PROGRAM, much more when it's scattered.

Each of 2,000 satellites overrides one field, in a fleet with 50 modes. That's timed with a
different field for each satellite, and with the same field for all of them.
"""
import program

COUNT = 2000
LINES = [
    "bits {bits} signed",
    "sent never",
    "sent in m{mode}",
    "convert polynomial 0 2",
    "unit V",
    "warn below 1",
    "warn above 9",
    "warn below 1 in m{mode}",
    "warn above 9 in m{mode}",
    "critical below 1",
    "critical above 9 in m{mode}",
]


def fleet(line, field_of):
    def bits(field):
        return f"{field % 20 * 8}..{field % 20 * 8 + 7}"

    yield "satellites " + " ".join(f"s{n}" for n in range(COUNT))
    yield "modes " + " ".join(f"m{n}" for n in range(50))
    for field in range(COUNT):
        if field % 20 == 0:
            yield f"packet p{field // 20}"
        yield f"field f{field}\nbits {bits(field)} unsigned\nwarn below 2\nwarn above 8"
    for n in range(COUNT):
        field = field_of(n)
        yield f"override p{field // 20}.f{field} for s{n}"
        yield line.format(bits=bits(field), mode=n % 50)


def cpu_seconds(lines):
    with open("fleet", "w") as file:
        file.write("\n".join(lines))
    run = program.run("check", "fleet")
    assert run.exit_code == 0, "the fleet has no faults"
    return run.seconds


slow = []
for line in LINES:
    ratio = cpu_seconds(fleet(line, lambda n: n)) / cpu_seconds(fleet(line, lambda n: 0))
    print(f"{line}: {ratio:.1f} times as long")
    if ratio > 15:
        slow.append(line)
assert not slow, f"these are slow when they're scattered: {slow}"
