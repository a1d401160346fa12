#!/usr/bin/env python3
"""Runs the built program, $PROGRAM, on large definitions, each with a known answer."""
import program


def large_fleet(more_modes=""):
    """5,000 satellites and 10,000 fields."""
    yield "satellites " + " ".join(f"s{n}" for n in range(5000))
    yield f"modes launch nominal eclipse safe {more_modes}"
    for packet in range(100):
        yield f"packet p{packet}"
        for field in range(100):
            yield f"field f{field}\nbits {field * 16}..{field * 16 + 15} unsigned"
            yield "convert polynomial -50 2e-3 1e-9 1e-15\nwarn below -20\nwarn above 60\nwarn above 70 in safe"


def constellation():
    """Each satellite has 20 calibrations of its own, for the same 20 fields."""
    yield from large_fleet()
    for n in range(5000):
        for packet in range(20):
            gain = "1e-3" if n % 1000 == packet == 0 else f"2.{n:04}e-3"
            yield f"override p{packet}.f7 for s{n}\nconvert polynomial -50 {gain} 1e-9 1e-15"


def scattered_limits():
    """Each satellite has its own limits for 20 fields, and between them they cover every field."""
    yield from large_fleet("a b c d e f g h")
    for n in range(100_000):
        yield f"override p{n // 100 % 100}.f{n % 100} for s{n // 20}"
        yield f"warn below -21\nwarn above {99 if n % 20_000 == 0 else 61}"


def scattered_silence():
    """Each satellite has 20 fields that it doesn't send in safe mode, which has a limit of its own."""
    yield from large_fleet("a b c d e f g h")
    for n in range(100_000):
        yield f"override p{n // 100 % 100}.f{n % 100} for s{n // 20}"
        yield "sent in nominal eclipse" + ("" if n % 20_000 == 0 else "\nwarn above none in safe")


def scattered_critical_limits():
    """Every field has both levels, and each satellite has its own critical limits for 20 of them."""
    for lines in large_fleet("a b c d e f g h"):
        yield lines + ("\ncritical below -30\ncritical above 75" if lines.startswith("convert") else "")
    for n in range(100_000):
        yield f"override p{n // 100 % 100}.f{n % 100} for s{n // 20}"
        yield f"critical below -31\ncritical above {65 if n % 20_000 == 0 else 76}"


def accepted_tables():
    """Every field's table stops short and is accepted, and each satellite has its own limits for 20."""
    for lines in scattered_limits():
        yield lines.replace("polynomial -50 2e-3 1e-9 1e-15", "table 0:-50 30000:10 60000:75 accepted")


def multiplexed():
    """4,096 fields take turns in the same bits, and 20 satellites each move one of them."""
    yield "satellites " + " ".join(f"s{n}" for n in range(50))
    yield "modes nominal\npacket p\nfield id\nbits 0..11 unsigned"
    for n in range(4096):
        yield f"field f{n}\nbits 16..31 unsigned\nsent when id = {n}"
    for n in range(20):
        yield f"override p.f{n} for s{n}\nsent when id = {n} 4095"


def hard_curves():
    """A table with a point for every 16-bit value, and a polynomial of degree 30 over 64 bits."""
    yield "satellites s\nmodes nominal\npacket p\nfield table\nbits 0..15 unsigned"
    yield "convert table " + " ".join(f"{raw}:{raw % 2}" for raw in range(65536))
    yield "warn below 0.4\nwarn above 0.6\nfield curve\nbits 16..79 signed"
    coefficients = [1]
    for root in range(-15, 15):
        coefficients = [a - b * root * 10**17 for a, b in zip([0] + coefficients, coefficients + [0])]
    yield "convert polynomial " + " ".join(map(str, coefficients))
    yield "warn below -1e999\nwarn above 0"


seconds = {}
for make, satellite, summary in [
    (constellation, "s0", "Checked 10,000 fields: 1 fault on 5 of 5,000 satellites."),
    (scattered_limits, "s0", "Checked 10,000 fields: 1 fault on 5 of 5,000 satellites."),
    (scattered_silence, "s0", "Checked 10,000 fields: 1 fault on 5 of 5,000 satellites."),
    (scattered_critical_limits, "s0", "Checked 10,000 fields: 1 fault on 5 of 5,000 satellites."),
    (accepted_tables, "s0", "Checked 10,000 fields: 1 fault on 5 of 5,000 satellites."),
    (multiplexed, "s0", "Checked 4,097 fields: 20 faults on 20 of 50 satellites."),
    (hard_curves, "s", "Checked 2 fields: 4 faults on 1 of 1 satellite."),
]:
    with open(make.__name__, "w") as file:
        file.write("\n".join(make()))
    checked, shown = program.run("check", make.__name__), program.run("show", satellite, make.__name__)
    print(f"{make.__name__}: check takes {checked.seconds:.1f} s, and show {shown.seconds:.1f} s")
    seconds[make] = checked.seconds
    assert checked.exit_code == 1, checked.stderr
    assert checked.stdout.splitlines()[-1] == summary, checked.stdout[-2000:]
    assert shown.exit_code == 0, shown.stderr

assert seconds[scattered_limits] < 8 * seconds[constellation], list(seconds.values())
assert seconds[scattered_silence] < 8 * seconds[constellation], list(seconds.values())
assert seconds[scattered_critical_limits] < 8 * seconds[scattered_limits], list(seconds.values())
assert seconds[accepted_tables] < 8 * seconds[scattered_limits], list(seconds.values())
