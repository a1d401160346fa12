#!/usr/bin/env python3
"""Compares the built program, $PROGRAM, with a plain checker on random small fleets.

The plain one follows README.md. It takes each satellite and mode by itself, and tries every raw
value and every packet. An optional argument is the number of fleets.
"""
import collections
import itertools
import os
import random
import re
import subprocess
import sys
from fractions import Fraction

SATELLITES = ["a", "b", "c", "d"]
MODES = ["day", "night", "safe"]
SELECTORS = 3  # The first fields are narrow, and are the ones that conditions test.
FIELDS = 6
SIDES = ["below", "above"]

# None stands for all satellites, or all modes.
Line = collections.namedtuple("Line", "number field setting satellites modes value")


def some_of(rng, items):
    return rng.sample(items, rng.randint(1, len(items) - 1))


def random_bits(rng, field):
    first = rng.randint(0, 14)
    last = first + rng.randint(0, 1 if field < SELECTORS else 4)
    encoding = rng.choice(["unsigned", "unsigned", "signed"])
    return f"bits {first}..{last} {encoding}", (first, last, encoding)


def random_sent(rng, field):
    tests = [
        (rng.randrange(min(field, SELECTORS)), rng.choice(["=", "!="]), rng.sample(range(-1, 4), 2))
        for _ in range(rng.randint(0, 2) if field else 0)
    ]
    modes = some_of(rng, MODES) if rng.random() < 0.4 else None
    if not tests and not modes:
        return rng.choice([("sent always", ([], MODES)), ("sent never", None)])
    when = " and ".join(f"f{at} {op} {values[0]} {values[1]}" for at, op, values in tests)
    text = "sent" + (f" when {when}" if tests else "") + (f" in {' '.join(modes)}" if modes else "")
    return text, (tests, modes or MODES)


def random_convert(rng, _field):
    if rng.random() < 0.5:
        words = [f"{rng.randint(-9, 9)}e{-rng.randint(0, n)}" for n in range(rng.randint(1, 5))]
        polynomial = lambda raw: sum(Fraction(word) * raw**n for n, word in enumerate(words))
        return f"convert polynomial {' '.join(words)}", polynomial

    raws = [rng.randint(-18, 33) for _ in range(rng.randint(2, 5))]
    if rng.random() < 0.9:
        raws.sort()
    points = [(raw, f"{rng.randint(-40, 40) / 4}") for raw in raws]
    ends = rng.choice(["", "clamp", "extend"])

    def table(raw):
        if raws != sorted(set(raws)) or (not ends and not raws[0] <= raw <= raws[-1]):
            return None
        if ends == "clamp":
            raw = max(raws[0], min(raw, raws[-1]))
        segments = list(zip(points, points[1:]))
        (x0, y0), (x1, y1) = next((s for s in segments if raw <= s[1][0]), segments[-1])
        return Fraction(y0) + (Fraction(y1) - Fraction(y0)) * (raw - x0) / (x1 - x0)

    return f"convert table {' '.join(f'{raw}:{value}' for raw, value in points)} {ends}", table


def random_fleet(rng):
    text = [f"satellites {' '.join(SATELLITES)}", f"modes {' '.join(MODES)}", "packet p"]
    lines = []

    def add_block(field, satellites, chance):
        def add(setting, modes, words, value):
            text.append(words)
            lines.append(Line(len(text), field, setting, satellites, modes, value))

        text.append(f"unit u{rng.randint(0, 1)}")
        for setting, make in [("bits", random_bits), ("sent", random_sent), ("convert", random_convert)]:
            if rng.random() < chance or (setting == "bits" and not satellites):
                add(setting, None, *make(rng, field))
        for side, modes in itertools.product(SIDES, [None, some_of(rng, MODES)]):
            if rng.random() < chance:
                limit = "none" if rng.random() < 0.1 else str(rng.randint(-16, 24) / 2)
                words = f"warn {side} {limit}" + (f" in {' '.join(modes)}" if modes else "")
                add(side, modes, words, None if limit == "none" else Fraction(limit))

    for field in range(FIELDS):
        text.append(f"field f{field}")
        add_block(field, None, 0.6)
        order, cut = rng.sample(SATELLITES, 3), rng.randint(1, 2)
        for satellites in [order[:cut], order[cut:]][: rng.randint(0, 2)]:
            text.append(f"override p.f{field} for {' '.join(satellites)}")
            add_block(field, satellites, 0.3)
    return "\n".join(text), lines


def applying(lines, satellite, field, setting, mode=None):
    found = [
        line
        for line in lines
        if (line.field, line.setting) == (field, setting)
        and (not line.satellites or satellite in line.satellites)
        and (not line.modes or mode in line.modes)
    ]
    return max(found, key=lambda line: (bool(line.satellites), bool(line.modes)), default=None)


def raws_of(bits):
    first, last, encoding = bits.value
    count = 2 ** (last - first + 1)
    return range(count) if encoding == "unsigned" else range(-count // 2, count // 2)


def expected_findings(lines, satellite):
    """Yields (headline, mode, cited lines) for each fault of one satellite."""
    bits, sent, convert = (
        [applying(lines, satellite, field, setting) for field in range(FIELDS)]
        for setting in ["bits", "sent", "convert"]
    )
    rules = [line.value if line else ([], MODES) for line in sent]

    def is_sent(field, mode, values):
        return rules[field] is not None and mode in rules[field][1] and all(
            is_sent(at, mode, values) and (values[at] in listed) == (op == "=")
            for at, op, listed in rules[field][0]
        )

    def placing(field):
        tests = rules[field][0] if rules[field] else []
        return [bits[field], sent[field]] + [line for test in tests for line in placing(test[0])]

    packets = list(itertools.product(MODES, itertools.product(*map(raws_of, bits[:SELECTORS]))))
    sent_in = [{p for p in packets if is_sent(field, *p)} for field in range(FIELDS)]
    used = [set(range(line.value[0], line.value[1] + 1)) for line in bits]
    for x, y in itertools.combinations(range(FIELDS), 2):
        if used[x] & used[y] and sent_in[x] & sent_in[y]:
            yield f"shared bits: p.f{x} overlaps p.f{y}", None, placing(x) + placing(y)

    for field in range(FIELDS):
        name = f"p.f{field}"
        if not sent_in[field]:
            if rules[field] is not None:
                yield f"impossible condition: {name} is never sent", None, placing(field)
            continue

        cited = [bits[field], convert[field]]
        values = [convert[field].value(raw) if convert[field] else raw for raw in raws_of(bits[field])]
        if None in values or (values == sorted(values)) == (values == sorted(values, reverse=True)):
            yield f"faulty conversion: {name}", None, cited
        if None in values:
            continue

        for mode in {mode for mode, _ in sent_in[field]}:
            normal, firing = set(values), []
            for side in SIDES:
                limit = applying(lines, satellite, field, side, mode)
                if not limit or limit.value is None:
                    continue
                beyond = {v for v in values if (v < limit.value if side == "below" else v > limit.value)}
                normal -= beyond
                if beyond:
                    firing.append(limit)
                else:
                    yield f"unreachable alarm: {name} can never go {side} its limit", mode, cited + [limit]
            if not normal:
                yield f"no normal range: {name} always warns", mode, cited + firing


def reported_findings(report, lines):
    *faults, _summary = report.split("\n\n")
    overrides = {line.number for line in lines if line.satellites}
    headlines = set()
    for fault in faults:
        heading, *cases = re.split(r"\n  (?=\S)", fault)
        headline, count = re.fullmatch(r"(.*) \((\d+) of 4 satellites\)", heading).groups()
        assert headline not in headlines, f"{headline} is listed twice"
        headlines.add(headline)
        affected, reasons = set(), set()
        for case in cases:
            label, reason = case.split(":\n", 1)
            who, _, modes = label.partition(" in ")
            assert (modes, reason) not in reasons, f"{headline} has two groups with one reason"
            reasons.add((modes, reason))
            citations = re.findall(r"fleet:(\d+): (\w+):", case)
            assert all((kind == "override") == (int(n) in overrides) for n, kind in citations)
            for satellite in SATELLITES if who == "every satellite" else who.split(", "):
                affected.add(satellite)
                for mode in MODES if modes == "every mode" else modes.split(", "):
                    yield headline, satellite, mode, sorted(int(n) for n, _ in citations)
        assert int(count) == len(affected)


def main():
    kinds = collections.Counter()
    for seed in range(int(sys.argv[1]) if len(sys.argv) > 1 else 500):
        text, lines = random_fleet(random.Random(seed))
        with open("fleet", "w") as file:
            file.write(text)
        run = subprocess.run([os.environ["PROGRAM"], "check", "fleet"], capture_output=True, text=True)
        expected = sorted(
            (headline, satellite, mode or "", sorted({line.number for line in cited if line}))
            for satellite in SATELLITES
            for headline, mode, cited in expected_findings(lines, satellite)
        )
        context = f"seed {seed}:\n{text}\n\n{run.stdout}{run.stderr}\nexpected {expected}"
        assert run.returncode == (1 if expected else 0), context
        assert sorted(reported_findings(run.stdout, lines)) == expected, context
        kinds.update(finding[0].split(":")[0] for finding in expected)

    assert len(kinds) == 5, f"some kinds of fault never came up: {kinds}"
    print(dict(kinds))


main()
