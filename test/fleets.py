"""Makes random fleets for reference.py: their text, and what each line of it means."""
import collections
import itertools
from fractions import Fraction

SATELLITES = ["a", "b", "c", "d"]
MODES = ["day", "night", "safe"]
SELECTORS = 3  # The first fields are narrow, and are the ones that conditions test.
FIELDS = 6
SIDES = ["below", "above"]

# None stands for all satellites, or all modes.
Line = collections.namedtuple("Line", "place words field setting satellites modes value")

# `at` gives a raw value's result, or None if it has none. `knots` are a table's raw values.
Conversion = collections.namedtuple("Conversion", "at knots")


def some_of(rng, items):
    return rng.sample(items, rng.randint(1, len(items) - 1))


def random_bits(rng, field):
    first = rng.randint(0, 14)
    last = first + rng.randint(0, 1 if field < SELECTORS else 4)
    encoding = rng.choice(["unsigned", "unsigned", "signed"])
    return f"bits {first}..{last} {encoding}", (first, last, encoding)


def random_sent(rng, field):
    tests = [
        (rng.randrange(min(field, SELECTORS)), rng.choice(["=", "!="]), rng.sample(range(-1, 4), 2))
        for _ in range(rng.randint(0, 2) if field else 0)
    ]
    modes = some_of(rng, MODES) if rng.random() < 0.4 else None
    if not tests and not modes:
        return rng.choice([("sent always", ([], None)), ("sent never", None)])
    when = " and ".join(f"f{at} {op} {values[0]} {values[1]}" for at, op, values in tests)
    text = "sent" + (f" when {when}" if tests else "") + (f" in {' '.join(modes)}" if modes else "")
    return text, (tests, modes)


def random_convert(rng, _field):
    if rng.random() < 0.5:
        words = [f"{rng.randint(-9, 9)}e{-rng.randint(0, n)}" for n in range(rng.randint(1, 5))]
        polynomial = lambda raw: sum(Fraction(word) * raw**n for n, word in enumerate(words))
        return f"convert polynomial {' '.join(words)}", Conversion(polynomial, [])

    raws = [rng.randint(-18, 33) for _ in range(rng.randint(2, 5))]
    if rng.random() < 0.9:
        raws.sort()
    points = [(raw, f"{rng.randint(-40, 40) / 4}") for raw in raws]
    ends = rng.choice(["", "clamp", "extend"])

    def table(raw):
        if raws != sorted(set(raws)) or (not ends and not raws[0] <= raw <= raws[-1]):
            return None
        if ends == "clamp":
            raw = max(raws[0], min(raw, raws[-1]))
        segments = list(zip(points, points[1:]))
        (x0, y0), (x1, y1) = next((s for s in segments if raw <= s[1][0]), segments[-1])
        return Fraction(y0) + (Fraction(y1) - Fraction(y0)) * (raw - x0) / (x1 - x0)

    words = [f"{raw}:{value}" for raw, value in points] + ends.split()
    return f"convert table {' '.join(words)}", Conversion(table, raws)


def random_fleet(rng):
    text = [f"satellites {' '.join(SATELLITES)}", f"modes {' '.join(MODES)}", "packet p"]
    lines = []

    def add_block(field, satellites, chance):
        def add(setting, modes, words, value):
            text.append(words)
            lines.append(Line(f"fleet:{len(text)}", words, field, setting, satellites, modes, value))

        unit = f"u{rng.randint(0, 1)}"
        add("unit", None, f"unit {unit}", unit)
        for setting, make in [("bits", random_bits), ("sent", random_sent), ("convert", random_convert)]:
            if rng.random() < chance or (setting == "bits" and not satellites):
                add(setting, None, *make(rng, field))
        for side, modes in itertools.product(SIDES, [None, some_of(rng, MODES)]):
            if rng.random() < chance:
                limit = "none" if rng.random() < 0.1 else str(rng.randint(-16, 24) / 2)
                words = f"warn {side} {limit}" + (f" in {' '.join(modes)}" if modes else "")
                add(side, modes, words, None if limit == "none" else Fraction(limit))

    for field in range(FIELDS):
        text.append(f"field f{field}")
        add_block(field, None, 0.6)
        order, cut = rng.sample(SATELLITES, 3), rng.randint(1, 2)
        for satellites in [order[:cut], order[cut:]][: rng.randint(0, 2)]:
            text.append(f"override p.f{field} for {' '.join(satellites)}")
            add_block(field, satellites, 0.3)
    return "\n".join(text), lines
