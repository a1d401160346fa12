"""Makes random fleets for reference.py: their files, and what each line of those means."""
import collections
import math
from fractions import Fraction

SATELLITES = ["a", "b", "c", "d"]
MODES = ["day", "night", "safe"]
FIELD_NAMES = ["u", "v", "w", "x", "y", "z"]
SELECTORS = 3  # A packet's first fields are narrow, and are the ones that conditions test.
SIDES = ["below", "above"]
ALARMS = [(level, side) for level in ["warn", "critical"] for side in SIDES]

# `files` has each file's text, and `packets` the names of each packet's fields. Both are in order.
Fleet = collections.namedtuple("Fleet", "files packets lines")

# `field` is a packet's name and a position. None stands for all satellites, or all modes.
Line = collections.namedtuple("Line", "place words field setting satellites modes value")

# `at` gives a raw value's result, or None if it has none. `knots` are a table's raw values, or
# the one at which a wide field's polynomial may turn. Between two of them it goes only one way.
Conversion = collections.namedtuple("Conversion", "at knots is_accepted", defaults=[False])
NO_CONVERSION = Conversion(Fraction, [])


def some_of(rng, items):
    return rng.sample(items, rng.randint(1, len(items)))


def some_groups(rng, items):
    """Up to two lists of the items, with none in both."""
    chosen = some_of(rng, items)
    cut = rng.randint(1, len(chosen))
    return [group for group in [chosen[:cut], chosen[cut:]][: rng.randint(0, 2)] if group]


def in_modes(modes):
    return f" in {' '.join(modes)}" if modes else ""


def write_raw(rng, raw):
    return f"{'-' * (raw < 0)}0x{abs(raw):X}" if rng.random() < 0.2 else f"{raw}"


def write_number(number):
    """Exact for a decimal of up to 99 places."""
    digits, places = round(number * 10**99), 99
    while places and digits % 10 == 0:
        digits, places = digits // 10, places - 1
    return f"{digits}e-{places}"


def raws_of(bits):
    first, last, encoding = bits
    size = 2 ** (last - first + 1)
    return range(size) if encoding == "unsigned" else range(-size // 2, size // 2)


def wide_raw(rng):
    edge = rng.choice([-1, 1, 1]) * 2 ** rng.choice([0, 15, 16, 31, 32, 53, 63, 64])
    raw = rng.choice([edge + rng.randint(-2, 1), rng.randint(min(edge, 0), max(edge, 0))])
    return max(-(2**63), min(raw, 2**64 - 1))


def random_bits(rng, position, is_wide):
    first = rng.randint(0, 14)
    if is_wide:
        last = first + rng.choice([16, 32, 63, 64, rng.randint(6, 64)]) - 1
    else:
        last = first + rng.randint(0, 1 if position < SELECTORS else 4)
    encoding = rng.choice(["unsigned", "unsigned", "signed"])
    span = f"{first}" if first == last and rng.random() < 0.5 else f"{first}..{last}"
    return f"bits {span} {encoding}", (first, last, encoding)


def random_sent(rng, names, position):
    tests, phrases = [], []
    for _ in range(rng.randint(0, 2) if position else 0):
        at, op = rng.randrange(min(position, SELECTORS)), rng.choice(["=", "!="])
        single, first = rng.randint(-2, 4), rng.randint(-2, 3)
        last = first + rng.randint(0, 1)
        tests.append((at, op, {single, first, last}))
        span = f"{write_raw(rng, first)}..{write_raw(rng, last)}"
        phrases.append(f"{names[at]} {op} {write_raw(rng, single)} {span}")
    modes = some_of(rng, MODES) if rng.random() < 0.4 else None
    if not tests and not modes:
        return rng.choice([("sent always", ([], None)), ("sent never", None)])
    when = f" when {' and '.join(phrases)}" if tests else ""
    return f"sent{when}{in_modes(modes)}", (tests, modes)


def wide_polynomial(rng):
    """offset + gain × (raw - turn)^degree, multiplied out. It can only turn in one known place."""
    offset, turn, degree = rng.randint(-9, 9), wide_raw(rng), rng.randint(1, 4)
    gain = Fraction(rng.randint(-9, 9), 10 ** rng.randint(0, 40))
    terms = [gain * math.comb(degree, n) * (-turn) ** (degree - n) for n in range(degree + 1)]
    terms[0] += offset
    conversion = Conversion(lambda raw: offset + gain * (raw - turn) ** degree, [turn])
    return f"convert polynomial {' '.join(map(write_number, terms))}", conversion


def random_convert(rng, is_wide):
    if rng.random() < 0.1:
        return "convert none", NO_CONVERSION
    if rng.random() < 0.5:
        if is_wide:
            return wide_polynomial(rng)
        words = [f"{rng.randint(-9, 9)}e{-rng.randint(0, n)}" for n in range(rng.randint(1, 5))]
        polynomial = lambda raw: sum(Fraction(word) * raw**n for n, word in enumerate(words))
        return f"convert polynomial {' '.join(words)}", Conversion(polynomial, [])

    size = rng.choice([2, 2, 3, 4, 5, 11])
    raws = [wide_raw(rng) if is_wide else rng.randint(-18, 33) for _ in range(size)]
    if rng.random() < 0.9:
        raws = sorted(set(raws) if len(raws) > 5 else raws)
    points = [(raw, f"{rng.randint(-40, 40) / 4}") for raw in raws]
    ends = rng.choice(["", "clamp", "extend"])

    def table(raw):
        if raws != sorted(set(raws)) or (not ends and not raws[0] <= raw <= raws[-1]):
            return None
        if ends == "clamp":
            raw = max(raws[0], min(raw, raws[-1]))
        segments = list(zip(points, points[1:]))
        (x0, y0), (x1, y1) = next((s for s in segments if raw <= s[1][0]), segments[-1])
        return Fraction(y0) + (Fraction(y1) - Fraction(y0)) * (raw - x0) / (x1 - x0)

    words = [f"{write_raw(rng, raw)}:{value}" for raw, value in points] + ends.split()
    return f"convert table {' '.join(words)}", Conversion(table, raws)


def random_limit(rng, lines):
    """Half of the limits are on one of the values that the lines give, or just beside it."""
    stated = {line.setting: line.value for line in lines}
    raws = raws_of(stated["bits"])
    raw = rng.choice([raws[0], raws[-1], rng.randint(raws[0], raws[-1])])
    value = stated.get("convert", NO_CONVERSION).at(raw)
    if value is None or rng.random() < 0.5:
        return str(rng.randint(-16, 24) / 2)
    return write_number(value + Fraction(rng.randint(-1, 1), 10**50))


def random_block(rng, packet, names, position, is_wide, satellites=None, definition=()):
    """The lines of a definition or an override, in any order. They have no places yet."""
    chance, block = 0.3 if satellites else 0.6, []
    restates_limits = bool(satellites) and rng.random() < 0.15

    def add(setting, words, value, modes=None):
        block.append(Line(None, words, (packet, position), setting, satellites, modes, value))

    if not satellites or rng.random() < chance:
        add("bits", *random_bits(rng, position, is_wide))
    if rng.random() < chance:
        add("sent", *random_sent(rng, names, position))
    if rng.random() < chance:
        words, conversion = random_convert(rng, is_wide)
        if rng.random() < 0.3:
            words, conversion = f"{words} accepted", conversion._replace(is_accepted=True)
        add("convert", words, conversion)
    for alarm in ALARMS if rng.random() < 0.7 else ALARMS[:2]:
        for modes in [None] + some_groups(rng, MODES):
            if rng.random() < chance or (restates_limits and not modes):
                limit = "none" if rng.random() < 0.1 else random_limit(rng, [*definition, *block])
                value = None if limit == "none" else Fraction(limit)
                add(alarm, f"{' '.join(alarm)} {limit}{in_modes(modes)}", value, modes)
    if not block or restates_limits or rng.random() < chance:
        unit = rng.choice(["V", "mA", "°C"])
        add("unit", f"unit {unit}", unit)

    # Some overrides keep just a line of their own, and repeat the field's for other settings.
    if satellites and rng.random() < 0.2:
        own = rng.choice(block)
        repeated = [line for line in some_of(rng, definition) if line.setting != own.setting]
        block = [own] + [line._replace(satellites=satellites) for line in repeated]
    return rng.sample(block, len(block))


def write_line(rng, words):
    """A line's rows in its file, with the spacing, comments and continuations that are allowed."""
    rows = [rng.choice(["", "  ", "\t"])]
    for word in words.split():
        if rows[-1].strip() and rng.random() < 0.03:
            rows[-1] += rng.choice(["\\", "\\ # continued"])
            rows.append("")
        rows[-1] += word + rng.choice([" ", " ", " \t"])
    rows[-1] += rng.choice(["", "", "# warn above 0"])
    return rows + rng.choice([[], [], [], [""], ["# sent never"]])


def random_fleet(rng, mended=()):
    """A `mended` line replaces the one at its place. With as many words, it changes nothing else."""
    # A section is a list of lines that stay together. Each is a Line, or just its words.
    sections, fields_of = [], {}
    for packet in some_of(rng, ["p", "q", "r"]):
        names = fields_of[packet] = some_of(rng, FIELD_NAMES)
        definitions = [f"packet {packet}"]
        for position, name in enumerate(names):
            field = (packet, names, position, position >= SELECTORS and rng.random() < 0.5)
            definition = random_block(rng, *field)
            definitions += [f"field {name}", *definition]
            for satellites in some_groups(rng, SATELLITES):
                head = f"override {packet}.{name} for {' '.join(satellites)}"
                sections.append([head, *random_block(rng, *field, satellites, definition)])
        sections.append(definitions)
    rng.shuffle(sections)

    for keyword, names in [("satellites", SATELLITES), ("modes", MODES)]:
        cut, at = rng.randint(1, len(names)), 0
        for declared in filter(None, [names[:cut], names[cut:]]):
            at = rng.randint(at, len(sections)) + 1
            sections.insert(at - 1, [f"{keyword} {' '.join(declared)}"])

    files, packets, lines, file = collections.defaultdict(list), {}, [], None
    for section in sections:
        if not file or rng.random() < 0.2:
            file = f"file{len(files) + 1}"
        if section[0].startswith("packet "):
            packet = section[0].split()[1]
            packets[packet] = fields_of[packet]
        for line in section:
            if isinstance(line, Line):
                line = line._replace(place=f"{file}:{len(files[file]) + 1}")
                line = next((other for other in mended if other.place == line.place), line)
                lines.append(line)
            files[file] += write_line(rng, line.words if isinstance(line, Line) else line)

    texts = {file: rng.choice(["\n", "\r\n"]).join(rows) for file, rows in files.items()}
    return Fleet(texts, packets, lines)
