"""A plain checker, for reference.py to compare the program with.

It follows README.md. It takes each satellite and mode by itself, and tries every packet, and
every raw value of a narrow field. In a wide field it tries those at which something can change.
"""
import collections
import functools
import itertools
import re
from fractions import Fraction

from fleets import ALARMS, MODES, NO_CONVERSION, SATELLITES, SELECTORS, SIDES, raws_of

# Part of a text, which may be any raw value from a set, since several can tie.
AnyOf = frozenset


def matches(parts, text):
    """Whether a text is made of these parts. Each is a string, a Fraction or an AnyOf."""
    pattern = "".join(
        re.escape(part) if isinstance(part, str) else r"((?:about )?-?\d+(?:\.\d*[1-9])?)"
        for part in parts
    )
    found = re.fullmatch(pattern, text)
    numbers = [part for part in parts if not isinstance(part, str)]
    return bool(found) and all(map(shows, found.groups(), numbers))


def shows(word, number):
    if isinstance(number, AnyOf):
        return word in map(str, number)
    if not word.startswith("about "):
        return Fraction(word) == number
    # A rounded value has at least ten significant digits.
    return 0 < abs(Fraction(word[6:]) - number) <= abs(number) / (2 * 10**9)


def name_span(first, last):
    return f"{first}" if first == last else f"{first}..{last}"


def name_modes(modes):
    return "every mode" if list(modes) == MODES else ", ".join(modes)


def qualifier(level):
    return "critical " if level == "critical" else ""


def count(number, noun):
    return f"{number} {noun}" + ("" if number == 1 else "s")


def cite(line):
    words = line.words.split()
    quote = " ".join(words[:12] + ["..."] * (len(words) > 12))
    return f"{line.place}: {'override' if line.satellites else 'definition'}: {quote}"


class Field:
    """A field as it is on one satellite."""

    def __init__(self, fleet, satellite, packet, position):
        self.position, self.name = position, fleet.packets[packet][position]
        self.title = f"{packet}.{self.name}"
        self.lines = [
            line
            for line in fleet.lines
            if line.field == (packet, position) and (not line.satellites or satellite in line.satellites)
        ]
        self.applying = functools.cache(self.applying)
        self.bits, self.sent, self.convert, self.unit = map(
            self.applying, ["bits", "sent", "convert", "unit"]
        )
        self.is_switched_off = bool(self.sent) and self.sent.value is None
        self.tests, self.listed_modes = (self.sent and self.sent.value) or ([], None)

        first, last, _ = self.bits.value
        self.used = set(range(first, last + 1))
        self.raws = raws_of(self.bits.value)
        self.span = name_span(self.raws[0], self.raws[-1])
        self.conversion = self.convert.value if self.convert else NO_CONVERSION
        self.values = {raw: self.conversion.at(raw) for raw in self.raws_to_try()}
        self.is_defined = None not in self.values.values()

    def applying(self, setting, mode=None):
        found = [
            line
            for line in self.lines
            if line.setting == setting and (not line.modes or mode in line.modes)
        ]
        return max(found, key=lambda line: (bool(line.satellites), bool(line.modes)), default=None)

    def raws_to_try(self):
        if len(self.used) <= 5:
            return self.raws

        @functools.cache
        def warnings(raw):
            value = self.conversion.at(raw)
            return value is not None and [self.triggers(a, m, value) for a in ALARMS for m in MODES]

        def crossings(low, high):
            if high - low == 1 or warnings(low) == warnings(high):
                return []
            middle = (low + high) // 2
            return crossings(low, middle) + [middle] + crossings(middle, high)

        near = {knot + step for knot in self.conversion.knots for step in [-1, 0, 1]}
        fixed = sorted(raw for raw in near | {self.raws[0], self.raws[-1]} if raw in self.raws)
        return sorted(fixed + [raw for ends in zip(fixed, fixed[1:]) for raw in crossings(*ends)])

    def with_unit(self, value):
        return [value] + ([f" {self.unit.value}"] if self.unit else [])

    def triggers(self, alarm, mode, value):
        limit = self.applying(alarm, mode)
        if not limit or limit.value is None:
            return False
        return value < limit.value if alarm[1] == "below" else value > limit.value

    def spans(self, test):
        """The raw values whose results pass a test, as the first and last of each span."""
        runs = itertools.groupby(self.values, lambda raw: test(self.values[raw]))
        return [(span[0], span[-1]) for span in (list(run) for passes, run in runs if passes)]

    def name_raws(self, test):
        """It's empty if there are none."""
        return ", ".join(name_span(*span) for span in self.spans(test))

    def firing_raws(self, alarm, mode):
        return self.name_raws(lambda value: self.triggers(alarm, mode, value))

    def firing_count(self, alarm, mode):
        spans = self.spans(lambda value: self.triggers(alarm, mode, value))
        return sum(last - first + 1 for first, last in spans)

    def normal_raws(self, mode):
        return self.name_raws(lambda value: not any(self.triggers(a, mode, value) for a in ALARMS))


class Packet:
    """A packet as one satellite sends it."""

    def __init__(self, fleet, satellite, name):
        self.fields = [Field(fleet, satellite, name, at) for at in range(len(fleet.packets[name]))]
        selectors = itertools.product(*(field.raws for field in self.fields[:SELECTORS]))
        situations = list(itertools.product(MODES, selectors))
        self.sent_in = {
            field: {situation for situation in situations if self.is_sent(field, *situation)}
            for field in self.fields
        }

    def is_sent(self, field, mode, raws):
        return (
            not field.is_switched_off
            and mode in (field.listed_modes or MODES)
            and all(
                self.is_sent(self.fields[at], mode, raws) and (raws[at] in listed) == (op == "=")
                for at, op, listed in field.tests
            )
        )

    def modes_of(self, field):
        return [mode for mode in MODES if any(sent == mode for sent, _ in self.sent_in[field])]

    def tested_by(self, fields):
        """The fields that these test, and those that they test in turn, in the packet's order."""
        direct = {self.fields[test[0]] for field in fields for test in field.tests}
        tested = direct | set(direct and self.tested_by(direct))
        return [field for field in self.fields if field in tested]

    def placing(self, fields):
        tested = [field for field in self.tested_by(fields) if field not in fields]
        return [line for field in fields + tested for line in [field.bits, field.sent]]


def explain_overlap(packet, pair, together):
    shared = pair[0].used & pair[1].used
    text = f"Both use {'bit' if len(shared) == 1 else 'bits'} {name_span(min(shared), max(shared))}"

    # The example is the first situation in which both are sent.
    mode, raws = min(together, key=lambda situation: (MODES.index(situation[0]), situation[1]))
    tested = packet.tested_by(pair)
    example = " and ".join(sorted(f"{field.name} = {raws[field.position]}" for field in tested))
    example = example and f" when {example}"
    if any(field.listed_modes for field in pair + tested):
        example += f" in {mode}"
    return [f"{text}, and are {f'sent together, for example{example}' if example else 'always sent'}."]


def explain_impossible(packet, field):
    tested = packet.tested_by([field])
    for other in tested:
        if other.is_switched_off:
            return [f"It depends on {other.name}, which is never sent."]
    for other in tested:
        asked = [test for asker in [field] + tested for test in asker.tests if test[0] == other.position]
        if not any(all((raw in listed) == (op == "=") for _, op, listed in asked) for raw in other.raws):
            return [f"No value of {other.name}, which holds {other.span}, meets all that's asked of it."]
    return ["There's no mode in which it and the fields that it tests are all sent."]


def explain_conversion(field, consequence="The limits weren't checked."):
    """Returns None if the conversion is sound."""
    for earlier, later in zip(field.conversion.knots, field.conversion.knots[1:]):
        if earlier >= later:
            fault = f"Raw {later} follows raw {earlier} in the table, whose raw values must increase."
            return [f"{fault} {consequence}"]
    if not field.is_defined:
        undefined = field.name_raws(lambda value: value is None)
        return [f"The table has no value for raw {undefined}. {consequence}"]

    levels = [(value, AnyOf(run)) for value, run in itertools.groupby(field.values, field.values.get)]
    if len(levels) == 1:
        return [f"Every raw value in {field.span} converts to ", *field.with_unit(levels[0][0]), "."]
    for (before, _), (value, raws), (after, _) in zip(levels, levels[1:], levels[2:]):
        if (before < value) != (value < after):
            first, then = ("rises", "falls") if before < value else ("falls", "rises")
            return [f"It {first} to ", *field.with_unit(value), " at raw ", raws, f", and then {then}."]
    return None


def may_hide_fault(field, mode):
    """Whether some values are undefined, and the rest don't show that the mode's limits work."""
    limited = [a for a in ALARMS if (limit := field.applying(a, mode)) and limit.value is not None]
    if field.is_defined or not limited:
        return False

    known = [value for value in field.values.values() if value is not None]
    seen = [{alarm for alarm in limited if field.triggers(alarm, mode, value)} for value in known]
    return set() not in seen or not all(
        any((level, side) in fired and (level == "critical" or ("critical", side) not in fired) for fired in seen)
        for level, side in limited
    )


def limit_findings(field, mode):
    cited = [field.bits, field.convert]
    for rank, (level, side) in enumerate(ALARMS):
        limit = field.applying((level, side), mode)
        if not limit or limit.value is None or field.firing_raws((level, side), mode):
            continue

        word, extreme = ("lowest", min) if side == "below" else ("highest", max)
        nearest = extreme(field.values.values())
        explanation = [
            *["The limit is ", *field.with_unit(limit.value), f", but the {word} value is "],
            *[*field.with_unit(nearest), ", at raw "],
            *[AnyOf(raw for raw, value in field.values.items() if value == nearest), "."],
        ]
        headline = f"unreachable alarm: {field.title} can never go {side} its {qualifier(level)}limit"
        yield (4, rank), headline, mode, explanation, cited + [limit]

    if not field.normal_raws(mode):
        headline = f"no normal range: {field.title} always warns"
        firing, warnings = [], []
        for side in SIDES:
            # Of two that tie, max gives the first.
            alarm = max([("warn", side), ("critical", side)], key=lambda a: field.firing_count(a, mode))
            if raws := field.firing_raws(alarm, mode):
                firing.append(field.applying(alarm, mode))
                warnings += [", and raw ", f"{raws} is {side} ", *field.with_unit(firing[-1].value)]
        yield (3, 0), headline, mode, ["Raw ", *warnings[1:], "."], cited + firing


def masked_findings(field, mode):
    for rank, side in enumerate(SIDES):
        alarms = [("warn", side), ("critical", side)]
        yellow = [value for value in field.values.values() if field.triggers(alarms[0], mode, value)]
        if yellow and all(field.triggers(alarms[1], mode, value) for value in yellow):
            warning, critical = (field.applying(alarm, mode) for alarm in alarms)
            explanation = [
                *[f"Raw {field.firing_raws(alarms[0], mode)} is {side} ", *field.with_unit(warning.value)],
                *[f", and also {side} the critical limit of ", *field.with_unit(critical.value), "."],
            ]
            headline = f"masked warning: {field.title} is critical whenever it's {side} its limit"
            yield (6, rank), headline, mode, explanation, [field.bits, field.convert, warning, critical]


def idle_findings(packet, field):
    sent_in = packet.modes_of(field)
    for mode, (rank, (level, side)) in itertools.product(MODES, enumerate(ALARMS)):
        limit = field.applying((level, side), mode)
        if limit and limit.modes and limit.value is not None and sent_in and mode not in sent_in:
            kind = "a lower" if side == "below" else "an upper"
            headline = f"idle alarm: {field.title} has {kind} {qualifier(level)}limit but isn't sent"
            explanation = [f"It's sent only in {', '.join(sent_in)}."]
            yield (5, rank), headline, mode, explanation, packet.placing([field]) + [limit]


def findings(packet, field):
    """Yields (rank in the report, headline, mode, explanation, cited lines) for each fault."""
    for other in packet.fields[field.position + 1 :]:
        pair, together = [field, other], packet.sent_in[field] & packet.sent_in[other]
        if field.used & other.used and together:
            headline = f"shared bits: {field.title} overlaps {other.title}"
            explanation = explain_overlap(packet, pair, together)
            yield (0, other.position), headline, None, explanation, packet.placing(pair)

    if not packet.sent_in[field]:
        if not field.is_switched_off:
            headline = f"impossible condition: {field.title} is never sent"
            yield (1, 0), headline, None, explain_impossible(packet, field), packet.placing([field])
        return

    headline, cited = f"faulty conversion: {field.title}", [field.bits, field.convert]
    if field.conversion.is_accepted:
        for mode in filter(lambda mode: may_hide_fault(field, mode), packet.modes_of(field)):
            explanation = explain_conversion(field, "It's accepted, but may hide a fault in these limits.")
            limits = [limit for a in ALARMS if (limit := field.applying(a, mode)) and limit.value is not None]
            yield (2, 0), headline, mode, explanation, cited + limits
    elif explanation := explain_conversion(field):
        yield (2, 0), headline, None, explanation, cited
    if field.is_defined:
        for mode in packet.modes_of(field):
            yield from limit_findings(field, mode)
            yield from masked_findings(field, mode)
    yield from idle_findings(packet, field)


def fields_on(fleet, satellite):
    packets = [Packet(fleet, satellite, name) for name in fleet.packets]
    return [(packet, field) for packet in packets for field in packet.fields]


def unit_mistakes(field, satellite):
    """Yields a line that's a mistake, a complaint about it, and the line as it could be mended."""
    own = next((line for line in field.lines if line.setting == "unit" and not line.satellites), None)
    if not own or own.value == field.unit.value:
        return
    for alarm, mode in itertools.product(ALARMS, MODES):
        limit = field.applying(alarm, mode)
        if limit and not limit.satellites and limit.value is not None:
            change = f"this changes the unit from {own.value} to {field.unit.value}"
            complaint = f"{change}, but the limit at {limit.place} still applies to {satellite}"
            yield field.unit, complaint, field.unit._replace(words=own.words, value=own.value)


def hex_mistakes(packet, field, satellite):
    """Yields the same. Each part of a line is searched for the raw values of one field."""
    parts = [(field.convert, field.convert.words, field)] if field.convert else []
    for number, (at, _, _) in enumerate(field.tests):
        parts.append((field.sent, field.sent.words.split(" and ")[number], packet.fields[at]))

    for line, words, owner in parts:
        for word in re.findall(r"-?0x\w+", words):
            if owner.bits.value[2] == "signed" and int(word, 16) > owner.raws[-1]:
                highest = f"{owner.raws[-1]}, the highest value of '{owner.name}'"
                complaint = f"{word} is above {highest}, which {owner.bits.place} makes signed on {satellite}"
                decimal = re.sub(r"0x\w+", lambda found: str(int(found[0], 16)), line.words)
                yield line, complaint, line._replace(words=decimal)


def mistakes(fleet):
    """For each line that's a mistake, in order, all the true complaints and the line once mended."""
    complaints, mended = collections.defaultdict(set), {}
    for satellite in SATELLITES:
        for packet, field in fields_on(fleet, satellite):
            found = [*unit_mistakes(field, satellite), *hex_mistakes(packet, field, satellite)]
            for line, complaint, right in found:
                complaints[line.place].add(f"alarms: {line.place}: {complaint}")
                mended[line.place] = right
    return [(complaints[line.place], mended[line.place]) for line in fleet.lines if line.place in mended]


def report(fleet):
    """Returns the parts of each line that `check` should print."""
    # For each fault, the modes in which a satellite has it for a reason.
    faults = collections.defaultdict(lambda: collections.defaultdict(list))
    for satellite in SATELLITES:
        for order, (packet, field) in enumerate(fields_on(fleet, satellite)):
            for rank, headline, mode, explanation, cited in findings(packet, field):
                reason = (tuple(explanation), tuple(cite(line) for line in cited if line))
                faults[order, rank, headline][satellite, reason] += [mode] if mode else []

    text, everyone, whole = [], set(), count(len(SATELLITES), "satellite")
    for (*_, headline), modes_for in sorted(faults.items()):
        cases = collections.defaultdict(list)
        for (satellite, reason), modes in modes_for.items():
            cases[tuple(modes), reason].append(satellite)
        affected = {satellite for satellite, _ in modes_for}
        everyone |= affected

        text.append([f"{headline} ({len(affected)} of {whole})"])
        for (modes, (explanation, citations)), satellites in cases.items():
            who = "every satellite" if satellites == SATELLITES else ", ".join(satellites)
            text.append([f"  {who} in {name_modes(modes)}:" if modes else f"  {who}:"])
            text += [["    ", *explanation]] + [[f"    {citation}"] for citation in citations]
        text.append([])

    outcome = f"{count(len(faults), 'fault')} on {len(everyone)} of {whole}" if faults else "no faults"
    fields = sum(map(len, fleet.packets.values()))
    return text + [[f"Checked {count(fields, 'field')}: {outcome}."]]


def list_limits(field, mode):
    def name(raws):
        return f"raw {raws}" if raws else "no raw value"

    if not field.is_defined:
        yield ["    unknown, because the conversion is faulty"]
        return
    yield [f"    normal: {name(field.normal_raws(mode))}"]
    for level, side in ALARMS:
        limit, row = field.applying((level, side), mode), f"    {qualifier(level)}{side}"
        if limit and limit.value is None:
            yield [f"{row}: turned off ({cite(limit)})"]
        elif limit:
            raws = name(field.firing_raws((level, side), mode))
            yield [f"{row} ", *field.with_unit(limit.value), f": {raws} ({cite(limit)})"]


def listing(fleet, satellite):
    """Returns the parts of each line that `show` should print."""
    text = []
    for packet, field in fields_on(fleet, satellite):
        text += [[], [f"{field.title} (raw {field.span})"]]
        text += [[f"  {cite(line)}"] for line in [field.bits, field.sent, field.convert, field.unit] if line]

        sent_in, alike = packet.modes_of(field), collections.defaultdict(list)
        for mode in sent_in:
            limits = [field.applying(alarm, mode) for alarm in ALARMS]
            alike[tuple(limit and limit.place for limit in limits)].append(mode)
        for modes in alike.values():
            text += [[f"  in {name_modes(modes)}:"], *list_limits(field, modes[0])]
        if silent_in := [mode for mode in MODES if mode not in sent_in]:
            text += [[f"  in {name_modes(silent_in)}:"], ["    not sent"]]
    return text[1:]
