"""A plain checker, for reference.py to compare the program with.

It follows README.md. It takes each satellite and mode by itself, and tries every raw value and
every packet.
"""
import itertools

from fleets import FIELDS, MODES, SELECTORS, SIDES


def applying(lines, satellite, field, setting, mode=None):
    found = [
        line
        for line in lines
        if (line.field, line.setting) == (field, setting)
        and (not line.satellites or satellite in line.satellites)
        and (not line.modes or mode in line.modes)
    ]
    return max(found, key=lambda line: (bool(line.satellites), bool(line.modes)), default=None)


def raws_of(bits):
    first, last, encoding = bits.value
    count = 2 ** (last - first + 1)
    return range(count) if encoding == "unsigned" else range(-count // 2, count // 2)


def expected_findings(lines, satellite):
    """Yields (headline, mode, cited lines) for each fault of one satellite."""
    bits, sent, convert = (
        [applying(lines, satellite, field, setting) for field in range(FIELDS)]
        for setting in ["bits", "sent", "convert"]
    )
    rules = [line.value if line else ([], MODES) for line in sent]

    def is_sent(field, mode, values):
        return rules[field] is not None and mode in rules[field][1] and all(
            is_sent(at, mode, values) and (values[at] in listed) == (op == "=")
            for at, op, listed in rules[field][0]
        )

    def placing(field):
        tests = rules[field][0] if rules[field] else []
        return [bits[field], sent[field]] + [line for test in tests for line in placing(test[0])]

    packets = list(itertools.product(MODES, itertools.product(*map(raws_of, bits[:SELECTORS]))))
    sent_in = [{p for p in packets if is_sent(field, *p)} for field in range(FIELDS)]
    used = [set(range(line.value[0], line.value[1] + 1)) for line in bits]
    for x, y in itertools.combinations(range(FIELDS), 2):
        if used[x] & used[y] and sent_in[x] & sent_in[y]:
            yield f"shared bits: p.f{x} overlaps p.f{y}", None, placing(x) + placing(y)

    for field in range(FIELDS):
        name = f"p.f{field}"
        if not sent_in[field]:
            if rules[field] is not None:
                yield f"impossible condition: {name} is never sent", None, placing(field)
            continue

        cited = [bits[field], convert[field]]
        values = [convert[field].value(raw) if convert[field] else raw for raw in raws_of(bits[field])]
        if None in values or (values == sorted(values)) == (values == sorted(values, reverse=True)):
            yield f"faulty conversion: {name}", None, cited
        if None in values:
            continue

        for mode in {mode for mode, _ in sent_in[field]}:
            normal, firing = set(values), []
            for side in SIDES:
                limit = applying(lines, satellite, field, side, mode)
                if not limit or limit.value is None:
                    continue
                beyond = {v for v in values if (v < limit.value if side == "below" else v > limit.value)}
                normal -= beyond
                if beyond:
                    firing.append(limit)
                else:
                    yield f"unreachable alarm: {name} can never go {side} its limit", mode, cited + [limit]
            if not normal:
                yield f"no normal range: {name} always warns", mode, cited + firing
