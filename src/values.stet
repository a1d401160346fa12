// Checks a field's conversion and its limits, and explains what's wrong with them.
import ./alarms { Mapping }
import ./curve { Side }
import ./fleet { Field }
import ./report { Fault, Problem, Reason, Report }
import ./resolved { Resolved }
import ./setting { Mode, Satellite, Source }

// Some satellites that all send a field in the same modes.
pub data Senders { satellites: List<Satellite>, modes: List<Mode> }

// Each group is judged by its first satellite, so it has to be split by every setting that's read.
pub fn check(field: Field, packet: Size, position: Size, senders: Senders, edit report: Report) {
  var groups: List<List<Satellite>> = [senders.satellites]
  field.layout.split(edit groups)
  field.conversion.split(edit groups)
  field.unit.split(edit groups)
  for group in groups {
    if conversion_reason(Resolved { field, satellite: group[0] }) is some(reason) {
      report.add(Fault { packet, field: position, problem: :faulty_conversion }, reason, group)
    }
  }

  for mode in senders.modes {
    for side in Side.all { field.limit(side).split(edit groups, mode) }
  }

  for group in groups {
    for (problem, reason), modes in limit_faults(
      Resolved { field, satellite: group[0] },
      senders.modes,
    ) {
      report.add(Fault { packet, field: position, problem }, reason, group, modes)
    }
  }
}

fn conversion_reason(field: Resolved) -> Reason? {
  explanation = match try field.conversion().fault(field.raws()) {
    :out_of_order(points) => "Raw {points.later} follows raw {points.earlier} in the table, whose raw values must increase. The limits weren't checked."
    :undefined(raws) => "The table has no value for raw {raws}. The limits weren't checked."
    :flat(value) => "Every raw value in {field.raws()} converts to {field.with_unit(value)}."
    :peak(point) => "It rises to {field.with_unit(point.value)} at raw {point.raw}, and then falls."
    :trough(point) =>
      "It falls to {field.with_unit(point.value)} at raw {point.raw}, and then rises."
  }

  Reason { explanation, sources: field.value_sources() }
}

// Returns each fault of the field's limits, with the modes that have it.
fn limit_faults(field: Resolved, modes: [Mode]) -> Map<(Problem, Reason), List<Mode>> {
  var found = Map<(Problem, Reason), List<Mode>>()
  for alike in field.group_modes(modes) {
    mode = alike[0]
    verdict = field.judge(mode) else break  // That's reported as a faulty conversion.
    for side in verdict.unreachable {
      found.get_or_insert((:unreachable(side), unreachable_reason(field, mode, side)), [])
        .extend(alike)
    }

    if not verdict.has_normal_range {
      found.get_or_insert((:no_normal_range, never_normal_reason(field, mode, verdict.mapping)), [])
        .extend(alike)
    }
  }

  found
}

fn cited_limit(field: Resolved, mode: Mode, side: Side) -> (Text, Source) {
  (some(limit), some(source)) = (field.limit(side, mode), field.limit_source(side, mode))
    else panic("only an alarm that has a limit is reported")
  (field.with_unit(limit), source)
}

fn unreachable_reason(field: Resolved, mode: Mode, side: Side) -> Reason {
  curve = field.conversion().curve_over(field.raws()) else panic("its limits were judged")
  nearest = curve.extreme(field.raws(), side)
  (limit, source) = cited_limit(field, mode, side)
  extreme = if side is :above { "highest" } else { "lowest" }
  Reason {
    explanation: "The limit is {limit}, but the {extreme} value is {field.with_unit(nearest.value)}, at raw {nearest.raw}.",
    sources: field.value_sources() + [source],
  }
}

// A limit that nothing sets off plays no part, so it isn't cited.
fn never_normal_reason(field: Resolved, mode: Mode, mapping: Mapping) -> Reason {
  var parts = List<Text>(), sources = field.value_sources()
  for side in Side.all {
    raws = mapping.warning(side)
    if raws.is_empty() { continue }

    (limit, source) = cited_limit(field, mode, side)
    parts.push("{raws} is {side.name} {limit}")
    sources.push(source)
  }

  Reason { explanation: "Raw {parts.join(", and raw ")}.", sources }
}
