import ./helpers { fleet_of }

fn three_satellites() -> Fleet {
  text =
    "satellites a b c\nmodes day night\npacket p\nfield x\nbits 0 signed\nfield y\nbits 1 signed"
  fleet_of([text])
}

test "a clean report says how much was checked" {
  expect Report.new().render(three_satellites()) == "Checked 2 fields: no faults.\n"
}

test "satellites are grouped by fault, and then by reason, whatever order they're found in" {
  (a, b, c) = (Satellite(0), Satellite(1), Satellite(2))
  (day, night) = (Mode(0), Mode(1))
  high = Fault { packet_at: 0, field_at: 1, kind: :unreachable(:warning(:above)) }
  shared = Reason { explanation: "One reason.", sources: [Source(1)] }

  var report = Report.new()
  report.add(high, Reason { explanation: "Another.", sources: [] }, [b], [night])
  report.add(high, shared, [c], [night, day])
  report.add(high, shared, [a], [day, night])
  report.add(Fault { packet_at: 0, field_at: 0, kind: :faulty_conversion }, shared, [a, b, c])
  expect report.render(three_satellites()) == """
    faulty conversion: p.x (3 of 3 satellites)
      every satellite:
        One reason.
        f1:7: definition: bits 1 signed

    unreachable alarm: p.y can never go above its limit (3 of 3 satellites)
      a, c in every mode:
        One reason.
        f1:7: definition: bits 1 signed
      b in night:
        Another.

    Checked 2 fields: 2 faults on 3 of 3 satellites.

    """
}
