fn parse_line(text: Str) -> Statement {
  var hex = HighestHex()
  parse(text.words().list(), edit hex)
}

test "a condition has tests, and then modes" {
  :clause(:sent([page, side], modes)) =
    parse_line("sent when page = 7 0x10 0..2 and in != -1 in a b") else panic("not a condition")
  expect page.field == "page" and page.allowed.text() == "0..2, 7, 16"
  expect side.field == "in"
  expect side.allowed.text() == "-9223372036854775808..-2, 0..18446744073709551615"
  expect modes == ["a", "b"]
}

test "the sign of a raw value goes before its 0x" {
  expect parse_raw("-0x1F") == -31
  expect parse_raw(each("0x-5", "0x+5", "-0x-5")) fails Invalid { .. }
}

test "a field may have one bit, or 64" {
  expect parse_line("bits 5 unsigned") is :clause(:bits(Layout { first: 5, last: 5, .. }))
  expect parse_line("bits 1..64 signed")
    is :clause(:bits(Layout { first: 1, last: 64, encoding: :signed }))
}

test "a limit can be turned off" {
  expect parse_line("warn above none in safe") is :clause(:limit(:warning(:above), none, ["safe"]))
  expect parse_line("critical below none") is :clause(:limit(:critical(:below), none, []))
}

test "a table that's out of order is a faulty conversion, and not a mistake in the file" {
  expect parse_line("convert table 5:0 1:1")
    is :clause(:convert(Calibration { conversion: :out_of_order(_), .. }))
}

test "any convert line may end with accepted" {
  form = each(
    "none",
    "polynomial 0",
    "table 0:1 5:2",
    "table 0:1 5:2 clamp",
    "table 0:1 5:2 extend",
    "table 5:0 1:1",
  )
  (:clause(:convert(plain)), :clause(:convert(marked))) = (
    parse_line("convert {form}"),
    parse_line("convert {form} accepted"),
  ) else panic("not a conversion")
  expect marked.is_accepted and not plain.is_accepted
  expect marked.conversion == plain.conversion
}

test "accepted is still a unit or a name like any other" {
  expect parse_line("unit accepted") is :clause(:unit("accepted"))
  expect parse_line("sent in accepted") is :clause(:sent([], ["accepted"]))
}

fn complaint(text: Str) -> Text? {
  _ = parse_line(text) catch invalid { return invalid.message }
  none
}

test complaint {
  "alarm above 3"                     => "a line can't begin with 'alarm'"
  "satellites"                        => "expected satellites NAME..."
  "satellites a, b"                   => "expected a name made of letters, digits, - and _, not 'a,'"
  "modes a b a"                       => "'a' is listed twice"
  "override volts for a"              => "expected PACKET.FIELD, not 'volts'"
  "override p.volts for"              => "expected override PACKET.FIELD for SATELLITE..."
  "bits 0..7"                         => "expected bits FIRST..LAST unsigned|signed"
  "bits 0..7 float"                   => "expected unsigned or signed, not 'float'"
  "bits -1..7 signed"                 => "expected bits such as 8..19, not '-1..7'"
  "bits 7..0 signed"                  => "expected a range from low to high, not '7..0'"
  "bits 0..64 signed"                 => "a field can't be wider than 64 bits"
  "sent when p = 3..1"                => "expected a range from low to high, not '3..1'"
  "sent when p = 1 or q = 2"          => "expected a raw value such as 12, -3 or 0x1F, not 'or'"
  "sent when p = 0x10000000000000000" => "0x10000000000000000 doesn't fit in any field"
  "convert polynomial 1 x"            => "expected a number such as -40, 0.25 or 1.5e-6, not 'x'"
  "convert table 0:1 clamp"           => "a table needs at least two points"
  "convert table 0:1 5"               => "expected a point such as 512:-10.5, not '5'"
  "warn over 3"                       => "expected below or above, not 'over'"
  "warn above 3 V"                    => "expected warn below|above NUMBER|none [in MODE...]"
  "critical over 3"                   => "expected below or above, not 'over'"
  "critical above"                    => "expected critical below|above NUMBER|none [in MODE...]"
  "critical above 3 in"               => "expected critical below|above NUMBER|none [in MODE...]"
}

test "accepted comes once in a convert line, and last" {
  rest = each(
    "accepted none",
    "none accepted accepted",
    "polynomial 1 accepted 2",
    "polynomial accepted 1 accepted",
    "table 0:1 5:2 accepted clamp",
  )
  expect complaint("convert {rest}") == "'accepted' can only come once, at the end of the line"
}

test "accepted makes no line complete, and other lines don't take it" {
  start = each("convert", "convert polynomial", "convert table", "convert table 0:1 clamp")
  expect parse_line("{start} accepted") fails Invalid { .. }
  expect complaint("{start} accepted") == complaint(start)

  other = each("bits 0..7 signed", "sent never", "unit V", "warn above 3", "critical below none")
  expect parse_line("{other} accepted") fails Invalid { .. }
}

test "a condition that stops short is refused" {
  text = each(
    "sent",
    "sent in",
    "sent when",
    "sent when p =",
    "sent when p=1",
    "sent when p = 1 and",
    "sent when p = 1 in",
  )
  expect complaint(text) is some(message) and message.starts_with("expected sent always|never")
}

test "a polynomial's degree may be 500, and no more" {
  expect complaint("convert polynomial{" 1".repeat(501)}") is none
  expect parse_line("convert polynomial{" 1".repeat(501)} accepted") is :clause(:convert(_))
  expect complaint("convert polynomial{" 1".repeat(502)}")
    == "a polynomial's degree can't be above 500"
}
