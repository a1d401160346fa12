import ./helpers { fleet_of, mistakes_in, sample_fleet }

const header = "satellites a b\nmodes day night\npacket p\nfield x\nbits 0..7 unsigned\n"

test "an override may come in a file before its field and its satellite" {
  fleet = fleet_of(["override p.x for b\n  bits 0..3   signed # narrower", header])
  field = fleet.packets[0].fields[0]
  expect fleet.cite(field.layout_on(Satellite(0)).source) == "f2:5: definition: bits 0..7 unsigned"
  expect fleet.cite(field.layout_on(Satellite(1)).source) == "f1:2: override: bits 0..3 signed"
}

fn mistakes_after_header(text: Str) -> List<Text> { mistakes_in([header + text]) }

test mistakes_after_header {
  "warn above 1\nwarn above 2 in day\nwarn below 0" => []
  "packet q\nfield x\nbits 0 signed"                => []
  "satellites b"                                    => ["f1:6: satellite 'b' is already declared at f1:1"]
  "packet p"                                        => ["f1:6: packet 'p' is already declared at f1:3"]
  "field x\nbits 8 signed"                          => ["f1:6: field 'x' is already declared at f1:4"]
  "field y\nunit V"                                 => ["f1:6: field 'y' has no 'bits' line"]
  "packet q\nunit V"                                => ["f1:7: 'unit' has to come below a field or an override"]
  "override p.x for a"                              => ["f1:6: this override changes nothing"]
  "override p.y for a\nunit V"                      => ["f1:6: there's no field named 'y'"]
  "override p.x for c\nunit V"                      => ["f1:6: there's no satellite named 'c'"]
  "warn above 1 in dusk"                            => ["f1:6: there's no mode named 'dusk'"]
  "bits 0..3 signed"                                => ["f1:6: this is already set at f1:5"]
  "warn above 1 in day\nwarn above 2 in night day"  => ["f1:7: this is already set at f1:6"]
  "override p.x for a\nunit V\noverride p.x for b a\nunit A" => ["f1:9: this is already set at f1:7"]
}

test "a condition can't test its own field, or a later one" {
  name = each("x", "y")
  expect mistakes_after_header("sent when {name} = 1\nfield y\nbits 8 unsigned")
    == ["f1:6: a condition can only test a field that's defined above its own, and '{name}' isn't"]
}

test "neither a packet nor a field carries on into the next file" {
  expect mistakes_in([header, "field y\nbits 8 signed"])
    == ["f2:1: a field has to come below a packet"]
  expect mistakes_in([header, "unit V"])
    == ["f2:1: 'unit' has to come below a field or an override"]
}

test "every line that can't be read is listed, and no others" {
  expect mistakes_in(["packet p\nfeild x\nbits 0 signed\nunit"])
    == ["f1:2: a line can't begin with 'feild'", "f1:4: expected unit WORD"]
  expect mistakes_in(["packet p\nfield x\u{7}\nbits 0 signed"])
    == ["f1:2: this line has a control character"]
}

test "a line that can't be split into words is never just left out" {
  expect mistakes_after_header("warn above 300\u{7}") == ["f1:6: this line has a control character"]
  expect mistakes_after_header("warn above 300 \\")
    == ["f1:6: this line is continued past the end of the file"]
}

test "a stray backslash doesn't swallow the statement after a blank line" {
  expect mistakes_after_header("satellites c \\\n# d\n\npacket q\nfield y\nbits 0 unsigned")
    == ["f1:6: this line is continued onto a blank line"]
}

test "having nothing to check is a mistake" {
  expect mistakes_in(["modes day"])
    == ["no file has a 'satellites' line", "no file has a 'field' line"]
}

test "whichever line is damaged, it's the only one that's blamed" {
  rows = sample_fleet.lines()
  at = each(0..rows.size)
  damaged =
    List.filled_by(rows.size, row => if row == at { "\u{7}{rows[row]}" } else { "{rows[row]}" })
  expect mistakes_in([damaged.join("\n")]) == ["f1:{at + 1}: this line has a control character"]
}
