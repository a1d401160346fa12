// Tries raw values that are written in hex for a signed field.
import server/scenarios { CommandResult, run_command }
import ./helpers { lines_blamed_in, report_on, with_files }

test "a condition's hex has to fit on every satellite where the field is signed" with scenarios {
  fleet = """
    satellites a b
    modes nominal safe
    packet p
    field s
    bits 0..7 unsigned
    field x
    bits 8..15 unsigned
    sent when s = 0x01 0xFF
    field y
    bits 8..15 unsigned
    sent when s = 2 -1
    """
  with_files(fleet, "override p.s for b\nbits 0..7 signed\n", () => {
    command = each("check", "show a")
    expect run_command("{command} fleet.tlm overrides.tlm") == CommandResult {
      exit_code: 2,
      stderr: "alarms: fleet.tlm:8: 0xFF is above 127, the highest value of 's', which overrides.tlm:2 makes signed on b\n",
    }
  })
}

test "a table's hex has to fit its signed field" with scenarios {
  fleet = """
    satellites a b
    modes nominal safe
    packet p
    field t
    bits 0..7 signed
    convert table 0x00:0 0x7F:50 0x80:-50 clamp
    """
  with_files(fleet, "", () => {
    expect run_command("check fleet.tlm") == CommandResult {
      exit_code: 2,
      stderr: "alarms: fleet.tlm:6: 0x80 is above 127, the highest value of 't', which fleet.tlm:5 makes signed on a\n",
    }
  })
}

// The field x follows s, and its first line after its bits is line 6. Both are signed bytes.
fn lines_blamed_for_hex(lines: Str) -> Text {
  lines_blamed_in("field s\nbits 0..7 signed\nfield x\nbits 8..15 signed\n{lines}")
}

test lines_blamed_for_hex {
  "sent when s = 0x7F -0x01 -0xFF 255"    => ""
  "sent when s = 1 +0x80"                 => "6"
  "sent when s != 0x80"                   => "6"
  "sent when s = 0..0x80"                 => "6"
  "sent when s = 1 0x80..200"             => "6"
  "sent when s = 0x10..200"               => ""
  "sent when s != 0x80 and s != 0x01"     => "6"
  "sent when s != 0x01 and s != 0x80"     => "6"
  "convert table -0x80:0 0x7F:50 200:60"  => ""
  "convert table 0x80:0 0:50 accepted"    => "6"
  "sent never\nconvert table 0:0 0x80:50" => "7"
  // It's the bits of the field that the value is for that count.
  "sent when s = 0xFF\noverride p.x for a b c\nbits 8..23 signed" => "6"
  "sent when s = 1 0xFFF\noverride p.s for a b c\nbits 0..7 unsigned" => ""
  "sent when s = 0xFF\noverride p.s for a b\nbits 0..7 unsigned" => "6"
  // And only on the satellites to which the line applies.
  "sent when s = 0xFF\noverride p.s for a b\nbits 0..7 unsigned\noverride p.x for c\nsent always" => ""
  "override p.x for a b\nconvert table 0:0 0xFF:1\nbits 8..15 unsigned" => ""
  "override p.x for a b\nconvert table 0:0 0xFF:1\noverride p.x for a\nbits 8..15 unsigned" => "7"
}

test "a name that looks like hex isn't a value" {
  expect lines_blamed_in("field 0xFF\nbits 0 signed\nfield x\nbits 1 signed\nsent when 0xFF = 0")
    == ""
}

test "on a signed field of 64 bits, the highest hex value is the last that passes" {
  field = "field x\nbits 0..63 signed\nconvert table 0:0 "
  expect lines_blamed_in(field + "0x7FFFFFFFFFFFFFFF:1") == ""
  expect lines_blamed_in(field + "0x8000000000000000:1") == "4"
}

test "hex that's too high is refused at the end of a range, in a condition's second test"
    with scenarios {
  fleet = """
    satellites a b
    modes nominal safe
    packet p
    field s
    bits 0..7 signed
    field x
    bits 8..15 unsigned
    sent when s != 0x01 and s != 0x70..0x90
    """
  with_files(fleet, "", () => {
    expect run_command("check fleet.tlm") == CommandResult {
      exit_code: 2,
      stderr: "alarms: fleet.tlm:8: 0x90 is above 127, the highest value of 's', which fleet.tlm:5 makes signed on a\n",
    }
  })
}

// The value, the field and the satellite that a complaint names. The fields are signed bytes.
fn named_in_hex_complaint(lines: Str) -> Text {
  fields = "field s\nbits 0..7 signed\nfield t\nbits 8..15 signed\nfield x\nbits 16..23 signed"
  _ = report_on("{fields}\n{lines}") catch unusable {
    [mistake] = unusable.mistakes else panic("one line is wrong")
    words = mistake.message.words().list()
    return "{words[0]} for {words[8].trim_suffix(",")} on {words[words.size - 1]}"
  }

  ""
}

test named_in_hex_complaint {
  // It quotes the field's highest value, as that's first written.
  "sent when s = 0x80 0x90..0xA0 0x81"                                      => "0xA0 for 's' on a"
  "sent when s = 0x080 0x80 and s != +0x80"                                 => "0x080 for 's' on a"
  "convert table 0x90:0 0x0A0:1 0xA0:2"                                     => "0x0A0 for 'x' on a"
  // A definition's fields are taken in the order of their first hex values.
  "sent when s = 1 and t = 0x80 and s = 0x90"                               => "0x80 for 't' on a"
  "sent when s = 0x80 and t = 0x90\noverride p.s for a\nbits 0..7 unsigned" => "0x80 for 's' on b"
  // An override's satellites are taken in the order in which it lists them.
  "override p.x for c b\nsent when s = 0x80 and t = 0x90\noverride p.s for c\nbits 0..7 unsigned" => "0x90 for 't' on c"
  // An override of one line leaves the other in force.
  "sent when s = 0x80\noverride p.x for a\nconvert none"                    => "0x80 for 's' on a"
  "convert table 0:0 0x80:1\noverride p.x for a\nsent never"                => "0x80 for 'x' on a"
  "convert table 0:0 0x80:1\noverride p.x for a\nconvert none"              => "0x80 for 'x' on b"
}
