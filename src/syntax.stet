// Reads one line of a definitions file. The names in it are looked up later.
import big
import ./alarms { Alarm }
import ./conversion { Calibration, Conversion }
import ./curve { Curve, Ends, Point, Side }
import ./fraction { Fraction }
import ./layout { Encoding, Layout }
import ./raws { Raw, RawSet, Span }

pub type Statement =
  | satellites(List<Str>)
  | modes(List<Str>)
  | packet(Str)
  | field(Str)
  | override(Override)
  | clause(Clause)

pub data Override { packet: Str, field: Str, satellites: List<Str> }

// A line that states a setting of the field or override above it. No modes means all of them.
pub type Clause =
  | bits(Layout)
  | sent(tests: List<Test>, modes: List<Str>)
  | sent_never
  | convert(Calibration)
  | unit(Str)
  | limit(Alarm, number: Fraction?, modes: List<Str>)

pub data Test { field: Str, allowed: RawSet }

// A raw value that's written in hex.
pub data Hex { word: Text, raw: Raw }

// The highest value that one line writes in hex for each field. The key is the name of a field that
// it tests, or none for the line's own field.
pub type HighestHex = Map<Text?, Hex>

pub data Invalid { message: Text }

fn expected(what: Str, word: Str) -> Invalid {
  Invalid { message: "expected {what}, not '{word}'" }
}

// How each kind of line is written.
table usage(keyword: Str) -> Str? {
  "satellites" => "satellites NAME..."
  "modes"      => "modes NAME..."
  "packet"     => "packet NAME"
  "field"      => "field NAME"
  "override"   => "override PACKET.FIELD for SATELLITE..."
  "bits"       => "bits FIRST..LAST unsigned|signed"
  "sent"       => "sent always|never, or sent [when FIELD =|!= VALUE... [and ...]] [in MODE...]"
  "convert"    => "convert none, convert polynomial C0 C1... or convert table RAW:VALUE... [clamp|extend]"
  "unit"       => "unit WORD"
  "warn"       => "warn below|above NUMBER|none [in MODE...]"
  "critical"   => "critical below|above NUMBER|none [in MODE...]"
  else         => none
}

// Whether a line can begin with this word.
pub fn is_keyword(word: Str) -> Bool { usage(word) is not none }

fn misuse(keyword: Str) -> Invalid {
  form = usage(keyword) else return Invalid { message: "a line can't begin with '{keyword}'" }
  Invalid { message: "expected {form}" }
}

// Notes the line's hex values in `hex`, since whether they fit is only known later (hex.stet).
pub fn parse(words: [Str], edit hex: HighestHex) -> Statement {
  require not words.is_empty()

  match words {
    ["satellites", _, ..] => :satellites(parse_names(words[1..]))
    ["modes", _, ..] => :modes(parse_names(words[1..]))
    ["packet", name] => :packet(parse_name(name))
    ["field", name] => :field(parse_name(name))
    ["override", target, "for", _, ..] => {
      (packet, some(field)) = target.cut('.') else fail expected("PACKET.FIELD", target)
      :override(Override { packet, field, satellites: parse_names(words[3..]) })
    }
    else => :clause(parse_clause(words, edit hex))
  }
}

fn parse_clause(words: [Str], edit hex: HighestHex) -> Clause {
  match words {
    ["bits", range, encoding] => :bits(parse_layout(range, encoding))
    ["sent", "always"] => :sent([], [])
    ["sent", "never"] => :sent_never
    ["sent", "in", ..] => :sent([], parse_modes("sent", words[1..]))
    ["sent", "when", ..] => parse_condition(words[2..], edit hex)
    ["convert", ..] => :convert(parse_calibration(words[1..], edit hex))
    ["unit", unit] => :unit(unit)
    ["warn" | "critical", side_name, limit, ..] => {
      side = Side.from_name(side_name) else fail expected("below or above", side_name)
      number: Fraction? = if limit == "none" { none } else { parse_number(limit) }
      alarm: Alarm = if words[0] == "warn" { :warning(side) } else { :critical(side) }
      :limit(alarm, number, parse_modes(words[0], words[3..]))
    }
    else => fail misuse(words[0])
  }
}

fn parse_name(word: Str) -> Str {
  if not word.bytes.all(byte => byte.is_letter() or byte.is_digit() or byte is '_' | '-') {
    fail expected("a name made of letters, digits, - and _", word)
  }

  word
}

fn parse_names(words: [Str]) -> List<Str> {
  var names = List<Str>(), seen = Set<Str>()
  for word in words {
    if not seen.add(word) { fail Invalid { message: "'{word}' is listed twice" } }
    names.push(parse_name(word))
  }

  names
}

fn parse_modes(keyword: Str, words: [Str]) -> List<Str> {
  match words {
    [] => []
    ["in", _, ..] => parse_names(words[1..])
    else => fail misuse(keyword)
  }
}

fn parse_number(word: Str) -> Fraction {
  Fraction.parse(word) else fail expected("a number such as -40, 0.25 or 1.5e-6", word)
}

fn whole_number(word: Str) -> i128? {
  unsigned = word.strip_prefix("-") else word.trim_prefix("+")
  (digits, radix) = if unsigned.strip_prefix("0x") is some(hex) {
    (hex, 16)
  } else {
    (unsigned, 10)
  }

  magnitude = try big.Nat.parse_radix(digits, radix, big.max_decimal_digits)
  big.Integer.from_sign_and_magnitude(word.starts_with("-"), magnitude).to_i128()
}

fn parse_raw(word: Str) -> Raw {
  number = whole_number(word) else fail expected("a raw value such as 12, -3 or 0x1F", word)
  Raw.of(number) else fail Invalid { message: "{word} doesn't fit in any field" }
}

// Reads a raw value of the field that's tested, or else of the line's own, and notes it if it's
// hex.
fn parse_raw_for(tested: Str?, word: Str, edit hex: HighestHex) -> Raw {
  raw = parse_raw(word)
  is_highest = word.contains("0x") and not (hex.get(tested) is some(so_far) and so_far.raw >= raw)
  if is_highest { hex[tested] = Hex { word, raw } }
  raw
}

// Splits FIRST..LAST. One number stands for both ends.
fn ends_of(word: Str) -> (Str, Str) {
  (first, last) = word.cut_text("..")
  (first, last else first)
}

fn parse_span(word: Str, tested: Str, edit hex: HighestHex) -> Span {
  ends = ends_of(word)
  (first, last) = (parse_raw_for(tested, ends.0, edit hex), parse_raw_for(tested, ends.1, edit hex))
  if first > last { fail expected("a range from low to high", word) }
  Span { first, last }
}

fn parse_layout(range: Str, encoding_name: Str) -> Layout {
  ends = ends_of(range)
  (some(first), some(last)) = (ends.0.parse_digits(10), ends.1.parse_digits(10))
    else fail expected("bits such as 8..19", range)
  if first > last { fail expected("a range from low to high", range) }
  if last - first >= layout.max_width {
    fail Invalid { message: "a field can't be wider than {layout.max_width} bits" }
  }

  encoding =
    Encoding.from_name(encoding_name) else fail expected("unsigned or signed", encoding_name)
  Layout { first, last, encoding }
}

fn parse_condition(words: [Str], edit hex: HighestHex) -> Clause {
  var tests = List<Test>(), start = 0
  loop {
    // A test's first word is a field's name, even if that's "and" or "in".
    var end = min(start + 1, words.size)
    while end < words.size and words[end] is not "and" | "in" { end += 1 }

    tests.push(parse_test(words[start..end], edit hex))
    if words.get(end) is not "and" { return :sent(tests, parse_modes("sent", words[end..])) }
    start = end + 1
  }
}

fn parse_test(words: [Str], edit hex: HighestHex) -> Test {
  [field, "=" | "!=", _, ..] = words else fail misuse("sent")
  listed = RawSet.union_of(words[2..].map(word => parse_span(word, field, edit hex)))
  allowed = if words[1] == "=" { listed } else { RawSet.of(raws.every_raw).difference(listed) }
  Test { field, allowed }
}

fn parse_calibration(words: [Str], edit hex: HighestHex) -> Calibration {
  is_accepted = words is [.., "accepted"]
  rest = if is_accepted { words[..words.size - 1] } else { words }
  if rest.has("accepted") {
    fail Invalid { message: "'accepted' can only come once, at the end of the line" }
  }

  conversion: Conversion = match rest {
    ["none"] => :curve(Curve.identity())
    ["polynomial", _, ..] => parse_polynomial(rest[1..])
    ["table", _, ..] => parse_table(rest[1..], edit hex)
    else => fail misuse("convert")
  }

  Calibration { conversion, is_accepted }
}

// This is far above any calibration's. The time to check a polynomial grows with the cube of its
// degree or faster, so without a limit, one line could keep the checker busy for hours.
const max_degree = 500

fn parse_polynomial(words: [Str]) -> Conversion {
  if words.size - 1 > max_degree {
    fail Invalid { message: "a polynomial's degree can't be above {max_degree}" }
  }

  :curve(Curve.polynomial(words.map(word => parse_number(word))))
}

fn parse_table(words: [Str], edit hex: HighestHex) -> Conversion {
  (ends, count) = match words {
    [.., "clamp"] => (Ends.clamp, words.size - 1)
    [.., "extend"] => (Ends.extend, words.size - 1)
    else => (Ends.undefined, words.size)
  }

  points = words[..count].map(word => {
    (raw, some(value)) = word.cut(':') else fail expected("a point such as 512:-10.5", word)
    Point { raw: parse_raw_for(none, raw, edit hex), value: parse_number(value) }
  })

  if points.size < 2 {
    fail Invalid { message: "a table needs at least two points" }
  }

  :curve(Curve.table(points, ends) catch out_of_order { return :out_of_order(out_of_order) })
}
