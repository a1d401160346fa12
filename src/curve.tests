import ./helpers { table_of }

const byte = Span { first: 0, last: 255 }

fn number(word: Str) -> Fraction { Fraction.parse(word) else panic("not a number") }

test "a value that equals its limit isn't beyond it" {
  tenths = Curve.polynomial([number("0"), number("0.1")])
  expect tenths.beyond(byte, :above, number("0.3")).text() == "4..255"
  expect tenths.beyond(byte, :below, number("0.3")).text() == "0..2"
}

test "a curve that turns is beyond a limit in two places" {
  bowl = Curve.polynomial([number("100"), number("-2"), number("1e-2")])
  expect bowl.beyond(byte, :above, number("25")).text() == "0..49, 151..255"
}

test "a table is undefined, clamped or extended past its ends" {
  points = [(10, 0), (20, 100)]
  expect table_of(points, :undefined).domain.text() == "10..20"
  expect table_of(points, :clamp).beyond(byte, :above, number("100")).is_empty()
  expect table_of(points, :extend).beyond(byte, :above, number("100")).text() == "21..255"
  expect table_of(points, :extend).beyond(byte, :below, number("-15")).text() == "0..8"
}

test "a table's raw values have to increase" {
  expect table_of([(0, 0), (5, 1), (5, 2)], :clamp) fails OutOfOrder { earlier: 5, later: 5 }
}

type Segments = List<(Run, i8)> where 2 <= it.size <= 5
type Run = Int where 1 <= it <= 20

test "a table agrees with trying every value" (
  segments: Segments,
  is_clamped: Bool,
  limit: i8,
  side: Side,
) {
  var points = List<(Int, Int)>(), at = 0
  for (run, value) in segments {
    at += run
    points.push((at, value))
  }

  var expected = RawSet.empty()
  for raw in 0..=255 {
    x = if is_clamped { raw.clamp(points[0].0, at) } else { raw }
    next = max(points.find_where(point => point.0 >= x) else points.size - 1, 1)
    ((x0, y0), (x1, y1)) = (points[next - 1], points[next])
    excess = (y0 - limit) * (x1 - x0) + (y1 - y0) * (x - x0)
    if excess.sign() == if side is :above { 1 } else { -1 } {
      expected.push(Span { first: raw, last: raw })
    }
  }

  curve = table_of(points, if is_clamped { :clamp } else { :extend })
  expect curve.beyond(byte, side, Fraction.whole(limit)).spans == expected.spans
}
