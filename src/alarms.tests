// Judges a byte that counts half volts, from 0 to 127.5.
fn verdict_on_half_volts(below: Str, above: Str) -> Text {
  halves = Curve.polynomial([Fraction.whole(0), Fraction.parse("0.5") else panic("a number")])
  limits = Limits {
    warning_below: Fraction.parse(below),
    warning_above: Fraction.parse(above),
    critical_below: none,
    critical_above: none,
  }

  found = judge(Layout { first: 0, last: 7, encoding: :unsigned }, halves, limits)
  normal = if found.has_normal_range { "normal {found.mapping.normal}" } else { "never normal" }
  ([normal] + found.unreachable.map(alarm => "never {alarm.side().name}")).join(", ")
}

test verdict_on_half_volts {
  "10", "100"    => "normal 20..200"
  "", ""         => "normal 0..255"
  "0.1", "127.4" => "normal 1..254"
  "0", "127.5"   => "normal 0..255, never below, never above"
  "10", "10"     => "normal 20"
  "10.1", "10.4" => "never normal"
  "100", "10"    => "never normal"
  "", "-1"       => "never normal"
  "200", "300"   => "never normal, never above"
}
