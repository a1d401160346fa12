fn shown_number(word: Str) -> Text? { (try Fraction.parse(word)).text() }

test shown_number {
  "0"                    => "0"
  "-0.0"                 => "0"
  "+12.50"               => "12.5"
  "-.25"                 => "-0.25"
  "100."                 => "100"
  "1.5E-6"               => "0.0000015"
  "12e+3"                => "12000"
  "18446744073709551615" => "18446744073709551615"
  "33.599999999999999"   => "about 33.6"
}

test "anything but a decimal number is refused" {
  word = each("", ".", "-", "e5", "1e", "1.2.3", ".-5", "1,5", "--1", "0x10", "nan", "1e1000")
  expect Fraction.parse(word) is none
}

test "numbers are compared exactly" {
  number = Fraction.parse("0.3") else panic("a number")
  (word, order) = each(("30e-2", 0), ("0.30000000000000000001", -1), ("-1", 1))
  expect number.compare(Fraction.parse(word) else panic("a number")) == order
}

test "a number of up to ten digits is shown as it was written" (units: i32, places: u8) {
  number = Fraction.parse("{units}e-{places}") else panic("a number")
  expect Fraction.parse(number.text()) is some(again) and again.compare(number) == 0
}
