fn raws_of(width: Int, encoding: Encoding) -> Text {
  Layout { first: 8, last: 7 + width, encoding }.raws().text()
}

test raws_of {
  1, :unsigned  => "0..1"
  1, :signed    => "-1..0"
  12, :unsigned => "0..4095"
  12, :signed   => "-2048..2047"
  64, :unsigned => "0..18446744073709551615"
  64, :signed   => "-9223372036854775808..9223372036854775807"
}

fn shared_bits(first: Int, last: Int) -> Text? {
  layout = Layout { first: 8, last: 15, encoding: :signed }
  (try layout.shared_with(Layout { first, last, encoding: :signed })).text()
}

test shared_bits {
  0, 7   => none
  0, 8   => "8"
  9, 10  => "9..10"
  12, 20 => "12..15"
}
