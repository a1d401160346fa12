fn set_of(ends: [(Int, Int)]) -> RawSet {
  var set = RawSet.empty()
  for (first, last) in ends { set.push(Span { first, last }) }
  set
}

test "spans that touch are joined" {
  expect set_of([(-2, 0), (1, 4), (6, 6)]).text() == "-2..4, 6"
}

test "sets are combined value by value" {
  left = set_of([(0, 4), (8, 9)])
  right = set_of([(3, 7), (9, 12)])
  expect left.union(right).text() == "0..12"
  expect left.intersection(right).text() == "3..4, 9"
  expect left.difference(right).text() == "0..2, 8"
  expect left.difference(left).is_empty()
}

test "spans are united in any order" {
  spans = [(8, 9), (0, 4), (2, 3), (5, 5)].map(((first, last)) => Span { first, last })
  expect RawSet.union_of(spans).text() == "0..5, 8..9"
}

test "sets meet only if they share a value" {
  gapped = set_of([(0, 4), (8, 9)])
  expect gapped.meets(set_of([(5, 8)])) and gapped.meets(set_of([(2, 2)]))
  expect not gapped.meets(set_of([(5, 7), (10, 12)]))
}

test "a set can reach both ends of the raw values" {
  expect RawSet.of(every_raw).difference(set_of([(0, 0)])).text()
    == "-9223372036854775808..-1, 1..18446744073709551615"
}
