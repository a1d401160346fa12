fn polynomial_of(coefficients: [Int]) -> Polynomial {
  Polynomial { coefficients: coefficients.map(number => Integer.from_int(number)) }
}

test "a polynomial's one positive value is found among 2^64" {
  // 1 - (x - 3,000,000,000)^2
  spike = polynomial_of([1 - 9_000_000_000_000_000_000, 6_000_000_000, -1])
  expect spike.positive_in(raws.every_raw).text() == "3000000000"
}

test "a polynomial isn't positive for a peak between two integers" {
  // -(4x - 1)(4x - 3) is positive only from 1/4 to 3/4.
  expect polynomial_of([-3, 16, -16]).positive_in(raws.every_raw).is_empty()
}

type Roots = List<i8> where it.size <= 6

// Building it from roots puts its crossings inside the span.
test "where a polynomial is positive agrees with trying every value" (roots: Roots, offset: i16) {
  var coefficients: List<Int> = [1]
  for root in roots {
    coefficients = List.filled_by(coefficients.size + 1, power => {
      (coefficients.get(power - 1) else 0) - root * (coefficients.get(power) else 0)
    })
  }

  var expected = RawSet.empty()
  for x in -130..=130 {
    var product = 1
    for root in roots { product *= x - root }
    if product + offset > 0 { expected.push(Span { first: x, last: x }) }
  }

  polynomial = polynomial_of(coefficients).plus(Integer.from_int(offset))
  expect polynomial.positive_in(Span { first: -130, last: 130 }).spans == expected.spans
}
