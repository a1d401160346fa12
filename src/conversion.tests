import ./helpers { table_of }

const byte = Span { first: 0, last: 255 }

fn polynomial(coefficients: [Int]) -> Conversion {
  :curve(Curve.polynomial(coefficients.map(number => Fraction.whole(number))))
}

test "a curve that goes one way is sound, even with level parts" {
  expect polynomial([5, -2]).fault(byte) is none
  steps = Conversion.curve(table_of([(10, 0), (20, 5), (30, 5), (40, 9)], :clamp))
  expect steps.fault(byte) is none
}

test "a turn counts only inside the field's range" {
  hill = polynomial([0, 600, -1])
  expect hill.fault(byte) is none
  expect hill.fault(Span { first: 0, last: 511 }) is some(:peak(top))
    and top.raw == 300
    and top.value.text() == "90000"
}

test "a table's turn is found where its segments meet" {
  valley = Conversion.curve(table_of([(0, 9), (100, 1), (101, 2)], :clamp))
  expect valley.fault(byte) is some(:trough(bottom)) and bottom.raw == 100
}

test "a curve that's level over the field's range is flat" {
  expect polynomial([7, 0]).fault(byte) is some(:flat(value)) and value.text() == "7"
  expect Conversion.curve(table_of([(300, 1), (400, 2)], :clamp)).fault(byte) is some(:flat(_))
}

test "a table has to cover the field's range" {
  short = Conversion.curve(table_of([(1, 0), (250, 5)], :undefined))
  expect short.fault(byte) is some(:undefined(raws)) and raws.text() == "0, 251..255"
  expect short.curve_over(byte) is none
}

type Small = Int where -40 <= it <= 40
type Coefficients = List<Small> where 1 <= it.size <= 5

test "faults and extremes agree with trying every value" (coefficients: Coefficients) {
  nibble = Span { first: -8, last: 7 }
  values = List.filled_by(16, at => {
    var total = 0
    for power, coefficient in coefficients { total += coefficient * (at - 8).pow(power) }
    total
  })

  (rises, falls) = (not values.reversed().is_sorted(), not values.is_sorted())

  conversion = polynomial(coefficients.map(number => Int(number)))
  fault = conversion.fault(nibble)
  expect (fault is some(:peak(_) | :trough(_))) == (rises and falls)
  expect (fault is some(:flat(_))) == (not rises and not falls)

  found = conversion.curve_over(nibble) else panic("a polynomial covers everything")
  expect found.extreme(nibble, :above).value.text().to_int() == values.max()
  expect found.extreme(nibble, :below).value.text().to_int() == values.min()
}
