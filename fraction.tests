fn ratio(top: Int, bottom: Int) -> Fraction {
  Fraction.of(Integer.from_int(top), Integer.from_int(bottom)) else panic("the bottom is 0")
}

expect "{ratio(6, -4)} {ratio(0, -7)} {ratio(-8, -2)}" == "-3/2 0 4"
expect Fraction.of(Integer.from_int(1), Integer.from_int(0)) is none
expect ratio(0, 1).reciprocal() is none
expect ratio(1, 6).plus(ratio(1, 3)) == ratio(1, 2)
expect ratio(-2, 3).pow(3) == ratio(-8, 27)
expect ratio(4, 2).is_even() and not ratio(2, 3).is_even() and not ratio(-3, 1).is_even()
expect ratio(3, 2).to_int() is none and ratio(3, 2).to_float() == 1.5

test "a fraction outgrows an Int" {
  largest = Fraction.whole(Int.max_value())
  expect "{largest.times(largest).times(ratio(1, 2))}" == "85070591730234615847396907784232501249/2"
}

test "equal values are equal fractions, however they were reached" (a: Int, b: Int, c: Int) {
  if b == 0 or c == 0 { return }

  expect ratio(a, b).times(ratio(b, c)) == ratio(a, c)
  expect ratio(a, b).plus(ratio(b, c)).plus(ratio(b, c).negated()) == ratio(a, b)
}
