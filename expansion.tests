import ./formulas { simplified }

fn steps_to_multiply_out(text: Str) -> Int {
  formula = simplified(text)
  var ample = Budget.new(1_000)
  expect multiply_out(formula, "x", edit ample) is not none

  var short = Budget.new(ample.used - 1)
  expect multiply_out(formula, "x", edit short) is none
  ample.used
}

expect steps_to_multiply_out("x*(x + 1)") == 1 * 2
expect steps_to_multiply_out("(x^2 + x + 2)*(x + 1)") == 1 * 3 + 3 * 2

// These are the powers of the first term, the powers of the rest, and the products of the two.
expect steps_to_multiply_out("(x + 1)^3") == 3 + 3 + 4
expect steps_to_multiply_out("(x^2 + x + 1)^2") == 2 + (2 + 4) + (1 + 2 + 3)

// A root's square is a sum, which would take in any number that the root was multiplied by.
test "a fraction beside a root doesn't change how the root's powers are written" {
  var budget = Budget.new(100)
  expanded = multiply_out(simplified("(sqrt(x + 1) + 2/3)^3"), "x", edit budget)
  expect expanded == simplified("(x + 1)^(3/2) + 2*x + 4*sqrt(x + 1)/3 + 62/27")
}

test "a power of 1,000,000 is the highest that's attempted" {
  for (exponent, refusals) in [(1_000_000, 1), (1_000_001, 0)] {
    var empty = Budget.new(0)
    expect multiply_out(simplified("(x + 1)^{exponent}"), "x", edit empty) is none
    expect empty.refusals == refusals
  }
}

fn sums_in(text: Str) -> F64 { count_sums(simplified(text), "x") }

expect sums_in("x^9*(a + 1)^2") == 0.0
expect sums_in("x^9*(x + 1)^2*(x^2 + 1)^3") == 5.0
expect sums_in("((x + 1)^7 + (x + 2)^4)^3") == 21.0
expect sums_in("(x + 1)^(2^70000)") == F64.infinity()
