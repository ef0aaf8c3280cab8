import ./formulas { simplified }

fn steps_to_make_sum(text: Str) -> Int {
  formula = simplified(text)
  var ample = Budget.new(1_000)
  expect product_to_sum(formula, edit ample) is not none

  var short = Budget.new(ample.used - 1)
  expect product_to_sum(formula, edit short) is none
  ample.used
}

// Each sine or cosine takes a step for every term that it multiplies.
expect steps_to_make_sum("sin(x)^2") == 1 + 1
expect steps_to_make_sum("cos(x)^5") == 1 + 1 + 2 + 2 + 3
expect steps_to_make_sum("sin(x)*sin(3*x)*sin(9*x)*cos(27*x)") == 1 + 1 + 2 + 4

// The root of 1 - cos(x)^2 would lose the sine's sign.
expect by_pythagoras(simplified("sin(x)^3/cos(x)^2")) is none
