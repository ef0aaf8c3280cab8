// The table, the simplest rules and marks, and that any answer differentiates back. Each other
// subject has a file in tests/.

import random
import ./formulas { simplified }
import ./model
import ./samples
import ./tests/answers { check_answer, derivation_of, integrated }

// Tables, sums and constant factors.
test integrated {
  "0"                   => "0"
  "a + 1"               => "x*(a + 1)"
  "3*x^2 - x/2 + 5"     => "x^3 - x^2/4 + 5*x"
  "1/x + 1/x^2"         => "-1/x + ln|x|"
  "1/(3 - 2*x)"         => "-ln|-2*x + 3|/2"
  "sqrt(2*x + 1)"       => "(2*x + 1)^(3/2)/3"
  "exp(-x) + 2^x"       => "2^x/ln(2) - exp(-x)"
  "2^x*exp(x)"          => "2^x*exp(x)/(ln(2) + 1)"
  "ln(x)"               => "x*ln(x) - x"
  "ln|x|"               => "x*ln|x| - x"
  "sin(2*x) + cos(x/3)" => "3*sin(x/3) - cos(2*x)/2"
  "1/cos(x)^2"          => "sin(x)/cos(x)"
  "1/sin(x)^2"          => "-cos(x)/sin(x)"
  "1/cos(x)"            => "ln|(sin(x) + 1)/cos(x)|"
  "1/sin(x)"            => "ln|sin(x)/(cos(x) + 1)|"
}

// What defeats the rules is marked, and the rest is still integrated.
test integrated {
  "x + 3*exp(x^2)"  => "x^2/2 + 3*integral(exp(x^2), x)"
  "x^x"             => "integral(x^x, x)"
  "(-2)^x"          => "integral((-2)^x, x)"
  "1/(x^3 + x + 1)" => "integral(1/(x^3 + x + 1), x)"
}

// Multiplying out.
test integrated {
  "(x^2 + 1)^2"    => "x^5/5 + 2*x^3/3 + x"
  "(a*x + b)^2"    => "a^2*x^3/3 + a*b*x^2 + b^2*x"
  "(x + 1)^2/x"    => "x^2/2 + 2*x + ln|x|"
  "(sin(x) + x)/x" => "x + integral(sin(x)/x, x)"
  "(x + 1)*x^x"    => "integral(x^x*(x + 1), x)"
}

// No answer has an added constant.
test integrated {
  "x/(x + 1)"                 => "x - ln|x + 1|"
  "ln(x + 1)"                 => "-x + (x + 1)*ln(x + 1)"
  "x/(a*x + 1)"               => "x/a - ln|a*x + 1|/a^2, if a != 0"
  "x/(x + 1) + 1/(x + 1) - 1" => "0"
  "x/(x + 1) + exp(x^2)"      => "x - ln|x + 1| + integral(exp(x^2), x)"
}

// Products of sines and cosines.
test integrated {
  "sin(x)^2"          => "x/2 - sin(2*x)/4"
  "cos(x)^4"          => "3*x/8 + sin(2*x)/4 + sin(4*x)/32"
  "sin(2*x)*cos(3*x)" => "cos(x)/2 - cos(5*x)/10"
  "sin(a*x)*sin(x)"   => "sin(a*x - x)/(2*(a - 1)) - sin(a*x + x)/(2*(a + 1)), if a + 1 != 0 and a - 1 != 0"
  "x*cos(x)^2"        => "x^2/4 + x*sin(2*x)/4 + cos(2*x)/8"
  "sin(x)^2/cos(x)^2" => "-x + sin(x)/cos(x)"
  "cos(x)^2/sin(x)"   => "ln|sin(x)/(cos(x) + 1)| + cos(x)"
}

test "the limits on powers, nesting and steps are where NOTES.md and README.md put them" {
  expect derivation_of("x*(x + 1)^20").rule == :multiply_out
  expect derivation_of("x*(x + 1)^21").rule is :substitution(_, _)
  expect derivation_of("x^29*(x + 1)^30").rule is :substitution(_, _)
  expect derivation_of("x^30*(x + 1)^30").rule == :multiply_out
  expect derivation_of("x^501*exp(x)").rule == :unsolved(:too_deep)
  expect default_max_steps == 2_000
}

test "an answer with a mark can be differentiated, or integrated again" {
  first = integrate(parse("x + exp(x^2)"), "x").formula
  expect differentiate(first, "x") == simplified("x + exp(x^2)")
  expect "{integrate(first, "x")}" == "x^3/6 + integral(integral(exp(x^2), x), x)"
  expect "{integrate(first, "y")}" == "y*(x^2/2 + integral(exp(x^2), x))"
}

test "an answer lists what it left unsolved" {
  answer = integrate(parse("sin(t)/t + x"), "t")
  expect not answer.is_complete() and answer.unsolved() == [simplified("integral(sin(t)/t, t)")]
  expect integrate(parse("sin(t)/t"), "x").is_complete()
}

test "a mark is listed once, wherever it stands" {
  mark = simplified("integral(exp(y^2), y)")
  formula = parse(each("sin({mark})", "2^{mark}", "{mark}^2", "a*exp(y^2) + b*exp(y^2)"))
  variable = if formula.mentions("a") { "y" } else { "x" }
  answer = integrate(formula, variable)
  expect answer.unsolved() == [mark] and not answer.is_complete()
}

test "no rule is tried on an integrand that came with a mark" {
  answer = integrate(parse("ln(x)*integral(exp(x^2), x)"), "x")
  expect answer.derivation.rule == :unsolved(:no_rule) and answer.steps_used == 0
}

test "every answer and every step differentiates back" (seed: u64) {
  var rng = random.new(seed)
  for _ in 0..10 {
    formula = samples.formula(edit rng, 2 + rng.below(2))
    _ = check_answer(formula, integrate(formula, "x"), samples.points(edit rng))
  }
}

test "an answer is still right when the steps run out" (seed: u64, max_steps: u8) {
  var rng = random.new(seed)
  formula = samples.formula(edit rng, 3)
  answer = integrate(formula, "x", max_steps % 32)
  expect answer.steps_used <= max_steps % 32
  _ = check_answer(formula, answer, samples.points(edit rng))
}

test "every answer to an exercise differentiates back" (seed: u64) {
  var rng = random.new(seed)
  for _ in 0..5 {
    formula = samples.exercise(edit rng)
    _ = check_answer(formula, integrate(formula, "x"), samples.points(edit rng))
  }
}

test "an answer differentiates back at a corner" (seed: u64) {
  var rng = random.new(seed)
  for _ in 0..3 {
    formula = samples.exercise_with_corner(edit rng)
    inside = samples.corner_points().filter(point => model.is_inside_domain(formula, "x", point))
    _ = check_answer(formula, integrate(formula, "x"), inside)
  }
}

test "an answer differentiates back once its logarithms are tidied" (seed: u64) {
  var rng = random.new(seed)
  for _ in 0..3 {
    formula = samples.exercise_with_logarithm(edit rng)
    inside = samples.corner_points().filter(point => model.is_inside_domain(formula, "x", point))
    _ = check_answer(formula, integrate(formula, "x"), samples.points(edit rng) + inside)
  }
}

// Marking everything as unsolved, or stating conditions that never hold, would pass the tests
// above.
test "most exercises are solved, under conditions that the model can confirm them in" {
  var rng = random.new(7), confirmed = 0
  for _ in 0..200 {
    formula = samples.exercise(edit rng)
    answer = integrate(formula, "x")
    points = check_answer(formula, answer, samples.points(edit rng))
    if answer.is_complete() and points > 0 { confirmed += 1 }
  }

  expect confirmed >= 110
}
