// Quotients of polynomials, and what leads to one.

import math
import random
import ../antiderivative { default_max_steps, integrate, parse }
import ../formulas { replaced, simplified }
import ../model { Point }
import ../samples
import ./answers {
  answer_to, check_answer, derivation_of, has_slope, integrated, rises_by, steps_used,
}

// Partial fractions over lines.
test integrated {
  "(x + 5)/(x^2 + x - 2)" => "2*ln|x - 1| - ln|x + 2|"
  "x^4/(x^2 - 1)"         => "x^3/3 + x + ln|x - 1|/2 - ln|x + 1|/2"
  "1/(x^2 + 2*x + 1)"     => "-1/(x + 1)"
  "(x^2 + x)/(x^2 - 1)"   => "x + ln|x - 1|"
  "1/(x^4 + x^2 + x)"     => "ln|x| - integral((x^2 + 1)/(x^3 + x + 1), x)"
  "1/(x*(x^3 + 2))"       => "ln|x|/2 - ln|x^3 + 2|/6"
  "1/(x*(1 - x/k))"       => "ln|x| - ln|-k + x|"
  "1/((a - x)*(b - x))"   => "ln|-a + x|/(a - b) - ln|-b + x|/(a - b), if a - b != 0"
  "1/(a*x - x^2)"         => "ln|x|/a - ln|-a + x|/a, if a != 0"
}

// Quadratics.
test integrated {
  "1/(x^2 + 4*x + 13)"  => "atan(x/3 + 2/3)/3"
  "1/(x^4 + 2*x^2 + 1)" => "x/(2*(x^2 + 1)) + atan(x)/2"
  "1/(x^2 - 2)"         => "-ln|2^(1/2) + x|/(2*2^(1/2)) + ln|-2^(1/2) + x|/(2*2^(1/2))"
  "1/(x^4 + 4)"         => "-ln(x^2 - 2*x + 2)/16 + ln(x^2 + 2*x + 2)/16 + atan(x - 1)/8 + atan(x + 1)/8"
  "1/(x^6 - 1)"         => "-atan((2*x - 1)/3^(1/2))/(2*3^(1/2)) - atan((2*x + 1)/3^(1/2))/(2*3^(1/2)) - ln(x^2 + x + 1)/12 + ln(x^2 - x + 1)/12 + ln|x - 1|/6 - ln|x + 1|/6"
  "1/(x^2 + a^2)"       => "atan(x/a)/a, if a != 0"
  "1/(x^2 - 2*a^2)"     => "ln|-2^(1/2)*a + x|/(2*2^(1/2)*a) - ln|2^(1/2)*a + x|/(2*2^(1/2)*a), if a != 0"
  "1/(x^2 + a^2 + 1)"   => "atan(x/(a^2 + 1)^(1/2))/(a^2 + 1)^(1/2)"
  "1/(x*(x^2 + a))"     => "ln|x|/a - ln|a + x^2|/(2*a), if a != 0"
  "1/(x^2 + a)^2"       => "x/(2*a*(a + x^2)) + atan(x/a^(1/2))/(2*a^(3/2)), if a > 0"
  "1/(g - k*x^2)"       => "-ln|k*x - (g*k)^(1/2)|/(2*(g*k)^(1/2)) + ln|k*x + (g*k)^(1/2)|/(2*(g*k)^(1/2)), if g*k > 0 and k != 0"
  "1/(a*x^2 + b*x + c)" => "2*atan((2*a*x + b)/(4*a*c - b^2)^(1/2))/(4*a*c - b^2)^(1/2), if 4*a*c - b^2 > 0 and a != 0"
  "ln(x^2 + 1)"         => "x*ln(x^2 + 1) - 2*x + 2*atan(x)"
  "x*atan(x)"           => "x^2*atan(x)/2 - x/2 + atan(x)/2"
}

// The arctangents cancel, so one formula serves either sign.
test integrated {
  "(a - x^2)/(x^2 + a)^2"           => "x/(a + x^2)"
  "(c - a*x^2)/(a*x^2 + b*x + c)^2" => "x/(a*x^2 + b*x + c), if a != 0"
}

test "a bottom with long numbers is factored" {
  text = "1/(x^3 - 1000000007*x^2 + 998244353*x - 998244359987710471)"
  expect integrated(text).contains("ln|x - 1000000007|")
    and not integrated(text).contains("integral")
}

test "a quotient with plain numbers is solved up to degree 12, with no conditions" (seed: u64) {
  var rng = random.new(seed)
  formula = samples.quotient(edit rng, has_parameters: false)
  answer = integrate(formula, "x")
  expect answer.is_complete() and answer.conditions.is_empty()
  _ = check_answer(formula, answer, samples.points(edit rng).first_items(8))
}

test "a quotient with parameters is solved up to degree 6" (seed: u64) {
  var rng = random.new(seed)
  formula = samples.quotient(edit rng, has_parameters: true)
  answer = integrate(formula, "x")
  expect answer.is_complete()
  _ = check_answer(formula, answer, samples.points(edit rng))

  // Apart from the choice of a form, the conditions only rule out special values.
  general = Point.of_pairs([("a", -1.2345), ("b", 2.7183)])
  expect answer.conditions.all(each => each is :positive(_) or each.holds_at(general) == true)
}

test "a bottom of degree 6 is solved when every coefficient is a parameter" {
  bottom = each(
    "(a*x^2 + b*x + c)*(d*x^2 + e*x + f)*(g*x^2 + h*x + i)",
    "(a*x^2 + b*x + c)^2*(d*x^2 + e*x + f)",
    "(a*x^2 + b*x + c)^2*(d*x + e)^2",
    "(a*x + b)^2*(c*x + d)^2*(e*x + f)*(g*x + h)",
  )
  top = each("1", List.filled_by(10, n => "p{n}*x^{n}").join(" + "))
  expect integrate(parse("({top})/({bottom})"), "x").is_complete()
}

test "a bottom above degree 2 with a parameter is only split if it's written as a product" {
  expect integrated("1/((x - a)*(x + a)*(x^2 + a^2))")
    == "-ln|a + x|/(4*a^3) + ln|-a + x|/(4*a^3) - atan(x/a)/(2*a^3), if a != 0"
  expect not answer_to("1/(x^4 - a^4)").is_complete()
}

test "the step below partial fractions shows them" {
  step = derivation_of("(x + 5)/(x^2 + x - 2)")
  expect "{step.rule}" == "partial fractions"
  expect step.steps.map(below => below.integrand) == [simplified("2/(x - 1) - 1/(x + 2)")]
}

// What the other rules solve gets no condition from partial fractions.
test integrated {
  "(2*x + a + b)/((x + a)*(x + b))^2"   => "-1/((a + x)*(b + x))"
  "x*(x + 1)/(x^2 + a) - x^2/(x^2 + a)" => "ln|a + x^2|/2"
  "x/(x + 1)^2000000"                   => "-1/(1999998*(x + 1)^1999998) + 1/(1999999*(x + 1)^1999999)"
}

// A substitution or parts leads to a quotient.
test integrated {
  "1/(1 + exp(x))"                            => "x - ln(exp(x) + 1)"
  "exp(x)/(exp(2*x) + 1)"                     => "atan(exp(x))"
  "1/(exp(x + 1) + exp(1 - x))"               => "exp(-1)*atan(exp(x))"
  "1/(1 + a^x)"                               => "x - ln|a^x + 1|/ln(a), if a > 0 and a - 1 != 0"
  "1/(1 + exp(k*(a - x)))"                    => "ln(exp(k*(a - x)) + 1)/k + x, if k != 0"
  "sqrt(x)/(x + 1)"                           => "2*x^(1/2) - 2*atan(x^(1/2))"
  "1/(sqrt(x) + x^(1/3))"                     => "18*x^(1/6) + 2*(x^(1/6) + 1)^3 - 9*(x^(1/6) + 1)^2 - 6*ln(x^(1/6) + 1)"
  "1/(x*sqrt(x + 1))"                         => "-ln((x + 1)^(1/2) + 1) + ln|(x + 1)^(1/2) - 1|"
  "sqrt(exp(x) - 1)"                          => "2*(exp(x) - 1)^(1/2) - 2*atan((exp(x) - 1)^(1/2))"
  "1/cos(x)^3"                                => "-1/(4*(sin(x) - 1)) - 1/(4*(sin(x) + 1)) - ln|sin(x) - 1|/4 + ln|sin(x) + 1|/4"
  "cos(x)/(2 - cos(x)^2)"                     => "atan(sin(x))"
  "x/(x^4 + 1)"                               => "atan(x^2)/2"
  "x^2/(x^6 + 1)"                             => "atan(x^3)/3"
  "1/(x*(x^1000 + 1))"                        => "-ln(x^1000 + 1)/1000 + ln|x|"
  "(3*x^2 + 1)/((x^3 + x + 1)*(x^3 + x + 2))" => "-ln(x^2 - x + 2) + ln|x^3 + x + 1| - ln|x + 1|"
  "ln(x)/(x + 1)^2"                           => "-ln(x)/(x + 1) + ln|x| - ln|x + 1|"
  "atan(sqrt(x))"                             => "x*atan(x^(1/2)) - x^(1/2) + atan(x^(1/2))"
}

test "a quotient in exponentials is only solved if they're written with one base" {
  expect integrated("2^x/(1 + 2^(2*x))") == "atan(2^x)/ln(2)"
  expect not answer_to("2^x/(1 + 4^x)").is_complete()
}

// This comes around as I = I, with a constant that splitting has multiplied out.
expect not integrate(parse("sqrt(x)*ln((a + b)*x + 3)^2"), "x").is_complete()

expect has_slope("1/cos(x)^3", [], x: 3.0, slope: F64(3).cos().powi(-3))

// These have a value everywhere, but u = sin(x)/cos(x) or u = x - 1/x would give them an answer
// with a jump.
test "a formula stays marked rather than get an answer with a jump" {
  text = each("1/(cos(x)^2 + 4*sin(x)^2)", "(x^2 + 1)/(x^4 - x^2 + 1)")
  expect not integrate(parse(text), "x").is_complete()
}

test "an answer rises by the area under its formula" {
  (text, from, to, area) = each(
    ("(x^2 + 2)/(x^4 + 4)", -2.0, 2.0, F64(3).atan() + math.pi / 4.0),
    ("(x^2 + 2)/(x^4 + 4)", -2.0, 0.0, F64(3).atan() / 2.0 + math.pi / 8.0),
    ("cos(x)/(2 - cos(x)^2)", -math.pi / 2.0, 2.5 * math.pi, math.pi / 2.0),
    ("cos(x)/(2 - cos(x)^2)", -math.pi / 2.0, 0.0, math.pi / 4.0),
  )
  expect rises_by(text, [], from, to, area, tolerance: 1e-12)
}

// Each is a function that x is replaced by, and its derivative, or what's left of that when the
// rest is a quotient in the function.
const changes_of_variable: List<(Text, Text)> = [
  ("exp(x)", "1"),
  ("exp(1 - 2*x)", "1"),
  ("2^x", "1"),
  ("sqrt(x)", "1"),
  ("(2*x - 1)^(1/3)", "1"),
  ("sin(x)", "cos(x)"),
  ("cos(2*x)", "1/sin(2*x)"),
  ("ln(x)", "1/x"),
  ("atan(x)", "1/(x^2 + 1)"),
]

test "a quotient in a function is solved, where a substitution leads to a plain one" (seed: u64) {
  var rng = random.new(seed)
  (inner, factor) = changes_of_variable[rng.below(changes_of_variable.size)]
  quotient = samples.small_quotient(edit rng)
  formula = replaced(quotient, "x", parse(inner)).times(parse(factor))
  answer = integrate(formula, "x")
  expect answer.is_complete()
  _ = check_answer(formula, answer, samples.points(edit rng))
}

test "a quotient's answer is right, with its conditions, wherever the steps run out" {
  formula = parse(each("1/(x^2 + a)^2", "x^3/((a*x^2 + b)^2*(x - 1))", "1/(exp(x) - a*exp(-x))"))
  var rng = random.new(1)
  points = samples.points(edit rng)
  for max_steps in 0..=integrate(formula, "x").steps_used {
    _ = check_answer(formula, integrate(formula, "x", max_steps), points)
  }
}

test "a quotient that's too large for the budget is marked, having taken few steps" {
  text = each(
    "1/(x^1000000 - 1)",
    "1/(x*(x + 1)^2000000)",
    "(x^2 + 1)^2000000/(x^2 - a)",
    "1/(x^(10^30) - 1)",
    "1/(x^(2^70000) - 1)",
  )
  answer = integrate(parse(text), "x")
  expect answer.derivation.rule == :unsolved(:out_of_steps) and answer.steps_used < 20
}

test "splitting takes steps, and more for a higher degree" {
  expect integrate(parse("1/(x^2 - 1)"), "x", 0).derivation.rule == :unsolved(:out_of_steps)
  expect steps_used("1/(x^2 - 1)") < steps_used("1/(x^4 - 5*x^2 + 4)") < steps_used("1/(x^8 - x^7)")
}

test "the other rules don't take the steps that splitting needs" {
  top = List.filled_by(13, n => "{n + 2}*x^{n}").join(" + ")
  quotient = "({top})/({List.filled_by(12, n => "(x + {n + 1})").join("*")})"
  expect integrate(parse(each("{quotient}", "{quotient} + x*{quotient}/(x^2 - 4)")), "x")
    .is_complete()
  expect integrate(parse("1/(x^2 - 1) + x^2*sin(x + 1)^1000000000"), "x").unsolved().size == 1
}

test "a quotient is split when the other rules have used half of the steps on it" {
  text = each(
    "(sqrt(2)*x^2 - 2)^7/(a - 1 - 3*x)",
    "(3*x^2 + 1)*(3 - 2*(x^3 + x))^6*(x^3 + x + 5)^12/(b + (a + b)*(x^3 + x))^5",
  )
  expect integrate(parse(text), "x").is_complete()
}

test "a high top over one base isn't split, even if it needs most of the budget" {
  formula = parse("(x + 3)^40*(x - 1)^25/(x + 2)^3")
  answer = integrate(formula, "x")
  expect answer.is_complete() and answer.steps_used > default_max_steps / 2
  expect not answer.derivation.has_step(step => step.rule == :partial_fractions)
}

test "a large quotient doesn't take the steps that another term needs" {
  other = "(x + 1)^5*(x + 2)*(x + 3)*exp(x)"
  answer = integrate(parse("1/(x^20 - x^19) + {other}"), "x", steps_used(other) + 100)
  expect answer.unsolved().size == 1
    and not answer.unsolved()[0].has_part(part => part is :call(_, _))
}
