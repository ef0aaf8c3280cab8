// How an answer's logarithms are tidied.

import ../antiderivative { Derivation, differentiate, integrate, parse, simplify }
import ./answers { derivation_of, has_slope, integrated, steps_used }

// An exponent comes out of a logarithm.
test integrated {
  "(x^3 + 1)/x"                => "x^3/3 + ln|x|"
  "(x^5 + 2)/x"                => "x^5/5 + 2*ln|x|"
  "ln(x^3)"                    => "3*x*ln(x) - 3*x"
  "ln(sqrt(x))"                => "x*ln(x)/2 - x/2"
  "ln(1/x)"                    => "-x*ln(x) + x"
  "1/(x*(1 + sqrt(x)))"        => "ln(x) - 2*ln(x^(1/2) + 1)"
  "1/(1 + 2^x)"                => "x - ln(2^x + 1)/ln(2)"
  "1/(x*(1 + x^n))"            => "-ln|x^n + 1|/n + ln|x|, if n != 0"
  "ln(x^3)/x"                  => "3*ln(x)^2/2"
  "ln(x^3) + exp(x^2)*ln(x^3)" => "3*x*ln(x) - 3*x + integral(exp(x^2)*ln(x^3), x)"
}

// The answer still has a value wherever the base is negative and the formula has one.
test integrated {
  "ln(x^2)"       => "2*x*ln|x| - 2*x"
  "ln|x^3|"       => "3*x*ln|x| - 3*x"
  "ln(x^n)"       => "n*x*ln|x| - n*x"
  "ln(sqrt(x^2))" => "x*ln|x| - x"
}

// A constant factor goes, from a logarithm that's a term by itself or times a constant.
test integrated {
  "1/(3 + 2*exp(5*x))"          => "x/3 - ln(2*exp(5*x) + 3)/15"
  "1/(a + b*exp(k*x))"          => "-ln|a + b*exp(k*x)|/(a*k) + x/a, if b != 0 and k != 0 and a != 0"
  "(1 + 2*x^3)/(2*x)"           => "x^3/3 + ln|x|/2"
  "1/(x*ln(x^3))"               => "ln|ln(x)|/3"
  "ln(2*x)"                     => "x*ln(2*x) - x"
  "ln(2*x)/x"                   => "ln(2*x)^2/2"
  "ln(a*x)/(x*(ln(a*x) + 1))"   => "ln|x| - ln|ln(a*x) + 1|"
  // Here it's only a term once the added constant has been dropped.
  "ln(2*x)/(x*(a*ln(2*x) + 1))" => "ln(x)/a - ln|a*ln(2*x) + 1|/a^2, if a != 0"
}

// At a = 0, each of these relies on 0^0 at one point.
expect integrated("ln(x^a)") == "a*x*ln|x| - a*x"
expect not integrated("x^2*ln((x - 1)^a)").contains("integral")

// What the exponent brings out may be an added constant.
expect integrated("ln(2^(x + 1))/(ln(2^(x + 1)) + 1)") == "x - ln|(x + 1)*ln(2) + 1|/ln(2)"

fn count_tidying_steps(step: Derivation) -> Int {
  step.steps.sum(below => count_tidying_steps(below))
    + if step.rule == :tidy_logarithms { 1 } else { 0 }
}

test "logarithms are tidied in a step of their own, which takes none of the budget" {
  answer = integrate(parse("(x^3 + 1)/x"), "x")
  expect "{answer}" == "x^3/3 + ln|x|" and answer.steps_used == 5
  expect count_tidying_steps(answer.derivation) == 1

  // This has no steps to spare.
  expect "{integrate(parse("ln(x^3)"), "x", steps_used("ln(x^3)"))}" == "3*x*ln(x) - 3*x"
}

test "an answer with nothing to tidy is left as it is, and has no step for that" {
  (text, expected) = each(
    ("ln(2*x^3)", "x*ln(2*x^3) - 3*x"),
    ("x*ln(a^3)", "x^2*ln(a^3)/2"),
    ("(2*x + 1)/(x*(x + 1))", "ln|x*(x + 1)|"),
    ("(x + 1)/(a*x^2 + a)", "ln|a*x^2 + a|/(2*a) + atan(x)/a, if a != 0"),
    ("exp(x^2)*ln(x^3)", "integral(exp(x^2)*ln(x^3), x)"),
    // Simplifying has made these powers into products.
    ("x*ln(1/(2*x))", "x^2*ln(1/(2*x))/2 + x^2/4"),
    ("x*ln((2*x)^3)", "x^2*ln(8*x^3)/2 - 3*x^2/4"),
  )
  expect integrated(text) == expected and count_tidying_steps(derivation_of(text)) == 0
}

// The answer's derivative has u/sqrt(u) in it, where u is the logarithm.
fn exercise_in_root_of(logarithm: Str) -> Text {
  "sqrt({logarithm})*exp(sqrt({logarithm}))*({differentiate(parse(logarithm), "x")})"
}

test "logarithms are left as they are if tidying would put a gap in the derivative" {
  logarithm = each("ln(1/cos(x))", "ln((x^2 + 1)^a)", "ln((x^2 + 1)^(x + 1))")
  text = exercise_in_root_of(logarithm)
  expect integrated(text).contains(logarithm) and count_tidying_steps(derivation_of(text)) == 0
  expect has_slope(text, [("a", 2.0)], x: 0.0, slope: 0.0)
}

test "a logarithm under a root is tidied if the derivative gets no new gap" {
  text = each(
    exercise_in_root_of("ln(x^a)"),
    exercise_in_root_of("ln(1/x^2)"),
    exercise_in_root_of("ln((x^2 + 1)^3)"),
    "sin(x)/(cos(x)*sqrt(ln(1/cos(x))))",
    "x/(1 + sqrt(x^2 + a^2)) + ln(x^3)",
    "x/(1 + sqrt(x^2 + a^2)) + sqrt(ln(x^2))/x",
  )
  expect not integrated(text).contains("integral") and count_tidying_steps(derivation_of(text)) == 1
}

// A root inside a mark keeps its logarithm, and that's no reason to keep the others.
expect count_tidying_steps(derivation_of("1/(x*sqrt(ln(x^2))) + exp(x^2)/sqrt(ln(x^4))")) == 1

expect integrated("ln(x^3) + exp(x^2)/sqrt(ln(x^2))")
  == "3*x*ln(x) - 3*x + integral(exp(x^2)/ln(x^2)^(1/2), x)"

expect not integrate(parse("ln(x^3) + exp(x^2)*ln(x^3)"), "x").is_complete()
expect "{integrate(parse("ln(x^3) + ln(t^3)"), "t")}" == "3*t*ln(t) + t*ln(x^3) - 3*t"
expect "{simplify(parse("ln(x^3)"))}" == "ln(x^3)"
expect "{differentiate(parse("x*ln(x^3)"), "x")}" == "ln(x^3) + 3"
