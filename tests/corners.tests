// Roots that touch 0, where an answer's derivative might have a gap.

import random
import ../antiderivative { differentiate, integrate, parse }
import ../model { Point }
import ../samples
import ./answers { check_answer, integrated }

// An answer with a corner isn't kept if its derivative would have a gap there.
test integrated {
  "x*(sqrt(x^2) + 1)^2"                  => "x^4/4 + x^2/2 + 2*(x^2)^(3/2)/3"
  "x*sqrt(sqrt(x^2) + 1)"                => "integral(x*((x^2)^(1/2) + 1)^(1/2), x)"
  "x*cos(sqrt(x^2))"                     => "(x^2)^(1/2)*sin((x^2)^(1/2)) + cos((x^2)^(1/2))"
  "2*x*sqrt(x^2 + a)*exp(sqrt(x^2 + a))" => "2*(a + x^2)*exp((a + x^2)^(1/2)) - 4*(a + x^2)^(1/2)*exp((a + x^2)^(1/2)) + 4*exp((a + x^2)^(1/2))"
}

// A corner that's only there for one value of a parameter is ruled out by a condition.
test integrated {
  "x/(1 + sqrt(x^2 + a^2))" => "(a^2 + x^2)^(1/2) - ln((a^2 + x^2)^(1/2) + 1), if a != 0"
  "x/sqrt(x^2 + a^2)"       => "(a^2 + x^2)^(1/2)"
}

expect integrated("x*ln(1 + sqrt(x^2 + a^2))").ends_with(", if a != 0")

// Here a substitution would need the condition, but a later rule doesn't.
expect not integrated("x*(sqrt(x^2 + a^2) + 1)^2").contains("if")

// The _ stands for the constant.
const bases_with_constant: List<Text> = [
  "x^2 + _", "_ - x^2", "(x - 1)^2 + _", "b*x^4 + _", "ln(x)^2 + _", "sin(x)^2 + _^2",
  "x^4 + x^2 + _^2", "b*(x^2 + _^2)",
]

test "a root's formula is solved with a parameter in place of a number, for every value but 0" (
  seed: u64,
) {
  var rng = random.new(seed)
  base = bases_with_constant[rng.below(bases_with_constant.size)].replace(
    "_",
    ["a", "(a^2)", "(a*b)"][rng.below(3)],
  )
  outer = ["1/(1 + _)", "ln(1 + _)", "sqrt(1 + _)", "_^2*sin(_)", "ln(2 + _)^2"][rng.below(5)]
  formula = parse(outer.replace("_", "sqrt({base})")).times(differentiate(parse(base), "x"))

  answer = integrate(formula, "x")
  expect answer.is_complete()
  for (a, b) in [(1.0, 0.75), (-1.0, 2.0), (-2.0, -0.5), (0.5, -1.0)] {
    point = Point.of_pairs([("a", a), ("b", b)])
    expect answer.conditions.all(condition => condition.holds_at(point) == true)
  }

  inside = samples.corner_points().filter(point => model.is_inside_domain(formula, "x", point))
  _ = check_answer(formula, answer, samples.points(edit rng) + inside)
}

// A gap does no harm if the integrand has it too, or if its domain ends there.
test integrated {
  "x/sqrt(x^2)"                   => "(x^2)^(1/2)"
  "x*(x^2)^a"                     => "(x^2)^(a + 1)/(2*(a + 1)), if a + 1 != 0"
  "1/(sqrt(x) + 1)"               => "2*x^(1/2) - 2*ln(x^(1/2) + 1)"
  "cos(x)/(sqrt(sin(x)) + 1)"     => "-2*ln(sin(x)^(1/2) + 1) + 2*sin(x)^(1/2)"
  "x/(sqrt(1 - x^2) + 1)"         => "-(-x^2 + 1)^(1/2) + ln((-x^2 + 1)^(1/2) + 1)"
  "exp(x)/(sqrt(exp(x) - 1) + 1)" => "2*(exp(x) - 1)^(1/2) - 2*ln((exp(x) - 1)^(1/2) + 1)"
}
