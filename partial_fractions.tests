import random
import ./budget { Budget, OutOfSteps }
import ./formulas { divides_by_zero, exact_value }
import ./parser { parse }
import ./samples

data NotSplit {}

fn split_of(formula: Expression) -> Split {
  var effort = Budget.new(2_000).lend()
  found = split(algebra.simplify(formula), "x", edit effort)
  found else fail NotSplit {}
}

fn fractions(text: Str) -> Text {
  found = split_of(parse(text))
  "{found.fractions}{condition.clause(found.conditions)}"
}

test fractions {
  "(x + 5)/(x^2 + x - 2)" => "2/(x - 1) - 1/(x + 2)"
  "x^4/(x^2 - 1)"         => "x^2 + 1/(2*(x - 1)) - 1/(2*(x + 1)) + 1"
  "1/(x^2*(2*x + 1))"     => "-2/x + 1/x^2 + 4/(2*x + 1)"
  "x^3/(x^4 + 2*x^2 + 1)" => "x/(x^2 + 1) - x/(x^2 + 1)^2"
  "(x^2 - 1)/(x^3 - 1)"   => "(x + 1)/(x^2 + x + 1)"
  "1/(1 + 1/x)"           => "-1/(x + 1) + 1"
}

// A factor that doesn't split keeps its share, in lowest terms.
test fractions {
  "1/(x^4 + x^2 + x)"           => "1/x - (x^2 + 1)/(x^3 + x + 1)"
  "(x^3 + 2)/(x^6 + 5*x^3 + 6)" => "1/(x^3 + 3)"
  "1/(x*(x^3 + a))"             => "-x^2/(a*(a + x^3)) + 1/(a*x), if a != 0"
}

// Only what's divided by in the end needs a condition.
test fractions {
  "1/(x*(1 - x/k))"               => "1/x - 1/(-k + x)"
  "1/((a - x)*(b - x))"           => "1/((a - b)*(-a + x)) - 1/((a - b)*(-b + x)), if a - b != 0"
  "x/(x^2 - a^2)"                 => "1/(2*(a + x)) + 1/(2*(-a + x))"
  "(x^2 - a^2)/((x - a)*(x - b))" => "(a + b)/(-b + x) + 1"
}

expect fractions(
  each("1/(x^100 - 1)", "x^(10^30)/(x + 1)", "x^-9223372036854775808")
) fails OutOfSteps {}

test "the fractions add up to exactly the quotient, wherever it has a value and they may be used" (
  seed: u64,
  has_parameters: Bool,
  has_cubic: Bool,
) {
  var rng = random.new(seed)
  var quotient = samples.quotient(edit rng, has_parameters)
  if has_cubic {
    quotient = quotient.over(parse("x^3 + x + {if has_parameters { "b" } else { "1" }}"))
  }

  // The top may cancel all of the bottom.
  if quotients.degrees(algebra.simplify(quotient), "x") is none { return }

  found = split_of(quotient)
  expect has_parameters or found.conditions.is_empty()

  // The small values make roots coincide, and the large ones meet every condition.
  for index in 0..12 {
    (a, b) = if index == 0 { (10_007, -1_009) } else { (rng.below(5) - 2, rng.below(5) - 2) }
    point: List<(Str, Int)> = [("x", rng.below(15) - 7), ("a", a), ("b", b)]
    if divides_by_zero(quotient, point) { continue }

    may_be_used = found.conditions.all(each => {
      each is :nonzero(formula)
        and (divides_by_zero(formula, point) or exact_value(formula, point) != algebra.zero)
    })

    expect may_be_used or index > 0
    if not may_be_used { continue }

    expect not divides_by_zero(found.fractions, point)
    expect exact_value(found.fractions, point) == exact_value(quotient, point)
  }
}
