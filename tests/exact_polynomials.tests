// Checks the answers to polynomials exactly, against plain lists of coefficients.

import big { Integer }
import random { Rng }
import ../antiderivative {
  Expression, TooLarge, differentiate, integrate, parse, ratio, symbol, whole,
}
import ../formulas { exact_value }
import ../samples

// Each coefficient is over the same denominator, and the constant term comes first.
data Dense { numerators: List<Integer>, denominator: Integer }

const unit = Integer.from_int(1)

fn constant(n: Integer) -> Dense { Dense { numerators: [n], denominator: unit } }

fn added(a: Dense, b: Dense) -> Dense {
  var numerators = List.filled(max(a.numerators.size, b.numerators.size), Integer.from_int(0))
  for i, n in a.numerators { numerators[i] = n.mul(b.denominator) }
  for i, n in b.numerators { numerators[i] = numerators[i].add(n.mul(a.denominator)) }
  Dense { numerators, denominator: a.denominator.mul(b.denominator) }
}

fn multiplied(a: Dense, b: Dense) -> Dense {
  var numerators = List.filled(a.numerators.size + b.numerators.size - 1, Integer.from_int(0))
  for i, m in a.numerators {
    for j, n in b.numerators { numerators[i + j] = numerators[i + j].add(m.mul(n)) }
  }

  Dense { numerators, denominator: a.denominator.mul(b.denominator) }
}

// Every parameter gets the same value.
fn dense(formula: Expression, parameter: Int) -> Dense {
  match formula {
    :number(number) => Dense { numerators: [number.numerator], denominator: number.denominator }
    :symbol(name) if name == "x" => Dense {
      numerators: [Integer.from_int(0), unit],
      denominator: unit,
    }
    :symbol(_) => constant(Integer.from_int(parameter))
    :sum(terms) => {
      var total = constant(Integer.from_int(0))
      for term in terms { total = added(total, dense(term, parameter)) }
      total
    }
    :product(factors) => {
      var total = constant(unit)
      for factor in factors { total = multiplied(total, dense(factor, parameter)) }
      total
    }
    :power(base, :number(exponent)) if exponent.to_int() is some(times) and times >= 0 => {
      factor = dense(base, parameter)
      var total = constant(unit)
      for _ in 0..times { total = multiplied(total, factor) }
      total
    }
    // An answer may divide by a constant that's never 0, such as a^2 + 1.
    :power(base, :number(exponent))
        if exponent.to_int() is some(times) and not base.mentions("x") => {
      divisor = dense(base.pow(whole(-times)), parameter)
      expect not divisor.numerators[0].is_zero()
      Dense { numerators: [divisor.denominator], denominator: divisor.numerators[0] }
    }
    else => panic("{formula} isn't a polynomial")
  }
}

fn check_exactly(formula: Expression) {
  answer = integrate(formula, "x", max_steps: 0)
  expect answer.is_complete() and answer.conditions.is_empty()

  for parameter in [0, -3] {
    found = dense(answer.formula, parameter)
    slopes = List.filled_by(found.numerators.size - 1, i => found.numerators[i + 1].mul_int(-i - 1))
    difference = added(dense(formula, parameter), Dense { ..found, numerators: slopes })
    expect difference.numerators.all(n => n.is_zero())
  }
}

fn polynomial(edit rng: Rng, depth: Int) -> Expression {
  match if depth == 0 { rng.below(4) } else { 4 + rng.below(5) } {
    0 => ratio(rng.below(9) - 4, rng.below(3) + 1)
    1 => symbol(if rng.below(2) == 0 { "a" } else { "u" })
    2 | 3 => symbol("x")
    4 | 5 => :sum(List.filled_by(2 + rng.below(2), _ => polynomial(edit rng, rng.below(depth))))
    6 | 7 => :product(List.filled_by(2, _ => polynomial(edit rng, depth - 1)))
    else => polynomial(edit rng, depth - 1).pow(whole(rng.below(4)))
  }
}

test "any polynomial is integrated exactly, with no steps and no conditions" (seed: u64) {
  var rng = random.new(seed)
  for _ in 0..3 { check_exactly(polynomial(edit rng, 4)) }
}

test "large and awkward polynomials are integrated exactly" {
  check_exactly(
    parse(
      each(
        "(x^2 + 1)^40",
        "(a*x + 1)^5",
        "((a^2 + 0.5)*x + 1)^3",
        "x*(a*x^2 + 1)^25",
        "(x + 1)^25*(2*x + u)^24",
        "x^3*(x^2 - 3)^21",
        "(x^2 + 0.3*x - 2)^12*(x - 1)^3",
        "x*(a*(x + 1)^21 + (x^2 + 2)^22 + x)",
        "x*((x + u)^21 + x)^2",
        "x*(x + 1) - x^2 - x",
        "((x + 1)^2 - x^2 - 2*x)^3*x",
        "(123456789012345678901234567890*x^2 + 0.7)^3",
      )
    )
  )
}

test "a huge power isn't multiplied out unless it has to be" {
  expect "{integrate(parse("x^(10^20)"), "x", 0)}"
    == "x^100000000000000000001/100000000000000000001"
  expect "{integrate(parse("(2*x + 1)^9999999"), "x", 0)}" == "(2*x + 1)^10000000/20000000"
  expect integrate(parse(each("(x^2 + 1)^1000001", "(x^2 + 1)^(10^30)")), "x") fails TooLarge {}
}

test "a high power of x isn't multiplied out for the sake of a lower power of a sum" {
  answer = integrate(parse("x^2000000*(1 - x)^21"), "x", 0)
  expect answer.formula is :sum(terms) and terms.size == 22
}

test "the answer's length doesn't depend on a polynomial's one high power" (seed: u64) {
  var rng = random.new(seed)
  shift = rng.below(3) - 1
  high = ["1000001", "10^20"][rng.below(2)]
  var formula = parse("(x + {shift})^({high})"), other_degree = 0
  for _ in 0..1 + rng.below(2) {
    degree = 1 + rng.below(2)
    exponent = [1, 2, 20, 21, 24][rng.below(5)]
    formula = formula.times(parse("(x^{degree} + {rng.below(5) - 2})^{exponent}"))
    other_degree += degree * exponent
  }

  answer = integrate(formula, "x", max_steps: 0)
  expect answer.is_complete() and answer.conditions.is_empty()
  if answer.formula is :sum(terms) { expect terms.size <= other_degree + 1 }

  // The high power is 1 or -1 at these points.
  for x in [1 - shift, -1 - shift] {
    expect exact_value(differentiate(answer.formula, "x"), [("x", x)])
      == exact_value(formula, [("x", x)])
  }
}

// The _ stands for the formula so far.
const surroundings: List<Text> = [
  "x*(_ + 1)",
  "(x^2 + 2)*(a - _)",
  "x^3*(_ + x)/2",
  "(x + 2)^2*(x*_ - x^2 + 3)",
  "(_ + x)^2",
  "(_ + 1)*(_ - x)",
]

test "a high power gets a short answer, however deep in sums it stands" (seed: u64) {
  var rng = random.new(seed)
  high = ["1000001", "10^20"][rng.below(2)]
  var text = "(x + 1)^({high})"
  for _ in 0..1 + rng.below(3) {
    text = surroundings[rng.below(surroundings.size)].replace("_", text)
  }

  if rng.below(2) == 0 { text = "(x - 1)*({text} + (2*x + 3)^({high}))" }

  formula = parse(text)
  answer = integrate(formula, "x", max_steps: 0)
  expect answer.is_complete() and answer.conditions.is_empty()
  expect answer.formula.size() < 10_000

  // The high powers are 0, 1 or -1 at these points.
  for x in [-1, -2] {
    difference = exact_value(differentiate(answer.formula, "x").minus(formula), [("x", x)])
    expect dense(difference, 5).numerators.all(n => n.is_zero())
  }
}

test "a high power of a product is kept whole beside its derivative" {
  expect outcome("(3*x^2 + 2*x + 1)*((x + 1)*(x^2 + 1))^2000000")
    == "(x^2 + 1)^2000001*(x + 1)^2000001/2000001"
  check_exactly(
    parse(
      each("(2*x + 1)*(x*(x + 1))^21", "(2*a*x + 1)*(x*(a*x + 1))^21", "x*((x - a)*(x + a))^21")
    )
  )
}

test "a sum isn't split if its terms only have a short answer together" {
  formula = parse("(x^2 + x)^2*(2*x*(x^2 + x)^2000000 + (x^2 + x)^2000000)")
  expect "{integrate(formula, "x", 0)}" == "(x^2 + x)^2000003/2000003"
}

test "a sum is split if its terms only share a lower power" {
  formula = parse("x*((x + 1)^21*(x + 2)^2000000 + (x + 1)^21*(x + 3)^2000000)")
  expect integrate(formula, "x", 0).formula is :sum(terms) and terms.size == 2 * 23
}

test "a product of many sums with high powers isn't split into every choice of terms" {
  formula = parse(List.filled_by(8, n => "((x + {n + 1})^21 + 1)").join("*"))

  // The answer's degree is 8*21 + 1.
  expect integrate(formula, "x", 0).formula is :sum(terms) and terms.size <= 8 * 21 + 1
}

fn outcome(text: Str) -> Text {
  answer = integrate(parse(text), "x", max_steps: 0) catch _ { return "too large" }
  "{answer}"
}

test "how a line is written doesn't decide whether its high power is too large" {
  (outside, inside) = samples.lines[each(0..samples.lines.size)]
  shape = each("(_)^N", "x*(_)^N", "x*((_)^N + 1)")
  high = shape.replace("N", "2000000")
  expect (outcome(high.replace("_", outside)) == "too large")
    == (outcome(high.replace("_", inside)) == "too large")

  // The model can't divide by a b that's 0.
  if not inside.contains("/") {
    check_exactly(parse(shape.replace("N", "21").replace("_", inside)))
  }
}

// A high power is kept whole inside a sum, too.
test outcome {
  "x*(x + 1)^2000000 + x"   => "x^2/2 + (x + 1)^2000002/2000002 - (x + 1)^2000001/2000001"
  "x*((x + 1)^2000000 + 1)" => "x^2/2 + (x + 1)^2000002/2000002 - (x + 1)^2000001/2000001"
  "x*(1 - (1 - x)^30000)"   => "x^2/2 - (-x + 1)^30002/30002 + (-x + 1)^30001/30001"
  // Its short answer would need a condition.
  "(a*x + 1)^2000000"       => "too large"
}

// Taking out a common denominator doesn't change how an answer is written.
test outcome {
  "((x + 0.5)^2 - x^2 - x)^100000"    => "(1/4)^100000*x"
  "(x^2/2 + sqrt(2)*sqrt(a + 1)/3)^3" => "2^(1/2)*x^5*(a + 1)^(1/2)/20 + 2^(1/2)*x*(a + 1)^(1/2)*(2*a/9 + 2/9)/3 + a*x^3/9 + x^7/56 + x^3/9"
}

// These exponents are just short enough for an Int.
test outcome {
  "(x^2/2 + 1)^(2^62)"                    => "too large"
  "((x + 0.5)^2 - x^2 - x + 0.75)^(2^62)" => "x"
}

// The simplifier leaves these exponents as powers.
test outcome {
  "(x^2 + 1)^(2^70000)"       => "too large"
  "(x^2 + 1)^(3*2^70000 - 1)" => "too large"
  "(x^2 + 1)^(2^(10^30))"     => "too large"
  "(x^2 + 1)^(2^(2^70000))"   => "too large"
  "x^(2^70000 - 2)"           => "x^(2^70000 - 1)/(2^70000 - 1)"
  "(1 - x/2)^(2^70000 - 2)"   => "(-x/2 + 1)^(2^70000 - 1)/(-2^70000/2 + 1/2)"
  "(a*x^2)^(2^70000)"         => "a^(2^70000)*x^(2*2^70000 + 1)/(2*2^70000 + 1)"
  "x^(2^70000)*(x + 1)"       => "x^(2^70000 + 2)/(2^70000 + 2) + x^(2^70000 + 1)/(2^70000 + 1)"
  "x*(x^2 + 1)^(2^70000)"     => "(x^2 + 1)^(2^70000 + 1)/(2*(2^70000 + 1))"
  "x*(x + 1)^(2^70000 - 1)"   => "-(x + 1)^(2^70000)/2^70000 + (x + 1)^(2^70000 + 1)/(2^70000 + 1)"
}

test "a product is raised to a natural power, however long that is to write" {
  exponent = List.filled_by(30, n => "{n + 2}^70000").join(" + ")
  answer = integrate(parse("(a*x^2)^({exponent})"), "x", max_steps: 0)
  expect answer.is_complete() and answer.conditions.is_empty()
}

// These exponents are natural too, but their shapes don't show it.
test outcome {
  "(x^2 + 1)^(2^70000/2)"         => "too large"
  "(x^2 + 1)^(3^70000 - 2^70000)" => "too large"
  "(x^2 + 1)^((1/2)^-70000)"      => "too large"
  "x^(3^70000 - 2^70000)"         => "x^(-2^70000 + 3^70000 + 1)/(-2^70000 + 3^70000 + 1), if 2^70000 - 3^70000 - 1 != 0"
}

// A root that comes out exactly is a number like any other.
test outcome {
  "(x^2 + 1)^sqrt(4)" => "x^5/5 + 2*x^3/3 + x"
  "sqrt(4*x)"         => "4*x^(3/2)/3"
  "x^(1 - sqrt(4))"   => "ln|x|"
}

// These aren't polynomials.
test outcome {
  "(x^2 + 1)^(-2^70000)"     => "integral((x^2 + 1)^(-2^70000), x)"
  "(x^2 + 1)^(1 - 2^70000)"  => "integral((x^2 + 1)^(-2^70000 + 1), x)"
  "(x^2 + 1)^(2^70000*a)"    => "integral((x^2 + 1)^(2^70000*a), x)"
  "(x^2 + 1)^sqrt(2)"        => "integral((x^2 + 1)^(2^(1/2)), x)"
  "(x^2 + 1)^(1/0)"          => "integral((x^2 + 1)^(1/0), x)"
  "sin(x)*(x + 1)^(2^70000)" => "integral((x + 1)^(2^70000)*sin(x), x)"
}

test "a number is only ignored beside a long power if it's far smaller" {
  long = "1" + "0".repeat(21_100)
  expect integrate(parse("x^(2^70000 - {long})"), "x").conditions.size == 1
  expect integrate(parse("x^(2^70000/{long} - 2)"), "x").conditions.size == 1
}

test "a long exponent outside a polynomial is left to the search" {
  formula = parse(each("sin(x)^(2^70000)", "x^(2^70000)*exp(x)", "ln(x)^(2^70000)"))
  expect not integrate(formula, "x", max_steps: 50).is_complete()
}
