import random
import ./formulas { replaced, simplified }
import ./model
import ./parser { parse }
import ./samples

fn may_divide_by(text: Str) -> Bool { to_divide_by(simplified(text)) is not none }

const textbook_numbers: List<Text> = List.filled_by(6, n => n + 1).flat_map(n => {
  forms: List<Text> = ["{n}", "-{n}", "1/{n}", "ln({n})", "sqrt({n})", "exp({n})", "sin({n})"]
  forms
})

test "a divisor isn't refused for being 0 at one value of a parameter" {
  number = textbook_numbers[each(0..textbook_numbers.size)]
  expect may_divide_by(each("a - ({number})", "exp(a) - ({number})", "a*b - b*({number})"))
}

test "a divisor isn't refused for being 0 on one side of a boundary" {
  side = each("a", "-a", "a - 1", "1 - a", "a - b", "b - a", "a*b", "-a*b", "a + b + c")
  expect may_divide_by("sqrt(({side})^2) - ({side})")
}

// Each of these is 0 wherever the _ is.
const zero_keepers: List<Text> = [
  "_", "a*(_)", "(_)^2", "sin(_)", "ln(_ + 1)", "ln|_ + 1|", "ln|_ - 1|", "exp(_) - 1",
  "cos(_) - 1", "atan(_)", "a*(_) + b*(_)",
]

test "a divisor that's always 0 is refused, whatever it's inside" {
  zero = each(
    "ln(2) + ln(1/2)",
    "sqrt(4) - 2",
    "sqrt(8) - 2*sqrt(2)",
    "a*(b + 1) - a*b - a",
    "ln(a*b) - ln(a) - ln(b)",
  )
  outer = zero_keepers[each(0..zero_keepers.size)]
  inner = zero_keepers[each(0..zero_keepers.size)]
  expect not may_divide_by(outer.replace("_", inner.replace("_", zero)))
}

test "no condition holds at values that make its formula exactly 0" (seed: u64) {
  var rng = random.new(seed)
  for _ in 0..20 {
    formula = samples.formula(edit rng, 1 + rng.below(4))
    var values = model.Point(), known = copy formula
    for name in ["x", "a", "b"] {
      (digits, exponent) = (rng.below(60) - 20, [0, 0, -1, -1, -2, -7, 22, -160][rng.below(8)])
      values[name] = F64.from_decimal(digits, exponent)
      known = replaced(known, name, parse("{digits}*10^({exponent})"))
    }

    // Simplifying may give a value to a formula that has none, and that needn't be 0.
    divides_by_zero = known.has_part(part => {
      part is :power(base, exponent)
        and algebra.simplify(base.pow(exponent)) is :power(inner, _)
        and inner == algebra.zero
    })

    if divides_by_zero or formula.value_at(values) is none { continue }

    difference = formula.minus(algebra.simplify(known))
    for zero in [algebra.simplify(difference), difference.pow(whole(2)), difference.sin()] {
      expect Condition.nonzero(zero).holds_at(values) != true
      expect Condition.positive(zero).holds_at(values) != true
    }
  }
}

// The model's sign has a wide margin, so a test that refused everything wouldn't pass.
test "a condition goes by its formula's sign wherever that's clear" (seed: u64) {
  var rng = random.new(seed)
  formula = algebra.simplify(samples.formula(edit rng, 1 + rng.below(3)))
  for _ in 0..20 {
    var values = model.Point()
    for name in ["x", "a", "b"] {
      values[name] = (rng.float() - 0.3) * F64(10).powi(-rng.below(9))
    }

    sign = model.value_of(formula, "x", values).sign() catch _ { continue }
    expect Condition.nonzero(formula).holds_at(values) == (sign != 0)
    expect Condition.positive(formula).holds_at(values) == (sign > 0)
  }
}

fn holds_at_a(text: Str, a: F64) -> Bool? {
  Condition.nonzero(simplified(text)).holds_at(model.Point.of_pairs([("a", a)]))
}

// Rounding hides a 0 in an exponent's sign, in an underflow, and under a division.
expect holds_at_a("a^(2^60 + 1) + 1", -1.0) == false
expect holds_at_a("a*a*10^300 - 1/10^100", 1e-200) == false
expect holds_at_a("atan(1/(a/5 - 3/5)) + 9", 3.0) == false

// A part that may be 0 does no harm if the whole clearly isn't.
expect holds_at_a("sqrt(a - 1) + 1", 1.0) == true
expect holds_at_a("(a - 1)^2 - 1", 1.0) == true
expect holds_at_a("(-2)^a + 1", 3.0) == true
expect holds_at_a("0^a + 1", 0.0) == true
expect holds_at_a("(a*sin(a))^(1/1000) - 1/4", 0.0) == true
expect holds_at_a("ln(a)", -1.0) is none

// Short whole numbers aren't rounded.
expect Condition.positive(parse("1^(10^40)")).holds_at(Map()) == true
