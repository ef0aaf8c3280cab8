// Linear inner functions, whose factor may be written inside them or outside.

import random
import ../antiderivative { integrate, parse }
import ../formulas { simplified }
import ../model { Point }
import ../samples
import ./answers { check_answer, derivation_of, has_slope, integrated, rises_by, steps_used }

// A linear inner function with its factor outside.
test integrated {
  "x*(b*(x + 3))^a"   => "-3*(b*(x + 3))^(a + 1)/(b*(a + 1)) + (b*(x + 3))^(a + 2)/(b^2*(a + 2)), if b != 0 and a + 1 != 0 and a + 2 != 0"
  "x*sqrt((x - a)/b)" => "2*a*b*((-a + x)/b)^(3/2)/3 + 2*b^2*((-a + x)/b)^(5/2)/5, if b != 0"
  "x/(1 + b*(a - x))" => "-a*ln|b*(a - x) + 1|/b - x/b - ln|b*(a - x) + 1|/b^2, if b != 0"
}

test "a line's factor may have either sign" {
  expect has_slope("x*(b*(x + 3))^n", [("b", -2.0), ("n", 0.5)], x: -5.0, slope: -10.0)

  tank = "x^2/sqrt(2*g*(h - x))"
  expect has_slope(tank, [("g", 2.0), ("h", 2.0)], x: 1.0, slope: 0.5)
  expect has_slope(tank, [("g", -2.0), ("h", 2.0)], x: 3.0, slope: 4.5)
}

// Simplifying takes the factor out of a line that's under a power.
test integrated {
  "sqrt((k*(a - x))^3)"   => "-2*(k*(a - x))^(5/2)/(5*k), if k != 0"
  "sqrt((k*a - k*x)^3)"   => "-2*(a*k - k*x)^(5/2)/(5*k), if k != 0"
  "1/sqrt((k*(a - x))^3)" => "2/(k*(k*(a - x))^(1/2)), if k != 0"
}

expect rises_by("sqrt((k*(a - x))^3)", [("k", -2.0), ("a", 1.0)], 2.0, 3.0, 5.26863)

test "a line is put together again beside a line that's multiplied out" {
  text = "x^2*sqrt((k*x)^3)*ln(k*a - k*x)"
  expect integrated(text).ends_with(", if k != 0 and a*k > 0") and steps_used(text) == 207
  expect rises_by(text, [("k", 1.0), ("a", 4.0)], 1.0, 2.0, 4.03006)
}

test "a root of a multiple of a cube is solved, whatever the multiple's sign" {
  expect integrated("sqrt(k*x^3)").ends_with(", if k != 0")
  expect rises_by("sqrt(k*x^3)", [("k", 4.0)], 1.0, 4.0, 24.8)
  expect rises_by("sqrt(k*x^3)", [("k", -4.0)], -4.0, -1.0, 24.8)
}

test "a line is put together again when the variable isn't x" {
  expect "{integrate(parse("sqrt((k*(x - t))^3)"), "t")}"
    == "-2*(k*(-t + x))^(5/2)/(5*k), if k != 0"
}

test "a power of a power of a line is solved, whether the line rises or falls" {
  formula = parse(
    each(
      "x*sqrt((k*(a - x))^3)",
      "((k*(a - x))^3)^n",
      "sqrt((2*k*(a - x))^3)",
      "sqrt(((x - a)/k)^3)",
      "sqrt(((k + 1)*(x - a))^3)",
      "((2*k*(x + 1))^(2/3))^(2/3)",
    )
  )
  answer = integrate(formula, "x")
  k = each(2.5, -2.5)
  points = [-3.0, 3.0].map(x => Point.of_pairs([("a", 0.5), ("k", k), ("n", 0.7), ("x", x)]))
  expect answer.is_complete() and check_answer(formula, answer, points) == 1
}

test "how a line is written doesn't decide whether a formula is solved" (seed: u64) {
  var rng = random.new(seed)
  (outside, inside) = samples.lines[rng.below(samples.lines.size)]
  (first, second) = (samples.factor_of_line(edit rng), samples.factor_of_line(edit rng))
  points = samples.points(edit rng)
  var outcomes = Set<Bool>()
  for (one, other) in [(outside, outside), (inside, inside), (outside, inside)] {
    formula = parse("{first.replace("_", one)}*{second.replace("_", other)}")
    answer = integrate(formula, "x")
    outcomes.add(answer.is_complete())
    _ = check_answer(formula, answer, points)
  }

  expect outcomes.size == 1
}

test "how a line under several powers is written doesn't decide whether it's solved" (seed: u64) {
  var rng = random.new(seed)
  (outside, inside) = samples.line_with_factor(edit rng)
  shape = samples.powers_of_line(edit rng)
  points = samples.points(edit rng)
  var outcomes = List<Bool>()
  for line in [outside, inside] {
    formula = parse(shape.replace("_", line))
    answer = integrate(formula, "x")
    outcomes.push(answer.is_complete())
    _ = check_answer(formula, answer, points)
  }

  // Simplifying makes ((k*a - k*x)^3)^(2/3) a square, and forgets that the line isn't negative.
  has_lost_sign = simplified(shape.replace("_", inside))
    .has_part(part => { part is :power(:power(base, _), _) and base.mentions("x") })

  expect outcomes[0] == outcomes[1] or (outcomes[0] and has_lost_sign)
}

// This test and the next are the exceptions to rule 8 in NOTES.md.
test "a line's form decides if simplifying takes a number out of its root" {
  expect derivation_of("1/(1 + (2*k*(a - x))^(3/2))").rule == :unsolved(:no_rule)

  multiplied_out = "1/(1 + (2*k*a - 2*k*x)^(3/2))"
  expect integrated(multiplied_out).ends_with(", if k != 0")
  expect rises_by(multiplied_out, [("k", 2.0), ("a", 1.0)], 0.0, 0.75, 0.175123)
}

test "a line's form decides if simplifying forgets that it isn't negative" {
  expect integrated("sqrt(((k*(a - x))^3)^(2/3))") == "-k*(a - x)^2/2, if k != 0"
  expect derivation_of("sqrt(((k*a - k*x)^3)^(2/3))").rule == :unsolved(:no_rule)
}

test "an even power of a line is solved beside the line, whatever its factor" {
  (shape, line) = each(
    ("(_)*(((_)^(-3))^2)^(2/3)", "sqrt(b)*(a - x)"),
    ("(((_)^2)^(2/3))^(-3/2)", "-2*b*(a - x)"),
    ("(_)*sqrt((_)^2)^(-3/2)", "sqrt(2)*(2*x - a)"),
  )
  expect not integrated(shape.replace("_", line)).contains("integral")
}

// This has a value on no interval, and an answer with sqrt(-2) in it would have none at all.
expect not integrate(parse("sqrt(-2*x^(3/2))"), "x").is_complete()

test "a tower of powers isn't put together again" {
  tower = "(2*x^3)^(".repeat(22) + "x" + ")".repeat(22)
  expect derivation_of(tower).rule == :unsolved(:no_rule)
}

test "a line that's put together again doesn't take the steps that another term needs" {
  (line, other) = ("sqrt((k*(a - x))^3)", "x^2*(b*(x + 3))^(a + n + 1)")
  formula = parse("{line} + {other}")
  enough = integrate(formula, "x").steps_used
  expect integrate(formula, "x", enough - 1).unsolved() == [simplified("integral({line}, x)")]
}
