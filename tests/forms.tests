// Whether a quadratic with parameters gets an arctangent or logarithms.

import random
import ../algebra
import ../antiderivative { integrate, parse }
import ../formulas { simplified }
import ../model { Point }
import ../samples
import ./answers { Values, check_answer, conditions_hold, has_slope, integrated, rises_by }

test "a quadratic's form serves either sign if it can, and else suits positive parameters" {
  expect conditions_hold(each("1/(x^2 + a^2)", "1/(a*x - x^2)"), [("a", -2.0)])

  drag = "1/(g - k*x^2)"
  expect has_slope(drag, [("g", 8.0), ("k", 2.0)], x: 1.0, slope: 1.0 / 6.0)
  expect has_slope(drag, [("g", 8.0), ("k", 2.0)], x: 3.0, slope: -0.1)
  expect not conditions_hold(drag, [("g", 8.0), ("k", -2.0)])

  negative: Values = [("a", -1.0), ("b", 2.0), ("c", -5.0)]
  expect has_slope("1/(a*x^2 + b*x + c)", negative, x: 1.0, slope: -0.25)
}

fn has_arctangent(constant: Str) -> Bool {
  answer = integrate(parse("1/(x^2 + {constant})"), "x")
  expect answer.is_complete()
  "{answer}".contains("atan")
}

test has_arctangent {
  "a*b"                => true
  "-a - 10^400*b"      => false
  "-a^2 + a*b - b^2"   => false
  "-c*(a - b)^6"       => false
  "ln(2) - 1"          => false
  // Being positive doesn't settle these.
  "a - b"              => true
  "a - 10^30*b"        => true
  "-(a - 10)*(a - 11)" => true
  "-ln(a)"             => true
}

test "two quadratics don't get forms whose conditions can't both be met" {
  text = each("1/((x^2 + a - b)*(x^2 + b - a))", "1/(x^2 + a - b) + 1/(x^2 + 2*b - 2*a)")
  expect not integrated(text).contains("integral")
  expect conditions_hold(text, [("a", 2.0), ("b", 1.0)])
    or conditions_hold(text, [("a", 1.0), ("b", 2.0)])
}

test "a quadratic gets its other form if the usual one would leave the formula with no value" {
  (text, root, expected, clause) = each(
    (
      "ln(1 - x^2 - y^2)",
      "sqrt(1 - y^2)",
      "x*ln(1 - x^2 - y^2) - 2*x + _*ln|_ + x| - _*ln|_ - x|",
      ", if -y^2 + 1 > 0",
    ),
    (
      "sqrt(b^2 - 4*a*c)/(a*x^2 + b*x + c)",
      "sqrt(b^2 - 4*a*c)",
      "ln|2*a*x + b - _| - ln|2*a*x + b + _|",
      ", if -4*a*c + b^2 > 0 and a != 0",
    ),
    ("sqrt(-a)/(x^2 - a)", "sqrt(-a)", "atan(x/_)", ", if -a > 0"),
  )
  expect integrated(text).ends_with(clause)

  point = Point.of_pairs([("a", -2.0), ("b", 0.3), ("c", 1.5), ("x", 0.4), ("y", 0.6)])
  answer = integrate(parse(text), "x").formula
  expect model.count_equal_values(parse(expected.replace("_", root)), answer, [point]) == 1
}

// The usual form leaves these with a value.
test integrated {
  "1/(1 - x^2 - y^2)" => "-atan(x/(y^2 - 1)^(1/2))/(y^2 - 1)^(1/2), if y^2 - 1 > 0"
  "ln(x^2 + y^2 - 1)" => "x*ln(x^2 + y^2 - 1) - 2*x - 2*(-y^2 + 1)*atan(x/(y^2 - 1)^(1/2))/(y^2 - 1)^(1/2), if y^2 - 1 > 0"
}

expect rises_by("sqrt(r^2 - x^2 - y^2)/x", [("r", 5.0), ("y", 3.0)], 1.0, 2.0, 2.57703)
expect rises_by("1/(x*sqrt(1 - x^2 - y^2))", [("y", 0.6)], 0.25, 0.5, 0.979963)
expect rises_by("ln(b*x - x^2 - c)", [("b", 5.0), ("c", 4.0)], 2.0, 3.0, 0.772589)
expect rises_by("ln(-1 - a*x^2)", [("a", -1.0)], 2.0, 3.0, 1.63563)
expect rises_by("(1 - a)^x + 1/(x^2 + a - 1)", [("a", -3.0)], 0.0, 1.0, 1.88939)

fn positive_in(text: Str) -> Text {
  answer = integrate(parse(text), "x")
  expect answer.is_complete()
  answer.conditions.filter(each => each is :positive(_)).map(each => "{each}").join(", ")
}

test positive_in {
  "ln(1 - x^2/a^2 - y^2/b^2)"                      => "b^2 - y^2 > 0"
  "ln(1 - 2^a)/(x^2 + a)"                          => "-a > 0"
  "sqrt(1 - sqrt(a))/(x^2 + a - 1)"                => "-a + 1 > 0"
  "ln(b*exp(x) - exp(2*x) - c)*exp(x)"             => "b^2 - 4*c > 0"
  // Either usual form would do, but not both.
  "sqrt(1 - a - b)/((x^2 + a - 1)*(x^2 + b))"      => "b > 0, -a + 1 > 0"
  "sqrt(1 - a - b)/(x^2 + a - 1) + 1/(x^2 + b)"    => "b > 0, -a + 1 > 0"
  // One quadratic's other form doesn't change the next one's usual form.
  "sqrt(-a)/(x^2 + a) + 1/(x^2 + b*c - b^2 - c^2)" => "-a > 0, b^2 - b*c + c^2 > 0"
  // The usual form has a value for a whole n, or just at a = 2.
  "(1 - a)^n/(x^2 + a - 1)"                        => "a - 1 > 0"
  "sqrt(a - 2)*sqrt(2 - a)/(x^2 + a - 1)"          => "a - 1 > 0"
  // Neither form has a value.
  "sqrt(1 - a)*sqrt(a - 2)/(x^2 + a - 1)"          => "a - 1 > 0"
}

test "a dead end's form isn't held against another term" {
  answer = integrate(parse("ln(x)/(x^2 + b) + sqrt(1 - a - b)/(x^2 + a - 1)"), "x")
  expect "{answer}".ends_with("if a - 1 > 0")
}

test "the form that was tried for a marked term isn't held against a later term" {
  expect integrated("x^2*ln(x)/(x^2 + b) + sqrt(1 - a - b)/(x^2 + a - 1)")
    == "(-a - b + 1)^(1/2)*atan(x/(a - 1)^(1/2))/(a - 1)^(1/2)"
      + " + integral(x^2*ln(x)/(b + x^2), x), if a - 1 > 0"
}

test "a quadratic gets its other form when the variable isn't x" {
  answer = integrate(parse("ln(1 - x^2 - y^2)"), "y")
  expect answer.is_complete() and not "{answer}".contains("atan")
  expect "{answer.conditions}" == "[-x^2 + 1 > 0]"
}

// Each is a quadratic, and the constant that its usual form needs to be positive.
const usual_forms: List<(Text, Text)> = [
  ("x^2 + a", "a"),
  ("x^2 - a", "a"),
  ("x^2 + a - 1000", "a - 1000"),
  ("1 - x^2 - a^2", "a^2 - 1"),
  ("x^2 + a - b", "a - b"),
  ("a - b*x^2", "a*b"),
  ("x^2 + ln(a)", "ln(a)"),
  ("a*x^2 + b*x + c", "4*a*c - b^2"),
]

// Each only has a value if the _ isn't negative.
const needing_a_sign: List<Text> = [
  "sqrt(_)",
  "ln(_)",
  "1/sqrt(_)",
  "(_)^(2/3)",
  "(_)^x",
  "ln((_)^3)",
  "ln(2/(_))",
  "sqrt(_)^2",
  "sin(sqrt(_))",
  "sqrt(_ - k^2)",
  "ln(_ - x^4)",
  "sqrt(_ - (x - k)^2)",
  "ln(_ - exp(x))",
  "sqrt(_ - x) + ln(x)",
  "sqrt(_ - k)*sqrt(k)",
]

test "the usual form is kept just when it leaves the formula a value, however few" (seed: u64) {
  var rng = random.new(seed)
  (quadratic, constant) = usual_forms[rng.below(usual_forms.size)]
  room = ["0", "0", "-1/2", "1/10^30", "10^6"][rng.below(5)]
  other = needing_a_sign[rng.below(needing_a_sign.size)].replace(
    "_",
    "{room} - {1 + rng.below(3)}*({constant})",
  )
  top = ["1", "x^2", "x + 2"][rng.below(3)]
  formula = parse("({top})/({quadratic})^{1 + rng.below(2)} + {other}")

  answer = integrate(formula, "x")
  usual = simplified(constant)
  has_room = room.contains("10")
  expect answer.conditions.has(:positive(usual)) == has_room
  expect has_room or answer.conditions.has(:positive(algebra.negative(usual)))

  var points = samples.points(edit rng)
  for edit point in points {
    for name in ["c", "k"] { point[name] = samples.parameter(edit rng) }
  }

  _ = check_answer(formula, answer, points)
}
