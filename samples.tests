// Random formulas in x, with the parameters a and b, and points to try them at.

import random { Rng }
import ./algebra
import ./budget { Budget }
import ./derivative
import ./expansion
import ./expression { Expression, Function, whole }
import ./formulas { simplified }
import ./model { Point }
import ./parser { parse }

pub fn constant(edit rng: Rng) -> Expression {
  match rng.below(8) {
    0 => :symbol("a")
    1 => :symbol("b")
    2 => whole(rng.below(7) - 3).over(whole(rng.below(2) + 2))
    3 => whole(rng.below(4) - 3)
    else => whole(rng.below(3) + 1)
  }
}

pub fn formula(edit rng: Rng, depth: Int) -> Expression {
  if depth == 0 {
    return if rng.below(4) == 0 { constant(edit rng) } else { :symbol("x") }
  }

  first = formula(edit rng, depth - 1)
  second = formula(edit rng, rng.below(depth))
  match rng.below(14) {
    0 => first.plus(second)
    1 => first.minus(second)
    2 => first.plus(constant(edit rng))
    3 | 4 | 5 => first.times(second)
    6 => constant(edit rng).times(first)
    7 => second.over(first)
    8 | 9 => first.pow(constant(edit rng))
    10 => second.pow(first)
    else => :call(Function.all[rng.below(Function.all.size)], first)
  }
}

// Most parameters get the values at which rules break down, such as 0, 1 and -1.
pub fn points(edit rng: Rng) -> List<Point> {
  var chosen = List<Point>()
  for index in 0..24 {
    x = if index < 4 { awkward_value(edit rng) } else { rng.float() * 6.0 - 3.0 }
    chosen.push(Point.of_pairs([("x", x), ("a", parameter(edit rng)), ("b", parameter(edit rng))]))
  }

  chosen
}

// These are where the exercises have their corners.
pub fn corner_points() -> List<Point> {
  var chosen = List<Point>()
  for x in [-1.0, 0.0, 1.0] {
    for (a, b) in [(0.0, 0.5), (0.0, 2.0), (1.0, 0.75)] {
      chosen.push(Point.of_pairs([("x", x), ("a", a), ("b", b)]))
    }
  }

  chosen
}

pub fn parameter(edit rng: Rng) -> F64 {
  if rng.below(4) == 0 { rng.float() * 6.0 - 3.0 } else { awkward_value(edit rng) }
}

fn awkward_value(edit rng: Rng) -> F64 { [0.0, 0.0, 1.0, -1.0, 2.0, -2.0, 0.5, -0.5][rng.below(8)] }

// A product of the factors that textbooks use, in one inner function and beside its derivative.
// The rules can solve most of these, which isn't so for `formula`.
pub fn exercise(edit rng: Rng) -> Expression {
  inner = if rng.below(2) == 0 {
    Expression.symbol("x")
  } else {
    formula(edit rng, 1 + rng.below(2))
  }

  var factors = List.filled_by(1 + rng.below(3), _ => textbook_factor(edit rng, inner))
  factors.push(derivative.of(algebra.simplify(inner), "x"))
  :product(factors)
}

// An exercise in a root of something that touches 0 without crossing it, as sqrt(x^2) is.
pub fn exercise_with_corner(edit rng: Rng) -> Expression {
  bases = [
    "x^2", "x^4", "(x - 1)^2", "x^2 + a", "x^2 + 2*x + 1", "sin(x)^2", "ln(x)^2", "x^3 + x^2",
  ]
  exponents = ["1/2", "1/2", "1/3", "2/3", "3/2", "b"]
  base = parse(bases[rng.below(bases.size)])
  root = base.pow(parse(exponents[rng.below(exponents.size)]))

  var factors = List.filled_by(1 + rng.below(2), _ => textbook_factor(edit rng, root))
  factors.push(derivative.of(algebra.simplify(base), "x"))
  :product(factors)
}

// Exponentials times a sine or a cosine, or the same in ln(x), which all come around after two
// rounds of parts. The constants are few, so that one often turns up in two places.
pub fn growing_wave(edit rng: Rng) -> Expression {
  constants = ["a", "b", "2", "3", "2*a", "1/a", "sqrt(2)", "exp(1)", "exp(a)", "a + 1"]
  c = List.filled_by(4, _ => "({constants[rng.below(constants.size)]})")
  wave = if rng.below(2) == 0 { "sin" } else { "cos" }
  parse(match rng.below(4) {
    0 => "exp({c[0]}*x + {c[1]})*{wave}({c[2]}*x + {c[3]})"
    1 => "{c[0]}^({c[1]}*x)*{wave}({c[2]}*x + {c[3]})"
    2 => "{c[0]}^x*exp({c[1]}*x)*{wave}({c[2]}*x)"
    else => "x^{c[0]}*{wave}({c[1]}*ln({c[2]}*x))"
  })
}

const inner_factors: List<Text> = [
  "x", "(1 - x)", "(2*x + 3)", "(x^2 + 1)", "ln(x)", "sin(x)", "cos(x)", "exp(x)", "sqrt(x + 2)",
]

// The rules can integrate each of these with respect to the _.
const outer_functions: List<Text> = [
  "1/_", "1/_^2", "1/_^3", "_^3", "exp(_)", "_*exp(_)", "_^2*sin(_)", "ln(_)/_", "ln(_^2)", "_^a",
  "_*sqrt(1 + _)", "(1 + _)/(2 + _)", "_^3*exp(_^2)", "exp(1/_)/_^2",
]

// A function of a product or a quotient, times its derivative. That's one sum, as the product rule
// leaves it or multiplied out, so simplifying merges none of its factors with the others.
pub fn exercise_with_product(edit rng: Rng) -> Expression {
  var factors = copy inner_factors
  rng.shuffle(edit factors)
  inner = "({factors[0]}{if rng.below(2) == 0 { "*" } else { "/" }}{factors[1]})"
  var slope = derivative.of(simplified(inner), "x")
  if rng.below(2) == 0 {
    var budget = Budget.new(100)
    slope = expansion.multiply_out(slope, "x", edit budget) else panic("it's short")
  }

  if slope is not :sum(_) { return exercise_with_product(edit rng) }
  parse(outer_functions[rng.below(outer_functions.size)].replace("_", inner)).times(slope)
}

// An exercise in the logarithm of a power or of a multiple, or in a root of that. Some of these
// logarithms touch 0 without crossing it, as ln(1/cos(x)) does.
pub fn exercise_with_logarithm(edit rng: Rng) -> Expression {
  bases = ["x", "x", "(x - 1)", "(a*x)", "(x^2 + 1)", "cos(x)", "ln(x^2)", "2"]
  exponents = ["1", "2", "3", "(-1)", "(-2)", "(1/2)", "a", "(b + 1)", "x", "(a*x + 1)"]
  power = parse("{bases[rng.below(bases.size)]}^{exponents[rng.below(exponents.size)]}")
  inside = if rng.below(3) == 0 { constant(edit rng).times(power) } else { power }
  logarithm = Expression.call(if rng.below(4) == 0 { :ln_abs } else { :ln }, inside)
  if rng.below(5) == 0 { return logarithm.times(parse("x^{rng.below(4) - 1}")) }

  inner = if rng.below(3) == 0 { logarithm.pow(parse("1/2")) } else { copy logarithm }
  outer = if rng.below(2) == 0 {
    textbook_factor(edit rng, inner)
  } else {
    parse(outer_functions[rng.below(outer_functions.size)].replace("_", "({inner})"))
  }

  outer.times(derivative.of(algebra.simplify(logarithm), "x"))
}

// Each is a line with its factor outside, and the same one multiplied out.
pub const lines: List<(Text, Text)> = [
  ("b*(a - x)", "b*a - b*x"),
  ("b*(x + 3)", "b*x + 3*b"),
  ("(x - a)/b", "x/b - a/b"),
  ("2*b*(a - x)", "2*b*a - 2*b*x"),
  ("1 + a*(b - x)", "1 + a*b - a*x"),
  ("(b + 1)*(x - a)", "b*x + x - a*b - a"),
  ("a*(b*(x + 1) + 2)", "a*b*x + a*b + 2*a"),
]

// Returns a line with some kind of constant outside it, and the same one multiplied out.
pub fn line_with_factor(edit rng: Rng) -> (Text, Text) {
  factors = [
    "b", "(-b)", "2*b", "(-2)*b", "1/b", "b^2", "a*b", "(b + 1)", "sqrt(2)", "sqrt(b)", "exp(b)",
    "ln(b)", "b^a", "(b^2 + 1)",
  ]
  k = factors[rng.below(factors.size)]
  (first, second) = [("a", "-x"), ("x", "3"), ("2*x", "-a")][rng.below(3)]
  ("{k}*({first} + {second})", "{k}*({first}) + {k}*({second})")
}

// Returns a formula in which a _ stands for a line, under two or three powers.
pub fn powers_of_line(edit rng: Rng) -> Text {
  exponents = ["3", "3", "5", "2", "-1", "-3", "1/2", "1/2", "2/3", "-3/2", "a"]
  var text = "_"
  for _ in 0..2 + rng.below(2) { text = "({text})^({exponents[rng.below(exponents.size)]})" }

  shapes = ["P", "P", "x*P", "(_)*P", "P*ln(_)", "P/sqrt(_)", "ln(P)"]
  shapes[rng.below(shapes.size)].replace("P", text)
}

// Returns a factor in which a _ stands for a line.
pub fn factor_of_line(edit rng: Rng) -> Text {
  shapes = [
    "x",
    "x^2",
    "(_)",
    "(_)^2",
    "1/(_)",
    "sqrt(_)",
    "1/sqrt(_)",
    "(_)^a",
    "1/(1 + _)",
    "ln(_)",
    "ln(_)^2",
    "exp(_)",
    "exp(-(_))",
    "exp(3*(_))",
    "exp(b*x)",
    "1/(1 + exp(_))",
    "sin(_)",
    "cos(_)^2",
    "cos(sqrt(_))",
    "1/(1 + sqrt(_))",
    "exp((_)^2)",
    "1/(1 + sqrt(1 - (_)^2))",
  ]
  shapes[rng.below(shapes.size)]
}

fn textbook_factor(edit rng: Rng, inner: Expression) -> Expression {
  var argument = copy inner
  if rng.below(3) == 0 { argument = constant(edit rng).times(argument) }
  if rng.below(4) == 0 { argument = argument.plus(constant(edit rng)) }

  base: Expression = match rng.below(9) {
    0 | 1 | 2 => argument
    3 => constant(edit rng).pow(argument)
    else => :call(Function.all[rng.below(Function.all.size)], argument)
  }

  if rng.below(2) == 0 { base } else { base.pow(constant(edit rng)) }
}

// The numbers in a factor are mostly short.
fn plain_number(edit rng: Rng) -> Text {
  match rng.below(12) {
    0 => "({rng.below(9) - 4}/{2 + rng.below(5)})"
    1 => "({rng.below(3) - 1}*10^{rng.below(30)} + {rng.below(1_000)})"
    else => "({rng.below(9) - 4})"
  }
}

fn number_or_parameter(edit rng: Rng) -> Text {
  forms = [
    "a", "b", "a", "b", "(-a)", "a^2", "(-b^2)", "(2*a)", "(a + b)", "(1/b)", "(a*b)", "(a - 1)",
  ]
  if rng.below(2) == 0 { forms[rng.below(forms.size)] } else { "({rng.below(7) - 3})" }
}

fn polynomial_text(degree: Int, edit rng: Rng, has_parameters: Bool) -> Text {
  lower = List.filled_by(degree, n => {
    "{if has_parameters { number_or_parameter(edit rng) } else { plain_number(edit rng) }}*x^{n}"
  })

  leading = ["1", "1", "1", "(-1)", "2", "(3/2)", if has_parameters { "a" } else { "7" }]
  "({(lower + ["{leading[rng.below(leading.size)]}*x^{degree}"]).join(" + ")})"
}

fn multiplied_out(take formula: Expression) -> Expression {
  var budget = Budget.new(1_000_000)
  expansion.multiply_out(algebra.simplify(formula), "x", edit budget) else panic("it's short")
}

// Its bottom is a product of lines and quadratics, which may repeat. With plain numbers, both
// degrees are up to 12 and some factors are multiplied together. With parameters, they're up to 6.
pub fn quotient(edit rng: Rng, has_parameters: Bool) -> Expression {
  most = if has_parameters { 6 } else { 12 }
  var left = 1 + rng.below(most), apart = List<Expression>(), together = List<Expression>()
  while left > 0 {
    degree = 1 + rng.below(min(left, 2))
    times = if rng.below(3) == 0 { 1 + rng.below(left / degree) } else { 1 }
    factor = parse("{polynomial_text(degree, edit rng, has_parameters)}^{times}")
    if has_parameters or rng.below(2) == 0 { apart.push(factor) } else { together.push(factor) }
    left -= degree * times
  }

  var top = parse(polynomial_text(rng.below(most - 1), edit rng, has_parameters))
  if rng.below(4) == 0 and apart.first() is some(:power(common, _)) {
    top = multiplied_out(top.times(common))
  } else if rng.below(4) == 0 {
    top = parse(polynomial_text(most, edit rng, has_parameters))
  }

  top.over(:product(apart + [multiplied_out(:product(together))]))
}

// It has short numbers, and one or two factors below.
pub fn small_quotient(edit rng: Rng) -> Expression {
  factors = [
    "x", "(x + 1)", "(2*x - 3)", "(x - 1)^2", "(x^2 + 1)", "(x^2 - 2)", "(x^2 + x + 1)^2",
    "(x + a)",
  ]
  tops = ["1", "x", "x^3", "(x + 2)", "(x^2 - 3*x + b)"]
  below = List.filled_by(1 + rng.below(2), _ => factors[rng.below(factors.size)])
  parse("{tops[rng.below(tops.size)]}/({below.join("*")})")
}
