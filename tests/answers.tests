// Helpers for the tests of whole answers. Each integrates with respect to x.

import random
import ../algebra
import ../antiderivative {
  Answer, Condition, Derivation, Expression, differentiate, integrate, parse, simplify, whole,
}
import ../model { Point }
import ../rules
import ../samples

// Each is a parameter's name and its value.
pub type Values = List<(Text, F64)>

pub fn answer_to(text: Str) -> Answer { integrate(parse(text), "x") }
pub fn derivation_of(text: Str) -> Derivation { answer_to(text).derivation }
pub fn first_rule(text: Str) -> Text { "{derivation_of(text).rule}" }
pub fn steps_used(text: Str) -> Int { answer_to(text).steps_used }

pub fn conditions_hold(text: Str, values: Values) -> Bool {
  answer_to(text).conditions.all(each => each.holds_at(Point.of_pairs(values)) == true)
}

// Tests one of the answer's conditions, which is picked by how it's printed.
pub fn condition_holds(text: Str, values: Values, condition: Str) -> Bool? {
  stated = answer_to(text).conditions.first_where(each => "{each}" == condition)
  (stated else panic("it's stated")).holds_at(Point.of_pairs(values))
}

// Whether the answer is complete, its conditions hold at the values, and it has this slope at x.
pub fn has_slope(text: Str, values: Values, x: F64, slope: F64) -> Bool {
  answer = answer_to(text)
  answer.is_complete()
    and conditions_hold(text, values)
    and value_at(differentiate(answer.formula, "x"), values, x) is some(found)
    and (found - slope).abs() < 1e-12
}

// Whether the answer is complete, its conditions hold at the values, and it rises by this much.
pub fn rises_by(
  text: Str,
  values: Values,
  from: F64,
  to: F64,
  rise: F64,
  tolerance: F64 = 1e-5,
) -> Bool {
  answer = answer_to(text)
  answer.is_complete()
    and conditions_hold(text, values)
    and [from, to].filter_map(x => value_at(answer.formula, values, x)) is [low, high]
    and (high - low - rise).abs() < tolerance
}

fn value_at(formula: Expression, values: Values, x: F64) -> F64? {
  formula.value_at(Point.of_pairs(values + [("x", x)]))
}

// Integrates the text, checks the answer against the model, and prints it.
pub fn integrated(text: Str) -> Text {
  var rng = random.new(1)
  formula = parse(text)
  answer = integrate(formula, "x")
  var points = samples.points(edit rng) + samples.points(edit rng) + samples.corner_points()
  for edit point in points {
    for name in ["c", "g", "k", "n", "y"] { point[name] = samples.parameter(edit rng) }
  }

  _ = check_answer(formula, answer, points)
  "{answer}"
}

// Returns how many points confirmed the answer.
pub fn check_answer(formula: Expression, answer: Answer, points: [Point]) -> Int {
  expect answer.formula == answer.derivation.result
  expect answer.derivation.integrand == simplify(formula)
  expect answer.formula == whole(0)
    or algebra.terms_of(answer.formula).all(term => term.mentions("x"))
  expect rules.is_tidy(answer.formula, "x") or has_root_of_logarithm(answer.formula)
  check_steps(answer.derivation, points)

  usable = allowed(points, answer.conditions)
  rules.check(answer.derivation, usable)
  check_round_trip(formula, answer.formula, "x", usable)
  model.count_equal_slopes(formula, answer.formula, "x", usable)
}

// Only such a root can keep an answer's logarithms from being tidied.
fn has_root_of_logarithm(formula: Expression) -> Bool {
  formula.has_part(part => {
    part is :power(base, exponent)
      and not (exponent is :number(number) and number.is_whole())
      and base.has_part(inner => inner is :call(:ln | :ln_abs, :power(_, _)))
  })
}

// The model finds no slope at a corner, but what `differentiate` returns must have a value there.
fn check_round_trip(integrand: Expression, result: Expression, variable: Str, points: [Point]) {
  inside = points.filter(point => model.is_inside_domain(integrand, variable, point))
  _ = model.count_equal_values(integrand, differentiate(result, variable), inside, variable)
}

fn check_steps(derivation: Derivation, points: [Point]) {
  variable = derivation.variable
  usable = model.renamed(allowed(points, derivation.all_conditions()), variable)
  _ = model.count_equal_slopes(derivation.integrand, derivation.result, variable, usable)
  check_round_trip(derivation.integrand, derivation.result, variable, usable)
  for condition in derivation.conditions {
    expect condition is :nonzero(formula) | :positive(formula) and not formula.mentions(variable)
  }

  for step in derivation.steps { check_steps(step, points) }
}

fn allowed(points: [Point], conditions: [Condition]) -> List<Point> {
  points.filter(point => conditions.all(condition => surely_holds(condition, point) catch _ {
    false
  }))
}

fn surely_holds(condition: Condition, point: Point) -> Bool {
  match condition {
    :nonzero(formula) => model.sample(formula, "x", point).value.sign() != 0
    :positive(formula) => model.sample(formula, "x", point).value.sign() > 0
  }
}
