// What a rule has to assume about the parameters.

import ./algebra { minus_one, negative, sum }
import ./bounds
import ./exact/dual
import ./exact/meaning { Point, has_value, have_values, product_of, value }
import ./expression { Expression, whole }
import ./signs
import ./trial_points { TrialPoints }

// A divisor is tried at this many points before it's taken to be 0 everywhere.
const trials = 24

// Each says that its formula has a value, and what kind. It never mentions the variable.
pub type Condition = nonzero(Expression) | positive(Expression)

pub Condition is Shown {
  fn text(self) -> Text {
    match self {
      :nonzero(formula) => "{formula} != 0"
      :positive(formula) => "{formula} > 0"
    }
  }
}

// Tests the condition in floating point. It doesn't hold if rounding leaves it unclear whether its
// formula is 0. Returns none if the formula has no value there.
pub fn Condition.holds_at(self, values: Map<Text, F64>) -> Bool? {
  formula = match self {
    :nonzero(tested) | :positive(tested) => tested
  }

  _ = try formula.value_at(values)
  value = bounds.of(formula, values) else return false
  value.low > 0.0 or (value.high < 0.0 and self is :nonzero(_))
}

pub spec fn all_hold(conditions: [Condition], at: Point) -> Bool {
  every condition in conditions { holds(condition, at) }
}

pub spec fn holds(condition: Condition, at: Point) -> Bool {
  match condition {
    :nonzero(formula) => has_value(formula, at) and value(formula, at).is_nonzero()
    :positive(formula) => has_value(formula, at) and value(formula, at).value.top > 0
  }
}

// Returns the conditions under which a rule may divide by a constant, leaving out those that are
// plainly true. Returns none if one is plainly false.
// allow(may-not-terminate): each call has less of the divisor, or its sum with the sign fixed.
pub fn to_divide_by(divisor: Expression) -> List<Condition>? {
  claim every at: Point {
    if result is some(conditions) and all_hold(conditions, at) and has_value(divisor, at) {
      value(divisor, at).is_nonzero()
    }
  } by {
    zero_comes_from_parts(divisor, at)
  }

  if signs.is_positive(divisor) { return [] }

  match divisor {
    :number(number) => if number.is_zero() { none } else { [] }
    :product(factors) => {
      var conditions = List<Condition>()
      for done, factor in factors {
        invariant every at: Point {
          if all_hold(conditions, at) and have_values(factors, at) {
            every earlier in factors[..done] { value(earlier, at).is_nonzero() }
          }
        }

        conditions += try to_divide_by(factor)
      }

      conditions
    }
    :power(base, _) => to_divide_by(base)
    // Differentiating a^x brings in ln(a), which the caller's formula didn't need to have a value.
    :call(:ln, argument) => {
      (try to_be_positive(argument)) + (try to_divide_by(sum([copy argument, copy minus_one])))
    }
    // Pi is irrational, so no fraction is a root of these. The simplifier has removed sin(0).
    :call(:sin | :cos, :number(_)) => []
    :call(:atan, argument) => to_divide_by(argument)
    :call(:sin, angle) if to_divide_by(angle) is none => none
    :call(:ln_abs, argument) if to_divide_by(square_less_one(argument)) is none => none
    :sum(_) if algebra.starts_negative(divisor) => to_divide_by(negative(divisor))
    :sum(terms) if seems_to_cancel(terms) or are_all_zero(terms) => none
    else => [:nonzero(divisor)]
  }
}

fn square_less_one(formula: Expression) -> Expression {
  sum([algebra.power(copy formula, whole(2)), copy minus_one])
}

// Floats can't tell this, since they'd only compare one rounding error with another.
fn are_all_zero(terms: [Expression]) -> Bool {
  for term in terms {
    if to_divide_by(term) is not none { return false }
  }

  true
}

proof fn zero_comes_from_parts(formula: Expression, at: Point) {
  claim if has_value(formula, at) and not value(formula, at).is_nonzero() {
    match formula {
      :product(factors) => any factor in factors { not value(factor, at).is_nonzero() }
      :power(base, _) => not value(base, at).is_nonzero()
      else => not dual.whole(-1).times(value(formula, at)).is_nonzero()
    }
  }

  dual.product_is_nonzero(dual.whole(-1), value(formula, at))
  if formula is :product(factors) {
    meaning.product_is_nonzero(meaning.values(factors, at))
  } else if formula is :power(base, exponent) and has_value(formula, at) {
    dual.power_is_nonzero(value(base, at), value(exponent, at).value.top)
  }
}

// A sum such as ln(2) + ln(1/2) is 0, though the simplifier can't tell, and an answer that divided
// by it would never apply. So this tries it at arbitrary points. Floats can't settle the matter,
// but a wrong guess only costs a rule, or states a condition that's never met.
fn seems_to_cancel(terms: [Expression]) -> Bool {
  var has_canceled = false
  for values in TrialPoints(terms.flat_map(term => term.names()), :positive_first, trials) {
    cancels = cancels_at(terms, values) else continue
    if not cancels { return false }
    has_canceled = true
  }

  has_canceled
}

// Whether the terms add up to 0, as far as floats can tell. Returns none if one has no value there.
pub fn cancels_at(terms: [Expression], values: Map<Text, F64>) -> Bool? {
  var total = 0.0, size = 0.0
  for term in terms {
    value = try term.value_at(values)
    total += value
    size += value.abs()
  }

  total.abs() < size * 1e-13
}

pub fn to_be_positive(formula: Expression) -> List<Condition>? {
  if signs.is_positive(formula) { return [] }
  if signs.is_never_negative(negative(formula)) { return none }
  [:positive(formula)]
}

// Leaves out the conditions that the given ones already state, or that a > 0 does, such as a != 0.
pub fn not_implied(conditions: [Condition], given: [Condition]) -> List<Condition> {
  implied = given.flat_map(each => {
    :positive(formula) = each else return List<Condition>()
    to_divide_by(formula) else []
  })

  conditions.filter(each => not given.has(each) and not implied.has(each))
}

// Returns the words that follow a formula, as in ", if a > 0 and a - 1 != 0".
pub fn clause(conditions: [Condition]) -> Text {
  if conditions.is_empty() { return "" }
  ", if {Set.of(conditions).map(each => "{each}").join(" and ")}"
}
