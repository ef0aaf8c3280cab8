// A root has no slope where its base is 0. That's harmless for sqrt(x), whose domain ends there.
// But sqrt(x^2) goes on past 0, and has a corner. If an answer holds such a root, its derivative
// may divide by it, and so have a gap where the integrand has a value.

import ./algebra { negative, sum }
import ./condition { Condition }
import ./derivative
import ./expression { Expression }
import ./factoring
import ./fraction { Fraction }
import ./signs

// Only a formula that passes this has to be differentiated to look for a gap.
pub fn may_have_corner(formula: Expression, variable: Str) -> Bool {
  formula.has_part(part => {
    part is :power(base, exponent)
      and not is_at_least(exponent, 1)
      and is_root_that_may_touch_zero(base, exponent, variable)
  })
}

// Returns the bases at whose zeros the result's derivative may have no value, though that's inside
// the integrand's domain.
pub fn gaps(result: Expression, integrand: Expression, variable: Str) -> List<Expression> {
  bases_in(derivative.of(result, variable), part => {
    part is :power(base, exponent)
      and not signs.is_never_negative(exponent)
      and is_root_that_may_touch_zero(base, exponent, variable)
      and not has_same_gap(integrand, base, exponent)
  })
}

// allow(may-not-terminate): it walks the tree.
fn bases_in(formula: Expression, is_wanted: fn(Expression) -> Bool) -> List<Expression> {
  var found = List<Expression>()
  if is_wanted(formula) { found.push(algebra.base_of(formula)) }
  for part in formula.parts() { found += bases_in(part, is_wanted) }
  found
}

// Whether the formula has a corner that a condition would rule out.
pub fn has_avoidable_corner(formula: Expression, variable: Str) -> Bool {
  formula.has_part(part => {
    part is :power(base, exponent)
      and is_root_that_may_touch_zero(base, exponent, variable)
      and to_avoid_corner(base, variable) is not none
  })
}

// Returns conditions under which the base crosses 0 or stays away from it, as x^2 + a does if a
// isn't 0.
// allow(may-not-terminate): it walks the tree.
pub fn to_avoid_corner(base: Expression, variable: Str) -> List<Condition>? {
  if offset_from_turn(base, variable) is some(offset) { return condition.to_divide_by(offset) }

  (varying, scale) = algebra.partition_factors(base, factor => factor.mentions(variable))
  if scale == algebra.one { return to_avoid_zero(base, variable) }

  conditions = if crosses_at_every_zero(varying, variable) {
    []
  } else {
    try to_avoid_corner(varying, variable)
  }

  (try condition.to_divide_by(scale)) + conditions
}

// Returns conditions under which the formula is 0 nowhere.
// allow(may-not-terminate): it walks the tree.
fn to_avoid_zero(formula: Expression, variable: Str) -> List<Condition>? {
  if not formula.mentions(variable) { return condition.to_divide_by(formula) }
  if signs.is_positive(formula) { return [] }

  match formula {
    // It's enough that the constants' sum or any other term isn't 0.
    :sum(terms) if signs.is_never_negative(formula) => {
      (varying, constants) = algebra.partition(terms, term => term.mentions(variable))
      ([sum(constants)] + varying).filter_map(term => to_avoid_zero(term, variable)).first()
    }
    :product(factors) => {
      var conditions = List<Condition>()
      for factor in factors { conditions += try to_avoid_zero(factor, variable) }
      conditions
    }
    :power(base, _) => to_avoid_zero(base, variable)
    else => none
  }
}

fn is_at_least(formula: Expression, least: Int) -> Bool {
  formula is :number(number) and number.compare(Fraction.whole(least)) >= 0
}

fn is_root_that_may_touch_zero(base: Expression, exponent: Expression, variable: Str) -> Bool {
  is_whole = exponent is :number(number) and number.is_whole()
  not is_whole
    and base.mentions(variable)
    and not exponent.mentions(variable)
    and not signs.is_positive(base)
    and not crosses_at_every_zero(base, variable)
}

// Whether the integrand has no value either, wherever base^exponent divides by 0.
fn has_same_gap(integrand: Expression, base: Expression, exponent: Expression) -> Bool {
  integrand.has_part(part => match part {
    :power(other, lower) if other == base or is_multiple(other, base) => {
      algebra.is_denominator(part) or is_at_least(sum([copy exponent, negative(lower)]), 0)
    }
    :power(:product(factors), _) if algebra.is_denominator(part) => {
      factors.any(factor => factor is :power(other, :number(_)) and other == base)
    }
    :call(:ln | :ln_abs, argument) => argument == base or algebra.base_of(argument) == base
    else => false
  })
}

// The simplifier multiplies a number into a sum, which leaves its zeros where they were.
fn is_multiple(formula: Expression, base: Expression) -> Bool {
  formula is :sum(_) and base is :sum(_) and factoring.quotient(formula, base) is :number(_)
}

// False means "not known".
pub fn crosses_at_every_zero(formula: Expression, variable: Str) -> Bool {
  match formula {
    :call(:sin | :cos, angle) => never_turns(angle, variable)
    else =>
      offset_from_turn(formula, variable) is some(:number(_)) or never_turns(formula, variable)
  }
}

// Returns c if the formula is k*u^n + c, where u never turns. An even power only turns where it's
// 0, and there c keeps the sum away from 0.
fn offset_from_turn(formula: Expression, variable: Str) -> Expression? {
  :sum(terms) = formula else return none
  (varying, constants) = algebra.partition(terms, term => term.mentions(variable))
  [term] = varying else return none
  [:power(base, :number(_))] =
    algebra.factors_of(term).filter(factor => factor.mentions(variable)) else return none
  if never_turns(base, variable) { sum(constants) } else { none }
}

// Whether the formula's shape shows that it has no highest or lowest point inside its domain.
// allow(may-not-terminate): it walks the tree.
fn never_turns(formula: Expression, variable: Str) -> Bool {
  if derivative.linear_slope(formula, variable) is not none { return true }

  [part] = formula.parts().filter(each => each.mentions(variable)) else return false
  keeps_order = match formula {
    :sum(_) | :product(_) | :call(:exp | :ln | :atan, _) => true
    :power(_, :number(exponent)) => not exponent.is_even()
    :power(_, exponent) => exponent.mentions(variable)
    else => false
  }

  keeps_order and never_turns(part, variable)
}
