// A root has no slope where its base is 0. That's harmless for sqrt(x), whose domain ends there.
// But sqrt(x^2) goes on past 0, and has a corner. If an answer holds such a root, its derivative
// may divide by it, and so have a gap where the integrand has a value.

import ./algebra { negative, sum }
import ./derivative
import ./expression { Expression }
import ./fraction { Fraction }
import ./signs

// Only a formula that passes this has to be differentiated to look for a gap.
pub fn may_have_corner(formula: Expression, variable: Str) -> Bool {
  formula.has_part(part => {
    part is :power(base, exponent)
      and not is_at_least(exponent, 1)
      and is_root_that_may_touch_zero(base, exponent, variable)
  })
}

// Whether the result's derivative may have no value at a point inside the integrand's domain.
pub fn leaves_gap(result: Expression, integrand: Expression, variable: Str) -> Bool {
  derivative.of(result, variable).has_part(part => {
    part is :power(base, exponent)
      and not signs.is_never_negative(exponent)
      and is_root_that_may_touch_zero(base, exponent, variable)
      and not has_same_gap(integrand, base, exponent)
  })
}

fn is_at_least(formula: Expression, least: Int) -> Bool {
  formula is :number(number) and number.compare(Fraction.whole(least)) >= 0
}

fn is_root_that_may_touch_zero(base: Expression, exponent: Expression, variable: Str) -> Bool {
  is_whole = exponent is :number(number) and number.is_whole()
  not is_whole
    and base.mentions(variable)
    and not exponent.mentions(variable)
    and not signs.is_positive(base)
    and not crosses_at_every_zero(base, variable)
}

// Whether the integrand has no value either, wherever base^exponent divides by 0.
fn has_same_gap(integrand: Expression, base: Expression, exponent: Expression) -> Bool {
  integrand.has_part(part => match part {
    :power(other, lower) if other == base => {
      algebra.is_denominator(part) or is_at_least(sum([copy exponent, negative(lower)]), 0)
    }
    :call(:ln | :ln_abs, argument) => argument == base or algebra.base_of(argument) == base
    else => false
  })
}

// False means "not known".
fn crosses_at_every_zero(formula: Expression, variable: Str) -> Bool {
  match formula {
    :call(:sin | :cos, angle) => never_turns(angle, variable)
    // An even power only turns where it's 0, and there the number keeps the sum away from 0.
    :sum([term, :number(_)])
      if algebra.factors_of(term).filter(factor => factor.mentions(variable))
        is [:power(base, :number(_))] => never_turns(base, variable)
    else => never_turns(formula, variable)
  }
}

// Whether the formula's shape shows that it has no highest or lowest point inside its domain.
// allow(may-not-terminate): it walks the tree.
fn never_turns(formula: Expression, variable: Str) -> Bool {
  if derivative.linear_slope(formula, variable) is not none { return true }

  [part] = formula.parts().filter(each => each.mentions(variable)) else return false
  keeps_order = match formula {
    :sum(_) | :product(_) | :call(:exp | :ln, _) => true
    :power(_, :number(exponent)) => not exponent.is_even()
    :power(_, exponent) => exponent.mentions(variable)
    else => false
  }

  keeps_order and never_turns(part, variable)
}
