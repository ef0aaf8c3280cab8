// Writes an answer's logarithms as a book does. Putting u = x^3 back into ln|u|/3 gives ln|x^3|/3,
// for example, which is ln|x|.

import ./algebra { call, product, sum }
import ./corners
import ./derivative
import ./exact/meaning { depends_on }
import ./expression { Expression, Function }
import ./signs

// Whether neither rule has anything to change.
pub spec fn are_tidy(formula: Expression, variable: Str) -> Bool {
  exponents_are_out(formula, variable) and match formula {
    :sum(terms) => every term in terms { not hides_constant(term, variable) }
    else => not hides_constant(formula, variable)
  }
}

// Whether no logarithm with the variable in it is that of a power, except inside a mark.
spec fn exponents_are_out(formula: Expression, variable: Str) -> Bool {
  match formula {
    :number(_) | :symbol(_) | :integral(_, _) => true
    :sum(parts) | :product(parts) => every part in parts { exponents_are_out(part, variable) }
    :power(base, exponent) => {
      exponents_are_out(base, variable) and exponents_are_out(exponent, variable)
    }
    :call(function, argument) if function is :ln | :ln_abs and argument is :power(_, _) => {
      not depends_on(argument, variable)
    }
    :call(_, argument) => exponents_are_out(argument, variable)
  }
}

// Whether the term is c*ln(k*u), where only u has the variable in it. The c may be missing.
spec fn hides_constant(term: Expression, variable: Str) -> Bool {
  match term {
    :product(factors) => {
      factors.count(factor => depends_on(factor, variable)) == 1
        and any factor in factors { has_constant_inside(factor, variable) }
    }
    else => has_constant_inside(term, variable)
  }
}

spec fn has_constant_inside(formula: Expression, variable: Str) -> Bool {
  formula is :call(:ln | :ln_abs, :product(factors))
    and depends_on(formula, variable)
    and any factor in factors { not depends_on(factor, variable) }
}

// Takes a simplified antiderivative. Returns none if it has nothing to change, or has to stay as it
// is for its derivative's sake.
pub fn tidied(formula: Expression, variable: Str) -> Expression? {
  claim if result is some(tidy) { are_tidy(tidy, variable) and not are_tidy(formula, variable) }
  claim if result is none {
    are_tidy(formula, variable) or has_untidy_corner(formula, variable)
  }

  if not is_untidy(formula, variable) { return none }

  tidy = rewritten(formula, variable)
  if opens_gap(formula, tidy, variable) { none } else { tidy }
}

// allow(may-not-terminate): each pass takes something out of a logarithm, and puts nothing in.
fn rewritten(take formula: Expression, variable: Str) -> Expression {
  claim are_tidy(result, variable)

  // Each rule may make work for the other, as in ln(a*(b*x)^n).
  var current = formula
  while is_untidy(current, variable) {
    current = without_exponents(without_constant_factors(current, variable), variable)
  }

  current
}

// A derivative may have u/sqrt(u) in it, which is simplified to sqrt(u) while u is ln(1/cos(x)).
// It isn't once u is -ln(cos(x)), and so has no value at 0.
fn opens_gap(before: Expression, after: Expression, variable: Str) -> Bool {
  claim if result { has_untidy_corner(before, variable) }

  if not has_untidy_corner(before, variable) { return false }

  // A gap that was there already does no harm.
  slope = rewritten(derivative.of(solved_part(before, variable), variable), variable)
  corners.gaps(solved_part(after, variable), slope, variable).any(base => {
    not corners.crosses_at_every_zero(without_bars(base), variable)
  })
}

// Whether a term that would change has a root that may touch 0.
pub fn has_untidy_corner(formula: Expression, variable: Str) -> Bool {
  algebra.terms_of(formula).any(term => {
    is_untidy(term, variable) and corners.may_have_corner(term, variable)
  })
}

// A mark doesn't change, and may be far larger than anything that the budget could pay for.
fn solved_part(formula: Expression, variable: Str) -> Expression {
  sum(
    algebra.terms_of(formula).filter(term => not term.marks().any(mark => mark.mentions(variable)))
  )
}

// On each side of the zeros of u, ln|u| turns just where u does. The test for a crossing only knows
// that of ln(u), and teaching it more would change the steps that the search takes.
// allow(may-not-terminate): it walks the tree.
fn without_bars(formula: Expression) -> Expression {
  if formula is :call(:ln_abs, argument) { return without_bars(argument).ln() }
  algebra.rebuilt(formula, part => without_bars(part))
}

pub fn is_untidy(formula: Expression, variable: Str) -> Bool {
  claim result == not are_tidy(formula, variable)

  has_log_of_power(formula, variable) or match formula {
    :sum(terms) => terms.any(term => is_log_of_multiple(term, variable))
    else => is_log_of_multiple(formula, variable)
  }
}

// Whether the term is a constant times a logarithm that has a constant factor inside.
fn is_log_of_multiple(term: Expression, variable: Str) -> Bool {
  claim result == hides_constant(term, variable)

  match term {
    :product(factors) => {
      factors.any(factor => factor is :call(_, _) and is_log_of_multiple(factor, variable))
        and factors.count(factor => factor.mentions(variable)) == 1
    }
    :call(:ln | :ln_abs, :product(factors)) => {
      term.mentions(variable) and factors.any(factor => not factor.mentions(variable))
    }
    else => false
  }
}

fn without_constant_factors(take formula: Expression, variable: Str) -> Expression {
  sum(algebra.terms_of(formula).map(term => without_constant_factor(term, variable)))
}

fn without_constant_factor(term: Expression, variable: Str) -> Expression {
  if not is_log_of_multiple(term, variable) { return term }

  (logarithm, scale) = algebra.partition_factors(term, factor => factor.mentions(variable))
  :call(function, argument) = logarithm else panic("only the logarithm has the variable in it")
  (kept, constant) = algebra.partition_factors(argument, factor => factor.mentions(variable))

  // ln(a*x) has a value for a negative x, if a is negative too.
  product([scale, call(if signs.is_never_negative(constant) { function } else { :ln_abs }, kept)])
}

// allow(may-not-terminate): it walks the tree.
fn has_log_of_power(formula: Expression, variable: Str) -> Bool {
  claim result == not exponents_are_out(formula, variable)

  match formula {
    :number(_) | :symbol(_) | :integral(_, _) => false
    :sum(parts) | :product(parts) => parts.any(part => has_log_of_power(part, variable))
    :power(base, exponent) => {
      has_log_of_power(base, variable) or has_log_of_power(exponent, variable)
    }
    :call(:ln | :ln_abs, :power(_, _)) => formula.mentions(variable)
    :call(_, argument) => has_log_of_power(argument, variable)
  }
}

// This works from the outside in. Otherwise ln(ln(x^3)^2) would become ln(9*ln(x)^2), which is the
// logarithm of a product.
// allow(may-not-terminate): it walks the tree.
fn without_exponents(formula: Expression, variable: Str) -> Expression {
  if not has_log_of_power(formula, variable) { return formula }

  if formula is :call(function, :power(base, exponent)) and function is :ln | :ln_abs {
    logarithm = call(logarithm_for_base(function, exponent, variable), base)
    return product([exponent, logarithm].map(factor => without_exponents(factor, variable)))
  }

  algebra.rebuilt(formula, part => without_exponents(part, variable))
}

// ln(x^2) has a value for a negative x, and so may ln(x^n), but ln(x^3) and ln(x^(1/2)) have none.
// A power with the variable in its exponent needs a positive base.
fn logarithm_for_base(function: Function, exponent: Expression, variable: Str) -> Function {
  match exponent {
    :number(number) if not number.is_even() => function
    else => if exponent.mentions(variable) { :ln } else { :ln_abs }
  }
}
