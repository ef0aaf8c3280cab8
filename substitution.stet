// Spots an inner function beside its own derivative, and rewrites the integral in terms of it.

import ./algebra {
  base_of, exponent_of, factors_of, minus_one, negative, one, power, product, quotient, sum,
}
import ./condition { Condition }
import ./derivative
import ./expansion
import ./expression { Expression, whole }
import ./factoring
import ./signs

// The new variable stands for `inner`, and `integrand` is written in it.
pub data Substitution {
  variable: Text,
  inner: Expression,
  integrand: Expression,
  conditions: List<Condition>,
}

// Returns the inner functions that are worth trying.
pub fn candidates(integrand: Expression, variable: Str) -> List<Expression> {
  var found = Set<Expression>()
  for factor in factors_of(integrand) {
    if base_of(factor) is :call(function, argument) and function != :exp {
      found.add(base_of(factor))

      // An odd power of a sine is the derivative of the cosine, times a polynomial in it.
      if function is :sin | :cos and factor is :power(_, _) {
        found.add(:call(if function == :sin { :cos } else { :sin }, argument))
      }
    }

    add_inner_parts(factor, variable, edit found)
  }

  found.keys()
}

// allow(may-not-terminate): it walks the tree.
fn add_inner_parts(formula: Expression, variable: Str, edit found: Set<Expression>) {
  // The table copes with a linear part, unless it's under a power or a logarithm.
  for at, part in formula.parts() {
    if not part.mentions(variable) or part is :symbol(_) { continue }

    is_enclosed = at == 0 and formula is :power(_, _) | :call(:ln | :ln_abs, _)
    if is_enclosed or derivative.linear_slope(part, variable) is none { found.add(part) }
    add_inner_parts(part, variable, edit found)
  }
}

// Divides the integrand by the inner function's derivative. Returns none if what's left can't be
// written in terms of the inner function alone.
pub fn attempt(
  integrand: Expression,
  variable: Str,
  inner: Expression,
  new_variable: Str,
) -> Substitution? {
  renaming = try Renaming.of(inner, variable, new_variable)
  above = renaming.split_factors(integrand)
  below = renaming.split_factors(derivative.of(inner, variable))

  to_divide = try to_cancel(below, above, [variable])
  rewritten = renaming.apply(product(above + below.map(factor => power(factor, minus_one))))
  if rewritten.mentions(variable) { return none }

  conditions = Set.of(to_divide + renaming.conditions).keys()
  Substitution { variable: new_variable, inner, integrand: rewritten, conditions }
}

// Returns the conditions for dividing the factors above by those below.
pub fn to_cancel(below: [Expression], above: [Expression], variables: [Str]) -> List<Condition>? {
  var conditions = Set<Condition>()
  for factor in below {
    if not variables.any(variable => factor.mentions(variable)) {
      conditions.extend(try condition.to_divide_by(factor))
    } else if may_vanish(factor) and not above.any(each => base_of(each) == base_of(factor)) {
      return none  // Dividing by it would give the answer a gap that the integrand doesn't have.
    }
  }

  conditions.keys()
}

fn may_vanish(factor: Expression) -> Bool {
  not algebra.is_denominator(factor) and not signs.is_positive(factor)
}

// If u = a*core + b, then `core` can be replaced by `core_value`, which is (u - b)/a.
type Renaming {
  variable: Text,
  inner: Expression,
  symbol: Expression,
  core: Expression,
  core_value: Expression,
  conditions: List<Condition>,
}

fn Renaming.of(inner: Expression, variable: Str, new_variable: Str) -> Renaming? {
  symbol = Expression.symbol(new_variable)
  terms = algebra.terms_of(inner)
  offset = sum(terms.filter(term => not term.mentions(variable)))
  varying = sum(terms.filter(term => term.mentions(variable)))
  (core, scale) = algebra.partition_factors(varying, factor => factor.mentions(variable))
  core_value = quotient(sum([symbol, negative(offset)]), scale)
  Renaming {
    variable,
    inner,
    symbol,
    core,
    core_value,
    conditions: try condition.to_divide_by(scale),
  }
}

// The inner function and its multiples are kept whole, so that they can still be recognized.
fn Renaming.split_factors(self, formula: Expression) -> List<Expression> {
  factors_of(formula).flat_map(factor => {
    is_kept = base_of(factor) == @inner or @as_multiple(base_of(factor)) is not none
    if is_kept { List.filled(1, factor) } else { factoring.split(factor) }
  })
}

// The simplifier multiplies a number into a sum, so 2*x^2 + 2*x + 1 has to be seen as 2*core + 1.
fn Renaming.as_multiple(self, formula: Expression) -> Expression? {
  :sum(units) = @core else return none
  :sum(terms) = formula else return none
  if terms.count(term => term.mentions(@variable)) != units.size { return none }

  (varying, constants) = algebra.partition(terms, term => term.mentions(@variable))
  times = quotient(varying[0], units[0])
  if times is not :number(_) or algebra.distribute(times, @core) != sum(varying) { return none }
  sum([product([times, @core_value])] + constants)
}

fn Renaming.apply(self, formula: Expression) -> Expression {
  if formula == @inner { return copy @symbol }
  if whole_power_of(@core, formula) is some(exponent) { return power(copy @core_value, exponent) }
  if @as_multiple(formula) is some(multiple) { return multiple }

  // The square of a sine is 1 minus the square of the cosine, and the other way around.
  if formula is :power(:call(:sin | :cos, angle), :number(exponent))
      and exponent.is_even()
      and @core is :call(:sin | :cos, core_angle)
      and angle == core_angle {
    square = sum([one, negative(power(copy @core_value, whole(2)))])
    return power(square, quotient(:number(exponent), whole(2)))
  }

  algebra.rebuilt(formula, part => @apply(part))
}

// Returns n if the formula is core^n and n is whole, as x^6 is (x^2)^3 and exp(2*x) is exp(x)^2.
fn whole_power_of(core: Expression, formula: Expression) -> Expression? {
  ratio = if core is :call(:exp, unit) and formula is :call(:exp, multiple) {
    quotient(multiple, unit)
  } else if base_of(core) == base_of(formula) {
    if formula == core { one } else { quotient(exponent_of(formula), exponent_of(core)) }
  } else {
    return none
  }

  if ratio is :number(number) and number.is_whole() { ratio } else { none }
}

// Puts the inner function back in place of the new variable.
pub fn Substitution.undo(self, formula: Expression) -> Expression {
  if formula is :symbol(name) and name == @variable { return copy @inner }
  algebra.rebuilt(formula, part => @undo(part))
}

// Keeps the substitutions that make the integrand easier, starting with the one that does so most.
pub fn easiest_first(
  take changes: List<Substitution>,
  integrand: Expression,
  variable: Str,
) -> List<Substitution> {
  before = difficulty(integrand, variable)
  changes.retain(change => difficulty(change.integrand, change.variable) < before)
  changes.sort_by(change => difficulty(change.integrand, change.variable))
  changes
}

// A substitution has to lower this, or two of them could undo each other forever. It counts the
// parts that aren't polynomial, twice if more than the variable is inside, and then all the parts.
// allow(may-not-terminate): it walks the tree.
fn difficulty(formula: Expression, variable: Str) -> (Int, Int) {
  if not formula.mentions(variable) { return (0, 0) }

  parts = formula.parts().filter(part => part.mentions(variable))
  is_awkward = formula is :call(_, _)
    or (formula is :power(_, exponent) and not expansion.is_plain_natural(exponent))

  var awkward = 0, size = 1
  if is_awkward {
    awkward = if parts is [:symbol(_)] { 1 } else { 2 }
  }

  for part in parts {
    (part_awkward, part_size) = difficulty(part, variable)
    awkward += part_awkward
    size += part_size
  }

  // A constant factor makes no difference, since it's moved outside.
  if formula is :product(_) and parts.size == 1 { size -= 1 }
  (awkward, size)
}
