// Substitutes for an inner function that's a product or a quotient. Its shape isn't enough to go
// by: the simplifier spreads a whole power of one over its factors, and its derivative is a sum
// that can be written in many ways.

import big { Integer, Nat }
import ./algebra {
  base_of, exponent_of, factors_of, is_denominator, minus_one, negative, one, power, product,
  quotient,
}
import ./budget { Budget }
import ./derivative
import ./expansion
import ./expression { Expression }
import ./factoring
import ./fraction { Fraction }
import ./substitution { Substitution }
import ./trigonometry

// Returns the products that are worth trying, for an integrand with no constant factor.
pub fn candidates(integrand: Expression, variable: Str) -> List<Expression> {
  :product(factors) = integrand else return []

  var found = Set.of(spread_over(factors, variable))
  for factor in factors {
    for parts in products_in(factor, variable) {
      // The terms of a plain sum are left to multiplying out, unless they're among the factors too.
      if factor is :sum(_) and not parts.all(part => is_among(part, factors)) { continue }

      found.add(product(parts))
      found.add(root_of(parts, integrand, variable))
    }
  }

  found.keys()
}

fn is_among(part: Expression, factors: [Expression]) -> Bool {
  has_open_sign(part) or factors.any(factor => base_of(factor) == base_of(part))
}

// Returns the factors that mention the variable, for each product that has several.
// allow(may-not-terminate): it walks the tree.
fn products_in(formula: Expression, variable: Str) -> List<List<Expression>> {
  var found = formula.parts().flat_map(part => products_in(part, variable))
  if formula is :product(factors) and factors.count(factor => factor.mentions(variable)) > 1 {
    found.push(factors.filter(factor => factor.mentions(variable)))
  }

  found
}

// Returns the products that some of the factors are a power of, if the others could be their
// derivative.
pub fn spread_over(factors: [Expression], variable: Str) -> List<Expression> {
  below = factors.filter(factor => is_denominator(factor) or has_open_sign(factor))

  // The derivative of a logarithm has a denominator of its own.
  without_arguments = below.filter(factor => {
    not below.any(
      other => base_of(other) is :call(:ln | :ln_abs, argument) and argument == base_of(factor)
    )
  })

  // Otherwise the derivative is likely to be the largest factor that isn't a power.
  largest = factors.find_max_by(factor => {
    if factor is :power(_, _) | :call(:exp, _) { 0 } else { factor.size() }
  })

  var all_but_largest = copy factors
  _ = all_but_largest.remove(largest else panic("a product has factors"))

  [below, without_arguments, all_but_largest].filter_map(group => {
    if group.size < 2 or group.size == factors.size { return none }

    rest = product(factors.filter(factor => not group.has(factor)))
    root = root_of(group, rest, variable)
    is_all_below =
      group.all(factor => below.has(factor)) and group.any(factor => is_denominator(factor))
    inner = if is_all_below { power(root, minus_one) } else { root }
    could_be_slope = if expansion.is_polynomial(inner, variable) {
      expansion.is_polynomial(rest, variable)
    } else {
      factors_of(inner).all(factor => leaves_trace(factor, rest, variable))
    }

    if could_be_slope { inner } else { none }
  })
}

// An exponential doesn't show whether it's above the line or below it.
fn has_open_sign(factor: Expression) -> Bool {
  factor is :call(:exp, _) or exponent_of(factor) is not :number(_)
}

// The derivative of a product keeps each function and root in it, and that of a quotient divides.
fn leaves_trace(factor: Expression, slope: Expression, variable: Str) -> Bool {
  base = base_of(factor)
  if base is :call(:exp, _) { return slope.has_part(part => part is :call(:exp, _)) }
  if base is :call(_, _) { return slope.has_part(part => part == base) }
  if is_denominator(factor) {
    return slope.has_part(part => is_denominator(part) and part.mentions(variable))
  }

  expansion.is_plain_natural(exponent_of(factor))
    or slope.has_part(
      part => base_of(part) == base and not expansion.is_plain_natural(exponent_of(part))
    )
}

// Returns the lowest product that the factors are a whole power of. It only divides by what they
// do, and only takes a root that they or the rest do, so it has a value wherever they all have one.
fn root_of(factors: [Expression], rest: Expression, variable: Str) -> Expression {
  var common = Nat.zero()
  for factor in factors {
    if factor is :call(:exp, _) or not base_of(factor).mentions(variable) { continue }

    common = common.gcd(highest_root(factor, rest))
  }

  scale =
    Expression.number(Fraction.of(Integer.from_int(1), common.to_integer()) else Fraction.whole(1))
  product(factors.map(factor => power(base_of(factor), product([exponent_of(factor), scale]))))
}

// That's 3 for x^3, and 6 if the rest has sqrt(x) in it. It's 3 for x^(3*a) only if the rest has
// x^a or x^(a - 1), since x^a may have no value where x^(3*a) has one.
fn highest_root(factor: Expression, rest: Expression) -> Nat {
  (times, unit) = algebra.split_number(exponent_of(factor))
  base = base_of(factor)
  if unit.is_empty() {
    has_square_root = rest.has_part(part => {
      part is :power(other, :number(exponent))
        and other == base
        and exponent.denominator.to_int() == 2
    })

    return (if has_square_root { times.plus(times) } else { times }).numerator.magnitude
  }

  root = power(base, product(unit))
  lower = quotient(root, base)
  has_root = rest.has_part(part => part == root or part == lower)
  if has_root { times.numerator.magnitude } else { Nat.from_u64(1) }
}

// Divides the integrand by the product's derivative. Returns none if what's left can't be written
// in terms of the product alone. Multiplying out the derivative takes steps.
pub fn attempt(
  integrand: Expression,
  variable: Str,
  inner: Expression,
  new_variable: Str,
  edit budget: Budget,
) -> Substitution? {
  claim budget.used >= old budget.used

  named = NamedProduct { inner, variable, symbol: :symbol(new_variable) }
  Division { outer, above, below } = take named.divide_by_slope(integrand)
  ratio = product(above + below.map(factor => power(factor, minus_one)))
  (split, scale) = named.in_split_form()
  (renamed, left) = named.separate(product(split.factors_of(ratio)))

  var divisors = below + [scale]
  constant = try canceled(left, inner, variable, edit divisors, edit budget)
  Substitution {
    variable: new_variable,
    inner,
    integrand: product([outer, renamed, constant]),
    conditions: try substitution.to_cancel(divisors, above, [variable, new_variable]),
  }
}

// It stands for `outer`, which is already written in the new variable, times the factors above,
// over those below.
data Division { outer: Expression, above: List<Expression>, below: List<Expression> }

fn NamedProduct.divide_by_slope(self, integrand: Expression) -> Division {
  (renamed, left) = @separate(integrand)
  slope = derivative.of(@inner, @variable)
  if left != one {
    (above, below) = (factoring.split_each(left), factoring.split_each(slope))
    return Division { outer: renamed, above, below }
  }

  // No factor is left to be the derivative. But that of sin(x)/cos(x) may be written in terms of
  // it too, and then cancel.
  (above, below) = (factoring.split_each(renamed), factoring.split_each(@apply(slope)))
  Division { outer: one, above, below }
}

// Splitting turns 1 - x into -1 and x - 1, so the product has to be looked for in that form.
// Returns it, and the constant that has come out.
fn NamedProduct.in_split_form(self) -> (NamedProduct, Expression) {
  split = product(factoring.split_each(@inner))
  (core, scale) = algebra.partition_factors(split, factor => factor.mentions(@variable))
  (NamedProduct { inner: core, variable: @variable, symbol: quotient(@symbol, scale) }, scale)
}

// All that a division may leave is part of the derivative, below another way of writing it. This
// returns the constant that they cancel to, and replaces that part of the divisors by its constant
// factors.
fn canceled(
  left: Expression,
  inner: Expression,
  variable: Str,
  edit divisors: List<Expression>,
  edit budget: Budget,
) -> Expression? {
  claim budget.used >= old budget.used

  if left == one { return one }

  (below, written) = algebra.partition_factors(left, factor => is_denominator(factor))
  found = power(below, minus_one)
  for factor in factors_of(found) { _ = divisors.remove(try divisors.find(factor)) }
  if not could_cancel(written, found, inner, variable) { return none }

  bottom = try in_one_form(found, variable, edit budget)
  constant = factoring.quotient(try in_one_form(written, variable, edit budget), bottom)
  if constant.mentions(variable) { return none }

  divisors += factoring.split(bottom).filter(factor => not factor.mentions(variable))
  constant
}

// It's only worth multiplying out if what's written is like what was found in the inner function's
// derivative. Otherwise it would take steps that the other rules may need.
fn could_cancel(written: Expression, found: Expression, inner: Expression, variable: Str) -> Bool {
  is_foreign =
    written.has_part(part => part.mentions(variable) and not leaves_trace(part, found, variable))
  has_degree = not expansion.is_polynomial(inner, variable)
    or expansion.degree(written, variable) == expansion.degree(found, variable)

  expansion.has_sum(found, variable)
    and not is_foreign
    and has_degree
    and expansion.count_sums(written, variable) <= expansion.count_sums(found, variable)
}

// The product and quotient rules leave a sum such as x*(x + 1) + (2*x + 1)*(x + 2) or
// sin(x)^2 + cos(x)^2, where a caller would write what that comes to.
fn in_one_form(formula: Expression, variable: Str, edit budget: Budget) -> Expression? {
  claim budget.used >= old budget.used

  expanded = try expansion.multiply_out(formula, variable, edit budget)
  expansion.multiply_out(trigonometry.without_sine_squares(expanded), variable, edit budget)
}

// The symbol stands for the product, which is the inner function.
type NamedProduct { inner: Expression, variable: Text, symbol: Expression }

// Returns what can be written without the variable, and the other factors as they were.
fn NamedProduct.separate(self, formula: Expression) -> (Expression, Expression) {
  var done = List<Expression>(), left = List<Expression>()
  for factor in take @factors_of(formula) {
    renamed = @apply(factor)
    if renamed.mentions(@variable) { left.push(factor) } else { done.push(renamed) }
  }

  (product(done), product(left))
}

// allow(may-not-terminate): it walks the tree, and taking out a power leaves no larger factor.
fn NamedProduct.apply(self, formula: Expression) -> Expression {
  if formula is :product(_) {
    return product(@factors_of(formula).map(factor => @apply(factor)))
  }

  algebra.rebuilt(formula, part => @apply(part))
}

// Returns the formula's factors, with a power of the symbol for any that are a whole power of the
// inner function.
fn NamedProduct.factors_of(self, formula: Expression) -> List<Expression> {
  factors = algebra.factors_of(formula)
  parts = algebra.factors_of(@inner)
  part = parts.first_where(each => each.mentions(@variable) and each is not :call(:exp, _))
    else return factors
  factor = factors.first_where(each => base_of(each) == base_of(part)) else return factors
  times = quotient(exponent_of(factor), exponent_of(part))
  if times is not :number(number) or not number.is_whole() { return factors }

  // Exponentials are merged, so there the inner function's is only part of a factor.
  rest = algebra.factors_of(product([formula, power(copy @inner, negative(times))]))
  is_all_there = rest.all(each => {
    each == one
      or factors.has(each)
      or (each is :call(:exp, _)
        and factors.any(other => other is :call(:exp, _) and each.size() <= other.size()))
  })

  if is_all_there { rest + [power(copy @symbol, times)] } else { factors }
}
