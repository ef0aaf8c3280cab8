// Multiplies out products and powers of sums.

part proofs/expansion

import big { Integer }
import ./algebra { RunningSum, one, product, terms_of }
import ./budget { Budget }
import ./exact/dual { Dual }
import ./exact/meaning {
  Point, equals, has_value, have_values, of_number, product_of, sum_of, value,
}
import ./exact/ratio
import ./expression { Expression }
import ./fraction { Fraction }
import ./scaled { Scaled }
import ./signs

// The binomial coefficients of a higher power would alone fill more than 80 GB.
pub const max_exponent = 1_000_000

// Whether a simplified tree is a polynomial in the variable. Its coefficients may be any constants.
pub fn is_polynomial(formula: Expression, variable: Str) -> Bool {
  is_polynomial_if(formula, variable, exponent => signs.is_natural(exponent))
}

// This also passes an exponent such as 2^70000/2, which would have to be worked out to tell.
pub fn may_be_polynomial(formula: Expression, variable: Str) -> Bool {
  is_polynomial_if(formula, variable, exponent => {
    if exponent is :number(_) { return is_plain_natural(exponent) }
    is_arithmetic(exponent) and not signs.is_never_negative(algebra.negative(exponent))
  })
}

fn is_polynomial_if(formula: Expression, variable: Str, is_degree: fn(Expression) -> Bool) -> Bool {
  match formula {
    :symbol(_) => true
    :sum(parts) | :product(parts) => parts.all(part => is_polynomial_if(part, variable, is_degree))
    :power(base, exponent) if is_degree(exponent) => is_polynomial_if(base, variable, is_degree)
    else => not formula.mentions(variable)
  }
}

// Whether it's made of numbers alone, with no root and no plain division by 0.
fn is_arithmetic(formula: Expression) -> Bool {
  not formula.has_part(part => match part {
    :number(_) | :sum(_) | :product(_) => false
    :power(base, exponent) => base == algebra.zero or (exponent is :number(n) and not n.is_whole())
    :symbol(_) | :call(_, _) | :integral(_, _) => true
  })
}

// Whether it's a natural number that has been worked out, so that a rule can count it down.
pub fn is_plain_natural(exponent: Expression) -> Bool {
  exponent is :number(number) and number.is_whole() and number.is_positive()
}

// Each product of two terms takes a step. Returns none if they run out, or an exponent is too high.
// Constants and the arguments of functions are left as they are.
pub fn multiply_out(take formula: Expression, variable: Str, edit budget: Budget) -> Expression? {
  claim if result is some(expanded) { meaning.keeps_value(formula, expanded) }
  claim if succeeds { product_of_terms.calls.size <= budget.used - old budget.used }
  claim budget.used >= old budget.used

  if not has_sum(formula, variable) { return formula }
  (try multiply_scaled(formula, variable, edit budget)).expression()
}

// The tree is taken apart on the way down, since a copy at each level would make memory grow with
// the square of its depth.
// allow(may-not-terminate): it walks the tree.
fn multiply_scaled(take formula: Expression, variable: Str, edit budget: Budget) -> Scaled? {
  claim every at: Point {
    if result is some(expanded) and has_value(formula, at) {
      expanded.equals(at, value(formula, at))
    }
  }

  claim if succeeds { product_of_terms.calls.size <= budget.used - old budget.used }
  claim budget.used >= old budget.used

  if not has_sum(formula, variable) { return Scaled.of(formula) }

  match take formula {
    :sum(terms) => {
      spec all = terms
      var parts = List<Scaled>()
      for done, term in take terms {
        invariant parts.size == done and budget.used >= old budget.used
        invariant every at: Point {
          if have_values(all, at) {
            (every part in parts { has_value(part.multiple, at) })
              and scaled.values(parts, at) == meaning.values(all[..done], at)
          }
        }

        parts.push(try multiply_scaled(term, variable, edit budget))
      }

      scaled.sum(parts)
    }
    :product(factors) => {
      spec all = factors
      (plain, sums) = algebra.partition(factors, factor => not has_sum(factor, variable))
      proof meaning.product_splits(all, plain, sums)
      spec (first, rest) = (plain, sums)
      var total = Scaled.of(product(plain))
      for done, factor in take sums {
        invariant budget.used >= old budget.used
        invariant every at: Point {
          if have_values(all, at) {
            total.equals(at, product_of(first, at).times(product_of(rest[..done], at)))
          }
        }

        proof meaning.takes_next(rest, done)
        next = try multiply_scaled(factor, variable, edit budget)
        proof scaled.units_multiply(total, next)
        unit = total.unit.times(next.unit)
        total = Scaled {
          unit,
          multiple: try multiplied(take total.multiple, next.multiple, edit budget),
        }
      }

      total
    }
    :power(base, :number(exponent)) => {
      root = try multiply_scaled(base, variable, edit budget)
      raised_scaled(root, try exponent.to_int(), variable, edit budget)
    }
    // It's a power whose exponent is too long to work out.
    else => none
  }
}

fn raised_scaled(take base: Scaled, exponent: Int, variable: Str, edit budget: Budget) -> Scaled? {
  require exponent >= 0
  claim every at: Point {
    if result is some(total) and has_value(base.multiple, at) {
      total.equals(at, base.value(at).raised(exponent))
    }
  }

  claim if succeeds { product_of_terms.calls.size <= budget.used - old budget.used }
  claim budget.used >= old budget.used

  if not has_powers_of_one_form(base.multiple, variable) {
    return Scaled.plain(try raised(base.expression(), exponent, edit budget))
  }

  // It's a sum, so this refuses an exponent that's too high for the unit.
  multiple = try raised(base.multiple, exponent, edit budget)
  proof scaled.unit_is_raised(base, exponent)
  Scaled { unit: base.unit.pow(exponent), multiple }
}

// Whether the powers of its multiples are written alike. The number in a single term may be left as
// a power, and that of a first term such as sqrt(2)*sqrt(a + 1)/3 goes into the sum that's its
// square.
fn has_powers_of_one_form(base: Expression, variable: Str) -> Bool {
  :sum([first, ..]) = base else return false
  if first.mentions(variable) and is_polynomial(first, variable) { return true }

  not first.has_part(part => {
    part is :power(root, exponent)
      and not signs.is_whole(exponent)
      and root.has_part(inner => inner is :sum(_))
  })
}

// Whether there's a sum to multiply out.
pub fn has_sum(formula: Expression, variable: Str) -> Bool {
  match formula {
    :sum(_) => formula.mentions(variable)
    :product(factors) => factors.any(factor => has_sum(factor, variable))
    :power(base, exponent) => signs.is_natural(exponent) and has_sum(base, variable)
    else => false
  }
}

// Returns the most sums that multiplying out has to multiply together, which is 5 for
// x^9*(x + 1)^2*(x^2 + 1)^3. It's infinite if an exponent is too long for a float.
// allow(may-not-terminate): it walks the tree.
pub fn count_sums(formula: Expression, variable: Str) -> F64 {
  if not has_sum(formula, variable) { return 0.0 }

  match formula {
    :sum(terms) => {
      var most = 1.0
      for term in terms { most = max(most, count_sums(term, variable)) }
      most
    }
    :product(factors) => factors.sum(factor => count_sums(factor, variable))
    :power(base, :number(exponent)) if exponent.to_float() is some(times) => {
      times * count_sums(base, variable)
    }
    else => F64.infinity()
  }
}

// Leading terms may cancel, so the true degree may be lower. It's infinite if an exponent is too
// long for a float.
// allow(may-not-terminate): it walks the tree.
pub fn degree(polynomial: Expression, variable: Str) -> F64 {
  if not polynomial.mentions(variable) { return 0.0 }

  match polynomial {
    :symbol(_) => 1.0
    :sum(terms) => {
      var most = 0.0
      for term in terms { most = max(most, degree(term, variable)) }
      most
    }
    :product(factors) => factors.sum(factor => degree(factor, variable))
    :power(base, :number(exponent)) if exponent.to_float() is some(times) => {
      times * degree(base, variable)
    }
    else => F64.infinity()
  }
}

fn multiplied(take first: Expression, second: Expression, edit budget: Budget) -> Expression? {
  claim if result is some(total) { is_product(total, first, second) }
  claim if succeeds { product_of_terms.calls.size == budget.used - old budget.used }

  left = terms_of(first)
  right = terms_of(second)
  if not budget.spend(left.size * right.size) { return none }

  var total = RunningSum.new()
  for row, a in left {
    invariant product_of_terms.calls.size == row * right.size
    invariant every at: Point {
      if have_values(left, at) and have_values(right, at) {
        total.has_value(at) and total.value(at) == sum_of(left[..row], at).times(sum_of(right, at))
      }
    }

    proof next_term_distributes(left, row, second)
    add_multiples(edit total, a, right)
  }

  total.total()
}

fn add_multiples(edit total: RunningSum, factor: Expression, terms: [Expression]) {
  claim every at: Point {
    if (old total).has_value(at) and has_value(factor, at) and have_values(terms, at) {
      total.has_value(at)
        and total.value(at)
          == (old total).value(at).plus(value(factor, at).times(sum_of(terms, at)))
    }
  }

  claim if succeeds { product_of_terms.calls.size == terms.size }

  for done, term in terms {
    proof next_term_distributes(terms, done, factor)
    total.add(product_of_terms(factor, term))
  }
}

// This is the work that a step pays for.
fn product_of_terms(a: Expression, b: Expression) -> Expression {
  claim is_product(result, a, b)

  product([a, b])
}

// Applies the binomial theorem to the first term and the rest.
fn raised(base: Expression, exponent: Int, edit budget: Budget) -> Expression? {
  claim if result is some(total) { is_power(total, base, exponent) }
  claim if succeeds { product_of_terms.calls.size <= budget.used - old budget.used }

  :sum(terms) = base else return algebra.power(base, expression.whole(exponent))
  if exponent > max_exponent or not budget.spend(exponent) { return none }

  first = terms[0]
  first_powers = powers_up_to(first, exponent)
  rest = algebra.sum(terms[1..])
  proof algebra.first_part_splits(terms)
  proof binomial_theorem(first, rest, exponent)
  proof one_is_a_power(rest)
  var total = RunningSum.new(), rest_power = one, binomial = Fraction.whole(1)
  for k in 0..exponent + 1 {
    invariant product_of_terms.calls.size <= budget.used - old budget.used
    invariant is_power(rest_power, rest, max(k - 1, 0))
    invariant of_number(binomial) == dual.whole(choose(exponent, max(k - 1, 0)))
    invariant every at: Point {
      if has_value(base, at) {
        total.has_value(at)
          and total.value(at) == binomial_sum(value(first, at), value(rest, at), exponent, k)
      }
    }

    if k > 0 {
      rest_power = try multiplied(rest_power, rest, edit budget)
      binomial = next_binomial(binomial, exponent, k)
    }

    prove is_power(rest_power, rest, k)
    prove is_power(first_powers[exponent - k], first, exponent - k)
    factor = product([:number(binomial), first_powers[exponent - k]])
    term = try multiplied(factor, rest_power, edit budget)
    prove every at: Point {
      if has_value(base, at) {
        equals(term, at, binomial_term(value(first, at), value(rest, at), exponent, k))
      }
    }

    total.add(term)
  }

  total.total()
}

fn powers_up_to(term: Expression, highest: Size) -> List<Expression> {
  claim result.size == highest + 1 and every n in 0..=highest { is_power(result[n], term, n) }
  claim if succeeds { product_of_terms.calls.size == highest }

  var powers: List<Expression> = [one]
  for done in 0..highest { powers.push(product_of_terms(powers[done], term)) }
  powers
}

// Goes from the binomial coefficient of n and k - 1 to that of n and k.
fn next_binomial(previous: Fraction, n: Size, k: Size) -> Fraction {
  proved require 0 < k <= n and of_number(previous) == dual.whole(choose(n, k - 1))
  claim of_number(result) == dual.whole(choose(n, k))

  growth = Fraction.of(Integer.from_int(n - k + 1), Integer.from_int(k)) else panic("k isn't 0")
  proof binomial_grows(growth, n, k)
  previous.times(growth)
}
