// Identities that turn products of sines and cosines into sums.

import ./algebra {
  base_of, call, exponent_of, factors_of, negative, one, partition_factors, power, product,
  quotient, sum,
}
import ./budget { Budget }
import ./expansion
import ./expression { Expression, whole }
import ./fraction { Fraction }

const two = whole(2)

// Writes sin^2/cos^2 as (1 - cos^2)/cos^2, and likewise for other even powers and for cos over sin.
pub fn by_pythagoras(integrand: Expression) -> Expression? {
  factors = factors_of(integrand)
  for at, factor in factors {
    :power(:call(function, angle), :number(exponent)) = factor else continue
    if function is not :sin | :cos or not exponent.is_even() or exponent.is_negative() { continue }

    partner = Expression.call(if function == :sin { :cos } else { :sin }, angle)
    if factors.any(other => base_of(other) == partner and algebra.is_denominator(other)) {
      square = sum([one, negative(power(partner, two))])
      replacement = power(square, quotient(:number(exponent), two))
      return product(factors[..at] + [replacement] + factors[at + 1..])
    }
  }

  none
}

// Writes each sin^2 among the terms' factors as 1 - cos^2, so sin^2 + cos^2 becomes 1.
// allow(may-not-terminate): it walks the tree.
pub fn without_sine_squares(formula: Expression) -> Expression {
  match formula {
    :sum(_) | :product(_) => algebra.rebuilt(formula, part => without_sine_squares(part))
    :power(:call(:sin, angle), :number(exponent))
        if exponent.to_int() is some(times) and times > 0 => {
      square = sum([one, negative(power(:call(:cos, copy angle), two))])
      product([power(square, whole(times / 2)), power(copy base_of(formula), whole(times % 2))])
    }
    else => formula
  }
}

// Rewrites the integrand so that no term has more than one sine or cosine as a factor. Each use of
// the identity takes a step. Returns none if there's nothing to do, or the steps run out.
pub fn product_to_sum(integrand: Expression, edit budget: Budget) -> Expression? {
  claim if succeeds { times_wave.calls.size == budget.used - old budget.used }

  (waves, rest) = partition_factors(integrand, factor => {
    base_of(factor) is :call(:sin | :cos, _) and expansion.is_plain_natural(exponent_of(factor))
  })

  if waves is not :product(_) | :power(_, _) { return none }

  var total = one
  for factor in factors_of(waves) {
    :number(exponent) = exponent_of(factor) else panic("its exponent is a natural number")
    var left = exponent
    while left.is_positive() {
      terms = algebra.terms_of(total)
      if not budget.spend(terms.size) { return none }

      total = sum(terms.map(term => times_wave(term, base_of(factor))))
      left = left.plus(Fraction.whole(-1))
    }
  }

  algebra.distribute(rest, total)
}

// The term is a number times at most one sine or cosine.
fn times_wave(term: Expression, wave: Expression) -> Expression {
  (number, factors) = algebra.split_number(term)
  ([:call(first, a)], :call(second, b)) = (factors, wave) else return product([term, wave])

  total = sum([a, b])
  difference = sum([a, negative(b)])
  doubled = match (first, second) {
    (:sin, :sin) => sum([call(:cos, difference), negative(call(:cos, total))])
    (:sin, _) => sum([call(:sin, total), call(:sin, difference)])
    (_, :sin) => sum([call(:sin, total), negative(call(:sin, difference))])
    else => sum([call(:cos, total), call(:cos, difference)])
  }

  algebra.distribute(quotient(:number(number), two), doubled)
}
