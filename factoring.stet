// Takes out what the terms of a sum have in common, so that multiples of one sum look alike.

import ./algebra { base_of, exponent_of, minus_one, power, product }
import ./expression { Expression }
import ./fraction { Fraction }

// Returns factors whose product is the given one. They're left apart, since the simplifier would
// multiply a number back into a sum. For 2*x^2 + 4*x they're x, 2 and x + 2.
pub fn split(factor: Expression) -> List<Expression> {
  exponent = exponent_of(factor)
  if base_of(factor) is :sum(terms) and exponent is :number(number) and number.is_whole() {
    return split_sum(terms).map(part => power(part, exponent))
  }

  [factor]
}

// Divides so that multiples of one sum cancel: (2*a - 2*x)/(a*k - k*x) is 2/k.
pub fn quotient(dividend: Expression, divisor: Expression) -> Expression {
  product(split_each(dividend) + split_each(divisor).map(factor => power(factor, minus_one)))
}

// Splits each factor, and then what that takes out, which may be a sum too.
pub fn split_each(formula: Expression) -> List<Expression> {
  parts = algebra.factors_of(formula).flat_map(factor => split(factor))
  parts.flat_map(part => algebra.factors_of(part)).flat_map(part => split(part))
}

fn split_sum(terms: [Expression]) -> List<Expression> {
  common = common_factors(terms)
  divisor = power(product(common), minus_one)
  rest = algebra.sum(terms.map(term => product([term, divisor])))
  if rest is not :sum(_) { return common + [rest] }

  leading = Expression.number(algebra.split_number(algebra.terms_of(rest)[0]).0)
  common + [leading, algebra.distribute(power(leading, minus_one), rest)]
}

// Returns the lowest power of each base. A term without that base has its power 0, so denominators
// are taken out too, and no term is left with a new one.
fn common_factors(terms: [Expression]) -> List<Expression> {
  var exponents = Map<Expression, List<Fraction>>()
  for term in terms {
    for factor in algebra.split_number(term).1 {
      if factor is :power(base, :number(exponent)) {
        exponents.get_or_insert(base, []).push(exponent)
      } else {
        exponents.get_or_insert(factor, []).push(Fraction.whole(1))
      }
    }
  }

  exponents.filter_map((base, found) => {
    var lowest = if found.size < terms.size { Fraction.whole(0) } else { found[0] }
    for exponent in found {
      if exponent.compare(lowest) < 0 { lowest = exponent }
    }

    if lowest.is_zero() { none } else { power(base, :number(lowest)) }
  })
}
