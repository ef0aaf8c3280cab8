// Multiplies out products and powers of sums.

import big { Integer }
import ./algebra { RunningSum, one, product, terms_of }
import ./budget { Budget }
import ./expression { Expression }
import ./fraction { Fraction }

// The binomial coefficients of a higher power would alone fill more than 80 GB.
pub const max_exponent = 1_000_000

// Whether a simplified tree is a polynomial in the variable. Its coefficients may be any constants.
pub fn is_polynomial(formula: Expression, variable: Str) -> Bool {
  match formula {
    :symbol(_) => true
    :sum(parts) | :product(parts) => parts.all(part => is_polynomial(part, variable))
    :power(base, exponent) if is_natural(exponent) => is_polynomial(base, variable)
    else => not formula.mentions(variable)
  }
}

pub fn is_natural(exponent: Expression) -> Bool {
  exponent is :number(number) and number.is_whole() and number.is_positive()
}

// Each product of two terms takes a step. Returns none if they run out, or an exponent is too high.
// Constants and the arguments of functions are left as they are.
pub fn multiply_out(formula: Expression, variable: Str, edit budget: Budget) -> Expression? {
  if not has_sum(formula, variable) { return formula }

  match formula {
    :sum(terms) => {
      var total = RunningSum.new()
      for term in terms { total.add(try multiply_out(term, variable, edit budget)) }
      total.total()
    }
    :product(factors) => {
      var total = product(factors.filter(factor => not has_sum(factor, variable)))
      for factor in factors {
        if not has_sum(factor, variable) { continue }
        next = try multiply_out(factor, variable, edit budget)
        total = try multiplied(total, next, edit budget)
      }

      total
    }
    :power(base, :number(exponent)) => {
      raised(try multiply_out(base, variable, edit budget), try exponent.to_int(), edit budget)
    }
    else => formula
  }
}

// Whether there's a sum to multiply out.
pub fn has_sum(formula: Expression, variable: Str) -> Bool {
  match formula {
    :sum(_) => formula.mentions(variable)
    :product(factors) => factors.any(factor => has_sum(factor, variable))
    :power(base, exponent) => is_natural(exponent) and has_sum(base, variable)
    else => false
  }
}

fn multiplied(take first: Expression, second: Expression, edit budget: Budget) -> Expression? {
  left = terms_of(first)
  right = terms_of(second)
  if not budget.spend(left.size * right.size) { return none }

  var total = RunningSum.new()
  for a in left {
    for b in right { total.add(product([a, b])) }
  }

  total.total()
}

// Applies the binomial theorem to the first term and the rest.
fn raised(base: Expression, exponent: Int, edit budget: Budget) -> Expression? {
  :sum(terms) = base else return algebra.power(base, expression.whole(exponent))
  if exponent > max_exponent or not budget.spend(exponent) { return none }

  var first_powers: List<Expression> = [one]
  for at in 0..exponent { first_powers.push(product([first_powers[at], terms[0]])) }

  rest = algebra.sum(terms[1..])
  var total = RunningSum.new(), rest_power = one, binomial = Fraction.whole(1)
  for k in 0..=exponent {
    if k > 0 {
      rest_power = try multiplied(rest_power, rest, edit budget)
      growth = Fraction.of(Integer.from_int(exponent - k + 1), Integer.from_int(k))
      binomial = binomial.times(growth else panic("k isn't 0"))
    }

    factor = product([:number(binomial), first_powers[exponent - k]])
    total.add(try multiplied(factor, rest_power, edit budget))
  }

  total.total()
}
