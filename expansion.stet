// Multiplies out products and powers of sums.

import big { Integer }
import ./algebra { RunningSum, one, product, terms_of }
import ./budget { Budget }
import ./expression { Expression }
import ./fraction { Fraction }
import ./signs

// The binomial coefficients of a higher power would alone fill more than 80 GB.
pub const max_exponent = 1_000_000

// Whether a simplified tree is a polynomial in the variable. Its coefficients may be any constants.
pub fn is_polynomial(formula: Expression, variable: Str) -> Bool {
  is_polynomial_if(formula, variable, exponent => signs.is_natural(exponent))
}

// This also passes an exponent such as 2^70000/2, which would have to be worked out to tell.
pub fn may_be_polynomial(formula: Expression, variable: Str) -> Bool {
  is_polynomial_if(formula, variable, exponent => {
    if exponent is :number(_) { return is_plain_natural(exponent) }
    is_arithmetic(exponent) and not signs.is_never_negative(algebra.negative(exponent))
  })
}

fn is_polynomial_if(formula: Expression, variable: Str, is_degree: fn(Expression) -> Bool) -> Bool {
  match formula {
    :symbol(_) => true
    :sum(parts) | :product(parts) => parts.all(part => is_polynomial_if(part, variable, is_degree))
    :power(base, exponent) if is_degree(exponent) => is_polynomial_if(base, variable, is_degree)
    else => not formula.mentions(variable)
  }
}

// Whether it's made of numbers alone, with no root and no plain division by 0.
fn is_arithmetic(formula: Expression) -> Bool {
  not formula.has_part(part => match part {
    :number(_) | :sum(_) | :product(_) => false
    :power(base, exponent) => base == algebra.zero or (exponent is :number(n) and not n.is_whole())
    :symbol(_) | :call(_, _) | :integral(_, _) => true
  })
}

// Whether it's a natural number that has been worked out, so that a rule can count it down.
pub fn is_plain_natural(exponent: Expression) -> Bool {
  exponent is :number(number) and number.is_whole() and number.is_positive()
}

// Each product of two terms takes a step. Returns none if they run out, or an exponent is too high.
// Constants and the arguments of functions are left as they are.
pub fn multiply_out(formula: Expression, variable: Str, edit budget: Budget) -> Expression? {
  claim if succeeds { product_of_terms.calls.size <= budget.used - old budget.used }
  claim budget.used >= old budget.used

  if not has_sum(formula, variable) { return formula }

  match formula {
    :sum(terms) => {
      var total = RunningSum.new()
      for term in terms { total.add(try multiply_out(term, variable, edit budget)) }
      total.total()
    }
    :product(factors) => {
      var total = product(factors.filter(factor => not has_sum(factor, variable)))
      for factor in factors {
        if not has_sum(factor, variable) { continue }
        next = try multiply_out(factor, variable, edit budget)
        total = try multiplied(total, next, edit budget)
      }

      total
    }
    :power(base, :number(exponent)) => {
      raised(try multiply_out(base, variable, edit budget), try exponent.to_int(), edit budget)
    }
    // It's a power whose exponent is too long to work out.
    else => none
  }
}

// Whether there's a sum to multiply out.
pub fn has_sum(formula: Expression, variable: Str) -> Bool {
  match formula {
    :sum(_) => formula.mentions(variable)
    :product(factors) => factors.any(factor => has_sum(factor, variable))
    :power(base, exponent) => signs.is_natural(exponent) and has_sum(base, variable)
    else => false
  }
}

fn multiplied(take first: Expression, second: Expression, edit budget: Budget) -> Expression? {
  claim if succeeds { product_of_terms.calls.size == budget.used - old budget.used }

  left = terms_of(first)
  right = terms_of(second)
  if not budget.spend(left.size * right.size) { return none }

  var total = RunningSum.new()
  for row, a in left {
    invariant product_of_terms.calls.size == row * right.size

    for column, b in right {
      invariant product_of_terms.calls.size == row * right.size + column

      total.add(product_of_terms(a, b))
    }
  }

  total.total()
}

// This is the work that a step pays for.
fn product_of_terms(a: Expression, b: Expression) -> Expression { product([a, b]) }

// Applies the binomial theorem to the first term and the rest.
fn raised(base: Expression, exponent: Int, edit budget: Budget) -> Expression? {
  claim if succeeds { product_of_terms.calls.size <= budget.used - old budget.used }

  :sum(terms) = base else return algebra.power(base, expression.whole(exponent))
  if exponent > max_exponent or not budget.spend(exponent) { return none }

  var first_powers: List<Expression> = [one]
  for at in 0..exponent {
    first_powers.push(product_of_terms(first_powers[at], terms[0]))
  }

  rest = algebra.sum(terms[1..])
  var total = RunningSum.new(), rest_power = one, binomial = Fraction.whole(1)
  for k in 0..=exponent {
    if k > 0 {
      rest_power = try multiplied(rest_power, rest, edit budget)
      growth = Fraction.of(Integer.from_int(exponent - k + 1), Integer.from_int(k))
      binomial = binomial.times(growth else panic("k isn't 0"))
    }

    factor = product([:number(binomial), first_powers[exponent - k]])
    total.add(try multiplied(factor, rest_power, edit budget))
  }

  total.total()
}
