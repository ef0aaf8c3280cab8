// Differentiation of simplified trees.

part proofs/derivative

import ./algebra { call, minus_one, negative, one, power, product, sum, zero }
import ./exact/dual
import ./exact/meaning {
  Point, depends_on, has_value, have_values, is_slope, product_of, sum_of, value,
}
import ./exact/ratio
import ./expression { Expression, Function }

// Whether the formula has a value, has the variable in no exponent, and doesn't rely on 0^0.
pub spec fn is_smooth(formula: Expression, at: Point) -> Bool {
  has_value(formula, at)
    and (not depends_on(formula, at.variable) or match formula {
      :sum(parts) | :product(parts) => every part in parts { is_smooth(part, at) }
      :power(base, exponent) => {
        is_smooth(base, at)
          and not depends_on(exponent, at.variable)
          and value(base, at).can_raise(value(exponent, at).value.top - 1)
      }
      else => true
    })
}

// Whether it has the shape of a*x + b.
spec fn has_linear_shape(formula: Expression, variable: Str) -> Bool {
  match formula {
    :symbol(_) => true
    :sum(terms) => every term in terms { has_linear_shape(term, variable) }
    :product(factors) => {
      factors.count(factor => depends_on(factor, variable)) <= 1
        and every factor in factors { has_linear_shape(factor, variable) }
    }
    else => not depends_on(formula, variable)
  }
}

// Whether `slope` is right at the point. A line's has to be a constant, and a constant's has to
// be 0.
spec fn is_derivative(slope: Expression, formula: Expression, at: Point) -> Bool {
  is_slope(slope, formula, at)
    and (if has_linear_shape(formula, at.variable) { value(slope, at).is_constant() })
    and (if not depends_on(formula, at.variable) { value(slope, at) == dual.whole(0) })
}

pub fn of(formula: Expression, variable: Str) -> Expression {
  claim every at: Point {
    if at.variable == variable and is_smooth(formula, at) { is_derivative(result, formula, at) }
  }

  proof plain_slopes(formula)
  if not formula.mentions(variable) { return zero }

  match formula {
    :number(_) => zero
    :symbol(_) => one
    :sum(terms) => of_sum(terms, variable)
    :product(factors) => of_product(factors, variable)
    :power(base, exponent) => {
      by_base = of_fixed_power(base, exponent, variable)
      if not exponent.mentions(variable) { return by_base }

      sum([by_base, product([formula, call(:ln, base), of(exponent, variable)])])
    }
    :call(function, argument) => product([of_function(function, argument), of(argument, variable)])
    :integral(integrand, name) if name == variable => integrand
    :integral(integrand, name) => :integral(of(integrand, variable), name)
  }
}

fn of_sum(terms: [Expression], variable: Str) -> Expression {
  claim every at: Point {
    if at.variable == variable and are_smooth(terms, at) {
      has_value(result, at) and is_sum_slope(value(result, at), terms, terms.size, at)
    }
  }

  var slopes = List<Expression>()
  for done, term in terms {
    invariant every at: Point {
      if at.variable == variable and are_smooth(terms, at) {
        have_values(slopes, at) and is_sum_slope(sum_of(slopes, at), terms, done, at)
      }
    }

    slope = of(term, variable)
    proof sum_rule(terms, done, slopes, slope)
    slopes.push(slope)
  }

  sum(slopes)
}

fn of_product(factors: [Expression], variable: Str) -> Expression {
  claim every at: Point {
    if at.variable == variable and are_smooth(factors, at) {
      has_value(result, at) and is_product_slope(value(result, at), factors, factors.size, at)
    }
  }

  var terms = List<Expression>()
  for done, factor in factors {
    invariant every at: Point {
      if at.variable == variable and are_smooth(factors, at) {
        have_values(terms, at) and is_product_slope(sum_of(terms, at), factors, done, at)
      }
    }

    slope = of(factor, variable)
    spec known = slope

    // It's all one product, or a number would be multiplied into a sum that could still cancel.
    term = product(factors[..done] + factors[done + 1..] + [slope])
    proof product_rule(factors, done, terms, known, term)
    terms.push(term)
  }

  sum(terms)
}

// This treats the exponent as a constant.
fn of_fixed_power(base: Expression, exponent: Expression, variable: Str) -> Expression {
  claim every at: Point {
    spec n = value(exponent, at).value.top
    if at.variable == variable
        and is_smooth(base, at)
        and meaning.can_raise(base, exponent, at)
        and value(base, at).can_raise(n - 1) {
      has_value(result, at) and value(result, at).value == value(base, at).raised(n).slope
    }
  }

  factors: List<Expression> = [
    exponent,
    power(base, sum([exponent, minus_one])),
    of(base, variable),
  ]
  proof power_rule(base, exponent, factors)
  product(factors)
}

fn of_function(function: Function, argument: Expression) -> Expression {
  match function {
    :exp => call(:exp, argument)
    :ln | :ln_abs => power(argument, minus_one)
    :sin => call(:cos, argument)
    :cos => negative(call(:sin, argument))
    :atan => power(sum([power(argument, expression.whole(2)), one]), minus_one)
  }
}

// Returns a if the formula is a*x + b, where x is the variable and a and b don't mention it.
pub fn linear_slope(formula: Expression, variable: Str) -> Expression? {
  claim every at: Point {
    if result is some(slope) and at.variable == variable and has_value(formula, at) {
      meaning.equals(slope, at, dual.constant(value(formula, at).slope))
    }
  } by {
    line_is_smooth(formula, at)
  }

  if is_linear(formula, variable) { of(formula, variable) } else { none }
}

pub fn is_linear(formula: Expression, variable: Str) -> Bool {
  claim if result { has_linear_shape(formula, variable) }

  match formula {
    :symbol(_) => true
    :sum(terms) => terms.all(term => is_linear(term, variable))
    :product(factors) => {
      factors.count(factor => factor.mentions(variable)) <= 1
        and factors.all(factor => is_linear(factor, variable))
    }
    else => not formula.mentions(variable)
  }
}

// Returns about how many nodes the derivative can have. The chain rule copies each part once, and
// the product rule copies a product once for each of its factors.
// allow(may-not-terminate): it walks the tree.
pub fn estimated_size(formula: Expression) -> Size {
  copies = if formula is :product(factors) { factors.size } else { 1 }
  copies * formula.size() + formula.parts().sum(part => estimated_size(part))
}
