// Differentiation of simplified trees.

import ./algebra { call, minus_one, negative, one, power, product, sum, zero }
import ./expression { Expression, Function }

pub fn of(formula: Expression, variable: Str) -> Expression {
  if not formula.mentions(variable) { return zero }

  match formula {
    :number(_) => zero
    :symbol(_) => one
    :sum(terms) => sum(terms.map(term => of(term, variable)))
    :product(factors) => {
      var terms = List<Expression>()
      for at, factor in factors {
        // It's all one product, or a number would be multiplied into a sum that could still cancel.
        terms.push(product(factors[..at] + factors[at + 1..] + [of(factor, variable)]))
      }

      sum(terms)
    }
    :power(base, exponent) => {
      by_base = product([exponent, power(base, sum([exponent, minus_one])), of(base, variable)])
      by_exponent = product([formula, call(:ln, base), of(exponent, variable)])
      sum([by_base, by_exponent])
    }
    :call(function, argument) => product([of_function(function, argument), of(argument, variable)])
    :integral(integrand, name) if name == variable => integrand
    :integral(integrand, name) => :integral(of(integrand, variable), name)
  }
}

fn of_function(function: Function, argument: Expression) -> Expression {
  match function {
    :exp => call(:exp, argument)
    :ln | :ln_abs => power(argument, minus_one)
    :sin => call(:cos, argument)
    :cos => negative(call(:sin, argument))
  }
}

// Returns a if the formula is a*x + b, where x is the variable and a and b don't mention it.
pub fn linear_slope(formula: Expression, variable: Str) -> Expression? {
  if is_linear(formula, variable) { of(formula, variable) } else { none }
}

fn is_linear(formula: Expression, variable: Str) -> Bool {
  match formula {
    :symbol(_) => true
    :sum(terms) => terms.all(term => is_linear(term, variable))
    :product(factors) => {
      factors.count(factor => factor.mentions(variable)) <= 1
        and factors.all(factor => is_linear(factor, variable))
    }
    else => not formula.mentions(variable)
  }
}

// Returns about how many nodes the derivative can have. The chain rule copies each part once, and
// the product rule copies a product once for each of its factors.
// allow(may-not-terminate): it walks the tree.
pub fn estimated_size(formula: Expression) -> Size {
  copies = if formula is :product(factors) { factors.size } else { 1 }
  copies * formula.size() + formula.parts().sum(part => estimated_size(part))
}
