// Helpers for writing a formula in a test, and for putting values into it.

import ./algebra
import ./expression { Expression, whole }
import ./parser

// Most of the package's functions take a formula that has been simplified.
pub fn simplified(text: Str) -> Expression { algebra.simplify(parser.parse(text)) }

pub fn replaced(formula: Expression, name: Str, value: Expression) -> Expression {
  match formula {
    :symbol(found) if found == name => value
    :number(_) | :symbol(_) | :integral(_, _) => formula
    :sum(terms) => :sum(terms.map(term => replaced(term, name, value)))
    :product(factors) => :product(factors.map(factor => replaced(factor, name, value)))
    :power(base, exponent) => :power(replaced(base, name, value), replaced(exponent, name, value))
    :call(function, argument) => :call(function, replaced(argument, name, value))
  }
}

// The simplifier is proved to work out arithmetic exactly.
pub fn exact_value(formula: Expression, values: [(Str, Int)]) -> Expression {
  algebra.simplify(with_values(formula, values))
}

// `exact_value` may not show this, since simplifying can give a value to more points.
pub fn divides_by_zero(formula: Expression, values: [(Str, Int)]) -> Bool {
  with_values(formula, values).has_part(part => {
    part is :power(base, :number(exponent))
      and exponent.is_negative()
      and algebra.simplify(base) == whole(0)
  })
}

fn with_values(formula: Expression, values: [(Str, Int)]) -> Expression {
  var known = copy formula
  for (name, value) in values { known = replaced(known, name, whole(value)) }
  known
}
