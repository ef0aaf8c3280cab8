// Writes an answer's logarithms as a book does. Putting u = x^3 back into ln|u|/3 gives ln|x^3|/3,
// for example, which is ln|x|.

import ./algebra { call, product }
import ./expression { Expression, Function }

// Takes a simplified antiderivative. Returns none if it has nothing to change.
// allow(may-not-terminate): each pass takes something out of a logarithm, and puts nothing in.
pub fn tidied(formula: Expression, variable: Str) -> Expression? {
  if not has_log_of_power(formula, variable) { return none }

  // Simplifying may make a new power of what's inside, as it does for ln(x*ln(2^x)/ln(2)).
  changed = without_exponents(formula, variable)
  tidied(changed, variable) else changed
}

// allow(may-not-terminate): it walks the tree.
fn has_log_of_power(formula: Expression, variable: Str) -> Bool {
  match formula {
    :number(_) | :symbol(_) | :integral(_, _) => false
    :sum(parts) | :product(parts) => parts.any(part => has_log_of_power(part, variable))
    :power(base, exponent) => {
      has_log_of_power(base, variable) or has_log_of_power(exponent, variable)
    }
    :call(:ln | :ln_abs, :power(_, _)) => formula.mentions(variable)
    :call(_, argument) => has_log_of_power(argument, variable)
  }
}

// This works from the outside in. Otherwise ln(ln(x^3)^2) would become ln(9*ln(x)^2), which is the
// logarithm of a product.
// allow(may-not-terminate): it walks the tree.
fn without_exponents(formula: Expression, variable: Str) -> Expression {
  if not has_log_of_power(formula, variable) { return formula }

  if formula is :call(function, :power(base, exponent)) and function is :ln | :ln_abs {
    logarithm = call(logarithm_for_base(function, exponent, variable), base)
    return product([exponent, logarithm].map(factor => without_exponents(factor, variable)))
  }

  algebra.rebuilt(formula, part => without_exponents(part, variable))
}

// ln(x^2) has a value for a negative x, and so may ln(x^n), but ln(x^3) and ln(x^(1/2)) have none.
// A power with the variable in its exponent needs a positive base.
fn logarithm_for_base(function: Function, exponent: Expression, variable: Str) -> Function {
  match exponent {
    :number(number) if not number.is_even() => function
    else => if exponent.mentions(variable) { :ln } else { :ln_abs }
  }
}
