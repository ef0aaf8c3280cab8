// The table of integrals. Each entry takes any linear argument, a*x + b.

part proofs/lookup

import ./algebra {
  base_of, call, exponent_of, minus_one, negative, one, power, product, quotient, sum,
}
import ./condition { Condition }
import ./derivation { Derivation, Entry }
import ./derivative { linear_slope }
import ./exact/dual { Dual }
import ./exact/meaning { Point, has_value, value }
import ./exact/ratio
import ./expression { Expression, Function }

// The antiderivative is `numerator / divisor`, and the divisor is a constant.
data Found {
  entry: Entry,
  numerator: Expression,
  divisor: Expression,
  conditions: List<Condition> = [],
}

// Takes a simplified integrand with no constant factor.
pub fn integrate(integrand: Expression, variable: Str) -> Derivation? {
  claim if result is some(step) { step.derives(integrand, variable) }
  claim if result is some(step) { step.is_exact_if_algebraic() }

  found = try (as_exponential(integrand, variable)
    else as_power(integrand, variable)
    else as_function(integrand, variable))

  to_divide = try condition.to_divide_by(found.divisor)
  spec (entry, needed) = (found, to_divide)
  result = algebra.distribute(power(found.divisor, minus_one), found.numerator)
  conditions = Set.of(found.conditions + to_divide).keys()
  step = Derivation { rule: :lookup(found.entry), integrand, variable, result, conditions }
  proof divisor_cancels(entry, needed, step)
  step
}

// A product such as 2^x*exp(3*x) grows at the sum of its factors' rates.
fn as_exponential(integrand: Expression, variable: Str) -> Found? {
  var rates = List<Expression>(), conditions = List<Condition>()
  for factor in algebra.factors_of(integrand) {
    rates.push(match factor {
      :call(:exp, argument) => try linear_slope(argument, variable)
      :power(base, exponent) if not base.mentions(variable) => {
        conditions += try condition.to_be_positive(base)
        product([call(:ln, base), try linear_slope(exponent, variable)])
      }
      else => return none
    })
  }

  Found { entry: :exponential, numerator: integrand, divisor: sum(rates), conditions }
}

fn as_power(integrand: Expression, variable: Str) -> Found? {
  claim if result is some(found) and found.entry == :power {
    is_antiderivative(found, integrand, variable)
  }

  base = base_of(integrand)
  exponent = exponent_of(integrand)
  if exponent.mentions(variable) { return none }

  slope = try linear_slope(base, variable)
  if exponent == minus_one {
    return Found { entry: :reciprocal, numerator: call(:ln_abs, base), divisor: slope }
  }

  proof power_rule(integrand)
  raised = sum([exponent, one])
  Found { entry: :power, numerator: power(base, raised), divisor: product([slope, raised]) }
}

fn as_function(integrand: Expression, variable: Str) -> Found? {
  :call(function, u) = base_of(integrand) else return none
  :number(exponent) = exponent_of(integrand) else return none
  slope = try linear_slope(u, variable)
  (entry, numerator) = try function_entry(function, try exponent.to_int(), u)
  Found { entry, numerator, divisor: slope }
}

// Returns the integral of function(u)^exponent with respect to u.
fn function_entry(function: Function, exponent: Int, u: Expression) -> (Entry, Expression)? {
  sin = call(:sin, u)
  cos = call(:cos, u)
  match (function, exponent) {
    (:ln | :ln_abs, 1) => (:logarithm, sum([product([u, call(function, u)]), negative(u)]))
    (:sin, 1) => (:sine, negative(cos))
    (:cos, 1) => (:cosine, sin)
    (:sin, -1) => (:cosecant, call(:ln_abs, quotient(sin, sum([cos, one]))))
    (:cos, -1) => (:secant, call(:ln_abs, quotient(sum([sin, one]), cos)))
    (:sin, -2) => (:cosecant_squared, negative(quotient(cos, sin)))
    (:cos, -2) => (:secant_squared, quotient(sin, cos))
    else => none
  }
}
