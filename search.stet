// Chooses the rules for an integrand, and puts their results together.

import ./algebra { distribute, product, sum }
import ./derivation { Derivation, Reason }
import ./expression { Expression }
import ./lookup

// Takes a simplified integrand.
pub fn solve(integrand: Expression, variable: Str) -> Derivation {
  if not integrand.mentions(variable) {
    result = product([integrand, :symbol(variable)])
    return Derivation { rule: :constant, integrand, variable, result }
  }

  if integrand is :sum(terms) {
    steps = terms.map(term => solve(term, variable))
    result = sum(steps.map(step => step.result))
    return Derivation { rule: :sum, integrand, variable, result, steps }
  }

  (factor, rest) = algebra.partition_factors(integrand, each => not each.mentions(variable))
  if factor != algebra.one {
    step = solve(rest, variable)
    result = distribute(factor, step.result)
    return Derivation { rule: :constant_factor(factor), integrand, variable, result, steps: [step] }
  }

  lookup.integrate(integrand, variable) else unsolved(integrand, variable, :no_rule)
}

fn unsolved(integrand: Expression, variable: Str, reason: Reason) -> Derivation {
  Derivation {
    rule: :unsolved(reason),
    integrand,
    variable,
    result: :integral(integrand, variable),
  }
}
