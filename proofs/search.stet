// The terms and the lemmas behind the claim that an answer's slope is its integrand.

part of search

// Whether the integrand is factor*rest, and the factor has no slope.
spec fn is_constant_times(
  factor: Expression,
  rest: Expression,
  integrand: Expression,
  variable: Str,
) -> Bool {
  every at: Point {
    if at.variable == variable and has_value(integrand, at) {
      has_value(factor, at)
        and has_value(rest, at)
        and value(factor, at).is_constant()
        and value(factor, at).times(value(rest, at)) == value(integrand, at)
    }
  }
}

proof fn constant_rule(integrand: Expression, variable: Str) {
  require not meaning.depends_on(integrand, variable)
  claim every at: Point {
    if at.variable == variable and has_value(integrand, at) {
      value(integrand, at).times(value(:symbol(variable), at)).slope == value(integrand, at).value
    }
  } by {
    meaning.constant_has_no_slope(integrand, at)
    dual.constant_scales_slope(value(integrand, at), value(:symbol(variable), at))
  }
}

proof fn constants_multiply(factors: [Expression], variable: Str) {
  require every factor in factors { not meaning.depends_on(factor, variable) }
  claim every at: Point {
    if at.variable == variable and have_values(factors, at) {
      meaning.product_of(factors, at).is_constant()
    }
  } by {
    prove every factor in factors { value(factor, at).is_constant() } by {
      meaning.constant_has_no_slope(factor, at)
    }

    meaning.fold_of_constants(:multiply, meaning.values(factors, at))
  }
}

proof fn constant_factor_rule(factor: Expression, step: Derivation) {
  claim every at: Point {
    if value(factor, at).is_constant() and is_slope(step.integrand, step.result, at) {
      value(factor, at).times(value(step.result, at)).slope
        == value(factor, at).times(value(step.integrand, at)).value
    }
  } by {
    dual.constant_scales_slope(value(factor, at), value(step.result, at))
  }
}

proof fn slopes_add(slopes: [Expression], formulas: [Expression], at: Point) {
  require slopes.size == formulas.size
  require every index in 0..slopes.size { is_slope(slopes[index], formulas[index], at) }
  decreases slopes.size
  claim sum_of(slopes, at).value == sum_of(formulas, at).slope

  if slopes.size > 0 {
    last = slopes.size - 1
    slopes_add(slopes[..last], formulas[..last], at)
    meaning.takes_next(slopes, last)
    meaning.takes_next(formulas, last)
  }
}

proof fn sum_rule(total: Derivation, terms: [Expression]) {
  spec integrands = total.steps.map(step => step.integrand)
  spec results = total.steps.map(step => step.result)

  require is_permutation(integrands, terms)
  require every step in total.steps {
    step.variable == total.variable and step.is_exact_if_algebraic()
  }

  claim every at: Point {
    if total.uses_only_algebra()
        and at.variable == total.variable
        and have_values(terms, at)
        and derivation.conditions_hold(total, at) {
      have_values(results, at) and sum_of(terms, at).value == sum_of(results, at).slope
    }
  } by {
    meaning.lists_reorder(integrands, terms)
    prove every step in total.steps { derivation.conditions_hold(step, at) }
    slopes_add(integrands, results, at)
  }
}
