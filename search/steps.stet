// Builds a step of the derivation from the steps below it. Nothing here searches.

part of search

fn of_constant(integrand: Expression, variable: Str) -> Derivation {
  proved require not meaning.depends_on(integrand, variable)
  claim answers(result, integrand, variable)

  proof constant_rule(integrand, variable)
  Derivation {
    rule: :constant,
    integrand,
    variable,
    result: product([integrand, :symbol(variable)]),
  }
}

fn summed(integrand: Expression, variable: Str, take steps: List<Derivation>) -> Derivation {
  proved require integrand is :sum(terms) and answers_each(steps, terms, variable)
  claim answers(result, integrand, variable)

  :sum(terms) = integrand else panic("it's a sum")
  result = total_of(steps)
  total = Derivation { rule: :sum, integrand, variable, result, steps }
  proof sum_rule(total, terms)
  total
}

fn total_of(steps: [Derivation]) -> Expression { sum(steps.map(step => step.result)) }

// Returns the factors that don't mention the variable, and the rest.
fn split_constant(integrand: Expression, variable: Str) -> (Expression, Expression) {
  claim is_constant_times(result.0, result.1, integrand, variable)

  factors = algebra.factors_of(integrand)
  spec all = factors
  (constants, others) = algebra.partition(factors, factor => not factor.mentions(variable))
  proof meaning.product_splits(all, constants, others)
  proof constants_multiply(constants, variable)
  (product(constants), product(others))
}

fn scaled(
  integrand: Expression,
  variable: Str,
  factor: Expression,
  take step: Derivation,
) -> Derivation {
  proved require answers(step, step.integrand, variable)
  proved require is_constant_times(factor, step.integrand, integrand, variable)
  claim answers(result, integrand, variable)

  proof constant_factor_rule(factor, step)
  result = distribute(factor, step.result)
  Derivation { rule: :constant_factor(factor), integrand, variable, result, steps: [step] }
}

fn substituted(
  integrand: Expression,
  variable: Str,
  change: Substitution,
  take step: Derivation,
) -> Derivation {
  Derivation {
    rule: :substitution(change.variable, change.inner),
    integrand,
    variable,
    result: change.undo(step.result),
    conditions: change.conditions,
    steps: [step],
  }
}

fn in_fractions(
  quotient: Expression,
  take conditions: List<Condition>,
  take step: Derivation,
) -> Derivation {
  Derivation {
    rule: :partial_fractions,
    integrand: quotient,
    variable: step.variable,
    result: step.result,
    conditions,
    steps: [step],
  }
}

fn came_around(integrand: Expression, variable: Str) -> Derivation {
  result = Expression.integral(integrand, variable)
  Derivation { rule: :came_around, integrand, variable, result }
}

fn unsolved(integrand: Expression, variable: Str, reason: Reason) -> Derivation {
  result = Expression.integral(integrand, variable)
  Derivation { rule: :unsolved(reason), integrand, variable, result }
}

fn count_solved_terms(step: Derivation) -> Int {
  algebra.terms_of(step.result).count(term => term.marks().is_empty())
}
