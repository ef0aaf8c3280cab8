// Integrates the caller's polynomials, which take none of the budget.

part of search

// A polynomial's answer wouldn't fit in memory, or it has an exponent that's too long to work out.
pub data TooLarge {}

pub TooLarge is Shown {
  fn text(self) -> Text {
    "the polynomial needs a sum multiplied out to a power above {expansion.max_exponent}, "
      + "or has an exponent that's too long to work out"
  }
}

// This takes none of the budget, and states no conditions.
fn Search.solve_polynomial(edit self, integrand: Expression, variable: Str) -> Derivation {
  proved require @pending.is_empty()
  claim if succeeds { answers(result, integrand, variable) }

  if lookup.integrate(integrand, variable) is some(step) and step.conditions.is_empty() {
    return step
  }

  if high_powers.brought_out(integrand, variable) is some(terms) {
    return @solve_rewritten(:multiply_out, integrand, terms, variable)
  }

  change = high_powers.best_substitution(integrand, variable, @pending.new_variable())
    else return @solve_multiplied_out(integrand, variable)

  step = if expansion.has_sum(change.integrand, change.variable) {
    @solve_multiplied_out(change.integrand, change.variable)
  } else {
    @solve(change.integrand, change.variable)
  }

  substituted(integrand, variable, change, step)
}

fn Search.solve_multiplied_out(edit self, integrand: Expression, variable: Str) -> Derivation {
  proved require @pending.is_empty()
  claim if succeeds { answers(result, integrand, variable) }

  var unlimited = Budget.new(Size.max_items())
  expanded = expansion.multiply_out(integrand, variable, edit unlimited) else fail TooLarge {}
  @solve_rewritten(:multiply_out, integrand, expanded, variable)
}
