// Tries each method on an integrand that the table doesn't have. Those that substitute are in
// substitutions.stet.

part of search

// They're tried in this order.
type Method =
  | line
  | substitution
  | rationalizing
  | pythagoras
  | product_to_sum
  | by_parts
  | multiply_out

// Returns the first derivation that leaves nothing unsolved, or else one that solves some terms.
fn Search.try_methods(edit self, integrand: Expression, variable: Str) -> Derivation? {
  claim if succeeds and result is some(step) { answers(step, integrand, variable) }

  // A quotient has its turn at rationalizing once it has been split.
  may_rationalize = quotients.degrees(integrand, variable) is none
  var partial: Derivation? = none
  for method in Method.all {
    start = @budget.checkpoint()
    attempt = match method {
      :line => @by_line(integrand, variable)
      :substitution => @by_substitution(integrand, variable)
      :rationalizing if may_rationalize and @splits_quotients() =>
        @by_rationalizing(integrand, variable)
      :rationalizing => none
      :pythagoras => @by_pythagoras(integrand, variable)
      :product_to_sum => @by_product_to_sum(integrand, variable)
      :by_parts => {
        @parts_depth += 1
        found = @by_parts(integrand, variable)
        @parts_depth -= 1
        found
      }
      :multiply_out => @by_multiplying_out(integrand, variable)
    }

    if @budget.ran_out_since(start) {
      @reasons.note_method_ran_out(
        attempt,
        is_after_partial: partial is not none,
        is_rationalizing: method == :rationalizing,
      )
    }

    solved = by_parts.solve_for_integral(attempt else continue) else continue
    if solved.rule is :solve_for_integral(divisor) and @may_have_canceled(divisor) { continue }

    step = @without_gaps(solved) else continue
    if @is_solved(step) { return step }
    if partial is none and count_solved_terms(step) > 0 { partial = step }
  }

  if may_rationalize and not rationalizing.candidates(integrand, variable).is_empty() {
    @put_off(partial)
  }

  if partial is some(step) { @reasons.note_partial(step) }
  partial
}

// An answer isn't kept unless its derivative has a value wherever the integrand has one. On a
// later try, it may be given a condition to that end.
fn Search.without_gaps(edit self, take step: Derivation) -> Derivation? {
  proved require answers(step, step.integrand, step.variable)
  claim if succeeds and result is some(kept) { answers(kept, step.integrand, step.variable) }
  claim if succeeds { corners.gaps.calls.size <= @budget.used - old @budget.used }

  if not corners.may_have_corner(step.result, step.variable) { return step }
  if not @pay_for(step.result) { return none }

  var conditions = Set<Condition>()
  for base in corners.gaps(step.result, step.integrand, step.variable) {
    if not @current_try.tries_lines_and_corners { return none }

    conditions.extend(try corners.to_avoid_corner(base, step.variable))
  }

  added = conditions.difference(Set.of(step.all_conditions())).keys()
  Derivation { ..step, conditions: step.conditions + added }
}

fn Search.by_pythagoras(edit self, integrand: Expression, variable: Str) -> Derivation? {
  claim if succeeds and result is some(step) { answers(step, integrand, variable) }

  rewritten = try trigonometry.by_pythagoras(integrand)
  @solve_rewritten(:pythagoras, integrand, rewritten, variable)
}

fn Search.by_product_to_sum(edit self, integrand: Expression, variable: Str) -> Derivation? {
  claim if succeeds and result is some(step) { answers(step, integrand, variable) }

  rewritten = try trigonometry.product_to_sum(integrand, edit @budget)
  @solve_rewritten(:product_to_sum, integrand, rewritten, variable)
}

fn Search.by_parts(edit self, integrand: Expression, variable: Str) -> Derivation? {
  claim if succeeds and result is some(step) { answers(step, integrand, variable) }

  split = try by_parts.choose(integrand, variable)
  first = @solve(split.dv, variable)
  if not first.result.marks().is_empty() { return none }

  // Differentiating a product of sums over and over would make a term for each subset of them.
  var du = derivative.of(split.u, variable)
  is_linear_power = derivative.linear_slope(algebra.base_of(split.u), variable) is not none
  if expansion.is_polynomial(split.u, variable) and not is_linear_power {
    du = try expansion.multiply_out(du, variable, edit @budget)
  }

  second = @solve(product([first.result, du]), variable)
  if not @is_solved(second) { return none }

  result = sum([distribute(split.u, first.result), algebra.negative(second.result)])
  rule = Rule.by_parts(split.u, split.dv)
  Derivation { rule, integrand, variable, result, steps: [first, second] }
}

fn Search.by_multiplying_out(edit self, integrand: Expression, variable: Str) -> Derivation? {
  claim if succeeds and result is some(step) { answers(step, integrand, variable) }

  if not expansion.has_sum(integrand, variable) { return none }

  expanded = try expansion.multiply_out(integrand, variable, edit @budget)
  @solve_rewritten(:multiply_out, integrand, expanded, variable)
}
