// The methods that substitute a new variable. A substitution is only kept if it's finished.

part of search

// The caller's lines are rewritten once, before any other rule has made more of them.
fn Search.by_line(edit self, integrand: Expression, variable: Str) -> Derivation? {
  claim if succeeds and result is some(step) { answers(step, integrand, variable) }

  if @pending.depth() > 1 { return none }

  // The other rules would take the two forms for two functions, and might use up the steps on that.
  if not @current_try.tries_lines_and_corners and not linear.has_both_forms(integrand, variable) {
    return none
  }

  var lines = Set<Expression>()
  if @current_try.regroups_lines { lines.extend(linear.regrouped(integrand, variable).lines) }
  lines.extend(linear.candidates(integrand, variable))
  candidates: List<Candidate> =
    lines.map(line => if @current_try.regroups_lines { :regrouped_line(line) } else { :line(line) })
  @first_finished(integrand, variable, @substitutions(integrand, variable, candidates))
}

fn Search.by_substitution(edit self, integrand: Expression, variable: Str) -> Derivation? {
  claim if succeeds and result is some(step) { answers(step, integrand, variable) }

  inners = substitution.candidates(integrand, variable)
  found = @substitutions(integrand, variable, inners.map(inner => Candidate.inner(inner)))
  changes = substitution.easiest_first(found, integrand, variable)

  // A linear substitution would only move a product, and might use up the steps on it.
  at = changes.find_where(change => derivative.is_linear(change.inner, variable)) else changes.size
  @first_finished(integrand, variable, changes[..at])
    else @by_inner_product(integrand, variable)
    else @first_finished(integrand, variable, changes[at..])
}

fn Search.by_inner_product(edit self, integrand: Expression, variable: Str) -> Derivation? {
  claim if succeeds and result is some(step) { answers(step, integrand, variable) }

  // Parts makes many products that lead nowhere, as it does for x/sin(x).
  if @parts_depth > 0 { return none }

  inners = products.candidates(integrand, variable)
  found = @substitutions(integrand, variable, inners.map(inner => Candidate.product(inner)))
  changes = substitution.easiest_first(found, integrand, variable)

  // If it has a gap, a linear substitution still gets its turn.
  @without_gaps(try @first_finished(integrand, variable, changes))
}

fn Search.by_rationalizing(edit self, integrand: Expression, variable: Str) -> Derivation? {
  claim if succeeds and result is some(step) { answers(step, integrand, variable) }

  ways = rationalizing.candidates(integrand, variable)
  changes = @substitutions(integrand, variable, ways.map(way => Candidate.rationalizing(way)))
  @first_finished(integrand, variable, changes)
}

// What a new variable might stand for, by the kind of substitution that has proposed it.
type Candidate =
  | line(read Expression)
  | regrouped_line(read Expression)
  | inner(read Expression)
  | product(read Expression)
  | rationalizing(read rationalizing.Candidate)

// Pays for each candidate while the steps last, and returns those that can be substituted.
fn Search.substitutions(
  edit self,
  integrand: Expression,
  variable: Str,
  candidates: [Candidate],
) -> List<Substitution> {
  claim if succeeds { linear.attempt.calls.size <= @budget.used - old @budget.used }
  claim if succeeds {
    substitution.attempt.calls.size <= @budget.used - old @budget.used
  }

  claim if succeeds {
    products.attempt.calls.size <= @budget.used - old @budget.used
  }

  claim if succeeds {
    rationalizing.attempt.calls.size <= @budget.used - old @budget.used
  }

  if candidates.is_empty() { return [] }

  u = @pending.new_variable()
  var changes = List<Substitution>()
  for candidate in candidates {
    if not @pay_for(integrand) { break }

    change = match candidate {
      :line(line) => linear.attempt(integrand, variable, line, u)
      :regrouped_line(line) => linear.attempt_regrouped(integrand, variable, line, u)
      :inner(inner) => substitution.attempt(integrand, variable, inner, u)
      :product(inner) => products.attempt(integrand, variable, inner, u, edit @budget)
      :rationalizing(way) => rationalizing.attempt(integrand, variable, way, u)
    }

    changes.push(change else continue)
  }

  changes
}

fn Search.first_finished(
  edit self,
  integrand: Expression,
  variable: Str,
  changes: [Substitution],
) -> Derivation? {
  claim if succeeds and result is some(step) { answers(step, integrand, variable) }

  for change in changes {
    step = @solve(change.integrand, change.variable)
    if step.result.marks().is_empty() { return substituted(integrand, variable, change, step) }
  }

  none
}
