// Chooses the rules for an integrand, and puts their results together.

part search/steps, search/polynomials, search/retries, search/splitting, proofs/search

import ./algebra { distribute, product, sum }
import ./budget { Budget }
import ./by_parts
import ./coefficient { Coefficient }
import ./condition { Condition }
import ./corners
import ./derivative
import ./derivation { Derivation, Reason, Rule }
import ./domain { Domain }
import ./exact/dual
import ./exact/meaning { Point, has_value, have_values, is_slope, sum_of, value }
import ./exact/ratio
import ./expansion
import ./expression { Expression }
import ./forms { Forms }
import ./high_powers
import ./linear
import ./lookup
import ./partial_fractions
import ./pending { Pending }
import ./products
import ./quadratics
import ./quotients { Degrees }
import ./rationalizing
import ./reasons { Reasons }
import ./substitution { Substitution }
import ./tries { Try }
import ./trigonometry

// Taking on an integrand takes a step, and so does each substitution that's tried on it. Each takes
// one more for every this many nodes that its derivative could have, so the budget still bounds
// the work when formulas are large.
const nodes_per_step = 250

pub type Search {
  pub readonly budget: Budget,
  current_try: Try = :as_written,
  pending: Pending,
  // How many of the pending integrals are being tried by parts.
  parts_depth: Int = 0,
  splitting: Splitting = Splitting {},
  forms: Forms,
  reasons: Reasons = Reasons.new(),
}
  // Each integrand that the rules are tried on has been paid for, even if it's a dead end.
  claim every method except [try_on_quotient] {
    if succeeds {
      Search.try_methods.calls.size <= @budget.used - old @budget.used
    }
  }

pub fn Search.new(max_steps: Size, input: Expression, variable: Str) -> Search {
  Search {
    budget: Budget.new(max_steps),
    pending: Pending.new(input, variable),
    forms: Forms.new(input, variable),
  }
}

spec fn answers(step: Derivation, integrand: Expression, variable: Str) -> Bool {
  step.derives(integrand, variable) and step.is_exact_if_algebraic()
}

// Takes a simplified integrand.
pub fn Search.solve_input(edit self, integrand: Expression, variable: Str) -> Derivation {
  // Only a polynomial's work is left out of the count.
  claim never uses Budget.new except [Search.solve_multiplied_out, high_powers.best_substitution]

  // Nor does any rule get arithmetic for nothing. These two only choose a form and a reason.
  claim never uses budget.Effort.of except [Domain.rules_out_positive, reasons.corrected]
  claim if succeeds { answers(result, integrand, variable) }

  root = @solve_in_tries(integrand, variable)
  @reasons.finish(root)
}

// allow(may-not-terminate): `pending` limits how deeply rules nest, and all else shrinks the tree.
fn Search.solve(edit self, integrand: Expression, variable: Str) -> Derivation {
  claim if succeeds { answers(result, integrand, variable) }

  if not integrand.mentions(variable) { return of_constant(integrand, variable) }
  if integrand is :sum(terms) {
    @forms.begin_sum()
    steps = @solve_each(terms, variable)
    @forms.end_sum()
    return summed(integrand, variable, steps)
  }

  (factor, rest) = split_constant(integrand, variable)
  if factor != algebra.one {
    return scaled(integrand, variable, factor, @solve(rest, variable))
  }

  // A polynomial that a rule has made is charged for like anything else, or ln(x)*(x^2 + 1)^99999
  // would get around the budget.
  if @pending.is_empty() and expansion.is_polynomial(integrand, variable) {
    return @solve_polynomial(integrand, variable)
  }

  step = lookup.integrate(integrand, variable)
    else @over_quadratic(integrand, variable)
    else @search(integrand, variable)

  // A polynomial is never left marked, so nor is anything that can't be told from one.
  is_left_marked = @pending.is_empty() and not @is_solved(step)
  if is_left_marked and expansion.may_be_polynomial(integrand, variable) { fail TooLarge {} }
  step
}

spec fn answers_each(steps: [Derivation], terms: [Expression], variable: Str) -> Bool {
  is_permutation(steps.map(step => step.integrand), terms)
    and every step in steps { answers(step, step.integrand, variable) }
}

fn Search.solve_each(edit self, terms: [Expression], variable: Str) -> List<Derivation> {
  claim if succeeds { answers_each(result, terms, variable) }

  // Small terms go first, so that they aren't left without steps by a large and hopeless one.
  by_size = terms.sorted_by(term => term.size())
  var steps = List<Derivation>()
  for at, term in by_size {
    invariant steps.map(step => step.integrand) == by_size[..at]

    step = @solve(term, variable)
    @forms.note_term(step)
    steps.push(step)
  }

  steps
}

fn Search.solve_rewritten(
  edit self,
  rule: Rule,
  integrand: Expression,
  rewritten: Expression,
  variable: Str,
) -> Derivation {
  proved require rule is :multiply_out | :pythagoras | :product_to_sum
  proved require if rule is :multiply_out { meaning.keeps_value(integrand, rewritten) }
  claim if succeeds { answers(result, integrand, variable) }

  step = @solve(rewritten, variable)
  Derivation { rule, integrand, variable, result: step.result, steps: [step] }
}

fn Search.search(edit self, integrand: Expression, variable: Str) -> Derivation {
  claim if succeeds { answers(result, integrand, variable) }

  // The rules would take a mark that came with the input for one of their own.
  if not integrand.marks().is_empty() { return unsolved(integrand, variable, :no_rule) }

  mark = Expression.integral(integrand, variable)
  if @pending.has(mark) { return came_around(integrand, variable) }
  if @as_multiple_of_pending(integrand, variable) is some(step) { return step }
  if @pending.is_dead_end(mark, @splits_quotients()) {
    @reasons.note_dead_end(mark)
    return unsolved(integrand, variable, :no_rule)
  }

  if @pending.is_full() {
    @reasons.note_too_deep()
    return unsolved(integrand, variable, :too_deep)
  }

  if not @pay_for(integrand) { return unsolved(integrand, variable, :out_of_steps) }

  @pending.push(mark)
  @reasons.begin_attempt(@budget)
  found = if quotients.degrees(integrand, variable) is some(degrees) and @is_new_quotient(degrees) {
    @try_on_quotient(integrand, variable, degrees)
  } else {
    @try_methods(integrand, variable)
  }

  reason = @reasons.end_attempt(mark, @budget)
  @pending.pop()

  step = found else unsolved(integrand, variable, reason)
  if reason == :no_rule and not @is_solved(step) {
    @pending.add_dead_end(mark, @splits_quotients())
  }

  step
}

// a*a^x is simplified to a^(x + 1), so after two rounds of parts a problem may come around with a
// constant factor hidden in an exponent.
fn Search.as_multiple_of_pending(self, integrand: Expression, variable: Str) -> Derivation? {
  claim if result is some(step) { answers(step, integrand, variable) }

  (earlier, name) = try @pending.integral(@pending.depth() - 2)
  if name != variable { return none }

  factor = algebra.quotient(integrand, earlier)
  if factor.mentions(variable) { return none }

  step = came_around(earlier, variable)
  result = product([factor, step.result])
  Derivation { rule: :constant_factor(factor), integrand, variable, result, steps: [step] }
}

// They're tried in this order.
type Method =
  | line
  | substitution
  | rationalizing
  | pythagoras
  | product_to_sum
  | by_parts
  | multiply_out

// Returns the first derivation that leaves nothing unsolved, or else one that solves some terms.
fn Search.try_methods(edit self, integrand: Expression, variable: Str) -> Derivation? {
  claim if succeeds and result is some(step) { answers(step, integrand, variable) }

  // A quotient has its turn at rationalizing once it has been split.
  may_rationalize = quotients.degrees(integrand, variable) is none
  var partial: Derivation? = none
  for method in Method.all {
    start = @budget.checkpoint()
    attempt = match method {
      :line => @by_line(integrand, variable)
      :substitution => @by_substitution(integrand, variable)
      :rationalizing if may_rationalize and @splits_quotients() =>
        @by_rationalizing(integrand, variable)
      :rationalizing => none
      :pythagoras => @by_pythagoras(integrand, variable)
      :product_to_sum => @by_product_to_sum(integrand, variable)
      :by_parts => {
        @parts_depth += 1
        found = @by_parts(integrand, variable)
        @parts_depth -= 1
        found
      }
      :multiply_out => @by_multiplying_out(integrand, variable)
    }

    if @budget.ran_out_since(start) {
      @reasons.note_method_ran_out(
        attempt,
        is_after_partial: partial is not none,
        is_rationalizing: method == :rationalizing,
      )
    }

    solved = by_parts.solve_for_integral(attempt else continue) else continue
    if solved.rule is :solve_for_integral(divisor) and @may_have_canceled(divisor) { continue }

    step = @without_gaps(solved) else continue
    if @is_solved(step) { return step }
    if partial is none and count_solved_terms(step) > 0 { partial = step }
  }

  if may_rationalize and not rationalizing.candidates(integrand, variable).is_empty() {
    @put_off(partial)
  }

  if partial is some(step) { @reasons.note_partial(step) }
  partial
}

// An integral that came around counts as solved, since the step that began it will solve for it.
fn Search.is_solved(self, step: Derivation) -> Bool {
  step.result.marks().all(mark => @pending.has(mark))
}

// An answer isn't kept unless its derivative has a value wherever the integrand has one. On a
// later try, it may be given a condition to that end.
fn Search.without_gaps(edit self, take step: Derivation) -> Derivation? {
  proved require answers(step, step.integrand, step.variable)
  claim if succeeds and result is some(kept) { answers(kept, step.integrand, step.variable) }
  claim if succeeds { corners.gaps.calls.size <= @budget.used - old @budget.used }

  if not corners.may_have_corner(step.result, step.variable) { return step }
  if not @pay_for(step.result) { return none }

  var conditions = Set<Condition>()
  for base in corners.gaps(step.result, step.integrand, step.variable) {
    if not @current_try.tries_lines_and_corners { return none }

    conditions.extend(try corners.to_avoid_corner(base, step.variable))
  }

  added = conditions.difference(Set.of(step.all_conditions())).keys()
  Derivation { ..step, conditions: step.conditions + added }
}

// Pays for differentiating the formula.
fn Search.pay_for(edit self, formula: Expression) -> Bool {
  claim if result { @budget.used > old @budget.used }

  @budget.spend(1 + derivative.estimated_size(formula) / nodes_per_step)
}

// The caller's lines are rewritten once, before any other rule has made more of them.
fn Search.by_line(edit self, integrand: Expression, variable: Str) -> Derivation? {
  claim if succeeds and result is some(step) { answers(step, integrand, variable) }

  if @pending.depth() > 1 { return none }

  // The other rules would take the two forms for two functions, and might use up the steps on that.
  if not @current_try.tries_lines_and_corners and not linear.has_both_forms(integrand, variable) {
    return none
  }

  var lines = Set<Expression>()
  if @current_try.regroups_lines { lines.extend(linear.regrouped(integrand, variable).lines) }
  lines.extend(linear.candidates(integrand, variable))
  candidates: List<Candidate> =
    lines.map(line => if @current_try.regroups_lines { :regrouped_line(line) } else { :line(line) })
  @first_finished(integrand, variable, @substitutions(integrand, variable, candidates))
}

fn Search.by_substitution(edit self, integrand: Expression, variable: Str) -> Derivation? {
  claim if succeeds and result is some(step) { answers(step, integrand, variable) }

  inners = substitution.candidates(integrand, variable)
  found = @substitutions(integrand, variable, inners.map(inner => Candidate.inner(inner)))
  changes = substitution.easiest_first(found, integrand, variable)

  // A linear substitution would only move a product, and might use up the steps on it.
  at = changes.find_where(change => derivative.is_linear(change.inner, variable)) else changes.size
  @first_finished(integrand, variable, changes[..at])
    else @by_inner_product(integrand, variable)
    else @first_finished(integrand, variable, changes[at..])
}

fn Search.by_inner_product(edit self, integrand: Expression, variable: Str) -> Derivation? {
  claim if succeeds and result is some(step) { answers(step, integrand, variable) }

  // Parts makes many products that lead nowhere, as it does for x/sin(x).
  if @parts_depth > 0 { return none }

  inners = products.candidates(integrand, variable)
  found = @substitutions(integrand, variable, inners.map(inner => Candidate.product(inner)))
  changes = substitution.easiest_first(found, integrand, variable)

  // If it has a gap, a linear substitution still gets its turn.
  @without_gaps(try @first_finished(integrand, variable, changes))
}

fn Search.by_rationalizing(edit self, integrand: Expression, variable: Str) -> Derivation? {
  claim if succeeds and result is some(step) { answers(step, integrand, variable) }

  ways = rationalizing.candidates(integrand, variable)
  changes = @substitutions(integrand, variable, ways.map(way => Candidate.rationalizing(way)))
  @first_finished(integrand, variable, changes)
}

// What a new variable might stand for, by the kind of substitution that has proposed it.
type Candidate =
  | line(read Expression)
  | regrouped_line(read Expression)
  | inner(read Expression)
  | product(read Expression)
  | rationalizing(read rationalizing.Candidate)

// Pays for each candidate while the steps last, and returns those that can be substituted.
fn Search.substitutions(
  edit self,
  integrand: Expression,
  variable: Str,
  candidates: [Candidate],
) -> List<Substitution> {
  claim if succeeds { linear.attempt.calls.size <= @budget.used - old @budget.used }
  claim if succeeds {
    substitution.attempt.calls.size <= @budget.used - old @budget.used
  }

  claim if succeeds {
    products.attempt.calls.size <= @budget.used - old @budget.used
  }

  claim if succeeds {
    rationalizing.attempt.calls.size <= @budget.used - old @budget.used
  }

  if candidates.is_empty() { return [] }

  u = @pending.new_variable()
  var changes = List<Substitution>()
  for candidate in candidates {
    if not @pay_for(integrand) { break }

    change = match candidate {
      :line(line) => linear.attempt(integrand, variable, line, u)
      :regrouped_line(line) => linear.attempt_regrouped(integrand, variable, line, u)
      :inner(inner) => substitution.attempt(integrand, variable, inner, u)
      :product(inner) => products.attempt(integrand, variable, inner, u, edit @budget)
      :rationalizing(way) => rationalizing.attempt(integrand, variable, way, u)
    }

    changes.push(change else continue)
  }

  changes
}

fn Search.first_finished(
  edit self,
  integrand: Expression,
  variable: Str,
  changes: [Substitution],
) -> Derivation? {
  claim if succeeds and result is some(step) { answers(step, integrand, variable) }

  for change in changes {
    step = @solve(change.integrand, change.variable)
    if step.result.marks().is_empty() { return substituted(integrand, variable, change, step) }
  }

  none
}

fn Search.by_pythagoras(edit self, integrand: Expression, variable: Str) -> Derivation? {
  claim if succeeds and result is some(step) { answers(step, integrand, variable) }

  rewritten = try trigonometry.by_pythagoras(integrand)
  @solve_rewritten(:pythagoras, integrand, rewritten, variable)
}

fn Search.by_product_to_sum(edit self, integrand: Expression, variable: Str) -> Derivation? {
  claim if succeeds and result is some(step) { answers(step, integrand, variable) }

  rewritten = try trigonometry.product_to_sum(integrand, edit @budget)
  @solve_rewritten(:product_to_sum, integrand, rewritten, variable)
}

fn Search.by_parts(edit self, integrand: Expression, variable: Str) -> Derivation? {
  claim if succeeds and result is some(step) { answers(step, integrand, variable) }

  split = try by_parts.choose(integrand, variable)
  first = @solve(split.dv, variable)
  if not first.result.marks().is_empty() { return none }

  // Differentiating a product of sums over and over would make a term for each subset of them.
  var du = derivative.of(split.u, variable)
  is_linear_power = derivative.linear_slope(algebra.base_of(split.u), variable) is not none
  if expansion.is_polynomial(split.u, variable) and not is_linear_power {
    du = try expansion.multiply_out(du, variable, edit @budget)
  }

  second = @solve(product([first.result, du]), variable)
  if not @is_solved(second) { return none }

  result = sum([distribute(split.u, first.result), algebra.negative(second.result)])
  rule = Rule.by_parts(split.u, split.dv)
  Derivation { rule, integrand, variable, result, steps: [first, second] }
}

fn Search.by_multiplying_out(edit self, integrand: Expression, variable: Str) -> Derivation? {
  claim if succeeds and result is some(step) { answers(step, integrand, variable) }

  if not expansion.has_sum(integrand, variable) { return none }

  expanded = try expansion.multiply_out(integrand, variable, edit @budget)
  @solve_rewritten(:multiply_out, integrand, expanded, variable)
}
