// Chooses the rules for an integrand, and puts their results together.

part search/steps, search/polynomials, proofs/search

import ./algebra { distribute, product, sum }
import ./budget { Budget }
import ./by_parts
import ./coefficient { Coefficient }
import ./condition { Condition }
import ./corners
import ./derivative
import ./derivation { Derivation, Reason, Rule }
import ./domain { Domain }
import ./exact/dual
import ./exact/meaning { Point, has_value, have_values, is_slope, sum_of, value }
import ./exact/ratio
import ./expansion
import ./expression { Expression }
import ./forms { Forms }
import ./high_powers
import ./linear
import ./lookup
import ./partial_fractions
import ./pending { Pending }
import ./products
import ./quadratics
import ./quotients { Degrees }
import ./rationalizing
import ./reasons { Reasons }
import ./substitution { Substitution }
import ./tries { Try }
import ./trigonometry

// Taking on an integrand takes a step, and so does each substitution that's tried on it. Each takes
// one more for every this many nodes that its derivative could have, so the budget still bounds
// the work when formulas are large.
const nodes_per_step = 250

// Up to this degree, splitting a quotient with plain numbers takes so few steps that it needn't
// wait for the other terms.
const max_small_degree = 12

pub type Search {
  pub readonly budget: Budget,
  current_try: Try = :as_written,
  pending: Pending,
  // How many of the pending integrals are being tried by parts.
  parts_depth: Int = 0,
  splitting: Splitting = Splitting {},
  forms: Forms,
  reasons: Reasons = Reasons.new(),
}
  // Each integrand that the rules are tried on has been paid for, even if it's a dead end.
  claim every method except [try_on_quotient] {
    if succeeds {
      Search.try_methods.calls.size <= @budget.used - old @budget.used
    }
  }

pub fn Search.new(max_steps: Size, input: Expression, variable: Str) -> Search {
  Search {
    budget: Budget.new(max_steps),
    pending: Pending.new(input, variable),
    forms: Forms.new(input, variable),
  }
}

spec fn answers(step: Derivation, integrand: Expression, variable: Str) -> Bool {
  step.derives(integrand, variable) and step.is_exact_if_algebraic()
}

// Takes a simplified integrand.
pub fn Search.solve_input(edit self, integrand: Expression, variable: Str) -> Derivation {
  // Only a polynomial's work is left out of the count.
  claim never uses Budget.new except [Search.solve_multiplied_out, high_powers.best_substitution]

  // Nor does any rule get arithmetic for nothing. These two only choose a form and a reason.
  claim never uses budget.Effort.of except [Domain.rules_out_positive, reasons.corrected]
  claim if succeeds { answers(result, integrand, variable) }

  root = @solve_in_tries(integrand, variable)
  @reasons.finish(root)
}

fn Search.solve_in_tries(edit self, integrand: Expression, variable: Str) -> Derivation {
  claim if succeeds { answers(result, integrand, variable) }

  :sum(terms) = integrand else {
    var step = @solve(integrand, variable)
    for retry in tries.later { step = @tried_again(step, retry) }
    return step
  }

  if not integrand.mentions(variable) { return of_constant(integrand, variable) }

  @forms.begin_sum()
  var steps = @solve_each(terms, variable)
  for retry in tries.later {
    if steps.all(step => @is_solved(step)) { break }

    // The marks in different terms may have canceled.
    if retry.splits_quotients and total_of(steps).marks().is_empty() { break }

    steps = @each_tried_again(steps, variable, retry)
  }

  @forms.end_sum()
  summed(integrand, variable, steps)
}

fn Search.each_tried_again(
  edit self,
  take earlier: List<Derivation>,
  variable: Str,
  retry: Try,
) -> List<Derivation> {
  proved require every step in earlier { answers(step, step.integrand, variable) }
  claim if succeeds {
    result.map(each => each.integrand) == earlier.map(each => each.integrand)
  }

  claim if succeeds {
    every step in result { answers(step, step.integrand, variable) }
  }

  var steps = List<Derivation>()
  for first in take earlier {
    step = @tried_again(first, retry)
    @forms.note_term(step)
    steps.push(step)
  }

  steps
}

fn Search.tried_again(edit self, take first: Derivation, retry: Try) -> Derivation {
  proved require answers(first, first.integrand, first.variable)
  claim if succeeds { answers(result, first.integrand, first.variable) }

  if @is_solved(first) or not retry.could_help(first, @splitting.put_off) { return first }

  @current_try = retry
  start = @budget.checkpoint()
  second = @solve(first.integrand, first.variable)

  // If neither solved a term, the second one says best why. Partial fractions leave the least.
  solved_at_first = count_solved_terms(first)
  is_better = @is_solved(second)
    or count_solved_terms(second) > solved_at_first
    or (count_solved_terms(second) > 0 and second.rule == :partial_fractions)
  keeps_first = not is_better and solved_at_first > 0
  if @budget.ran_out_since(start) {
    @reasons.note_try_ran_out(retry, second, kept: if keeps_first { first } else { second })
  }

  if keeps_first { first } else { second }
}

// allow(may-not-terminate): `pending` limits how deeply rules nest, and all else shrinks the tree.
fn Search.solve(edit self, integrand: Expression, variable: Str) -> Derivation {
  claim if succeeds { answers(result, integrand, variable) }

  if not integrand.mentions(variable) { return of_constant(integrand, variable) }
  if integrand is :sum(terms) {
    @forms.begin_sum()
    steps = @solve_each(terms, variable)
    @forms.end_sum()
    return summed(integrand, variable, steps)
  }

  (factor, rest) = split_constant(integrand, variable)
  if factor != algebra.one {
    return scaled(integrand, variable, factor, @solve(rest, variable))
  }

  // A polynomial that a rule has made is charged for like anything else, or ln(x)*(x^2 + 1)^99999
  // would get around the budget.
  if @pending.is_empty() and expansion.is_polynomial(integrand, variable) {
    return @solve_polynomial(integrand, variable)
  }

  step = lookup.integrate(integrand, variable)
    else @over_quadratic(integrand, variable)
    else @search(integrand, variable)

  // A polynomial is never left marked, so nor is anything that can't be told from one.
  is_left_marked = @pending.is_empty() and not @is_solved(step)
  if is_left_marked and expansion.may_be_polynomial(integrand, variable) { fail TooLarge {} }
  step
}

spec fn answers_each(steps: [Derivation], terms: [Expression], variable: Str) -> Bool {
  is_permutation(steps.map(step => step.integrand), terms)
    and every step in steps { answers(step, step.integrand, variable) }
}

fn Search.solve_each(edit self, terms: [Expression], variable: Str) -> List<Derivation> {
  claim if succeeds { answers_each(result, terms, variable) }

  // Small terms go first, so that they aren't left without steps by a large and hopeless one.
  by_size = terms.sorted_by(term => term.size())
  var steps = List<Derivation>()
  for at, term in by_size {
    invariant steps.map(step => step.integrand) == by_size[..at]

    step = @solve(term, variable)
    @forms.note_term(step)
    steps.push(step)
  }

  steps
}

fn Search.solve_rewritten(
  edit self,
  rule: Rule,
  integrand: Expression,
  rewritten: Expression,
  variable: Str,
) -> Derivation {
  proved require rule is :multiply_out | :pythagoras | :product_to_sum
  proved require if rule is :multiply_out { meaning.keeps_value(integrand, rewritten) }
  claim if succeeds { answers(result, integrand, variable) }

  step = @solve(rewritten, variable)
  Derivation { rule, integrand, variable, result: step.result, steps: [step] }
}

fn Search.search(edit self, integrand: Expression, variable: Str) -> Derivation {
  claim if succeeds { answers(result, integrand, variable) }

  // The rules would take a mark that came with the input for one of their own.
  if not integrand.marks().is_empty() { return unsolved(integrand, variable, :no_rule) }

  mark = Expression.integral(integrand, variable)
  if @pending.has(mark) { return came_around(integrand, variable) }
  if @as_multiple_of_pending(integrand, variable) is some(step) { return step }
  if @pending.is_dead_end(mark, @splits_quotients()) {
    @reasons.note_dead_end(mark)
    return unsolved(integrand, variable, :no_rule)
  }

  if @pending.is_full() {
    @reasons.note_too_deep()
    return unsolved(integrand, variable, :too_deep)
  }

  if not @pay_for(integrand) { return unsolved(integrand, variable, :out_of_steps) }

  @pending.push(mark)
  @reasons.begin_attempt(@budget)
  found = if quotients.degrees(integrand, variable) is some(degrees) and @is_new_quotient(degrees) {
    @try_on_quotient(integrand, variable, degrees)
  } else {
    @try_methods(integrand, variable)
  }

  reason = @reasons.end_attempt(mark, @budget)
  @pending.pop()

  step = found else unsolved(integrand, variable, reason)
  if reason == :no_rule and not @is_solved(step) {
    @pending.add_dead_end(mark, @splits_quotients())
  }

  step
}

// a*a^x is simplified to a^(x + 1), so after two rounds of parts a problem may come around with a
// constant factor hidden in an exponent.
fn Search.as_multiple_of_pending(self, integrand: Expression, variable: Str) -> Derivation? {
  claim if result is some(step) { answers(step, integrand, variable) }

  (earlier, name) = try @pending.integral(@pending.depth() - 2)
  if name != variable { return none }

  factor = algebra.quotient(integrand, earlier)
  if factor.mentions(variable) { return none }

  step = came_around(earlier, variable)
  result = product([factor, step.result])
  Derivation { rule: :constant_factor(factor), integrand, variable, result, steps: [step] }
}

// They're tried in this order.
type Method =
  | line
  | substitution
  | rationalizing
  | pythagoras
  | product_to_sum
  | by_parts
  | multiply_out

// Returns the first derivation that leaves nothing unsolved, or else one that solves some terms.
fn Search.try_methods(edit self, integrand: Expression, variable: Str) -> Derivation? {
  claim if succeeds and result is some(step) { answers(step, integrand, variable) }

  // A quotient has its turn at rationalizing once it has been split.
  may_rationalize = quotients.degrees(integrand, variable) is none
  var partial: Derivation? = none
  for method in Method.all {
    start = @budget.checkpoint()
    attempt = match method {
      :line => @by_line(integrand, variable)
      :substitution => @by_substitution(integrand, variable)
      :rationalizing if may_rationalize and @splits_quotients() =>
        @by_rationalizing(integrand, variable)
      :rationalizing => none
      :pythagoras => @by_pythagoras(integrand, variable)
      :product_to_sum => @by_product_to_sum(integrand, variable)
      :by_parts => {
        @parts_depth += 1
        found = @by_parts(integrand, variable)
        @parts_depth -= 1
        found
      }
      :multiply_out => @by_multiplying_out(integrand, variable)
    }

    if @budget.ran_out_since(start) {
      @reasons.note_method_ran_out(
        attempt,
        is_after_partial: partial is not none,
        is_rationalizing: method == :rationalizing,
      )
    }

    solved = by_parts.solve_for_integral(attempt else continue) else continue
    if solved.rule is :solve_for_integral(divisor) and @may_have_canceled(divisor) { continue }

    step = @without_gaps(solved) else continue
    if @is_solved(step) { return step }
    if partial is none and count_solved_terms(step) > 0 { partial = step }
  }

  if may_rationalize and not rationalizing.candidates(integrand, variable).is_empty() {
    @put_off(partial)
  }

  if partial is some(step) { @reasons.note_partial(step) }
  partial
}

// Splitting multiplies constants out, so 1 may come back as (a + b)^5 over its six terms. Floats
// can't be trusted to see that, and dividing by 1 less than it would give a condition that's never
// met.
fn Search.may_have_canceled(edit self, divisor: Expression) -> Bool {
  if not @splitting.has_split or divisor is :number(_) { return false }

  @budget.spend_on(effort => Coefficient.of(divisor, edit effort).is_zero()) else true
}

// Where the search stands with partial fractions.
data Splitting {
  // The innermost of the quotients that `try_on_quotient` is working on.
  quotient: PendingQuotient? = none,
  // The outermost integrands that have led to a quotient which wasn't split, or could lead to one.
  put_off: Set<Expression> = Set(),
  // Whether any quotient has been split.
  has_split: Bool = false,
}

// Until it's being split, the other rules are having their turn on it.
data PendingQuotient { bottom_degree: Int, is_being_split: Bool }

// Whether any quotient that the other rules leave is split. That's up to the try, unless this is
// the work on another quotient.
fn Search.splits_quotients(self) -> Bool {
  @splitting.quotient?.is_being_split else @current_try.splits_quotients
}

// Shifting a quotient or multiplying out its top leaves its bottom as hard as it was.
fn Search.is_new_quotient(self, degrees: Degrees) -> Bool {
  @splitting.quotient is not some(outer) or degrees.bottom < outer.bottom_degree
}

// The other rules go first, since they need fewer conditions and can keep a high power whole.
fn Search.try_on_quotient(
  edit self,
  integrand: Expression,
  variable: Str,
  degrees: Degrees,
) -> Derivation? {
  claim if succeeds and result is some(step) { answers(step, integrand, variable) }

  // Its caller has paid for this integrand.
  claim if succeeds {
    Search.try_methods.calls.size <= 1 + @budget.used - old @budget.used
  }

  was_splitting = @splits_quotients()
  quotient = PendingQuotient { bottom_degree: degrees.bottom, is_being_split: false }
  outer = replace(edit @splitting.quotient, quotient)

  held = steps_to_hold(degrees, @budget.left())
  start = @budget.checkpoint()
  @budget.hold(held)
  var best = @try_methods(integrand, variable)
  @budget.release(held)

  if best is not some(step) or not @is_solved(step) {
    is_due = was_splitting
      or (held > 0 and @budget.ran_out_since(start))
      or (@pending.depth() == 1 and is_small_and_plain(integrand, variable, degrees))
    if is_due {
      @splitting.quotient = PendingQuotient { ..quotient, is_being_split: true }
      best = @split_quotient(integrand, variable, best)
    } else {
      @put_off(best)
    }
  }

  @splitting.quotient = outer
  best
}

// Takes what the other rules have made of the quotient, and keeps that if splitting solves no term.
fn Search.split_quotient(
  edit self,
  integrand: Expression,
  variable: Str,
  take partial: Derivation?,
) -> Derivation? {
  proved require if partial is some(step) { answers(step, integrand, variable) }
  claim if succeeds and result is some(step) { answers(step, integrand, variable) }

  start = @budget.checkpoint()
  var found = @by_partial_fractions(integrand, variable)

  // A bottom that doesn't split may be one that does in a new variable, as x^4 + 1 is in x^2.
  if found is not some(step) or not @is_solved(step) {
    found = @by_rationalizing(integrand, variable) else found
  }

  best = try if found is some(step) and count_solved_terms(step) > 0 { found } else { partial }
  if @budget.ran_out_since(start) { @reasons.note_splitting_ran_out(best) }
  best
}

// The other rules might use up any budget on a quotient, so half is kept from them if that's plenty
// to split it. They aren't stopped for a high top over few bases. That's the kind that they can
// finish after many steps, and splitting it may take more.
fn steps_to_hold(degrees: Degrees, left: Int) -> Int {
  is_plenty = 4 * partial_fractions.steps_to_start(degrees) <= left
  has_high_top = degrees.top > max_small_degree * (degrees.base_count + 1)
  if is_plenty and not has_high_top { left / 2 } else { 0 }
}

fn is_small_and_plain(quotient: Expression, variable: Str, degrees: Degrees) -> Bool {
  max(degrees.top, degrees.bottom) <= max_small_degree
    and not quotient.has_part(part => part is not :number(_) and not part.mentions(variable))
}

// Leaves a quotient for a later try. Takes what the other rules have made of the integrand.
fn Search.put_off(edit self, partial: Derivation?) {
  (outermost, _) = @pending.integral(0) else panic("rules are being tried on it")
  @splitting.put_off.add(outermost)
  @reasons.note_put_off(partial)
}

fn Search.by_partial_fractions(edit self, integrand: Expression, variable: Str) -> Derivation? {
  claim if succeeds and result is some(step) { answers(step, integrand, variable) }

  split = try @budget.spend_on(effort => partial_fractions.split(integrand, variable, edit effort))
  @splitting.has_split = true
  if split.fractions == integrand { return @over_quadratic(integrand, variable) }

  together = if split.fractions is :sum(_) {
    @over_quadratic(split.fractions, variable)
  } else {
    none
  }

  in_fractions(integrand, split.conditions, together else @solve(split.fractions, variable))
}

// A partial fraction needs no search, which would be slow if it has long coefficients.
fn Search.over_quadratic(edit self, integrand: Expression, variable: Str) -> Derivation? {
  claim if succeeds and result is some(step) { answers(step, integrand, variable) }

  if not @splits_quotients() or not integrand.marks().is_empty() { return none }

  found = @budget.spend_on(effort => quadratics.plan(integrand, variable, edit @forms, edit effort))
  quadratics.Plan { way, known, rest, conditions } = take try found
  @splitting.has_split = true
  if way == :fractions {
    return in_fractions(integrand, conditions, @solve(rest, variable))
  }

  rule: Rule = if way == :arctangent { :lookup(:arctangent) } else { :reduction(known) }
  if way == :arctangent or rest == algebra.zero {
    return Derivation { rule, integrand, variable, result: known, conditions }
  }

  step = @solve(rest, variable)
  Derivation {
    rule,
    integrand,
    variable,
    result: sum([known, step.result]),
    conditions: condition.not_implied(conditions, step.all_conditions()),
    steps: [step],
  }
}

// An integral that came around counts as solved, since the step that began it will solve for it.
fn Search.is_solved(self, step: Derivation) -> Bool {
  step.result.marks().all(mark => @pending.has(mark))
}

// An answer isn't kept unless its derivative has a value wherever the integrand has one. On a
// later try, it may be given a condition to that end.
fn Search.without_gaps(edit self, take step: Derivation) -> Derivation? {
  proved require answers(step, step.integrand, step.variable)
  claim if succeeds and result is some(kept) { answers(kept, step.integrand, step.variable) }
  claim if succeeds { corners.gaps.calls.size <= @budget.used - old @budget.used }

  if not corners.may_have_corner(step.result, step.variable) { return step }
  if not @pay_for(step.result) { return none }

  var conditions = Set<Condition>()
  for base in corners.gaps(step.result, step.integrand, step.variable) {
    if not @current_try.tries_lines_and_corners { return none }

    conditions.extend(try corners.to_avoid_corner(base, step.variable))
  }

  added = conditions.difference(Set.of(step.all_conditions())).keys()
  Derivation { ..step, conditions: step.conditions + added }
}

// Pays for differentiating the formula.
fn Search.pay_for(edit self, formula: Expression) -> Bool {
  claim if result { @budget.used > old @budget.used }

  @budget.spend(1 + derivative.estimated_size(formula) / nodes_per_step)
}

// The caller's lines are rewritten once, before any other rule has made more of them.
fn Search.by_line(edit self, integrand: Expression, variable: Str) -> Derivation? {
  claim if succeeds and result is some(step) { answers(step, integrand, variable) }

  if @pending.depth() > 1 { return none }

  // The other rules would take the two forms for two functions, and might use up the steps on that.
  if not @current_try.tries_lines_and_corners and not linear.has_both_forms(integrand, variable) {
    return none
  }

  var lines = Set<Expression>()
  if @current_try.regroups_lines { lines.extend(linear.regrouped(integrand, variable).lines) }
  lines.extend(linear.candidates(integrand, variable))
  candidates: List<Candidate> =
    lines.map(line => if @current_try.regroups_lines { :regrouped_line(line) } else { :line(line) })
  @first_finished(integrand, variable, @substitutions(integrand, variable, candidates))
}

fn Search.by_substitution(edit self, integrand: Expression, variable: Str) -> Derivation? {
  claim if succeeds and result is some(step) { answers(step, integrand, variable) }

  inners = substitution.candidates(integrand, variable)
  found = @substitutions(integrand, variable, inners.map(inner => Candidate.inner(inner)))
  changes = substitution.easiest_first(found, integrand, variable)

  // A linear substitution would only move a product, and might use up the steps on it.
  at = changes.find_where(change => derivative.is_linear(change.inner, variable)) else changes.size
  @first_finished(integrand, variable, changes[..at])
    else @by_inner_product(integrand, variable)
    else @first_finished(integrand, variable, changes[at..])
}

fn Search.by_inner_product(edit self, integrand: Expression, variable: Str) -> Derivation? {
  claim if succeeds and result is some(step) { answers(step, integrand, variable) }

  // Parts makes many products that lead nowhere, as it does for x/sin(x).
  if @parts_depth > 0 { return none }

  inners = products.candidates(integrand, variable)
  found = @substitutions(integrand, variable, inners.map(inner => Candidate.product(inner)))
  changes = substitution.easiest_first(found, integrand, variable)

  // If it has a gap, a linear substitution still gets its turn.
  @without_gaps(try @first_finished(integrand, variable, changes))
}

fn Search.by_rationalizing(edit self, integrand: Expression, variable: Str) -> Derivation? {
  claim if succeeds and result is some(step) { answers(step, integrand, variable) }

  ways = rationalizing.candidates(integrand, variable)
  changes = @substitutions(integrand, variable, ways.map(way => Candidate.rationalizing(way)))
  @first_finished(integrand, variable, changes)
}

// What a new variable might stand for, by the kind of substitution that has proposed it.
type Candidate =
  | line(read Expression)
  | regrouped_line(read Expression)
  | inner(read Expression)
  | product(read Expression)
  | rationalizing(read rationalizing.Candidate)

// Pays for each candidate while the steps last, and returns those that can be substituted.
fn Search.substitutions(
  edit self,
  integrand: Expression,
  variable: Str,
  candidates: [Candidate],
) -> List<Substitution> {
  claim if succeeds { linear.attempt.calls.size <= @budget.used - old @budget.used }
  claim if succeeds {
    substitution.attempt.calls.size <= @budget.used - old @budget.used
  }

  claim if succeeds {
    products.attempt.calls.size <= @budget.used - old @budget.used
  }

  claim if succeeds {
    rationalizing.attempt.calls.size <= @budget.used - old @budget.used
  }

  if candidates.is_empty() { return [] }

  u = @pending.new_variable()
  var changes = List<Substitution>()
  for candidate in candidates {
    if not @pay_for(integrand) { break }

    change = match candidate {
      :line(line) => linear.attempt(integrand, variable, line, u)
      :regrouped_line(line) => linear.attempt_regrouped(integrand, variable, line, u)
      :inner(inner) => substitution.attempt(integrand, variable, inner, u)
      :product(inner) => products.attempt(integrand, variable, inner, u, edit @budget)
      :rationalizing(way) => rationalizing.attempt(integrand, variable, way, u)
    }

    changes.push(change else continue)
  }

  changes
}

fn Search.first_finished(
  edit self,
  integrand: Expression,
  variable: Str,
  changes: [Substitution],
) -> Derivation? {
  claim if succeeds and result is some(step) { answers(step, integrand, variable) }

  for change in changes {
    step = @solve(change.integrand, change.variable)
    if step.result.marks().is_empty() { return substituted(integrand, variable, change, step) }
  }

  none
}

fn Search.by_pythagoras(edit self, integrand: Expression, variable: Str) -> Derivation? {
  claim if succeeds and result is some(step) { answers(step, integrand, variable) }

  rewritten = try trigonometry.by_pythagoras(integrand)
  @solve_rewritten(:pythagoras, integrand, rewritten, variable)
}

fn Search.by_product_to_sum(edit self, integrand: Expression, variable: Str) -> Derivation? {
  claim if succeeds and result is some(step) { answers(step, integrand, variable) }

  rewritten = try trigonometry.product_to_sum(integrand, edit @budget)
  @solve_rewritten(:product_to_sum, integrand, rewritten, variable)
}

fn Search.by_parts(edit self, integrand: Expression, variable: Str) -> Derivation? {
  claim if succeeds and result is some(step) { answers(step, integrand, variable) }

  split = try by_parts.choose(integrand, variable)
  first = @solve(split.dv, variable)
  if not first.result.marks().is_empty() { return none }

  // Differentiating a product of sums over and over would make a term for each subset of them.
  var du = derivative.of(split.u, variable)
  is_linear_power = derivative.linear_slope(algebra.base_of(split.u), variable) is not none
  if expansion.is_polynomial(split.u, variable) and not is_linear_power {
    du = try expansion.multiply_out(du, variable, edit @budget)
  }

  second = @solve(product([first.result, du]), variable)
  if not @is_solved(second) { return none }

  result = sum([distribute(split.u, first.result), algebra.negative(second.result)])
  rule = Rule.by_parts(split.u, split.dv)
  Derivation { rule, integrand, variable, result, steps: [first, second] }
}

fn Search.by_multiplying_out(edit self, integrand: Expression, variable: Str) -> Derivation? {
  claim if succeeds and result is some(step) { answers(step, integrand, variable) }

  if not expansion.has_sum(integrand, variable) { return none }

  expanded = try expansion.multiply_out(integrand, variable, edit @budget)
  @solve_rewritten(:multiply_out, integrand, expanded, variable)
}
