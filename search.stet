// Chooses the rules for an integrand, and puts their results together.
//
// `solve` takes an integrand apart into terms and constant factors, and looks each up in the table.
// What isn't there goes to `search`, which pays for it and tries the methods. Those call `solve` on
// the integrals that they lead to. Each other job is in a part, in search/.

part search/steps
part search/polynomials
part search/retries
part search/splitting
part search/methods
part search/substitutions
part proofs/search

import ./algebra { distribute, product, sum }
import ./budget { Budget }
import ./by_parts
import ./coefficient { Coefficient }
import ./condition { Condition }
import ./corners
import ./derivative
import ./derivation { Derivation, Reason, Rule }
import ./domain { Domain }
import ./exact/dual
import ./exact/meaning { Point, has_value, have_values, is_slope, sum_of, value }
import ./exact/ratio
import ./expansion
import ./expression { Expression }
import ./forms { Forms }
import ./high_powers
import ./linear
import ./lookup
import ./partial_fractions
import ./pending { Pending }
import ./products
import ./quadratics
import ./quotients { Degrees }
import ./rationalizing
import ./reasons { Reasons }
import ./substitution { Substitution }
import ./tries { Try }
import ./trigonometry

// Taking on an integrand takes a step, and so does each substitution that's tried on it. Each takes
// one more for every this many nodes that its derivative could have, so the budget still bounds
// the work when formulas are large.
const nodes_per_step = 250

pub type Search {
  pub readonly budget: Budget,
  current_try: Try = :as_written,
  pending: Pending,
  // How many of the pending integrals are being tried by parts.
  parts_depth: Int = 0,
  splitting: Splitting = Splitting {},
  forms: Forms,
  reasons: Reasons = Reasons.new(),
}
  // Each integrand that the rules are tried on has been paid for, even if it's a dead end.
  claim every method except [try_on_quotient] {
    if succeeds {
      Search.try_methods.calls.size <= @budget.used - old @budget.used
    }
  }

pub fn Search.new(max_steps: Size, input: Expression, variable: Str) -> Search {
  Search {
    budget: Budget.new(max_steps),
    pending: Pending.new(input, variable),
    forms: Forms.new(input, variable),
  }
}

spec fn answers(step: Derivation, integrand: Expression, variable: Str) -> Bool {
  step.derives(integrand, variable) and step.is_exact_if_algebraic()
}

// Takes a simplified integrand.
pub fn Search.solve_input(edit self, integrand: Expression, variable: Str) -> Derivation {
  // Only a polynomial's work is left out of the count.
  claim never uses Budget.new except [Search.solve_multiplied_out, high_powers.best_substitution]

  // Nor does any rule get arithmetic for nothing. These two only choose a form and a reason.
  claim never uses budget.Effort.of except [Domain.rules_out_positive, reasons.corrected]
  claim if succeeds { answers(result, integrand, variable) }

  root = @solve_in_tries(integrand, variable)
  @reasons.finish(root)
}

// allow(may-not-terminate): `pending` limits how deeply rules nest, and all else shrinks the tree.
fn Search.solve(edit self, integrand: Expression, variable: Str) -> Derivation {
  claim if succeeds { answers(result, integrand, variable) }

  if not integrand.mentions(variable) { return of_constant(integrand, variable) }
  if integrand is :sum(terms) {
    @forms.begin_sum()
    steps = @solve_each(terms, variable)
    @forms.end_sum()
    return summed(integrand, variable, steps)
  }

  (factor, rest) = split_constant(integrand, variable)
  if factor != algebra.one {
    return scaled(integrand, variable, factor, @solve(rest, variable))
  }

  // A polynomial that a rule has made is charged for like anything else, or ln(x)*(x^2 + 1)^99999
  // would get around the budget.
  if @pending.is_empty() and expansion.is_polynomial(integrand, variable) {
    return @solve_polynomial(integrand, variable)
  }

  step = lookup.integrate(integrand, variable)
    else @over_quadratic(integrand, variable)
    else @search(integrand, variable)

  // A polynomial is never left marked, so nor is anything that can't be told from one.
  is_left_marked = @pending.is_empty() and not @is_solved(step)
  if is_left_marked and expansion.may_be_polynomial(integrand, variable) { fail TooLarge {} }
  step
}

spec fn answers_each(steps: [Derivation], terms: [Expression], variable: Str) -> Bool {
  is_permutation(steps.map(step => step.integrand), terms)
    and every step in steps { answers(step, step.integrand, variable) }
}

fn Search.solve_each(edit self, terms: [Expression], variable: Str) -> List<Derivation> {
  claim if succeeds { answers_each(result, terms, variable) }

  // Small terms go first, so that they aren't left without steps by a large and hopeless one.
  by_size = terms.sorted_by(term => term.size())
  var steps = List<Derivation>()
  for at, term in by_size {
    invariant steps.map(step => step.integrand) == by_size[..at]

    step = @solve(term, variable)
    @forms.note_term(step)
    steps.push(step)
  }

  steps
}

fn Search.solve_rewritten(
  edit self,
  rule: Rule,
  integrand: Expression,
  rewritten: Expression,
  variable: Str,
) -> Derivation {
  proved require rule is :multiply_out | :pythagoras | :product_to_sum
  proved require if rule is :multiply_out { meaning.keeps_value(integrand, rewritten) }
  claim if succeeds { answers(result, integrand, variable) }

  step = @solve(rewritten, variable)
  Derivation { rule, integrand, variable, result: step.result, steps: [step] }
}

fn Search.search(edit self, integrand: Expression, variable: Str) -> Derivation {
  claim if succeeds { answers(result, integrand, variable) }

  // The rules would take a mark that came with the input for one of their own.
  if not integrand.marks().is_empty() { return unsolved(integrand, variable, :no_rule) }

  mark = Expression.integral(integrand, variable)
  if @pending.has(mark) { return came_around(integrand, variable) }
  if @as_multiple_of_pending(integrand, variable) is some(step) { return step }
  if @pending.is_dead_end(mark, @splits_quotients()) {
    @reasons.note_dead_end(mark)
    return unsolved(integrand, variable, :no_rule)
  }

  if @pending.is_full() {
    @reasons.note_too_deep()
    return unsolved(integrand, variable, :too_deep)
  }

  if not @pay_for(integrand) { return unsolved(integrand, variable, :out_of_steps) }

  @pending.push(mark)
  @reasons.begin_attempt(@budget)
  found = if quotients.degrees(integrand, variable) is some(degrees) and @is_new_quotient(degrees) {
    @try_on_quotient(integrand, variable, degrees)
  } else {
    @try_methods(integrand, variable)
  }

  reason = @reasons.end_attempt(mark, @budget)
  @pending.pop()

  step = found else unsolved(integrand, variable, reason)
  if reason == :no_rule and not @is_solved(step) {
    @pending.add_dead_end(mark, @splits_quotients())
  }

  step
}

// a*a^x is simplified to a^(x + 1), so after two rounds of parts a problem may come around with a
// constant factor hidden in an exponent.
fn Search.as_multiple_of_pending(self, integrand: Expression, variable: Str) -> Derivation? {
  claim if result is some(step) { answers(step, integrand, variable) }

  (earlier, name) = try @pending.integral(@pending.depth() - 2)
  if name != variable { return none }

  factor = algebra.quotient(integrand, earlier)
  if factor.mentions(variable) { return none }

  step = came_around(earlier, variable)
  result = product([factor, step.result])
  Derivation { rule: :constant_factor(factor), integrand, variable, result, steps: [step] }
}

// An integral that came around counts as solved, since the step that began it will solve for it.
fn Search.is_solved(self, step: Derivation) -> Bool {
  step.result.marks().all(mark => @pending.has(mark))
}

// Pays for differentiating the formula.
fn Search.pay_for(edit self, formula: Expression) -> Bool {
  claim if result { @budget.used > old @budget.used }

  @budget.spend(1 + derivative.estimated_size(formula) / nodes_per_step)
}
