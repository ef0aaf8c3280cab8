// Chooses the rules for an integrand, and puts their results together.

import ./algebra { distribute, product, sum }
import ./budget { Budget }
import ./derivation { Derivation, Reason, Rule }
import ./expansion
import ./expression { Expression }
import ./lookup

// A polynomial's answer wouldn't fit in memory.
pub data TooLarge {}

pub TooLarge is Shown {
  fn text(self) -> Text {
    "the polynomial needs a sum multiplied out to a power above {expansion.max_exponent}"
  }
}

pub type Search {
  pub readonly budget: Budget,
  // The integrals that rules are being tried on, as marks, with the outermost first.
  pending: List<Expression>,
}

pub fn Search.new(max_steps: Size) -> Search {
  Search { budget: Budget.new(max_steps), pending: [] }
}

// Takes a simplified integrand.
pub fn Search.solve(edit self, integrand: Expression, variable: Str) -> Derivation {
  if not integrand.mentions(variable) {
    result = product([integrand, :symbol(variable)])
    return Derivation { rule: :constant, integrand, variable, result }
  }

  if integrand is :sum(terms) {
    var steps = List<Derivation>()
    for term in terms { steps.push(@solve(term, variable)) }
    result = sum(steps.map(step => step.result))
    return Derivation { rule: :sum, integrand, variable, result, steps }
  }

  (factor, rest) = algebra.partition_factors(integrand, each => not each.mentions(variable))
  if factor != algebra.one {
    step = @solve(rest, variable)
    result = distribute(factor, step.result)
    return Derivation { rule: :constant_factor(factor), integrand, variable, result, steps: [step] }
  }

  // A polynomial that a rule has made is charged for like anything else, or ln(x)*(x^2 + 1)^99999
  // would get around the budget.
  if @pending.is_empty() and expansion.is_polynomial(integrand, variable) {
    return @solve_polynomial(integrand, variable)
  }

  lookup.integrate(integrand, variable) else @search(integrand, variable)
}

// This takes none of the budget, and states no conditions.
fn Search.solve_polynomial(edit self, integrand: Expression, variable: Str) -> Derivation {
  if lookup.integrate(integrand, variable) is some(step) and step.conditions.is_empty() {
    return step
  }

  var unlimited = Budget.new(Size.max_items())
  expanded = expansion.multiply_out(integrand, variable, edit unlimited) else fail TooLarge {}
  @solve_rewritten(:multiply_out, integrand, expanded, variable)
}

fn Search.solve_rewritten(
  edit self,
  rule: Rule,
  integrand: Expression,
  rewritten: Expression,
  variable: Str,
) -> Derivation {
  step = @solve(rewritten, variable)
  Derivation { rule, integrand, variable, result: step.result, steps: [step] }
}

fn Search.search(edit self, integrand: Expression, variable: Str) -> Derivation {
  // The rules would take a mark that came with the input for one of their own.
  if not integrand.marks().is_empty() { return unsolved(integrand, variable, :no_rule) }

  refusals = @budget.refusals
  @pending.push(:integral(integrand, variable))
  found = @try_methods(integrand, variable)
  _ = @pending.pop()

  reason: Reason = if @budget.refusals > refusals { :out_of_steps } else { :no_rule }
  found else unsolved(integrand, variable, reason)
}

// They're tried in this order.
type Method = multiply_out

// Returns the first derivation that leaves nothing unsolved, or else one that solves some terms.
fn Search.try_methods(edit self, integrand: Expression, variable: Str) -> Derivation? {
  var partial: Derivation? = none
  for method in Method.all {
    attempt = match method {
      :multiply_out => @by_multiplying_out(integrand, variable)
    }

    step = attempt else continue
    if @is_solved(step) { return step }
    if partial is none and algebra.terms_of(step.result).any(term => term.marks().is_empty()) {
      partial = step
    }
  }

  partial
}

fn Search.is_solved(self, step: Derivation) -> Bool { step.result.marks().is_empty() }

fn Search.by_multiplying_out(edit self, integrand: Expression, variable: Str) -> Derivation? {
  if not expansion.has_sum(integrand, variable) { return none }

  expanded = try expansion.multiply_out(integrand, variable, edit @budget)
  @solve_rewritten(:multiply_out, integrand, expanded, variable)
}

fn unsolved(integrand: Expression, variable: Str, reason: Reason) -> Derivation {
  result = Expression.integral(integrand, variable)
  Derivation { rule: :unsolved(reason), integrand, variable, result }
}
