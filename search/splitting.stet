// Decides when a quotient is split into partial fractions, and integrates them.

part of search

// Up to this degree, splitting a quotient with plain numbers takes so few steps that it needn't
// wait for the other terms.
const max_small_degree = 12

// Where the search stands with partial fractions.
data Splitting {
  // The innermost of the quotients that `try_on_quotient` is working on.
  quotient: PendingQuotient? = none,
  // The outermost integrands that have led to a quotient which wasn't split, or could lead to one.
  put_off: Set<Expression> = Set(),
  // Whether any quotient has been split.
  has_split: Bool = false,
}

// Until it's being split, the other rules are having their turn on it.
data PendingQuotient { bottom_degree: Int, is_being_split: Bool }

// Whether any quotient that the other rules leave is split. That's up to the try, unless this is
// the work on another quotient.
fn Search.splits_quotients(self) -> Bool {
  @splitting.quotient?.is_being_split else @current_try.splits_quotients
}

// Shifting a quotient or multiplying out its top leaves its bottom as hard as it was.
fn Search.is_new_quotient(self, degrees: Degrees) -> Bool {
  @splitting.quotient is not some(outer) or degrees.bottom < outer.bottom_degree
}

// The other rules go first, since they need fewer conditions and can keep a high power whole.
fn Search.try_on_quotient(
  edit self,
  integrand: Expression,
  variable: Str,
  degrees: Degrees,
) -> Derivation? {
  claim if succeeds and result is some(step) { answers(step, integrand, variable) }

  // Its caller has paid for this integrand.
  claim if succeeds {
    Search.try_methods.calls.size <= 1 + @budget.used - old @budget.used
  }

  was_splitting = @splits_quotients()
  quotient = PendingQuotient { bottom_degree: degrees.bottom, is_being_split: false }
  outer = replace(edit @splitting.quotient, quotient)

  held = steps_to_hold(degrees, @budget.left())
  start = @budget.checkpoint()
  @budget.hold(held)
  var best = @try_methods(integrand, variable)
  @budget.release(held)

  if best is not some(step) or not @is_solved(step) {
    is_due = was_splitting
      or (held > 0 and @budget.ran_out_since(start))
      or (@pending.depth() == 1 and is_small_and_plain(integrand, variable, degrees))
    if is_due {
      @splitting.quotient = PendingQuotient { ..quotient, is_being_split: true }
      best = @split_quotient(integrand, variable, best)
    } else {
      @put_off(best)
    }
  }

  @splitting.quotient = outer
  best
}

// The other rules might use up any budget on a quotient, so half is kept from them if that's plenty
// to split it. They aren't stopped for a high top over few bases. That's the kind that they can
// finish after many steps, and splitting it may take more.
fn steps_to_hold(degrees: Degrees, left: Int) -> Int {
  is_plenty = 4 * partial_fractions.steps_to_start(degrees) <= left
  has_high_top = degrees.top > max_small_degree * (degrees.base_count + 1)
  if is_plenty and not has_high_top { left / 2 } else { 0 }
}

fn is_small_and_plain(quotient: Expression, variable: Str, degrees: Degrees) -> Bool {
  max(degrees.top, degrees.bottom) <= max_small_degree
    and not quotient.has_part(part => part is not :number(_) and not part.mentions(variable))
}

// Leaves a quotient for a later try. Takes what the other rules have made of the integrand.
fn Search.put_off(edit self, partial: Derivation?) {
  (outermost, _) = @pending.integral(0) else panic("rules are being tried on it")
  @splitting.put_off.add(outermost)
  @reasons.note_put_off(partial)
}

// Takes what the other rules have made of the quotient, and keeps that if splitting solves no term.
fn Search.split_quotient(
  edit self,
  integrand: Expression,
  variable: Str,
  take partial: Derivation?,
) -> Derivation? {
  proved require if partial is some(step) { answers(step, integrand, variable) }
  claim if succeeds and result is some(step) { answers(step, integrand, variable) }

  start = @budget.checkpoint()
  var found = @by_partial_fractions(integrand, variable)

  // A bottom that doesn't split may be one that does in a new variable, as x^4 + 1 is in x^2.
  if found is not some(step) or not @is_solved(step) {
    found = @by_rationalizing(integrand, variable) else found
  }

  best = try if found is some(step) and count_solved_terms(step) > 0 { found } else { partial }
  if @budget.ran_out_since(start) { @reasons.note_splitting_ran_out(best) }
  best
}

fn Search.by_partial_fractions(edit self, integrand: Expression, variable: Str) -> Derivation? {
  claim if succeeds and result is some(step) { answers(step, integrand, variable) }

  split = try @budget.spend_on(effort => partial_fractions.split(integrand, variable, edit effort))
  @splitting.has_split = true
  if split.fractions == integrand { return @over_quadratic(integrand, variable) }

  together = if split.fractions is :sum(_) {
    @over_quadratic(split.fractions, variable)
  } else {
    none
  }

  in_fractions(integrand, split.conditions, together else @solve(split.fractions, variable))
}

// A partial fraction needs no search, which would be slow if it has long coefficients.
fn Search.over_quadratic(edit self, integrand: Expression, variable: Str) -> Derivation? {
  claim if succeeds and result is some(step) { answers(step, integrand, variable) }

  if not @splits_quotients() or not integrand.marks().is_empty() { return none }

  found = @budget.spend_on(effort => quadratics.plan(integrand, variable, edit @forms, edit effort))
  quadratics.Plan { way, known, rest, conditions } = take try found
  @splitting.has_split = true
  if way == :fractions {
    return in_fractions(integrand, conditions, @solve(rest, variable))
  }

  rule: Rule = if way == :arctangent { :lookup(:arctangent) } else { :reduction(known) }
  if way == :arctangent or rest == algebra.zero {
    return Derivation { rule, integrand, variable, result: known, conditions }
  }

  step = @solve(rest, variable)
  Derivation {
    rule,
    integrand,
    variable,
    result: sum([known, step.result]),
    conditions: condition.not_implied(conditions, step.all_conditions()),
    steps: [step],
  }
}

// Splitting multiplies constants out, so 1 may come back as (a + b)^5 over its six terms. Floats
// can't be trusted to see that, and dividing by 1 less than it would give a condition that's never
// met.
fn Search.may_have_canceled(edit self, divisor: Expression) -> Bool {
  if not @splitting.has_split or divisor is :number(_) { return false }

  @budget.spend_on(effort => Coefficient.of(divisor, edit effort).is_zero()) else true
}
