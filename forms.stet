// Chooses a quadratic's form: logarithms if its roots are taken to be real, and an arctangent if
// not. The usual form is a guess at which suits positive parameters. The quadratic only gets the
// other if that one is shown to leave the caller's formula no value.

import ./algebra { negative }
import ./condition { Condition, cancels_at }
import ./derivation { Derivation }
import ./domain { Domain }
import ./expression { Expression }
import ./signs
import ./trial_points { TrialPoints }

// A constant is tried at this many points before it's taken to be positive at all of them.
const trials = 1_000

// A form takes the root of its radicand, which has to be positive. That's the discriminant if the
// roots are real, and its negative if not.
pub data Form { has_real_roots: Bool, radicand: Expression, usual_radicand: Expression }

// What the choices so far have taken to be positive. The guess and the domain each have a list of
// their own, since a stale constant only sways a guess, but could rule out a form that has a value.
pub type Forms {
  domain: Domain,
  // This is for the guess. It has what the usual form of each quadratic needs, even if that was in
  // a dead end, and lasts for the whole search.
  assumed: List<Expression> = [],
  // This is for the domain. For each sum that's being solved, it has what its finished terms state.
  stated: List<List<Expression>> = [],
}

pub fn Forms.new(input: Expression, variable: Str) -> Forms {
  Forms { domain: Domain { formula: input, variable } }
}

pub fn Forms.choose(self, discriminant: Expression) -> Form {
  has_real_roots = @seems_never_negative(discriminant)
  usual = if has_real_roots { discriminant } else { negative(discriminant) }
  if @needs_other_sign(usual) {
    Form { has_real_roots: not has_real_roots, radicand: negative(usual), usual_radicand: usual }
  } else {
    Form { has_real_roots, radicand: usual, usual_radicand: usual }
  }
}

// Whether the constant seems never to be negative while its parameters are positive, along with
// what's assumed to be. A wrong guess only chooses a form whose condition is met less often.
fn Forms.seems_never_negative(self, formula: Expression) -> Bool {
  if signs.is_never_negative(formula) { return true }
  if signs.is_never_negative(negative(formula)) { return false }

  terms = algebra.terms_of(formula)
  names = formula.names() + @assumed.flat_map(each => each.names())
  var was_positive = false
  for values in TrialPoints(names, :positive, trials) {
    if not @assumed.all(each => each.value_at(values) is some(value) and value > 0.0) { continue }
    if cancels_at(terms, values) != false { continue }
    if formula.value_at(values) is some(value) and value < 0.0 { return false }
    was_positive = true
  }

  // Floats tell nothing if the numbers are too long for them.
  was_positive or not terms.any(term => algebra.starts_negative(term))
}

// Whether the caller's formula has no value while the constant is positive, but may have one while
// it's negative.
fn Forms.needs_other_sign(self, constant: Expression) -> Bool {
  if signs.is_never_negative(constant) { return false }

  stated = @stated.flat_map(constants => constants)
  @domain.rules_out_positive(constant, stated)
    and not @domain.rules_out_positive(negative(constant), stated)
}

// Takes a form that has been used, on these conditions. Later guesses go by its usual form either
// way, so that one quadratic's other form doesn't change which is the next one's usual form.
pub fn Forms.note_form(edit self, form: Form, conditions: [Condition]) {
  if form.radicand == form.usual_radicand {
    @assume(conditions)
  } else {
    @assumed.push_unique(form.usual_radicand)
  }
}

// Later guesses will suit these conditions of a rule for a quadratic.
pub fn Forms.assume(edit self, conditions: [Condition]) { add_positive(conditions, edit @assumed) }

pub fn Forms.begin_sum(edit self) { @stated.push([]) }

// Takes a term of the innermost sum. The terms after it have to suit its conditions.
pub fn Forms.note_term(edit self, term: Derivation) {
  // Until a quadratic has needed a sign, there's no form for a later one to clash with. Most
  // searches have none, and this saves them a walk over each term's derivation.
  if @assumed.is_empty() { return }

  add_positive(term.all_conditions(), edit @stated[@stated.size - 1])
}

// What the sum's terms state is forgotten, since the rule that made it may yet be given up. If it's
// kept, its conditions are noted again with the term that it's part of.
pub fn Forms.end_sum(edit self) { _ = @stated.pop() }

fn add_positive(conditions: [Condition], edit constants: List<Expression>) {
  for each in conditions {
    if each is :positive(constant) { constants.push_unique(constant) }
  }
}
