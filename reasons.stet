// A mark gets its reason when the rules fail on it. But it may be part of something that a later
// rule would have solved, if the steps hadn't run out. This corrects the reason for such a mark.

import ./budget { Effort }
import ./derivation { Derivation }
import ./expression { Expression }
import ./partial_fractions
import ./rationalizing

// This is enough to factor a bottom of degree 12. It isn't taken from the budget, which has run
// out.
const max_operations = 100_000

// `cut_short` has the marks that were waiting for such a rule.
// allow(may-not-terminate): it walks the tree.
pub fn corrected(take step: Derivation, cut_short: Set<Expression>) -> Derivation {
  claim result.integrand == step.integrand and result.variable == step.variable
  claim result.result == step.result
  claim if step.is_well_formed() { result.is_well_formed() }
  claim if result.uses_only_algebra() { result == step }

  if step.rule == :unsolved(:no_rule) {
    needs_steps = cut_short.has(step.result) and not is_past_help(step.integrand, step.variable)
    return if needs_steps { Derivation { ..step, rule: :unsolved(:out_of_steps) } } else { step }
  }

  var below = List<Derivation>()
  for each in step.steps { below.push(corrected(each, cut_short)) }
  Derivation { ..step, steps: below }
}

// Whether it's a quotient that would be left as it is, however many steps there were to split it.
fn is_past_help(integrand: Expression, variable: Str) -> Bool {
  var effort = Effort.of(max_operations)
  is_whole = partial_fractions.has_nothing_to_split(integrand, variable, edit effort) catch _ {
    false
  }

  // No formula can have this as a name.
  is_whole and rationalizing.candidates(integrand, variable).all(candidate => {
    rationalizing.attempt(integrand, variable, candidate, "") is none
  })
}
