// Decides the reason for each mark. The search tells it what happens, and it changes nothing about
// the search's course.
//
// A mark first gets its reason from what stopped the rules on its own integrand. But it may be part
// of something that a later rule or try would have solved, if the steps hadn't run out. Such a mark
// is noted as cut short, and its reason is corrected once the search is over.

import ./budget { Budget, Checkpoint, Effort }
import ./derivation { Derivation, Reason }
import ./expression { Expression }
import ./partial_fractions
import ./rationalizing
import ./tries { Try }

// This is enough to factor a bottom of degree 12. It isn't taken from the budget, which has run
// out.
const max_operations = 100_000

pub type Reasons {
  // There's one for each pending integral, with the outermost first.
  attempts: List<Attempt> = [],
  // The marks that splitting a quotient might replace. It was put off for them, or in the work on
  // them. They're only cut short if the steps then run out.
  awaiting_split: Set<Expression> = Set(),
  // The marks that were kept when the steps ran out for a rule that could have replaced them.
  cut_short: Set<Expression> = Set(),
}

// What has happened so far in the work on one integral.
data Attempt {
  start: Checkpoint,
  // These two include the work on the integrals below it.
  went_too_deep: Bool = false,
  put_off_quotient: Bool = false,
  // Whether the steps ran out for a method that might have finished what another solves in part.
  has_unfinished_method: Bool = false,
}

pub fn Reasons.new() -> Reasons { Reasons {} }

fn Reasons.innermost(self) -> edit Attempt { @attempts[@attempts.size - 1] }

pub fn Reasons.begin_attempt(edit self, budget: Budget) {
  @attempts.push(Attempt { start: budget.checkpoint() })
}

// Returns the reason that the mark gets if no rule has solved it.
pub fn Reasons.end_attempt(edit self, mark: Expression, budget: Budget) -> Reason {
  ended = @attempts.pop() else panic("an attempt has begun")
  if ended.put_off_quotient { @awaiting_split.add(mark) }
  if not @attempts.is_empty() {
    if ended.went_too_deep { @innermost().went_too_deep = true }
    if ended.put_off_quotient { @innermost().put_off_quotient = true }
  }

  if budget.ran_out_since(ended.start) { return :out_of_steps }
  if ended.went_too_deep { :too_deep } else { :no_rule }
}

pub fn Reasons.note_too_deep(edit self) { @innermost().went_too_deep = true }

// Takes what the other rules have made of the innermost integral.
pub fn Reasons.note_put_off(edit self, partial: Derivation?) {
  @innermost().put_off_quotient = true
  if partial is some(step) { @awaiting_split.extend(step.result.marks()) }
}

// A dead end isn't explored again, but it would have put off the same quotient.
pub fn Reasons.note_dead_end(edit self, mark: Expression) {
  if @awaiting_split.has(mark) { @innermost().put_off_quotient = true }
}

// Takes what the method found before the steps ran out. It only counts if it could have replaced
// another's marks, by coming after that one or by being a way to split.
pub fn Reasons.note_method_ran_out(
  edit self,
  found: Derivation?,
  is_after_partial: Bool,
  is_rationalizing: Bool,
) {
  if not is_after_partial and not is_rationalizing { return }

  is_hopeless = found is some(step) and not @given_up(step).is_empty()
  if not is_hopeless { @innermost().has_unfinished_method = true }
}

// Takes the best that the methods have made of the innermost integral, which still has marks.
pub fn Reasons.note_partial(edit self, partial: Derivation) {
  if not @innermost().has_unfinished_method { return }

  // A mark with no sine or cosine owes nothing to an identity, and has had its own try.
  @cut_short.extend(partial.result.marks().filter(mark => {
    @awaiting_split.has(mark) or mark.has_part(part => part is :call(:sin | :cos, _))
  }))
}

// Takes what's kept of a quotient. Splitting it could have replaced any of the marks.
pub fn Reasons.note_splitting_ran_out(edit self, kept: Derivation) {
  @cut_short.extend(kept.result.marks())
}

// Takes what a later try found, and what's kept of the term, which may be from an earlier one.
pub fn Reasons.note_try_ran_out(edit self, retry: Try, found: Derivation, kept: Derivation) {
  given_up = @given_up(found)
  for mark in kept.result.marks() {
    :integral(integrand, variable) = mark else panic("it's a mark")
    still_waits = retry.splits_quotients and @awaiting_split.has(mark) and not given_up.has(mark)

    // A line is only substituted in the whole term, so a part of that has had no try of its own.
    if still_waits or retry.is_for_shape_of(integrand, variable) { @cut_short.add(mark) }
  }
}

// Returns the marks that there were the steps to try all the rules on.
// allow(may-not-terminate): it walks the tree.
fn Reasons.given_up(self, step: Derivation) -> List<Expression> {
  if step.rule == :unsolved(:no_rule) and not @cut_short.has(step.result) { return [step.result] }
  step.steps.flat_map(below => @given_up(below))
}

// Takes the whole derivation, and gives each mark its final reason.
pub fn Reasons.finish(self, take root: Derivation) -> Derivation {
  if @cut_short.is_empty() { root } else { corrected(root, @cut_short) }
}

// allow(may-not-terminate): it walks the tree.
fn corrected(take step: Derivation, cut_short: Set<Expression>) -> Derivation {
  claim result.integrand == step.integrand and result.variable == step.variable
  claim result.result == step.result
  claim if step.is_well_formed() { result.is_well_formed() }
  claim if result.uses_only_algebra() { result == step }

  if step.rule == :unsolved(:no_rule) {
    needs_steps = cut_short.has(step.result) and not is_past_help(step.integrand, step.variable)
    return if needs_steps { Derivation { ..step, rule: :unsolved(:out_of_steps) } } else { step }
  }

  var below = List<Derivation>()
  for each in step.steps { below.push(corrected(each, cut_short)) }
  Derivation { ..step, steps: below }
}

// Whether it's a quotient that would be left as it is, however many steps there were to split it.
fn is_past_help(integrand: Expression, variable: Str) -> Bool {
  var effort = Effort.of(max_operations)
  is_whole = partial_fractions.has_nothing_to_split(integrand, variable, edit effort) catch _ {
    false
  }

  // No formula can have this as a name.
  is_whole and rationalizing.candidates(integrand, variable).all(candidate => {
    rationalizing.attempt(integrand, variable, candidate, "") is none
  })
}
