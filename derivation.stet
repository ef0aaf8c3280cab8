// The tree of rules that led to an answer.

import ./condition { Condition }
import ./exact/meaning { Point }
import ./expression { Expression, Function }

// In these, u stands for a*x + b.
pub table Entry    | text: Str {
  power            | "power rule"
  reciprocal       | "table, 1/u"
  exponential      | "table, exponential"
  logarithm        | "table, ln(u)"
  sine             | "table, sin(u)"
  cosine           | "table, cos(u)"
  secant           | "table, 1/cos(u)"
  cosecant         | "table, 1/sin(u)"
  secant_squared   | "table, 1/cos(u)^2"
  cosecant_squared | "table, 1/sin(u)^2"
  arctangent       | "table, 1/(u^2 + c^2)"
}

// Why a part was left. None of these means that it has no antiderivative.
pub table Reason | text: Str {
  no_rule        | "no rule that was tried worked"
  out_of_steps   | "out of steps"
  too_deep       | "the rules were nested too deeply"
}

pub type Rule =
  | constant
  // It has a step for each term.
  | sum
  // Its step integrates the rest.
  | constant_factor(Expression)
  | lookup(Entry)
  | multiply_out
  | pythagoras
  | product_to_sum
  // Its step integrates the fractions.
  | partial_fractions
  // It holds part of the result. What that part's derivative leaves of the integrand is integrated
  // by its step, unless it's 0.
  | reduction(Expression)
  // It holds a new variable, and the inner function that this stands for in its step.
  | substitution(Text, Expression)
  // It holds u and dv. Its first step integrates dv to get v, and its second integrates v*du.
  | by_parts(Expression, Expression)
  // A step further up is already working on this integral, so the result is its mark.
  | came_around
  // Its step says that I = A + k*I. It holds 1 - k, which A is divided by.
  | solve_for_integral(Expression)
  // Its step integrates the same formula, and has a term without the variable in its result.
  | drop_constant
  // Its step integrates the same formula, and has a logarithm that a book would write more simply.
  | tidy_logarithms
  // The result is a marked integral.
  | unsolved(Reason)

pub Rule is Shown {
  fn text(self) -> Text {
    match self {
      :constant => "constant"
      :sum => "sum"
      :constant_factor(factor) => "constant factor {factor}"
      :lookup(entry) => entry.text
      :multiply_out => "multiply out"
      :pythagoras => "sin^2 + cos^2 = 1"
      :product_to_sum => "product of sines and cosines to a sum"
      :partial_fractions => "partial fractions"
      :reduction(known) => "take out the derivative of {known}"
      :substitution(variable, inner) => "substitute {variable} = {inner}"
      :by_parts(u, dv) => "by parts, differentiating {u} and integrating {dv}"
      :came_around => "came around again"
      :solve_for_integral(divisor) => "solve for the integral, dividing by {divisor}"
      :drop_constant => "drop the added constant"
      :tidy_logarithms => "tidy the logarithms"
      :unsolved(reason) => "unsolved, {reason.text}"
    }
  }
}

// The result is an antiderivative of the integrand, wherever the conditions of this step and of all
// the steps below it hold.
pub data Derivation {
  rule: Rule,
  integrand: Expression,
  variable: Text,
  result: Expression,
  conditions: List<Condition> = [],
  steps: List<Derivation> = [],
}

// Whether it's about this integral, and each step in it has the steps below that its rule calls
// for.
pub spec fn Derivation.derives(self, integrand: Expression, variable: Str) -> Bool {
  @integrand == integrand and @variable == variable and @is_well_formed()
}

pub spec fn Derivation.is_well_formed(self) -> Bool {
  @fits_its_rule() and every step in @steps { step.is_well_formed() }
}

spec fn Derivation.fits_its_rule(self) -> Bool {
  below = if @rule is :substitution(new_variable, _) { new_variable } else { @variable }
  (every step in @steps { step.variable == below }) and match @rule {
    :constant => @steps.is_empty()
    :sum => @integrand is :sum(terms) and is_permutation(@steps.map(step => step.integrand), terms)
    :constant_factor(_) | :substitution(_, _) => @steps.size == 1
    :reduction(_) => @steps.size <= 1
    :lookup(entry) => @steps.is_empty() and entry.fits(@integrand)
    :multiply_out | :pythagoras | :product_to_sum | :partial_fractions => {
      @steps is [only] and only.result == @result
    }
    :by_parts(_, dv) => @steps is [first, _] and first.integrand == dv
    :solve_for_integral(_) | :drop_constant => @steps is [only] and only.integrand == @integrand
    :tidy_logarithms => @steps is [only] and only.integrand == @integrand and only.result != @result
    :came_around | :unsolved(_) => {
      @steps.is_empty()
        and @result is :integral(left, name)
        and left == @integrand
        and name == @variable
    }
  }
}

// Whether the integrand has the function and the power that the entry names. It says nothing of the
// power rule, exponentials or the arctangent.
pub spec fn Entry.fits(self, integrand: Expression) -> Bool {
  match self {
    :power | :exponential | :arctangent => true
    :reciprocal => integrand is :power(_, :number(exponent)) and exponent.is_ratio(-1, 1)
    :logarithm => is_call(integrand, :ln, 1) or is_call(integrand, :ln_abs, 1)
    :sine => is_call(integrand, :sin, 1)
    :cosine => is_call(integrand, :cos, 1)
    :secant => is_call(integrand, :cos, -1)
    :cosecant => is_call(integrand, :sin, -1)
    :secant_squared => is_call(integrand, :cos, -2)
    :cosecant_squared => is_call(integrand, :sin, -2)
  }
}

// Whether the formula is function(u)^times.
spec fn is_call(formula: Expression, function: Function, times: Int) -> Bool {
  match formula {
    :call(found, _) => found == function and times == 1
    :power(:call(found, _), :number(exponent)) => found == function and exponent.is_ratio(times, 1)
    else => false
  }
}

// Whether this step, or any below it, states the condition.
pub spec fn Derivation.states(self, condition: Condition) -> Bool {
  @conditions.has(condition) or any step in @steps { step.states(condition) }
}

pub spec fn conditions_hold(step: Derivation, at: Point) -> Bool {
  every stated: Condition {
    if step.states(stated) { condition.holds(stated, at) }
  }
}

// Whether it only splits sums, moves constants, multiplies out and uses the power rule.
pub spec fn Derivation.uses_only_algebra(self) -> Bool {
  @rule is :constant | :sum | :constant_factor(_) | :multiply_out | :lookup(:power)
    and every step in @steps { step.uses_only_algebra() }
}

// Whether the result's slope is exactly the integrand, wherever that has a value and the conditions
// hold.
pub spec fn Derivation.is_exact(self) -> Bool {
  every at: Point {
    if at.variable == @variable
        and meaning.has_value(@integrand, at)
        and conditions_hold(self, at) {
      meaning.is_slope(@integrand, @result, at)
    }
  }
}

pub spec fn Derivation.is_exact_if_algebraic(self) -> Bool {
  if @uses_only_algebra() { @is_exact() }
}

// Returns true if the test passes for this step, or for any below it.
internal fn Derivation.has_step(self, matches: fn(Derivation) -> Bool) -> Bool {
  matches(self) or @steps.any(step => step.has_step(matches))
}

// Returns the conditions of this step and of those below it, without repeats.
pub fn Derivation.all_conditions(self) -> List<Condition> {
  claim every condition: Condition { result.has(condition) == @states(condition) }

  var found = Set.of(@conditions)
  for at, step in @steps {
    invariant every condition: Condition {
      found.has(condition)
        == (@conditions.has(condition) or any done in @steps[..at] { done.states(condition) })
    }

    found.extend(step.all_conditions())
  }

  found.keys()
}

// It prints a line for each step, indented below the one that it serves.
pub Derivation is Shown {
  fn text(self) -> Text {
    var lines = List<Text>()
    @add_lines(edit lines, "")
    lines.join("\n")
  }
}

fn Derivation.add_lines(self, edit lines: List<Text>, indent: Str) {
  problem = Expression.integral(@integrand, @variable)
  outcome = if @result == problem { "" } else { " = {@result}" }
  lines.push("{indent}{problem}{outcome}{condition.clause(@conditions)}  [{@rule}]")
  for step in @steps { step.add_lines(edit lines, "{indent}  ") }
}
