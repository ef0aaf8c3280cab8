// The tree of rules that led to an answer.

import ./condition { Condition }
import ./expression { Expression }

// In these, u stands for a*x + b.
pub table Entry    | text: Str {
  power            | "power rule"
  reciprocal       | "table, 1/u"
  exponential      | "table, exponential"
  logarithm        | "table, ln(u)"
  sine             | "table, sin(u)"
  cosine           | "table, cos(u)"
  secant           | "table, 1/cos(u)"
  cosecant         | "table, 1/sin(u)"
  secant_squared   | "table, 1/cos(u)^2"
  cosecant_squared | "table, 1/sin(u)^2"
}

// Why a part was left. None of these means that it has no antiderivative.
pub table Reason | text: Str {
  no_rule        | "no rule that was tried worked"
  out_of_steps   | "out of steps"
  too_deep       | "the rules were nested too deeply"
}

pub type Rule =
  | constant
  // It has a step for each term.
  | sum
  // Its step integrates the rest.
  | constant_factor(Expression)
  | lookup(Entry)
  | multiply_out
  | pythagoras
  | product_to_sum
  // It holds a new variable, and the inner function that this stands for in its step.
  | substitution(Text, Expression)
  // It holds u and dv. Its first step integrates dv to get v, and its second integrates v*du.
  | by_parts(Expression, Expression)
  // A step further up is already working on this integral, so the result is its mark.
  | came_around
  // Its step says that I = A + k*I. It holds 1 - k, which A is divided by.
  | solve_for_integral(Expression)
  // The result is a marked integral.
  | unsolved(Reason)

pub Rule is Shown {
  fn text(self) -> Text {
    match self {
      :constant => "constant"
      :sum => "sum"
      :constant_factor(factor) => "constant factor {factor}"
      :lookup(entry) => entry.text
      :multiply_out => "multiply out"
      :pythagoras => "sin^2 + cos^2 = 1"
      :product_to_sum => "product of sines and cosines to a sum"
      :substitution(variable, inner) => "substitute {variable} = {inner}"
      :by_parts(u, dv) => "by parts, differentiating {u} and integrating {dv}"
      :came_around => "came around again"
      :solve_for_integral(divisor) => "solve for the integral, dividing by {divisor}"
      :unsolved(reason) => "unsolved, {reason.text}"
    }
  }
}

// The result is an antiderivative of the integrand, wherever the conditions of this step and of all
// the steps below it hold.
pub data Derivation {
  rule: Rule,
  integrand: Expression,
  variable: Text,
  result: Expression,
  conditions: List<Condition> = [],
  steps: List<Derivation> = [],
}

// Returns the conditions of this step and of those below it, without repeats.
pub fn Derivation.all_conditions(self) -> List<Condition> {
  var found = Set.of(@conditions)
  for step in @steps { found.extend(step.all_conditions()) }
  found.keys()
}

// It prints a line for each step, indented below the one that it serves.
pub Derivation is Shown {
  fn text(self) -> Text {
    var lines = List<Text>()
    @add_lines(edit lines, "")
    lines.join("\n")
  }
}

fn Derivation.add_lines(self, edit lines: List<Text>, indent: Str) {
  problem = Expression.integral(@integrand, @variable)
  outcome = if @result == problem { "" } else { " = {@result}" }
  lines.push("{indent}{problem}{outcome}{condition.clause(@conditions)}  [{@rule}]")
  for step in @steps { step.add_lines(edit lines, "{indent}  ") }
}
