// Finds a formula whose derivative is a given formula, and shows the rules that it used.
//
//     answer = antiderivative.integrate(antiderivative.parse("x*exp(a*x)"), "x")
//     Console.print("{answer}")

pub module

import big { Integer }
import scan
import ./added_constant
import ./algebra
import ./condition
import ./derivation
import ./derivative
import ./exact/meaning
import ./expression
import ./fraction
import ./logarithms
import ./parser
import ./search { Search }

pub type Condition = condition.Condition
pub type Derivation = derivation.Derivation
pub type Entry = derivation.Entry
pub type Expression = expression.Expression
pub type Fraction = fraction.Fraction
pub type Function = expression.Function
pub type ParseError = scan.ParseError
pub type Reason = derivation.Reason
pub type Rule = derivation.Rule
pub type TooLarge = search.TooLarge

pub const default_max_steps = 2_000

// Wherever the input has a value and the conditions hold, the formula's derivative has that value.
pub data Answer {
  // It has no constant of integration, and has a marked integral for each part that's unsolved.
  formula: Expression,
  conditions: List<Condition>,
  derivation: Derivation,
  steps_used: Size,
}

pub fn Answer.is_complete(self) -> Bool { @unsolved().is_empty() }

// Returns the marked integrals in the formula.
pub fn Answer.unsolved(self) -> List<Expression> { Set.of(@formula.marks()).keys() }

pub Answer is Shown {
  fn text(self) -> Text { "{@formula}{condition.clause(@conditions)}" }
}

// Integrates with respect to the variable. Every other symbol is a real parameter.
//
// `max_steps` limits the search, including its dead ends. Splitting sums, moving constants, looking
// in the table and integrating a polynomial need no search, and take no steps.
pub fn integrate(formula: Expression, variable: Str, max_steps: Size = default_max_steps) -> Answer
    fails TooLarge {
  claim if succeeds { result.steps_used <= max_steps }
  claim if succeeds { search.Search.try_methods.calls.size <= result.steps_used }
  claim if succeeds { result.derivation.derives(simplify(formula), variable) }
  claim if succeeds { result.formula == result.derivation.result }
  claim if succeeds { added_constant.is_absent(result.formula, variable) }
  claim if succeeds {
    logarithms.are_tidy(result.formula, variable)
      or logarithms.has_untidy_corner(result.formula, variable)
  }

  claim if succeeds and result.derivation.uses_only_algebra() {
    every at: meaning.Point {
      if at.variable == variable
          and meaning.has_value(formula, at)
          and condition.all_hold(result.conditions, at) {
        meaning.is_slope(formula, result.formula, at)
      }
    }
  }

  claim if succeeds {
    every stated: Condition {
      result.conditions.has(stated) == result.derivation.states(stated)
    }
  }

  var solver = Search.new(max_steps, formula, variable)
  root = finished(solver.solve_input(simplify(formula), variable))
  Answer {
    formula: root.result,
    conditions: root.all_conditions(),
    derivation: root,
    steps_used: solver.budget.used,
  }
}

// Tidies the logarithms, and drops the added constant. Both wait until the search is over, since
// they mustn't change its course, and parts may need the constant in what it has integrated.
// allow(may-not-terminate): it only goes on when a sum has been multiplied out.
fn finished(take found: Derivation) -> Derivation {
  proved require found.is_well_formed()
  claim result.derives(found.integrand, found.variable)
  claim added_constant.is_absent(result.result, found.variable)
  claim logarithms.are_tidy(result.result, found.variable)
    or logarithms.has_untidy_corner(result.result, found.variable)
  claim every stated: Condition { result.states(stated) == found.states(stated) }
  claim if result.uses_only_algebra() { result == found }

  variable = copy found.variable
  var root = found
  if logarithms.tidied(root.result, variable) is some(result) {
    root = restated(root, :tidy_logarithms, result)
  }

  result = added_constant.dropped(root.result, variable) else return root
  root = restated(root, :drop_constant, result)

  // That makes a term of the logarithm in (a*ln(2*x) + 1)/a^2.
  if logarithms.is_untidy(root.result, variable) { finished(root) } else { root }
}

// Returns a step that gives the same integral another result.
fn restated(take step: Derivation, take rule: Rule, take result: Expression) -> Derivation {
  (integrand, variable) = (copy step.integrand, copy step.variable)
  Derivation { rule, integrand, variable, result, steps: [step] }
}

pub fn differentiate(formula: Expression, variable: Str) -> Expression {
  claim every at: meaning.Point {
    if at.variable == variable
        and meaning.has_value(formula, at)
        and derivative.is_smooth(simplify(formula), at) {
      meaning.is_slope(result, formula, at)
    }
  }

  derivative.of(simplify(formula), variable)
}

// Merges like terms and like factors. The result has the formula's value wherever that has one.
pub fn simplify(formula: Expression) -> Expression {
  claim meaning.keeps_value(formula, result)

  algebra.simplify(formula)
}

// Reads text such as "3*x^2 - sin(a*x)/2".
pub fn parse(text: Str) -> Expression fails ParseError { parser.parse(text) }

pub fn symbol(name: Str) -> Expression { :symbol(name) }
pub fn whole(n: Int) -> Expression { expression.whole(n) }

// For larger numbers, write `Expression.number` with `Fraction.of`.
pub fn ratio(numerator: Int, denominator: Int) -> Expression {
  require denominator != 0

  number = Fraction.of(Integer.from_int(numerator), Integer.from_int(denominator))
  :number(number else panic("the denominator isn't 0"))
}
