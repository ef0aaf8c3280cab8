// Substitutes for a linear function, however it's written: k*(a - x) is the same line as k*a - k*x.

import ./algebra {
  base_of, distribute, exponent_of, minus_one, negative, one, power, product, sum, zero,
}
import ./condition
import ./derivative
import ./expansion
import ./expression { Expression, whole }
import ./factoring
import ./fraction { Fraction }
import ./signs
import ./substitution { Substitution }

// Returns the lines whose slope can be written inside a sum or outside it. The simplifier has
// already settled that for a number.
// allow(may-not-terminate): it walks the tree.
pub fn candidates(formula: Expression, variable: Str) -> List<Expression> {
  if derivative.linear_slope(formula, variable) is some(slope)
      and slope is not :number(_)
      and expansion.has_sum(formula, variable) {
    return [formula]
  }

  Set.of(formula.parts().flat_map(part => candidates(part, variable))).keys()
}

// Whether the same line is there with its slope inside and with it outside.
pub fn has_both_forms(formula: Expression, variable: Str) -> Bool {
  (outside, inside) = algebra.partition(candidates(formula, variable), line => {
    line.has_part(part => part is :product(_) and expansion.has_sum(part, variable))
  })

  shifts = Set.of(outside.map(line => Line.of(line, variable).shift()))
  inside.any(line => shifts.has(Line.of(line, variable).shift()))
}

// Writes every line in the integrand in terms of the inner one. Returns none if that has no slope.
pub fn attempt(
  integrand: Expression,
  variable: Str,
  inner: Expression,
  new_variable: Str,
) -> Substitution? {
  unit = Line.of(inner, variable)
  conditions = Set.of(try condition.to_divide_by(unit.slope)).keys()
  renamed = unit.renamed_in(integrand, variable, :symbol(new_variable))
  Substitution {
    variable: new_variable,
    inner,
    integrand: algebra.quotient(renamed, unit.slope),
    conditions,
  }
}

// This is `attempt`, for a line that has been taken apart. Other constants may still stand between
// the new variable's powers, as in sqrt(2^(1/3)*u^(1/3)), so those are merged too.
pub fn attempt_regrouped(
  integrand: Expression,
  variable: Str,
  inner: Expression,
  new_variable: Str,
) -> Substitution? {
  change = try attempt(integrand, variable, inner, new_variable)
  Regrouped { formula, lines } = take regrouped(change.integrand, new_variable)
  var conditions = Set.of(change.conditions)
  for line in lines {
    conditions.extend(try condition.to_divide_by(derivative.of(line, new_variable)))
  }

  Substitution { ..change, integrand: formula, conditions: conditions.keys() }
}

// The simplifier makes (k*(a - x))^3 a product, and then can't merge it with a power above it, as
// it would for (k*a - k*x)^3. This says whether a line outside any mark has been taken apart so.
// allow(may-not-terminate): it walks the tree.
pub fn has_line_taken_apart(formula: Expression, variable: Str) -> Bool {
  if formula is :integral(_, _) { return false }

  TakenApart.of(formula, variable) is not none
    or formula.parts().any(part => has_line_taken_apart(part, variable))
}

// The formula has its old value on an open interval, if none of the lines has a slope of 0.
pub data Regrouped { formula: Expression, lines: List<Expression> }

// Puts each line that has been taken apart together again, and merges its powers. The lines can't
// be listed without doing that, since one may only show once those inside it are together.
pub fn regrouped(formula: Expression, variable: Str) -> Regrouped {
  var lines = Set<Expression>()
  merged = regroup(formula, variable, edit lines)
  Regrouped { formula: merged, lines: lines.keys() }
}

// allow(may-not-terminate): it walks the tree.
fn regroup(formula: Expression, variable: Str, edit lines: Set<Expression>) -> Expression {
  if not formula.has_part(part => part is :power(:product(_), _)) { return formula }

  rebuilt = algebra.rebuilt(formula, part => regroup(part, variable, edit lines))
  product(algebra.factors_of(rebuilt).map(factor => {
    found = TakenApart.of(factor, variable) else return copy factor
    lines.add(found.line)
    found.merged() else copy factor
  }))
}

// It stands for (constants*varying)^outer. What varies is a power of line/scale, and its outermost
// exponent is `inner`.
data TakenApart {
  constants: List<Expression>,
  varying: Expression,
  inner: Expression,
  outer: read Expression,
  scale: Expression,
  line: Expression,
}

fn TakenApart.of(formula: Expression, variable: Str) -> TakenApart? {
  :power(:product(inside), outer) = formula else return none

  // The exponent is copied, so a tower of such powers would double in size with each level.
  if outer.mentions(variable) { return none }

  (varying, constants) = algebra.partition(inside, each => each.mentions(variable))
  [:power(base, :number(inner))] = varying else return none
  written = try line_under(base, variable)
  scale = product(constants.map(each => share_of_line(each, inner)))
  line = product([scale, written])
  TakenApart { constants, varying: varying[0], inner: :number(inner), outer, scale, line }
}

// Returns none if that would take a root of a negative constant.
fn TakenApart.merged(self) -> Expression? {
  constant = product(@constants)

  // A constant can come out from beside what's never negative.
  if signs.is_never_negative(@varying) {
    if signs.is_positive(negative(constant)) { return none }

    return product([power(constant, @outer), power(@varying, @outer)])
  }

  // It's an odd power of the line itself, which takes the constants' sign and leaves the rest.
  rest = algebra.quotient(constant, power(@scale, @inner))
  product([power(rest, @outer), power(@line, product([@inner, @outer]))])
}

// Returns none unless the formula is a line, under any number of powers.
fn line_under(formula: Expression, variable: Str) -> Expression? {
  if formula is :power(base, :number(_)) { return line_under(base, variable) }
  if derivative.is_linear(formula, variable) { formula } else { none }
}

// Takes a constant that multiplies a power of a line, and returns the line's share of it, which is
// its root if the exponent is whole. A number only gives its sign, since the simplifier would take
// it out again.
fn share_of_line(constant: Expression, exponent: Fraction) -> Expression {
  if not exponent.is_whole() { return one }
  if constant is :number(number) {
    return if number.is_negative() { minus_one } else { one }
  }

  times = algebra.quotient(exponent_of(constant), :number(exponent))
  has_plain_root = signs.is_whole(times)
    or signs.is_positive(base_of(constant))
    or (exponent_of(constant) is :number(written) and not written.is_whole())
  if has_plain_root { return power(base_of(constant), times) }

  // The cube root of c is c/(c^2)^(1/3), since c^(1/3) has no value if c is negative.
  of_square = algebra.quotient(sum([power(:number(exponent), minus_one), minus_one]), whole(2))
  product([constant, power(power(constant, whole(2)), of_square)])
}

// Returns x - a for k*a - k*x, which can be substituted even if k is 0. It returns a line such as
// k*x + 1 as it is, since taking the slope out of that would divide by it.
pub fn without_slope(line: Expression, variable: Str) -> Expression {
  shift = Line.of(line, variable).shift()
  may_divide = shift.has_part(part => {
    part is :power(_, exponent)
      and not signs.is_natural(exponent)
      and not line.has_part(each => each == part)
  })

  if may_divide { line } else { sum([:symbol(variable), shift]) }
}

// It stands for slope*x + offset.
data Line { slope: Expression, offset: Expression }

fn Line.of(line: Expression, variable: Str) -> Line {
  Line { slope: derivative.of(line, variable), offset: at_zero(line, variable) }
}

// The result is multiplied out, so that both forms of a line have the same offset.
// allow(may-not-terminate): it walks the tree.
pub fn at_zero(line: Expression, variable: Str) -> Expression {
  if not line.mentions(variable) { return line }

  match line {
    :sum(terms) => sum(terms.map(term => at_zero(term, variable)))
    :product(_) => {
      (varying, scale) = algebra.partition_factors(line, factor => factor.mentions(variable))
      offset = at_zero(varying, variable)
      sum(algebra.terms_of(scale).map(term => distribute(term, offset)))
    }
    else => zero
  }
}

// Returns c if the line is slope*(x + c).
fn Line.shift(self) -> Expression { factoring.quotient(@offset, @slope) }

// The symbol stands for this line.
fn Line.renamed_in(self, formula: Expression, variable: Str, symbol: Expression) -> Expression {
  if not formula.mentions(variable) { return formula }
  if not derivative.is_linear(formula, variable) {
    return algebra.rebuilt(formula, part => @renamed_in(part, variable, symbol))
  }

  other = Line.of(formula, variable)
  scale = factoring.quotient(other.slope, @slope)
  multiple = product([copy scale, copy symbol])
  if other.shift() == @shift() { return multiple }
  sum([multiple, other.offset, negative(distribute(scale, @offset))])
}
