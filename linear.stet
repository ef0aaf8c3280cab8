// Substitutes for a linear function, however it's written: k*(a - x) is the same line as k*a - k*x.

import ./algebra { distribute, negative, product, sum, zero }
import ./condition
import ./derivative
import ./expansion
import ./expression { Expression }
import ./factoring
import ./signs
import ./substitution { Substitution }

// Returns the lines whose slope can be written inside a sum or outside it. The simplifier has
// already settled that for a number.
// allow(may-not-terminate): it walks the tree.
pub fn candidates(formula: Expression, variable: Str) -> List<Expression> {
  if derivative.linear_slope(formula, variable) is some(slope)
      and slope is not :number(_)
      and expansion.has_sum(formula, variable) {
    return [formula]
  }

  Set.of(formula.parts().flat_map(part => candidates(part, variable))).keys()
}

// Whether the same line is there with its slope inside and with it outside.
pub fn has_both_forms(formula: Expression, variable: Str) -> Bool {
  (outside, inside) = algebra.partition(candidates(formula, variable), line => {
    line.has_part(part => part is :product(_) and expansion.has_sum(part, variable))
  })

  shifts = Set.of(outside.map(line => Line.of(line, variable).shift()))
  inside.any(line => shifts.has(Line.of(line, variable).shift()))
}

// Writes every line in the integrand in terms of the inner one. Returns none if that has no slope.
pub fn attempt(
  integrand: Expression,
  variable: Str,
  inner: Expression,
  new_variable: Str,
) -> Substitution? {
  unit = Line.of(inner, variable)
  conditions = Set.of(try condition.to_divide_by(unit.slope)).keys()
  renamed = unit.renamed_in(integrand, variable, :symbol(new_variable))
  Substitution {
    variable: new_variable,
    inner,
    integrand: algebra.quotient(renamed, unit.slope),
    conditions,
  }
}

// Returns x - a for k*a - k*x, which can be substituted even if k is 0. It returns a line such as
// k*x + 1 as it is, since taking the slope out of that would divide by it.
pub fn without_slope(line: Expression, variable: Str) -> Expression {
  shift = Line.of(line, variable).shift()
  may_divide = shift.has_part(part => {
    part is :power(_, exponent)
      and not signs.is_natural(exponent)
      and not line.has_part(each => each == part)
  })

  if may_divide { line } else { sum([:symbol(variable), shift]) }
}

// It stands for slope*x + offset.
data Line { slope: Expression, offset: Expression }

fn Line.of(line: Expression, variable: Str) -> Line {
  Line { slope: derivative.of(line, variable), offset: at_zero(line, variable) }
}

// The result is multiplied out, so that both forms of a line have the same offset.
// allow(may-not-terminate): it walks the tree.
pub fn at_zero(line: Expression, variable: Str) -> Expression {
  if not line.mentions(variable) { return line }

  match line {
    :sum(terms) => sum(terms.map(term => at_zero(term, variable)))
    :product(_) => {
      (varying, scale) = algebra.partition_factors(line, factor => factor.mentions(variable))
      offset = at_zero(varying, variable)
      sum(algebra.terms_of(scale).map(term => distribute(term, offset)))
    }
    else => zero
  }
}

// Returns c if the line is slope*(x + c).
fn Line.shift(self) -> Expression { factoring.quotient(@offset, @slope) }

// The symbol stands for this line.
fn Line.renamed_in(self, formula: Expression, variable: Str, symbol: Expression) -> Expression {
  if not formula.mentions(variable) { return formula }
  if not derivative.is_linear(formula, variable) {
    return algebra.rebuilt(formula, part => @renamed_in(part, variable, symbol))
  }

  other = Line.of(formula, variable)
  scale = factoring.quotient(other.slope, @slope)
  multiple = product([copy scale, copy symbol])
  if other.shift() == @shift() { return multiple }
  sum([multiple, other.offset, negative(distribute(scale, @offset))])
}
