// Splits a quotient of polynomials into a polynomial and a fraction for each power of each factor
// of its bottom.

import ./algebra { power, product }
import ./bottom { Bottom }
import ./budget { Effort }
import ./coefficient { Coefficient }
import ./condition { Condition }
import ./expression { Expression, whole }
import ./polynomial { Polynomial }
import ./quotients { Degrees, Factor }
import ./whole_factors

// Where the quotient has a value and the conditions hold, the fractions add up to it.
pub data Split { fractions: Expression, conditions: List<Condition> }

// These are taken before anything is multiplied out, and the arithmetic takes more as it goes.
pub fn steps_to_start(degrees: Degrees) -> Int {
  1 + degrees.top.pow(2) / 16 + degrees.bottom.pow(2) / 4
}

// It stands for top/(the product of the factors).
data Part { top: Polynomial, factors: List<Factor> }

// Returns none if it isn't a quotient, or the fractions would divide by a constant that seems to
// be 0.
pub fn split(quotient: Expression, variable: Str, edit effort: Effort) -> Split? {
  (top, below) = try top_and_bottom(quotient, variable, edit effort)
  var parts = List<Part>()
  for at, factor in below.factors {
    if factor.base.degree() > 2 { continue }

    others = below.factors[..at] + below.factors[at + 1..]
    parts += parts_over(factor, top, others, edit effort)
  }

  unsplit = below.factors.filter(factor => factor.base.degree() > 2)
  var polynomial = Polynomial([])

  // With parameters, multiplying out the bottom can be most of the work.
  if top.degree() >= below.degree() or not unsplit.is_empty() {
    whole_bottom = quotients.multiplied(below.factors, edit effort)
    division = top.divided(whole_bottom, edit effort)
    if not unsplit.is_empty() {
      parts.push(share_of(unsplit, division.remainder, whole_bottom, parts, edit effort))
    }

    polynomial = division.quotient
  }

  parts.retain(part => not part.top.is_zero())
  written_out(polynomial, parts, variable, edit effort)
}

// Whether it's a quotient with no polynomial to take out, and no line or quadratic below.
pub fn has_nothing_to_split(quotient: Expression, variable: Str, edit effort: Effort) -> Bool {
  (top, below) = top_and_bottom(quotient, variable, edit effort) else return false
  below.factors.all(factor => factor.base.degree() > 2) and top.degree() < below.degree()
}

fn top_and_bottom(
  quotient: Expression,
  variable: Str,
  edit effort: Effort,
) -> (Polynomial, Bottom)? {
  effort.spend_steps(steps_to_start(try quotients.degrees(quotient, variable)))
  written = quotients.factors_of(quotient, variable, edit effort)
  var top = quotients.multiplied(written, edit effort), below = Bottom.new()
  for factor in written.filter(factor => factor.times < 0) {
    top = top.scaled(factor.base.leading().pow(factor.times, edit effort), edit effort)
    below.multiply(factor.base.monic(edit effort), -factor.times, edit effort)
  }

  (top, below)
}

// Finds the fractions over one factor's powers, from the highest down. Each one's top is what makes
// the rest divisible by the factor. For a line, that's the rule of covering it up.
fn parts_over(
  factor: Factor,
  top: Polynomial,
  others: [Factor],
  edit effort: Effort,
) -> List<Part> {
  base = factor.base
  highest = base.pow(factor.times, edit effort)
  var rest = top.modulo(highest, edit effort)
  var inverse = Polynomial.one(), cofactor = Polynomial.one()
  for other in others {
    // Each is inverted by itself, so that a coefficient's bottom stays a product.
    other_inverse = inverse_modulo(other.base, base, edit effort)
    for _ in 0..other.times {
      inverse = inverse.times(other_inverse, edit effort).modulo(base, edit effort)
      if factor.times > 1 {
        cofactor = cofactor.times(other.base, edit effort).modulo(highest, edit effort)
      }
    }
  }

  var parts = List<Part>()
  for times in reverse 1..factor.times + 1 {
    above = rest.modulo(base, edit effort).times(inverse, edit effort).modulo(base, edit effort)
    if times > 1 {
      left = rest.minus(above.times(cofactor, edit effort), edit effort)
      rest = left.divided(base, edit effort).quotient
    }

    parts.push(Part { top: above, factors: [Factor { base, times }] })
  }

  parts
}

// The base is a line or a quadratic. This only divides by what's 0 when the two share a root.
fn inverse_modulo(polynomial: Polynomial, base: Polynomial, edit effort: Effort) -> Polynomial {
  rest = polynomial.modulo(base, edit effort)
  if rest.degree() < 1 { return Polynomial.one().over(rest.at(0), edit effort) }

  // The conjugate has the quadratic's other root in place of x, so their product is a constant.
  shift = rest.at(1).times(base.at(1), edit effort)
  conjugate = Polynomial([rest.at(0).minus(shift, edit effort), rest.at(1).negated()])
  conjugate.over(rest.times(conjugate, edit effort).modulo(base, edit effort).at(0), edit effort)
}

// The factors that don't split get what the others' fractions leave.
fn share_of(
  unsplit: [Factor],
  remainder: Polynomial,
  whole_bottom: Polynomial,
  parts: [Part],
  edit effort: Effort,
) -> Part {
  var left = copy remainder
  for part in parts {
    cofactor = whole_bottom.divided(quotients.multiplied(part.factors, edit effort), edit effort)
    left = left.minus(part.top.times(cofactor.quotient, edit effort), edit effort)
  }

  below = quotients.multiplied(unsplit, edit effort)
  top = left.divided(whole_bottom.divided(below, edit effort).quotient, edit effort).quotient
  if (top.to_whole(), below.to_whole()) is (some(a), some(b)) {
    common = Polynomial.of_whole(whole_factors.greatest_divisor(a, b)).monic(edit effort)
    if common.degree() > 0 {
      base = below.divided(common, edit effort).quotient
      return Part {
        top: top.divided(common, edit effort).quotient,
        factors: [Factor { base, times: 1 }],
      }
    }
  }

  Part { top, factors: copy unsplit }
}

// The arithmetic is exact for unknown parameters, so only what's divided by in the end needs a
// condition. That includes each factor's leading coefficient, or the factor could be 0 everywhere.
fn written_out(
  polynomial: Polynomial,
  parts: [Part],
  variable: Str,
  edit effort: Effort,
) -> Split? {
  var terms: List<Expression> = [polynomial.expression(variable)]
  var used = copy polynomial.coefficients
  for part in parts {
    var top = copy part.top, factors = List<Expression>()
    for factor in part.factors {
      (unit, base) = factor.base.cleared(edit effort)
      top = top.scaled(unit.pow(-factor.times, edit effort), edit effort)
      factors.push(power(base.expression(variable), whole(-factor.times)))
      used.push(unit)
    }

    (unit, above) = top.cleared(edit effort)
    terms.push(product(factors + [unit.expression(), above.expression(variable)]))
    used.push(unit)
  }

  Split { fractions: algebra.sum(terms), conditions: try coefficient.to_have_values(used) }
}
