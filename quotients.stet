// Recognizes a quotient of polynomials, however it's written, and reads its top and its bottom.

import ./budget { Effort }
import ./coefficient { Coefficient }
import ./expression { Expression }
import ./polynomial { Polynomial }
import ./signs

// Any higher degree counts as this one, which is more than any budget can pay for.
const too_high = 1 << 30

// These are the degrees as they're written. Terms and factors may cancel, and leave lower ones.
// The count is of the different bases that are divided by.
pub data Degrees { top: Int, bottom: Int, base_count: Int }

// Returns none unless the simplified formula is a quotient with the variable in its bottom.
pub fn degrees(formula: Expression, variable: Str) -> Degrees? {
  shape = try shape_of(formula, variable)
  if shape.bottoms.is_empty() { return none }
  Degrees { top: shape.top, bottom: shape.bottom(), base_count: shape.bottoms.size }
}

// Each base that's divided by adds to the bottom's degree.
data Shape { top: Int, bottoms: Map<Expression, Int> = Map() }

fn Shape.bottom(self) -> Int { min(@bottoms.values().sum(), too_high) }

// allow(may-not-terminate): it walks the tree.
fn shape_of(formula: Expression, variable: Str) -> Shape? {
  var total = Shape { top: 0 }
  if not formula.mentions(variable) { return total }

  match formula {
    :symbol(_) => total.top = 1
    :sum(terms) => {
      var excess = -too_high
      for term in terms {
        shape = try shape_of(term, variable)
        excess = max(excess, shape.top - shape.bottom())
        for base, degree in shape.bottoms {
          edit most = total.bottoms.get_or_insert(base, 0)
          most = max(most, degree)
        }
      }

      total.top = total.bottom() + excess
    }
    :product(factors) => {
      for factor in factors {
        shape = try shape_of(factor, variable)
        total.top += shape.top
        for base, degree in shape.bottoms { total.bottoms.get_or_insert(base, 0) += degree }
      }
    }
    :power(base, exponent) if signs.is_whole(exponent) => {
      shape = try shape_of(base, variable)
      times = if exponent is :number(number) and number.to_int() is some(n) {
        n.clamp(-too_high, too_high)
      } else if signs.is_positive(exponent) {
        too_high
      } else {
        -too_high
      }

      if times < 0 {
        total.top = -times * shape.bottom()
        total.bottoms[base] = -times * shape.top
      } else {
        total = Shape { ..shape, top: times * shape.top }
        for _, edit degree in total.bottoms { degree *= times }
      }
    }
    else => return none
  }

  total.top = min(total.top, too_high)
  for _, edit degree in total.bottoms { degree = min(degree, too_high) }
  total
}

// A polynomial to a whole power, which is negative if it's in the bottom.
pub data Factor { base: Polynomial, times: Int }

// Takes a polynomial or a quotient whose degrees have been paid for. It multiplies out each sum,
// over a common bottom if it has one, and keeps the factors that are outside any sum apart. Where
// the formula has a value, no factor of the bottom is 0.
// allow(may-not-terminate): it walks the tree.
pub fn factors_of(formula: Expression, variable: Str, edit effort: Effort) -> List<Factor> {
  if not formula.mentions(variable) {
    return [Factor { base: Polynomial([Coefficient.of(formula, edit effort)]), times: 1 }]
  }

  match formula {
    :symbol(_) => [Factor { base: Polynomial.x(), times: 1 }]
    :sum(terms) => added(terms.map(term => factors_of(term, variable, edit effort)), edit effort)
    :product(factors) => merged(factors.flat_map(each => factors_of(each, variable, edit effort)))
    :power(base, :number(exponent)) if exponent.to_int() is some(n) => {
      var factors = factors_of(base, variable, edit effort)
      for edit factor in factors {
        effort.spend((i128(factor.times) * n).abs())
        factor.times *= n
      }

      factors
    }
    else => panic("it's a quotient of polynomials")
  }
}

fn added(terms: [List<Factor>], edit effort: Effort) -> List<Factor> {
  var bottom = List<Factor>()
  for factors in terms {
    for factor in factors {
      if edit bottom.first_where(each => each.base == factor.base) is some(known) {
        known.times = min(known.times, factor.times)
      } else if factor.times < 0 {
        bottom.push(factor)
      }
    }
  }

  multiplier = bottom.map(factor => Factor { ..factor, times: -factor.times })
  var top = Polynomial([])
  for factors in terms {
    top = top.plus(multiplied(merged(factors + copy multiplier), edit effort), edit effort)
  }

  merged(bottom + [Factor { base: top, times: 1 }])
}

fn merged(take factors: List<Factor>) -> List<Factor> {
  var kept = List<Factor>()
  for factor in take factors {
    if edit kept.first_where(each => each.base == factor.base) is some(known) {
      known.times += factor.times
    } else {
      kept.push(factor)
    }
  }

  kept
}

// Multiplies out the factors whose powers are positive.
pub fn multiplied(factors: [Factor], edit effort: Effort) -> Polynomial {
  var total = Polynomial.one()
  for factor in factors {
    total = total.times(factor.base.pow(factor.times, edit effort), edit effort)
  }

  total
}
