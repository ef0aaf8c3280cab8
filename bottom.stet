// Factors the bottom of a quotient into lines, quadratics and what's left.

import ./budget { Effort }
import ./coefficient { Coefficient, Square }
import ./polynomial { Polynomial }
import ./quotients { Factor }
import ./whole_factors

// The factors are monic, their powers are positive, and none divides another.
pub type Bottom { pub readonly factors: List<Factor> = [] }

pub fn Bottom.new() -> Bottom { Bottom {} }

pub fn Bottom.degree(self) -> Int { @factors.sum(factor => factor.base.degree() * factor.times) }

// Takes a monic polynomial.
// allow(may-not-terminate): each call has a lower degree to place.
pub fn Bottom.multiply(edit self, monic: Polynomial, times: Int, edit effort: Effort) {
  var rest = copy monic
  for factor in factors_to_try(monic, edit effort) {
    while rest.exactly_over(factor, edit effort) is some(quotient) {
      @add(factor, times, edit effort)
      rest = quotient
    }
  }

  if rest.degree() == monic.degree() {
    @add(rest, times, edit effort)
  } else {
    @multiply(rest, times, edit effort)
  }
}

fn Bottom.add(edit self, monic: Polynomial, times: Int, edit effort: Effort) {
  if monic.degree() == 0 { return }

  for at in 0..@factors.size {
    if monic.exactly_over(@factors[at].base, edit effort) is some(rest) {
      @factors[at].times += times
      @multiply(rest, times, edit effort)
      return
    }

    if @factors[at].base.exactly_over(monic, edit effort) is some(rest) {
      known = @factors.remove(at)
      @add(monic, times + known.times, edit effort)
      @multiply(rest, known.times, edit effort)
      return
    }
  }

  @factors.push(Factor { base: copy monic, times })
}

// With plain numbers, these are all the lines and quadratics in it. With parameters, a polynomial
// above degree 2 only gives up its powers of x.
fn factors_to_try(monic: Polynomial, edit effort: Effort) -> List<Polynomial> {
  if monic.degree() < 2 { return [] }
  if monic.degree() == 2 {
    (shift, square) = completed_square(monic, edit effort)
    if not square.is_exact() { return [] }

    return [Polynomial([shift.plus(square.outside, edit effort), Coefficient.whole(1)])]
  }

  numbers = monic.to_whole() else return [Polynomial.x()]
  whole_factors.lines_and_quadratics(numbers)
    .map(found => { Polynomial.of_whole(found).monic(edit effort) })
}

// Returns h and s, if the monic quadratic is (x + h)^2 - s.
pub fn completed_square(monic: Polynomial, edit effort: Effort) -> (Coefficient, Square) {
  shift = monic.at(1).over(Coefficient.whole(2), edit effort)
  square = shift.times(shift, edit effort).minus(monic.at(0), edit effort)
  (shift, square.as_square(edit effort))
}
