// Polynomials in the variable, as lists of coefficients.

import ./algebra
import ./budget { Effort }
import ./coefficient { Coefficient }
import ./expression { Expression, whole }
import ./fraction { Fraction }
import ./whole_factors { Whole }

// The constant term comes first, and the last coefficient isn't 0.
pub type Polynomial { pub readonly coefficients: List<Coefficient> }

Polynomial is Equal

pub data Division { quotient: Polynomial, remainder: Polynomial }

pub fn Polynomial.new(take coefficients: List<Coefficient>) -> Polynomial {
  while coefficients.last() is some(last) and last.is_zero() { _ = coefficients.pop() }
  Polynomial { coefficients }
}

pub fn Polynomial.one() -> Polynomial { Polynomial([Coefficient.whole(1)]) }
pub fn Polynomial.x() -> Polynomial { Polynomial([Coefficient.whole(0), Coefficient.whole(1)]) }

pub fn Polynomial.of_whole(whole_numbers: Whole) -> Polynomial {
  Polynomial(whole_numbers.map(n => Coefficient.number(Fraction.from_integer(n))))
}

// Returns a multiple with whole coefficients, or none if it has a parameter or is 0.
pub fn Polynomial.to_whole(self) -> Whole? {
  numbers = @coefficients.filter_map(each => each.to_number())
  if @is_zero() or numbers.size < @coefficients.size { return none }
  whole_factors.of_fractions(numbers)
}

pub fn Polynomial.is_zero(self) -> Bool { @coefficients.is_empty() }

// That of 0 is -1.
pub fn Polynomial.degree(self) -> Int { @coefficients.size - 1 }

pub fn Polynomial.at(self, degree: Int) -> Coefficient {
  @coefficients.get(degree) else Coefficient.whole(0)
}

pub fn Polynomial.leading(self) -> Coefficient { @at(@degree()) }

pub fn Polynomial.expression(self, variable: Str) -> Expression {
  algebra.sum(List.filled_by(@coefficients.size, degree => {
    power = algebra.power(:symbol(variable), whole(degree))
    algebra.product([@coefficients[degree].expression(), power])
  }))
}

pub fn Polynomial.plus(self, other: Polynomial, edit effort: Effort) -> Polynomial {
  size = max(@coefficients.size, other.coefficients.size)
  Polynomial(List.filled_by(size, degree => @at(degree).plus(other.at(degree), edit effort)))
}

pub fn Polynomial.minus(self, other: Polynomial, edit effort: Effort) -> Polynomial {
  @plus(Polynomial(other.coefficients.map(each => each.negated())), edit effort)
}

pub fn Polynomial.scaled(self, factor: Coefficient, edit effort: Effort) -> Polynomial {
  Polynomial(@coefficients.map(each => each.times(factor, edit effort)))
}

pub fn Polynomial.over(self, divisor: Coefficient, edit effort: Effort) -> Polynomial {
  @scaled(divisor.pow(-1, edit effort), edit effort)
}

pub fn Polynomial.times(self, other: Polynomial, edit effort: Effort) -> Polynomial {
  var total = List.filled(@coefficients.size + other.coefficients.size, Coefficient.whole(0))
  for shift, factor in other.coefficients {
    add_multiple(edit total[shift..], factor, @coefficients, edit effort)
  }

  Polynomial(total)
}

pub fn Polynomial.pow(self, exponent: Int, edit effort: Effort) -> Polynomial {
  var total = Polynomial.one()
  for _ in 0..exponent { total = total.times(self, edit effort) }
  total
}

// Returns the multiple whose leading coefficient is 1.
pub fn Polynomial.monic(self, edit effort: Effort) -> Polynomial {
  require not @is_zero()

  lower = Polynomial(copy @coefficients[..@degree()]).over(@leading(), edit effort)
  Polynomial(List.filled_by(@degree(), degree => lower.at(degree)) + [Coefficient.whole(1)])
}

// The divisor is monic, so this never divides by a coefficient.
pub fn Polynomial.divided(self, divisor: Polynomial, edit effort: Effort) -> Division {
  require divisor.leading().to_number() == Fraction.whole(1)

  var rest = copy @coefficients, quotient = List<Coefficient>()
  lower = divisor.coefficients[..divisor.degree()]
  while rest.size > lower.size and rest.pop() is some(next) {
    add_multiple(edit rest[rest.size - lower.size..], next.negated(), lower, edit effort)
    quotient.push(next)
  }

  quotient.reverse()
  Division { quotient: Polynomial(quotient), remainder: Polynomial(rest) }
}

pub fn Polynomial.modulo(self, divisor: Polynomial, edit effort: Effort) -> Polynomial {
  @divided(divisor, edit effort).remainder
}

// Returns none if there's a remainder.
pub fn Polynomial.exactly_over(self, divisor: Polynomial, edit effort: Effort) -> Polynomial? {
  if divisor.degree() > @degree() { return none }

  Division { quotient, remainder } = take @divided(divisor, edit effort)
  if remainder.is_zero() { quotient } else { none }
}

fn add_multiple(
  edit total: [Coefficient],
  factor: Coefficient,
  terms: [Coefficient],
  edit effort: Effort,
) {
  if factor.top.is_zero() { return }

  for at, term in terms {
    if term.top.is_zero() { continue }

    total[at] = total[at].plus(factor.times(term, edit effort), edit effort)
  }
}

// Returns a unit, and what that's multiplied by to give the polynomial. That has no fraction in it.
pub fn Polynomial.cleared(self, edit effort: Effort) -> (Coefficient, Polynomial) {
  require not @is_zero()

  unit = coefficient.common_unit(@coefficients)
  (unit, @over(unit, edit effort))
}
