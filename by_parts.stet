// Chooses how to split an integrand for integration by parts, and solves for an integral that has
// come around again.

import ./algebra {
  base_of, exponent_of, minus_one, negative, one, partition_factors, power, product, quotient, sum,
}
import ./condition
import ./derivation { Derivation }
import ./derivative
import ./expansion
import ./expression { Expression }
import ./factoring

// The integrand is u*dv. The rule differentiates u, and integrates dv.
pub data Split { u: Expression, dv: Expression }

// Returns none unless differentiating some factor leads somewhere: it wears down a logarithm, an
// arctangent or a polynomial, or brings the integrand back.
pub fn choose(integrand: Expression, variable: Str) -> Split? {
  inverses = split_by(integrand, factor => {
    base_of(factor) is :call(:ln | :ln_abs | :atan, _)
      and expansion.is_plain_natural(exponent_of(factor))
  })

  if inverses.u != one { return inverses }

  // This goes first, since in x^3*sin(ln(x)) each round gives back the power that it took.
  wave = split_by(integrand, factor => factor is :call(:sin | :cos, _))
  if comes_around(wave, variable) { return wave }

  polynomial = split_by(integrand, factor => expansion.is_polynomial(factor, variable))
  if polynomial.u != one and has_wave_or_exponential(polynomial.dv, variable) { return polynomial }
  none
}

fn split_by(integrand: Expression, is_in_u: fn(Expression) -> Bool) -> Split {
  (u, dv) = partition_factors(integrand, is_in_u)
  Split { u, dv }
}

fn has_wave_or_exponential(formula: Expression, variable: Str) -> Bool {
  formula.has_part(part => {
    part is :call(:exp | :sin | :cos, growing) | :power(_, growing) and growing.mentions(variable)
  })
}

// Whether v*du is a multiple of dv with the sine and the cosine swapped, as it is for exp(x)*sin(x)
// and for sin(ln(x)). Two rounds then lead back to the start.
fn comes_around(split: Split, variable: Str) -> Bool {
  :call(_, angle) = split.u else return false
  v_multiple = quotient(split.dv, derivative.of(angle, variable))
  slope = derivative.of(v_multiple, variable)

  // If dv has several factors, the slope has a term for each, and dv only cancels term by term.
  not algebra.distribute(power(split.dv, minus_one), slope).mentions(variable)
}

// If the step says that I = A + k*I, this concludes that I = A/(1 - k). A step that doesn't mention
// its own integral is returned as it is. Returns none if k is 1, since that says nothing about I.
pub fn solve_for_integral(take step: Derivation) -> Derivation? {
  claim if step.is_well_formed() and result is some(solved) {
    solved.derives(step.integrand, step.variable)
  }

  claim if result is some(solved) and solved.uses_only_algebra() { solved == step }

  own = Expression.integral(step.integrand, step.variable)
  if not step.result.marks().has(own) { return step }

  var known = List<Expression>(), multiples = List<Expression>()
  for term in take algebra.terms_of(step.result) {
    (mark, multiple) = partition_factors(term, factor => factor.mentions(step.variable))
    if mark == own { multiples.push(multiple) } else { known.push(term) }
  }

  // Factoring shows (a + 2)*(-a - 2) to be minus a square, which then needs no condition.
  factored =
    multiples.map(k => product(algebra.factors_of(k).flat_map(each => factoring.split(each))))
  divisor = sum([one, negative(sum(factored))])
  conditions = try condition.to_divide_by(divisor)
  scale = product(factoring.split(divisor).map(factor => power(factor, minus_one)))
  Derivation {
    rule: :solve_for_integral(divisor),
    integrand: step.integrand,
    variable: step.variable,
    result: algebra.distribute(scale, sum(known)),
    conditions,
    steps: [step],
  }
}
