// The rules for a partial fraction over a power of a quadratic.

import ./algebra { base_of, call, minus_one, negative, power, product, sum, zero }
import ./bottom
import ./budget { Effort }
import ./coefficient { Coefficient, Square }
import ./condition { Condition }
import ./derivation { Rule }
import ./derivative
import ./expansion
import ./expression { Expression, whole }
import ./polynomial { Polynomial }
import ./quotients

// The antiderivative is what's known plus the integral of the rest.
pub data Plan { rule: Rule, known: Expression, rest: Expression, conditions: List<Condition> }

// It stands for leading*((x + shift)^2 - square).
data Quadratic { written: Expression, leading: Coefficient, shift: Coefficient, square: Square }

// Takes a simplified integrand with no constant factor. Returns none unless it's 1 or a line over a
// power of a quadratic, whose roots can't be written without a square root.
//
// `assumed` has the constants that other fractions need to be positive.
pub fn plan(
  integrand: Expression,
  variable: Str,
  assumed: [Expression],
  edit effort: Effort,
) -> Plan? {
  (below, above) = algebra.partition_factors(integrand, factor => algebra.is_denominator(factor))
  :power(written, :number(exponent)) = below else return none
  is_quadratic =
    expansion.is_polynomial(written, variable) and expansion.degree(written, variable) == 2.0
  if not is_quadratic or not derivative.is_linear(above, variable) { return none }

  times = try exponent.negated().to_int()
  effort.spend(i128(times) * times)
  base = polynomial_of(written, variable, edit effort)
  if base.degree() != 2 { return none }

  (shift, square) = bottom.completed_square(base.monic(edit effort), edit effort)
  if square.is_exact() { return none }

  quadratic = Quadratic { written, leading: base.leading(), shift, square }
  if above == algebra.one and times == 1 {
    return quadratic.by_roots(variable, assumed, edit effort)
  }

  quadratic.reduced(polynomial_of(above, variable, edit effort), times, variable, edit effort)
}

fn polynomial_of(formula: Expression, variable: Str, edit effort: Effort) -> Polynomial {
  quotients.multiplied(quotients.factors_of(formula, variable, edit effort), edit effort)
}

// Takes the quadratic's derivative out of the top, and lowers the power until it's 1.
fn Quadratic.reduced(
  self,
  top: Polynomial,
  times: Int,
  variable: Str,
  edit effort: Effort,
) -> Plan? {
  slopes = top.at(1).over(@leading.times(Coefficient.whole(2), edit effort), edit effort)
  var terms: List<Expression> = [product([slopes.expression(), @integral_of_slope(times)])]
  var weight = top.at(0).minus(top.at(1).times(@shift, edit effort), edit effort)

  // Otherwise the step for the rest has this condition, and one for the square.
  conditions = if weight.is_zero() { try condition.to_divide_by(@leading.expression()) } else { [] }

  divisor = @leading.times(@square.value(edit effort), edit effort)
  for lower in reverse 1..times {
    if weight.is_zero() { break }

    part = weight.over(divisor.times(Coefficient.whole(-2 * lower), edit effort), edit effort)
    below = power(copy @written, whole(-lower))
    terms.push(product([part.expression(), :symbol(variable), below]))
    terms.push(product([part.times(@shift, edit effort).expression(), below]))
    weight = part.times(Coefficient.whole(2 * lower - 1), edit effort)
  }

  known = sum(terms)
  rest = algebra.quotient(weight.expression(), copy @written)
  Plan { rule: :reduction(known), known, rest, conditions }
}

// Returns the integral of the quadratic's derivative over its power.
fn Quadratic.integral_of_slope(self, times: Int) -> Expression {
  if times > 1 {
    return algebra.quotient(power(copy @written, whole(1 - times)), whole(1 - times))
  }

  is_positive =
    @leading.to_number()?.is_positive() == true and @square.inside.expression() == minus_one
  call(if is_positive { :ln } else { :ln_abs }, copy @written)
}

// 1 over the quadratic is two fractions if its roots are real, and an arctangent's slope if not.
fn Quadratic.by_roots(self, variable: Str, assumed: [Expression], edit effort: Effort) -> Plan? {
  discriminant = @square.inside.expression()
  _ = try condition.to_divide_by(discriminant)
  has_real_roots = condition.suits_positive_parameters(discriminant, assumed)
  inside = if has_real_roots { discriminant } else { negative(discriminant) }

  half = algebra.quotient(algebra.one, whole(2))
  root = product([power(:number(@square.number), half), power(inside, half)])
  scale = @leading.times(@square.outside, edit effort).pow(-1, edit effort)
  divisors = try coefficient.to_have_values([scale, @shift, @square.outside])
  conditions = (try condition.to_be_positive(inside)) + divisors.filter(each => {
    each is :nonzero(divisor) and not algebra.factors_of(copy inside).has(divisor)
  })

  // The line is 0 midway between the roots, and is plus or minus the radius at real ones.
  (_, cleared) = Polynomial([@square.outside, @shift, Coefficient.whole(1)]).cleared(edit effort)
  line = Polynomial([cleared.at(1), cleared.at(2)]).expression(variable)
  radius = product([cleared.at(0).expression(), root])
  if not has_real_roots {
    angle = call(:atan, algebra.quotient(line, radius))
    known = product([scale.expression(), power(root, minus_one), angle])
    return Plan { rule: :lookup(:arctangent), known, rest: zero, conditions }
  }

  share = scale.times(cleared.at(2), edit effort).over(Coefficient.whole(2), edit effort)
  fractions = sum([
    power(sum([line, negative(radius)]), minus_one),
    negative(power(sum([line, radius]), minus_one)),
  ])
  rest = algebra.distribute(algebra.quotient(share.expression(), root), fractions)
  Plan { rule: :partial_fractions, known: zero, rest, conditions }
}
