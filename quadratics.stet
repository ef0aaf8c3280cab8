// The rules for a partial fraction over a power of a quadratic.

import ./algebra { call, minus_one, negative, power, product, sum, zero }
import ./bottom
import ./budget { Effort }
import ./coefficient { Coefficient, Square }
import ./condition { Condition }
import ./derivative
import ./expansion
import ./expression { Expression, whole }
import ./forms { Form, Forms }
import ./polynomial { Polynomial }
import ./quotients

// The antiderivative is what's known plus the integral of the rest.
pub data Plan { way: Way, known: Expression, rest: Expression, conditions: List<Condition> }

// An arctangent leaves no rest, and nothing is known yet of fractions.
pub type Way = arctangent | fractions | reduction

// It stands for leading*((x + shift)^2 - square).
data Quadratic { written: Expression, leading: Coefficient, shift: Coefficient, square: Square }

// It stands for top/written^times, where the top is a line or a constant.
data Term { top: Expression, written: Expression, times: Int }

// Takes a simplified integrand with no constant factor. Returns none unless it's 1 or a line over a
// power of a quadratic whose roots can't be written without a square root, or a sum that has
// several powers of one.
pub fn plan(integrand: Expression, variable: Str, edit forms: Forms, edit effort: Effort) -> Plan? {
  reduction = if integrand is :sum(fractions) {
    try lowered_together(fractions, variable, edit effort)
  } else {
    term = try Term.of(integrand, variable)
    quadratic = try Quadratic.of(term.written, variable, edit effort)
    if term.top == algebra.one and term.times == 1 {
      return quadratic.by_roots(variable, edit forms, edit effort)
    }

    try quadratic.lowered([term], variable, edit effort)
  }

  forms.assume(reduction.conditions)
  reduction
}

fn Term.of(formula: Expression, variable: Str) -> Term? {
  (below, top) = algebra.partition_factors(formula, factor => {
    algebra.is_denominator(factor) and factor.mentions(variable)
  })

  :power(written, :number(exponent)) = below else return none
  is_quadratic =
    expansion.is_polynomial(written, variable) and expansion.degree(written, variable) == 2.0
  if not is_quadratic or not derivative.is_linear(top, variable) { return none }
  Term { top, written, times: try exponent.negated().to_int() }
}

fn Quadratic.of(written: Expression, variable: Str, edit effort: Effort) -> Quadratic? {
  base = polynomial_of(written, variable, edit effort)
  if base.degree() != 2 { return none }

  (shift, square) = bottom.completed_square(base.monic(edit effort), edit effort)
  if square.is_exact() {
    none
  } else {
    Quadratic { written, leading: base.leading(), shift, square }
  }
}

fn polynomial_of(formula: Expression, variable: Str, edit effort: Effort) -> Polynomial {
  quotients.multiplied(quotients.factors_of(formula, variable, edit effort), edit effort)
}

// What the powers of one quadratic leave may cancel, and then its roots needn't be real or unreal.
fn lowered_together(fractions: [Expression], variable: Str, edit effort: Effort) -> Plan? {
  var groups = Map<Expression, List<Term>>(), rests = List<Expression>()
  for fraction in fractions {
    if Term.of(fraction, variable) is some(term) {
      groups.get_or_insert(term.written, []).push(term)
    }
  }

  groups.retain((_, terms) => terms.size > 1)
  if groups.is_empty() { return none }

  var knowns = List<Expression>(), conditions = Set<Condition>()
  for written, terms in groups {
    quadratic = try Quadratic.of(written, variable, edit effort)
    found = try quadratic.lowered(terms, variable, edit effort)
    knowns.push(found.known)
    rests.push(found.rest)
    conditions.extend(found.conditions)
  }

  others = fractions.filter(each => {
    Term.of(each, variable) is not some(term) or not groups.has(term.written)
  })

  known = sum(knowns)
  Plan { way: :reduction, known, rest: sum(rests + others), conditions: conditions.keys() }
}

// Takes the quadratic's derivative out of each top, and lowers the powers until a constant over the
// quadratic is left.
fn Quadratic.lowered(self, terms: [Term], variable: Str, edit effort: Effort) -> Plan? {
  highest = terms.map(term => term.times).max() else panic("there's a term")
  effort.spend(i128(highest) * highest)
  doubled = @leading.times(Coefficient.whole(2), edit effort)
  divisor = doubled.times(@square.value(edit effort), edit effort)

  // Each part is a coefficient and what it multiplies. The weight is what's over the current power.
  var parts = List<(Coefficient, Expression)>(), weight = Coefficient.whole(0)
  for times in reverse 1..highest + 1 {
    for term in terms.filter(each => each.times == times) {
      top = polynomial_of(term.top, variable, edit effort)
      parts.push((top.at(1).over(doubled, edit effort), @integral_of_slope(times)))
      left = top.at(0).minus(top.at(1).times(@shift, edit effort), edit effort)
      weight = weight.plus(left, edit effort)
    }

    if times == 1 or weight.is_zero() { continue }

    scale = weight.over(divisor.times(Coefficient.whole(1 - times), edit effort), edit effort)
    below = power(copy @written, whole(1 - times))
    parts.push((copy scale, product([:symbol(variable), copy below])))
    parts.push((scale.times(@shift, edit effort), below))
    weight = scale.times(Coefficient.whole(2 * times - 3), edit effort)
  }

  known = sum(parts.map(((scale, shape)) => product([scale.expression(), shape])))
  Plan {
    way: :reduction,
    known,
    rest: algebra.quotient(weight.expression(), copy @written),
    conditions: try coefficient.to_have_values(parts.map(part => part.0) + [weight]),
  }
}

// Returns the integral of the quadratic's derivative over its power.
fn Quadratic.integral_of_slope(self, times: Int) -> Expression {
  if times > 1 {
    return algebra.quotient(power(copy @written, whole(1 - times)), whole(1 - times))
  }

  is_positive =
    @leading.to_number()?.is_positive() == true and @square.inside.expression() == minus_one
  call(if is_positive { :ln } else { :ln_abs }, copy @written)
}

// 1 over the quadratic is two fractions if its roots are real, and an arctangent's slope if not.
fn Quadratic.by_roots(self, variable: Str, edit forms: Forms, edit effort: Effort) -> Plan? {
  discriminant = @square.inside.expression()
  _ = try condition.to_divide_by(discriminant)
  form = forms.choose(discriminant)
  found = try @in_form(form, variable, edit effort)
  forms.note_form(form, found.conditions)
  found
}

fn Quadratic.in_form(self, form: Form, variable: Str, edit effort: Effort) -> Plan? {
  half = algebra.quotient(algebra.one, whole(2))
  root = product([power(:number(@square.number), half), power(form.radicand, half)])
  scale = @leading.times(@square.outside, edit effort).pow(-1, edit effort)
  sign = try condition.to_be_positive(form.radicand)
  divisors = try coefficient.to_have_values([scale, @shift, @square.outside])
  conditions = sign + condition.not_implied(divisors, sign)

  // The line is 0 midway between the roots, and is plus or minus the radius at real ones.
  (_, cleared) = Polynomial([@square.outside, @shift, Coefficient.whole(1)]).cleared(edit effort)
  line = Polynomial([cleared.at(1), cleared.at(2)]).expression(variable)
  radius = product([cleared.at(0).expression(), root])
  if not form.has_real_roots {
    angle = call(:atan, algebra.quotient(line, radius))
    known = product([scale.expression(), power(root, minus_one), angle])
    return Plan { way: :arctangent, known, rest: zero, conditions }
  }

  share = scale.times(cleared.at(2), edit effort).over(Coefficient.whole(2), edit effort)
  fractions = sum([
    power(sum([line, negative(radius)]), minus_one),
    negative(power(sum([line, radius]), minus_one)),
  ])
  rest = algebra.distribute(algebra.quotient(share.expression(), root), fractions)
  Plan { way: :fractions, known: zero, rest, conditions }
}
