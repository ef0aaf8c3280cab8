// The terms and the lemmas behind the claim on the power rule.

part of lookup

// Whether the numerator's slope is the integrand times the divisor, which is a constant.
spec fn is_antiderivative(found: Found, integrand: Expression, variable: Str) -> Bool {
  every at: Point {
    spec divisor = value(found.divisor, at)
    if at.variable == variable and has_value(integrand, at) {
      has_value(found.divisor, at)
        and divisor.is_constant()
        and (if divisor.is_nonzero() {
          has_value(found.numerator, at)
            and value(found.numerator, at).slope == divisor.value.times(value(integrand, at).value)
        })
    }
  }
}

proof fn power_rule(integrand: Expression) {
  claim every at: Point {
    spec (base, exponent) =
      (value(algebra.base_in(integrand), at), value(algebra.exponent_in(integrand), at))
    spec raised = exponent.plus(value(one, at))
    spec divisor = dual.constant(base.slope).times(raised)
    if has_value(integrand, at) {
      has_value(algebra.base_in(integrand), at)
        and has_value(algebra.exponent_in(integrand), at)
        and has_value(one, at)
        and meaning.has_power(base, raised)
        and divisor.is_constant()
        and base.raised(raised.value.top).slope == divisor.value.times(value(integrand, at).value)
    }
  } by {
    algebra.factor_is_power(integrand, at)
    if has_value(integrand, at) {
      next_power_has_slope(
        value(algebra.base_in(integrand), at),
        value(algebra.exponent_in(integrand), at).value.top,
      )
    }
  }
}

proof fn next_power_has_slope(base: Dual, n: Int) {
  require base.can_raise(n)

  spec divisor = dual.constant(base.slope).times(dual.whole(n + 1))
  claim dual.whole(n).plus(dual.whole(1)) == dual.whole(n + 1) and divisor.is_constant()
  claim base.raised(n + 1).slope == divisor.value.times(base.raised(n).value)

  dual.wholes_agree(n, 1)
  dual.constants_agree(base.slope, ratio.integer(n + 1))
  dual.power_rule(base, n + 1)
  ratio.product_regroups(base.slope, ratio.integer(n + 1), base.raised(n).value)
}

proof fn divisor_cancels(found: Found, to_divide: [Condition], step: Derivation) {
  claim every at: Point { meaning.equals(minus_one, at, dual.whole(-1)) }

  claim every at: Point {
    if derivation.conditions_hold(step, at)
        and every needed in to_divide { step.conditions.has(needed) } {
      condition.all_hold(to_divide, at)
    }
  }

  claim every at: Point {
    spec (divisor, numerator) = (value(found.divisor, at), value(found.numerator, at))
    if divisor.is_nonzero()
        and divisor.is_constant()
        and numerator.slope == divisor.value.times(value(step.integrand, at).value) {
      divisor.raised(-1).times(numerator).slope == value(step.integrand, at).value
    }
  } by {
    divisor = value(found.divisor, at)
    if divisor.is_nonzero() and divisor.is_constant() {
      dual.power_of_constant(divisor, -1)
      dual.constant_scales_slope(divisor.raised(-1), value(found.numerator, at))
      dual.one_more_factor(divisor, -1)
      dual.unfolds(divisor.raised(-1), divisor)
      ratio.product_regroups(
        divisor.raised(-1).value,
        divisor.value,
        value(step.integrand, at).value,
      )
      ratio.has_identities(value(step.integrand, at).value)
    }
  }
}
