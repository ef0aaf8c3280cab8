// A value together with its slope, for claims. Adding and multiplying follow the sum rule and the
// product rule, so working out a formula in these gives its derivative too.

import ./ratio { Ratio, integer }

pub spec data Dual { value: Ratio, slope: Ratio }

pub spec fn constant(value: Ratio) -> Dual { Dual { value, slope: integer(0) } }
pub spec fn whole(n: Int) -> Dual { constant(integer(n)) }

pub spec fn Dual.is_nonzero(self) -> Bool { @value.top != 0 }
pub spec fn Dual.is_constant(self) -> Bool { @slope == integer(0) }

pub spec fn Dual.plus(self, other: Dual) -> Dual {
  opaque
  Dual { value: @value.plus(other.value), slope: @slope.plus(other.slope) }
}

pub spec fn Dual.times(self, other: Dual) -> Dual {
  opaque
  slope = @slope.times(other.value).plus(@value.times(other.slope))
  Dual { value: @value.times(other.value), slope }
}

pub spec fn Dual.inverse(self) -> Dual {
  opaque
  value = @value.inverse()
  Dual { value, slope: value.times(value.times(@slope.times(integer(-1)))) }
}

// Whether `raised` means anything, which it doesn't for a negative power of 0.
pub spec fn Dual.can_raise(self, n: Int) -> Bool { n >= 0 or @is_nonzero() }

pub spec fn Dual.raised(self, n: Int) -> Dual {
  decreases n.abs()

  if n == 0 {
    whole(1)
  } else if n > 0 {
    @raised(n - 1).times(self)
  } else {
    @raised(n + 1).times(@inverse())
  }
}

// The laws of a ring.

pub proof fn unfolds(a: Dual, b: Dual) {
  claim a.plus(b).value == a.value.plus(b.value) and a.plus(b).slope == a.slope.plus(b.slope)
  claim a.times(b).value == a.value.times(b.value)
  claim a.times(b).slope == a.slope.times(b.value).plus(a.value.times(b.slope))
}

pub proof fn commutes(a: Dual, b: Dual) {
  claim a.plus(b) == b.plus(a) and a.times(b) == b.times(a)

  ratio.commutes(a.value, b.value)
  ratio.commutes(a.slope, b.slope)
  ratio.commutes(a.slope, b.value)
  ratio.commutes(a.value, b.slope)
  ratio.commutes(a.slope.times(b.value), a.value.times(b.slope))
}

pub proof fn sum_regroups(a: Dual, b: Dual, c: Dual) {
  about a.plus(b).plus(c)
  claim a.plus(b).plus(c) == a.plus(b.plus(c))

  ratio.sum_regroups(a.value, b.value, c.value)
  ratio.sum_regroups(a.slope, b.slope, c.slope)
}

pub proof fn product_regroups(a: Dual, b: Dual, c: Dual) {
  about a.times(b).times(c)
  claim a.times(b).times(c) == a.times(b.times(c))

  ratio.product_regroups(a.value, b.value, c.value)
  ratio.product_regroups(a.slope, b.value, c.value)
  ratio.product_regroups(a.value, b.slope, c.value)
  ratio.product_regroups(a.value, b.value, c.slope)
  ratio.distributes(c.value, a.slope.times(b.value), a.value.times(b.slope))
  ratio.distributes(a.value, b.slope.times(c.value), b.value.times(c.slope))
  ratio.sum_regroups(
    a.slope.times(b.value).times(c.value),
    a.value.times(b.slope).times(c.value),
    a.value.times(b.value).times(c.slope),
  )
}

pub proof fn distributes(a: Dual, b: Dual, c: Dual) {
  claim a.times(b.plus(c)) == a.times(b).plus(a.times(c))
  claim b.plus(c).times(a) == b.times(a).plus(c.times(a))

  ratio.distributes(a.value, b.value, c.value)
  ratio.distributes(a.slope, b.value, c.value)
  ratio.distributes(a.value, b.slope, c.slope)
  ratio.sum_interchanges(
    a.slope.times(b.value),
    a.slope.times(c.value),
    a.value.times(b.slope),
    a.value.times(c.slope),
  )
}

pub proof fn zero_adds_nothing(a: Dual, b: Dual) {
  about a.plus(b)
  claim if a == whole(0) { a.plus(b) == b }
  claim if b == whole(0) { a.plus(b) == a }

  ratio.has_identities(a.value)
  ratio.has_identities(a.slope)
  ratio.has_identities(b.value)
  ratio.has_identities(b.slope)
}

pub proof fn zero_and_one_multiply(a: Dual, b: Dual) {
  about a.times(b)
  claim if a == whole(1) { a.times(b) == b }
  claim if b == whole(1) { a.times(b) == a }
  claim if a == whole(0) or b == whole(0) { a.times(b) == whole(0) }

  ratio.has_identities(a.value)
  ratio.has_identities(a.slope)
  ratio.has_identities(b.value)
  ratio.has_identities(b.slope)
}

pub proof fn constants_agree(a: Ratio, b: Ratio) {
  claim constant(a).plus(constant(b)) == constant(a.plus(b))
  claim constant(a).times(constant(b)) == constant(a.times(b))

  ratio.has_identities(a)
  ratio.has_identities(b)
}

pub proof fn wholes_agree(m: Int, n: Int) {
  claim whole(m).plus(whole(n)) == whole(m + n) and whole(m).times(whole(n)) == whole(m * n)

  constants_agree(integer(m), integer(n))
  ratio.integers_agree(m, n)
}

pub proof fn product_is_nonzero(a: Dual, b: Dual) {
  claim a.times(b).is_nonzero() == (a.is_nonzero() and b.is_nonzero())

  ratio.signs_combine(a.value, b.value)
}

pub proof fn inverse_cancels(a: Dual) {
  require a.is_nonzero()
  claim a.times(a.inverse()) == whole(1) and a.inverse().times(a) == whole(1)
  claim a.inverse().is_nonzero()

  value = a.value.inverse()
  falling = a.slope.times(integer(-1))
  ratio.inverse_cancels(a.value)
  ratio.product_regroups(a.value, value, value.times(falling))
  ratio.has_identities(value.times(falling))
  ratio.distributes(value, a.slope, falling)
  ratio.distributes(a.slope, integer(1), integer(-1))
  ratio.integers_agree(1, -1)
  ratio.has_identities(a.slope)
  ratio.has_identities(value)
}

pub proof fn product_interchanges(a: Dual, b: Dual, c: Dual, d: Dual) {
  claim a.times(b).times(c.times(d)) == a.times(c).times(b.times(d))

  product_regroups(b, c, d)
  commutes(b, c)
  product_regroups(c, b, d)
}

pub proof fn inverse_is_unique(a: Dual, b: Dual, c: Dual) {
  require a.times(b) == whole(1), a.times(c) == whole(1)
  claim b == c

  product_regroups(b, a, c)
}

// The laws of powers.

pub proof fn one_more_factor(a: Dual, n: Int) {
  require a.can_raise(n)
  claim a.raised(n + 1) == a.raised(n).times(a)

  if n < 0 { inverse_cancels(a) }
}

pub proof fn exponents_add(a: Dual, m: Int, n: Int) {
  require a.can_raise(m), a.can_raise(n)
  decreases n.abs()
  claim a.raised(m).times(a.raised(n)) == a.raised(m + n)

  if n > 0 {
    exponents_add(a, m, n - 1)
    one_more_factor(a, m + n - 1)
  } else if n < 0 {
    exponents_add(a, m, n + 1)
    inverse_cancels(a)
    product_regroups(a.raised(m), a.raised(n + 1), a.inverse())
    product_regroups(a.raised(m + n), a, a.inverse())
  }
}

pub proof fn power_is_nonzero(a: Dual, n: Int) {
  require a.can_raise(n)
  decreases n.abs()
  claim a.raised(n).is_nonzero() == (a.is_nonzero() or n == 0)

  if n > 0 {
    power_is_nonzero(a, n - 1)
    product_is_nonzero(a.raised(n - 1), a)
  } else if n < 0 {
    power_is_nonzero(a, n + 1)
    inverse_cancels(a)
  }
}

pub proof fn power_of_product(a: Dual, b: Dual, n: Int) {
  require a.times(b).can_raise(n)
  decreases n.abs()
  claim a.can_raise(n) and b.can_raise(n)
  claim a.times(b).raised(n) == a.raised(n).times(b.raised(n))

  product_is_nonzero(a, b)
  if n > 0 {
    power_of_product(a, b, n - 1)
    product_interchanges(a.raised(n - 1), b.raised(n - 1), a, b)
  } else if n < 0 {
    power_of_product(a, b, n + 1)
    inverse_cancels(a)
    inverse_cancels(b)
    inverse_cancels(a.times(b))
    product_interchanges(a, b, a.inverse(), b.inverse())
    inverse_is_unique(a.times(b), a.times(b).inverse(), a.inverse().times(b.inverse()))
    product_interchanges(a.raised(n + 1), b.raised(n + 1), a.inverse(), b.inverse())
  }
}

pub proof fn exponents_multiply(a: Dual, m: Int, n: Int) {
  require a.can_raise(m), a.raised(m).can_raise(n)
  decreases n.abs()
  claim a.can_raise(m * n) and a.raised(m).raised(n) == a.raised(m * n)

  power_is_nonzero(a, m)
  if n > 0 {
    exponents_multiply(a, m, n - 1)
  } else if n < 0 {
    exponents_multiply(a, m, n + 1)
    inverse_cancels(a.raised(m))
    exponents_add(a, m, -m)
    inverse_is_unique(a.raised(m), a.raised(m).inverse(), a.raised(-m))
  }
}

pub proof fn plain_powers(a: Dual, n: Int) {
  claim a.raised(0) == whole(1) and a.raised(1) == a and a.raised(-1) == a.inverse()
  claim whole(1).raised(n) == whole(1)
  claim if n > 0 { whole(0).raised(n) == whole(0) }

  exponents_multiply(a, 0, n)
}

pub proof fn negative_power(a: Dual, n: Int) {
  decreases n.abs()
  claim if n <= 0 { a.raised(n) == a.inverse().raised(-n) }

  if n < 0 { negative_power(a, n + 1) }
}

pub proof fn powers_of_minus_one(n: Int) {
  claim whole(-1).raised(n) == whole(if n % 2 == 0 { 1 } else { -1 })

  wholes_agree(-1, -1)
  one_more_factor(whole(-1), n)
}

// Slopes.

pub proof fn constants_stay_constant(a: Dual, b: Dual) {
  claim if a.is_constant() and b.is_constant() {
    a.plus(b).is_constant() and a.times(b).is_constant()
  }

  constants_agree(a.value, b.value)
}

pub proof fn constant_scales_slope(factor: Dual, a: Dual) {
  claim if factor.is_constant() { factor.times(a).slope == factor.value.times(a.slope) }

  ratio.has_identities(a.value)
}

pub proof fn power_of_constant(a: Dual, n: Int) {
  require a.can_raise(n), a.is_constant()
  claim a.raised(n).is_constant()

  if n != 0 {
    power_rule(a, n)
    ratio.has_identities(whole(n).times(a.raised(n - 1)).value)
  }
}

// This is n*a^(n - 1), times the slope of a.
pub spec fn power_slope(a: Dual, n: Int) -> Ratio {
  whole(n).times(a.raised(n - 1)).value.times(a.slope)
}

pub proof fn power_rule(a: Dual, n: Int) {
  require a.can_raise(n)
  decreases n.abs()
  claim a.raised(n).slope == power_slope(a, n)

  if n == 0 {
    ratio.has_identities(a.slope)
  } else if n > 0 {
    power_rule(a, n - 1)
    power_slope_grows(a, n - 1)
    unfolds(a.raised(n - 1), a)
  } else {
    power_rule(a, n + 1)
    power_slope_grows(a, n)
    one_more_factor(a, n)
    ratio.cancels(a.raised(n).slope, power_slope(a, n), a.value, a.raised(n).value.times(a.slope))
  }
}

proof fn power_slope_grows(a: Dual, n: Int) {
  require a.can_raise(n)
  claim power_slope(a, n + 1)
    == power_slope(a, n).times(a.value).plus(a.raised(n).value.times(a.slope))

  lower = whole(n).times(a.raised(n - 1))
  if n != 0 { one_more_factor(a, n - 1) }
  wholes_agree(n, 1)
  distributes(a.raised(n), whole(n), whole(1))
  prove whole(n + 1).times(a.raised(n)) == lower.times(a).plus(a.raised(n))
  unfolds(lower.times(a), a.raised(n))
  unfolds(lower, a)
  ratio.distributes(a.slope, lower.value.times(a.value), a.raised(n).value)
  ratio.product_regroups(lower.value, a.value, a.slope)
  ratio.product_regroups(lower.value, a.slope, a.value)
  ratio.commutes(a.value, a.slope)
}
