// Rational numbers, for claims. They're in lowest terms, so `==` compares values. Nothing here
// calls the package's own fractions.

pub spec type Ratio { pub readonly top: Int, pub readonly bottom: Int }
  claim @bottom > 0 and gcd(@top.abs(), @bottom) == 1

// Whether it equals top / bottom.
pub spec fn Ratio.equals_quotient(self, top: Int, bottom: Int) -> Bool {
  bottom > 0 and @top * bottom == top * @bottom
}

pub spec fn ratio(top: Int, bottom: Int) -> Ratio {
  opaque

  require bottom > 0
  claim result.equals_quotient(top, bottom)

  common = gcd(top.abs(), bottom)
  proof gcd_divides(top.abs(), bottom)
  prove top == common * (top / common) and bottom == common * (bottom / common)
  prove top.abs() == common * (top / common).abs()
  proof gcd_scales((top / common).abs(), bottom / common, common)
  Ratio { top: top / common, bottom: bottom / common }
}

pub spec fn integer(n: Int) -> Ratio {
  claim result.top == n and result.bottom == 1

  prove gcd(n.abs(), 1) == gcd(1, 0)

  Ratio { top: n, bottom: 1 }
}

pub spec fn Ratio.plus(self, other: Ratio) -> Ratio {
  opaque
  ratio(@top * other.bottom + other.top * @bottom, @bottom * other.bottom)
}

pub spec fn Ratio.times(self, other: Ratio) -> Ratio {
  opaque
  ratio(@top * other.top, @bottom * other.bottom)
}

// It's 0 for 0.
pub spec fn Ratio.inverse(self) -> Ratio {
  opaque
  if @top == 0 { self } else { ratio(@bottom * @top, @top * @top) }
}

spec fn gcd(a: Int, b: Int) -> Int {
  decreases max(b, 0)

  if b <= 0 or a < 0 { a } else { gcd(b, a % b) }
}

proof fn gcd_divides(a: Int, b: Int) {
  require a >= 0, b >= 0, a + b > 0
  decreases b
  claim gcd(a, b) > 0 and a % gcd(a, b) == 0 and b % gcd(a, b) == 0

  if b > 0 { gcd_divides(b, a % b) }
}

proof fn gcd_scales(a: Int, b: Int, scale: Int) {
  require a >= 0, b >= 0, scale > 0
  decreases b
  claim gcd(scale * a, scale * b) == scale * gcd(a, b)

  if b > 0 { gcd_scales(b, a % b, scale) }
}

// Two ratios that equal the same quotient are the same.
pub proof fn is_unique(a: Ratio, b: Ratio, top: Int, bottom: Int) {
  require a.equals_quotient(top, bottom), b.equals_quotient(top, bottom)
  claim a == b

  prove a.top * b.bottom * bottom == b.top * a.bottom * bottom

  gcd_scales(a.top.abs(), a.bottom, b.bottom)
  gcd_scales(b.top.abs(), b.bottom, a.bottom)
}

pub proof fn quotients_add(a: Ratio, p: Int, q: Int, b: Ratio, r: Int, s: Int) {
  require a.equals_quotient(p, q), b.equals_quotient(r, s)
  claim a.plus(b).equals_quotient(p * s + r * q, q * s)
}

pub proof fn quotients_multiply(a: Ratio, p: Int, q: Int, b: Ratio, r: Int, s: Int) {
  require a.equals_quotient(p, q), b.equals_quotient(r, s)
  claim a.times(b).equals_quotient(p * r, q * s)
}

// The laws of a field.

pub proof fn commutes(a: Ratio, b: Ratio) {
  claim a.plus(b) == b.plus(a) and a.times(b) == b.times(a)
}

pub proof fn sum_regroups(a: Ratio, b: Ratio, c: Ratio) {
  claim a.plus(b).plus(c) == a.plus(b.plus(c))

  left = a.top * b.bottom + b.top * a.bottom
  right = b.top * c.bottom + c.top * b.bottom
  quotients_add(a.plus(b), left, a.bottom * b.bottom, c, c.top, c.bottom)
  quotients_add(a, a.top, a.bottom, b.plus(c), right, b.bottom * c.bottom)
  is_unique(
    a.plus(b).plus(c),
    a.plus(b.plus(c)),
    left * c.bottom + c.top * (a.bottom * b.bottom),
    a.bottom * b.bottom * c.bottom,
  )
}

pub proof fn sum_interchanges(a: Ratio, b: Ratio, c: Ratio, d: Ratio) {
  claim a.plus(b).plus(c.plus(d)) == a.plus(c).plus(b.plus(d))

  sum_regroups(b, c, d)
  sum_regroups(c, b, d)
}

pub proof fn product_regroups(a: Ratio, b: Ratio, c: Ratio) {
  claim a.times(b).times(c) == a.times(b.times(c))

  quotients_multiply(a.times(b), a.top * b.top, a.bottom * b.bottom, c, c.top, c.bottom)
  quotients_multiply(a, a.top, a.bottom, b.times(c), b.top * c.top, b.bottom * c.bottom)
  is_unique(
    a.times(b).times(c),
    a.times(b.times(c)),
    a.top * b.top * c.top,
    a.bottom * b.bottom * c.bottom,
  )
}

pub proof fn distributes(a: Ratio, b: Ratio, c: Ratio) {
  claim a.times(b.plus(c)) == a.times(b).plus(a.times(c))
  claim b.plus(c).times(a) == b.times(a).plus(c.times(a))

  inner = b.top * c.bottom + c.top * b.bottom
  top = a.top * inner
  bottom = a.bottom * (b.bottom * c.bottom)
  quotients_multiply(a, a.top, a.bottom, b.plus(c), inner, b.bottom * c.bottom)
  quotients_add(
    a.times(b),
    a.top * b.top,
    a.bottom * b.bottom,
    a.times(c),
    a.top * c.top,
    a.bottom * c.bottom,
  )
  is_unique(a.times(b.plus(c)), a.times(b).plus(a.times(c)), top, bottom)
}

pub proof fn has_identities(a: Ratio) {
  claim a.plus(integer(0)) == a and integer(0).plus(a) == a
  claim a.times(integer(1)) == a and integer(1).times(a) == a
  claim a.times(integer(0)) == integer(0) and integer(0).times(a) == integer(0)

  commutes(a, integer(0))
  is_unique(a.times(integer(1)), a, a.top, a.bottom)
}

pub proof fn inverse_cancels(a: Ratio) {
  require a.top != 0
  claim a.times(a.inverse()) == integer(1)

  quotients_multiply(a, a.top, a.bottom, a.inverse(), a.bottom * a.top, a.top * a.top)
  is_unique(
    a.times(a.inverse()),
    integer(1),
    a.top * (a.bottom * a.top),
    a.bottom * (a.top * a.top),
  )
}

pub proof fn integers_agree(m: Int, n: Int) {
  claim integer(m).plus(integer(n)) == integer(m + n)
  claim integer(m).times(integer(n)) == integer(m * n)
}

pub proof fn signs_combine(a: Ratio, b: Ratio) {
  claim a.times(b).top.sign() == a.top.sign() * b.top.sign()
  claim if a.top >= 0 and b.top >= 0 { a.plus(b).top.sign() == max(a.top, b.top).sign() }

  quotients_add(a, a.top, a.bottom, b, b.top, b.bottom)
  quotients_multiply(a, a.top, a.bottom, b, b.top, b.bottom)
}

pub proof fn cancels(a: Ratio, b: Ratio, factor: Ratio, term: Ratio) {
  require factor.top != 0, a.times(factor).plus(term) == b.times(factor).plus(term)
  claim a == b

  negated = term.times(integer(-1))
  distributes(term, integer(1), integer(-1))
  integers_agree(1, -1)
  has_identities(term)
  sum_regroups(a.times(factor), term, negated)
  sum_regroups(b.times(factor), term, negated)
  has_identities(a.times(factor))
  has_identities(b.times(factor))
  inverse_cancels(factor)
  product_regroups(a, factor, factor.inverse())
  product_regroups(b, factor, factor.inverse())
  has_identities(a)
  has_identities(b)
}
