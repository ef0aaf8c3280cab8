// Exact fractions of any size.

import big { Integer, Nat }
import ./exact/meaning { of_number }

// The squares of the numbers up to this one are taken out of a root, so that sqrt(12) is 2*sqrt(3).
const max_tried_root = 31

// It's kept in lowest terms, so `==` compares values.
pub type Fraction { pub readonly numerator: Integer, pub readonly denominator: Integer }
  claim @denominator.value() > 0

Fraction is Equal

// Whether the fraction equals top / bottom, for a bottom that isn't 0.
pub spec fn Fraction.is_ratio(self, top: Int, bottom: Int) -> Bool {
  @top() * bottom == top * @bottom()
}

pub spec fn Fraction.top(self) -> Int { @numerator.value() }
pub spec fn Fraction.bottom(self) -> Int { @denominator.value() }

pub fn Fraction.whole(n: Int) -> Fraction {
  claim result.top() == n and result.bottom() == 1

  Fraction { numerator: Integer.from_int(n), denominator: Integer.from_int(1) }
}

internal fn Fraction.from_integer(take n: Integer) -> Fraction {
  Fraction { numerator: n, denominator: Integer.from_int(1) }
}

// Returns the largest fraction that they're all whole multiples of, which is 0 if they all are.
internal fn Fraction.content(fractions: [Fraction]) -> Fraction {
  var top = Nat.zero(), bottom = Nat.from_u64(1)
  for each in fractions {
    top = top.gcd(each.numerator.magnitude)
    below = each.denominator.magnitude
    bottom = bottom.mul(divided(below, bottom.gcd(below)))
  }

  Fraction.of(top.to_integer(), bottom.to_integer()) else panic("no denominator is 0")
}

// Returns none if the denominator is 0.
pub fn Fraction.of(numerator: Integer, denominator: Integer) -> Fraction? {
  claim (result is none) == (denominator.value() == 0)
  claim if result is some(ratio) { ratio.is_ratio(numerator.value(), denominator.value()) }

  if denominator.is_zero() { return none }
  if denominator.negative { return reduced(numerator.neg(), denominator.neg()) }
  reduced(numerator, denominator)
}

fn reduced(take numerator: Integer, take denominator: Integer) -> Fraction {
  proved require denominator.value() > 0
  claim result.is_ratio((old numerator).value(), (old denominator).value())

  if denominator.to_int() == 1 { return Fraction { numerator, denominator } }

  common = numerator.magnitude.gcd(denominator.magnitude).to_integer()
  Fraction {
    numerator: exact_quotient(numerator, common),
    denominator: exact_quotient(denominator, common),
  }
}

// The library's gcd isn't proved, so this checks that it divides.
fn exact_quotient(multiple: Integer, divisor: Integer) -> Integer {
  claim result.value() * divisor.value() == multiple.value()

  division = multiple.div_rem_floor(divisor) else panic("a common divisor isn't 0")
  if not division.remainder.is_zero() { panic("a common divisor leaves no remainder") }
  division.quotient
}

pub fn Fraction.plus(self, other: Fraction) -> Fraction {
  claim result.is_ratio(
    @top() * other.bottom() + other.top() * @bottom(),
    @bottom() * other.bottom(),
  )
  claim of_number(result) == of_number(self).plus(of_number(other)) by {
    meaning.numbers_add(self, other, result)
  }

  numerator = @numerator.mul(other.denominator).add(other.numerator.mul(@denominator))
  reduced(numerator, @denominator.mul(other.denominator))
}

pub fn Fraction.times(self, other: Fraction) -> Fraction {
  claim result.is_ratio(@top() * other.top(), @bottom() * other.bottom())
  claim of_number(result) == of_number(self).times(of_number(other)) by {
    meaning.numbers_multiply(self, other, result)
  }

  if @is_whole() and other.is_whole() {
    return Fraction.from_integer(@numerator.mul(other.numerator))
  }

  // Each is in lowest terms already. Canceling across is quick if either of them is short.
  a = reduced(copy @numerator, copy other.denominator)
  b = reduced(copy other.numerator, copy @denominator)
  Fraction {
    numerator: a.numerator.mul(b.numerator),
    denominator: a.denominator.mul(b.denominator),
  }
}

pub fn Fraction.negated(self) -> Fraction {
  claim result.is_ratio(-@top(), @bottom())

  Fraction { numerator: @numerator.neg(), denominator: @denominator }
}

// Returns none for 0.
pub fn Fraction.reciprocal(self) -> Fraction? {
  claim (result is none) == (@top() == 0)
  claim if result is some(inverse) { inverse.is_ratio(@bottom(), @top()) }
  claim if result is some(inverse) { of_number(inverse) == of_number(self).inverse() } by {
    if result is some(found) { meaning.number_inverts(self, found) }
  }

  Fraction.of(@denominator, @numerator)
}

pub fn Fraction.pow(self, exponent: Size) -> Fraction {
  claim result.is_ratio(big.power(@top(), exponent), big.power(@bottom(), exponent))
  claim of_number(result) == of_number(self).raised(exponent) by {
    meaning.number_is_raised(self, exponent, result)
  }

  Fraction { numerator: @numerator.pow(exponent), denominator: @denominator.pow(exponent) }
}

// Returns none unless this fraction is positive, and its root is a fraction too.
pub fn Fraction.root(self, degree: Int) -> Fraction? {
  require degree > 0

  if not @is_positive() { return none }

  // It's in lowest terms, so the numerator and the denominator each have to be a power.
  numerator = try exact_root(@numerator.magnitude, degree)
  Fraction.of(numerator, try exact_root(@denominator.magnitude, degree))
}

// Returns r and a whole n, where r^2*n is this fraction without its sign. Long numbers can't be
// factored, so n may still have a large square in it, but it's only a square itself if it's 1.
internal fn Fraction.without_squares(self) -> (Fraction, Fraction) {
  require not @is_zero()

  (top_root, top) = square_and_rest(@numerator.magnitude)
  (bottom_root, bottom) = square_and_rest(@denominator.magnitude)
  root = Fraction.of(top_root.to_integer(), bottom_root.mul(bottom).to_integer())
  (root else panic("a denominator isn't 0"), Fraction.from_integer(top.mul(bottom).to_integer()))
}

// allow(may-not-terminate): each round divides the rest.
fn square_and_rest(n: Nat) -> (Nat, Nat) {
  var root = Nat.from_u64(1), rest = copy n
  for small in 2..=max_tried_root {
    factor = Nat.from_u64(u64(small))
    while rest.div_rem(factor.pow(2)) is some(division) and division.remainder.is_zero() {
      root = root.mul(factor)
      rest = division.quotient
    }
  }

  large = rest.sqrt()
  if large.pow(2) == rest { (root.mul(large), Nat.from_u64(1)) } else { (root, rest) }
}

fn exact_root(n: Nat, degree: Int) -> Integer? {
  if n.to_u64() == 1 { return Integer.from_int(1) }
  if degree >= n.bit_length() { return none }  // The root is between 1 and 2.

  root = floor_root(n, degree)
  if root.pow(degree) == n { root.to_integer() } else { none }
}

// Newton's method comes down to the root from above. It's only quick from close by, so it starts
// from the upper half of the root's bits.
// allow(may-not-terminate): each call has fewer bits, and each guess is lower.
fn floor_root(n: Nat, degree: Size) -> Nat {
  one = Nat.from_u64(1)
  low_bits = n.bit_length().ceil_div(degree) / 2
  if low_bits == 0 { return one }

  var guess = floor_root(n.shr(low_bits * degree), degree).add(one).shl(low_bits)
  loop {
    total = guess.mul(Nat.from_u64(u64(degree - 1))).add(divided(n, guess.pow(degree - 1)))
    next = divided(total, Nat.from_u64(u64(degree)))
    if next.compare(guess) >= 0 { return guess }
    guess = next
  }
}

fn divided(n: Nat, divisor: Nat) -> Nat {
  (n.div_rem(divisor) else panic("the divisor is positive")).quotient
}

// Returns -1, 0 or 1 as this fraction is less than, equal to or greater than the other.
pub fn Fraction.compare(self, other: Fraction) -> Int {
  spec difference = @top() * other.bottom() - other.top() * @bottom()
  claim result == if difference < 0 { -1 } else if difference == 0 { 0 } else { 1 }

  if @is_whole() and other.is_whole() { return @numerator.compare(other.numerator) }
  @numerator.mul(other.denominator).compare(other.numerator.mul(@denominator))
}

pub fn Fraction.is_zero(self) -> Bool { @numerator.is_zero() }
pub fn Fraction.is_negative(self) -> Bool { @numerator.sign() < 0 }
pub fn Fraction.is_positive(self) -> Bool { @numerator.sign() > 0 }
pub fn Fraction.is_whole(self) -> Bool { @denominator.to_int() == 1 }
pub fn Fraction.is_even(self) -> Bool { @is_whole() and not @numerator.magnitude.is_odd() }

// Returns the length of the numerator or the denominator, whichever is longer.
internal fn Fraction.bit_length(self) -> Int {
  max(@numerator.magnitude.bit_length(), @denominator.magnitude.bit_length())
}

// This is the opposite of `is_whole`, but doesn't rely on lowest terms, which aren't proved.
pub fn Fraction.has_remainder(self) -> Bool {
  claim result == (@top() % @bottom() != 0)

  not @is_whole()
    and @numerator.div_rem_floor(@denominator) is some(division)
    and not division.remainder.is_zero()
}

// Returns none unless it's a whole number that fits.
pub fn Fraction.to_int(self) -> Int? {
  if @is_whole() { @numerator.to_int() } else { none }
}

// Returns the nearest float, or none if that would be infinite.
pub fn Fraction.to_float(self) -> F64? { @numerator.divide_to_float(@denominator) }

pub Fraction is Shown {
  fn text(self) -> Text {
    if @is_whole() { "{@numerator}" } else { "{@numerator}/{@denominator}" }
  }
}
