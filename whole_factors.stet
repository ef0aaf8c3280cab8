// Finds the lines and quadratics that divide a polynomial with whole coefficients. It never factors
// a number, so long ones are no obstacle.

import big { Integer, Nat }
import ./fraction { Fraction }

// The constant term comes first, and the last coefficient isn't 0.
pub type Whole = List<Integer>

const zero = Integer.from_int(0)
const one = Integer.from_int(1)

// With this many bits to spare, a wrong pair of roots almost never looks like a factor.
const spare_bits = 32

// Returns the multiple whose coefficients are whole and share no divisor, and whose last is
// positive.
pub fn of_fractions(coefficients: [Fraction]) -> Whole {
  size = Fraction.content(coefficients).reciprocal() else panic("the polynomial isn't 0")
  scale = if coefficients[coefficients.size - 1].is_negative() { size.negated() } else { size }
  coefficients.map(coefficient => coefficient.times(scale).numerator)
}

fn primitive(polynomial: Whole) -> Whole {
  of_fractions(polynomial.map(coefficient => Fraction.from_integer(coefficient)))
}

// Returns none unless the quotient has whole coefficients, and there's no remainder.
fn exact_quotient(dividend: Whole, divisor: Whole) -> Whole? {
  if dividend.size < divisor.size { return none }

  var rest = copy dividend, quotient = List.filled(dividend.size - divisor.size + 1, zero)
  for at in reverse 0..quotient.size {
    division = try rest[at + divisor.size - 1].div_rem_floor(divisor[divisor.size - 1])
    if not division.remainder.is_zero() { return none }

    for offset, coefficient in divisor {
      rest[at + offset] = rest[at + offset].sub(coefficient.mul(division.quotient))
    }

    quotient[at] = division.quotient
  }

  if rest.all(coefficient => coefficient.is_zero()) { quotient } else { none }
}

fn derivative_of(polynomial: Whole) -> Whole {
  List.filled_by(polynomial.size - 1, at => polynomial[at + 1].mul_int(at + 1))
}

// Returns the sum of the coefficients' sizes.
fn length_of(polynomial: Whole) -> Nat {
  var total = Nat.zero()
  for coefficient in polynomial { total = total.add(coefficient.magnitude) }
  total
}

// Euclid's way would make very long fractions. This takes the common divisor of the values at a
// large power of 2, whose digits are the coefficients. If what they spell divides both, it's the
// greatest divisor, and that's sure to happen once the power is large enough.
// allow(may-not-terminate): the power outgrows any divisor that the values share by chance.
pub fn greatest_divisor(a: Whole, b: Whole) -> Whole {
  var bits = max(length_of(a).bit_length(), length_of(b).bit_length()) + 2
  loop {
    common = value_at_power(a, bits).magnitude.gcd(value_at_power(b, bits).magnitude)
    divisor = primitive(digits_of(common.to_integer(), bits))
    if exact_quotient(a, divisor) is not none and exact_quotient(b, divisor) is not none {
      return divisor
    }

    bits *= 2
  }
}

fn value_at_power(polynomial: Whole, bits: Size) -> Integer {
  var value = zero
  for _, coefficient in reverse polynomial { value = value.shl(bits).add(coefficient) }
  value
}

// A digit may be negative.
// allow(may-not-terminate): each digit shortens the number.
fn digits_of(take number: Integer, bits: Size) -> Whole {
  base = one.shl(bits)
  var rest = number, digits = Whole()
  while not rest.is_zero() {
    digit = balanced(rest, base)
    rest = rest.sub(digit).shr(bits)
    digits.push(digit)
  }

  digits
}

// Returns the remainder that's nearest to 0.
fn balanced(number: Integer, modulus: Integer) -> Integer {
  remainder = (number.div_rem_floor(modulus) else panic("a modulus isn't 0")).remainder
  if remainder.shl(1).compare(modulus) > 0 { remainder.sub(modulus) } else { remainder }
}

// Returns each line that divides it, and each quadratic that does and has no such line in it.
//
// Their roots are all found modulo a small prime, and Newton's method then gives each one enough
// digits in that base to read its factor from.
pub fn lines_and_quadratics(polynomial: Whole) -> List<Whole> {
  require polynomial.size > 1

  repeated = greatest_divisor(polynomial, derivative_of(polynomial))
  simple = exact_quotient(polynomial, repeated) else panic("a divisor divides")
  (prime, small_roots) = roots_modulo_a_prime(simple)

  // No coefficient of a line or a quadratic in it is above this, even with its leading coefficient.
  bound = length_of(simple).shl(1)
  var moduli: List<Integer> = [Integer.from_int(prime)]
  while moduli[moduli.size - 1].magnitude.bit_length() <= bound.bit_length() + spare_bits {
    moduli.push(moduli[moduli.size - 1].pow(2))
  }

  reader = Reader { polynomial: simple, bound, modulus: moduli[moduli.size - 1] }
  var found = List<Whole>(), unpaired = List<Integer>()
  for small_root in small_roots {
    root = refined(small_root, simple, moduli)
    guess: Whole = if root.imaginary.is_zero() {
      [root.real.neg(), copy one]
    } else {
      [root.norm(), root.real.mul_int(-2), copy one]
    }

    if reader.factor_like(guess) is some(factor) {
      found.push(factor)
    } else if root.imaginary.is_zero() {
      found += unpaired.filter_map(other => {
        reader.factor_like([root.real.mul(other), root.real.add(other).neg(), copy one])
      })

      unpaired.push(root.real)
    }
  }

  found
}

data Reader { polynomial: Whole, bound: Nat, modulus: Integer }

// Returns the true factor that's a multiple of the guess, as far as the modulus can tell.
fn Reader.factor_like(self, guess: Whole) -> Whole? {
  leading = @polynomial[@polynomial.size - 1]
  scaled = guess.map(coefficient => balanced(coefficient.mul(leading), @modulus))
  if scaled.any(coefficient => coefficient.magnitude.compare(@bound) > 0) { return none }

  factor = primitive(scaled)
  if exact_quotient(@polynomial, factor) is none { none } else { factor }
}

// Modulo a prime of the form 4*n + 3, every quadratic has roots of this kind.
data Complex { real: Integer, imaginary: Integer = zero }

fn Complex.norm(self) -> Integer { @real.pow(2).add(@imaginary.pow(2)) }

fn Complex.minus(self, other: Complex) -> Complex {
  Complex { real: @real.sub(other.real), imaginary: @imaginary.sub(other.imaginary) }
}

fn Complex.times(self, other: Complex, modulus: Integer) -> Complex {
  Complex {
    real: balanced(@real.mul(other.real).sub(@imaginary.mul(other.imaginary)), modulus),
    imaginary: balanced(@real.mul(other.imaginary).add(@imaginary.mul(other.real)), modulus),
  }
}

fn value_at(polynomial: Whole, at: Complex, modulus: Integer) -> Complex {
  var value = Complex { real: zero }
  for _, coefficient in reverse polynomial {
    value = value.times(at, modulus)
    value.real = value.real.add(coefficient)
  }

  value
}

// Each modulus is the square of the one before, and the root is right modulo the first.
fn refined(take small_root: Complex, polynomial: Whole, moduli: [Integer]) -> Complex {
  prime = moduli[0]
  slopes = derivative_of(polynomial)
  var root = small_root
  slope = value_at(slopes, root, prime)
  scale = big.pow_mod(slope.norm().magnitude, prime.sub_int(2).magnitude, prime.magnitude)
    else panic("a prime isn't 0")
  var inverse = Complex { real: slope.real, imaginary: slope.imaginary.neg() }.times(
    Complex { real: scale.to_integer() },
    prime,
  )

  for modulus in moduli[1..] {
    root = root.minus(value_at(polynomial, root, modulus).times(inverse, modulus))
    error =
      value_at(slopes, root, modulus).times(inverse, modulus).minus(Complex { real: copy one })
    inverse = inverse.minus(inverse.times(error, modulus))
  }

  root
}

// Finds a prime modulo which the degree is kept and no root repeats. Of two conjugate roots, it
// returns one.
// allow(may-not-terminate): the polynomial repeats no factor, so only finitely many primes fail.
fn roots_modulo_a_prime(polynomial: Whole) -> (Int, List<Complex>) {
  var prime = 3
  loop {
    is_prime = every divisor in 2..prime.isqrt() + 1 { prime % divisor != 0 }
    if is_prime and simple_roots(polynomial, prime) is some(roots) { return (prime, roots) }
    prime += 4
  }
}

fn simple_roots(polynomial: Whole, prime: Int) -> List<Complex>? {
  values = reduced(polynomial, prime)
  if values[values.size - 1] == 0 { return none }

  slopes = reduced(derivative_of(polynomial), prime)
  var roots = List<Complex>()
  for imaginary in 0..=prime / 2 {
    for real in 0..prime {
      if not vanishes(values, real, imaginary, prime) { continue }
      if vanishes(slopes, real, imaginary, prime) { return none }

      roots.push(Complex { real: Integer.from_int(real), imaginary: Integer.from_int(imaginary) })
    }
  }

  roots
}

fn reduced(polynomial: Whole, prime: Int) -> List<Int> {
  modulus = Integer.from_int(prime)
  polynomial.map(coefficient => balanced(coefficient, modulus).to_int() else panic("it's small"))
}

fn vanishes(coefficients: [Int], real: Int, imaginary: Int, prime: Int) -> Bool {
  var value = (0, 0)
  for _, coefficient in reverse coefficients {
    value = (
      (value.0 * real - value.1 * imaginary + coefficient) % prime,
      (value.0 * imaginary + value.1 * real) % prime,
    )
  }

  value == (0, 0)
}
