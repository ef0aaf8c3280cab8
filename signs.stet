// What a simplified formula's shape shows about its sign, and whether it's whole, wherever it has a
// value. False means "not known".

part proofs/signs

import ./algebra
import ./exact/dual { Dual }
import ./exact/meaning { Point, has_value, have_values, of_number, value }
import ./exact/ratio
import ./expression { Expression }
import ./fraction { Fraction }

pub spec fn always_positive(formula: Expression) -> Bool {
  every at: Point {
    if has_value(formula, at) { value(formula, at).value.top > 0 }
  }
}

pub spec fn never_negative(formula: Expression) -> Bool {
  every at: Point {
    if has_value(formula, at) { value(formula, at).value.top >= 0 }
  }
}

// allow(may-not-terminate): it walks the tree.
pub fn is_positive(formula: Expression) -> Bool {
  claim if result { always_positive(formula) } by { signs_follow_parts(formula) }

  match formula {
    :number(number) => number.is_positive()
    :sum(terms) if terms is [.., :number(number)] and number.is_negative() => {
      outweigh_last(terms, number)
    }
    :sum(terms) => are_never_negative(terms) and has_positive(terms)
    :product(factors) => factors.all(factor => is_positive(factor))
    :power(_, :number(exponent)) if exponent.is_negative() => is_never_negative(formula)
    :power(base, _) => is_positive(base)
    :call(:exp, _) => true
    :call(:ln, :number(number)) => number.compare(Fraction.whole(1)) > 0
    else => false
  }
}

// Whether the terms have a positive sum, though the last of them is this negative number.
fn outweigh_last(terms: [Expression], number: Fraction) -> Bool {
  proved require terms is [.., :number(last)] and last == number and number.top() < 0
  claim every at: Point {
    if result and have_values(terms, at) { meaning.sum_of(terms, at).value.top > 0 }
  }

  others = terms[..terms.size - 1]
  index = others.find_where(term => outweighs(term, number)) else return false
  if not are_never_negative(others) { return false }

  prove every at: Point {
    if have_values(terms, at) { meaning.sum_of(terms, at).value.top > 0 }
  } by {
    sum_with_number(terms, number, index, at)
  }

  true
}

// Whether the term is so large that adding the number leaves it positive, as in 2^70000 - 1.
fn outweighs(term: Expression, number: Fraction) -> Bool {
  claim if result and number.top() < 0 { is_above(term, number) }

  (multiple, powers) = algebra.split_number(term)
  if powers.is_empty() or not powers.all(power => is_long_power(power)) { return false }

  proof long_term_is_above(multiple, powers, number)
  multiple.times(Fraction.whole(Int.max_value())).plus(number).is_positive()
}

// Whether it's a power of a number that's above any Int, as any natural one that's left must be.
fn is_long_power(formula: Expression) -> Bool {
  claim if result { is_long(formula) }

  :power(:number(base), :number(exponent)) = formula else return false
  if not base.is_whole() or not exponent.is_whole() { return false }

  proof whole_power_grows(base.top(), exponent.top())
  (reaches(base, 2) and reaches(exponent, 63))
    or (reaches(base, Int.max_value()) and reaches(exponent, 1))
}

fn reaches(number: Fraction, least: Int) -> Bool { number.compare(Fraction.whole(least)) >= 0 }

// This knows 2^70000 to be whole, though it's too long to work out.
// allow(may-not-terminate): it walks the tree.
pub fn is_whole(formula: Expression) -> Bool {
  match formula {
    :number(number) => number.is_whole()
    :sum(parts) | :product(parts) => parts.all(part => is_whole(part))
    :power(base, exponent) => is_whole(base) and is_natural(exponent)
    else => false
  }
}

pub fn is_natural(formula: Expression) -> Bool { is_whole(formula) and is_positive(formula) }

pub fn is_never_negative(formula: Expression) -> Bool {
  claim if result { never_negative(formula) } by { signs_follow_parts(formula) }

  match formula {
    :number(number) => not number.is_negative()
    :sum([.., :number(number)]) if number.is_negative() => is_positive(formula)
    :sum(parts) | :product(parts) => are_never_negative(parts)
    :power(_, :number(exponent)) if exponent.is_even() or exponent.has_remainder() => true
    :power(base, _) => is_never_negative(base)
    else => is_positive(formula)
  }
}

fn are_never_negative(parts: [Expression]) -> Bool {
  claim if result {
    every part in parts { never_negative(part) }
  }

  parts.all(part => is_never_negative(part))
}

fn has_positive(parts: [Expression]) -> Bool {
  claim if result {
    any part in parts { always_positive(part) }
  }

  for part in parts {
    if is_positive(part) { return true }
  }

  false
}
