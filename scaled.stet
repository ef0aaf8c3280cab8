// Keeps a formula's common denominator apart while it's multiplied out. Long fractions are slow to
// reduce, so this has each one reduced once at the end, and not after each sum and product.

part proofs/scaled

import big { Integer }
import ./algebra { RunningSum }
import ./exact/dual { Dual }
import ./exact/meaning { Point, has_value, of_number, value }
import ./expression { Expression }
import ./fraction { Fraction }

// Every term of a sum gets as long as their common denominator. So that's only used if it has at
// most this many bits for each bit that the average term has, counting `bits_per_term` for the rest
// of its tree.
const max_growth = 16
const bits_per_term = 256

// It stands for unit*multiple. The unit is 1 over a whole number.
pub data Scaled { unit: Fraction, multiple: Expression }

// Whether it has exactly this value and slope.
pub spec fn Scaled.equals(self, at: Point, expected: Dual) -> Bool {
  has_value(@multiple, at) and @value(at) == expected
}

pub spec fn Scaled.value(self, at: Point) -> Dual { of_number(@unit).times(value(@multiple, at)) }

pub fn Scaled.plain(take formula: Expression) -> Scaled {
  Scaled { unit: Fraction.whole(1), multiple: formula }
}

// Takes the denominator out of a simplified term.
pub fn Scaled.of(take term: Expression) -> Scaled {
  claim every at: Point {
    if has_value(term, at) { result.equals(at, value(term, at)) }
  }

  if term is not :number(number) | :product([:number(number), ..]) { return Scaled.plain(term) }

  unit = Fraction.of(Integer.from_int(1), number.denominator) else panic("a denominator isn't 0")
  Scaled.plain(term).in_units(unit)
}

pub fn Scaled.expression(take self) -> Expression {
  claim every at: Point {
    if has_value(@multiple, at) { has_value(result, at) and @equals(at, value(result, at)) }
  }

  @in_units(Fraction.whole(1)).multiple
}

fn Scaled.in_units(take self, unit: Fraction) -> Scaled {
  claim result.unit == unit
  claim every at: Point {
    if has_value(@multiple, at) { result.equals(at, @value(at)) }
  }

  if unit == @unit { return self }

  inverse = unit.reciprocal() else panic("a unit isn't 0")
  times = inverse.times(@unit)
  proof unit_cancels(unit, @unit, @multiple)
  Scaled { unit, multiple: algebra.distribute(:number(times), @multiple) }
}

pub spec fn values(parts: [Scaled], at: Point) -> [Dual] { parts.map(part => part.value(at)) }

pub fn sum(take parts: List<Scaled>) -> Scaled {
  claim every at: Point {
    if every part in parts { has_value(part.multiple, at) } {
      result.equals(at, meaning.fold(:add, values(parts, at)))
    }
  }

  unit = common_unit(parts)
  var total = RunningSum.new()
  spec all = parts
  for done, part in take parts {
    invariant every at: Point {
      if every each in all { has_value(each.multiple, at) } {
        total.has_value(at)
          and of_number(unit).times(total.value(at)) == meaning.fold(:add, values(all[..done], at))
      }
    }

    next = part.in_units(unit)
    proof next_part_is_added(all, done, total, next)
    total.add(take next.multiple)
  }

  Scaled { unit, multiple: total.total() }
}

fn common_unit(parts: [Scaled]) -> Fraction {
  total_bits = parts.sum(part => bits_per_term + part.unit.bit_length())
  var unit = Fraction.whole(1)
  for part in parts {
    if part.unit == unit { continue }

    unit = Fraction.content([unit, part.unit])
    if unit.bit_length() * parts.size > max_growth * total_bits { return Fraction.whole(1) }
  }

  unit
}
