// Works out a formula in floats that are rounded outward, so that its exact value is between them.

import ./expression { Expression, Function }

// It's the most that's lost when a result is too small for a float.
const underflow = 5e-324

// A float holds every whole number up to this one.
const max_exact = 1 << 53

pub data Bounds { low: F64, high: F64 }

const zero = Bounds { low: 0.0, high: 0.0 }

// Each given value may itself have been rounded, as 0.1 has. Returns none if the formula has no
// value, or if rounding leaves some part of it unbounded.
pub fn of(formula: Expression, values: Map<Text, F64>) -> Bounds? {
  match formula {
    :number(number) if number.to_int() is some(n) and -max_exact <= n <= max_exact => {
      Bounds { low: F64(n), high: F64(n) }
    }
    :number(number) => around([try number.to_float()])
    :symbol(name) => around([try values.get(name)], may_underflow: false)
    :sum(terms) => {
      var total = zero
      for term in terms {
        next = try of(term, values)
        total = try around([total.low + next.low, total.high + next.high], may_underflow: false)
      }

      total
    }
    :product(factors) => {
      var total = Bounds { low: 1.0, high: 1.0 }
      for factor in factors {
        next = try of(factor, values)
        total = try around(at_corners(total, next, (a, b) => a * b), total != zero and next != zero)
      }

      total
    }
    :power(base, exponent) => of_power(try of(base, values), try of(exponent, values))
    :call(function, argument) => of_call(function, try of(argument, values))
    :integral(_, _) => none
  }
}

// Takes the extremes of an operation, each of which may be wrong by a unit in its last place.
fn around(extremes: [F64], may_underflow: Bool = true) -> Bounds? {
  if not extremes.all(each => each.is_finite()) { return none }

  lost = if may_underflow { underflow } else { 0.0 }
  (low, high) = (try extremes.min(), try extremes.max())
  Bounds {
    low: low - (low.abs() * F64.epsilon() + lost),
    high: high + (high.abs() * F64.epsilon() + lost),
  }
}

fn at_corners(a: Bounds, b: Bounds, f: fn(F64, F64) -> F64) -> List<F64> {
  [f(a.low, b.low), f(a.low, b.high), f(a.high, b.low), f(a.high, b.high)]
}

// On each side of a base of 0, a power only rises or only falls.
fn of_power(base: Bounds, exponent: Bounds) -> Bounds? {
  var extremes = List<F64>()
  if base.high >= 0.0 {
    extremes += at_corners(Bounds { ..base, low: max(base.low, 0.0) }, exponent, (a, b) => a.pow(b))
  }

  // A negative base needs a whole exponent, and then the sign depends on which one it is.
  if base.low < 0.0 and exponent.low.ceil() <= exponent.high {
    n = exponent.high.floor()
    if exponent.low.ceil() != n { return none }

    extremes += [base.low.pow(n), min(base.high, 0.0).pow(n)]
  }

  around(extremes, base != zero)
}

fn of_call(function: Function, argument: Bounds) -> Bounds? {
  Bounds { low, high } = argument
  if function == :ln_abs and low <= 0.0 <= high { return none }

  ends = try around([function.apply(low), function.apply(high)], argument != zero)
  if function is not :sin | :cos { return ends }

  // A wave may turn between the ends, but its slope is at most 1.
  around([ends.low - (high - low), ends.high + (high - low)], may_underflow: false)
}
