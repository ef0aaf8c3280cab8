// The tests' own calculus, which calls none of the package's. It works out a formula's value and
// its slope at a point by the chain rule, in floats that carry a bound on their rounding error.

import ./expression { Expression, Function }

pub type Point = Map<Text, F64>

// Gives the variable the value that x has at each point.
pub fn renamed(points: [Point], variable: Str) -> List<Point> {
  points.map(point => {
    var changed = copy point
    changed[variable] = point.get("x") else panic("every point has an x")
    changed
  })
}

// A formula is `unsure` where rounding or overflow hides whether it has a value, or what that is.
pub type NoValue = undefined | unsure

// A number that's within `error` of `middle`.
pub data Ball { middle: F64, error: F64 }
pub data Sample { value: Ball, slope: Ball }

fn exactly(middle: F64) -> Ball { Ball { middle, error: 0.0 } }

fn rounded(middle: F64, error: F64) -> Ball {
  if not (middle.abs() < 1e200 and error < 1e200) { fail NoValue.unsure }
  Ball { middle, error: error + middle.abs() * 1e-15 + 1e-200 }
}

// Sums and products of short binary fractions aren't rounded, so n + 1 is exactly 0 at n = -1.
fn exact_if_short(middle: F64, error: F64) -> Ball {
  is_short = middle.abs() < 65536.0 and (middle * 256.0).floor() == middle * 256.0
  if error == 0.0 and is_short { exactly(middle) } else { rounded(middle, error) }
}

fn Ball.plus(self, other: Ball) -> Ball {
  exact_if_short(@middle + other.middle, @error + other.error)
}

fn Ball.times(self, other: Ball) -> Ball {
  error = @middle.abs() * other.error + other.middle.abs() * @error + @error * other.error
  exact_if_short(@middle * other.middle, error)
}

// Returns -1, 0 or 1.
pub fn Ball.sign(self) -> Int {
  if self == exactly(0.0) { return 0 }
  if @middle.abs() <= 1000.0 * @error { fail NoValue.unsure }
  if @middle < 0.0 { -1 } else { 1 }
}

// Applies a function that only rises, or only falls, across the ball.
fn Ball.through(self, f: fn(F64) -> F64) -> Ball {
  middle = f(@middle)
  if middle.abs() < 1e-150 and @middle != 1.0 { fail NoValue.unsure }
  error = (f(@middle + @error) - middle).abs() + (f(@middle - @error) - middle).abs()
  rounded(middle, error)
}

fn Ball.pow(self, exponent: Ball) -> Ball {
  sign = @sign()
  if exponent == exactly(0.0) { return exactly(1.0) }
  if sign == 0 {
    return if exponent.sign() > 0 { self } else { fail NoValue.undefined }
  }

  if exponent.error == 0.0 and exponent.middle.floor() == exponent.middle {
    power = @through(base => base.pow(exponent.middle))
    is_exact = @error == 0.0 and (exponent.middle > 0.0 or [0.5, 1.0, 2.0].has(@middle.abs()))
    return if is_exact { exact_if_short(power.middle, 0.0) } else { power }
  }

  if sign > 0 { return apply(:exp, exponent.times(apply(:ln, self))) }

  _ = exponent.plus(exactly(-exponent.middle.round())).sign()  // It may be whole after all.
  fail NoValue.undefined
}

fn apply(function: Function, argument: Ball) -> Ball {
  match function {
    :exp => argument.through(n => n.exp())
    :ln if argument.sign() < 0 => fail NoValue.undefined
    :ln | :ln_abs => {
      if argument.sign() == 0 { fail NoValue.undefined }
      if argument == exactly(1.0) { exactly(0.0) } else { argument.through(n => n.abs().ln()) }
    }
    :sin if argument == exactly(0.0) => argument
    :sin => rounded(argument.middle.sin(), argument.error)
    :cos => rounded(argument.middle.cos(), argument.error)
    :atan if argument == exactly(0.0) => argument
    :atan => rounded(argument.middle.atan(), argument.error)
  }
}

// Unlike `sample`, this has an answer at a corner, as sqrt(x^2) has at 0.
pub fn value_of(formula: Expression, variable: Str, point: Point) -> Ball fails NoValue {
  match formula {
    :number(_) | :symbol(_) | :integral(_, _) => sample(formula, variable, point).value
    :sum(terms) => {
      var total = exactly(0.0)
      for term in terms { total = total.plus(value_of(term, variable, point)) }
      total
    }
    :product(factors) => {
      var total = exactly(1.0)
      for factor in factors { total = total.times(value_of(factor, variable, point)) }
      total
    }
    :power(base, exponent) => {
      root = value_of(base, variable, point)
      check_base(root, exponent, variable)
      root.pow(value_of(exponent, variable, point))
    }
    :call(function, argument) => apply(function, value_of(argument, variable, point))
  }
}

// x^x has a value at 0 and at -1, but not on both sides of them, so it has no slope there.
fn check_base(base: Ball, exponent: Expression, variable: Str) {
  if exponent.names().has(variable) and base.sign() <= 0 { fail NoValue.unsure }
}

// Whether the formula has a value at the point without relying on 0^0, and just to each side of it.
pub fn is_inside_domain(formula: Expression, variable: Str, point: Point) -> Bool {
  if has_zero_to_zero(formula, variable, point) { return false }

  [0.0, -1.0 / 256.0, 1.0 / 256.0, -1e-7, 1e-7].all(offset => {
    var moved = copy point
    moved[variable] += offset
    _ = value_of(formula, variable, moved) catch e { return e == :unsure and offset.abs() == 1e-7 }

    true
  })
}

// ln(x^a) is 0 where x and a are, but its antiderivative has a*ln|x| in it, which has no value.
// Rule 1 in NOTES.md leaves such a point out.
pub fn has_log_of_zero_to_zero(formula: Expression, variable: Str, point: Point) -> Bool {
  formula.has_part(part => {
    part is :call(:ln | :ln_abs, inside) and has_zero_to_zero(inside, variable, point)
  })
}

fn has_zero_to_zero(formula: Expression, variable: Str, point: Point) -> Bool {
  formula.has_part(part => {
    part is :power(base, exponent)
      and may_be_zero(base, variable, point)
      and may_be_zero(exponent, variable, point)
  })
}

fn may_be_zero(formula: Expression, variable: Str, point: Point) -> Bool {
  (value_of(formula, variable, point).sign() catch _ { 0 }) == 0
}

fn constant(value: Ball) -> Sample { Sample { value, slope: exactly(0.0) } }

pub fn sample(formula: Expression, variable: Str, point: Point) -> Sample fails NoValue {
  match formula {
    :number(number) => {
      top = number.numerator.to_float() else fail NoValue.unsure
      bottom = number.denominator.to_float() else fail NoValue.unsure
      constant(exact_if_short(top / bottom, 0.0))
    }
    :symbol(name) => {
      value = exact_if_short(point.get(name) else panic("no value for {name}"), 0.0)
      Sample { value, slope: exactly(if name == variable { 1.0 } else { 0.0 }) }
    }
    :sum(terms) => {
      var total = constant(exactly(0.0))
      for term in terms {
        next = sample(term, variable, point)
        total = Sample { value: total.value.plus(next.value), slope: total.slope.plus(next.slope) }
      }

      total
    }
    :product(factors) => {
      var total = constant(exactly(1.0))
      for factor in factors {
        next = sample(factor, variable, point)
        slope = total.slope.times(next.value).plus(total.value.times(next.slope))
        total = Sample { value: total.value.times(next.value), slope }
      }

      total
    }
    :power(base, exponent) => {
      root = sample(base, variable, point)
      check_base(root.value, exponent, variable)
      sample_power(root, sample(exponent, variable, point))
    }
    :call(function, argument) => {
      inner = sample(argument, variable, point)
      value = apply(function, inner.value)
      outer_slope = match function {
        :exp => value
        :ln | :ln_abs => inner.value.pow(exactly(-1.0))
        :sin => apply(:cos, inner.value)
        :cos => apply(:sin, inner.value).times(exactly(-1.0))
        :atan => inner.value.times(inner.value).plus(exactly(1.0)).pow(exactly(-1.0))
      }

      Sample { value, slope: outer_slope.times(inner.slope) }
    }
    // An antiderivative may have any value at one point.
    :integral(integrand, name) => {
      if name != variable { panic("a mark in {name} is in a formula in {variable}") }
      Sample { value: exactly(0.75), slope: value_of(integrand, variable, point) }
    }
  }
}

fn sample_power(base: Sample, exponent: Sample) -> Sample {
  value = base.value.pow(exponent.value)
  var slope = exactly(0.0)
  if base.slope != exactly(0.0) and exponent.value != exactly(0.0) {
    lower = base.value.pow(exponent.value.plus(exactly(-1.0))) catch _ { fail NoValue.unsure }
    slope = exponent.value.times(lower).times(base.slope)
  }

  if exponent.slope != exactly(0.0) {
    slope = slope.plus(value.times(apply(:ln, base.value)).times(exponent.slope))
  }

  Sample { value, slope }
}

pub data Disagreement { description: Text }

// Wherever `expected` has a value, what's measured of `actual` has to have the same one.
// Returns how many points showed that to six digits.
fn count_agreements(
  expected: Expression,
  actual: Expression,
  variable: Str,
  points: [Point],
  measure: fn(Point) -> Ball fails NoValue,
) -> Int fails Disagreement {
  var count = 0
  for point in points {
    wanted = value_of(expected, variable, point) catch _ { continue }
    found = measure(point) catch e {
      if e == :unsure { continue }
      fail Disagreement { description: "{actual} has no value at {point}, but {expected} has" }
    }

    error = 4.0 * (wanted.error + found.error)
    if (wanted.middle - found.middle).abs() > error {
      fail Disagreement { description: "{actual} gives {found} at {point}, {expected} {wanted}" }
    }

    if error <= 1e-6 * (1.0 + wanted.middle.abs()) { count += 1 }
  }

  count
}

pub fn count_equal_values(
  expected: Expression,
  actual: Expression,
  points: [Point],
  variable: Str = "x",
) -> Int {
  count_agreements(expected, actual, variable, points, point => value_of(actual, variable, point))
}

// At a corner the chain rule finds no slope, but the formula still has to have a value.
pub fn count_equal_slopes(
  slope: Expression,
  formula: Expression,
  variable: Str,
  points: [Point],
) -> Int {
  usable = points.filter(point => {
    (is_smooth(slope, variable, point) or is_inside_domain(slope, variable, point))
      and not has_log_of_zero_to_zero(slope, variable, point)
  })

  count_agreements(slope, formula, variable, usable, point => {
    _ = value_of(formula, variable, point)
    sample(formula, variable, point).slope
  })
}

fn is_smooth(formula: Expression, variable: Str, point: Point) -> Bool {
  _ = sample(formula, variable, point) catch _ { return false }
  true
}

test "the model notices a wrong slope, and a formula that only holds on one side of 0" {
  x = Expression.symbol("x")
  points = [Point.of_pairs([("x", 0.3)]), Point.of_pairs([("x", -0.3)])]
  reciprocal = x.pow(expression.whole(-1))
  expect count_equal_slopes(reciprocal, :call(:ln_abs, x), "x", points) == 2
  expect count_equal_slopes(reciprocal, x.ln(), "x", points) fails Disagreement { .. }
  expect count_equal_slopes(x.sin(), x.cos(), "x", points) fails Disagreement { .. }
}

test "the model notices a gap at a corner, and tells a corner from an end" {
  x = Expression.symbol("x")
  at_zero = Point.of_pairs([("x", 0.0)])
  half = expression.whole(1).over(expression.whole(2))
  corner = x.times(x).pow(half)
  expect is_inside_domain(corner, "x", at_zero) and not is_inside_domain(x.pow(half), "x", at_zero)
  expect count_equal_values(corner, x.times(x).over(corner), [at_zero]) fails Disagreement { .. }
  expect count_equal_slopes(corner, corner.times(x).plus(x.over(x)), "x", [
    at_zero,
  ]) fails Disagreement { .. }
}
