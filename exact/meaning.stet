// What a tree means, for claims: its exact value and slope at a point with rational coordinates.
// That covers sums, products and whole powers, which is to say polynomials and their quotients.

import big
import ../expression { Expression }
import ../fraction { Fraction }
import ./dual { Dual, constant, whole }
import ./ratio { Ratio, integer }

// It gives each symbol a value, which is 0 if it's not listed. Slopes are with respect to the
// variable.
pub spec data Point { variable: Text, values: SpecMap<Text, Ratio> }

// This is false of a division by 0, and of anything with a root, a function or a mark in it.
pub spec fn has_value(formula: Expression, at: Point) -> Bool {
  match formula {
    :number(_) | :symbol(_) => true
    :sum(parts) | :product(parts) => every part in parts { has_value(part, at) }
    :power(base, exponent) => {
      has_value(base, at)
        and has_value(exponent, at)
        and has_power(value(base, at), value(exponent, at))
    }
    :call(_, _) | :integral(_, _) => false
  }
}

// It's only meant for where `has_value` is true.
pub spec fn value(formula: Expression, at: Point) -> Dual {
  match formula {
    :number(number) => of_number(number)
    :symbol(name) => Dual {
      value: at.values.get(name) else integer(0),
      slope: integer(if name == at.variable { 1 } else { 0 }),
    }
    :sum(terms) => fold(:add, terms.map(term => value(term, at)))
    :product(factors) => fold(:multiply, factors.map(factor => value(factor, at)))
    :power(base, exponent) => value(base, at).raised(value(exponent, at).value.top)
    :call(_, _) | :integral(_, _) => whole(0)
  }
}

pub spec fn of_number(number: Fraction) -> Dual {
  opaque
  constant(ratio.ratio(number.top(), number.bottom()))
}

pub spec fn has_power(base: Dual, exponent: Dual) -> Bool {
  exponent == whole(exponent.value.top) and base.can_raise(exponent.value.top)
}

pub spec fn depends_on(formula: Expression, variable: Str) -> Bool {
  match formula {
    :number(_) => false
    :symbol(name) => name == variable
    :sum(parts) | :product(parts) => any part in parts { depends_on(part, variable) }
    :power(base, exponent) => depends_on(base, variable) or depends_on(exponent, variable)
    :call(_, argument) => depends_on(argument, variable)
    :integral(integrand, name) => name == variable or depends_on(integrand, variable)
  }
}

// Whether `slope` is the derivative of `formula` at the point.
pub spec fn is_slope(slope: Expression, formula: Expression, at: Point) -> Bool {
  has_value(slope, at)
    and has_value(formula, at)
    and value(slope, at).value == value(formula, at).slope
}

pub type Operation = add | multiply

pub spec fn Operation.apply(self, a: Dual, b: Dual) -> Dual {
  if self == :add { a.plus(b) } else { a.times(b) }
}

pub spec fn fold(operation: Operation, items: [Dual]) -> Dual {
  last = items.last() else return whole(if operation == :add { 0 } else { 1 })
  operation.apply(fold(operation, items[..items.size - 1]), last)
}

// These definitions mean what they should: at x = 3, x^2 + 2 is 11, and its slope is 6.
pub proof fn worked_example(two: Fraction, at: Point) {
  require two.top() == 2, two.bottom() == 1, at.variable == "x", at.values.get("x") == integer(3)

  spec formula = Expression.sum([:power(:symbol("x"), :number(two)), :number(two)])
  claim has_value(formula, at)
    and value(formula, at) == Dual { value: integer(11), slope: integer(6) }

  x = Dual { value: integer(3), slope: integer(1) }
  number_is_plain(two)
  dual.plain_powers(x, 0)
  ratio.integers_agree(3, 3)
  ratio.integers_agree(1, 3)
  ratio.integers_agree(9, 2)
  ratio.integers_agree(6, 0)
}

// These are short forms for claims.

// Whether the formula has exactly this value and slope.
pub spec fn equals(formula: Expression, at: Point, expected: Dual) -> Bool {
  has_value(formula, at) and value(formula, at) == expected
}

pub spec fn have_values(parts: [Expression], at: Point) -> Bool {
  every part in parts { has_value(part, at) }
}

pub spec fn values(parts: [Expression], at: Point) -> [Dual] { parts.map(part => value(part, at)) }
pub spec fn sum_of(terms: [Expression], at: Point) -> Dual { fold(:add, values(terms, at)) }

pub spec fn product_of(factors: [Expression], at: Point) -> Dual {
  fold(:multiply, values(factors, at))
}

pub spec fn can_raise(base: Expression, exponent: Expression, at: Point) -> Bool {
  has_value(base, at)
    and has_value(exponent, at)
    and has_power(value(base, at), value(exponent, at))
}

pub spec fn raised(base: Expression, exponent: Expression, at: Point) -> Dual {
  value(base, at).raised(value(exponent, at).value.top)
}

// Whether `after` has the value and the slope of `before`, wherever that has them.
pub spec fn keeps_value(before: Expression, after: Expression) -> Bool {
  every at: Point {
    if has_value(before, at) { equals(after, at, value(before, at)) }
  }
}

// Facts about sums and products of lists.

pub proof fn fold_joins(operation: Operation, a: [Dual], b: [Dual]) {
  decreases b.size
  claim fold(operation, a + b) == operation.apply(fold(operation, a), fold(operation, b))

  if b.last() is some(last) {
    rest = b[..b.size - 1]
    fold_joins(operation, a, rest)
  }
}

pub proof fn fold_takes_out(operation: Operation, items: [Dual], index: Int) {
  require 0 <= index < items.size
  decreases items.size
  claim fold(operation, items)
    == operation.apply(fold(operation, items.without(index)), items[index])

  rest = items[..items.size - 1]
  last = items[items.size - 1]
  if index < items.size - 1 {
    fold_takes_out(operation, rest, index)
    dual.commutes(items[index], last)
  }
}

pub proof fn one_item_grows(items: [Dual], changed: [Dual], index: Int, extra: Dual) {
  require 0 <= index < items.size, changed.size == items.size
  require changed[index] == items[index].plus(extra)
  require every other in 0..items.size { other == index or changed[other] == items[other] }
  claim fold(:add, changed) == fold(:add, items).plus(extra)

  fold_takes_out(:add, items, index)
  fold_takes_out(:add, changed, index)
}

pub proof fn fold_ignores_order(operation: Operation, a: [Dual], b: [Dual]) {
  require is_permutation(a, b)
  decreases a.size
  claim fold(operation, a) == fold(operation, b)

  if a.last() is some(last) {
    if b.find(last) is some(index) {
      fold_takes_out(operation, b, index)
      fold_ignores_order(operation, a[..a.size - 1], b.without(index))
    }
  }
}

pub proof fn sum_scales(factor: Dual, items: [Dual], scaled: [Dual]) {
  require scaled.size == items.size
  require every index in 0..items.size { scaled[index] == factor.times(items[index]) }
  decreases items.size
  claim fold(:add, scaled) == factor.times(fold(:add, items))

  if items.last() is some(last) {
    sum_scales(factor, items[..items.size - 1], scaled[..items.size - 1])
    dual.distributes(factor, fold(:add, items[..items.size - 1]), last)
  }
}

pub proof fn product_is_raised(items: [Dual], powers: [Dual], n: Int) {
  require fold(:multiply, items).can_raise(n)
  decreases items.size
  claim every item in items { item.can_raise(n) }
  claim if powers.size == items.size
      and every index in 0..items.size { powers[index] == items[index].raised(n) } {
    fold(:multiply, powers) == fold(:multiply, items).raised(n)
  }

  dual.plain_powers(whole(1), n)
  if items.last() is some(last) {
    rest = items[..items.size - 1]
    dual.power_of_product(fold(:multiply, rest), last, n)
    product_is_raised(rest, powers[..max(powers.size - 1, 0)], n)
  }
}

pub proof fn product_is_nonzero(items: [Dual]) {
  decreases items.size
  claim if every item in items { item.is_nonzero() } { fold(:multiply, items).is_nonzero() }

  if items.last() is some(last) {
    product_is_nonzero(items[..items.size - 1])
    dual.product_is_nonzero(fold(:multiply, items[..items.size - 1]), last)
  }
}

pub proof fn short_lists(parts: [Expression], at: Point) {
  about values(parts, at)
  claim if parts.size == 0 {
    sum_of(parts, at) == whole(0) and product_of(parts, at) == whole(1)
  }

  claim if parts.size == 1 {
    sum_of(parts, at) == value(parts[0], at) and product_of(parts, at) == value(parts[0], at)
  }

  claim if parts.size == 2 {
    sum_of(parts, at) == value(parts[0], at).plus(value(parts[1], at))
      and product_of(parts, at) == value(parts[0], at).times(value(parts[1], at))
  }

  unfold fold(:add, values(parts, at)) 3
  unfold fold(:multiply, values(parts, at)) 3
}

pub proof fn lists_reorder(a: [Expression], b: [Expression]) {
  require is_permutation(a, b)
  claim every at: Point {
    have_values(a, at) == have_values(b, at)
      and sum_of(a, at) == sum_of(b, at)
      and product_of(a, at) == product_of(b, at)
  } by {
    fold_ignores_order(:add, values(a, at), values(b, at))
  }
}

pub proof fn lists_join(a: [Expression], b: [Expression]) {
  claim every at: Point {
    sum_of(a + b, at) == sum_of(a, at).plus(sum_of(b, at))
      and product_of(a + b, at) == product_of(a, at).times(product_of(b, at))
  } by {
    fold_joins(:add, values(a, at), values(b, at))
    fold_joins(:multiply, values(a, at), values(b, at))
  }
}

pub proof fn product_splits(factors: [Expression], a: [Expression], b: [Expression]) {
  require is_permutation(a + b, factors)
  claim every at: Point {
    if have_values(factors, at) {
      have_values(a, at)
        and have_values(b, at)
        and product_of(a, at).times(product_of(b, at)) == product_of(factors, at)
    }
  }

  lists_reorder(a + b, factors)
  lists_join(a, b)
}

// A loop has come to this index.
pub proof fn takes_next(parts: [Expression], index: Int) {
  require 0 <= index < parts.size
  claim every at: Point {
    sum_of(parts[..index + 1], at) == sum_of(parts[..index], at).plus(value(parts[index], at))
      and product_of(parts[..index + 1], at)
        == product_of(parts[..index], at).times(value(parts[index], at))
  }

  lists_join(parts[..index], [parts[index]])
}

pub proof fn fold_of_constants(operation: Operation, items: [Dual]) {
  require every item in items { item.is_constant() }
  decreases items.size
  claim fold(operation, items).is_constant()

  if items.last() is some(last) {
    fold_of_constants(operation, items[..items.size - 1])
    dual.constants_stay_constant(fold(operation, items[..items.size - 1]), last)
  }
}

pub proof fn constant_has_no_slope(formula: Expression, at: Point) {
  claim if has_value(formula, at) and not depends_on(formula, at.variable) {
    value(formula, at).is_constant()
  }

  if has_value(formula, at) and not depends_on(formula, at.variable) {
    if formula is :sum(parts) | :product(parts) {
      prove every part in parts { value(part, at).is_constant() } by {
        constant_has_no_slope(part, at)
      }

      fold_of_constants(:add, values(parts, at))
    } else if formula is :power(base, exponent) {
      constant_has_no_slope(base, at)
      dual.power_of_constant(value(base, at), value(exponent, at).value.top)
    }
  }
}

// The package's fractions agree with these numbers.

pub proof fn number_is(number: Fraction, expected: Ratio, top: Int, bottom: Int) {
  require number.is_ratio(top, bottom), expected.equals_quotient(top, bottom)
  claim of_number(number) == constant(expected)

  found = ratio.ratio(number.top(), number.bottom())
  ratio.is_unique(found, expected, top, bottom)
}

pub proof fn number_is_quotient(number: Fraction) {
  claim of_number(number).value.equals_quotient(number.top(), number.bottom())
  claim of_number(number).is_constant()
}

pub proof fn whole_has_no_remainder(number: Fraction) {
  spec n = of_number(number).value.top
  claim if of_number(number) == whole(n) { number.top() % number.bottom() == 0 }
}

pub proof fn number_is_plain(number: Fraction) {
  about of_number(number)
  claim of_number(number).is_constant()
  claim (of_number(number).value.top > 0) == (number.top() > 0)
  claim (of_number(number).value.top < 0) == (number.top() < 0)
  claim if number.bottom() == 1 or number.top() == 0 { of_number(number) == whole(number.top()) }
}

pub proof fn numbers_add(a: Fraction, b: Fraction, total: Fraction) {
  require total.is_ratio(a.top() * b.bottom() + b.top() * a.bottom(), a.bottom() * b.bottom())
  claim of_number(total) == of_number(a).plus(of_number(b))

  (x, y) = (of_number(a).value, of_number(b).value)
  ratio.quotients_add(x, a.top(), a.bottom(), y, b.top(), b.bottom())
  number_is(total, x.plus(y), a.top() * b.bottom() + b.top() * a.bottom(), a.bottom() * b.bottom())
  dual.constants_agree(x, y)
}

pub proof fn numbers_multiply(a: Fraction, b: Fraction, total: Fraction) {
  require total.is_ratio(a.top() * b.top(), a.bottom() * b.bottom())
  claim of_number(total) == of_number(a).times(of_number(b))

  (x, y) = (of_number(a).value, of_number(b).value)
  ratio.quotients_multiply(x, a.top(), a.bottom(), y, b.top(), b.bottom())
  number_is(total, x.times(y), a.top() * b.top(), a.bottom() * b.bottom())
  dual.constants_agree(x, y)
}

pub proof fn number_inverts(a: Fraction, inverse: Fraction) {
  require a.top() != 0, inverse.is_ratio(a.bottom(), a.top())
  claim of_number(inverse) == of_number(a).inverse()

  number_is_quotient(a)
  number_is_quotient(inverse)
  (x, y) = (of_number(a).value, of_number(inverse).value)
  ratio.is_unique(x.times(y), integer(1), a.top() * inverse.top(), a.bottom() * inverse.bottom())
  dual.constants_agree(x, y)
  dual.inverse_cancels(of_number(a))
  dual.inverse_is_unique(of_number(a), of_number(inverse), of_number(a).inverse())
}

pub proof fn number_is_raised(a: Fraction, n: Int, total: Fraction) {
  require n >= 0, total.is_ratio(big.power(a.top(), n), big.power(a.bottom(), n))
  claim of_number(total) == of_number(a).raised(n)

  quotient_is_raised(of_number(a), a.top(), a.bottom(), n)
  number_is(total, of_number(a).raised(n).value, big.power(a.top(), n), big.power(a.bottom(), n))
}

proof fn quotient_is_raised(a: Dual, top: Int, bottom: Int, n: Int) {
  require n >= 0, a.is_constant(), a.value.equals_quotient(top, bottom)
  decreases n
  claim a.raised(n).is_constant()
  claim a.raised(n).value.equals_quotient(big.power(top, n), big.power(bottom, n))

  if n > 0 {
    lower = a.raised(n - 1).value
    quotient_is_raised(a, top, bottom, n - 1)
    dual.constants_agree(lower, a.value)
    ratio.quotients_multiply(
      lower,
      big.power(top, n - 1),
      big.power(bottom, n - 1),
      a.value,
      top,
      bottom,
    )
  }
}
