// The terms and the lemmas behind the claims on signs.

part of signs

// Whether adding the number leaves the term positive.
spec fn is_above(term: Expression, number: Fraction) -> Bool {
  every at: Point {
    if has_value(term, at) { value(term, at).plus(of_number(number)).value.top > 0 }
  }
}

spec fn is_long(formula: Expression) -> Bool {
  every at: Point { is_long_number(value(formula, at)) }
}

spec fn is_long_number(number: Dual) -> Bool {
  number == dual.whole(number.value.top) and number.value.top >= Int.max_value()
}

proof fn whole_power_grows(base: Int, n: Int) {
  decreases max(n, 0)

  spec power = dual.whole(base).raised(n)
  claim if base >= 2 and n >= 1 {
    power == dual.whole(power.value.top)
      and power.value.top >= base
      and power.value.top >= 1 << min(n, 63)
  }

  if base >= 2 and n >= 1 {
    whole_power_grows(base, n - 1)
    dual.wholes_agree(dual.whole(base).raised(n - 1).value.top, base)
  }
}

proof fn product_is_long(items: [Dual]) {
  require items.size > 0, every item in items { is_long_number(item) }
  decreases items.size
  claim is_long_number(meaning.fold(:multiply, items))

  rest = items[..items.size - 1]
  if rest.size > 0 { product_is_long(rest) }
  dual.wholes_agree(meaning.fold(:multiply, rest).value.top, items[items.size - 1].value.top)
}

proof fn long_term_is_above(multiple: Fraction, powers: [Expression], number: Fraction) {
  require powers.size > 0, every power in powers { is_long(power) }

  spec least = of_number(multiple).times(dual.whole(Int.max_value())).plus(of_number(number))
  claim every at: Point {
    if number.top() < 0 and least.value.top > 0 {
      algebra.term_value(multiple, powers, at).plus(of_number(number)).value.top > 0
    }
  } by {
    product_is_long(meaning.values(powers, at))
    larger_factor_stays_above(
      of_number(multiple),
      Int.max_value(),
      meaning.product_of(powers, at).value.top,
      of_number(number),
    )
  }
}

proof fn larger_factor_stays_above(multiple: Dual, low: Int, high: Int, number: Dual) {
  require 0 < low <= high
  claim if number.value.top < 0 and multiple.times(dual.whole(low)).plus(number).value.top > 0 {
    multiple.times(dual.whole(high)).plus(number).value.top > 0
  }

  (least, extra) = (multiple.times(dual.whole(low)), multiple.times(dual.whole(high - low)))
  signs_combine(multiple, dual.whole(low))
  signs_combine(least, number)
  signs_combine(multiple, dual.whole(high - low))
  dual.wholes_agree(high - low, low)
  dual.distributes(multiple, dual.whole(high - low), dual.whole(low))
  signs_combine(extra, least.plus(number))
}

proof fn signs_combine(a: Dual, b: Dual) {
  spec (x, y) = (a.value.top, b.value.top)
  claim a.times(b).value.top.sign() == x.sign() * y.sign()
  claim if x >= 0 and y >= 0 { a.plus(b).value.top.sign() == max(x, y).sign() }
  claim if x <= 0 and y <= 0 { a.plus(b).value.top <= 0 }

  ratio.signs_combine(a.value, b.value)
  ratio.quotients_add(a.value, x, a.value.bottom, b.value, y, b.value.bottom)
}

proof fn signs_of_folds(items: [Dual]) {
  decreases items.size

  spec (total, product) =
    (meaning.fold(:add, items).value.top, meaning.fold(:multiply, items).value.top)
  claim if every item in items { item.value.top >= 0 } {
    total >= 0 and product >= 0 and (total > 0 or every item in items { item.value.top == 0 })
  }

  claim if every item in items { item.value.top > 0 } { product > 0 }

  if items.last() is some(last) {
    rest = items[..items.size - 1]
    signs_of_folds(rest)
    signs_combine(meaning.fold(:add, rest), last)
    signs_combine(meaning.fold(:multiply, rest), last)
  }
}

proof fn sign_of_power(base: Dual, n: Int) {
  require base.can_raise(n)
  claim if base.value.top >= 0 or n % 2 == 0 { base.raised(n).value.top >= 0 }
  claim if base.is_nonzero() { base.raised(n).is_nonzero() }

  half = base.raised(n / 2)
  dual.power_is_nonzero(base, n)
  dual.exponents_add(base, n / 2, n / 2)  // An even power is the square of `half`.
  signs_combine(half, half)
  if n % 2 != 0 {
    lower = base.raised((n - 1) / 2)
    dual.exponents_add(base, (n - 1) / 2, (n - 1) / 2)
    signs_combine(lower, lower)
    dual.one_more_factor(base, n - 1)
    signs_combine(base.raised(n - 1), base)
  }
}

proof fn sum_with_number(terms: [Expression], number: Fraction, index: Int, at: Point) {
  spec others = terms[..terms.size - 1]

  require 0 <= index < terms.size - 1, have_values(terms, at)
  require value(terms[terms.size - 1], at) == of_number(number)
  require is_above(terms[index], number), every term in others { never_negative(term) }

  claim meaning.sum_of(terms, at).value.top > 0

  items = meaning.values(others, at)
  meaning.takes_next(terms, terms.size - 1)
  meaning.fold_takes_out(:add, items, index)
  prove every item in items { item.value.top >= 0 }
  signs_of_folds(items.without(index))
  signs_combine(meaning.fold(:add, items.without(index)), items[index].plus(of_number(number)))
}

proof fn signs_follow_parts(formula: Expression) {
  claim if formula is :sum(parts) | :product(parts)
      and every part in parts { never_negative(part) } {
    never_negative(formula)
  }

  claim if formula is :sum(terms)
      and (every term in terms { never_negative(term) })
      and any term in terms { always_positive(term) } {
    always_positive(formula)
  }

  claim if formula is :product(factors) and every factor in factors { always_positive(factor) } {
    always_positive(formula)
  }

  claim if formula is :power(base, _) and never_negative(base) { never_negative(formula) }
  claim if formula is :power(base, _) and always_positive(base) { always_positive(formula) }
  claim if formula is :power(_, :number(n)) and n.top() < 0 and never_negative(formula) {
    always_positive(formula)
  }

  claim if formula is :power(_, :number(n))
      and (n.top() % n.bottom() != 0 or (n.bottom() == 1 and n.top() % 2 == 0)) {
    never_negative(formula)
  }

  if formula is :sum(parts) | :product(parts) {
    prove every at: Point {
      if have_values(parts, at) and every part in parts { never_negative(part) } {
        value(formula, at).value.top >= 0
          and (if formula is :sum(_) and any part in parts { always_positive(part) } {
            value(formula, at).value.top > 0
          })
          and (if formula is :product(_) and every part in parts { always_positive(part) } {
            value(formula, at).value.top > 0
          })
      }
    } by {
      signs_of_folds(meaning.values(parts, at))
    }
  } else if formula is :power(base, exponent) {
    prove every at: Point {
      if has_value(formula, at) {
        (if value(base, at).value.top >= 0 or value(exponent, at).value.top % 2 == 0 {
          value(formula, at).value.top >= 0
        }) and (if value(base, at).is_nonzero() { value(formula, at).is_nonzero() })
      }
    } by {
      sign_of_power(value(base, at), value(exponent, at).value.top)
    }

    if exponent is :number(n) { meaning.number_is_quotient(n) }
  }
}
