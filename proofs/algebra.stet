// The lemmas behind the simplifier's claims.

part of algebra

// `after` is `before` with the number added to the term that has these factors, or with a new term.
spec fn has_added(
  before: [Term],
  after: [Term],
  number: Fraction,
  factors: List<Expression>,
) -> Bool {
  index = before.find_where(term => term.key == factors)
    else return after == before + [Term { key: factors, value: number }]

  after.size == before.size
    and after == before.with_item_at(index, after[index])
    and after[index].key == factors
    and of_number(after[index].value) == of_number(before[index].value).plus(of_number(number))
}

proof fn term_is_added(before: [Term], after: [Term], number: Fraction, factors: List<Expression>) {
  require has_added(before, after, number, factors)
  claim every at: Point {
    total_of(after, at) == total_of(before, at).plus(term_value(number, factors, at))
  } by {
    if before.find_where(term => term.key == factors) is some(index) {
      term_grows(before, index, after[index], number, at)
    } else {
      term_is_pushed(before, Term { key: factors, value: number }, at)
    }
  }
}

proof fn term_grows(terms: [Term], index: Int, grown: Term, number: Fraction, at: Point) {
  require 0 <= index < terms.size, grown.key == terms[index].key
  require of_number(grown.value) == of_number(terms[index].value).plus(of_number(number))
  claim total_of(terms.with_item_at(index, grown), at)
    == total_of(terms, at).plus(term_value(number, grown.key, at))

  earlier = term_values(terms, at)
  extra = term_value(number, grown.key, at)
  dual.distributes(product_of(grown.key, at), of_number(terms[index].value), of_number(number))
  changed = term_values(terms.with_item_at(index, grown), at)
  prove changed[index] == earlier[index].plus(extra)
  meaning.one_item_grows(earlier, changed, index, extra)
}

proof fn term_is_pushed(terms: [Term], last: Term, at: Point) {
  claim total_of(terms + [last], at)
    == total_of(terms, at).plus(term_value(last.value, last.key, at))

  prove term_values(terms + [last], at)
    == term_values(terms, at) + [term_value(last.value, last.key, at)]

  meaning.fold_joins(:add, term_values(terms, at), [term_value(last.value, last.key, at)])
}

proof fn zeros_are_ignored(terms: [Term], at: Point) {
  decreases terms.size
  claim total_of(without_zeros(terms), at) == total_of(terms, at)

  if terms.last() is some(last) {
    rest = terms[..terms.size - 1]
    zeros_are_ignored(rest, at)
    term_is_pushed(rest, last, at)
    if last.value.top() != 0 { term_is_pushed(without_zeros(rest), last, at) }
  }
}

proof fn zeros_and_order_are_ignored(terms: [Term], kept: [Term]) {
  require is_permutation(kept, without_zeros(terms))
  claim every term in kept { terms.has(term) }
  claim every at: Point { total_of(kept, at) == total_of(terms, at) } by {
    zeros_are_ignored(terms, at)
    permutation_map(kept, without_zeros(terms), term => term_value(term.value, term.key, at))
    meaning.fold_ignores_order(:add, term_values(kept, at), term_values(without_zeros(terms), at))
  }
}

spec fn without_zeros(terms: [Term]) -> [Term] { terms.filter(term => term.value.top() != 0) }

spec fn are_scaled(factor: Expression, terms: [Expression], scaled: [Expression]) -> Bool {
  scaled.size == terms.size and every at: Point {
    every index in 0..terms.size {
      if has_value(factor, at) and has_value(terms[index], at) {
        equals(scaled[index], at, value(factor, at).times(value(terms[index], at)))
      }
    }
  }
}

proof fn terms_are_scaled(factor: Expression, terms: [Expression], scaled: [Expression]) {
  require are_scaled(factor, terms, scaled)
  claim every at: Point {
    if has_value(factor, at) and have_values(terms, at) {
      have_values(scaled, at) and sum_of(scaled, at) == value(factor, at).times(sum_of(terms, at))
    }
  } by {
    if has_value(factor, at) and have_values(terms, at) {
      meaning.sum_scales(value(factor, at), meaning.values(terms, at), meaning.values(scaled, at))
    }
  }
}

proof fn number_goes_last(number: Fraction, factors: [Expression]) {
  claim every at: Point {
    product_of(factors + [:number(number)], at) == term_value(number, factors, at)
  } by {
    meaning.lists_join(factors, [:number(number)])
  }
}

proof fn factor_is_gathered(number: Fraction, factors: [Expression], factor: Expression) {
  claim every at: Point {
    term_value(number, factors + [factor], at)
        == term_value(number, factors, at).times(value(factor, at))
      and of_number(number).times(value(factor, at)).times(product_of(factors, at))
        == term_value(number, factors, at).times(value(factor, at))
  } by {
    meaning.lists_join(factors, [factor])
    dual.commutes(value(factor, at), product_of(factors, at))
  }
}

proof fn last_is_replaced(before: [Expression], after: [Expression]) {
  spec last = before.size - 1

  require before.size > 0, after.size == before.size, after[..last] == before[..last]

  claim every at: Point {
    product_of(before, at) == product_of(before[..last], at).times(value(before[last], at))
      and product_of(after, at) == product_of(before[..last], at).times(value(after[last], at))
  }

  meaning.takes_next(before, last)
  meaning.takes_next(after, last)
}

pub proof fn constants_have_values(at: Point) {
  claim equals(zero, at, dual.whole(0)) and equals(one, at, dual.whole(1))
  claim equals(minus_one, at, dual.whole(-1))
}

// These are `base_of` and `exponent_of`, for claims.
pub spec fn base_in(factor: Expression) -> Expression {
  if factor is :power(base, _) { base } else { factor }
}

pub spec fn exponent_in(factor: Expression) -> Expression {
  if factor is :power(_, exponent) { exponent } else { one }
}

pub proof fn factor_is_power(factor: Expression, at: Point) {
  claim if has_value(factor, at) {
    can_raise(base_in(factor), exponent_in(factor), at)
      and raised(base_in(factor), exponent_in(factor), at) == value(factor, at)
  }
}

proof fn like_bases_merge(first: Expression, second: Expression, at: Point) {
  spec (base, m, n) =
    (base_in(second), value(exponent_in(first), at), value(exponent_in(second), at))
  claim if has_value(first, at) and has_value(second, at) and base_in(first) == base {
    meaning.has_power(value(base, at), m.plus(n))
      and value(base, at).raised(m.plus(n).value.top) == value(first, at).times(value(second, at))
  }

  if has_value(first, at) and has_value(second, at) and base_in(first) == base {
    factor_is_power(first, at)
    factor_is_power(second, at)
    dual.wholes_agree(m.value.top, n.value.top)
    dual.exponents_add(value(base, at), m.value.top, n.value.top)
  }
}

proof fn plain_powers(base: Expression, exponent: Expression) {
  claim every at: Point {
    has_value(one, at)
      and (if exponent == zero or base == one { raised(base, exponent, at) == value(one, at) })
      and (if exponent == one { raised(base, exponent, at) == value(base, at) })
  } by {
    constants_have_values(at)
    dual.plain_powers(value(base, at), value(exponent, at).value.top)
  }
}

proof fn power_of_power(root: Expression, inner: Expression, exponent: Expression) {
  claim every at: Point {
    spec times = value(inner, at).times(value(exponent, at))
    if can_raise(root, inner, at)
        and meaning.has_power(raised(root, inner, at), value(exponent, at)) {
      meaning.has_power(value(root, at), times)
        and value(root, at).raised(times.value.top)
          == raised(root, inner, at).raised(value(exponent, at).value.top)
    }
  } by {
    (m, n) = (value(inner, at).value.top, value(exponent, at).value.top)
    if can_raise(root, inner, at)
        and meaning.has_power(raised(root, inner, at), value(exponent, at)) {
      dual.wholes_agree(m, n)
      dual.exponents_multiply(value(root, at), m, n)
    }
  }
}

spec fn are_raised(factors: [Expression], exponent: Expression, powers: [Expression]) -> Bool {
  powers.size == factors.size and every at: Point {
    every index in 0..factors.size {
      if can_raise(factors[index], exponent, at) {
        equals(powers[index], at, raised(factors[index], exponent, at))
      }
    }
  }
}

proof fn factors_are_raised(factors: [Expression], exponent: Expression, powers: [Expression]) {
  require are_raised(factors, exponent, powers)
  claim every at: Point {
    if have_values(factors, at)
        and has_value(exponent, at)
        and meaning.has_power(product_of(factors, at), value(exponent, at)) {
      have_values(powers, at)
        and product_of(powers, at) == product_of(factors, at).raised(value(exponent, at).value.top)
    }
  } by {
    if have_values(factors, at)
        and has_value(exponent, at)
        and meaning.has_power(product_of(factors, at), value(exponent, at)) {
      meaning.product_is_raised(
        meaning.values(factors, at),
        meaning.values(powers, at),
        value(exponent, at).value.top,
      )
    }
  }
}

pub proof fn first_part_splits(factors: [Expression]) {
  claim every at: Point {
    if factors.size > 0 {
      product_of(factors, at) == value(factors[0], at).times(product_of(factors[1..], at))
    }
  }

  claim every at: Point {
    if factors.size > 0 {
      sum_of(factors, at) == value(factors[0], at).plus(sum_of(factors[1..], at))
    }
  }

  if factors.size > 0 { meaning.lists_join(factors[..1], factors[1..]) }
}
