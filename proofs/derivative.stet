// The lemmas behind the claims on differentiation.

part of derivative

spec fn are_smooth(parts: [Expression], at: Point) -> Bool {
  every part in parts { is_smooth(part, at) }
}

spec fn are_linear(parts: [Expression], variable: Str) -> Bool {
  every part in parts { has_linear_shape(part, variable) }
}

// Whether `total` is the slope of the terms that are done.
spec fn is_sum_slope(total: dual.Dual, terms: [Expression], done: Int, at: Point) -> Bool {
  0 <= done <= terms.size
    and total.value == sum_of(terms[..done], at).slope
    and (if are_linear(terms, at.variable) { total.is_constant() })
}

// Whether `total` is the slope of the factors that are done, times the others.
spec fn is_product_slope(total: dual.Dual, factors: [Expression], done: Int, at: Point) -> Bool {
  0 <= done <= factors.size
    and total.value
      == product_of(factors[..done], at).slope.times(product_of(factors[done..], at).value)
    and (if is_linear_product(factors, at.variable) { total.is_constant() })
}

spec fn is_linear_product(factors: [Expression], variable: Str) -> Bool {
  factors.count(factor => depends_on(factor, variable)) <= 1 and are_linear(factors, variable)
}

proof fn plain_slopes(formula: Expression) {
  claim every at: Point {
    if has_value(formula, at) and not depends_on(formula, at.variable) {
      is_derivative(zero, formula, at)
    }
  } by {
    meaning.constant_has_no_slope(formula, at)
  }

  claim every at: Point { meaning.equals(one, at, dual.whole(1)) }

  claim every at: Point {
    value(formula, at).slope.times(ratio.integer(1)) == value(formula, at).slope
  }
}

proof fn line_is_smooth(formula: Expression, at: Point) {
  claim if has_value(formula, at) and has_linear_shape(formula, at.variable) {
    is_smooth(formula, at)
  }

  if formula is :sum(parts) | :product(parts) {
    prove every part in parts {
      if has_value(part, at) and has_linear_shape(part, at.variable) { is_smooth(part, at) }
    } by {
      line_is_smooth(part, at)
    }
  }
}

proof fn sum_rule(terms: [Expression], done: Int, slopes: [Expression], slope: Expression) {
  require 0 <= done < terms.size
  claim every at: Point {
    if is_sum_slope(sum_of(slopes, at), terms, done, at) and is_derivative(slope, terms[done], at) {
      is_sum_slope(sum_of(slopes + [slope], at), terms, done + 1, at)
    }
  } by {
    meaning.takes_next(terms, done)
    meaning.lists_join(slopes, [slope])
    dual.constants_stay_constant(sum_of(slopes, at), value(slope, at))
  }
}

proof fn product_rule(
  factors: [Expression],
  done: Int,
  terms: [Expression],
  slope: Expression,
  term: Expression,
) {
  require 0 <= done < factors.size
  claim every at: Point {
    if have_values(factors, at)
        and is_product_slope(sum_of(terms, at), factors, done, at)
        and is_derivative(slope, factors[done], at)
        and value(term, at) == product_of(factors[..done] + factors[done + 1..] + [slope], at) {
      is_product_slope(sum_of(terms + [term], at), factors, done + 1, at)
    }
  } by {
    meaning.takes_next(factors, done)
    meaning.lists_join(terms, [term])
    meaning.lists_join(factors[..done], factors[done + 1..])
    meaning.lists_join(factors[..done] + factors[done + 1..], [slope])
    algebra.first_part_splits(factors[done..])
    (before, after) = (product_of(factors[..done], at), product_of(factors[done + 1..], at))
    one_more_slope(sum_of(terms, at), before, value(factors[done], at), after, value(slope, at))
    if have_values(factors, at)
        and is_linear_product(factors, at.variable)
        and depends_on(factors[done], at.variable) {
      others_are_constant(factors, done, at)
    }

    dual.constants_stay_constant(
      product_of(factors[..done] + factors[done + 1..], at),
      value(slope, at),
    )
  }
}

proof fn one_more_slope(
  total: dual.Dual,
  before: dual.Dual,
  factor: dual.Dual,
  after: dual.Dual,
  slope: dual.Dual,
) {
  claim if total.value == before.slope.times(factor.times(after).value)
      and slope.value == factor.slope {
    total.plus(before.times(after).times(slope)).value
      == before.times(factor).slope.times(after.value)
  }

  ratio.distributes(after.value, before.slope.times(factor.value), before.value.times(factor.slope))
  ratio.product_regroups(before.value, after.value, factor.slope)
}

proof fn others_are_constant(factors: [Expression], index: Int, at: Point) {
  require 0 <= index < factors.size,
    have_values(factors, at),
    depends_on(factors[index], at.variable)
  require factors.count(factor => depends_on(factor, at.variable)) <= 1
  claim product_of(factors[..index] + factors[index + 1..], at).is_constant()

  others = factors[..index] + factors[index + 1..]
  prove every other in others { value(other, at).is_constant() } by {
    meaning.constant_has_no_slope(other, at)
  }

  meaning.fold_of_constants(:multiply, meaning.values(others, at))
}

proof fn power_rule(base: Expression, exponent: Expression, factors: [Expression]) {
  require factors.size == 3
  claim every at: Point {
    spec n = value(exponent, at).value.top
    has_value(minus_one, at)
      and (if value(exponent, at) == dual.whole(n) {
        value(exponent, at).plus(value(minus_one, at)) == dual.whole(n - 1)
      })
  }

  claim every at: Point {
    spec n = value(exponent, at).value.top
    if value(base, at).can_raise(n)
        and value(factors[0], at) == dual.whole(n)
        and value(factors[1], at) == value(base, at).raised(n - 1)
        and value(factors[2], at).value == value(base, at).slope {
      product_of(factors, at).value == value(base, at).raised(n).slope
    }
  } by {
    meaning.takes_next(factors, 2)
    prove factors[..3] == factors
    dual.unfolds(product_of(factors[..2], at), value(factors[2], at))
    if value(base, at).can_raise(value(exponent, at).value.top) {
      dual.power_rule(value(base, at), value(exponent, at).value.top)
    }
  }
}
