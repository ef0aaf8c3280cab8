// The terms and the lemmas behind the claims on multiplying out.

part of expansion

spec fn is_product(total: Expression, a: Expression, b: Expression) -> Bool {
  every at: Point {
    if has_value(a, at) and has_value(b, at) { equals(total, at, value(a, at).times(value(b, at))) }
  }
}

spec fn is_power(total: Expression, base: Expression, n: Int) -> Bool {
  every at: Point {
    if has_value(base, at) and value(base, at).can_raise(n) {
      equals(total, at, value(base, at).raised(n))
    }
  }
}

proof fn one_is_a_power(base: Expression) { claim is_power(one, base, 0) }

proof fn next_term_distributes(terms: [Expression], index: Int, factor: Expression) {
  require 0 <= index < terms.size
  claim every at: Point {
    spec (scale, done, next) =
      (value(factor, at), sum_of(terms[..index], at), value(terms[index], at))
    scale.times(sum_of(terms[..index + 1], at)) == scale.times(done).plus(scale.times(next))
      and sum_of(terms[..index + 1], at).times(scale) == done.times(scale).plus(next.times(scale))
  } by {
    meaning.takes_next(terms, index)
    dual.distributes(value(factor, at), sum_of(terms[..index], at), value(terms[index], at))
  }
}

// Pascal's triangle.
spec fn choose(n: Int, k: Int) -> Int {
  decreases max(n, 0)

  if k < 0 or k > n { 0 } else if n == 0 { 1 } else { choose(n - 1, k - 1) + choose(n - 1, k) }
}

proof fn choose_grows(n: Int, k: Int) {
  require n >= 0
  decreases n
  claim choose(n, k) * k == choose(n, k - 1) * (n - k + 1)

  if n > 0 {
    choose_grows(n - 1, k)
    choose_grows(n - 1, k - 1)
  }
}

proof fn binomial_grows(growth: Fraction, n: Int, k: Int) {
  require 0 < k <= n, growth.is_ratio(n - k + 1, k)
  claim dual.whole(choose(n, k - 1)).times(of_number(growth)) == dual.whole(choose(n, k))

  (previous, step) = (ratio.integer(choose(n, k - 1)), ratio.ratio(n - k + 1, k))
  choose_grows(n, k)
  meaning.number_is(growth, step, n - k + 1, k)
  dual.constants_agree(previous, step)
  ratio.quotients_multiply(previous, choose(n, k - 1), 1, step, n - k + 1, k)
  ratio.is_unique(previous.times(step), ratio.integer(choose(n, k)), choose(n, k) * k, k)
}

spec fn binomial_term(a: Dual, b: Dual, n: Int, k: Int) -> Dual {
  dual.whole(choose(n, k)).times(a.raised(n - k)).times(b.raised(k))
}

// The sum of the first `count` terms of (a + b)^n.
spec fn binomial_sum(a: Dual, b: Dual, n: Int, count: Int) -> Dual {
  decreases max(count, 0)

  if count <= 0 { return dual.whole(0) }
  binomial_sum(a, b, n, count - 1).plus(binomial_term(a, b, n, count - 1))
}

proof fn next_row_term(a: Dual, b: Dual, n: Int, k: Int) {
  require n >= 0, 0 <= k <= n + 1
  claim binomial_term(a, b, n + 1, k)
    == binomial_term(a, b, n, k).times(a).plus(binomial_term(a, b, n, k - 1).times(b))

  (left, right) = (dual.whole(choose(n, k)), dual.whole(choose(n, k - 1)))
  powers = a.raised(n + 1 - k).times(b.raised(k))
  dual.wholes_agree(choose(n, k), choose(n, k - 1))
  dual.distributes(powers, left, right)
  dual.commutes(a, b.raised(k))
}

proof fn next_row(a: Dual, b: Dual, n: Int, count: Int) {
  require n >= 0, 0 <= count <= n + 2
  decreases count
  claim binomial_sum(a, b, n + 1, count)
    == binomial_sum(a, b, n, count).times(a).plus(binomial_sum(a, b, n, count - 1).times(b))

  if count > 0 {
    k = count - 1
    (first, second) = (binomial_sum(a, b, n, k), binomial_sum(a, b, n, k - 1))
    (first_term, second_term) = (binomial_term(a, b, n, k), binomial_term(a, b, n, k - 1))
    next_row(a, b, n, k)
    next_row_term(a, b, n, k)
    dual.distributes(a, first, first_term)
    dual.distributes(b, second, second_term)
    dual.sum_regroups(second.times(b), first_term.times(a), second_term.times(b))
    dual.sum_regroups(first_term.times(a), second.times(b), second_term.times(b))
  }
}

proof fn whole_row(a: Dual, b: Dual, n: Int) {
  require n >= 0
  decreases n
  claim binomial_sum(a, b, n, n + 1) == a.plus(b).raised(n)

  if n > 0 {
    whole_row(a, b, n - 1)
    next_row(a, b, n - 1, n + 1)
    prove binomial_sum(a, b, n - 1, n + 1) == binomial_sum(a, b, n - 1, n)
    dual.distributes(binomial_sum(a, b, n - 1, n), a, b)
  }
}

proof fn binomial_theorem(a: Expression, b: Expression, n: Int) {
  require n >= 0
  claim choose(n, 0) == 1
  claim every at: Point {
    binomial_sum(value(a, at), value(b, at), n, n + 1) == value(a, at).plus(value(b, at)).raised(n)
  } by {
    whole_row(value(a, at), value(b, at), n)
  }
}
