// The lemmas behind the simplifier's claims.

part of algebra

// `after` is `before` with the number added to the term that has these factors, or with a new term.
spec fn has_added(
  before: [Term],
  after: [Term],
  number: Fraction,
  factors: List<Expression>,
) -> Bool {
  index = before.find_where(term => term.key == factors)
    else return after == before + [Term { key: factors, value: number }]

  after.size == before.size
    and after == before.with_item_at(index, after[index])
    and after[index].key == factors
    and of_number(after[index].value) == of_number(before[index].value).plus(of_number(number))
}

proof fn term_is_added(before: [Term], after: [Term], number: Fraction, factors: List<Expression>) {
  require has_added(before, after, number, factors)
  claim every at: Point {
    total_of(after, at) == total_of(before, at).plus(term_value(number, factors, at))
  } by {
    if before.find_where(term => term.key == factors) is some(index) {
      term_grows(before, index, after[index], number, at)
    } else {
      term_is_pushed(before, Term { key: factors, value: number }, at)
    }
  }
}

proof fn term_grows(terms: [Term], index: Int, grown: Term, number: Fraction, at: Point) {
  require 0 <= index < terms.size, grown.key == terms[index].key
  require of_number(grown.value) == of_number(terms[index].value).plus(of_number(number))
  claim total_of(terms.with_item_at(index, grown), at)
    == total_of(terms, at).plus(term_value(number, grown.key, at))

  earlier = term_values(terms, at)
  extra = term_value(number, grown.key, at)
  dual.distributes(product_of(grown.key, at), of_number(terms[index].value), of_number(number))
  changed = term_values(terms.with_item_at(index, grown), at)
  prove changed[index] == earlier[index].plus(extra)
  meaning.one_item_grows(earlier, changed, index, extra)
}

proof fn term_is_pushed(terms: [Term], last: Term, at: Point) {
  claim total_of(terms + [last], at)
    == total_of(terms, at).plus(term_value(last.value, last.key, at))

  prove term_values(terms + [last], at)
    == term_values(terms, at) + [term_value(last.value, last.key, at)]

  meaning.fold_joins(:add, term_values(terms, at), [term_value(last.value, last.key, at)])
}

proof fn zeros_are_ignored(terms: [Term], at: Point) {
  decreases terms.size
  claim total_of(without_zeros(terms), at) == total_of(terms, at)

  if terms.last() is some(last) {
    rest = terms[..terms.size - 1]
    zeros_are_ignored(rest, at)
    prove terms == rest + [last]
    term_is_pushed(rest, last, at)
    if last.value.top() == 0 {
      prove without_zeros(terms) == without_zeros(rest)
    } else {
      prove without_zeros(terms) == without_zeros(rest) + [last]
      term_is_pushed(without_zeros(rest), last, at)
    }
  }
}

proof fn zeros_and_order_are_ignored(terms: [Term], kept: [Term]) {
  require is_permutation(kept, without_zeros(terms))
  claim every term in kept { terms.has(term) }
  claim every at: Point { total_of(kept, at) == total_of(terms, at) } by {
    zeros_are_ignored(terms, at)
    permutation_map(kept, without_zeros(terms), term => term_value(term.value, term.key, at))
    meaning.fold_ignores_order(:add, term_values(kept, at), term_values(without_zeros(terms), at))
  }
}

spec fn without_zeros(terms: [Term]) -> [Term] { terms.filter(term => term.value.top() != 0) }
