// Builds simplified trees from simplified parts. In one, sums and products are flat and sorted,
// like terms and like bases are merged, and a product's number comes first.
//
// Every rewrite keeps the value wherever there was one. It may give a value to more points, as
// x/x = 1 does, but never to fewer, so (x^2)^(1/2) and ln(x*y) stay as they are.
//
// The claims say so for polynomials and their quotients. The functions that call each other here
// use loops in place of `map`, since with a closure the prover reports that it left work undone.

part proofs/algebra

import ./exact/dual { Dual }
import ./exact/meaning {
  Point, can_raise, raised, equals, has_value, have_values, of_number, product_of, sum_of, value,
}
import ./expression { Expression, Function, whole }
import ./fraction { Fraction }
import ./order
import ./signs

pub const zero = whole(0)
pub const one = whole(1)
pub const minus_one = whole(-1)

// A power of a number is left as a power, which is just as exact, if it would be longer than this.
const max_folded_bits = 65_536

// An exponent with more nodes than this isn't copied to each factor of its base, or a tower such as
// (2*x)^(2*x)^(2*x) would double in size with each level.
const max_copied_nodes = 50

pub fn simplify(formula: Expression) -> Expression {
  claim meaning.keeps_value(formula, result)

  match formula {
    :number(_) | :symbol(_) => formula
    :sum(terms) => sum(simplify_each(terms))
    :product(factors) => product(simplify_each(factors))
    :power(base, exponent) => power(simplify(base), simplify(exponent))
    :call(function, argument) => call(function, simplify(argument))
    :integral(integrand, variable) => :integral(simplify(integrand), variable)
  }
}

fn simplify_each(parts: [Expression]) -> List<Expression> {
  claim every at: Point {
    if have_values(parts, at) {
      have_values(result, at) and meaning.values(result, at) == meaning.values(parts, at)
    }
  }

  var simple = List<Expression>()
  for part in parts { simple.push(simplify(part)) }
  simple
}

// Changes each of the formula's direct parts, and simplifies the result. A mark stays as it is.
pub fn rebuilt(formula: Expression, change: fn(Expression) -> Expression) -> Expression {
  match formula {
    :number(_) | :symbol(_) | :integral(_, _) => formula
    :sum(terms) => sum(terms.map(term => change(term)))
    :product(factors) => product(factors.map(factor => change(factor)))
    :power(base, exponent) => power(change(base), change(exponent))
    :call(function, argument) => call(function, change(argument))
  }
}

pub fn terms_of(take formula: Expression) -> List<Expression> {
  claim every at: Point {
    have_values(result, at) == has_value(formula, at) and sum_of(result, at) == value(formula, at)
  }

  match take formula {
    :sum(terms) => terms
    only => [only]
  }
}

pub fn factors_of(take formula: Expression) -> List<Expression> {
  claim every at: Point {
    have_values(result, at) == has_value(formula, at)
      and product_of(result, at) == value(formula, at)
  }

  match take formula {
    :product(factors) => factors
    only => [only]
  }
}

// Returns the product of the factors that pass the test, and the product of the others.
pub fn partition_factors(
  formula: Expression,
  passes: fn(Expression) -> Bool,
) -> (Expression, Expression) {
  (passed, others) = partition(factors_of(formula), passes)
  (product(passed), product(others))
}

pub fn partition(
  take factors: List<Expression>,
  passes: fn(Expression) -> Bool,
) -> (List<Expression>, List<Expression>) {
  claim is_permutation(result.0 + result.1, factors)
  claim every factor in result.0 { passes(factor) }

  var passed = List<Expression>(), others = List<Expression>()
  for done, factor in take factors {
    invariant is_permutation(passed + others, (old factors)[..done])

    if passes(factor) { passed.push(factor) } else { others.push(factor) }
  }

  (passed, others)
}

// A factor that isn't a power is its own base, with the exponent 1.
pub fn base_of(factor: Expression) -> read Expression {
  if factor is :power(base, _) { base } else { factor }
}

pub fn exponent_of(factor: Expression) -> read Expression {
  if factor is :power(_, exponent) { exponent } else { one }
}

pub fn is_denominator(factor: Expression) -> Bool {
  factor is :power(_, :number(exponent)) and exponent.is_negative()
}

// Splits a term into its number and its other factors.
pub fn split_number(take term: Expression) -> (Fraction, List<Expression>) {
  claim every at: Point {
    if has_value(term, at) {
      have_values(result.1, at) and term_value(result.0, result.1, at) == value(term, at)
    }
  }

  var factors = factors_of(term)
  proof first_part_splits(factors)
  if factors[0] is :number(_) and factors.remove(0) is :number(number) { return (number, factors) }
  (Fraction.whole(1), factors)
}

pub spec fn term_value(number: Fraction, factors: [Expression], at: Point) -> Dual {
  of_number(number).times(product_of(factors, at))
}

// A sum that merges like terms as they're added, so it's never larger than its result.
pub type RunningSum { numbers: Map<List<Expression>, Fraction> }

pub spec fn RunningSum.has_value(self, at: Point) -> Bool {
  every entry in @numbers.entry_list() { have_values(entry.key, at) }
}

pub spec fn RunningSum.value(self, at: Point) -> Dual { total_of(@numbers.entry_list(), at) }

type Term = MapEntry<List<Expression>, Fraction>

spec fn term_values(terms: [Term], at: Point) -> [Dual] {
  terms.map(term => term_value(term.value, term.key, at))
}

spec fn total_of(terms: [Term], at: Point) -> Dual { meaning.fold(:add, term_values(terms, at)) }

pub fn RunningSum.new() -> RunningSum {
  claim every at: Point { result.has_value(at) and result.value(at) == dual.whole(0) }

  RunningSum { numbers: Map() }
}

pub fn RunningSum.add(edit self, take formula: Expression) {
  claim every at: Point {
    if (old self).has_value(at) and has_value(formula, at) {
      @has_value(at) and @value(at) == (old self).value(at).plus(value(formula, at))
    }
  }

  terms = terms_of(formula)
  spec all = terms
  for done, term in take terms {
    invariant every at: Point {
      if (old self).has_value(at) and have_values(all, at) {
        @has_value(at) and @value(at) == (old self).value(at).plus(sum_of(all[..done], at))
      }
    }

    proof meaning.takes_next(all, done)
    (number, factors) = split_number(term)
    @add_term(number, factors)
  }
}

fn RunningSum.add_term(edit self, take number: Fraction, take factors: List<Expression>) {
  claim every at: Point {
    if (old self).has_value(at) and have_values(factors, at) {
      @has_value(at) and @value(at) == (old self).value(at).plus(term_value(number, factors, at))
    }
  }

  if edit @numbers.get(factors) is some(total) {
    total = total.plus(number)
  } else {
    @numbers[factors] = number
  }

  proof term_is_added((old @numbers).entry_list(), @numbers.entry_list(), old number, old factors)
}

pub fn RunningSum.total(take self) -> Expression {
  claim every at: Point {
    if @has_value(at) { equals(result, at, @value(at)) }
  }

  spec all = @numbers.entry_list()
  var entries = nonzero_terms(take @numbers)
  entries.sort_with((a, b) => order.of_factor_lists(a.key, b.key) < 0)
  proof zeros_and_order_are_ignored(all, entries)
  spec sorted = entries
  var terms = List<Expression>()
  for index, entry in take entries {
    invariant terms.size == index
    invariant every at: Point {
      if every term in sorted { have_values(term.key, at) } {
        have_values(terms, at) and meaning.values(terms, at) == term_values(sorted[..index], at)
      }
    }

    terms.push(joined(take entry.value, take entry.key))
  }

  match terms.size {
    0 => zero
    1 => terms.remove(0)
    else => :sum(terms)
  }
}

fn nonzero_terms(take numbers: Map<List<Expression>, Fraction>) -> List<Term> {
  claim result == without_zeros(numbers.entry_list())

  var entries = List<Term>()
  for factors, number in take numbers {
    if not number.is_zero() { entries.push(Term { key: factors, value: number }) }
  }

  entries
}

pub fn sum(take terms: List<Expression>) -> Expression {
  claim every at: Point {
    if have_values(terms, at) { equals(result, at, sum_of(terms, at)) }
  }

  var running = RunningSum.new()
  for done, term in take terms {
    invariant every at: Point {
      if have_values(old terms, at) {
        running.has_value(at) and running.value(at) == sum_of((old terms)[..done], at)
      }
    }

    proof meaning.takes_next(old terms, done)
    running.add(term)
  }

  running.total()
}

// Multiplies each of the formula's terms by the factor.
pub fn distribute(factor: Expression, formula: Expression) -> Expression {
  claim every at: Point {
    if has_value(factor, at) and has_value(formula, at) {
      equals(result, at, value(factor, at).times(value(formula, at)))
    }
  }

  terms = terms_of(formula)
  var scaled = List<Expression>()
  for term in terms { scaled.push(product([factor, term])) }

  proof terms_are_scaled(factor, terms, scaled)
  sum(scaled)
}

pub fn negative(formula: Expression) -> Expression {
  claim every at: Point {
    if has_value(formula, at) { equals(result, at, dual.whole(-1).times(value(formula, at))) }
  }

  distribute(minus_one, formula)
}

pub fn quotient(take dividend: Expression, take divisor: Expression) -> Expression {
  product([dividend, power(divisor, minus_one)])
}

// allow(may-not-terminate): each merge makes the tree smaller, and other calls get smaller parts.
pub fn product(take parts: List<Expression>) -> Expression {
  claim every at: Point {
    if have_values(parts, at) { equals(result, at, product_of(parts, at)) }
  }

  var (number, factors) = gathered(parts)
  if number.is_zero() { return zero }

  spec unsorted = factors
  factors.sort_with((a, b) => order.of_factors(a, b) < 0)
  proof meaning.lists_reorder(factors, unsorted)
  if any at in 1..factors.size { can_merge(factors[at - 1], factors[at]) } {
    // What a merge gives may be a number or a product, or have a new base.
    fewer = merged(factors)
    proof number_goes_last(number, fewer)
    return product(fewer + [:number(number)])
  }

  if factors is [:sum(_)] and number.to_int() != 1 {
    return distribute(:number(number), factors[0])
  }

  joined(number, factors)
}

// Returns the product of the numbers among the parts' factors, and the other factors.
fn gathered(take parts: List<Expression>) -> (Fraction, List<Expression>) {
  claim every at: Point {
    if have_values(parts, at) {
      have_values(result.1, at) and term_value(result.0, result.1, at) == product_of(parts, at)
    }
  }

  spec all = parts
  var number = Fraction.whole(1), factors = List<Expression>()
  for done, part in take parts {
    invariant every at: Point {
      if have_values(all, at) {
        have_values(factors, at) and term_value(number, factors, at) == product_of(all[..done], at)
      }
    }

    proof meaning.takes_next(all, done)
    inner = factors_of(part)
    spec all_inner = inner
    for seen, factor in take inner {
      invariant every at: Point {
        if have_values(all, at) {
          have_values(factors, at)
            and term_value(number, factors, at)
              == product_of(all[..done], at).times(product_of(all_inner[..seen], at))
        }
      }

      proof meaning.takes_next(all_inner, seen)
      proof factor_is_gathered(number, factors, factor)
      if factor is :number(next) { number = number.times(next) } else { factors.push(factor) }
    }
  }

  (number, factors)
}

fn can_merge(a: Expression, b: Expression) -> Bool {
  (a is :call(:exp, _) and b is :call(:exp, _)) or base_of(a) == base_of(b)
}

// Merges neighbors in a sorted list of factors.
fn merged(factors: [Expression]) -> List<Expression> {
  claim every at: Point {
    if have_values(factors, at) {
      have_values(result, at) and product_of(result, at) == product_of(factors, at)
    }
  }

  var kept = List<Expression>()
  for done, factor in factors {
    // The factors that are kept have the product of those that are done.
    invariant every at: Point {
      if have_values(factors, at) {
        have_values(kept, at) and product_of(kept, at) == product_of(factors[..done], at)
      }
    }

    proof meaning.takes_next(factors, done)
    spec before = kept
    if kept.last() is some(last) and can_merge(last, factor) {
      kept[kept.size - 1] = merged_pair(last, factor)
      proof last_is_replaced(before, kept)
    } else {
      kept.push(factor)
      proof meaning.lists_join(before, [factor])
    }
  }

  kept
}

fn merged_pair(first: Expression, second: Expression) -> Expression {
  claim every at: Point {
    if base_in(first) == base_in(second) and has_value(first, at) and has_value(second, at) {
      equals(result, at, value(first, at).times(value(second, at)))
    }
  } by {
    like_bases_merge(first, second, at)
  }

  if (first, second) is (:call(:exp, a), :call(:exp, b)) { return call(:exp, sum([a, b])) }
  power(base_of(second), sum([exponent_of(first), exponent_of(second)]))
}

fn joined(take number: Fraction, take factors: List<Expression>) -> Expression {
  claim every at: Point {
    if have_values(factors, at) { equals(result, at, term_value(number, factors, at)) }
  }

  proof meaning.lists_join([:number(number)], factors)
  if number.to_int() != 1 or factors.is_empty() { factors.insert(0, :number(number)) }
  if factors.size == 1 { factors.remove(0) } else { :product(factors) }
}

pub fn power(take base: Expression, take exponent: Expression) -> Expression {
  claim every at: Point {
    if can_raise(base, exponent, at) { equals(result, at, raised(base, exponent, at)) }
  }

  proof plain_powers(base, exponent)
  if exponent == zero or base == one { return one }
  if exponent == one { return base }

  is_whole = signs.is_whole(exponent)
  match base {
    :number(number) if exponent is :number(times) and folded(number, times) is some(value) => {
      :number(value)
    }
    :call(:exp, argument) => call(:exp, product([argument, exponent]))
    :power(root, inner) if is_whole or powers_multiply(root, inner) => {
      proof power_of_power(root, inner, exponent)
      power(root, product([inner, exponent]))
    }
    :product(_) if not may_copy(exponent, base) => :power(base, exponent)
    :product(factors) if is_whole => power_of_product(factors, exponent)
    :product(factors) if factors[0] is :number(number) and number.is_positive() => {
      proof first_part_splits(factors)
      power_of_product([factors[0], product(copy factors[1..])], exponent)
    }
    else => :power(base, exponent)
  }
}

// A polynomial such as (a*x)^n needs the copies for any whole n. What has a symbol in it is never
// whole, so this can't happen again at the next level of a tower.
fn may_copy(exponent: Expression, base: Expression) -> Bool {
  exponent.size() <= max_copied_nodes
    or (signs.is_whole(exponent) and base.has_part(part => part is :symbol(_)))
}

fn power_of_product(factors: [Expression], exponent: Expression) -> Expression {
  claim every at: Point {
    if have_values(factors, at)
        and has_value(exponent, at)
        and meaning.has_power(product_of(factors, at), value(exponent, at)) {
      equals(result, at, product_of(factors, at).raised(value(exponent, at).value.top))
    }
  }

  var powers = List<Expression>()
  for factor in factors { powers.push(power(copy factor, copy exponent)) }

  proof factors_are_raised(factors, exponent, powers)
  product(powers)
}

// Whether (root^inner)^e is root^(inner*e) for every e. An even power would hide the root's sign.
fn powers_multiply(root: Expression, inner: Expression) -> Bool {
  (inner is :number(number) and not number.is_even()) or signs.is_positive(root)
}

fn folded(base: Fraction, exponent: Fraction) -> Fraction? {
  claim if result is some(number) and meaning.has_power(of_number(base), of_number(exponent)) {
    of_number(number) == of_number(base).raised(of_number(exponent).value.top)
  }

  proof dual.plain_powers(of_number(base), of_number(exponent).value.top)
  if base.is_zero() {
    return if exponent.is_positive() { base } else { none }
  }

  if exponent.has_remainder() {
    proof meaning.whole_has_no_remainder(exponent)
    root = try base.root(try exponent.denominator.to_int())
    return power_if_short(root, try exponent.numerator.to_int())
  }

  if base.to_int() == -1 and exponent.is_whole() {
    proof dual.powers_of_minus_one(exponent.top())
    return Fraction.whole(if exponent.is_even() { 1 } else { -1 })
  }

  power_if_short(base, try exponent.to_int())
}

fn power_if_short(base: Fraction, times: Int) -> Fraction? {
  claim if result is some(number) { of_number(number) == of_number(base).raised(times) }

  bits = base.bit_length()
  if times is not -1 | 1 and i128(bits) * i128(times).abs() > max_folded_bits { return none }
  proof dual.negative_power(of_number(base), times)
  if times < 0 { (try base.reciprocal()).pow(-times) } else { base.pow(times) }
}

pub fn call(function: Function, take argument: Expression) -> Expression {
  match function {
    :exp => exponential(argument)
    :ln | :ln_abs if argument == one => zero
    :ln_abs if argument == minus_one => zero
    :ln | :ln_abs if argument is :call(:exp, inner) => inner
    :ln_abs if signs.is_never_negative(argument) => :call(:ln, argument)
    :sin | :atan if argument == zero => zero
    :cos if argument == zero => one
    :sin | :atan if starts_negative(argument) => negative(call(function, negative(argument)))
    :cos if starts_negative(argument) => call(:cos, negative(argument))
    else => :call(function, argument)
  }
}

// exp(2*ln(x) + y) is x^2*exp(y).
fn exponential(take argument: Expression) -> Expression {
  var powers = List<Expression>(), others = List<Expression>()
  for term in take terms_of(argument) {
    match term {
      :call(:ln, base) => powers.push(base)
      :product([:number(number), :call(:ln, base)]) => powers.push(power(base, :number(number)))
      else => others.push(term)
    }
  }

  rest = sum(others)
  if rest != zero { powers.push(:call(:exp, rest)) }
  product(powers)
}

// Whether it is written with a minus sign in front.
pub fn starts_negative(formula: Expression) -> Bool {
  match formula {
    :number(number) => number.is_negative()
    :sum(parts) | :product(parts) => parts[0] is not :sum(_) and starts_negative(parts[0])
    else => false
  }
}
