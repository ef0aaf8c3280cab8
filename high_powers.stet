// Finds the powers of sums in a polynomial that are better not multiplied out.

import ./algebra { base_of, exponent_of, factors_of, product }
import ./budget { Budget }
import ./derivative
import ./exact/meaning
import ./expansion { count_sums, degree }
import ./expression { Expression, whole }
import ./factoring
import ./linear
import ./order
import ./products
import ./substitution { Substitution }

// Up to this power, x*(x + 1)^n is multiplied out. Above it, the answer is in powers of x + 1.
const max_plain_exponent = 20

// Looks for a way to keep a power of a sum whole, and picks the one that leaves the least to
// multiply out.
pub fn best_substitution(polynomial: Expression, variable: Str, u: Str) -> Substitution? {
  var changes = List<Substitution>()
  for power in to_keep_whole(polynomial, variable) {
    for change in take substitutions_for(power, polynomial, variable, u) {
      // With u = x + 1, x^900*(x + 1)^30 would have (u - 1)^900 to multiply out instead.
      sums_left = count_sums(change.integrand, u)
      is_worth_it =
        sums_left == 0.0 or (is_high(power) and sums_left < count_sums(polynomial, variable))
      is_usable = change.conditions.is_empty() and expansion.is_polynomial(change.integrand, u)
      if is_worth_it and is_usable { changes.push(change) }
    }
  }

  changes.min_by(change => count_sums(change.integrand, u))
}

fn substitutions_for(
  power: Expression,
  polynomial: Expression,
  variable: Str,
  u: Str,
) -> List<Substitution> {
  base = base_of(power)
  var attempts: List<Substitution?> = [substitution.attempt(polynomial, variable, base, u)]
  if is_high(power) {
    if linear.candidates(base, variable).has(base) {
      attempts.push(linear.attempt(polynomial, variable, linear.without_slope(base, variable), u))
    }

    // A derivative that's much longer once it's multiplied out can't be what was written.
    var budget = Budget.new(derivative.estimated_size(polynomial))
    for inner in products.spread_over(factors_of(polynomial), variable) {
      attempts.push(products.attempt(polynomial, variable, inner, u, edit budget))
    }
  }

  attempts.filter_map(attempt => attempt)
}

fn is_high(power: Expression) -> Bool {
  order.of_trees(exponent_of(power), whole(max_plain_exponent)) > 0
}

// Returns the highest power of a sum among the factors, and the highest one inside them if it's
// high.
fn to_keep_whole(polynomial: Expression, variable: Str) -> List<Expression> {
  factors = factors_of(polynomial)
  outer = highest(factors.filter(factor => factor is :power(:sum(_), _)))
  inner = highest(factors.flat_map(factor => high_powers_in(base_of(factor), variable)))
  [outer, inner].filter_map(power => power)
}

fn highest(take powers: List<Expression>) -> Expression? {
  powers.sort_with((a, b) => order.of_trees(exponent_of(a), exponent_of(b)) > 0)
  powers.first()
}

// allow(may-not-terminate): it walks the tree.
fn high_powers_in(formula: Expression, variable: Str) -> List<Expression> {
  var found = formula.parts().flat_map(part => high_powers_in(part, variable))
  if formula is :power(:sum(_), _) and is_high(formula) and formula.mentions(variable) {
    found.push(formula)
  }

  found
}

// Writes x*((x + 1)^99 + 1) as x*(x + 1)^99 + x, in which the high power is a factor.
pub fn brought_out(polynomial: Expression, variable: Str) -> Expression? {
  claim if result is some(terms) { meaning.keeps_value(polynomial, terms) }

  factors = factors_of(polynomial)
  spec all = factors
  largest = copy try factors.min_by(factor => -count_sums(factor, variable))
  :sum(terms) = largest else return none
  power = try highest(high_powers_in(largest, variable))

  // If every term has the power, a substitution may need them together, as its derivative.
  if factoring.split(largest).has(power) { return none }

  (chosen, others) = algebra.partition(factors, factor => factor == largest)
  proof meaning.product_splits(all, chosen, others)
  rest = product(others)

  // Each term gets a copy of the rest, so a product of many such sums would double at each one.
  if degree(rest, variable) * F64(terms.size) >= count_sums(power, variable) { return none }
  algebra.distribute(rest, product(chosen))
}
