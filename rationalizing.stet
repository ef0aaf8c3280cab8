// The substitutions that lead to a quotient of polynomials. They often make an integrand longer, so
// they're only worth trying when quotients are being split.

import ./algebra { base_of, call, exponent_of, negative, one, power, product, quotient, sum }
import ./condition
import ./derivative { linear_slope }
import ./expansion
import ./expression { Expression, whole }
import ./factoring
import ./fraction { Fraction }
import ./linear
import ./quotients
import ./substitution { Substitution }

pub type Candidate =
  // It stands beside its derivative.
  | inner(Expression)
  // It holds a line, and the power of it that every root is a power of.
  | root(Expression, Fraction)
  // It holds a base, and the rate that every exponent's slope is a whole multiple of.
  | exponential(Expression, Expression)

const e = Expression.call(:exp, one)

// This only looks at the integrand's shape.
pub fn candidates(integrand: Expression, variable: Str) -> List<Candidate> {
  var parts = Parts {}
  parts.add(integrand, variable)
  leaves = parts.leaves.keys()
  match leaves {
    [] => []
    [:symbol(_)] if expansion.is_polynomial(integrand, variable) => []
    [:symbol(_)] => algebraic_candidates(integrand, variable, parts.roots)
    [:call(:sin | :cos, angle), ..] => {
      waves: List<Expression> = [:call(:sin, angle), :call(:cos, angle)]
      if leaves.all(leaf => waves.has(leaf)) {
        waves.map(wave => Candidate.inner(wave))
      } else {
        []
      }
    }
    else => [common_exponential(leaves, variable)].filter_map(found => found)
  }
}

// A formula is built from its leaves by arithmetic and roots. Each root has a base and an exponent.
data Parts { leaves: Set<Expression> = Set(), roots: List<(Expression, Fraction)> = [] }

// allow(may-not-terminate): it walks the tree.
fn Parts.add(edit self, formula: Expression, variable: Str) {
  if not formula.mentions(variable) { return }

  match formula {
    :sum(parts) | :product(parts) => {
      for part in parts { @add(part, variable) }
    }
    :power(base, :number(exponent)) => {
      if not exponent.is_whole() { @roots.push((copy base, copy exponent)) }
      @add(base, variable)
    }
    else => @leaves.add(formula)
  }
}

fn algebraic_candidates(
  integrand: Expression,
  variable: Str,
  roots: [(Expression, Fraction)],
) -> List<Candidate> {
  if roots.first() is some((line, _))
      and derivative.is_linear(line, variable)
      and roots.all(root => root.0 == line) {
    return [:root(line, Fraction.content(roots.map(root => root.1) + [Fraction.whole(1)]))]
  }

  var inners = [common_power(integrand, variable)].filter_map(found => found)
  if roots.is_empty() {
    inners += substitution.candidates(integrand, variable)
      .filter(inner => { not derivative.is_linear(inner, variable) })
  }

  inners.map(inner => Candidate.inner(inner))
}

// Returns x^n if the integrand is x^(n - 1) times a function of that, as x/(x^4 + 1) is for n = 2.
fn common_power(integrand: Expression, variable: Str) -> Expression? {
  raised = product(factoring.split_each(integrand) + [:symbol(variable)])
  degree = Fraction.content(exponents_in(raised, variable))
  if not degree.is_whole() or degree.compare(Fraction.whole(1)) <= 0 { return none }
  power(:symbol(variable), :number(degree))
}

// allow(may-not-terminate): it walks the tree.
fn exponents_in(formula: Expression, variable: Str) -> List<Fraction> {
  if base_of(formula) is :symbol(name) and name == variable and exponent_of(formula) is :number(n) {
    return [n]
  }

  formula.parts().flat_map(part => exponents_in(part, variable))
}

fn common_exponential(leaves: [Expression], variable: Str) -> Candidate? {
  (base, first) = try as_exponential(leaves[0], variable)
  unit = try linear_slope(first, variable)
  var multiples = List<Fraction>()
  for leaf in leaves {
    (other, line) = try as_exponential(leaf, variable)
    :number(multiple) = factoring.quotient(try linear_slope(line, variable), unit) else return none
    if other != base { return none }

    multiples.push(multiple)
  }

  rate = product([:number(Fraction.content(multiples)), unit])
  :exponential(base, if algebra.starts_negative(rate) { negative(rate) } else { rate })
}

// Returns the base and the exponent.
fn as_exponential(formula: Expression, variable: Str) -> (Expression, Expression)? {
  match formula {
    :call(:exp, exponent) => (e, exponent)
    :power(base, exponent) if not base.mentions(variable) => (base, exponent)
    else => none
  }
}

pub fn attempt(
  integrand: Expression,
  variable: Str,
  candidate: Candidate,
  new_variable: Str,
) -> Substitution? {
  change = try match candidate {
    :inner(inner) => substitution.attempt(integrand, variable, inner, new_variable)
    :root(line, unit) => by_root(integrand, variable, line, :number(unit), new_variable)
    :exponential(base, rate) => by_exponential(integrand, variable, base, rate, new_variable)
  }

  // A quotient has to get a lower degree, or u = 1/x could undo itself forever.
  before = quotients.degrees(integrand, variable) else return change
  after = quotients.degrees(change.integrand, new_variable) else return change
  if after.bottom < before.bottom { change } else { none }
}

// If u = (a*x + b)^(1/n), then x = (u^n - b)/a. Wherever the root has a value, u^n is the line.
fn by_root(
  integrand: Expression,
  variable: Str,
  line: Expression,
  unit: Expression,
  new_variable: Str,
) -> Substitution? {
  slope = derivative.of(line, variable)
  conditions = try condition.to_divide_by(slope)
  u = Expression.symbol(new_variable)
  raised = power(u, quotient(one, unit))
  x = quotient(sum([raised, negative(linear.at_zero(line, variable))]), slope)
  renamed = replaced(integrand, part => {
    if base_of(part) == line {
      return power(copy u, quotient(copy exponent_of(part), copy unit))
    }

    if part == :symbol(variable) { copy x } else { none }
  })

  Substitution {
    variable: new_variable,
    inner: power(line, unit),
    integrand: product([renamed, quotient(derivative.of(raised, new_variable), slope)]),
    conditions,
  }
}

// If u = base^(rate*x), then base^(n*rate*x + c) = base^c*u^n.
fn by_exponential(
  integrand: Expression,
  variable: Str,
  base: Expression,
  rate: Expression,
  new_variable: Str,
) -> Substitution? {
  growth = product([rate, call(:ln, base)])
  conditions = (try condition.to_be_positive(base)) + (try condition.to_divide_by(growth))
  u = Expression.symbol(new_variable)
  renamed = replaced(integrand, part => {
    if not part.mentions(variable) { return copy part }

    (_, line) = try as_exponential(part, variable)
    times = factoring.quotient(derivative.of(line, variable), rate)
    product([power(copy base, linear.at_zero(line, variable)), power(copy u, times)])
  })

  Substitution {
    variable: new_variable,
    inner: power(base, product([rate, :symbol(variable)])),
    integrand: quotient(renamed, product([growth, u])),
    conditions: Set.of(conditions).keys(),
  }
}

// Replaces the outermost parts for which there's a replacement.
// allow(may-not-terminate): it walks the tree.
fn replaced(formula: Expression, replacement: fn(Expression) -> Expression?) -> Expression {
  replacement(formula) else algebra.rebuilt(formula, part => replaced(part, replacement))
}
