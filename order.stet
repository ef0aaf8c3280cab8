// The order of a simplified tree's parts, which puts higher powers first and constants last. Each
// function returns a number below, at or above 0, as `a` comes before, equals or comes after `b`.

import ./algebra { base_of, exponent_of }
import ./expression { Expression }

// allow(may-not-terminate): it walks the trees.
pub fn of_factors(a: Expression, b: Expression) -> Int {
  by_base = of_trees(base_of(a), base_of(b))
  if by_base != 0 { by_base } else { of_trees(exponent_of(b), exponent_of(a)) }
}

pub fn of_factor_lists(a: [Expression], b: [Expression]) -> Int {
  for at in 0..min(a.size, b.size) {
    by_factor = of_factors(a[at], b[at])
    if by_factor != 0 { return by_factor }
  }

  b.size - a.size
}

pub fn of_trees(a: Expression, b: Expression) -> Int {
  match a {
    :number(first) if b is :number(second) => first.compare(second)
    :symbol(first) if b is :symbol(second) => of_names(first, second)
    :sum(first) if b is :sum(second) => of_factor_lists(first, second)
    :product(first) if b is :product(second) => of_factor_lists(first, second)
    :power(_, _) if b is :power(_, _) => of_factors(a, b)
    :call(f, first) if b is :call(g, second) => {
      if f != g { Int(f) - Int(g) } else { of_trees(first, second) }
    }
    :integral(first, x) if b is :integral(second, y) => {
      if x != y { of_names(x, y) } else { of_trees(first, second) }
    }
    else => rank(a) - rank(b)
  }
}

fn of_names(a: Str, b: Str) -> Int {
  if a < b { -1 } else if a == b { 0 } else { 1 }
}

fn rank(formula: Expression) -> Int {
  match formula {
    :number(_) => 0
    :symbol(_) => 1
    :product(_) => 2
    :power(_, _) => 3
    :sum(_) => 4
    :call(_, _) => 5
    :integral(_, _) => 6
  }
}
