import random { Rng }
import ./budget { Budget, OutOfSteps }
import ./formulas { exact_value }

fn drawn(edit rng: Rng, edit effort: Effort) -> Multinomial {
  var total = Multinomial.number(Fraction.whole(0))
  for _ in 0..1 + rng.below(4) {
    var term = Multinomial.number(Fraction.whole(rng.below(9) - 4))
    for _ in 0..rng.below(4) {
      term = term.times(Multinomial.atom(:symbol(["a", "b", "c"][rng.below(3)])), edit effort)
    }

    total = total.plus(term, edit effort)
  }

  total
}

test "sums and products have the right value, and dividing undoes multiplying" (seed: u64) {
  var rng = random.new(seed), effort = Budget.new(100).lend()
  (p, q) = (drawn(edit rng, edit effort), drawn(edit rng, edit effort))
  total = p.times(q, edit effort)
  point: List<(Str, Int)> = [("a", 101), ("b", -1009), ("c", 10007)]
  expect exact_value(total.expression(), point)
    == exact_value(p.expression().times(q.expression()), point)
  expect exact_value(p.plus(q, edit effort).expression(), point)
    == exact_value(p.expression().plus(q.expression()), point)
  expect total.over(q, edit effort) == if q.is_zero() { none } else { p }
  if q.to_number() is none {
    expect total.plus(Multinomial.number(Fraction.whole(1)), edit effort).over(q, edit effort)
      is none
  }
}

test "factors multiply back, and a square has only even powers" (seed: u64) {
  var rng = random.new(seed), effort = Budget.new(100).lend()
  p = drawn(edit rng, edit effort)
  if p.is_zero() { return }

  square = p.times(p, edit effort)
  expect square.factored(edit effort).factors.all((_, times) => times % 2 == 0)
  for original in [p, square] {
    found = original.factored(edit effort)
    var total = Multinomial.number(found.number)
    for factor, times in found.factors {
      for _ in 0..times { total = total.times(factor, edit effort) }
    }

    expect total == original
  }
}

test "work is paid for in steps, and stops when they run out" {
  var budget = Budget.new(3), effort = budget.lend()
  var total = Multinomial.atom(:symbol("a")).plus(Multinomial.atom(:symbol("b")), edit effort)
  for _ in 0..6 { total = total.times(total, edit effort) }
  expect total.times(total, edit effort) fails OutOfSteps {}

  budget.settle(effort)
  expect budget.used == 2 and budget.refusals == 1
}
