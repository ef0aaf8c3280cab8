import ./budget { Budget }
import ./formulas { simplified }
import ./quotients

fn read_from(text: Str, edit effort: Effort) -> Polynomial {
  quotients.multiplied(quotients.factors_of(simplified(text), "x", edit effort), edit effort)
}

test "a division's parts multiply back" {
  var effort = Budget.new(2_000).lend()
  top = read_from(each("x^5 - a*x + 1/b", "a*x", "7"), edit effort)
  bottom = read_from(each("b*x^2 + x/a", "2*x - a", "a"), edit effort).monic(edit effort)
  division = top.divided(bottom, edit effort)
  expect division.remainder.degree() < bottom.degree()
  total = division.quotient.times(bottom, edit effort).plus(division.remainder, edit effort)
  expect total.minus(top, edit effort).is_zero()
}
