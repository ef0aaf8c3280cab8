const x = Expression.symbol("x")

expect "{x.plus(whole(1)).pow(whole(2)).times(x.sin()).minus(x.ln())}" == "(x + 1)^2*sin(x) - ln(x)"
expect "{whole(-3).over(x).over(x.cos().plus(x))}" == "-3/(x*(cos(x) + x))"
expect "{x.minus(x.minus(whole(2)))}" == "x - (x - 2)"
expect "{whole(-2).pow(x.pow(x))} {x.pow(whole(-2))}" == "(-2)^(x^x) 1/x^2"
expect "{Expression.integral(:call(:ln_abs, x), "x")}" == "integral(ln|x|, x)"
expect "{Expression.sum([])} {Expression.product([])}" == "0 1"
expect x.plus(x).plus(x) == :sum([x, x, x])

expect whole(2).pow(x.exp()).mentions("x") and not x.mentions("y")
expect Expression.integral(whole(1), "y").mentions("y")

test "a formula only has a value where every part has a real one" {
  at = Map<Text, F64>.of_pairs([("x", -2.0)])
  expect x.pow(whole(3)).plus(whole(0).pow(whole(0))).value_at(at) == -7.0
  expect Expression.call(:ln_abs, x).value_at(at) == F64(2).ln()
  expect x.atan().value_at(at) == F64(-2).atan()
  expect x.ln().times(whole(0)).value_at(at) is none
  expect x.pow(whole(1).over(whole(3))).value_at(at) is none
  expect x.over(whole(0)).value_at(at) is none
  expect Expression.symbol("y").value_at(at) is none
  expect Expression.integral(x, "x").value_at(at) is none
}
