// What takes steps, and how the terms and the tries share them.

import ../antiderivative { integrate, parse, symbol, whole }
import ../formulas { simplified }
import ./answers { first_rule, steps_used }

test "exactly the steps that an answer used are enough, and one fewer isn't" {
  formula = parse("x^5*exp(x)")
  expect integrate(formula, "x").steps_used == 5
  expect integrate(formula, "x", max_steps: 5).is_complete()
  expect integrate(formula, "x", max_steps: 4).derivation.rule == :unsolved(:out_of_steps)
}

// Each count starts with the step for taking on the integrand, and the substitutions that are
// tried.
expect steps_used("3*sin(x) + (x^2 + 1)^9") == 0
expect steps_used("x^x") == 1
expect steps_used("x*cos(x^2)") == 1 + 2
expect steps_used("x*exp(x) + x*ln(x)") == 1 + (1 + 1)

// The rest are for the identity.
expect steps_used("cos(x)^4") == 1 + 2 + (1 + 1 + 2 + 2)

// The rest are for squaring the sum, and for dividing its terms by x.
expect steps_used("(x + 1)^2/x") == 1 + 1 + 7 + 3

// The rest are for the product, and for multiplying out its derivative.
expect steps_used("(2*x + 1)/(x*(x + 1))") == 1 + 1 + 1
expect steps_used("exp((x + 1)*(x^2 + 1))*(3*x^2 + 2*x + 1)") == 1 + 4 + 1 + 2

// No factor of these could be the derivative of the others, so looking for a product adds no steps.
expect steps_used("x^(3/2)*(x + 1)^3*(x + 2)^2") == 36
expect steps_used("x^2*(x + a)/(b*x - 2)") == 25
expect steps_used("(x + 1)*(x - 1)^2*sin(x)") == 22

// The last is for the look for a gap.
expect steps_used("x/sqrt(x^2)") == 1 + 1 + 1

test "a polynomial that a rule has made is charged for" {
  answer = integrate(parse("ln(x)*(x^2 + 1)^300"), "x", max_steps: 200)
  expect answer.derivation.rule == :unsolved(:out_of_steps)
}

test "a chain of rules ends before the stack does, whatever the budget" {
  answer = integrate(parse("x^1000000*exp(x)"), "x", max_steps: 1_000_000_000)
  expect answer.derivation.rule == :unsolved(:too_deep)
}

test "a term only gets another try if what it left could lead to a quotient" {
  expect steps_used("x^x*(x^2 + 1)^2") == 16
  expect steps_used("(sin(x)^2 + x^x)*sin(x)^2") == 46
}

test "a dead end in one term isn't held against the next" {
  expect steps_used("exp(x^2) + a*exp(x^2)") == 2 * steps_used("exp(x^2)")
}

// It leads to quotients, so it gets two tries.
test "a dead end is only explored once in each try" {
  answer = integrate(parse("x/sin(x)"), "x")
  expect answer.derivation.rule == :unsolved(:no_rule) and answer.steps_used < 2 * 300
}

test "a large and hopeless term doesn't take the steps that a small one needs" {
  answer = integrate(parse("x^2*ln(x)*ln(x + 3)^3 + x*exp(x)"), "x", max_steps: 50)
  expect "{answer}" == "x*exp(x) - exp(x) + integral(x^2*ln(x)*ln(x + 3)^3, x)"
}

test "a formula that needs most of the budget as it's written isn't rewritten first" {
  formula = parse(each("(x + 1)^4*(a - x)^2*ln(b*(x + 3))^3", "x^10*cos(sqrt(1 + b*(a - x)))"))
  expect integrate(formula, "x").is_complete()
}

test "a second try doesn't take the steps that another term's first one needs" {
  (line, other) = ("x*sqrt(b*(x + 3))", "(x + 1)^5*(x + 2)*exp(x)")
  formula = parse("{line} + {other}")
  answer = integrate(formula, "x", max_steps: steps_used(other) + 2)
  expect answer.unsolved() == [simplified("integral({line}, x)")]
  expect integrate(formula, "x", steps_used(other) + steps_used(line)).is_complete()
}

test "a deeply nested integrand is charged for its size" {
  var formula = symbol("x")
  for _ in 0..300 { formula = formula.plus(whole(2)).ln() }
  expect integrate(formula, "x").derivation.rule == :unsolved(:out_of_steps)
}

test "substitutions that only shuffle the integrand don't use up the budget" {
  answer = integrate(parse(each("exp(x)/(x + 1)", "exp(x)*sin(1/x)")), "x")
  expect answer.derivation.rule == :unsolved(:no_rule) and answer.steps_used < 20
  expect first_rule("1/(x*(x + 1)*(x + 2))") == "partial fractions"
  expect steps_used("1/(x*(x + 1)*(x + 2))") < 20
}
