// The rules that a derivation names.

import random
import ../antiderivative { Derivation }
import ../rules
import ../samples
import ./answers { derivation_of }

const rule_examples: List<Text> = [
  "a", "x + 1", "2*x", "(x + 1)^2*x^a", "sin(x)^2/cos(x)^2", "sin(x)^2", "x*cos(x^2)", "x*exp(x)",
  "exp(x)*sin(x)", "x^x", "x", "1/x", "exp(x)", "ln(x)", "sin(x)", "cos(x)", "1/cos(x)", "1/sin(x)",
  "1/cos(x)^2", "1/sin(x)^2", "x/(x + 1)", "1/(x^2 - 1)", "1/(x^2 + 1)", "(x + 1)/(x^2 + 1)",
  "ln(x^3)",
]

test "each rule is printed under its own name" {
  expect rule_examples.map(text => "{derivation_of(text).rule}").join("\n") == """
    constant
    sum
    constant factor 2
    multiply out
    sin^2 + cos^2 = 1
    product of sines and cosines to a sum
    substitute u = x^2
    by parts, differentiating x and integrating exp(x)
    solve for the integral, dividing by 2
    unsolved, no rule that was tried worked
    power rule
    table, 1/u
    table, exponential
    table, ln(u)
    table, sin(u)
    table, cos(u)
    table, 1/cos(u)
    table, 1/sin(u)
    table, 1/cos(u)^2
    table, 1/sin(u)^2
    drop the added constant
    partial fractions
    table, 1/(u^2 + c^2)
    take out the derivative of ln(x^2 + 1)/2
    tidy the logarithms
    """
}

test "the check of the rules refuses a true step with another rule, or other steps below it" {
  var rng = random.new(1)
  points = samples.points(edit rng)
  steps = rule_examples.map(text => derivation_of(text))
  for step in steps {
    expect rules.check(step, points) succeeds
    for other in steps {
      if other.rule != step.rule {
        expect rules.check(Derivation { ..step, rule: other.rule }, points) fails _
      }

      if other.steps != step.steps {
        expect rules.check(Derivation { ..step, steps: other.steps }, points) fails _
      }
    }
  }
}
