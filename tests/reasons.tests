// The reason that's given for each mark.

import random { Rng }
import ../antiderivative { Derivation, Expression, default_max_steps, integrate, parse }
import ../formulas { simplified }
import ../samples
import ./answers { derivation_of }

test "a part that the budget can't pay for is marked, and says why" {
  answer = integrate(parse("(x^2 + 1)^99999/x + (x + 1)/x"), "x")
  expect "{answer}" == "x + ln|x| + integral((x^2 + 1)^99999/x, x)"
  expect answer.derivation.steps.any(step => step.rule == :unsolved(:out_of_steps))
  expect integrate(parse("x^x"), "x").derivation.rule == :unsolved(:no_rule)
}

fn unsolved_steps(step: Derivation) -> List<Derivation> {
  if step.rule is :unsolved(_) {
    [step]
  } else {
    step.steps.flat_map(below => unsolved_steps(below))
  }
}

fn reasons(text: Str, max_steps: Size = default_max_steps) -> Text {
  unsolved_steps(integrate(parse(text), "x", max_steps).derivation)
    .map(step => "{step.rule}".replace("unsolved, ", ""))
    .join("; ")
}

test "a mark beside a solved term says so if it was left for want of steps" {
  (text, max_steps, solved) = each(
    ("(x + 2)/(x*(x + 1)^100)", 2_000, "-1/(99*(x + 1)^99)"),
    ("(x + 1)/(x^2 - 5)^2000", 2_000, "-1/(3998*(x^2 - 5)^1999)"),
    ("(x^99 + 1)/(x^100 - 1)", 2_000, "ln|x^100 - 1|/100"),
    ("(x - 5)/(x^2 - 5)^2", 12, "-1/(2*(x^2 - 5))"),
  )
  expect reasons(text, max_steps) == "out of steps"
  expect "{integrate(parse(text), "x", max_steps)}".starts_with(solved)
}

test reasons {
  "(x + 2)/(x*(x + 1)^100) + exp(x^2)" => "no rule that was tried worked; out of steps"
  "1/(x^3 + x + 1)"                    => "no rule that was tried worked"
  "(x + 1)*exp(x^2)"                   => "no rule that was tried worked"
}

// Returns a formula that needs a later try, times a sum whose terms can be solved apart.
fn exercise_in_parts(edit rng: Rng) -> Expression {
  hard = [
    "ln(x^2 + 1)",
    "atan(x)",
    "sqrt(x)/(x + 1)",
    "sqrt(k*(a - x))",
    "sqrt((k*(a - x))^3)",
    "1/(x^2 + 1)^9",
    "1/(x*(x + 1)^9)",
    "x/(x^4 + 1)",
  ]
  if rng.below(2) == 0 {
    return samples.small_quotient(edit rng).times(parse("x^{rng.below(3)} + 3"))
  }

  around = ["(x^2 + 1)*_", "(x^2 + 1)*(_ + x)", "x^2*(_ + exp(x))"][rng.below(3)]
  parse(around.replace("_", hard[rng.below(hard.size)]))
}

test "if a larger budget solves a formula, each of its marks is out of steps" (seed: u64) {
  var rng = random.new(seed)
  formula = exercise_in_parts(edit rng)
  ample = integrate(formula, "x")
  if not ample.is_complete() { return }

  for _ in 0..4 {
    answer = integrate(formula, "x", rng.below(ample.steps_used + 1))
    expect unsolved_steps(answer.derivation).all(step => step.rule == :unsolved(:out_of_steps))
  }
}

test "a mark is out of steps if they ran out on another way to rewrite the whole term" {
  formula = parse(each("sin(x)^2*(x + sin(x)^2/cos(x))", "(x + a)*atan(x)"))
  for max_steps in 0..integrate(formula, "x").steps_used {
    steps = unsolved_steps(integrate(formula, "x", max_steps).derivation)
    expect steps.all(step => step.rule == :unsolved(:out_of_steps))
  }
}

test "a mark that more steps wouldn't help keeps its reason, beside one that they would" {
  hopeless = each("exp(x^2)", "1/(x^3 + x + 1)", "1/(a - x - x^3)")
  large = each("1/(x*(x + 1)^100)", "(x + 2)/(x*(x + 1)^100)")
  steps = unsolved_steps(derivation_of("(x*{hopeless} + x*{large} + x^2)/x"))
  expect steps.size == 2
  for step in steps {
    is_hopeless = step.integrand == simplified(hopeless)
    expect step.rule == :unsolved(if is_hopeless { :no_rule } else { :out_of_steps })
  }
}

test "a hopeless mark that an identity has made keeps its reason when the steps run out" {
  steps = unsolved_steps(derivation_of("sin(x)^2*(x^x + 1 + (x^2 + 1)^99999/x)"))
  expect steps.any(step => "{step.integrand}" == "x^x" and step.rule == :unsolved(:no_rule))
}

test "terms are solved in the order of their tries, and the others are out of steps" {
  terms: List<Text> = ["x*exp(x)", "x*sqrt(k*(a - x))", "ln(x^2 + 1)", "sqrt((k*(a - x))^3)"]
  (max_steps, solved) = each((0, 0), (1, 1), (21, 1), (22, 2), (32, 2), (33, 3), (34, 3), (35, 4))
  answer = integrate(parse(terms.join(" + ")), "x", max_steps)
  expect Set.of(answer.unsolved())
    == Set.of(terms[solved..].map(term => simplified("integral({term}, x)")))
  expect unsolved_steps(answer.derivation).all(step => step.rule == :unsolved(:out_of_steps))
}
