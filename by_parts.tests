import ./formulas { simplified }

// Solves a step that says that the integral of x^x is the given formula.
fn solved(text: Str) -> Text {
  integrand = simplified("x^x")
  result = simplified(text)
  given = Derivation { rule: :multiply_out, integrand, variable: "x", result }
  step = solve_for_integral(given) else return "no answer"
  "{step.result}{condition.clause(step.conditions)}"
}

test solved {
  "x - 2*integral(x^x, x)"    => "x/3"
  "x + a*integral(x^x, x)"    => "-x/(a - 1), if a - 1 != 0"
  "x + integral(x^x, x)"      => "no answer"
  "x + integral(sin(x)/x, x)" => "x + integral(sin(x)/x, x)"
}
