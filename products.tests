import ./formulas { simplified }

fn candidates_of(text: Str) -> Text { "{candidates(simplified(text), "x")}" }

test candidates_of {
  "(2*x + 1)*ln(x^2*(x + 1)^2)"    => "[x^2*(x + 1)^2, x*(x + 1)]"
  // It would have no value at a negative x if a were 1/2, so x^a*(x + 1) isn't tried.
  "(x + 2)*ln(x^(2*a)*(x + 1)^2)"  => "[x^(2*a)*(x + 1)^2]"
  // No factor could be the derivative of the others, so these take no more steps.
  "x^9*exp(x)*sin(x)"              => "[]"
  "(x + 1)*x^2*ln(x)"              => "[]"
  "(x*sin(x) + x^2*cos(x))*exp(x)" => "[]"
}

fn rewritten(integrand: Str, inner: Str) -> Text {
  var budget = Budget.new(100)
  product = simplified(inner)
  change = attempt(simplified(integrand.replace("_", "{product}")), "x", product, "u", edit budget)
  "{change?.integrand else return "refused"}"
}

test rewritten {
  "(2*x + 1)*cos(_)", "(exp(x) + exp(x + 1))*exp(x^2)"     => "cos(u)/u"
  // As above, but this product is 0 if a and b are, and then cos(u)/u has no value.
  "(2*x + 1)*cos(_)", "(a*exp(x) + b*exp(x + 1))*exp(x^2)" => "refused"
}
