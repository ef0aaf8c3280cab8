import ./formulas { simplified }

fn rewritten(integrand: Str, inner: Str) -> Text {
  change = attempt(simplified(integrand), "x", simplified(inner), "u")
  "{change?.integrand else return "refused"}"
}

test rewritten {
  "x^3*cos(x^2)", "x^2"                                     => "u*cos(u)/2"
  "x^2*cos(x^2)", "x^2"                                     => "refused"
  "cos(exp(x))", "exp(x)"                                   => "cos(u)/u"
  // As above, but this inner function is 0 if a and b are, and then cos(u)/u has no value.
  "cos(a*exp(x) + b*exp(x + 1))", "a*exp(x) + b*exp(x + 1)" => "refused"
  "cos(a^2*exp(x) + b^2*exp(x + 1))", "a^2*exp(x) + b^2*exp(x + 1)" => "refused"
  // What's left is an odd power of the sine, whose sign the cosine doesn't tell.
  "sin(x)^4", "cos(x)"                                      => "refused"
}
