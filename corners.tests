import ./formulas { simplified }

// Whether the derivative of the root of `base` has a gap that the integrand doesn't excuse.
fn root_leaves_gap(base: Str, integrand: Str) -> Bool {
  root = simplified("sqrt({base})")
  not gaps(root, simplified(integrand), "x").is_empty() and may_have_corner(root, "x")
}

// Each of these touches 0 somewhere, at least for some value of a.
expect root_leaves_gap(
  each(
    "x^2",
    "x^2 + a",
    "x^3 + x^2",
    "sin(x) + 1",
    "1 - cos(x)",
    "sin(x^2)",
    "ln(x^2 + 1)",
    "(x^2)^a",
  ),
  "1",
)

// Each of these crosses 0 or stays above it.
expect not root_leaves_gap(
  each(
    "a*x + 1",
    "x^3 + a",
    "1 - x^2",
    "1 - a^2*(x - 1)^2",
    "x^2 + 1",
    "cos(2*x)",
    "ln(x) + a",
    "2^x - 1",
    "exp(x) - a",
  ),
  "1",
)

test root_leaves_gap {
  "x^2", "(x^2)^(-1/3)"            => false
  "x^2 + x", "1/sqrt(2*x^2 + 2*x)" => false
  "x^2 + x", "1/sqrt(2*x^2 + x)"   => true
  "x^2", "ln(x^2)"                 => false
  "x^2", "ln(sqrt(x^2))"           => false
  "x^2", "(x^2)^(1/3)"             => true
  "x^2", "1/sqrt(x^2 + 1)"         => true
}

fn to_avoid(base: Str) -> Text {
  "{to_avoid_corner(simplified(base), "x") else return "can't"}"
}

test to_avoid {
  "x^2 + a^2"             => "[a != 0]"
  "a - x^2"               => "[a != 0]"
  "x^2 + a^2 + b^2"       => "[a^2 + b^2 != 0]"
  "sin(x)^2 + a^2*exp(x)" => "[a != 0]"
  "b*(x^2 + a^2)"         => "[b != 0, a != 0]"
  // These have a corner at 0 whatever a is.
  "a^2*x^2"               => "can't"
  "x^4 + a^2*x^2"         => "can't"
  // These have one if a is -1 or 1/4.
  "sin(x)^2 + a"          => "can't"
  "x^2 + x + a"           => "can't"
}
