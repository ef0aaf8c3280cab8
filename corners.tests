import ./parser { parse }

// Whether the derivative of the root of `base` has a gap that the integrand doesn't excuse.
fn root_leaves_gap(base: Str, integrand: Str) -> Bool {
  root = algebra.simplify(parse("sqrt({base})"))
  leaves_gap(root, algebra.simplify(parse(integrand)), "x") and may_have_corner(root, "x")
}

// Each of these touches 0 somewhere, at least for some value of a.
expect root_leaves_gap(
  each(
    "x^2",
    "x^2 + a",
    "x^3 + x^2",
    "sin(x) + 1",
    "1 - cos(x)",
    "sin(x^2)",
    "ln(x^2 + 1)",
    "(x^2)^a",
  ),
  "1",
)

// Each of these crosses 0 or stays above it.
expect not root_leaves_gap(
  each(
    "a*x + 1",
    "x^3 + a",
    "1 - x^2",
    "1 - a^2*(x - 1)^2",
    "x^2 + 1",
    "cos(2*x)",
    "ln(x) + a",
    "2^x - 1",
    "exp(x) - a",
  ),
  "1",
)

test root_leaves_gap {
  "x^2", "(x^2)^(-1/3)"    => false
  "x^2", "ln(x^2)"         => false
  "x^2", "ln(sqrt(x^2))"   => false
  "x^2", "(x^2)^(1/3)"     => true
  "x^2", "1/sqrt(x^2 + 1)" => true
}
