import ./budget { Budget }
import ./formulas { simplified }

fn factored(text: Str) -> Text {
  var effort = Budget.new(2_000).lend(), bottom = Bottom.new()
  for factor in quotients.factors_of(simplified(text), "x", edit effort) {
    bottom.multiply(factor.base.monic(edit effort), factor.times, edit effort)
  }

  bottom.factors.map(each => "({each.base.expression("x")})^{each.times}").sorted().join(" ")
}

test factored {
  "4*x^2 - 1"                      => "(x + 1/2)^1 (x - 1/2)^1"
  "(x^2 - 2)*(x^4 - 4)"            => "(x^2 + 2)^1 (x^2 - 2)^2"
  "(x^3 - x^2)^2*(1 - x)"          => "(x - 1)^3 (x)^4"
  "x^4 + x^2 + x"                  => "(x)^1 (x^3 + x + 1)^1"
  "x^2 - 1000000007^2*998244353^2" => "(x + 998244359987710471)^1 (x - 998244359987710471)^1"
}

// With parameters.
test factored {
  "x^2 - (a + b)*x + a*b"           => "(-a + x)^1 (-b + x)^1"
  "(a*x + a*b)*(x^2 + 2*b*x + b^2)" => "(b + x)^3"
  "x^2 - 2*a^2"                     => "(-2*a^2 + x^2)^1"
  "x^4 - x^2/a^2"                   => "(-1/a + x)^1 (1/a + x)^1 (x)^2"
  "(x^3 - a^3)*(x - a)"             => "(-a + x)^2 (a^2 + a*x + x^2)^1"
  "(x^2 - a)*(x - sqrt(a))"         => "(-a^(1/2) + x)^2 (a^(1/2) + x)^1"
}
