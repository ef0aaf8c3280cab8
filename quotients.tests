import ./budget { Budget }
import ./formulas { simplified }

fn degrees_of(text: Str) -> Text {
  found = degrees(simplified(text), "x") else return "not a quotient"
  "{found.top} over {found.bottom}"
}

test degrees_of {
  "(x + 5)/(x^2 + x - 2)"                   => "1 over 2"
  "sin(a)/(x*(1 - x/k)^3)"                  => "0 over 4"
  "1/(1 + 1/x + 1/x^2)"                     => "2 over 2"
  "(1/x + 1/(x + 1))^3"                     => "3 over 6"
  "x/(x^2 + 1)^(10^30)"                     => "1 over {too_high}"
  "x^(2^70000)/(x^(2^70000) + 1)^(2^70000)" => "{too_high} over {too_high}"
  "x^2/a"                                   => "not a quotient"
  "1/(sqrt(x) + 1)"                         => "not a quotient"
  "1/(x^a + 1)"                             => "not a quotient"
}

fn read_from(text: Str) -> Text {
  var effort = Budget.new(2_000).lend()
  factors = factors_of(simplified(text), "x", edit effort)
  factors.map(factor => "({factor.base.expression("x")})^{factor.times}").join(" ")
}

test read_from {
  "1/(x*((x + 1)^2 - a))"     => "(x)^-1 (-a + x^2 + 2*x + 1)^-1"
  "1/(x + a/x)^2"             => "(x)^2 (a + x^2)^-2"
  "(1/(x - 1) - 1/(x + 1))/x" => "(x)^-1 (x - 1)^-1 (x + 1)^-1 (2)^1"
}
