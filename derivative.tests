import random
import ./formulas { simplified }
import ./model
import ./samples

fn differentiated(text: Str) -> Text { "{of(simplified(text), "x")}" }

test differentiated {
  "a*x^3 + x + b"         => "3*a*x^2 + 1"
  "x*ln|x| - x"           => "ln|x|"
  "cos(x^2)"              => "-2*x*sin(x^2)"
  "atan(2*x)"             => "2/(4*x^2 + 1)"
  "2^x"                   => "2^x*ln(2)"
  "x^x"                   => "x^x*ln(x) + x^x"
  "integral(exp(x^2), x)" => "exp(x^2)"
  "integral(exp(x*y), y)" => "integral(y*exp(x*y), y)"
}

fn slope(text: Str) -> Text {
  "{linear_slope(simplified(text), "x") else return "not linear"}"
}

test slope {
  "a*(x + 1) - x/2 + b^2" => "a - 1/2"
  "x*(x + 1)"             => "not linear"
  "sin(x)"                => "not linear"
}

test "a derivative is the slope that the model finds" (seed: u64) {
  var rng = random.new(seed)
  for _ in 0..20 {
    formula = algebra.simplify(samples.formula(edit rng, 4))
    points = samples.points(edit rng).filter(point => formula.value_at(point) is not none)
    expect model.count_equal_slopes(of(formula, "x"), formula, "x", points) succeeds
  }
}
