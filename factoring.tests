import random
import ./formulas { simplified }
import ./model
import ./samples

fn factors(text: Str) -> Text { "{split(simplified(text))}" }

test factors {
  "2*x^2 + 4*x"       => "[x, 2, x + 2]"
  "(3 - 3*x)^2"       => "[9, (x - 1)^2]"
  "1 + b^2/a^2"       => "[1/a^2, 1, a^2 + b^2]"
  "x*exp(x) + exp(x)" => "[exp(x), 1, x + 1]"
  "sqrt(-x - 1)"      => "[(-x - 1)^(1/2)]"
}

test "the factors multiply to the sum, wherever it has a value" (seed: u64) {
  var rng = random.new(seed)
  for _ in 0..20 {
    shared_factor = samples.formula(edit rng, 2)
    terms = List.filled_by(2, _ => samples.formula(edit rng, 2).times(shared_factor))
    formula = algebra.simplify(:sum(terms))
    points = samples.points(edit rng)
    expect model.count_equal_values(formula, :product(split(formula)), points) succeeds
  }
}
