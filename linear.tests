import random
import ./formulas { simplified }
import ./samples

fn lines_taken_apart(text: Str) -> Text { "{regrouped(simplified(text), "x").lines}" }

test lines_taken_apart {
  "sqrt((k*(a - x))^3)"                     => "[k*(a - x)]"
  "sqrt((k*a - k*x)^3)"                     => "[]"
  "integral(sqrt((k*(a - x))^3), x)"        => "[]"
  // The second line only shows once the first is together.
  "sqrt(b^3*(1 + ((k*(a - x))^3)^(1/3))^3)" => "[k*(a - x), b*(k*(a - x) + 1)]"
}

test "a line is seen to be taken apart just when there's one to put together" (seed: u64) {
  var rng = random.new(seed)
  (outside, _) = samples.line_with_factor(edit rng)
  shape = ["P", "sin(P) + x", "integral(P, x)"][rng.below(3)]
  formula = simplified(shape.replace("P", samples.powers_of_line(edit rng).replace("_", outside)))
  expect has_line_taken_apart(formula, "x") == not regrouped(formula, "x").lines.is_empty()
}
