import random
import ./model
import ./samples

fn reprinted(text: Str) -> Text { "{parse(text)}" }

test reprinted {
  " 2 * x^3 - sin( x )/y_1" => "2*x^3 - sin(x)/y_1"
  "a - b - c/d/e"           => "a - b - c/(d*e)"
  "-x^2 + a^b^c"            => "-x^2 + a^(b^c)"
  "0.125 + 1.50"            => "1/8 + 3/2"
  "atan(x/2)"               => "atan(x/2)"
  "sqrt(x)"                 => "x^(1/2)"
  "ln|ln|x| + 1|"           => "ln|ln|x| + 1|"
  "integral(exp(t^2), t)"   => "integral(exp(t^2), t)"
}

fn refusal(text: Str) -> Text {
  _ = parse(text) catch e { return "{e.column}: {e.message}" }
  "accepted"
}

test refusal {
  ""           => "1: expected a name, a number or ("
  "x + tan(x)" => "5: unknown function tan"
  "1."         => "3: expected a digit"
}

expect parse(each("2x", "(x", "x)", "ln|x", "x^", "integral(x, 1)", "é")) fails scan.ParseError {
  ..,
}

expect refusal("(".repeat(2_400) + "x" + ")".repeat(2_400)) == "accepted"
expect refusal("(".repeat(100_000)).ends_with("the formula is nested too deeply")

test "any text is read or refused" (text: Text) {
  formula = parse(text) catch _ { return }
  expect parse("{formula}") succeeds
}

test "a printed tree reads back with the same value" (seed: u64) {
  var rng = random.new(seed)
  formula = samples.formula(edit rng, 4)
  expect model.count_equal_values(formula, parse("{formula}"), samples.points(edit rng)) succeeds
}
