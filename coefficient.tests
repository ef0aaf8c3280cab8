import random { Rng }
import ./budget { Budget }
import ./formulas { divides_by_zero, exact_value, simplified }
import ./parser { parse }

fn read_from(text: Str) -> Coefficient {
  var effort = Budget.new(2_000).lend()
  Coefficient.of(simplified(text), edit effort)
}

fn in_one_form(text: Str) -> Text {
  found = read_from(text)
  "{found.expression()}{condition.clause(to_have_values([found]) else return "no value")}"
}

test in_one_form {
  "1/a + 1/b"                     => "(a + b)/(a*b), if a != 0 and b != 0"
  "(a^2 - b^2)/(a - b)"           => "a + b"
  "a/(a - b) + b/(b - a)"         => "1"
  "1/(2*a^3 - 4*a^2*b + 2*a*b^2)" => "1/(2*a*(a - b)^2), if a != 0 and a - b != 0"
  "(a + 1)^1000000/(a^2 + 1)"     => "(a + 1)^1000000/(a^2 + 1)"
  "1/(ln(2) + ln(1/2))"           => "no value"
}

expect read_from("(sqrt(2) + 1)*(sqrt(2) - 1) - 1").is_zero()
expect read_from("1/((a + 1)^2 - a^2 - 2*a - 1)") fails DividesByZero {}

fn constant(edit rng: Rng, depth: Int) -> Text {
  if depth == 0 { return ["a", "b", "a", "2", "(-1/3)"][rng.below(5)] }

  "({constant(edit rng, depth - 1)}{["+", "-", "*", "/"][rng.below(4)]}{constant(edit rng, depth - 1)})"
}

test "a coefficient has exactly the value of the constant that it's read from" (seed: u64) {
  var rng = random.new(seed)
  text = constant(edit rng, 3)
  point: List<(Str, Int)> = [("a", 1009), ("b", -101)]
  found = read_from(text) catch DividesByZero(_) {
    expect divides_by_zero(parse(text), point)
    return
  }

  expect exact_value(found.expression(), point) == exact_value(parse(text), point)
}
