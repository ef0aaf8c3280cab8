import random { Rng }
import ./budget { Budget }
import ./coefficient { Coefficient }
import ./formulas { exact_value, simplified }
import ./parser { parse }

// Reads inequalities such as "a - 1 > 0, b >= 0".
fn are_contradictory(text: Str) -> Bool {
  var effort = Budget.new(20).lend(), given = List<Inequality>()
  for each in text.split(',') {
    left = Coefficient.of(simplified(each.cut('>').0), edit effort).top
    given.push(Inequality { left, is_strict: not each.contains(">=") })
  }

  contradict(given, edit effort)
}

test are_contradictory {
  "a - 1 > 0, 1 - a >= 0"                       => true
  "a - 1 >= 0, 1 - a >= 0"                      => false
  "a - 1 > 0, 1 + 1/10^400 - a > 0"             => false
  "a - b > 0, b - c >= 0, c - a >= 0"           => true
  // The signs of coefficients are tried one by one.
  "a*b > 0, -a >= 0, b >= 0"                    => true
  "a*b + a > 0, -a*b - a^2 - 3 > 0"             => true
  "a > 0, -1 - a*x^2 > 0"                       => true
  "4*a*c - b^2 > 0, b*x - a*x^2 - c > 0"        => false
  "4*a*c - b^2 > 0, b*x - a*x^2 - c > 0, a > 0" => true
  // These take a discriminant, or a product.
  "4*c - b^2 > 0, b*x - x^2 - c >= 0"           => true
  "a - 1 > 0, 1 - a^2 >= 0"                     => true
  "a^2 - b^2 > 0, a >= 0, b - a >= 0"           => true
  "a^3 - 8 > 0, 2 - a >= 0"                     => true
  "a^4 - 1 > 0, 1 - a^2 >= 0"                   => true
  "a - 1 > 0, -(a - 1)*(a - 5)^2 >= 0"          => false
}

fn polynomial(edit rng: Rng) -> Expression {
  :sum(List.filled_by(1 + rng.below(3), _ => {
    names = List.filled_by(rng.below(4), _ => ["a", "a", "b", "c"][rng.below(4)])
    parse((names + ["({rng.below(7) - 3})"]).join("*"))
  }))
}

test "inequalities that hold at some point are never called contradictory" (seed: u64) {
  var rng = random.new(seed), effort = Budget.new(20).lend(), given = List<Inequality>()
  point = [("a", rng.below(5) - 2), ("b", rng.below(5) - 2), ("c", rng.below(3) - 1)]
  for _ in 0..2 + rng.below(3) {
    // Half of them only just hold.
    (drawn, is_strict) = (polynomial(edit rng), rng.below(2) == 0)
    value = exact_value(drawn, point)
    left = drawn.minus(value).plus(parse(if is_strict { "1/100" } else { "0" }))
    given.push(Inequality {
      left: Coefficient.of(algebra.simplify(left), edit effort).top,
      is_strict,
    })
  }

  expect not (contradict(given, edit effort) catch _ { false })
}
