import random { Rng }

fn of_ints(coefficients: [Int]) -> Whole { coefficients.map(n => Integer.from_int(n)) }

fn multiplied(a: Whole, b: Whole) -> Whole {
  var total = List.filled(a.size + b.size - 1, zero)
  for i, m in a {
    for j, n in b { total[i + j] = total[i + j].add(m.mul(n)) }
  }

  total
}

fn factors(coefficients: List<Int>) -> Text {
  "[{lines_and_quadratics(of_ints(coefficients)).map(factor => "{factor}").sorted().join(", ")}]"
}

test factors {
  [4, 0, 0, 0, 1]        => "[[2, -2, 1], [2, 2, 1]]"
  [-1, 0, 0, 0, 0, 0, 1] => "[[-1, 1], [1, -1, 1], [1, 1, 1], [1, 1]]"
  [0, 0, 0, -3]          => "[[0, 1]]"
  [1, 1, 0, 1]           => "[]"
  // These split modulo every prime, but not over the fractions.
  [1, 0, 0, 0, 1]        => "[]"
  [1, 0, -10, 0, 1]      => "[]"
}

// It's short, long, or a multiple of every small prime.
fn number(edit rng: Rng) -> Integer {
  small = Integer.from_int(rng.below(13) - 6)
  match rng.below(6) {
    0 => small.mul(Integer.from_int(7).pow(rng.below(60))).add_int(rng.below(3))
    1 => small.mul_int(3 * 7 * 11 * 19 * 23 * 31 * 43 * 47)
    else => small
  }
}

// A quadratic is only kept if its discriminant isn't a square.
fn line_or_quadratic(edit rng: Rng) -> Whole {
  lower = List.filled_by(1 + rng.below(2), _ => number(edit rng))
  factor = primitive(lower + [number(edit rng).abs().add_int(1)])
  [c, b, a] = factor else return factor
  discriminant = b.pow(2).sub(a.mul(c).mul_int(4))
  is_square = discriminant.magnitude.sqrt().pow(2).to_integer() == discriminant
  if is_square { line_or_quadratic(edit rng) } else { factor }
}

test "exactly the lines and quadratics that were multiplied are found, once each" (seed: u64) {
  var rng = random.new(seed)
  chosen = List.filled_by(1 + rng.below(6), _ => line_or_quadratic(edit rng))
  others: List<List<Int>> = [[1], [-5], [1, 1, 0, 1], [1, 0, -1, 0, 1], [4, 0, 0, -4, 0, 0, 1]]
  var total = of_ints(others[rng.below(others.size)])
  for factor in chosen {
    for _ in 0..[1, 1, 2, 3][rng.below(4)] { total = multiplied(total, factor) }
  }

  found = lines_and_quadratics(total)
  expect Set.of(found) == Set.of(chosen) and found.size == Set.of(chosen).size
}

test "the greatest divisor has all that two polynomials share" (seed: u64) {
  var rng = random.new(seed)
  common = multiplied(line_or_quadratic(edit rng), of_ints([1, 1, 0, 1]))
  (a, b) = (line_or_quadratic(edit rng), line_or_quadratic(edit rng))
  expected = if a == b { multiplied(common, a) } else { common }
  expect greatest_divisor(multiplied(common, a), multiplied(common, b)) == expected
}
