import ./parser { parse }

fn may_divide_by(text: Str) -> Bool { to_divide_by(algebra.simplify(parse(text))) is not none }

const textbook_numbers: List<Text> = List.filled_by(6, n => n + 1).flat_map(n => {
  forms: List<Text> = ["{n}", "-{n}", "1/{n}", "ln({n})", "sqrt({n})", "exp({n})", "sin({n})"]
  forms
})

test "a divisor isn't refused for being 0 at one value of a parameter" {
  number = textbook_numbers[each(0..textbook_numbers.size)]
  expect may_divide_by(each("a - ({number})", "exp(a) - ({number})", "a*b - b*({number})"))
}

test "a divisor isn't refused for being 0 on one side of a boundary" {
  side = each("a", "-a", "a - 1", "1 - a", "a - b", "b - a", "a*b", "-a*b", "a + b + c")
  expect may_divide_by("sqrt(({side})^2) - ({side})")
}

// Each of these is 0 wherever the _ is.
const zero_keepers: List<Text> = [
  "_", "a*(_)", "(_)^2", "sin(_)", "ln(_ + 1)", "ln|_ + 1|", "ln|_ - 1|", "exp(_) - 1",
  "cos(_) - 1", "atan(_)", "a*(_) + b*(_)",
]

test "a divisor that's always 0 is refused, whatever it's inside" {
  zero = each(
    "ln(2) + ln(1/2)",
    "sqrt(4) - 2",
    "sqrt(8) - 2*sqrt(2)",
    "a*(b + 1) - a*b - a",
    "ln(a*b) - ln(a) - ln(b)",
  )
  outer = zero_keepers[each(0..zero_keepers.size)]
  inner = zero_keepers[each(0..zero_keepers.size)]
  expect not may_divide_by(outer.replace("_", inner.replace("_", zero)))
}
