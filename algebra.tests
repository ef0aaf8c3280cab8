import random { Rng }
import ./model
import ./parser { parse }
import ./samples

fn simplified(text: Str) -> Text { "{simplify(parse(text))}" }

test simplified {
  "1 + x + x*x + x/2 - 1/3"           => "x^2 + 3*x/2 + 2/3"
  "2*(x + 1) - (x - 3)"               => "x + 5"
  "sin(x)*x*b*a/x^3"                  => "a*b*sin(x)/x^2"
  "sqrt(x + 1)*2*sqrt(x + 1)"         => "2*x + 2"
  "exp(x)^2*exp(y)/exp(x)"            => "exp(x + y)"
  "exp(2*ln(x)) + ln(exp(y)) + ln(1)" => "x^2 + y"
  "sin(-x) + cos(1 - x) + cos(0)"     => "-sin(x) + cos(x - 1) + 1"
  "atan(-x) + atan(0) + atan(1)"      => "atan(1) - atan(x)"
  "ln|x^2 + 1| + ln|x|"               => "ln(x^2 + 1) + ln|x|"
  "(-2*x/3)^(-3)"                     => "-27/(8*x^3)"
  "sqrt(x^2) + sqrt(x)^2"             => "x + (x^2)^(1/2)"
  "1/0 + 0^0"                         => "1/0 + 1"
  "2^(10^30)*(-1)^(10^30 + 1)"        => "-2^1000000000000000000000000000000"
}

// A root is worked out if it's a fraction.
test simplified {
  "(8/27)^(-2/3)"   => "9/4"
  "sqrt(10^40)"     => "100000000000000000000"
  "sqrt(10^40 + 1)" => "10000000000000000000000000000000000000001^(1/2)"
  "sqrt(8)"         => "8^(1/2)"
  "sqrt(4/3)"       => "(4/3)^(1/2)"
  "4^(1/10^30)"     => "4^(1/1000000000000000000000000000000)"
  "(-8)^(1/3)"      => "(-8)^(1/3)"
}

expect simplify(parse("(-8)^(1/3)")).value_at(Map()) is none
expect simplify(parse("2^32768")) is :number(_) and simplify(parse("2^65537")) is :power(_, _)
expect simplified("integral(a, y) + integral(a, x)") == "integral(a, x) + integral(a, y)"
expect simplify(:sum([])) == zero and simplify(:product([])) == one

test "simplifying keeps every value, and once is enough" (seed: u64) {
  var rng = random.new(seed)
  for _ in 0..20 {
    formula = samples.formula(edit rng, 4)
    simple = simplify(formula)
    expect model.count_equal_values(formula, simple, samples.points(edit rng)) succeeds
    expect simplify(simple) == simple
  }
}

test "the order of terms and factors makes no difference" (seed: u64) {
  var rng = random.new(seed)
  parts = List.filled_by(4, _ => samples.formula(edit rng, 2))
  expect simplify(:sum(parts)) == simplify(:sum(parts.reversed()))
  expect simplify(:product(parts)) == simplify(:product(parts.reversed()))
}

// It has up to 60 digits, so most of these are too long for a float.
fn long_number(edit rng: Rng) -> Text {
  digits = List.filled_by(rng.below(60), _ => "{rng.below(10)}")
  "{2 + rng.below(8)}{digits.join("")}"
}

test "a power of a positive fraction is worked out just when it's a fraction" (seed: u64) {
  var rng = random.new(seed)
  (top, bottom) = (long_number(edit rng), long_number(edit rng))
  degree = 2 + rng.below(if rng.below(2) == 0 { 4 } else { 60 })
  times = [1, -1, degree + 1, 1 - degree][rng.below(4)]
  for root in ["{top}", "1/{bottom}", "{top}/{bottom}"] {
    expect simplified("(({root})^{degree})^({times}/{degree})") == simplified("({root})^{times}")
  }

  power = "{top}^{degree}"
  for base in ["{power} + 1", "{power} - 1", "1/({power} + 1)", "2*{power}", "-{power}"] {
    expect simplify(parse("({base})^({times}/{degree})")) is :power(_, _)
  }
}

test "a root is worked out within the same limit as a whole power" {
  expect simplify(parse("4^(32767/2)")) == simplify(parse("2^32767"))
  expect simplified("4^(32769/2)") == "4^(32769/2)" and simplified("2^32769") == "2^32769"
  expect simplified("(2^32768)^(1/32768)") == "2"
}

test "a tower of powers doesn't double in size with each level" {
  tower = parse(List.filled(14, "(2*x)").join("^"))
  expect simplify(tower).size() < 1_000
}

// The _ stands for the formula so far.
const wrappers: List<Text> = [
  "(2*x)^(_)", "(a*b*x)^(_)", "(2^70000*3^70000)^(_)", "(2*_)^a", "(a*_)^2", "(a*_)^(2^70000)",
  "exp(a + _)^b", "exp(2*ln(_) + x)", "2*(x + _)", "x/(_)", "sin(-_)",
]

test "however formulas are nested, simplifying doesn't multiply their size" {
  outer = wrappers[each(0..wrappers.size)]
  inner = wrappers[each(0..wrappers.size)]
  var text = copy each("x", "2^70000")
  for _ in 0..8 { text = outer.replace("_", inner.replace("_", text)) }

  formula = parse(text)
  expect simplify(formula).size() <= 5 * formula.size()
}
