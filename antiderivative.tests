// The table, the simplest rules and marks, and that any answer differentiates back. Each other
// subject has a file in tests/.

import random
import ./formulas { simplified }
import ./model { Point }
import ./rules
import ./samples
import ./tests/answers { check_answer, condition_holds, derivation_of, first_rule, integrated }

// Tables, sums and constant factors.
test integrated {
  "0"                   => "0"
  "a + 1"               => "x*(a + 1)"
  "3*x^2 - x/2 + 5"     => "x^3 - x^2/4 + 5*x"
  "1/x + 1/x^2"         => "-1/x + ln|x|"
  "1/(3 - 2*x)"         => "-ln|-2*x + 3|/2"
  "sqrt(2*x + 1)"       => "(2*x + 1)^(3/2)/3"
  "exp(-x) + 2^x"       => "2^x/ln(2) - exp(-x)"
  "2^x*exp(x)"          => "2^x*exp(x)/(ln(2) + 1)"
  "ln(x)"               => "x*ln(x) - x"
  "ln|x|"               => "x*ln|x| - x"
  "sin(2*x) + cos(x/3)" => "3*sin(x/3) - cos(2*x)/2"
  "1/cos(x)^2"          => "sin(x)/cos(x)"
  "1/sin(x)^2"          => "-cos(x)/sin(x)"
  "1/cos(x)"            => "ln|(sin(x) + 1)/cos(x)|"
  "1/sin(x)"            => "ln|sin(x)/(cos(x) + 1)|"
}

// Conditions are stated, unless they're plainly true.
test integrated {
  "x^a"                   => "x^(a + 1)/(a + 1), if a + 1 != 0"
  "a^x"                   => "a^x/ln(a), if a > 0 and a - 1 != 0"
  "sin(a*b*x) + exp(a*x)" => "-cos(a*b*x)/(a*b) + exp(a*x)/a, if a != 0 and b != 0"
  "exp((a^2 + 1)*x)"      => "exp(x*(a^2 + 1))/(a^2 + 1)"
  "(1/2)^x"               => "(1/2)^x/ln(1/2)"
  "cos(sin(1)*x)"         => "sin(x*sin(1))/sin(1)"
  "cos(sin(a)*x)"         => "sin(x*sin(a))/sin(a), if sin(a) != 0"
  "cos(a^3*x)"            => "sin(a^3*x)/a^3, if a != 0"
  "(a^2)^x"               => "(a^2)^x/ln(a^2), if a^2 > 0 and a^2 - 1 != 0"
  "a^x*cos(a^x)"          => "sin(a^x)/ln(a), if a > 0 and a - 1 != 0"
}

// What defeats the rules is marked, and the rest is still integrated.
test integrated {
  "x + 3*exp(x^2)"  => "x^2/2 + 3*integral(exp(x^2), x)"
  "x^x"             => "integral(x^x, x)"
  "(-2)^x"          => "integral((-2)^x, x)"
  "1/(x^3 + x + 1)" => "integral(1/(x^3 + x + 1), x)"
}

// A rule isn't used if its condition could never hold.
test integrated {
  "2^x*(1/2)^x"                  => "integral((1/2)^x*2^x, x)"
  "(-2)^x*exp(x)"                => "integral((-2)^x*exp(x), x)"
  "x^(sqrt(2)*sqrt(8) - 5)"      => "integral(x^(2^(1/2)*8^(1/2) - 5), x)"
  "cos(x*(a*(b + 1) - a*b - a))" => "integral(cos(x*(-a*b + a*(b + 1) - a)), x)"
}

// That holds for a 0 inside a function, too.
test integrated {
  "cos(x*ln|-1|)"               => "x"
  "cos(x*sin(ln(2) + ln(1/2)))" => "integral(cos(x*sin(ln(1/2) + ln(2))), x)"
}

// A divisor that's only 0 for some parameters makes a condition.
test integrated {
  "3^x*exp(-a*x)"          => "3^x*exp(-a*x)/(-a + ln(3)), if a - ln(3) != 0"
  "cos((sqrt(a^2) - a)*x)" => "sin(x*(-a + (a^2)^(1/2)))/(-a + (a^2)^(1/2)), if a - (a^2)^(1/2) != 0"
}

// Multiplying out.
test integrated {
  "(x^2 + 1)^2"    => "x^5/5 + 2*x^3/3 + x"
  "(a*x + b)^2"    => "a^2*x^3/3 + a*b*x^2 + b^2*x"
  "(x + 1)^2/x"    => "x^2/2 + 2*x + ln|x|"
  "(sin(x) + x)/x" => "x + integral(sin(x)/x, x)"
  "(x + 1)*x^x"    => "integral(x^x*(x + 1), x)"
}

// Substitution.
test integrated {
  "2*x*cos(x^2)"           => "sin(x^2)"
  "x/(x^2 + 1)"            => "ln(x^2 + 1)/2"
  "(x + 1)*exp(x^2 + 2*x)" => "exp(x^2 + 2*x)/2"
  "(6*x + 3)/(x^2 + x)^2"  => "-3/(x^2 + x)"
  "sin(x)/cos(x)"          => "-ln|cos(x)|"
  "ln(x)^3/x"              => "ln(x)^4/4"
  "1/(x*ln(x)*ln(ln(x)))"  => "ln|ln(ln(x))|"
  "exp(x)*exp(exp(x))"     => "exp(exp(x))"
  "exp(2*x)/(exp(x) + 1)"  => "exp(x) - ln(exp(x) + 1)"
  "exp(1/x)/x^2"           => "-exp(1/x)"
  "x*sqrt(x + 1)"          => "2*(x + 1)^(5/2)/5 - 2*(x + 1)^(3/2)/3"
  "x^3*sqrt(x^2 + 1)"      => "(x^2 + 1)^(5/2)/5 - (x^2 + 1)^(3/2)/3"
  "1/(x + sqrt(x))"        => "2*ln(x^(1/2) + 1)"
  "sin(x)^3"               => "cos(x)^3/3 - cos(x)"
  "sin(x)^2*cos(x)^3"      => "-sin(x)^5/5 + sin(x)^3/3"
  "x*exp(a*x^2)"           => "exp(a*x^2)/(2*a), if a != 0"
  "x^(a - 1)*cos(x^a)"     => "sin(x^a)/a, if a != 0"
  "x*(x^2 + 1)^5"          => "(x^2 + 1)^6/12"
  "x*(x + 1)^2"            => "x^4/4 + 2*x^3/3 + x^2/2"
  "x*(x + 1)^9999998"      => "(x + 1)^10000000/10000000 - (x + 1)^9999999/9999999"
}

// No answer has an added constant.
test integrated {
  "x/(x + 1)"                 => "x - ln|x + 1|"
  "ln(x + 1)"                 => "-x + (x + 1)*ln(x + 1)"
  "x/(a*x + 1)"               => "x/a - ln|a*x + 1|/a^2, if a != 0"
  "x/(x + 1) + 1/(x + 1) - 1" => "0"
  "x/(x + 1) + exp(x^2)"      => "x - ln|x + 1| + integral(exp(x^2), x)"
}

// Simplifying multiplies a number into a sum, which mustn't hide the sum.
test integrated {
  "(2*x + 1)*(x^2 + x)*sin(sqrt(4)*(x^2 + x))" => "-(2*x^2 + 2*x)*cos(2*x^2 + 2*x)/4 + sin(2*x^2 + 2*x)/4"
}

test "an inner sum is spotted whatever number it's multiplied by" {
  inner = each("x^2 + x", "sin(x) + x", "x^3 - 2/x")
  multiple = "({each("sqrt(4)", "-3", "sqrt(1/4)", "sqrt(2)")}*({inner}))"
  outer = each("_*sin(M)", "M*cos(_)", "(M + 1)*exp(_)", "sin(_)*exp(M)", "_^2*ln(M)", "_*M^a")
  slope = differentiate(parse(inner), "x")
  text = "({slope})*{outer.replace("M", multiple).replace("_", "({inner})")}"
  expect not integrated(text).contains("integral")
}

// The inner function is a product or a quotient.
test integrated {
  "(2*x + 1)/(x*(x + 1))"              => "ln|x*(x + 1)|"
  "(ln(x) + 1)/(x*ln(x))^2"            => "-1/(x*ln(x))"
  "(1 - 2*x)*x*(1 - x)*exp(x*(1 - x))" => "x*(-x + 1)*exp(x*(-x + 1)) - exp(x*(-x + 1))"
  "exp(sin(x)/cos(x))/cos(x)^2"        => "exp(sin(x)/cos(x))"
}

// Its derivative may be written in another form than the product rule gives it.
test integrated {
  "x/((x - 1)*(x + 1))"                                     => "ln|(x - 1)*(x + 1)|/2"
  "(3*x^2 + 12*x + 11)/((x + 1)*(x + 2)*(x + 3))"           => "ln|(x + 1)*(x + 2)*(x + 3)|"
  "(x*ln(x) + x + 1)/(x*(x + 1)*ln(x))"                     => "ln|(x + 1)*ln(x)|"
  "x*exp(x)*exp((x - 1)*exp(x))"                            => "exp((x - 1)*exp(x))"
  "exp(sin(x)/(1 + cos(x)))/(1 + cos(x))"                   => "exp(sin(x)/(cos(x) + 1))"
  "exp((a*x + 1)/(b*x + 1))/(b*x + 1)^2"                    => "exp((a*x + 1)/(b*x + 1))/(a - b), if a - b != 0"
  "(cos(x)*(1 - x) + sin(x))*exp(sin(x)/(1 - x))/(1 - x)^2" => "exp(sin(x)/(-x + 1))"
  "(x^2/(x + 1) + 2*x*ln(x + 1))*x^2*ln(x + 1)*ln(x^2*ln(x + 1))" => "x^4*ln(x^2*ln(x + 1))*ln(x + 1)^2/2 - x^4*ln(x + 1)^2/4"
  // Here simplifying has merged the two, so it takes partial fractions.
  "1/(sin(x)*cos(x))"                                       => "-ln|sin(x) - 1|/2 - ln|sin(x) + 1|/2 + ln|sin(x)|"
}

test first_rule {
  "(2*x + 1)/(x*(x + 1))"              => "substitute u = x*(x + 1)"
  "(ln(x) + 1)/(x*ln(x))^2"            => "substitute u = x*ln(x)"
  "(1 - 2*x)*x*(1 - x)*exp(x*(1 - x))" => "substitute u = x*(-x + 1)"
  "exp(sin(x)/cos(x))/cos(x)^2"        => "substitute u = sin(x)/cos(x)"
}

test "the logarithm of a product has a value where the product is negative" {
  answer = integrate(parse("(2*x + 1)/(x*(x + 1))"), "x")
  expect answer.formula.value_at(Point.of_pairs([("x", -0.25)])) == (3.0 / 16.0).ln()
}

test "a product or a quotient beside its derivative is always solved" (seed: u64) {
  var rng = random.new(seed)
  formula = samples.exercise_with_product(edit rng)
  answer = integrate(formula, "x")
  expect answer.is_complete()
  _ = check_answer(formula, answer, samples.points(edit rng))
}

// Integration by parts.
test integrated {
  "x*exp(x)"          => "x*exp(x) - exp(x)"
  "x^2*sin(x)"        => "-x^2*cos(x) + 2*x*sin(x) + 2*cos(x)"
  "(x^2 + 1)*exp(-x)" => "-2*x*exp(-x) - (x^2 + 1)*exp(-x) - 2*exp(-x)"
  "x*ln(x)"           => "x^2*ln(x)/2 - x^2/4"
  "ln(x)^2"           => "x*ln(x)^2 - 2*x*ln(x) + 2*x"
  "x^a*ln(x)"         => "x^(a + 1)*ln(x)/(a + 1) - x^(a + 1)/(a + 1)^2, if a + 1 != 0"
  "x/cos(x)^2"        => "x*sin(x)/cos(x) + ln|cos(x)|"
  "x^3*exp(x^2)"      => "x^2*exp(x^2)/2 - exp(x^2)/2"
  "cos(sqrt(x))"      => "2*x^(1/2)*sin(x^(1/2)) + 2*cos(x^(1/2))"
}

// Substitution and parts work on the arctangent.
test integrated {
  "atan(x)"                    => "x*atan(x) - ln(x^2 + 1)/2"
  "atan(x)/(x^2 + 1)"          => "atan(x)^2/2"
  "exp(atan(2*x))/(4*x^2 + 1)" => "exp(atan(2*x))/2"
  "cos(x*atan(a))"             => "sin(x*atan(a))/atan(a), if a != 0"
}

// Products of sines and cosines.
test integrated {
  "sin(x)^2"          => "x/2 - sin(2*x)/4"
  "cos(x)^4"          => "3*x/8 + sin(2*x)/4 + sin(4*x)/32"
  "sin(2*x)*cos(3*x)" => "cos(x)/2 - cos(5*x)/10"
  "sin(a*x)*sin(x)"   => "sin(a*x - x)/(2*(a - 1)) - sin(a*x + x)/(2*(a + 1)), if a + 1 != 0 and a - 1 != 0"
  "x*cos(x)^2"        => "x^2/4 + x*sin(2*x)/4 + cos(2*x)/8"
  "sin(x)^2/cos(x)^2" => "-x + sin(x)/cos(x)"
  "cos(x)^2/sin(x)"   => "ln|sin(x)/(cos(x) + 1)| + cos(x)"
}

// The problem comes around again.
test integrated {
  "exp(x)*sin(x)"         => "exp(x)*sin(x)/2 - exp(x)*cos(x)/2"
  "sin(ln(x))"            => "x*sin(ln(x))/2 - x*cos(ln(x))/2"
  "x*exp(x)*cos(x)"       => "x*exp(x)*sin(x)/2 + x*exp(x)*cos(x)/2 - exp(x)*sin(x)/2"
  "exp(a*x)*cos(b*x)"     => "a*exp(a*x)*cos(b*x)/(a^2 + b^2) + b*exp(a*x)*sin(b*x)/(a^2 + b^2), if a != 0"
  "exp(x)*sin((a + 2)*x)" => "-(a + 2)*exp(x)*cos(x*(a + 2))/((a + 2)^2 + 1) + exp(x)*sin(x*(a + 2))/((a + 2)^2 + 1)"
  "exp(x)*sin(a*x + 2*x)" => "-(a + 2)*exp(x)*cos(a*x + 2*x)/((a + 2)^2 + 1) + exp(x)*sin(a*x + 2*x)/((a + 2)^2 + 1)"
  // Here it comes around as I = I, which says nothing.
  "ln(cos(x))"            => "integral(ln(cos(x)), x)"
  "x*sin(x)/cos(x)"       => "integral(x*sin(x)/cos(x), x)"
}

test "a problem that comes around is noticed, however its factors are written" {
  text = each("a^x*sin(a*x)", "2^x*exp(x)*sin(x)", "x^3*cos(a*ln(2*x))")
  expect not integrated(text).contains("integral")
}

test "a wave that grows steadily is always solved, in a few steps" (seed: u64) {
  var rng = random.new(seed)
  formula = samples.growing_wave(edit rng)
  answer = integrate(formula, "x", max_steps: 40)
  expect answer.is_complete()
  _ = check_answer(formula, answer, samples.points(edit rng))
}

// An answer with a corner isn't kept if its derivative would have a gap there.
test integrated {
  "x*(sqrt(x^2) + 1)^2"                  => "x^4/4 + x^2/2 + 2*(x^2)^(3/2)/3"
  "x*sqrt(sqrt(x^2) + 1)"                => "integral(x*((x^2)^(1/2) + 1)^(1/2), x)"
  "x*cos(sqrt(x^2))"                     => "(x^2)^(1/2)*sin((x^2)^(1/2)) + cos((x^2)^(1/2))"
  "2*x*sqrt(x^2 + a)*exp(sqrt(x^2 + a))" => "2*(a + x^2)*exp((a + x^2)^(1/2)) - 4*(a + x^2)^(1/2)*exp((a + x^2)^(1/2)) + 4*exp((a + x^2)^(1/2))"
}

// A corner that's only there for one value of a parameter is ruled out by a condition.
test integrated {
  "x/(1 + sqrt(x^2 + a^2))" => "(a^2 + x^2)^(1/2) - ln((a^2 + x^2)^(1/2) + 1), if a != 0"
  "x/sqrt(x^2 + a^2)"       => "(a^2 + x^2)^(1/2)"
}

expect integrated("x*ln(1 + sqrt(x^2 + a^2))").ends_with(", if a != 0")

// Here a substitution would need the condition, but a later rule doesn't.
expect not integrated("x*(sqrt(x^2 + a^2) + 1)^2").contains("if")

// The _ stands for the constant.
const bases_with_constant: List<Text> = [
  "x^2 + _", "_ - x^2", "(x - 1)^2 + _", "b*x^4 + _", "ln(x)^2 + _", "sin(x)^2 + _^2",
  "x^4 + x^2 + _^2", "b*(x^2 + _^2)",
]

test "a root's formula is solved with a parameter in place of a number, for every value but 0" (
  seed: u64,
) {
  var rng = random.new(seed)
  base = bases_with_constant[rng.below(bases_with_constant.size)].replace(
    "_",
    ["a", "(a^2)", "(a*b)"][rng.below(3)],
  )
  outer = ["1/(1 + _)", "ln(1 + _)", "sqrt(1 + _)", "_^2*sin(_)", "ln(2 + _)^2"][rng.below(5)]
  formula = parse(outer.replace("_", "sqrt({base})")).times(differentiate(parse(base), "x"))

  answer = integrate(formula, "x")
  expect answer.is_complete()
  for (a, b) in [(1.0, 0.75), (-1.0, 2.0), (-2.0, -0.5), (0.5, -1.0)] {
    point = Point.of_pairs([("a", a), ("b", b)])
    expect answer.conditions.all(condition => condition.holds_at(point) == true)
  }

  inside = samples.corner_points().filter(point => model.is_inside_domain(formula, "x", point))
  _ = check_answer(formula, answer, samples.points(edit rng) + inside)
}

// A gap does no harm if the integrand has it too, or if its domain ends there.
test integrated {
  "x/sqrt(x^2)"                   => "(x^2)^(1/2)"
  "x*(x^2)^a"                     => "(x^2)^(a + 1)/(2*(a + 1)), if a + 1 != 0"
  "1/(sqrt(x) + 1)"               => "2*x^(1/2) - 2*ln(x^(1/2) + 1)"
  "cos(x)/(sqrt(sin(x)) + 1)"     => "-2*ln(sin(x)^(1/2) + 1) + 2*sin(x)^(1/2)"
  "x/(sqrt(1 - x^2) + 1)"         => "-(-x^2 + 1)^(1/2) + ln((-x^2 + 1)^(1/2) + 1)"
  "exp(x)/(sqrt(exp(x) - 1) + 1)" => "2*(exp(x) - 1)^(1/2) - 2*ln((exp(x) - 1)^(1/2) + 1)"
}

test "the derivation shows where the problem came around" {
  expect "{integrate(parse("exp(x)*sin(x)"), "x").derivation}" == """
    integral(exp(x)*sin(x), x) = exp(x)*sin(x)/2 - exp(x)*cos(x)/2  [solve for the integral, dividing by 2]
      integral(exp(x)*sin(x), x) = exp(x)*sin(x) - exp(x)*cos(x) - integral(exp(x)*sin(x), x)  [by parts, differentiating sin(x) and integrating exp(x)]
        integral(exp(x), x) = exp(x)  [table, exponential]
        integral(exp(x)*cos(x), x) = exp(x)*cos(x) + integral(exp(x)*sin(x), x)  [by parts, differentiating cos(x) and integrating exp(x)]
          integral(exp(x), x) = exp(x)  [table, exponential]
          integral(-exp(x)*sin(x), x) = -integral(exp(x)*sin(x), x)  [constant factor -1]
            integral(exp(x)*sin(x), x)  [came around again]
    """
}

const rule_examples: List<Text> = [
  "a", "x + 1", "2*x", "(x + 1)^2*x^a", "sin(x)^2/cos(x)^2", "sin(x)^2", "x*cos(x^2)", "x*exp(x)",
  "exp(x)*sin(x)", "x^x", "x", "1/x", "exp(x)", "ln(x)", "sin(x)", "cos(x)", "1/cos(x)", "1/sin(x)",
  "1/cos(x)^2", "1/sin(x)^2", "x/(x + 1)", "1/(x^2 - 1)", "1/(x^2 + 1)", "(x + 1)/(x^2 + 1)",
  "ln(x^3)",
]

test "each rule is printed under its own name" {
  expect rule_examples.map(text => "{derivation_of(text).rule}").join("\n") == """
    constant
    sum
    constant factor 2
    multiply out
    sin^2 + cos^2 = 1
    product of sines and cosines to a sum
    substitute u = x^2
    by parts, differentiating x and integrating exp(x)
    solve for the integral, dividing by 2
    unsolved, no rule that was tried worked
    power rule
    table, 1/u
    table, exponential
    table, ln(u)
    table, sin(u)
    table, cos(u)
    table, 1/cos(u)
    table, 1/sin(u)
    table, 1/cos(u)^2
    table, 1/sin(u)^2
    drop the added constant
    partial fractions
    table, 1/(u^2 + c^2)
    take out the derivative of ln(x^2 + 1)/2
    tidy the logarithms
    """
}

test "the check of the rules refuses a true step with another rule, or other steps below it" {
  var rng = random.new(1)
  points = samples.points(edit rng)
  steps = rule_examples.map(text => derivation_of(text))
  for step in steps {
    expect rules.check(step, points) succeeds
    for other in steps {
      if other.rule != step.rule {
        expect rules.check(Derivation { ..step, rule: other.rule }, points) fails _
      }

      if other.steps != step.steps {
        expect rules.check(Derivation { ..step, steps: other.steps }, points) fails _
      }
    }
  }
}

test "the limits on powers, nesting and steps are where NOTES.md and README.md put them" {
  expect derivation_of("x*(x + 1)^20").rule == :multiply_out
  expect derivation_of("x*(x + 1)^21").rule is :substitution(_, _)
  expect derivation_of("x^29*(x + 1)^30").rule is :substitution(_, _)
  expect derivation_of("x^30*(x + 1)^30").rule == :multiply_out
  expect derivation_of("x^501*exp(x)").rule == :unsolved(:too_deep)
  expect default_max_steps == 2_000
}

test "a new variable isn't one of the caller's names" {
  answer = integrate(parse("u*cos(u^2 + w)"), "u")
  expect "{answer}" == "sin(u^2 + w)/2" and "{answer.derivation.rule}" == "substitute u2 = u^2 + w"
}

expect "{integrate(parse("x*(x^2 + 1)^u"), "x")}" == "(x^2 + 1)^(u + 1)/(2*(u + 1)), if u + 1 != 0"

test "an answer with a mark can be differentiated, or integrated again" {
  first = integrate(parse("x + exp(x^2)"), "x").formula
  expect differentiate(first, "x") == simplified("x + exp(x^2)")
  expect "{integrate(first, "x")}" == "x^3/6 + integral(integral(exp(x^2), x), x)"
  expect "{integrate(first, "y")}" == "y*(x^2/2 + integral(exp(x^2), x))"
}

test "an answer lists what it left unsolved" {
  answer = integrate(parse("sin(t)/t + x"), "t")
  expect not answer.is_complete() and answer.unsolved() == [simplified("integral(sin(t)/t, t)")]
  expect integrate(parse("sin(t)/t"), "x").is_complete()
}

test "a mark is listed once, wherever it stands" {
  mark = simplified("integral(exp(y^2), y)")
  formula = parse(each("sin({mark})", "2^{mark}", "{mark}^2", "a*exp(y^2) + b*exp(y^2)"))
  variable = if formula.mentions("a") { "y" } else { "x" }
  answer = integrate(formula, variable)
  expect answer.unsolved() == [mark] and not answer.is_complete()
}

test "no rule is tried on an integrand that came with a mark" {
  answer = integrate(parse("ln(x)*integral(exp(x^2), x)"), "x")
  expect answer.derivation.rule == :unsolved(:no_rule) and answer.steps_used == 0
}

test "a condition can be tested at a point" {
  conditions = integrate(symbol("a").pow(symbol("x")), "x").conditions
  for (a, expected) in [(2.0, [true, true]), (1.0, [true, false]), (0.0, [false, true])] {
    expect conditions.filter_map(condition => condition.holds_at(Point.of_pairs([("a", a)])))
      == expected
  }

  expect conditions[0].holds_at(Point()) is none
}

test "a condition doesn't hold at the value that it rules out" {
  (text, condition, k) = each(
    ("sin(k*x/5)*sin(3*x/5)", "k/5 - 3/5 != 0", 3.0),
    ("sin(k*x/5)*sin(3*x/5)", "k/5 + 3/5 != 0", -3.0),
    ("exp(k*x/100 - 0.35*x)", "k/100 - 7/20 != 0", 35.0),
    ("x^(k/10 - 1.3)", "k/10 - 3/10 != 0", 3.0),
    ("exp(3*k*x - 0.3*x)", "3*k - 3/10 != 0", 0.1),
    ("exp(x*ln(k) - 3*x*ln(5))", "3*ln(5) - ln(k) != 0", 125.0),
    ("(k/10 - 0.3)^x", "k/10 - 3/10 > 0", 3.0),
    ("exp(k*x - 0.35*x)", "k - 7/20 != 0", 0.35),
  )
  expect condition_holds(text, [("k", k)], condition) == false
}

test "a condition holds where its value is small, but clearly not 0" {
  any_size = each(1e-30, 5e-324, F64.max_value())
  expect condition_holds("exp(k*x)", [("k", any_size)], "k != 0") == true

  nearly_equal = each(0.350000001, 0.35 - 1e-15)
  expect condition_holds("exp(k*x - 0.35*x)", [("k", nearly_equal)], "k - 7/20 != 0") == true
}

test "every answer and every step differentiates back" (seed: u64) {
  var rng = random.new(seed)
  for _ in 0..10 {
    formula = samples.formula(edit rng, 2 + rng.below(2))
    _ = check_answer(formula, integrate(formula, "x"), samples.points(edit rng))
  }
}

test "an answer is still right when the steps run out" (seed: u64, max_steps: u8) {
  var rng = random.new(seed)
  formula = samples.formula(edit rng, 3)
  answer = integrate(formula, "x", max_steps % 32)
  expect answer.steps_used <= max_steps % 32
  _ = check_answer(formula, answer, samples.points(edit rng))
}

test "every answer to an exercise differentiates back" (seed: u64) {
  var rng = random.new(seed)
  for _ in 0..5 {
    formula = samples.exercise(edit rng)
    _ = check_answer(formula, integrate(formula, "x"), samples.points(edit rng))
  }
}

test "an answer differentiates back at a corner" (seed: u64) {
  var rng = random.new(seed)
  for _ in 0..3 {
    formula = samples.exercise_with_corner(edit rng)
    inside = samples.corner_points().filter(point => model.is_inside_domain(formula, "x", point))
    _ = check_answer(formula, integrate(formula, "x"), inside)
  }
}

test "an answer differentiates back once its logarithms are tidied" (seed: u64) {
  var rng = random.new(seed)
  for _ in 0..3 {
    formula = samples.exercise_with_logarithm(edit rng)
    inside = samples.corner_points().filter(point => model.is_inside_domain(formula, "x", point))
    _ = check_answer(formula, integrate(formula, "x"), samples.points(edit rng) + inside)
  }
}

// Marking everything as unsolved, or stating conditions that never hold, would pass the tests
// above.
test "most exercises are solved, under conditions that the model can confirm them in" {
  var rng = random.new(7), confirmed = 0
  for _ in 0..200 {
    formula = samples.exercise(edit rng)
    answer = integrate(formula, "x")
    points = check_answer(formula, answer, samples.points(edit rng))
    if answer.is_complete() and points > 0 { confirmed += 1 }
  }

  expect confirmed >= 110
}
