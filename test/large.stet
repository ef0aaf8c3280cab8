// Runs large inputs through an optimized build, as a user of the package would.

import antiderivative { Expression, differentiate, integrate, parse, simplify, symbol, whole }
import tasks

data Failed { what: Text }

fn check(holds: Bool, what: Str) {
  if not holds { fail Failed { what } }
}

// A polynomial's value is quick to find exactly, without multiplying it out.
fn exact_value(formula: Expression, x: Int) -> Expression { simplify(replaced(formula, whole(x))) }

fn replaced(formula: Expression, value: Expression) -> Expression {
  match formula {
    :symbol(_) => copy value
    :sum(terms) => :sum(terms.map(term => replaced(term, value)))
    :product(factors) => :product(factors.map(factor => replaced(factor, value)))
    :power(base, exponent) => replaced(base, value).pow(copy exponent)
    else => copy formula
  }
}

fn check_polynomial(name: Str, formula: Expression) {
  answer = integrate(formula, "x", max_steps: 0)
  check(answer.is_complete() and answer.conditions.is_empty(), "{name} is complete")
  slope = differentiate(answer.formula, "x")
  for x in [-1, 1, 2] {
    check(exact_value(slope, x) == exact_value(formula, x), "{name} at {x}")
  }
}

// Nests the shape in its own _. The answer is short, so the memory mustn't grow with the square of
// the depth.
fn check_memory(shape: Str) {
  (before, after) = shape.cut('_')
  text = before.repeat(600) + "x" + (after else panic("a shape has a _")).repeat(600)
  limits = tasks.Limits { memory: 16 << 20 }
  is_complete = tasks.isolated(limits, f: () => integrate(parse(text), "x").is_complete())
  check(is_complete, "{shape} is complete")
}

// Twelve lines with numbers of about 100 digits, multiplied out.
fn long_bottom() -> Expression {
  var coefficients: List<Expression> = [whole(1)]
  for n in 1..=12 {
    (slope, offset) = (parse("7^118 + {n}"), parse("{n}*11^96 - 5"))
    raised = [whole(0)] + coefficients.map(each => each.times(slope))
    coefficients = List.filled_by(raised.size, at => {
      simplify(raised[at].plus((coefficients.get(at) else whole(0)).times(copy offset)))
    })
  }

  :sum(List.filled_by(13, n => coefficients[n].times(symbol("x").pow(whole(n)))))
}

fn check_quotient(name: Str, formula: Expression) {
  answer = integrate(formula, "x")
  check(answer.is_complete() and answer.conditions.is_empty(), "{name} is complete")
  slope = differentiate(answer.formula, "x")
  check(exact_value(slope, 2) == exact_value(formula, 2), "{name} at 2")
}

fn check_quotients() {
  check_quotient("a bottom with long numbers", parse("x^12 + 1").over(long_bottom()))
  check_quotient("40 lines", parse("1/({List.filled_by(40, n => "(x + {n})").join("*")})"))
  check_quotient("a quadratic to the power 1,000", parse("1/(x^2 + 1)^1000"))
  check_quotient("degree 80", parse("1/((x^2 + 1)^20*(x^2 + 4)^20)"))

  for text in [
    "1/(x^1000000 - 1)",
    "1/(x*(x + 1)^2000000)",
    "1/(x^2 + 1)^1000000",
    "1/(1 + exp(x))^2/(1 + exp(1000000*x))",
  ] {
    limits = tasks.Limits { memory: 1 << 20, cpu: :total(500ms) }
    rule = tasks.isolated(limits, f: () => integrate(parse(text), "x").derivation.rule)
    check(rule == :unsolved(:out_of_steps), "{text} promptly runs out of steps")
  }
}

// Tidying logarithms takes no steps, so it has to be quick however large the answer is.
fn check_logarithms() {
  roots = "1/sqrt(x^2 + a + ".repeat(200) + "x" + ")".repeat(200)
  for (name, text) in [
    ("300 rounds of parts", "ln(x^3)^300"),
    ("a long polynomial", "ln(x^3) + (x^2 + 1)^3000"),
    ("400 roots", "ln(x^3) + {List.filled_by(400, n => "x/sqrt(x^2 + a + {n})").join(" + ")}"),
    ("a mark with 200 roots", "sqrt(ln(x^2))/x + {roots}"),
  ] {
    limits = tasks.Limits { cpu: :total(5s) }
    rule = tasks.isolated(limits, f: () => integrate(parse(text), "x").derivation.rule)
    check(rule == :tidy_logarithms, "logarithms are promptly tidied with {name}")
  }
}

fn timed(text: Str) -> (Expression, Duration) {
  (formula, start) = (parse(text), Clock.monotonic())
  (integrate(formula, "x").formula, Clock.monotonic() - start)
}

// It has three tries, since the machine may be busy.
fn check_as_quick(with_fractions: Str, with_whole_numbers: Str) {
  name = with_fractions.first_bytes(40)
  for _ in 0..3 {
    (answer, time) = timed(with_fractions)
    (expected, usual_time) = timed(with_whole_numbers)
    check(answer == expected, "{name} has the same answer with whole numbers")
    if time <= usual_time * 3 { return }
  }

  fail Failed { what: "{name} takes at most three times as long as with whole numbers" }
}

fn check_fractions() {
  check_as_quick("(x^2/3 + x/7 + 1/2)^500", "(14*x^2 + 6*x + 21)^500/42^500")
  check_as_quick("(0.37*x^2 + 0.41*x + 0.22)^500", "(37*x^2 + 41*x + 22)^500/100^500")

  // These are the other ways that a long polynomial can be written. A # stands for "0." or nothing.
  lines = List.filled_by(400, n => "(#{11 + n % 89}*x + #{99 - n % 83})").join("*")
  for (shape, degree) in [
    (lines, 400),
    ("(#37*x^2 + #41)^300*(#23*x^2 + #77*x)^300", 600),
    ("(#37*x^2 + #63)^2000", 2000),
    ("((#37*x + #41)^2*x + (#23*x^2 + #11)^2)^150", 300),
    ("(#37*a*x + #41*x^2 + #22*a)^200", 200),
  ] {
    check_as_quick(shape.replace("#", "0."), "{shape.replace("#", "")}/100^{degree}")
  }

  var nested = "1", nested_whole = "1"
  for n in 1..=400 {
    nested = "(1 + (0.37*x + 0.41)*{nested})"
    nested_whole = "(100^{n} + (37*x + 41)*{nested_whole})"
  }

  check_as_quick("x*{nested}", "x*{nested_whole}/100^400")
}

fn main() {
  check_fractions()
  check_quotients()
  check_logarithms()
  x = symbol("x")
  check_polynomial(
    "20,000 terms",
    :sum(List.filled_by(20_000, n => whole(n + 3).times(x.pow(whole(n))))),
  )
  check_polynomial("a binomial", parse("(x^2 + 1)^5000"))
  check_polynomial("a trinomial", parse("(x^2 + x/2 + 1)^300"))

  var horner = copy x
  for n in 1..=1_000 { horner = horner.times(x).plus(whole(n)) }
  check_polynomial("Horner's form", horner)

  // These are Horner's form, a series, Newton's form, and one with a parameter.
  for shape in ["(1 + x*_)", "(1 - _*x^2/2)", "(1 + (x - 1)*_)", "(a + x + x^2*_)"] {
    check_memory(shape)
  }

  // These terms' common denominator would be thousands of times as long as their own.
  series = List.filled_by(3_000, n => "x^{n}/(10^30 + {n})").join(" + ")
  is_complete = tasks.isolated(tasks.Limits { memory: 32 << 20 }, f: () => {
    integrate(parse("(x + 1)*({series})"), "x").is_complete()
  })

  check(is_complete, "a series with many denominators is complete")

  // A high power inside a sum is kept whole, so this is quick and small.
  formula_with_power = parse("x*(1 - (1 - x)^30000)")
  limits = tasks.Limits { memory: 1 << 20, cpu: :total(500ms) }
  size = tasks.isolated(limits, f: () => integrate(formula_with_power, "x").formula.size())
  check(size < 30, "a high power inside a sum has a short answer")

  // This takes as many nested rules as the search allows.
  formula = simplify(parse("x^500*exp(x)"))
  check(differentiate(integrate(formula, "x").formula, "x") == formula, "500 rounds of parts")

  // Each of these would take hours if some rule didn't pay for its work.
  for text in [
    "(x^3 + x^2 + x + a)^900/x",
    "ln(x)*(x^2 + x + 1)^999999",
    "x*sin(x)^1000000000",
    "1/((x - (a + b + c + d + e)^12)^3*(x^2 + 1))",
    List.filled_by(40, n => "sin(2^{n}*x)").join("*"),
    List.filled_by(40, n => "(x^(2^{n}) + 1)").join("*") + "/x",
  ] {
    answer = integrate(parse(text), "x")
    check(answer.derivation.rule == :unsolved(:out_of_steps), "{text} runs out of steps")
  }

  var nested = copy x
  for _ in 0..2_000 { nested = nested.sin() }
  check(not integrate(nested, "x").is_complete(), "a deep formula is marked")
}
