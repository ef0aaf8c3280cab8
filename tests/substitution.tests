// Inner functions that stand beside their derivatives.

import random
import ../antiderivative { differentiate, integrate, parse }
import ../model { Point }
import ../samples
import ./answers { check_answer, first_rule, integrated }

// Substitution.
test integrated {
  "2*x*cos(x^2)"           => "sin(x^2)"
  "x/(x^2 + 1)"            => "ln(x^2 + 1)/2"
  "(x + 1)*exp(x^2 + 2*x)" => "exp(x^2 + 2*x)/2"
  "(6*x + 3)/(x^2 + x)^2"  => "-3/(x^2 + x)"
  "sin(x)/cos(x)"          => "-ln|cos(x)|"
  "ln(x)^3/x"              => "ln(x)^4/4"
  "1/(x*ln(x)*ln(ln(x)))"  => "ln|ln(ln(x))|"
  "exp(x)*exp(exp(x))"     => "exp(exp(x))"
  "exp(2*x)/(exp(x) + 1)"  => "exp(x) - ln(exp(x) + 1)"
  "exp(1/x)/x^2"           => "-exp(1/x)"
  "x*sqrt(x + 1)"          => "2*(x + 1)^(5/2)/5 - 2*(x + 1)^(3/2)/3"
  "x^3*sqrt(x^2 + 1)"      => "(x^2 + 1)^(5/2)/5 - (x^2 + 1)^(3/2)/3"
  "1/(x + sqrt(x))"        => "2*ln(x^(1/2) + 1)"
  "sin(x)^3"               => "cos(x)^3/3 - cos(x)"
  "sin(x)^2*cos(x)^3"      => "-sin(x)^5/5 + sin(x)^3/3"
  "x*exp(a*x^2)"           => "exp(a*x^2)/(2*a), if a != 0"
  "x^(a - 1)*cos(x^a)"     => "sin(x^a)/a, if a != 0"
  "x*(x^2 + 1)^5"          => "(x^2 + 1)^6/12"
  "x*(x + 1)^2"            => "x^4/4 + 2*x^3/3 + x^2/2"
  "x*(x + 1)^9999998"      => "(x + 1)^10000000/10000000 - (x + 1)^9999999/9999999"
}

// Simplifying multiplies a number into a sum, which mustn't hide the sum.
test integrated {
  "(2*x + 1)*(x^2 + x)*sin(sqrt(4)*(x^2 + x))" => "-(2*x^2 + 2*x)*cos(2*x^2 + 2*x)/4 + sin(2*x^2 + 2*x)/4"
}

test "an inner sum is spotted whatever number it's multiplied by" {
  inner = each("x^2 + x", "sin(x) + x", "x^3 - 2/x")
  multiple = "({each("sqrt(4)", "-3", "sqrt(1/4)", "sqrt(2)")}*({inner}))"
  outer = each("_*sin(M)", "M*cos(_)", "(M + 1)*exp(_)", "sin(_)*exp(M)", "_^2*ln(M)", "_*M^a")
  slope = differentiate(parse(inner), "x")
  text = "({slope})*{outer.replace("M", multiple).replace("_", "({inner})")}"
  expect not integrated(text).contains("integral")
}

// The inner function is a product or a quotient.
test integrated {
  "(2*x + 1)/(x*(x + 1))"              => "ln|x*(x + 1)|"
  "(ln(x) + 1)/(x*ln(x))^2"            => "-1/(x*ln(x))"
  "(1 - 2*x)*x*(1 - x)*exp(x*(1 - x))" => "x*(-x + 1)*exp(x*(-x + 1)) - exp(x*(-x + 1))"
  "exp(sin(x)/cos(x))/cos(x)^2"        => "exp(sin(x)/cos(x))"
}

// Its derivative may be written in another form than the product rule gives it.
test integrated {
  "x/((x - 1)*(x + 1))"                                     => "ln|(x - 1)*(x + 1)|/2"
  "(3*x^2 + 12*x + 11)/((x + 1)*(x + 2)*(x + 3))"           => "ln|(x + 1)*(x + 2)*(x + 3)|"
  "(x*ln(x) + x + 1)/(x*(x + 1)*ln(x))"                     => "ln|(x + 1)*ln(x)|"
  "x*exp(x)*exp((x - 1)*exp(x))"                            => "exp((x - 1)*exp(x))"
  "exp(sin(x)/(1 + cos(x)))/(1 + cos(x))"                   => "exp(sin(x)/(cos(x) + 1))"
  "exp((a*x + 1)/(b*x + 1))/(b*x + 1)^2"                    => "exp((a*x + 1)/(b*x + 1))/(a - b), if a - b != 0"
  "(cos(x)*(1 - x) + sin(x))*exp(sin(x)/(1 - x))/(1 - x)^2" => "exp(sin(x)/(-x + 1))"
  "(x^2/(x + 1) + 2*x*ln(x + 1))*x^2*ln(x + 1)*ln(x^2*ln(x + 1))" => "x^4*ln(x^2*ln(x + 1))*ln(x + 1)^2/2 - x^4*ln(x + 1)^2/4"
  // Here simplifying has merged the two, so it takes partial fractions.
  "1/(sin(x)*cos(x))"                                       => "-ln|sin(x) - 1|/2 - ln|sin(x) + 1|/2 + ln|sin(x)|"
}

test first_rule {
  "(2*x + 1)/(x*(x + 1))"              => "substitute u = x*(x + 1)"
  "(ln(x) + 1)/(x*ln(x))^2"            => "substitute u = x*ln(x)"
  "(1 - 2*x)*x*(1 - x)*exp(x*(1 - x))" => "substitute u = x*(-x + 1)"
  "exp(sin(x)/cos(x))/cos(x)^2"        => "substitute u = sin(x)/cos(x)"
}

test "the logarithm of a product has a value where the product is negative" {
  answer = integrate(parse("(2*x + 1)/(x*(x + 1))"), "x")
  expect answer.formula.value_at(Point.of_pairs([("x", -0.25)])) == (3.0 / 16.0).ln()
}

test "a product or a quotient beside its derivative is always solved" (seed: u64) {
  var rng = random.new(seed)
  formula = samples.exercise_with_product(edit rng)
  answer = integrate(formula, "x")
  expect answer.is_complete()
  _ = check_answer(formula, answer, samples.points(edit rng))
}

test "a new variable isn't one of the caller's names" {
  answer = integrate(parse("u*cos(u^2 + w)"), "u")
  expect "{answer}" == "sin(u^2 + w)/2" and "{answer.derivation.rule}" == "substitute u2 = u^2 + w"
}

expect "{integrate(parse("x*(x^2 + 1)^u"), "x")}" == "(x^2 + 1)^(u + 1)/(2*(u + 1)), if u + 1 != 0"
