// Integration by parts, and problems that come around again.

import random
import ../antiderivative { integrate, parse }
import ../samples
import ./answers { check_answer, integrated }

// Integration by parts.
test integrated {
  "x*exp(x)"          => "x*exp(x) - exp(x)"
  "x^2*sin(x)"        => "-x^2*cos(x) + 2*x*sin(x) + 2*cos(x)"
  "(x^2 + 1)*exp(-x)" => "-2*x*exp(-x) - (x^2 + 1)*exp(-x) - 2*exp(-x)"
  "x*ln(x)"           => "x^2*ln(x)/2 - x^2/4"
  "ln(x)^2"           => "x*ln(x)^2 - 2*x*ln(x) + 2*x"
  "x^a*ln(x)"         => "x^(a + 1)*ln(x)/(a + 1) - x^(a + 1)/(a + 1)^2, if a + 1 != 0"
  "x/cos(x)^2"        => "x*sin(x)/cos(x) + ln|cos(x)|"
  "x^3*exp(x^2)"      => "x^2*exp(x^2)/2 - exp(x^2)/2"
  "cos(sqrt(x))"      => "2*x^(1/2)*sin(x^(1/2)) + 2*cos(x^(1/2))"
}

// Substitution and parts work on the arctangent.
test integrated {
  "atan(x)"                    => "x*atan(x) - ln(x^2 + 1)/2"
  "atan(x)/(x^2 + 1)"          => "atan(x)^2/2"
  "exp(atan(2*x))/(4*x^2 + 1)" => "exp(atan(2*x))/2"
  "cos(x*atan(a))"             => "sin(x*atan(a))/atan(a), if a != 0"
}

// The problem comes around again.
test integrated {
  "exp(x)*sin(x)"         => "exp(x)*sin(x)/2 - exp(x)*cos(x)/2"
  "sin(ln(x))"            => "x*sin(ln(x))/2 - x*cos(ln(x))/2"
  "x*exp(x)*cos(x)"       => "x*exp(x)*sin(x)/2 + x*exp(x)*cos(x)/2 - exp(x)*sin(x)/2"
  "exp(a*x)*cos(b*x)"     => "a*exp(a*x)*cos(b*x)/(a^2 + b^2) + b*exp(a*x)*sin(b*x)/(a^2 + b^2), if a != 0"
  "exp(x)*sin((a + 2)*x)" => "-(a + 2)*exp(x)*cos(x*(a + 2))/((a + 2)^2 + 1) + exp(x)*sin(x*(a + 2))/((a + 2)^2 + 1)"
  "exp(x)*sin(a*x + 2*x)" => "-(a + 2)*exp(x)*cos(a*x + 2*x)/((a + 2)^2 + 1) + exp(x)*sin(a*x + 2*x)/((a + 2)^2 + 1)"
  // Here it comes around as I = I, which says nothing.
  "ln(cos(x))"            => "integral(ln(cos(x)), x)"
  "x*sin(x)/cos(x)"       => "integral(x*sin(x)/cos(x), x)"
}

test "a problem that comes around is noticed, however its factors are written" {
  text = each("a^x*sin(a*x)", "2^x*exp(x)*sin(x)", "x^3*cos(a*ln(2*x))")
  expect not integrated(text).contains("integral")
}

test "a wave that grows steadily is always solved, in a few steps" (seed: u64) {
  var rng = random.new(seed)
  formula = samples.growing_wave(edit rng)
  answer = integrate(formula, "x", max_steps: 40)
  expect answer.is_complete()
  _ = check_answer(formula, answer, samples.points(edit rng))
}

test "the derivation shows where the problem came around" {
  expect "{integrate(parse("exp(x)*sin(x)"), "x").derivation}" == """
    integral(exp(x)*sin(x), x) = exp(x)*sin(x)/2 - exp(x)*cos(x)/2  [solve for the integral, dividing by 2]
      integral(exp(x)*sin(x), x) = exp(x)*sin(x) - exp(x)*cos(x) - integral(exp(x)*sin(x), x)  [by parts, differentiating sin(x) and integrating exp(x)]
        integral(exp(x), x) = exp(x)  [table, exponential]
        integral(exp(x)*cos(x), x) = exp(x)*cos(x) + integral(exp(x)*sin(x), x)  [by parts, differentiating cos(x) and integrating exp(x)]
          integral(exp(x), x) = exp(x)  [table, exponential]
          integral(-exp(x)*sin(x), x) = -integral(exp(x)*sin(x), x)  [constant factor -1]
            integral(exp(x)*sin(x), x)  [came around again]
    """
}
