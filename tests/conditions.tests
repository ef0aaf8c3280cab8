// The conditions that an answer states, and testing them at a point.

import ../antiderivative { integrate, symbol }
import ../model { Point }
import ./answers { answer_to, condition_holds, integrated }

// Conditions are stated, unless they're plainly true.
test integrated {
  "x^a"                   => "x^(a + 1)/(a + 1), if a + 1 != 0"
  "a^x"                   => "a^x/ln(a), if a > 0 and a - 1 != 0"
  "sin(a*b*x) + exp(a*x)" => "-cos(a*b*x)/(a*b) + exp(a*x)/a, if a != 0 and b != 0"
  "exp((a^2 + 1)*x)"      => "exp(x*(a^2 + 1))/(a^2 + 1)"
  "(1/2)^x"               => "(1/2)^x/ln(1/2)"
  "cos(sin(1)*x)"         => "sin(x*sin(1))/sin(1)"
  "cos(sin(a)*x)"         => "sin(x*sin(a))/sin(a), if sin(a) != 0"
  "cos(a^3*x)"            => "sin(a^3*x)/a^3, if a != 0"
  "(a^2)^x"               => "(a^2)^x/ln(a^2), if a^2 > 0 and a^2 - 1 != 0"
  "a^x*cos(a^x)"          => "sin(a^x)/ln(a), if a > 0 and a - 1 != 0"
}

// A rule isn't used if its condition could never hold.
test integrated {
  "2^x*(1/2)^x"                  => "integral((1/2)^x*2^x, x)"
  "(-2)^x*exp(x)"                => "integral((-2)^x*exp(x), x)"
  "x^(sqrt(2)*sqrt(8) - 5)"      => "integral(x^(2^(1/2)*8^(1/2) - 5), x)"
  "cos(x*(a*(b + 1) - a*b - a))" => "integral(cos(x*(-a*b + a*(b + 1) - a)), x)"
}

// That holds for a 0 inside a function, too.
test integrated {
  "cos(x*ln|-1|)"               => "x"
  "cos(x*sin(ln(2) + ln(1/2)))" => "integral(cos(x*sin(ln(1/2) + ln(2))), x)"
}

// A divisor that's only 0 for some parameters makes a condition.
test integrated {
  "3^x*exp(-a*x)"          => "3^x*exp(-a*x)/(-a + ln(3)), if a - ln(3) != 0"
  "cos((sqrt(a^2) - a)*x)" => "sin(x*(-a + (a^2)^(1/2)))/(-a + (a^2)^(1/2)), if a - (a^2)^(1/2) != 0"
}

test "a condition can be tested at a point" {
  conditions = integrate(symbol("a").pow(symbol("x")), "x").conditions
  for (a, expected) in [(2.0, [true, true]), (1.0, [true, false]), (0.0, [false, true])] {
    expect conditions.filter_map(condition => condition.holds_at(Point.of_pairs([("a", a)])))
      == expected
  }

  expect conditions[0].holds_at(Point()) is none
}

test "a condition doesn't hold at the value that it rules out" {
  (text, condition, k) = each(
    ("sin(k*x/5)*sin(3*x/5)", "k/5 - 3/5 != 0", 3.0),
    ("sin(k*x/5)*sin(3*x/5)", "k/5 + 3/5 != 0", -3.0),
    ("exp(k*x/100 - 0.35*x)", "k/100 - 7/20 != 0", 35.0),
    ("x^(k/10 - 1.3)", "k/10 - 3/10 != 0", 3.0),
    ("exp(3*k*x - 0.3*x)", "3*k - 3/10 != 0", 0.1),
    ("exp(x*ln(k) - 3*x*ln(5))", "3*ln(5) - ln(k) != 0", 125.0),
    ("(k/10 - 0.3)^x", "k/10 - 3/10 > 0", 3.0),
    ("exp(k*x - 0.35*x)", "k - 7/20 != 0", 0.35),
  )
  expect condition_holds(text, [("k", k)], condition) == false
}

test "a condition with no parameters doesn't hold if its formula is exactly 0" {
  text = "exp(x*sin(4*atan(1)))"
  expect "{answer_to(text).conditions}" == "[sin(4*atan(1)) != 0]"
  expect condition_holds(text, [], "sin(4*atan(1)) != 0") == false
}

test "a condition holds where its value is small, but clearly not 0" {
  any_size = each(1e-30, 5e-324, F64.max_value())
  expect condition_holds("exp(k*x)", [("k", any_size)], "k != 0") == true

  nearly_equal = each(0.350000001, 0.35 - 1e-15)
  expect condition_holds("exp(k*x - 0.35*x)", [("k", nearly_equal)], "k - 7/20 != 0") == true
}
