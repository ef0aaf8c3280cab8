import ./formulas { simplified }

fn tidy(text: Str) -> Text { "{tidied(simplified(text), "x") else return "unchanged"}" }

// The base gets bars unless it has to be positive.
test tidy {
  "ln(x^3)"         => "3*ln(x)"
  "ln|x^3|"         => "3*ln|x|"
  "ln(1/x^2)"       => "-2*ln|x|"
  "ln|x^(2/3)|"     => "2*ln(x)/3"
  "ln(x^a)"         => "a*ln|x|"
  "ln(x^sqrt(2))"   => "2^(1/2)*ln|x|"
  "ln((x^2 + 1)^a)" => "a*ln(x^2 + 1)"
  "ln|a^x|"         => "x*ln(a)"
  "ln((x^2)^x)"     => "2*x*ln|x|"
}

// An exponent comes out wherever the logarithm stands.
test tidy {
  "sin(ln(x^3))"        => "sin(3*ln(x))"
  "2^ln(x^3)"           => "2^(3*ln(x))"
  "x*ln(ln(x^3)^2)"     => "2*x*ln|3*ln(x)|"
  "ln(x^ln(x^3))"       => "3*ln(x)^2"
  "ln(x*ln(2^x)/ln(2))" => "2*ln|x|"
}

// It stays in a logarithm without the variable, in a mark, and in a factor or a term of what's
// inside.
test tidy {
  "x*ln(a^3)"                => "unchanged"
  "ln((a^2)^x)"              => "x*ln(a^2)"
  "x + integral(ln(x^3), x)" => "unchanged"
  "ln(x^3*(x + 1)^2)"        => "unchanged"
  "ln(x^2 + 2*x + 1)"        => "unchanged"
}

// A constant factor goes, and leaves bars if it may be negative.
test tidy {
  "ln(2*x)"               => "ln(x)"
  "ln(a^2*x)/b"           => "ln(x)/b"
  "ln|2*x|"               => "ln|x|"
  "ln(-x)"                => "ln|x|"
  "ln(a*x*(x + 1))"       => "ln|x*(x + 1)|"
  "ln(a)*ln(a*(x^2 + 1))" => "ln(a)*ln(x^2 + 1)"
}

// Each rule may leave work for the other.
test tidy {
  "ln(2*x^3)"        => "3*ln(x)"
  "ln(a*x^3)"        => "3*ln|x|"
  "ln|b*exp(a*x)|/a" => "x"
  "ln(a*(b*x)^n)"    => "n*ln|x|"
  "ln(2^ln(3*x))"    => "ln(2)*ln(x)"
  "ln(2*ln(x^x)^2)"  => "2*ln|x*ln(x)|"
}

// Anywhere else the factor stays.
test tidy {
  "x*ln(2*x)"            => "unchanged"
  "ln(2*x)^2"            => "unchanged"
  "ln(2*x)*ln(3*x)"      => "unchanged"
  "sin(ln(2*x))"         => "unchanged"
  "(x + ln(2*x))/a"      => "unchanged"
  "ln(2*x + 2)"          => "unchanged"
  "x*ln(2*a)"            => "unchanged"
  "integral(ln(2*x), x)" => "unchanged"
  "ln((a*x)^x)"          => "x*ln(a*x)"
}
