// Writes a tree as text, such as `x^2*ln(x)/2 - x^2/4`.

import ./expression { Expression }

// allow(may-not-terminate): it walks the tree.
pub fn text_of(formula: Expression) -> Text {
  match formula {
    :number(number) => "{number}"
    :symbol(name) => name
    :sum(terms) => sum_text(terms)
    :product(factors) => product_text(factors)
    :power(_, :number(exponent)) if exponent.is_negative() => product_text([formula])
    :power(base, exponent) => "{operand_text(base)}^{operand_text(exponent)}"
    :call(:ln_abs, argument) => "ln|{text_of(argument)}|"
    :call(function, argument) => "{function.name}({text_of(argument)})"
    :integral(integrand, variable) => "integral({text_of(integrand)}, {variable})"
  }
}

fn sum_text(terms: [Expression]) -> Text {
  if terms.is_empty() { return "0" }

  var text = text_of(terms[0])
  for term in terms[1..] {
    written = text_of(term)
    text += if written.strip_prefix("-") is some(rest) { " - {rest}" } else { " + {written}" }
  }

  text
}

// Signs go in front, and denominators and negative powers go below the line.
fn product_text(factors: [Expression]) -> Text {
  var above = List<Text>(), below = List<Text>(), is_negative = false
  for factor in factors {
    match factor {
      :number(number) => {
        if number.is_negative() { is_negative = not is_negative }
        if number.numerator.magnitude.to_u64() != 1 { above.push("{number.numerator.magnitude}") }
        if not number.is_whole() { below.push("{number.denominator}") }
      }
      :power(base, :number(exponent)) if exponent.is_negative() => {
        var text = operand_text(base)
        if exponent.to_int() != -1 { text += "^{operand_text(:number(exponent.negated()))}" }
        below.push(text)
      }
      :sum(_) | :product(_) => above.push("({text_of(factor)})")
      else => above.push(text_of(factor))
    }
  }

  sign = if is_negative { "-" } else { "" }
  numerator = if above.is_empty() { "1" } else { above.join("*") }
  match below {
    [] => "{sign}{numerator}"
    [only] => "{sign}{numerator}/{only}"
    else => "{sign}{numerator}/({below.join("*")})"
  }
}

// Writes a base or an exponent.
fn operand_text(operand: Expression) -> Text {
  is_bare = match operand {
    :number(number) => number.is_whole() and not number.is_negative()
    :symbol(_) | :call(_, _) | :integral(_, _) => true
    :sum(_) | :product(_) | :power(_, _) => false
  }

  if is_bare { text_of(operand) } else { "({text_of(operand)})" }
}
