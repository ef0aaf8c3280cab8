// Reads a formula from text, in the notation that it's printed in.

import big { Integer }
import scan { Scanner }
import ./expression { Expression, Function, whole }
import ./fraction { Fraction }

// Parsing is recursive, so text from outside mustn't be able to use up the stack.
const max_nesting = 2_500

const digits = ascii_set("0123456789")
const name_bytes = ascii_set_where(c => c is 'a'..='z' | 'A'..='Z' | '0'..='9' | '_')

pub fn parse(text: Str) -> Expression fails scan.ParseError {
  var input = scan.new(text)
  formula = parse_sum(edit input) catch TooDeep(_) {
    fail input.error("the formula is nested too deeply")
  }

  input.expect_end()
  formula
}

// allow(deep-input): Horner's form nests as deep as its degree, and a test reaches the limit.
fn parse_sum(edit input: Scanner) -> Expression {
  var terms: List<Expression> = [parse_product(edit input)]
  loop {
    if input.eat_token("+") {
      terms.push(parse_product(edit input))
    } else if input.eat_token("-") {
      terms.push(parse_product(edit input).negated())
    } else {
      return if terms.size == 1 { terms.remove(0) } else { :sum(terms) }
    }
  }
}

fn parse_product(edit input: Scanner) -> Expression {
  var factors: List<Expression> = [parse_power(edit input)]
  loop {
    if input.eat_token("*") {
      factors.push(parse_power(edit input))
    } else if input.eat_token("/") {
      factors.push(parse_power(edit input).pow(whole(-1)))
    } else {
      return if factors.size == 1 { factors.remove(0) } else { :product(factors) }
    }
  }
}

// -x^2 is -(x^2), and a^b^c is a^(b^c).
fn parse_power(edit input: Scanner) -> Expression {
  max_depth max_nesting

  if input.eat_token("-") { return parse_power(edit input).negated() }

  base = parse_operand(edit input)
  if input.eat_token("^") { base.pow(parse_power(edit input)) } else { base }
}

fn parse_operand(edit input: Scanner) -> Expression {
  if input.eat_token("(") { return parse_until(edit input, ")") }
  if input.skip_to_token() is some(byte) and byte.is_digit() { return parse_number(edit input) }

  start = input.offset()
  name = parse_name(edit input)
  if name == "ln" and input.eat_token("|") { return :call(:ln_abs, parse_until(edit input, "|")) }
  if not input.eat_token("(") { return :symbol(name) }

  if name == "sqrt" {
    return parse_until(edit input, ")").pow(whole(1).over(whole(2)))
  }

  if name == "integral" {
    integrand = parse_until(edit input, ",")
    variable = parse_name(edit input)
    input.expect_token(")")
    return :integral(integrand, variable)
  }

  function = Function.from_name(name) else fail input.error_at(start, "unknown function {name}")
  :call(function, parse_until(edit input, ")"))
}

fn parse_until(edit input: Scanner, closer: Str) -> Expression {
  inner = parse_sum(edit input)
  input.expect_token(closer)
  inner
}

fn parse_name(edit input: Scanner) -> Text {
  if input.skip_to_token() is not some('a'..='z' | 'A'..='Z' | '_') {
    fail input.error("expected a name, a number or (")
  }

  input.eat_while(name_bytes)
}

// A decimal is read exactly, so 0.1 is 1/10.
fn parse_number(edit input: Scanner) -> Expression {
  before_point = input.eat_while(digits)
  has_point = input.eat(".")
  after_point = input.eat_while(digits)
  if has_point and after_point.is_empty() { fail input.error("expected a digit") }

  all_digits = "{before_point}{after_point}"
  numerator = Integer.parse_decimal(all_digits, all_digits.size) else panic("these are digits")
  denominator = Integer.from_int(10).pow(after_point.size)
  :number(Fraction.of(numerator, denominator) else panic("a power of 10 isn't 0"))
}
