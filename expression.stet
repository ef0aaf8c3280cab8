// The tree of a formula, as callers build and read it. Nothing here simplifies.

import ./exact/meaning
import ./fraction { Fraction }
import ./printing

// `ln_abs` is the logarithm of the absolute value, which lets the integral of 1/x hold on both
// sides of 0.
pub type Function = exp | ln | ln_abs | sin | cos | atan

// Values are real numbers. A power of a negative base only has a value if its exponent is whole,
// and 0^0 is 1. An empty sum is 0, and an empty product is 1.
pub type Expression =
  | number(Fraction)
  | symbol(Text)
  | sum(List<Expression>)
  | product(List<Expression>)
  | power(Expression, Expression)
  | call(Function, Expression)
  // Marks a part that isn't integrated, and names its variable.
  | integral(Expression, Text)

pub Expression is Shown {
  fn text(self) -> Text { printing.text_of(self) }
}

pub fn whole(n: Int) -> Expression { :number(Fraction.whole(n)) }

// A chain of these calls makes one wide sum, and not a deep tree.
pub fn Expression.plus(take self, take other: Expression) -> Expression {
  match take self {
    :sum(terms) => :sum(terms + [other])
    first => :sum([first, other])
  }
}

pub fn Expression.times(take self, take other: Expression) -> Expression {
  match take self {
    :product(factors) => :product(factors + [other])
    first => :product([first, other])
  }
}

pub fn Expression.minus(take self, take other: Expression) -> Expression { @plus(other.negated()) }

pub fn Expression.over(take self, take other: Expression) -> Expression {
  @times(other.pow(whole(-1)))
}

pub fn Expression.negated(take self) -> Expression {
  match take self {
    :product(factors) => :product([whole(-1)] + factors)
    only => :product([whole(-1), only])
  }
}

pub fn Expression.pow(take self, take exponent: Expression) -> Expression { :power(self, exponent) }
pub fn Expression.exp(take self) -> Expression { :call(:exp, self) }
pub fn Expression.ln(take self) -> Expression { :call(:ln, self) }
pub fn Expression.sin(take self) -> Expression { :call(:sin, self) }
pub fn Expression.cos(take self) -> Expression { :call(:cos, self) }
pub fn Expression.atan(take self) -> Expression { :call(:atan, self) }

// Returns the direct parts of the tree, in order.
pub fn Expression.parts(self) -> List<read Expression> {
  match self {
    :number(_) | :symbol(_) => []
    :sum(parts) | :product(parts) => {
      var borrowed = List<read Expression>()
      for part in parts { borrowed.push(part) }
      borrowed
    }
    :power(base, exponent) => [base, exponent]
    :call(_, inner) | :integral(inner, _) => [inner]
  }
}

// Counts the tree's nodes.
// allow(may-not-terminate): it walks the tree.
pub fn Expression.size(self) -> Int { 1 + @parts().sum(part => part.size()) }

// Returns true if the test passes for the whole tree, or for any part of it.
pub fn Expression.has_part(self, matches: fn(Expression) -> Bool) -> Bool {
  matches(self) or match self {
    :number(_) | :symbol(_) => false
    :sum(parts) | :product(parts) => parts.any(part => part.has_part(matches))
    :power(base, exponent) => base.has_part(matches) or exponent.has_part(matches)
    :call(_, inner) | :integral(inner, _) => inner.has_part(matches)
  }
}

pub fn Expression.mentions(self, variable: Str) -> Bool {
  claim result == meaning.depends_on(self, variable)

  match self {
    :number(_) => false
    :symbol(name) => name == variable
    :sum(parts) | :product(parts) => {
      for part in parts {
        if part.mentions(variable) { return true }
      }

      false
    }
    :power(base, exponent) => base.mentions(variable) or exponent.mentions(variable)
    :call(_, argument) => argument.mentions(variable)
    :integral(integrand, name) => name == variable or integrand.mentions(variable)
  }
}

// Returns the name of each symbol and each mark's variable, with repeats.
pub fn Expression.names(self) -> List<Text> {
  match self {
    :number(_) => []
    :symbol(name) => [name]
    :sum(parts) | :product(parts) => parts.flat_map(part => part.names())
    :power(base, exponent) => base.names() + exponent.names()
    :call(_, argument) => argument.names()
    :integral(integrand, name) => integrand.names() + [name]
  }
}

// Returns the marked integrals in the tree, apart from any that are inside another.
pub fn Expression.marks(self) -> List<Expression> {
  match self {
    :number(_) | :symbol(_) => []
    :sum(parts) | :product(parts) => parts.flat_map(part => part.marks())
    :power(base, exponent) => base.marks() + exponent.marks()
    :call(_, argument) => argument.marks()
    :integral(_, _) => [self]
  }
}

// Works out the value in floating point, given a value for each symbol. Returns none if a symbol
// is missing, if there's a marked integral, or if some part has no real value or overflows.
pub fn Expression.value_at(self, values: Map<Text, F64>) -> F64? {
  value = match self {
    :number(number) => try number.to_float()
    :symbol(name) => try values.get(name)
    :sum(terms) => {
      var total = 0.0
      for term in terms { total += try term.value_at(values) }
      total
    }
    :product(factors) => {
      var total = 1.0
      for factor in factors { total *= try factor.value_at(values) }
      total
    }
    :power(base, exponent) => (try base.value_at(values)).pow(try exponent.value_at(values))
    :call(function, argument) => function.apply(try argument.value_at(values))
    :integral(_, _) => return none
  }

  if value.is_finite() { value } else { none }
}

internal fn Function.apply(self, argument: F64) -> F64 {
  match self {
    :exp => argument.exp()
    :ln => argument.ln()
    :ln_abs => argument.abs().ln()
    :sin => argument.sin()
    :cos => argument.cos()
    :atan => argument.atan()
  }
}
