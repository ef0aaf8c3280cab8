// Exact arithmetic on a polynomial's coefficients, which are quotients of polynomials in the
// parameters.

import ./algebra
import ./budget { Effort }
import ./condition { Condition }
import ./expression { Expression, whole }
import ./fraction { Fraction }
import ./multinomial { Multinomial }

// A higher power of a constant is kept whole, as an atom.
const max_opened_exponent = 12

// The bottom is kept as factors with their powers, so that they cancel when the top is a multiple
// of one, and each can be a condition of its own.
pub type Coefficient {
  pub readonly top: Multinomial,
  pub readonly bottom: Map<Multinomial, Int> = Map(),
}

Coefficient is Equal

// A formula divides by what turns out to be 0.
pub data DividesByZero {}

pub fn Coefficient.number(take number: Fraction) -> Coefficient {
  Coefficient { top: Multinomial.number(number) }
}

pub fn Coefficient.whole(n: Int) -> Coefficient { Coefficient.number(Fraction.whole(n)) }

// Takes a simplified constant.
// allow(may-not-terminate): it walks the tree.
pub fn Coefficient.of(constant: Expression, edit effort: Effort) -> Coefficient {
  match constant {
    :number(number) => Coefficient.number(number)
    :sum(terms) => {
      var total = Coefficient.whole(0)
      for term in terms {
        total = total.plus(Coefficient.of(term, edit effort), edit effort)
      }

      total
    }
    :product(factors) => {
      var total = Coefficient.whole(1)
      for factor in factors {
        total = total.times(Coefficient.of(factor, edit effort), edit effort)
      }

      total
    }
    :power(base, :number(exponent))
        if exponent.to_int() is some(n) and -max_opened_exponent <= n <= max_opened_exponent => {
      Coefficient.of(base, edit effort).pow(n, edit effort)
    }
    else => Coefficient { top: Multinomial.atom(constant) }
  }
}

pub fn Coefficient.expression(self) -> Expression {
  below = @bottom.map((factor, times) => algebra.power(factor.expression(), whole(-times)))
  algebra.product(below + [@top.expression()])
}

pub fn Coefficient.to_number(self) -> Fraction? {
  if @bottom.is_empty() { @top.to_number() } else { none }
}

// The simplifier knows more about atoms, such as that the square of sqrt(2) is 2.
pub fn Coefficient.is_zero(self) -> Bool {
  @top.is_zero() or (@top.has_function() and @top.expression() == algebra.zero)
}

pub fn Coefficient.negated(self) -> Coefficient { Coefficient { ..self, top: @top.negated() } }

pub fn Coefficient.plus(self, other: Coefficient, edit effort: Effort) -> Coefficient {
  bottom = common_bottom([self, other])
  top = @top_over(bottom, edit effort).plus(other.top_over(bottom, edit effort), edit effort)
  canceled(top, bottom, edit effort)
}

pub fn Coefficient.minus(self, other: Coefficient, edit effort: Effort) -> Coefficient {
  @plus(other.negated(), edit effort)
}

pub fn Coefficient.times(self, other: Coefficient, edit effort: Effort) -> Coefficient {
  first = canceled(copy @top, other.bottom, edit effort)
  second = canceled(other.top, @bottom, edit effort)
  top = first.top.times(second.top, edit effort)
  if top.is_zero() { return Coefficient { top } }

  var bottom = copy first.bottom
  for factor, times in second.bottom { bottom.get_or_insert(factor, 0) += times }
  Coefficient { top, bottom }
}

pub fn Coefficient.over(self, other: Coefficient, edit effort: Effort) -> Coefficient {
  @times(other.pow(-1, edit effort), edit effort)
}

pub fn Coefficient.pow(self, exponent: Int, edit effort: Effort) -> Coefficient {
  base = if exponent < 0 { @inverse(edit effort) } else { copy self }
  var total = Coefficient.whole(1)
  for _ in 0..exponent.abs() { total = total.times(base, edit effort) }
  total
}

fn Coefficient.inverse(self, edit effort: Effort) -> Coefficient {
  if @is_zero() { fail DividesByZero {} }

  below = @top.factored(edit effort)
  number = below.number.reciprocal() else panic("it isn't 0")
  Coefficient {
    top: Coefficient.number(number).top_over(@bottom, edit effort),
    bottom: below.factors,
  }
}

fn common_bottom(coefficients: [read Coefficient]) -> Map<Multinomial, Int> {
  var common = Map<Multinomial, Int>()
  for coefficient in coefficients {
    for factor, times in coefficient.bottom {
      edit most = common.get_or_insert(factor, 0)
      most = max(most, times)
    }
  }

  common
}

// Returns its top when it's written over a multiple of its bottom.
fn Coefficient.top_over(self, bottom: Map<Multinomial, Int>, edit effort: Effort) -> Multinomial {
  var top = copy @top
  for factor, times in bottom {
    for _ in (@bottom.get(factor) else 0)..times { top = top.times(factor, edit effort) }
  }

  top
}

fn canceled(
  take top: Multinomial,
  bottom: Map<Multinomial, Int>,
  edit effort: Effort,
) -> Coefficient {
  var rest = Coefficient { top }
  for factor, times in bottom {
    var left = times
    while left > 0 and rest.top.over(factor, edit effort) is some(quotient) {
      rest.top = quotient
      left -= 1
    }

    if left > 0 { rest.bottom[factor] = left }
  }

  rest
}

// It stands for outside^2*number*inside. The number is positive and whole, and the inside has no
// bottom.
pub data Square { outside: Coefficient, number: Fraction, inside: Coefficient }

pub fn Square.value(self, edit effort: Effort) -> Coefficient {
  scale = @outside.pow(2, edit effort).times(Coefficient.number(@number), edit effort)
  scale.times(@inside, edit effort)
}

// Whether the outside is its square root.
pub fn Square.is_exact(self) -> Bool {
  @number == Fraction.whole(1) and @inside.to_number() == Fraction.whole(1)
}

// Takes out the squares that are easy to find, and always all of one that's exact.
pub fn Coefficient.as_square(self, edit effort: Effort) -> Square {
  one = Coefficient.whole(1)
  if @is_zero() {
    return Square { outside: Coefficient.whole(0), number: Fraction.whole(1), inside: one }
  }

  var outside = copy one
  for factor, times in @bottom { outside.bottom[factor] = (times + 1) / 2 }

  found = @top_over(outside.pow(2, edit effort).bottom, edit effort).factored(edit effort)
  (root, number) = found.number.without_squares()
  outside = outside.times(Coefficient.number(root), edit effort)
  var inside = Coefficient.whole(if found.number.is_negative() { -1 } else { 1 })
  for factor, times in found.factors {
    base = Coefficient { top: factor }
    outside = outside.times(base.pow(times / 2, edit effort), edit effort)
    inside = inside.times(base.pow(times % 2, edit effort), edit effort)
  }

  Square { outside, number, inside }
}

// Returns the largest unit that it's easy to see they're all multiples of, with whole numbers and
// no bottom. The last one must not be 0, and its multiple has a positive highest term.
pub fn common_unit(coefficients: [Coefficient]) -> Coefficient {
  numbers = coefficients.flat_map(each => each.top.numbers())
  size = Fraction.content(numbers)
  number = if numbers[numbers.size - 1].is_negative() { size.negated() } else { size }
  var borrowed = List<read Coefficient>()
  for each in coefficients { borrowed.push(each) }
  Coefficient { top: Multinomial.number(number), bottom: common_bottom(borrowed) }
}

// Returns the conditions under which they all have a value, or none if one seems never to.
pub fn to_have_values(coefficients: [Coefficient]) -> List<Condition>? {
  var conditions = Set<Condition>()
  for factor in Set.of(coefficients.flat_map(each => each.bottom.keys())) {
    conditions.extend(try condition.to_divide_by(factor.expression()))
  }

  conditions.keys()
}
