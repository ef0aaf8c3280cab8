// Shows that some inequalities can't all hold, by getting rid of one unknown at a time. It's exact,
// and only ever derives what follows from them, so it may miss a contradiction but never invents
// one. Each atom of a multinomial is an unknown.

import ./algebra
import ./budget { Effort }
import ./expression { Expression }
import ./fraction { Fraction }
import ./multinomial { Multinomial }

// It says that the left side is above 0, or if it isn't strict, that it's at least 0.
pub data Inequality { left: Multinomial, is_strict: Bool }

// False means "not known".
pub fn contradict(take given: List<Inequality>, edit effort: Effort) -> Bool {
  Case { waiting: given }.is_impossible(edit effort)
}

// An inequality as a polynomial in the unknown. The sign is its leading coefficient's, and isn't 0.
data Row { known: Inequality, degree: Int, sign: Int }

data Case {
  // At first it's one that no inequality has.
  unknown: Expression = algebra.zero,
  // Each of these goes to `rows` if it has the unknown, and else to `others`.
  waiting: List<Inequality>,
  rows: List<Row> = [],
  others: Set<Inequality> = Set(),
  // The signs that this case assumes, for the factors of leading coefficients.
  signs: Map<Multinomial, Int> = Map(),
}

// allow(may-not-terminate): each round takes effort.
fn Case.is_impossible(take self, edit effort: Effort) -> Bool {
  var case = self
  loop {
    while case.waiting.pop() is some(next) {
      if next.left.to_number() is some(number) {
        if number.is_negative() or (number.is_zero() and next.is_strict) { return true }
      } else if case.place(next, edit effort) is some(unsettled) {
        case.waiting.push(next)
        effort.spend(3 * (case.waiting.size + case.rows.size + case.others.size))
        return [1, -1, 0].all(sign => case.assuming(unsettled, sign).is_impossible(edit effort))
      }
    }

    if case.rows.is_empty() {
      case.waiting = replace(edit case.others, Set()).keys()
      case.unknown = easiest_unknown(case.waiting, edit effort) else return false
    } else {
      case.lower_highest(edit effort)
    }
  }
}

// Returns a factor whose sign has to be settled first, if there's one.
fn Case.place(edit self, given: Inequality, edit effort: Effort) -> Multinomial? {
  // Each unknown that goes may double the numbers' length, so long ones cost more.
  numbers = given.left.numbers()
  effort.spend(numbers.sum(number => 1 + (number.bit_length() / 256).pow(2)))
  scale = Fraction.content(numbers).reciprocal() else panic("it isn't 0")
  known = Inequality { ..given, left: given.left.scaled(scale) }

  // A factor whose sign is assumed can go, except from the inequality that assumes it.
  for factor, sign in @signs {
    if sign != 0
        and known.left.over(factor, edit effort) is some(rest)
        and rest.to_number() is none {
      @waiting.push(Inequality { ..known, left: rest.scaled(Fraction.whole(sign)) })
      return none
    }
  }

  degree = known.left.degree_in(@unknown)
  if degree == 0 {
    @others.add(known)
    return none
  }

  leading = known.left.coefficient(@unknown, degree)
  factored = leading.factored(edit effort)
  var sign = factored.number.numerator.sign()
  for factor, times in factored.factors {
    sign *= (@signs.get(factor) else return factor).pow(times)
  }

  if sign == 0 {
    highest = leading.times(Multinomial.power(@unknown, degree), edit effort)
    @waiting.push(Inequality { ..known, left: known.left.plus(highest.negated(), edit effort) })
  } else {
    @rows.push_unique(Row { known, degree, sign })
  }

  none
}

fn Case.assuming(self, factor: Multinomial, sign: Int) -> Case {
  var case = copy self
  case.signs[factor] = sign
  is_strict = sign != 0
  if sign >= 0 { case.waiting.push(Inequality { left: factor, is_strict }) }
  if sign <= 0 {
    case.waiting.push(Inequality { left: factor.negated(), is_strict })
  }

  case
}

// It has the lowest degree, and is in the fewest inequalities.
fn easiest_unknown(given: [Inequality], edit effort: Effort) -> Expression? {
  unknowns = Set.of(given.flat_map(each => each.left.atoms())).keys()
  effort.spend(unknowns.size * given.size)
  unknowns.min_by(unknown => {
    degrees = given.map(each => each.left.degree_in(unknown))
    (degrees.max() else 0, degrees.count(degree => degree > 0))
  })
}

// Replaces the rows of the highest degree with what's left when their leading terms cancel, against
// each other or against a product of lower rows.
fn Case.lower_highest(edit self, edit effort: Effort) {
  degree = @rows.map(row => row.degree).max() else panic("there's a row")
  highest = @rows.filter(row => row.degree == degree)
  @rows.retain(row => row.degree < degree)
  var partners = @products(degree, edit effort)
  for row in take highest {
    effort.spend(partners.size)
    for other in partners {
      if other.sign != row.sign { @waiting.push(@canceled(row, other, edit effort)) }
    }

    // A parabola that opens downward only gets to 0 if it has real roots.
    if degree == 2 and row.sign < 0 {
      left = discriminant(row.known.left, @unknown, edit effort)
      @waiting.push(Inequality { left, is_strict: row.known.is_strict })
    }

    partners.push(row)
  }
}

fn discriminant(quadratic: Multinomial, unknown: Expression, edit effort: Effort) -> Multinomial {
  middle = quadratic.coefficient(unknown, 1)
  ends = quadratic.coefficient(unknown, 2).times(quadratic.coefficient(unknown, 0), edit effort)
  middle.times(middle, edit effort).plus(ends.scaled(Fraction.whole(-4)), edit effort)
}

// Returns what has this degree, among the even powers of the unknown, the rows, their products and
// the powers of lines.
fn Case.products(self, degree: Int, edit effort: Effort) -> List<Row> {
  effort.spend(i128(degree + @rows.size) * (degree + @rows.size))
  squares = List.filled_by(degree / 2 + 1, n => Row {
    known: Inequality { left: Multinomial.power(@unknown, 2 * n), is_strict: n == 0 },
    degree: 2 * n,
    sign: 1,
  })

  factors = squares + @rows
  var found = List<Row>()
  for at, a in factors {
    for b in factors[..at + 1] {
      if a.degree + b.degree != degree { continue }

      left = a.known.left.times(b.known.left, edit effort)
      known = Inequality { left, is_strict: a.known.is_strict and b.known.is_strict }
      found.push_unique(Row { known, degree, sign: a.sign * b.sign })
    }
  }

  if degree % 2 == 1 {
    for line in @rows.filter(row => row.degree == 1) {
      found.push(@raised(line, degree, edit effort))
    }
  }

  found
}

// An odd power keeps order, so a*u + b has the sign of (a*u)^n + b^n.
fn Case.raised(self, line: Row, degree: Int, edit effort: Effort) -> Row {
  (a, b) = (line.known.left.coefficient(@unknown, 1), line.known.left.coefficient(@unknown, 0))
  highest = a.pow(degree, edit effort).times(Multinomial.power(@unknown, degree), edit effort)
  left = highest.plus(b.pow(degree, edit effort), edit effort)
  Row { known: Inequality { left, is_strict: line.known.is_strict }, degree, sign: line.sign }
}

// Takes rows of one degree and opposite signs, and adds a positive multiple of each.
fn Case.canceled(self, a: Row, b: Row, edit effort: Effort) -> Inequality {
  first = a.known.left.times(b.leading_size(@unknown), edit effort)
  second = b.known.left.times(a.leading_size(@unknown), edit effort)
  Inequality {
    left: first.plus(second, edit effort),
    is_strict: a.known.is_strict or b.known.is_strict,
  }
}

// Returns the leading coefficient without its sign.
fn Row.leading_size(self, unknown: Expression) -> Multinomial {
  @known.left.coefficient(unknown, @degree).scaled(Fraction.whole(@sign))
}
