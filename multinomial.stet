// Polynomials in the parameters, fully multiplied out. Any constant that isn't arithmetic, such as
// sqrt(2) or exp(a), counts as one more parameter, and is called an atom.

import ./algebra
import ./budget { Effort }
import ./expression { Expression, whole }
import ./fraction { Fraction }
import ./order

// The terms are in rising order, none of them is 0, and no two have the same powers.
pub type Multinomial { terms: List<Term> }

Multinomial is Equal

// The powers are in their atoms' order, and their exponents are positive.
data Term { number: Fraction, powers: List<Power> }
data Power { atom: Expression, exponent: Int }

pub fn Multinomial.number(take number: Fraction) -> Multinomial {
  Multinomial { terms: if number.is_zero() { [] } else { [Term { number, powers: [] }] } }
}

pub fn Multinomial.atom(take atom: Expression) -> Multinomial { Multinomial.power(atom, 1) }

pub fn Multinomial.power(take atom: Expression, exponent: Size) -> Multinomial {
  powers: List<Power> = if exponent == 0 { [] } else { [Power { atom, exponent }] }
  Multinomial { terms: [Term { number: Fraction.whole(1), powers }] }
}

pub fn Multinomial.is_zero(self) -> Bool { @terms.is_empty() }

// Whether it has an atom that's more than a symbol.
pub fn Multinomial.has_function(self) -> Bool {
  @terms.any(term => term.powers.any(power => power.atom is not :symbol(_)))
}

// Returns each term's atoms, with repeats.
pub fn Multinomial.atoms(self) -> List<Expression> {
  @terms.flat_map(term => term.powers.map(power => power.atom))
}

pub fn Multinomial.degree_in(self, atom: Expression) -> Int {
  @terms.map(term => term.exponent_of(atom)).max() else 0
}

// Returns what this power of the atom is multiplied by.
pub fn Multinomial.coefficient(self, atom: Expression, exponent: Int) -> Multinomial {
  var terms = @terms.filter(term => term.exponent_of(atom) == exponent)
  for edit term in terms { term.powers.retain(power => power.atom != atom) }
  Multinomial { terms }
}

// Returns the number in each term, with the highest term's last.
pub fn Multinomial.numbers(self) -> List<Fraction> { @terms.map(term => term.number) }

pub fn Multinomial.to_number(self) -> Fraction? {
  match @terms {
    [] => Fraction.whole(0)
    [only] if only.powers.is_empty() => copy only.number
    else => none
  }
}

pub fn Multinomial.expression(self) -> Expression {
  algebra.sum(@terms.map(term => {
    powers = term.powers.map(power => algebra.power(power.atom, whole(power.exponent)))
    algebra.product(powers + [:number(term.number)])
  }))
}

pub fn Multinomial.scaled(self, number: Fraction) -> Multinomial {
  require not number.is_zero()

  Multinomial { terms: @terms.map(term => Term { ..term, number: term.number.times(number) }) }
}

pub fn Multinomial.negated(self) -> Multinomial { @scaled(Fraction.whole(-1)) }

pub fn Multinomial.plus(self, other: Multinomial, edit effort: Effort) -> Multinomial {
  effort.spend(@terms.size + other.terms.size)
  collected(@terms + other.terms)
}

pub fn Multinomial.times(self, other: Multinomial, edit effort: Effort) -> Multinomial {
  effort.spend(@terms.size * other.terms.size)
  collected(@terms.flat_map(a => other.terms.map(b => a.times(b))))
}

pub fn Multinomial.pow(self, exponent: Size, edit effort: Effort) -> Multinomial {
  var total = Multinomial.number(Fraction.whole(1))
  for _ in 0..exponent { total = total.times(self, edit effort) }
  total
}

fn collected(take terms: List<Term>) -> Multinomial {
  terms.sort_with((a, b) => compare(a.powers, b.powers) < 0)
  var kept = List<Term>()
  for term in take terms {
    if edit kept.last() is some(last) and last.powers == term.powers {
      last.number = last.number.plus(term.number)
    } else {
      kept.push(term)
    }
  }

  kept.retain(term => not term.number.is_zero())
  Multinomial { terms: kept }
}

// Returns none unless it divides exactly.
// allow(may-not-terminate): each round takes effort.
pub fn Multinomial.over(self, divisor: Multinomial, edit effort: Effort) -> Multinomial? {
  highest = try divisor.terms.last()
  if @is_zero() { return copy self }

  // The lowest terms have to divide as well as the highest, and that's quick to see.
  _ = try @terms[0].over(divisor.terms[0])
  effort.spend(@terms.size)
  var rest = copy self, quotient = List<Term>()
  while rest.terms.last() is some(last) {
    next = try last.over(highest)
    rest.subtract(next, divisor.terms, edit effort)
    quotient.push(next)
  }

  quotient.reverse()
  Multinomial { terms: quotient }
}

// Subtracts the factor times each term.
fn Multinomial.subtract(edit self, factor: Term, terms: [Term], edit effort: Effort) {
  effort.spend(terms.size)
  opposite = Term { ..factor, number: factor.number.negated() }
  for term in terms {
    change = opposite.times(term)
    at = @terms.partition_point(each => compare(each.powers, change.powers) < 0)
    if at == @terms.size or @terms[at].powers != change.powers {
      @terms.insert(at, change)
    } else {
      @terms[at].number = @terms[at].number.plus(change.number)
      if @terms[at].number.is_zero() { _ = @terms.remove(at) }
    }
  }
}

// Returns none unless it's the square of another. Like a root by hand, it finds a term at a time.
// allow(may-not-terminate): each round takes effort.
fn Multinomial.square_root(self, edit effort: Effort) -> Multinomial? {
  first = try (try @terms.last()).square_root()
  lowest = try @terms[0].square_root()
  var rest = copy self, root = List<Term>(), doubled = List<Term>(), next = first
  loop {
    rest.subtract(next, copy doubled + [copy next], edit effort)
    doubled.push(Term { ..next, number: next.number.plus(next.number) })
    root.push(next)
    next = try (rest.terms.last() else break).over(doubled[0])
    if compare(next.powers, lowest.powers) < 0 { return none }
  }

  root.reverse()
  Multinomial { terms: root }
}

// It stands for the number times each factor to its power.
pub data Factored { number: Fraction, factors: Map<Multinomial, Int> }

// Takes out a number and each atom that all the terms have, and sees if what's left is a square.
// That's all the factoring that's done. Each factor has whole numbers, and a positive highest term.
// allow(may-not-terminate): each root has a lower degree.
pub fn Multinomial.factored(self, edit effort: Effort) -> Factored {
  require not @is_zero()

  effort.spend(@terms.size)
  highest = @terms[@terms.size - 1]
  size = Fraction.content(@numbers())
  number = if highest.number.is_negative() { size.negated() } else { size }
  var factors = Map<Multinomial, Int>()
  var common = Term { number, powers: [] }
  for power in highest.powers {
    exponent = @terms.map(term => term.exponent_of(power.atom)).min() else panic("it has terms")
    if exponent == 0 { continue }

    common.powers.push(Power { ..power, exponent })
    factors[Multinomial.atom(power.atom)] = exponent
  }

  if @terms.size == 1 { return Factored { number, factors } }

  terms = @terms.map(term => term.over(common) else panic("it's common to them all"))
  var rest = Multinomial { terms }, times = 1
  while rest.square_root(edit effort) is some(root) {
    rest = root
    times *= 2
  }

  factors[rest] = times
  Factored { number, factors }
}

fn Term.exponent_of(self, atom: Expression) -> Int {
  @powers.first_where(power => power.atom == atom)?.exponent else 0
}

fn Term.times(self, other: Term) -> Term {
  Term { number: @number.times(other.number), powers: merged(@powers, other.powers, 1) }
}

fn Term.over(self, other: Term) -> Term? {
  powers = merged(@powers, other.powers, -1)
  if powers.any(power => power.exponent < 0) { return none }
  Term { number: @number.times(try other.number.reciprocal()), powers }
}

fn Term.square_root(self) -> Term? {
  if @powers.any(power => power.exponent % 2 != 0) { return none }

  powers = @powers.map(power => Power { ..power, exponent: power.exponent / 2 })
  Term { number: try @number.root(2), powers }
}

// Adds b's exponents, times the sign, to a's.
fn merged(a: [Power], b: [Power], sign: Int) -> List<Power> {
  var powers = copy a
  for power in b {
    at = powers.partition_point(each => order.of_trees(each.atom, power.atom) < 0)
    if at < powers.size and powers[at].atom == power.atom {
      powers[at].exponent += sign * power.exponent
    } else {
      powers.insert(at, Power { ..power, exponent: sign * power.exponent })
    }
  }

  powers.retain(power => power.exponent != 0)
  powers
}

// The higher term has more of the first atom in which they differ. Multiplying both by a third term
// keeps that order, which dividing relies on.
fn compare(a: [Power], b: [Power]) -> Int {
  for at in 0..min(a.size, b.size) {
    by_atom = order.of_trees(b[at].atom, a[at].atom)
    if by_atom != 0 { return by_atom }
    if a[at].exponent != b[at].exponent { return a[at].exponent - b[at].exponent }
  }

  a.size - b.size
}
