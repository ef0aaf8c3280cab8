// What's known of the values at which the caller's formula has a value.

import ./algebra { one, simplify }
import ./budget { Effort }
import ./coefficient { Coefficient }
import ./condition { Condition }
import ./expression { Expression, whole }
import ./inequalities { Inequality }
import ./multinomial { Multinomial }
import ./signs
import ./trial_points { TrialPoints }

// A question is given up after this much arithmetic. It isn't taken from the budget, where it could
// cost a formula the steps that solve it.
const max_operations = 50_000

// This many points are tried before any of that arithmetic.
const trials = 100

const half = algebra.quotient(one, whole(2))

pub data Domain {
  // It's as the caller wrote it, since simplifying may give it a value at more points.
  formula: Expression,
  variable: Text,
}

// It says that the formula has a value above 0, or if it isn't strict, one that's at least 0.
data Need { formula: Expression, is_strict: Bool }

// Whether the simplified constant is positive nowhere in the domain while the others are. False
// means "not known".
pub fn Domain.rules_out_positive(self, constant: Expression, others: [Expression] = []) -> Bool {
  var effort = Effort.of(max_operations)
  {
    needs = Set.of(needs_of(@formula, @variable, edit effort) + others.map(strict)).keys()
    if needs.is_empty() or are_met_somewhere(needs + [strict(constant)]) { return false }

    // One is usually enough, and many together may take too long.
    needs.any(need => contradict([need, strict(constant)], edit effort))
      or (needs.size > 1 and contradict(needs + [strict(constant)], edit effort))
  } catch _ {
    false
  }
}

// This only saves time. Finding no point shows nothing, since they may be met in a narrow range.
fn are_met_somewhere(needs: [Need]) -> Bool {
  conditions = needs.map(need => Condition.positive(need.formula))
  TrialPoints(needs.flat_map(need => need.formula.names()), :either_sign, trials)
    .any(values => conditions.all(each => each.holds_at(values) == true))
}

fn strict(formula: Expression) -> Need { Need { formula, is_strict: true } }

// Returns what the logarithms and the roots need. A power such as a^n needs nothing, since n may be
// whole.
// allow(may-not-terminate): it walks the tree.
fn needs_of(formula: Expression, variable: Str, edit effort: Effort) -> List<Need> {
  if formula is :integral(_, _) { return [] }

  var needs = formula.parts().flat_map(part => needs_of(part, variable, edit effort))
  if formula is :call(:ln, argument) { needs.push(strict(simplified(argument, edit effort))) }
  if formula is :power(base, written) and not signs.is_whole(written) {
    exponent = simplified(written, edit effort)
    is_root = exponent is :number(number) and not number.is_whole()
    if is_root or exponent.mentions(variable) {
      is_strict = is_root and algebra.starts_negative(exponent)
      needs.push(Need { formula: simplified(base, edit effort), is_strict })
    }
  }

  needs
}

fn simplified(formula: Expression, edit effort: Effort) -> Expression {
  effort.spend(formula.size())
  simplify(formula)
}

fn contradict(needs: [Need], edit effort: Effort) -> Bool {
  var known = Known {}
  for need in needs { known.add(need.formula, need.is_strict, edit effort) }
  inequalities.contradict(known.inequalities, edit effort)
}

// The atoms are those that the inequalities have.
data Known { inequalities: List<Inequality> = [], atoms: Set<Expression> = Set() }

// allow(may-not-terminate): each call takes effort.
fn Known.add(edit self, formula: Expression, is_strict: Bool, edit effort: Effort) {
  quotient = Coefficient.of(with_same_sign(formula), edit effort)
  var left = copy quotient.top
  for factor, times in quotient.bottom {
    if times % 2 == 1 { left = left.times(factor, edit effort) }
    @push(factor.times(factor, edit effort), is_strict: true, edit effort)
  }

  @push(left, is_strict, edit effort)
}

// Lowers each odd power, so that there's less to multiply out.
fn with_same_sign(formula: Expression) -> Expression {
  :product(algebra.factors_of(formula).map(factor => {
    :power(base, :number(exponent)) = factor else return copy factor
    is_odd = exponent.is_whole() and not exponent.is_even()
    if is_odd { base.pow(whole(exponent.numerator.sign())) } else { copy factor }
  }))
}

fn Known.push(edit self, take left: Multinomial, is_strict: Bool, edit effort: Effort) {
  for atom in left.atoms() {
    if @atoms.has(atom) { continue }

    @atoms.add(atom)
    if signs.is_never_negative(atom) { @add(atom, signs.is_positive(atom), edit effort) }
    for bound in never_negative_for(atom) { @add(bound, is_strict: false, edit effort) }
  }

  @inequalities.push(Inequality { left, is_strict })
}

// Returns what ties a function to its argument. It isn't simplified, so that the atom stays in it.
fn never_negative_for(atom: Expression) -> List<Expression> {
  match atom {
    :call(:exp, u) if u is :product([:number(number), ..]) and number.is_even() => {
      for_equal(atom, algebra.power(atom, half).pow(whole(2)))
    }
    :call(:exp, u) => for_exponential(atom, u)
    :call(:ln, u) => for_exponential(u, atom)
    :call(:sin | :cos, _) => [one.minus(atom.pow(whole(2)))]
    :power(base, exponent) if exponent == half => for_equal(atom.pow(whole(2)), base)
    :power(base, exponent) if signs.is_positive(base) and exponent is not :number(_) => {
      for_exponential(atom, exponent.times(algebra.call(:ln, base)))
    }
    else => []
  }
}

fn for_equal(a: Expression, b: Expression) -> List<Expression> { [a.minus(b), b.minus(a)] }

// If y = exp(u), then y >= 1 + u and 1/y >= 1 - u.
fn for_exponential(y: Expression, u: Expression) -> List<Expression> {
  [y.minus(one).minus(u), one.minus(y).plus(u.times(y))]
}
