// What a simplified formula's shape shows about its sign, and whether it's whole, wherever it has a
// value. False means "not known".

import ./algebra
import ./expression { Expression }
import ./fraction { Fraction }

// allow(may-not-terminate): it walks the tree.
pub fn is_positive(formula: Expression) -> Bool {
  match formula {
    :number(number) => number.is_positive()
    :sum(terms) if terms is [.., :number(number)] and number.is_negative() => {
      others = terms[..terms.size - 1]
      others.any(term => outweighs(term, number)) and others.all(term => is_never_negative(term))
    }
    :sum(terms) => is_never_negative(formula) and terms.any(term => is_positive(term))
    :product(factors) => factors.all(factor => is_positive(factor))
    :power(_, :number(exponent)) if exponent.is_negative() => is_never_negative(formula)
    :power(base, _) => is_positive(base)
    :call(:exp, _) => true
    :call(:ln, :number(number)) => number.compare(Fraction.whole(1)) > 0
    else => false
  }
}

// Whether the term is so large that adding the number leaves it positive, as in 2^70000 - 1.
fn outweighs(term: Expression, number: Fraction) -> Bool {
  (multiple, powers) = algebra.split_number(term)
  powers.all(power => is_long_power(power))
    and multiple.times(Fraction.whole(Int.max_value())).plus(number).is_positive()
}

// Such a power would have been worked out, unless it were far above any Int.
fn is_long_power(formula: Expression) -> Bool {
  formula is :power(:number(base), :number(exponent))
    and base.is_whole()
    and base.is_positive()
    and exponent.is_whole()
    and exponent.is_positive()
}

// This knows 2^70000 to be whole, though it's too long to work out.
// allow(may-not-terminate): it walks the tree.
pub fn is_whole(formula: Expression) -> Bool {
  match formula {
    :number(number) => number.is_whole()
    :sum(parts) | :product(parts) => parts.all(part => is_whole(part))
    :power(base, exponent) => is_whole(base) and is_natural(exponent)
    else => false
  }
}

pub fn is_natural(formula: Expression) -> Bool { is_whole(formula) and is_positive(formula) }

pub fn is_never_negative(formula: Expression) -> Bool {
  match formula {
    :number(number) => not number.is_negative()
    :sum([.., :number(number)]) if number.is_negative() => is_positive(formula)
    :sum(parts) | :product(parts) => parts.all(part => is_never_negative(part))
    :power(_, :number(exponent)) if exponent.is_even() or not exponent.is_whole() => true
    :power(base, _) => is_never_negative(base)
    else => is_positive(formula)
  }
}
