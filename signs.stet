// What a formula's shape shows about its sign, wherever it has a value. False means "not known".

import ./expression { Expression }
import ./fraction { Fraction }

// allow(may-not-terminate): it walks the tree.
pub fn is_positive(formula: Expression) -> Bool {
  match formula {
    :number(number) => number.is_positive()
    :sum(terms) => is_never_negative(formula) and terms.any(term => is_positive(term))
    :product(factors) => factors.all(factor => is_positive(factor))
    :power(_, :number(exponent)) if exponent.is_negative() => is_never_negative(formula)
    :power(base, _) => is_positive(base)
    :call(:exp, _) => true
    :call(:ln, :number(number)) => number.compare(Fraction.whole(1)) > 0
    else => false
  }
}

pub fn is_never_negative(formula: Expression) -> Bool {
  match formula {
    :number(number) => not number.is_negative()
    :sum(parts) | :product(parts) => parts.all(part => is_never_negative(part))
    :power(_, :number(exponent)) if exponent.is_even() or not exponent.is_whole() => true
    :power(base, _) => is_never_negative(base)
    else => is_positive(formula)
  }
}
