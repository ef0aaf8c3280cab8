// Takes the added constant out of an antiderivative. Putting u = x + 1 back into u - ln|u| leaves
// one, for example.

import ./algebra { terms_of, zero }
import ./exact/meaning { depends_on }
import ./expression { Expression }

// Whether it's 0, or each of its terms has the variable in it.
pub spec fn is_absent(formula: Expression, variable: Str) -> Bool {
  match formula {
    :sum(terms) => every term in terms { depends_on(term, variable) }
    else => formula == zero or depends_on(formula, variable)
  }
}

// Takes a simplified formula. Returns none if it has no constant to drop.
// allow(may-not-terminate): it walks the tree.
pub fn dropped(formula: Expression, variable: Str) -> Expression? {
  claim is_absent(result else formula, variable)

  if not formula.mentions(variable) {
    return if formula == zero { none } else { zero }
  }

  has_constant = match formula {
    :sum(terms) => terms.any(term => {
      not term.mentions(variable) or opened(term, variable) is not none
    })
    else => opened(formula, variable) is not none
  }

  if not has_constant { return none }

  total = algebra.sum(terms_of(formula).map(term => opened(term, variable) else term))
  var kept = terms_of(total).filter(term => term.mentions(variable))
  match kept {
    [] => zero
    [only] if only is not :sum(_) => kept.remove(0)
    else => :sum(kept)
  }
}

// (a*x + 1)/a^2 has the constant 1/a^2 in it, and is x/a without that.
fn opened(term: Expression, variable: Str) -> Expression? {
  :product(factors) = term else return none
  if factors.count(factor => factor.mentions(variable)) != 1 { return none }

  inner = try factors.first_where(factor => factor is :sum(_) and factor.mentions(variable))
  scale = algebra.product(factors.filter(factor => factor != inner))
  algebra.distribute(scale, try dropped(inner, variable))
}
