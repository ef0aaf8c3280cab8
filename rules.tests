// Checks that each step of a derivation follows from the steps below it, by the rule that it names.
// It compares formulas in the model, and calls none of the package's rules.

import ./derivation { Derivation, Entry, Rule }
import ./expression { Expression, Function, whole }
import ./formulas { replaced }
import ./model { Point }

pub data WrongRule { description: Text }

// `above` has the integrals that the steps further up are working on.
pub fn check(step: Derivation, points: [Point], above: [Expression] = []) fails WrongRule {
  usable = model.renamed(points, step.variable).filter(point => {
    _ = model.value_of(step.integrand, step.variable, point) catch _ { return false }
    not model.has_log_of_zero_to_zero(step.integrand, step.variable, point)
  })

  follows = follows_from_steps(step, usable, above) catch e {
    fail WrongRule { description: "{e.description}, in {step}" }
  }

  may_divide = step.rule is :lookup(_)
    | :substitution(_, _)
    | :solve_for_integral(_)
    | :partial_fractions
    | :reduction(_)
  if not follows or not (may_divide or has_root(step) or step.conditions.is_empty()) {
    fail WrongRule { description: "{step}" }
  }

  for below in step.steps { check(below, points, above + [mark_of(step)]) }
}

// Any rule that the search tries may state a condition to rule out a root's corner.
fn has_root(step: Derivation) -> Bool {
  step.rule is not :constant | :sum | :constant_factor(_) | :drop_constant | :unsolved(_)
    and step.rule != :tidy_logarithms
    and step.result.has_part(part => {
      part is :power(base, exponent)
        and base.mentions(step.variable)
        and not (exponent is :number(number) and number.is_whole())
    })
}

fn mark_of(step: Derivation) -> Expression { :integral(step.integrand, step.variable) }

// Returns false if the step has the wrong shape for its rule, and fails if it has a wrong value.
fn follows_from_steps(step: Derivation, points: [Point], above: [Expression]) -> Bool {
  x = step.variable
  if step.rule is not :substitution(_, _) and step.steps.any(below => below.variable != x) {
    return false
  }

  match step.rule {
    :constant if step.steps is [] => {
      _ = model.count_equal_values(step.integrand.times(:symbol(x)), step.result, points, x)
      not step.integrand.mentions(x)
    }
    :sum if step.integrand is :sum(terms) => {
      _ = model.count_equal_values(
        :sum(step.steps.map(each => each.result)),
        step.result,
        points,
        x,
      )
      step.steps.map(below => below.integrand) == terms.sorted_by(term => term.size())
    }
    :constant_factor(factor) if step.steps is [rest] => {
      _ = model.count_equal_values(step.integrand, factor.times(rest.integrand), points, x)
      _ = model.count_equal_values(factor.times(rest.result), step.result, points, x)
      factor != whole(1) and not factor.mentions(x)
    }
    :lookup(entry) if step.steps is [] => is_in_table(entry, step.integrand, x)
    :multiply_out | :pythagoras | :product_to_sum | :partial_fractions
        if step.steps is [rewritten] => {
      _ = model.count_equal_values(step.integrand, rewritten.integrand, points, x)
      rewritten.result == step.result
        and rewrites(step.rule, step.integrand, rewritten.integrand, x)
    }
    :substitution(u, inner) if step.steps is [changed] => {
      outer = replaced(changed.integrand, u, inner)
      _ = model.count_equal_slopes(step.integrand.over(outer), inner, x, points)
      _ = model.count_equal_values(replaced(changed.result, u, inner), step.result, points, x)
      changed.variable == u and not step.integrand.mentions(u) and not changed.integrand.mentions(x)
    }
    :by_parts(u, dv) if step.steps is [first, second] => {
      _ = model.count_equal_values(step.integrand, u.times(dv), points, x)
      _ = model.count_equal_slopes(second.integrand.over(first.result), u, x, points)
      _ = model.count_equal_values(
        u.times(first.result).minus(second.result),
        step.result,
        points,
        x,
      )
      first.integrand == dv
    }
    :reduction(known) if step.steps.size <= 1 => {
      rest = Expression.sum(step.steps.map(below => below.integrand))
      _ = model.count_equal_slopes(step.integrand.minus(rest), known, x, points)
      results = Expression.sum(step.steps.map(below => below.result))
      _ = model.count_equal_values(known.plus(results), step.result, points, x)
      (terms_of(step.integrand) + step.steps.flat_map(below => terms_of(below.integrand))).all(
        term => { is_partial_fraction(term, x) }
      )
    }
    :came_around if step.steps is [] => step.result == mark_of(step) and above.has(mark_of(step))
    :solve_for_integral(divisor) if step.steps is [equation] => {
      // If I = A + k*I, then A is the right side, less I, plus (1 - k)*I.
      own = mark_of(step)
      known = equation.result.minus(own).plus(divisor.times(own))
      _ = model.count_equal_values(known.over(divisor), step.result, points, x)
      mark_of(equation) == own
        and equation.result.marks().has(own)
        and not step.result.marks().has(own)
    }
    :tidy_logarithms if step.steps is [untidy] => {
      _ = model.count_equal_slopes(whole(0), untidy.result.minus(step.result), x, points)
      untidy.integrand == step.integrand
        and not is_tidy(untidy.result, x)
        and is_tidy(step.result, x)
        and Set.of(untidy.result.marks()) == Set.of(step.result.marks())
    }
    :drop_constant if step.steps is [with_constant] => {
      _ = model.count_equal_slopes(whole(0), with_constant.result.minus(step.result), x, points)
      with_constant.integrand == step.integrand
        and with_constant.result != step.result
        and varying_logarithms(step.result, x)
          .all(each => { varying_logarithms(with_constant.result, x).has(each) })
        and Set.of(with_constant.result.marks()) == Set.of(step.result.marks())
    }
    :unsolved(_) if step.steps is [] => step.result == mark_of(step)
    else => false
  }
}

// Whether its logarithms are written as a book has them.
pub fn is_tidy(formula: Expression, x: Str) -> Bool {
  for term in terms_of(formula) {
    [:call(:ln | :ln_abs, inside)] =
      factors_of(term).filter(factor => factor.mentions(x)) else continue
    if factors_of(inside).any(factor => not factor.mentions(x)) { return false }
  }

  varying_logarithms(formula, x).all(each => each is not :call(_, :power(_, _)))
}

// Returns the logarithms that have x in them, and aren't inside a mark.
fn varying_logarithms(formula: Expression, x: Str) -> List<Expression> {
  if formula is :integral(_, _) or not formula.mentions(x) { return [] }

  inside = formula.parts().flat_map(part => varying_logarithms(part, x))
  if formula is :call(:ln | :ln_abs, _) { [formula] + inside } else { inside }
}

fn is_in_table(entry: Entry, integrand: Expression, x: Str) -> Bool {
  (base, exponent) = as_power(integrand)
  match entry {
    :power => is_linear(base, x) and not exponent.mentions(x) and exponent != whole(-1)
    :reciprocal => is_linear(base, x) and exponent == whole(-1)
    :exponential => factors_of(integrand).all(factor => match factor {
      :call(:exp, growing) => is_linear(growing, x)
      :power(constant, growing) => not constant.mentions(x) and is_linear(growing, x)
      else => false
    })
    :arctangent => degree_of(base, x) == 2 and exponent == whole(-1)
    :logarithm => is_call(integrand, :ln, 1, x) or is_call(integrand, :ln_abs, 1, x)
    :sine => is_call(integrand, :sin, 1, x)
    :cosine => is_call(integrand, :cos, 1, x)
    :secant => is_call(integrand, :cos, -1, x)
    :cosecant => is_call(integrand, :sin, -1, x)
    :secant_squared => is_call(integrand, :cos, -2, x)
    :cosecant_squared => is_call(integrand, :sin, -2, x)
  }
}

// Whether the formula is function(a*x + b)^times.
fn is_call(formula: Expression, function: Function, times: Int, x: Str) -> Bool {
  (base, exponent) = as_power(formula)
  base is :call(found, argument)
    and found == function
    and is_linear(argument, x)
    and exponent == whole(times)
}

fn is_linear(formula: Expression, x: Str) -> Bool {
  varying = formula.parts().filter(part => part.mentions(x))
  has_linear_shape = formula is :sum(_) or (formula is :product(_) and varying.size == 1)
  formula == :symbol(x) or (has_linear_shape and varying.all(part => is_linear(part, x)))
}

// The two have the same value, so this only asks which identity leads from one to the other.
fn rewrites(rule: Rule, before: Expression, after: Expression, x: Str) -> Bool {
  match rule {
    :multiply_out => {
      has_no_new_wave = not after.has_part(part => {
        part is :call(:sin | :cos, _) and not before.has_part(earlier => earlier == part)
      })

      has_no_new_wave and sums_in(before, x).any(sum => not sums_in(after, x).has(sum))
    }
    :partial_fractions =>
      before != after and terms_of(after).all(term => is_partial_fraction(term, x))
    :pythagoras => factors_of(before).any(factor => {
      :power(:call(function, angle), :number(exponent)) = factor else return false
      partner = Expression.call(if function == :sin { :cos } else { :sin }, angle)
      square = Expression.sum([partner.pow(whole(2)).negated(), whole(1)])
      function is :sin | :cos
        and exponent.is_even()
        and not factors_of(after).has(factor)
        and after.has_part(part => part == square)
    })
    else => count_waves(before) > 1 and terms_of(after).all(term => {
      count_waves(term) <= 1 and sums_in(term, x).all(sum => before.has_part(part => part == sum))
    })
  }
}

// Whether it's a multiple of a power of x, has a lower degree above than the one line or quadratic
// below, or is the share of factors with higher degrees.
fn is_partial_fraction(term: Expression, x: Str) -> Bool {
  var above = 0, below = List<Int>()
  for (base, exponent) in factors_of(term).map(factor => as_power(factor)) {
    if not base.mentions(x) { continue }

    :number(number) = exponent else return false
    times = number.to_int() else return false
    degree = degree_of(base, x) else return false
    if times > 0 { above += times * degree } else { below.push(degree) }
  }

  match below {
    [] => sums_in(term, x).is_empty()
    [degree] if degree <= 2 => above < degree
    else => below.all(degree => degree > 2)
  }
}

// Returns none unless it's a polynomial.
fn degree_of(formula: Expression, x: Str) -> Int? {
  if not formula.mentions(x) { return 0 }

  degrees = formula.parts().filter_map(part => degree_of(part, x))
  if degrees.size < formula.parts().size { return none }

  match formula {
    :symbol(_) => 1
    :sum(_) => degrees.max()
    :product(_) => degrees.sum()
    :power(_, :number(exponent)) if exponent.is_positive() => degrees[0] * (try exponent.to_int())
    else => none
  }
}

// Returns the sums in x that are factors, or that are raised to a natural power as one.
fn sums_in(formula: Expression, x: Str) -> List<Expression> {
  natural_powers(formula).map(power => power.0).filter(base => base is :sum(_) and base.mentions(x))
}

// Counts the sines and cosines that are multiplied together. A power counts as two.
fn count_waves(term: Expression) -> Int {
  natural_powers(term).sum(((base, exponent)) => {
    if base is not :call(:sin | :cos, _) { 0 } else if exponent == whole(1) { 1 } else { 2 }
  })
}

fn natural_powers(term: Expression) -> List<(Expression, Expression)> {
  factors_of(term).map(factor => as_power(factor)).filter(((_, exponent)) => {
    exponent is :number(number) and number.is_whole() and number.is_positive()
  })
}

fn as_power(formula: Expression) -> (Expression, Expression) {
  if formula is :power(base, exponent) { (base, exponent) } else { (formula, whole(1)) }
}

fn terms_of(formula: Expression) -> List<Expression> {
  if formula is :sum(terms) { terms } else { [formula] }
}

fn factors_of(formula: Expression) -> List<Expression> {
  if formula is :product(factors) { factors } else { [formula] }
}
