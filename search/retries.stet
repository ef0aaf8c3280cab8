// Takes the input's terms through the tries that tries.stet lists, and keeps the best for each.

part of search

fn Search.solve_in_tries(edit self, integrand: Expression, variable: Str) -> Derivation {
  claim if succeeds { answers(result, integrand, variable) }

  :sum(terms) = integrand else {
    var step = @solve(integrand, variable)
    for retry in tries.later { step = @tried_again(step, retry) }
    return step
  }

  if not integrand.mentions(variable) { return of_constant(integrand, variable) }

  @forms.begin_sum()
  var steps = @solve_each(terms, variable)
  for retry in tries.later {
    if steps.all(step => @is_solved(step)) { break }

    // The marks in different terms may have canceled.
    if retry.splits_quotients and total_of(steps).marks().is_empty() { break }

    steps = @each_tried_again(steps, variable, retry)
  }

  @forms.end_sum()
  summed(integrand, variable, steps)
}

fn Search.each_tried_again(
  edit self,
  take earlier: List<Derivation>,
  variable: Str,
  retry: Try,
) -> List<Derivation> {
  proved require every step in earlier { answers(step, step.integrand, variable) }
  claim if succeeds {
    result.map(each => each.integrand) == earlier.map(each => each.integrand)
  }

  claim if succeeds {
    every step in result { answers(step, step.integrand, variable) }
  }

  var steps = List<Derivation>()
  for first in take earlier {
    step = @tried_again(first, retry)
    @forms.note_term(step)
    steps.push(step)
  }

  steps
}

fn Search.tried_again(edit self, take first: Derivation, retry: Try) -> Derivation {
  proved require answers(first, first.integrand, first.variable)
  claim if succeeds { answers(result, first.integrand, first.variable) }

  if @is_solved(first) or not retry.could_help(first, @splitting.put_off) { return first }

  @current_try = retry
  start = @budget.checkpoint()
  second = @solve(first.integrand, first.variable)

  // If neither solved a term, the second one says best why. Partial fractions leave the least.
  solved_at_first = count_solved_terms(first)
  is_better = @is_solved(second)
    or count_solved_terms(second) > solved_at_first
    or (count_solved_terms(second) > 0 and second.rule == :partial_fractions)
  keeps_first = not is_better and solved_at_first > 0
  if @budget.ran_out_since(start) {
    @reasons.note_try_ran_out(retry, second, kept: if keeps_first { first } else { second })
  }

  if keeps_first { first } else { second }
}
