// The tries that each term of the input gets. Every term has one before any has the next, so that a
// later try never takes the steps that an earlier one needs, or adds a condition to what it solves.

import ./corners
import ./derivation { Derivation }
import ./expression { Expression }
import ./linear

// They come in this order. The columns say whether a try substitutes a line and rules out a corner
// by a condition, whether it splits any quotient that the other rules leave, and whether it puts
// together a line that simplifying has taken apart.
pub table Try       | tries_lines_and_corners: Bool | splits_quotients: Bool | regroups_lines: Bool {
  as_written        | false                         | false                  | false
  lines_and_corners | true                          | false                  | false
  quotients         | false                         | true                   | false
  both              | true                          | true                   | false
  regrouped_lines   | true                          | true                   | true
}

// Only a term that's left marked gets these.
pub const later: List<Try> = Try.all.filter(each => each != :as_written)

// Takes the best of the term's earlier tries, and the integrands whose quotients were put off.
pub fn Try.could_help(self, earlier: Derivation, put_off: Set<Expression>) -> Bool {
  has_quotient = not put_off.is_empty() and earlier.has_step(step => put_off.has(step.integrand))
  match self {
    :as_written => false
    :lines_and_corners | :regrouped_lines => @is_for_shape_of(earlier.integrand, earlier.variable)
    :quotients => has_quotient
    :both => has_quotient and @is_for_shape_of(earlier.integrand, earlier.variable)
  }
}

// Whether the integrand has the kind of line or corner that this try is there for.
pub fn Try.is_for_shape_of(self, integrand: Expression, variable: Str) -> Bool {
  match self {
    :as_written | :quotients => false
    :lines_and_corners | :both => has_line_or_corner(integrand, variable)
    :regrouped_lines => linear.has_line_taken_apart(integrand, variable)
  }
}

fn has_line_or_corner(integrand: Expression, variable: Str) -> Bool {
  not linear.candidates(integrand, variable).is_empty()
    or corners.has_avoidable_corner(integrand, variable)
}
