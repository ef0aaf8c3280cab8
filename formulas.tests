// Helpers for writing a formula in a test.

import ./algebra
import ./expression { Expression }
import ./parser

// Most of the package's functions take a formula that has been simplified.
pub fn simplified(text: Str) -> Expression { algebra.simplify(parser.parse(text)) }
