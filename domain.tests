import random
import ./model
import ./samples

test "a constant isn't ruled out if it's positive where the formula has a value" (seed: u64) {
  var rng = random.new(seed)
  parts = List.filled_by(3, _ => samples.formula(edit rng, 1 + rng.below(2)))
  constant = simplify(parts[0].plus(samples.constant(edit rng)))
  formula = parts[1].minus(parts[0]).ln().plus(parts[2].pow(half))
  domain = Domain { formula, variable: "x" }
  points = samples.points(edit rng).filter(point => model.is_inside_domain(formula, "x", point))
  for (sign, signed) in [(1, constant), (-1, algebra.negative(constant))] {
    if points.any(point => (model.value_of(constant, "x", point).sign() catch _ { 0 }) == sign) {
      expect not domain.rules_out_positive(signed)

      // That may have stopped at a point of its own, so this tries the algebra by itself.
      var effort = Effort.of(max_operations)
      needs = needs_of(formula, "x", edit effort) + [strict(signed)]
      expect not (contradict(needs, edit effort) catch _ { false })
    }
  }
}
