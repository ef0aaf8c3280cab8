// The lemmas behind the claims on keeping a common denominator apart.

part of scaled

proof fn unit_cancels(unit: Fraction, number: Fraction, formula: Expression) {
  require unit.top() != 0
  claim every at: Point {
    of_number(unit)
        .times(of_number(unit).inverse().times(of_number(number)).times(value(formula, at)))
      == of_number(number).times(value(formula, at))
  } by {
    dual.inverse_cancels(of_number(unit))
    dual.product_regroups(
      of_number(unit),
      of_number(unit).inverse(),
      of_number(number).times(value(formula, at)),
    )
  }
}

proof fn next_part_is_added(parts: [Scaled], index: Int, total: RunningSum, next: Scaled) {
  require 0 <= index < parts.size
  claim every at: Point {
    meaning.fold(:add, values(parts[..index + 1], at))
      == meaning.fold(:add, values(parts[..index], at)).plus(parts[index].value(at))
  } by {
    meaning.fold_joins(:add, values(parts[..index], at), [parts[index].value(at)])
  }

  claim every at: Point {
    of_number(next.unit).times(total.value(at).plus(value(next.multiple, at)))
      == of_number(next.unit).times(total.value(at)).plus(next.value(at))
  } by {
    dual.distributes(of_number(next.unit), total.value(at), value(next.multiple, at))
  }
}

pub proof fn units_multiply(a: Scaled, b: Scaled) {
  claim every at: Point {
    of_number(a.unit)
        .times(of_number(b.unit))
        .times(value(a.multiple, at).times(value(b.multiple, at)))
      == a.value(at).times(b.value(at))
  } by {
    dual.product_interchanges(
      of_number(a.unit),
      of_number(b.unit),
      value(a.multiple, at),
      value(b.multiple, at),
    )
  }
}

pub proof fn unit_is_raised(base: Scaled, n: Size) {
  claim every at: Point {
    of_number(base.unit).raised(n).times(value(base.multiple, at).raised(n))
      == base.value(at).raised(n)
  } by {
    dual.power_of_product(of_number(base.unit), value(base.multiple, at), n)
  }
}
