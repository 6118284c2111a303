// Why a converter's factors are right.
part of converter

// An amount's value, times the size of its unit in the base measure, is its worth.
proof fn worth_by_size(converter: Converter, amount: Amount, size: Ratio, total: Ratio) {
  spec value = amount.value.exact()
  spec factor = converter.factor(amount.unit.measure)

  require size.bottom > 0, total.bottom > 0, size.equals(amount.unit.size.exact().times(factor))
  require total.equals(value.times(size)) or value.times(size).equals(total)

  claim total.equals(converter.worth(amount))

  ratio.product_regroups(value, size, amount.unit.size.exact(), factor)
  ratio.compare_alike(value.times(size), converter.worth(amount), total)
}

spec fn is_rebased(
  before: Converter,
  after: Converter,
  from: Measure,
  to: Measure,
  factor: Fraction,
  measure: Measure,
) -> Bool {
  if before.base(measure) == from {
    after.base(measure) == to
      and after.factor(measure).equals(before.factor(measure).times(factor.exact()))
  } else {
    after.base(measure) == before.base(measure) and after.factor(measure) == before.factor(measure)
  }
}

proof fn equals_stay_equal(
  before: Converter,
  after: Converter,
  from: Measure,
  to: Measure,
  factor: Fraction,
  a: Amount,
  b: Amount,
) {
  require not factor.is_zero(), before.equates(a, b)
  require is_rebased(before, after, from, to, factor, a.unit.measure)
  require is_rebased(before, after, from, to, factor, b.unit.measure)
  claim after.equates(a, b)

  // Both are multiplied by the same factor, or else neither is.
  if before.base(a.unit.measure) == from {
    by_factor = factor.exact()
    ratio.product_regroups(
      size_of(a),
      after.factor(a.unit.measure),
      before.factor(a.unit.measure),
      by_factor,
    )
    ratio.product_regroups(
      size_of(b),
      after.factor(b.unit.measure),
      before.factor(b.unit.measure),
      by_factor,
    )
    ratio.factor_cancels(before.worth(a), before.worth(b), by_factor)
    ratio.compare_alike(after.worth(a), before.worth(a).times(by_factor), after.worth(b))
    ratio.compare_alike(
      after.worth(b),
      before.worth(b).times(by_factor),
      before.worth(a).times(by_factor),
    )
  }
}

proof fn sides_now_match(
  before: Converter,
  after: Converter,
  from: Measure,
  to: Measure,
  factor: Fraction,
  left: Amount,
  right: Amount,
  on_left: Fraction,
  on_right: Fraction,
) {
  require before.base(left.unit.measure) == to, before.base(right.unit.measure) == from, from != to
  require is_rebased(before, after, from, to, factor, left.unit.measure)
  require is_rebased(before, after, from, to, factor, right.unit.measure)
  require on_left.exact().equals(before.worth(left)), on_right.exact().equals(before.worth(right))
  require not factor.is_zero(), factor.exact().times(on_right.exact()).equals(on_left.exact())
  claim after.equates(left, right)

  by_factor = factor.exact()
  scaled = before.worth(right).times(by_factor)
  ratio.product_regroups(
    size_of(right),
    after.factor(right.unit.measure),
    before.factor(right.unit.measure),
    by_factor,
  )
  ratio.factor_cancels(on_right.exact(), before.worth(right), by_factor)
  prove by_factor.times(on_right.exact()) == on_right.exact().times(by_factor)
  ratio.compare_alike(on_right.exact().times(by_factor), on_left.exact(), scaled)

  // So the right side, once scaled, is worth what the left side is.
  ratio.compare_alike(on_left.exact(), before.worth(left), scaled)
  ratio.compare_alike(after.worth(right), scaled, before.worth(left))
}
