// Fractions as claims see them: never reduced, and compared by cross-multiplying. None of this is
// built into the program. The arithmetic is opaque so that proofs go by the lemmas below, which is
// far quicker than multiplying out.

pub spec data Ratio { top: Int, bottom: Int }

pub spec fn Ratio.times(self, other: Ratio) -> Ratio {
  opaque

  claim if @bottom > 0 and other.bottom > 0 { result.bottom > 0 }
  claim if @top > 0 and other.top > 0 { result.top > 0 }

  Ratio { top: @top * other.top, bottom: @bottom * other.bottom }
}

pub spec fn Ratio.equals(self, other: Ratio) -> Bool {
  opaque

  claim if self == other { result }

  @top * other.bottom == other.top * @bottom
}

// Equal ratios are interchangeable in any comparison.
pub proof fn compare_alike(a: Ratio, b: Ratio, other: Ratio) {
  require a.bottom > 0, b.bottom > 0, a.equals(b)
  claim a.equals(other) == b.equals(other)
  claim other.equals(a) == other.equals(b)
  claim a.equals(other) == other.equals(a)
}

pub proof fn factor_cancels(a: Ratio, b: Ratio, factor: Ratio) {
  require factor.top > 0, factor.bottom > 0
  claim a.times(factor).equals(b.times(factor)) == a.equals(b)

  // Both cross products grow by the same positive number.
  scaling_keeps_order(a.top * b.bottom, b.top * a.bottom, factor.top * factor.bottom)
}

// If `part` is a product, then multiplying by it is multiplying by each of its factors.
pub proof fn product_regroups(first: Ratio, part: Ratio, second: Ratio, third: Ratio) {
  require part.equals(second.times(third))
  claim first.times(part).equals(first.times(second).times(third))
}

pub spec fn whole(number: Int) -> Ratio { Ratio { top: number, bottom: 1 } }

pub spec fn Ratio.plus(self, other: Ratio) -> Ratio {
  opaque

  claim if @bottom > 0 and other.bottom > 0 { result.bottom > 0 }

  Ratio { top: @top * other.bottom + other.top * @bottom, bottom: @bottom * other.bottom }
}

// Whether this is exactly `count` times `part`.
pub spec fn Ratio.is_multiple(self, count: Int, part: Ratio) -> Bool {
  opaque

  claim if @top == 0 and count == 0 { result }

  @top * part.bottom == count * part.top * @bottom
}

pub proof fn multiples_add(a: Ratio, b: Ratio, in_a: Int, in_b: Int, part: Ratio) {
  require a.is_multiple(in_a, part), b.is_multiple(in_b, part)
  claim a.plus(b).is_multiple(in_a + in_b, part)
}

pub proof fn same_multiples_are_equal(a: Ratio, b: Ratio, count: Int, part: Ratio) {
  require a.bottom > 0, part.bottom > 0, a.is_multiple(count, part)
  claim b.is_multiple(count, part) == b.equals(a)
}

pub spec fn Ratio.is_less_than(self, other: Ratio) -> Bool {
  opaque

  @top * other.bottom < other.top * @bottom
}

pub proof fn multiples_compare(a: Ratio, b: Ratio, in_a: Int, in_b: Int, part: Ratio) {
  require a.bottom > 0, b.bottom > 0, part.top > 0, part.bottom > 0
  require a.is_multiple(in_a, part), b.is_multiple(in_b, part)
  claim a.is_less_than(b) == (in_a < in_b)
}

pub proof fn multiples_scale(scaled: Ratio, a: Ratio, times: Int, count: Int, part: Ratio) {
  require a.bottom > 0,
    part.bottom > 0,
    a.is_multiple(count, part),
    scaled.equals(a.times(whole(times)))
  claim scaled.is_multiple(times * count, part)
}

pub proof fn products_scale(scaled: Ratio, a: Ratio, times: Ratio, other: Ratio) {
  require scaled.equals(a.times(times))
  claim scaled.times(other).equals(a.times(other).times(times))
}

pub proof fn sums_scale(scaled_a: Ratio, a: Ratio, scaled_b: Ratio, b: Ratio, times: Int) {
  require scaled_a.equals(a.times(whole(times))), scaled_b.equals(b.times(whole(times)))
  claim scaled_a.plus(scaled_b).equals(a.plus(b).times(whole(times)))
}

pub proof fn sums_regroup(a: Ratio, b: Ratio, c: Ratio) {
  claim a.plus(b).plus(c) == a.plus(b.plus(c))
}
