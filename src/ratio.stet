// Fractions as claims see them: never reduced, and compared by cross-multiplying. None of this is
// built into the program. The arithmetic is opaque so that proofs go by the lemmas below, which is
// far quicker than multiplying out.

pub spec data Ratio { top: Int, bottom: Int }

pub spec fn Ratio.times(self, other: Ratio) -> Ratio {
  opaque

  claim if @bottom > 0 and other.bottom > 0 { result.bottom > 0 }
  claim if @top > 0 and other.top > 0 { result.top > 0 }

  Ratio { top: @top * other.top, bottom: @bottom * other.bottom }
}

pub spec fn Ratio.equals(self, other: Ratio) -> Bool {
  opaque

  claim if self == other { result }

  @top * other.bottom == other.top * @bottom
}

// Equal ratios are interchangeable in any comparison.
pub proof fn compare_alike(a: Ratio, b: Ratio, other: Ratio) {
  require a.bottom > 0, b.bottom > 0, a.equals(b)
  claim a.equals(other) == b.equals(other)
  claim other.equals(a) == other.equals(b)
  claim a.equals(other) == other.equals(a)
}

pub proof fn factor_cancels(a: Ratio, b: Ratio, factor: Ratio) {
  require factor.top > 0, factor.bottom > 0
  claim a.times(factor).equals(b.times(factor)) == a.equals(b)
}

// If `part` is a product, then multiplying by it is multiplying by each of its factors.
pub proof fn product_regroups(first: Ratio, part: Ratio, second: Ratio, third: Ratio) {
  require part.equals(second.times(third))
  claim first.times(part).equals(first.times(second).times(third))
}
