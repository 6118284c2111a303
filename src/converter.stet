// Converts one ingredient between units. It knows no densities or jar sizes but those it's given.
part proofs/converter

import big { Nat }
import ./amount { Amount }
import ./fraction { Fraction }
import ./ratio { Ratio }
import ./units { Measure, Unit }

// One gram, milliliter or piece of some measure is `factor` of those of `base`.
type Rate { base: Measure, factor: Fraction }
  claim not @factor.is_zero()

// Measures that conversions have linked share a base. A measure with no rate is its own base.
pub type Converter { rates: Map<Measure, Rate> }

// How many grams, milliliters or pieces an amount is, by the size of its unit alone.
spec fn size_of(amount: Amount) -> Ratio { amount.value.exact().times(amount.unit.size.exact()) }

spec fn Converter.factor(self, measure: Measure) -> Ratio {
  claim result.top > 0 and result.bottom > 0

  if @rates.get(measure) is some(rate) { rate.factor.exact() } else { Ratio { top: 1, bottom: 1 } }
}

// How much an amount is in its base measure.
pub spec fn Converter.worth(self, amount: Amount) -> Ratio {
  claim result.bottom > 0

  size_of(amount).times(@factor(amount.unit.measure))
}

pub spec fn Converter.worth_of_one(self, unit: Unit) -> Ratio {
  claim result.top > 0 and result.bottom > 0

  unit.size.exact().times(@factor(unit.measure))
}

pub proof fn worth_is_proportional(converter: Converter, amount: Amount) {
  claim converter.worth(amount) == amount.value.exact().times(converter.worth_of_one(amount.unit))
}

// Whether two amounts are exactly as much of the ingredient.
pub spec fn Converter.equates(self, a: Amount, b: Amount) -> Bool {
  @links(a.unit.measure, b.unit.measure) and @worth(a).equals(@worth(b))
}

// Whatever a converter has learned, the units of one measure keep their sizes.
pub proof fn units_keep_their_sizes(converter: Converter, a: Amount, b: Amount) {
  require a.unit.measure == b.unit.measure
  claim converter.equates(a, b) == size_of(a).equals(size_of(b))

  ratio.factor_cancels(size_of(a), size_of(b), converter.factor(a.unit.measure))
}

pub fn Converter.new() -> Converter {
  // Until the family supplies a conversion, no measure is linked to another.
  claim every a: Measure, b: Measure { result.links(a, b) == (a == b) }

  Converter { rates: Map() }
}

pub fn Converter.base(self, measure: Measure) -> Measure {
  if @rates.get(measure) is some(rate) { rate.base } else { measure }
}

pub fn Converter.links(self, a: Measure, b: Measure) -> Bool { @base(a) == @base(b) }

fn Converter.size_in_base(self, unit: Unit) -> Fraction {
  claim result.exact().equals(@worth_of_one(unit))
  claim not result.is_zero()

  if @rates.get(unit.measure) is some(rate) { unit.size.times(rate.factor) } else { unit.size }
}

fn Converter.in_base(self, amount: Amount) -> Fraction {
  claim result.exact().equals(@worth(amount))
  claim result.is_zero() == amount.value.is_zero()

  size = @size_in_base(amount.unit)
  value = amount.value.times(size)
  proof worth_by_size(self, amount, size.exact(), value.exact())
  value
}

// Returns how many of `unit` the amount is.
pub fn Converter.convert(self, amount: Amount, unit: Unit) -> Fraction? {
  claim (result is not none) == @links(amount.unit.measure, unit.measure)
  claim if result is some(value) { @equates(amount, Amount { value, unit }) }
  claim if result is some(value) { value.is_zero() == amount.value.is_zero() }

  if not @links(amount.unit.measure, unit.measure) { return none }
  total = @in_base(amount)
  size = @size_in_base(unit)
  value = total.over(size)
  proof worth_by_size(self, Amount { value, unit }, size.exact(), total.exact())
  proof ratio.compare_alike(total.exact(), @worth(amount), @worth(Amount { value, unit }))
  value
}

// Learns that two amounts are the same. Returns false if it already knows that they aren't.
pub fn Converter.learn(edit self, left: Amount, right: Amount) -> Bool {
  require not left.value.is_zero(), not right.value.is_zero()

  // It links what was linked to the one side with what was linked to the other, and nothing else.
  claim every a: Measure, b: Measure {
    @links(a, b)
      == ((old self).links(a, b)
        or ((old self).links(a, left.unit.measure) and (old self).links(b, right.unit.measure))
        or ((old self).links(b, left.unit.measure) and (old self).links(a, right.unit.measure)))
  }

  // The factor is exactly the one that was given, and it spoils none that was known before.
  claim result == @equates(left, right)
  claim every a: Amount, b: Amount {
    if (old self).equates(a, b) { @equates(a, b) }
  }

  // It only refuses a conversion between measures that were already linked.
  claim result or (old self).links(left.unit.measure, right.unit.measure)

  kept = @base(left.unit.measure)
  merged = @base(right.unit.measure)
  on_left = @in_base(left)
  on_right = @in_base(right)

  // Comparing the two fractions is comparing what the two sides are worth.
  proof ratio.compare_alike(on_left.exact(), @worth(left), on_right.exact())
  proof ratio.compare_alike(on_right.exact(), @worth(right), @worth(left))
  if kept == merged { return on_left.equals(on_right) }

  spec before = self
  factor = on_left.over(on_right)
  @rebase(merged, kept, factor)
  proof sides_now_match(before, self, merged, kept, factor, left, right, on_left, on_right)
  prove every a: Amount, b: Amount {
    if before.equates(a, b) { @equates(a, b) }
  } by {
    equals_stay_equal(before, self, merged, kept, factor, a, b)
  }

  true
}

// Moves every measure whose base is `from` over to `to`, given that one `from` is `factor` of `to`.
fn Converter.rebase(edit self, from: Measure, to: Measure, factor: Fraction) {
  proved require not factor.is_zero()
  claim every measure: Measure { is_rebased(old self, self, from, to, factor, measure) }

  if not @rates.has(from) {
    @rates[from] = Rate { base: from, factor: Fraction.whole(Nat.from_u64(1)) }
  }

  for _, edit rate in @rates { rate = rate.rebased(from, to, factor) }
}

fn Rate.rebased(self, from: Measure, to: Measure, factor: Fraction) -> Rate {
  proved require not factor.is_zero()
  claim if @base == from {
    result.base == to and result.factor.exact().equals(@factor.exact().times(factor.exact()))
  } else {
    result == self
  }

  if @base == from { Rate { base: to, factor: @factor.times(factor) } } else { self }
}
