// Converts one ingredient between units. It knows no densities or jar sizes but those it's given.
import ./amount { Amount }
import ./fraction { Fraction }
import ./units { Measure, Unit }

// One gram, milliliter or piece of some measure is `factor` of those of `base`.
type Rate { base: Measure, factor: Fraction }

// Measures that conversions have linked share a base. A measure with no rate is its own base.
pub type Converter { rates: Map<Measure, Rate> }

pub fn Converter.new() -> Converter {
  // Until the family supplies a conversion, no measure is linked to another.
  claim every a: Measure, b: Measure { result.links(a, b) == (a == b) }

  Converter { rates: Map() }
}

pub fn Converter.base(self, measure: Measure) -> Measure {
  if @rates.get(measure) is some(rate) { rate.base } else { measure }
}

pub fn Converter.links(self, a: Measure, b: Measure) -> Bool { @base(a) == @base(b) }

fn Converter.size_in_base(self, unit: Unit) -> Fraction {
  if @rates.get(unit.measure) is some(rate) { unit.size.times(rate.factor) } else { unit.size }
}

fn Converter.in_base(self, amount: Amount) -> Fraction {
  amount.value.times(@size_in_base(amount.unit))
}

// Returns how many of `unit` the amount is.
pub fn Converter.convert(self, amount: Amount, unit: Unit) -> Fraction? {
  claim (result is not none) == @links(amount.unit.measure, unit.measure)

  if not @links(amount.unit.measure, unit.measure) { return none }
  @in_base(amount).over(@size_in_base(unit))
}

// Learns that two amounts are the same. Returns false if it already knows that they aren't.
pub fn Converter.learn(edit self, left: Amount, right: Amount) -> Bool {
  require not left.value.is_zero(), not right.value.is_zero()

  // It links what was linked to the one side with what was linked to the other, and nothing else.
  claim every a: Measure, b: Measure {
    @links(a, b)
      == ((old self).links(a, b)
        or ((old self).links(a, left.unit.measure) and (old self).links(b, right.unit.measure))
        or ((old self).links(b, left.unit.measure) and (old self).links(a, right.unit.measure)))
  }

  kept = @base(left.unit.measure)
  merged = @base(right.unit.measure)
  if kept == merged { return @in_base(left) == @in_base(right) }

  factor = @in_base(left).over(@in_base(right))
  if not @rates.has(merged) {
    @rates[merged] = Rate { base: merged, factor: Fraction.ratio(1, 1) }
  }

  for _, edit rate in @rates {
    if rate.base == merged {
      rate = Rate { base: kept, factor: rate.factor.times(factor) }
    }
  }

  true
}
