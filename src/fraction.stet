// Exact fractions that are zero or more. They have any size, so no recipe can overflow one.
import big { Nat }
import ./ratio { Ratio }

// Always in lowest terms, so `==` compares values.
pub type Fraction { pub readonly numerator: Nat, pub readonly denominator: Nat }
  claim @denominator.value() > 0

pub type Rounding = down | nearest | up

pub spec fn Fraction.exact(self) -> Ratio {
  Ratio { top: @numerator.value(), bottom: @denominator.value() }
}

pub spec fn Fraction.equals_ratio(self, top: Int, bottom: Int) -> Bool {
  @numerator.value() * bottom == top * @denominator.value()
}

// Divides by a number that's known to go in evenly.
fn divide_evenly(number: Nat, divisor: Nat) -> Nat {
  claim result.value() * divisor.value() == number.value()

  division = number.div_rem(divisor) else panic("the divisor is zero")
  if not division.remainder.is_zero() { panic("the divisor doesn't go in evenly") }
  division.quotient
}

pub fn Fraction.new(top: Nat, bottom: Nat) -> Fraction {
  require not bottom.is_zero()
  claim result.equals_ratio(top.value(), bottom.value())

  common = top.gcd(bottom)
  Fraction { numerator: divide_evenly(top, common), denominator: divide_evenly(bottom, common) }
}

pub fn Fraction.ratio(top: u64, bottom: u64) -> Fraction {
  require bottom > 0

  Fraction(Nat.from_u64(top), Nat.from_u64(bottom))
}

pub fn Fraction.whole(number: Nat) -> Fraction {
  Fraction { numerator: number, denominator: Nat.from_u64(1) }
}

pub fn Fraction.is_zero(self) -> Bool { @numerator.is_zero() }

// The same as `==`, but a proof can follow it without knowing that both are in lowest terms.
pub fn Fraction.equals(self, other: Fraction) -> Bool {
  claim result == @exact().equals(other.exact())

  @numerator.mul(other.denominator).compare(other.numerator.mul(@denominator)) == 0
}

pub fn Fraction.is_less_than(self, other: Fraction) -> Bool {
  @numerator.mul(other.denominator).compare(other.numerator.mul(@denominator)) < 0
}

pub fn Fraction.times(self, other: Fraction) -> Fraction {
  claim result.exact().equals(@exact().times(other.exact()))
  claim result.is_zero() == (@is_zero() or other.is_zero())

  Fraction(@numerator.mul(other.numerator), @denominator.mul(other.denominator))
}

pub fn Fraction.over(self, other: Fraction) -> Fraction {
  require not other.is_zero()
  claim result.exact().times(other.exact()).equals(@exact())
  claim result.is_zero() == @is_zero()

  Fraction(@numerator.mul(other.denominator), @denominator.mul(other.numerator))
}

// Returns the least multiple of `denominator` over which this fraction can be written.
pub fn Fraction.common_denominator(self, denominator: Nat) -> Nat {
  denominator.mul(divide_evenly(@denominator, denominator.gcd(@denominator)))
}

// Returns the numerator that this fraction has over a multiple of its denominator.
pub fn Fraction.numerator_over(self, denominator: Nat) -> Nat {
  claim @equals_ratio(result.value(), denominator.value())

  divide_evenly(@numerator.mul(denominator), @denominator)
}

// Returns how many times 1/`parts` goes into this fraction. To the nearest, a half goes up.
pub fn Fraction.round(self, parts: Nat, rounding: Rounding) -> Nat {
  spec exact = @numerator.value() * parts.value()
  spec step = @denominator.value()
  claim match rounding {
    :down => 0 <= exact - result.value() * step < step
    :nearest => -step < 2 * (result.value() * step - exact) <= step
    :up => 0 <= result.value() * step - exact < step
  }

  division = @numerator.mul(parts).div_rem(@denominator) else panic("a denominator is zero")
  rest = division.remainder
  goes_up = match rounding {
    :down => false
    :nearest => rest.add(rest).compare(@denominator) >= 0
    :up => not rest.is_zero()
  }

  if goes_up { division.quotient.add(Nat.from_u64(1)) } else { division.quotient }
}

// Writes a mixed number, such as 3, 2/3 or 1 1/2.
pub fn Fraction.mixed_number(self) -> Text {
  division = @numerator.div_rem(@denominator) else panic("a denominator is zero")
  if division.remainder.is_zero() { return "{division.quotient}" }
  rest = "{division.remainder}/{@denominator}"
  if division.quotient.is_zero() { rest } else { "{division.quotient} {rest}" }
}
