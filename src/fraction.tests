type Bottom = u8 where it > 0

test "a fraction is kept in lowest terms" (top: u8, bottom: Bottom, common: Bottom) {
  expect Fraction.ratio(u64(top) * common, u64(bottom) * common) == Fraction.ratio(top, bottom)
}

test "fractions are ordered by value" (a: u8, b: Bottom, c: u8, d: Bottom) {
  expect Fraction.ratio(a, b).is_less_than(Fraction.ratio(c, d)) == (Int(a) * d < Int(c) * b)
}

test "dividing undoes multiplying, far past 64 bits" (top: u64, bottom: Bottom) {
  huge = Fraction(Nat.from_u64(7).pow(90), Nat.from_u64(3).pow(80))
  expect Fraction.ratio(top, bottom).times(huge).over(huge) == Fraction.ratio(top, bottom)
}

test "a sixth is 2/12 beside quarters" {
  sixth = Fraction.ratio(1, 6)
  denominator = sixth.common_denominator(Nat.from_u64(4))
  expect "{sixth.numerator_over(denominator)}/{denominator}" == "2/12"
}

fn tenths(top: u64, bottom: u64) -> Text {
  value = Fraction.ratio(top, bottom)
  Rounding.all.map(rounding => value.round(Nat.from_u64(10), rounding).decimal()).join(" ")
}

expect tenths(1, 3) == "3 3 4"
expect tenths(1, 4) == "2 3 3"
expect tenths(1, 2) == "5 5 5"

expect Fraction.ratio(0, 5).mixed_number() == "0"
expect Fraction.ratio(6, 2).mixed_number() == "3"
expect Fraction.ratio(4, 6).mixed_number() == "2/3"
expect Fraction.ratio(3, 2).mixed_number() == "1 1/2"
