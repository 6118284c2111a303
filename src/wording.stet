// Writes amounts for a cook to read. This is the only place where an amount is rounded.
import big { Nat }
import ./amount { Amount }
import ./fraction { Fraction, Rounding }
import ./units { Standard, Unit }

pub type Style = kitchen | exact

// The fractions that cups and spoons are marked in.
const kitchen_denominators: List<u64> = [2, 3, 4, 6, 8, 16]

// An amount that had to be rounded begins with "about".
pub fn Style.write(self, amount: Amount, rounding: Rounding) -> Text {
  if self is :exact { return as_mixed_number(amount) }
  if metric_units(amount.unit) is some((small, large)) {
    size = amount.value.times(amount.unit.size)
    if size.is_less_than(large.size) {
      return as_decimal(Amount { value: size, unit: small }, rounding, least_places: 0)
    }

    // Three places keep it to the gram or the milliliter.
    return as_decimal(
      Amount { value: size.over(large.size), unit: large },
      rounding,
      least_places: 3,
    )
  }

  if amount.value.denominator.to_u64() is some(parts) and kitchen_denominators.has(parts) {
    return as_mixed_number(amount)
  }

  as_decimal(amount, rounding, least_places: 0)
}

fn metric_units(unit: Unit) -> (Unit, Unit)? {
  for (small, large) in [(Standard.g, Standard.kg), (Standard.ml, Standard.l)] {
    if unit == small.unit() or unit == large.unit() { return (small.unit(), large.unit()) }
  }

  none
}

fn as_mixed_number(amount: Amount) -> Text { with_unit(amount.value.mixed_number(), amount) }

// Writes the exact value if three places hold it, and otherwise at least three significant digits.
fn as_decimal(amount: Amount, rounding: Rounding, least_places: Size) -> Text {
  value = amount.value
  var places: Size = if is_exact_to(value, 3) { 3 } else { least_places }
  while not is_exact_to(value, places) and digits_of(value, places, :down).size < 3 { places += 1 }

  digits = digits_of(value, places, rounding).pad_start(places + 1, '0')
  point = digits.size - places
  var number = "{digits[..point]}.{digits[point..]}"
  while number.ends_with("0") { _ = number.pop() }

  written = with_unit(number.trim_suffix("."), amount)
  if is_exact_to(value, places) { written } else { "about {written}" }
}

fn power_of_ten(places: Size) -> Nat { Nat.from_u64(10).pow(places) }

fn digits_of(value: Fraction, places: Size, rounding: Rounding) -> Text {
  value.round(power_of_ten(places), rounding).decimal()
}

fn is_exact_to(value: Fraction, places: Size) -> Bool {
  value.round(power_of_ten(places), :down) == value.round(power_of_ten(places), :up)
}

fn with_unit(number: Str, amount: Amount) -> Text {
  if amount.unit.measure is :count { return number }
  is_plural = number != "1" and Fraction.ratio(1, 1).is_less_than(amount.value)
  "{number} {if is_plural { amount.unit.plural } else { amount.unit.singular }}"
}
