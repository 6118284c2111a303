import ./converter { Converter }
import ./helpers { amount }

fn kitchen(text: Str, rounding: Rounding = :nearest) -> Text {
  Style.kitchen.write(amount(text), rounding)
}

test "metric amounts are decimals, in the unit that suits their size" {
  expect kitchen("1250 g") == "1.25 kg"
  expect kitchen("10000 g") == "10 kg"
  expect kitchen("1/2 l") == "500 ml"
  expect kitchen("999.5 g") == "999.5 g"
  expect kitchen("0 kg") == "0 g"
}

test "other amounts are kitchen fractions where they can be" {
  expect kitchen("4/3 cup") == "1 1/3 cups"
  expect kitchen("0.75 cups") == "3/4 cup"
  expect kitchen("1 jars") == "1 jar"
  expect kitchen("20 jar") == "20 jars"
  expect kitchen("2.5") == "2 1/2"
  expect kitchen("1.2 lb") == "1.2 lb"
}

test "a rounded amount says so, and never shrinks to nothing" {
  expect kitchen("2/3 kg") == "about 667 g"
  expect kitchen("2/3 kg", :down) == "about 666 g"
  expect kitchen("100/3 kg", :up) == "about 33.334 kg"
  expect kitchen("1/7 cup") == "about 0.143 cup"
  expect kitchen("1.0001 jars", :down) == "about 1 jar"
  expect kitchen("1/3000000 g", :down) == "about 0.000000333 g"
}

expect Style.exact.write(amount("10000/7 g"), :up) == "1428 4/7 g"

// Returns how many of `unit` a reader would take `written` for.
fn read_back(written: Str, unit: Unit) -> Fraction {
  Converter().convert(amount(written.trim_prefix("about ")), unit) else panic("the measure changed")
}

test "what's written reads back as the amount, or as just to the asked side of it" (
  top: u32,
  bottom: u16,
  standard: Standard,
  rounding: Rounding,
) {
  value = Fraction.ratio(top, u64(bottom) + 1)
  written = Style.kitchen.write(Amount { value, unit: standard.unit() }, rounding)
  shown = read_back(written, standard.unit())

  expect (shown == value) == not written.starts_with("about ")
  expect not (rounding is :up and shown.is_less_than(value))
  expect not (rounding is :down and value.is_less_than(shown))
  expect not shown.is_less_than(value.times(Fraction.ratio(99, 100)))
  expect not value.times(Fraction.ratio(101, 100)).is_less_than(shown)
}

test "to the nearest, an amount goes to the closer figure, and a tie goes up" (
  top: u32,
  bottom: u16,
  standard: Standard,
) {
  unit = standard.unit()
  value = Fraction.ratio(top, u64(bottom) + 1)
  [down, nearest, up] = Rounding.all.map(rounding => {
    read_back(Style.kitchen.write(Amount { value, unit }, rounding), unit)
  }) else panic("there are three ways to round")

  sum = down.numerator.mul(up.denominator).add(up.numerator.mul(down.denominator))
  midway = Fraction(sum, down.denominator.mul(up.denominator)).times(Fraction.ratio(1, 2))
  expect nearest == if value.is_less_than(midway) { down } else { up }
}

expect kitchen("1.0005 kg") == "about 1.001 kg"
