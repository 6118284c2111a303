import ./helpers { amount }

fn Converter.teach(edit self, left: Str, right: Str) -> Bool { @learn(amount(left), amount(right)) }

fn Converter.show(self, text: Str, unit: Str) -> Text {
  value = @convert(amount(text), amount("1 {unit}").unit) else return "unknown"
  value.mixed_number()
}

test "units of one measure need no conversion, and others do" {
  converter = Converter()
  expect converter.show("1/3 cup", "tbsp") == "5 1/3"
  expect converter.show("1 lb", "oz") == "16"
  expect converter.show("1 l", "kg") == "unknown"
  expect converter.show("1 g", "ml") == "unknown"
  expect converter.show("1 jar", "") == "unknown"
}

test "a conversion works both ways, and links nothing else" {
  var converter = Converter()
  expect converter.teach("1 jar", "450 g")
  expect converter.show("2 jars", "kg") == "9/10"
  expect converter.show("1 kg", "jars") == "2 2/9"
  expect converter.show("1 cup", "g") == "unknown"
}

test "conversions chain, whatever their order and direction" {
  var facts = [("1 crate", "6 jars"), ("2 jars", "900 g"), ("1 cup", "300 g")]
  facts.swap(0, each(0..3))
  facts.swap(1, each(1..3))
  var converter = Converter()
  for (left, right) in facts {
    expect if each(true, false) {
      converter.teach(left, right)
    } else {
      converter.teach(right, left)
    }
  }

  expect converter.show("1 crate", "cups") == "9"
  expect converter.show("1 l", "jars") == "2 7/9"
}

test "a conversion may repeat what's known, but not contradict it" {
  var converter = Converter()
  expect converter.teach("1 l", "920 g")
  expect converter.teach("460 g", "500 ml")
  expect not converter.teach("1 l", "1 kg")
  expect not converter.teach("1 cup", "200 ml")
  expect converter.show("1 l", "g") == "920"
}
