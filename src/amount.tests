fn read(text: Str) -> Text {
  amount = Amount.parse(text) catch _ { return "refused" }
  "{amount.value.mixed_number()}|{amount.unit.plural}"
}

test "numbers are read exactly" {
  expect read("3") == "3|"
  expect read("500g") == "500|g"
  expect read("0.1 kg") == "1/10|kg"
  expect read(".25 l") == "1/4|l"
  expect read("1/3 cup") == "1/3|cups"
  expect read("1 1/2 tsp") == "1 1/2|tsp"
  expect read("1½ tsp") == "1 1/2|tsp"
  expect read("⅔ cup") == "2/3|cups"
  expect read("١٢٫٥ رطل") == "12 1/2|رطل"
  expect read("123456789012345678901234567890 g") == "123456789012345678901234567890|g"
}

test "a doubtful amount is refused, not guessed at" {
  text = each(
    "",
    "to taste",
    "-1 g",
    "1,5 kg",
    "1 500 g",
    "2-3 kg",
    "1/0 cup",
    "1.",
    "1.2.3",
    "1 3/2",
    "1.5/2",
    "1e3",
    "2 x 500 g",
    "250 g, chopped",
    "2² g",
  )
  expect read(text) == "refused"
}

expect read("2 किलो") == "2|किलो"

// This tries the first and the last character of each of Unicode's ranges.
test "a unit may hold any of Unicode's letters and marks" {
  ranges = unicode.category_ranges(each("L", "M")) else panic("it's a category")
  for code in ranges {
    c = Char.of(u32(code)) else panic("a range ends at a character")
    expect Amount.parse("2 x{c}").value == Fraction.ratio(2, 1)
  }
}

test "a digit after a fraction sign doesn't join its denominator" {
  expect read(each("½1 kg", "½١ kg", "¼0 kg")) == "refused"
}

// What README.md's ways of writing a number are worth, going by the shape of the text. In a shape,
// n stands for a run of digits.
fn model_number(typed: Str) -> Fraction? {
  text = unicode.words(typed).join(" ").replace("٢", "2")
  runs = unicode.split_where(text, c => not c.is_digit()).filter(run => not run.is_empty())
  var shape = text.replace("0", "n").replace("1", "n").replace("2", "n")
  while shape.contains("nn") { shape = shape.replace("nn", "n") }

  n = runs.filter_map(run => run.to_u64())
  scale = u64(10.pow(runs.last()?.size else 0))
  match shape {
    "n" => Fraction.ratio(n[0], 1)
    ".n" => Fraction.ratio(n[0], scale)
    "n.n" => Fraction.ratio(n[0] * scale + n[1], scale)
    "n/n" if n[1] > 0 => Fraction.ratio(n[0], n[1])
    "n n/n" if n[1] < n[2] => Fraction.ratio(n[0] * n[2] + n[1], n[2])
    "¾" => Fraction.ratio(3, 4)
    "n¾" | "n ¾" => Fraction.ratio(n[0] * 4 + 3, 4)
    else => none
  }
}

fn value_of(text: Str) -> Fraction? {
  amount = Amount.parse(text) catch _ { return none }
  amount.value
}

test "every short run of digits and signs is read at its worth, or else refused" {
  var texts: List<Text> = [""]
  for _ in 0..5 {
    texts = texts.flat_map(text => ["0", "1", "٢", "¾", "/", ".", " "].map(next => text + next))
  }

  misread = texts.filter(text => value_of(text) != model_number(text))
  expect misread.first_items(5).join("|") == ""
}

test "a mixed number reads back as it was written" (top: u64, bottom: u8) {
  value = Fraction.ratio(top, u64(bottom) + 1)
  expect parse_number(value.mixed_number()) == value
}

test "no text makes the reader panic" (text: Text) { _ = value_of(text) }
