import ./helpers { notes_on, page_of, rows_under }

const pickles = """
  recipe pickles
    makes 2 jars
    salt: 2 tbsp
  want
    pickles: 2 jars
  stock

  """

fn remarks_on(stock: Str) -> List<Text> { notes_on(pickles + stock) }

test "stock that's simply used needs no remark" {
  expect remarks_on(each("", " salt: 1 cup", " salt: 1 tsp\n pickles: 1 jar")) == []
}

test "stock that doesn't convert is pointed out, if it would have helped" {
  expect remarks_on(" salt: 1 kg") == [
    "Some salt in stock (1 kg) couldn't be counted. Add `salt: 1 tbsp = ? kg` under `conversions`.",
  ]
  expect remarks_on(" pickles: 1 l") == [
    "Some pickles in stock (1 l) couldn't be counted. Add `pickles: 1 jar = ? l` under `conversions`.",
  ]
  expect remarks_on(" SALT: 1 kg") == remarks_on(" salt: 1 kg")
  expect remarks_on(" salt: 1 kg\n salt: 1 cup") == []
  expect remarks_on(" salt: 1 kg\nconversions\n salt: 1 tbsp = 18 g") == []
}

expect remarks_on(" slat: 1 kg")
  == ["slat is in stock, but no recipe mentions it. Is it spelled the same way?"]

expect remarks_on(" pickles: 2 jars")
  == ["pickles needn't be made: the stock covers what's needed (2 jars)."]

// Each is named for the only place, outside `conversions`, where `mentions` has it.
table Mention | is_in_a_recipe: Bool {
  made        | true
  unmade      | true
  nested      | true
  bought      | true
  unbought    | true
  stocked     | false
  method      | false
  absent      | false
}

const mentions = """
  recipe made
    makes 1
    bought: 1 g
    > method
  recipe unmade
    makes 1
    nested: 1
      makes 1
      unbought: 1 g
  want
    made: 1
  stock
    stocked: 1 g
  conversions

  """

test "each name with a conversion is in a recipe, or else gets one note" (
  given: List<(Mention, Bool)>,
) {
  typed: List<Text> = given.map(((mention, is_upper)) => if is_upper {
    mention.name.upper_ascii()
  } else {
    mention.name
  })

  text = mentions + typed.map(name => "  {name}: 1 bag = 1 sack\n").join("")

  var expected: List<Text> = [
    "stocked is in stock, but no recipe mentions it. Is it spelled the same way?",
  ]
  for mention in Mention.all.sorted_by(mention => mention.name) {
    if not mention.is_in_a_recipe and given.find_where(line => line.0 == mention) is some(first) {
      expected.push(
        "{typed[first]} has a conversion, but no recipe mentions it. Is it spelled the same way?"
      )
    }
  }

  expect notes_on(text) == expected
}

test "market dates get a note unless a recipe mentions the name, made or not" {
  dates = "2027-08-01 to 2027-09-15"
  others = "recipe jam\n makes 1\n figs: 1\ncalendar\n from 2027-09-01\nmarket\n"
  expect remarks_on(" okra: 1\n{others} SALT: {dates}\n Figs: {dates}\n Okra: {dates}") == [
    "okra is in stock, but no recipe mentions it. Is it spelled the same way?",
    "Okra has market dates, but no recipe mentions it. Is it spelled the same way?",
  ]
}

test "the notes on packets come last, with or without a calendar" {
  packets = " okra: 1\npackets\n Okra: 1 kg\n SALT: 1 cup\n anise: 50 g\n"
  market = "market\n thyme: 2027-08-01 to 2027-09-15\ncalendar\n from 2027-09-01"
  in_stock: Text = "okra is in stock, but no recipe mentions it. Is it spelled the same way?"
  on_market: Text = "thyme has market dates, but no recipe mentions it. Is it spelled the same way?"
  on_packets: List<Text> = [
    "anise has a packet, but no recipe mentions it. Is it spelled the same way?",
    "Okra has a packet, but no recipe mentions it. Is it spelled the same way?",
  ]
  expect remarks_on(packets) == [in_stock] + on_packets
  expect remarks_on(packets + market) == [in_stock, on_market] + on_packets
}

test "what a packet has to spare isn't taken for stock that couldn't be counted" {
  expect remarks_on(
    " salt: 10 g\nrecipe b\n makes 1\n salt: 20 g\nwant\n b: 1\npackets\n salt: 1 kg"
  )
    == [
      "The shopping list has a line for salt that doesn't convert to its packet. Is a conversion missing?",
    ]
}

// No conversion is given, so only `kg` and `g` convert to each other.
table Sold | unit: Str {
  kg       | "kg"
  g        | "g"
  cup      | "cup"
  can      | "can"
  cans     | "cans"
  kg_bag   | "kg bag"
  count    | ""
}

type Grocery = sugar | oil | figs
type Bought { grocery: Grocery, is_upper: Bool, sold: Sold, is_in_stock: Bool }

test "whatever has a packet is listed in whole packets, or else gets one note" (
  lines: [Bought; 6],
  packets: [Sold?; 3],
) {
  var text = "want\n x: 1\nrecipe x\n makes 1\n y: 1\n", stock = "stock\n"
  for line in lines {
    name: Text = if line.is_upper { line.grocery.name.upper_ascii() } else { line.grocery.name }
    text.add(" {name}: 1 {line.sold.unit}\n")
    if line.is_in_stock { stock.add(" {name}: 1 {line.sold.unit}\n") }
  }

  text.add(stock + "packets\n")
  for grocery in Grocery.all {
    if packets[Int(grocery)] is some(sold) { text.add(" {grocery.name}: 2 {sold.unit}\n") }
  }

  list = rows_under("SHOPPING LIST", page_of(text))
  var expected = List<Text>()
  for grocery in Grocery.all.sorted_by(grocery => grocery.name) {
    rows = list.filter(row => row.lower_ascii().starts_with(grocery.name))
    if packets[Int(grocery)] is none or rows.all(row => row.contains(" x ")) { continue }
    expected.push(
      "The shopping list has a line for {rows[0].cut(' ').0} that doesn't convert to its packet. "
        + "Is a conversion missing?"
    )
  }

  expect notes_on(text) == notes_on(text).filter(note => not note.contains("its packet")) + expected
}
