// The notes at the end of the page. Those on near matches are tested in near_matches.tests.
import server/scenarios { run_command, write_file }
import ./helpers { notes_on, page_of, rows_under }
import ./main { expect_page, with_tool }

const pickles = """
  recipe pickles
    makes 2 jars
    salt: 2 tbsp
  want
    pickles: 2 jars
  stock

  """

fn notes_with_stock(stock: Str) -> List<Text> { notes_on(pickles + stock) }

// Notes on stock.

test "stock that's simply used needs no note" {
  expect notes_with_stock(each("", " salt: 1 cup", " salt: 1 tsp\n pickles: 1 jar")) == []
}

test "stock that doesn't convert is pointed out, if it would have helped" {
  expect notes_with_stock(" salt: 1 kg") == [
    "Some salt in stock (1 kg) couldn't be counted. Add `salt: 1 tbsp = ? kg` under `conversions`.",
  ]
  expect notes_with_stock(" pickles: 1 l") == [
    "Some pickles in stock (1 l) couldn't be counted. Add `pickles: 1 jar = ? l` under `conversions`.",
  ]
  expect notes_with_stock(" SALT: 1 kg") == notes_with_stock(" salt: 1 kg")
  expect notes_with_stock(" salt: 1 kg\n salt: 1 cup") == []
  expect notes_with_stock(" salt: 1 kg\nconversions\n salt: 1 tbsp = 18 g") == []
}

expect notes_with_stock(" slat: 1 kg")
  == ["slat is in stock, but no recipe mentions it. Is it spelled the same way?"]

expect notes_with_stock(" pickles: 2 jars")
  == ["pickles needn't be made: the stock covers what's needed (2 jars)."]

test "the three kinds of note on stock are sorted together, by name" {
  jam = "recipe jam\n makes 1\n figs: 1 kg\nwant\n jam: 1"
  notes = notes_with_stock(" sumac: 1\n pickles: 2 jars\n figs: 1 crate\n anise: 1\n{jam}")
  expect notes.map(note => note.words().list()[..2].join(" "))
    == ["anise is", "Some figs", "pickles needn't", "sumac is"]
}

test "what a packet has to spare isn't taken for stock that couldn't be counted" {
  expect notes_with_stock(
    " salt: 10 g\nrecipe b\n makes 1\n salt: 20 g\nwant\n b: 1\npackets\n salt: 1 kg"
  )
    == [
      "The shopping list has a line for salt that doesn't convert to its packet. Is a conversion missing?",
    ]
}

// Notes on names that no recipe mentions.

// Each is named for the only place, outside `conversions`, where `mentions` has it.
table Mention | is_in_a_recipe: Bool {
  made        | true
  unmade      | true
  nested      | true
  bought      | true
  unbought    | true
  stocked     | false
  method      | false
  absent      | false
}

const mentions = """
  recipe made
    makes 1
    bought: 1 g
    > method
  recipe unmade
    makes 1
    nested: 1
      makes 1
      unbought: 1 g
  want
    made: 1
  stock
    stocked: 1 g
  conversions

  """

test "each name with a conversion is in a recipe, or else gets one note" (
  given: List<(Mention, Bool)>,
) {
  typed: List<Text> = given.map(((mention, is_upper)) => if is_upper {
    mention.name.upper_ascii()
  } else {
    mention.name
  })

  text = mentions + typed.map(name => "  {name}: 1 bag = 1 sack\n").join("")

  var expected: List<Text> = [
    "stocked is in stock, but no recipe mentions it. Is it spelled the same way?",
  ]
  for mention in Mention.all.sorted_by(mention => mention.name) {
    if not mention.is_in_a_recipe and given.find_where(line => line.0 == mention) is some(first) {
      expected.push(
        "{typed[first]} has a conversion, but no recipe mentions it. Is it spelled the same way?"
      )
    }
  }

  expect notes_on(text) == expected
}

test "market dates get a note unless a recipe mentions the name, made or not" {
  dates = "2027-08-01 to 2027-09-15"
  others = "recipe jam\n makes 1\n figs: 1\ncalendar\n from 2027-09-01\nmarket\n"
  expect notes_with_stock(" okra: 1\n{others} SALT: {dates}\n Figs: {dates}\n Okra: {dates}") == [
    "okra is in stock, but no recipe mentions it. Is it spelled the same way?",
    "Okra has market dates, but no recipe mentions it. Is it spelled the same way?",
  ]
}

test "a recipe that isn't made can hide a misspelling from the notes on markets and packets" {
  text = "recipe jam\n makes 1\n fig: 1 kg\nwant\n jam: 1\npackets\n figs: 5 kg\n"
    + "calendar\n from 2027-09-04\nmarket\n figs: 2027-10-01 to 2027-10-02\n"
  expect notes_on(text).size == 2
  expect notes_on(text + "recipe paste\n makes 1\n figs: 1 kg") == []
}

test "a packet whose name no recipe mentions gets a note" with scenarios {
  text = """
    recipe fig jam
      makes 3 jars
      sugar: 700 g
      lemons: 5
    recipe quince jam
      makes 3 jars
      quinces: 2 kg
    want
      fig jam: 3 jars
    packets
      suger: 1 kg
      lemons: 4
      quinces: 5 kg
      anise: 50 g
    conversions
      walnut: 1 cup = 100 g
    """
  expected = """
    WORKING ORDER

    1. fig jam: 1 batch, making 3 jars
       (3 jars for the shelf)
       sugar   700 g
       lemons  5

    SHOPPING LIST

    lemons  8      (2 x 4, 5 needed)
    sugar   700 g

    LEFTOVERS

    lemons  3

    NOTES

    - walnut has a conversion, but no recipe mentions it. Is it spelled the same way?
    - anise has a packet, but no recipe mentions it. Is it spelled the same way?
    - suger has a packet, but no recipe mentions it. Is it spelled the same way?

    """
  expect_page(text, expected)
}

// Notes on lines that don't convert to their packet.

test "a line that doesn't convert to its packet stays as it is, with a note" with scenarios {
  text = """
    recipe olives
      makes 3 jars
      salt: 1/3 kg
      olive oil: 1/3 l
    recipe labneh
      makes 1 jar
      salt: 1 tbsp
    want
      olives: 12 jars
      labneh: 2 jars
    packets
      salt: 1/2 kg
      olive oil: 1 tin
    """
  expected = """
    WORKING ORDER

    1. olives: 4 batches, making 12 jars
       (12 jars for the shelf)
       salt       1 1/3 kg
       olive oil  1 1/3 l

    2. labneh: 2 batches, making 2 jars
       (2 jars for the shelf)
       salt  2 tbsp

    SHOPPING LIST

    olive oil  1 1/3 l
    salt       1 1/2 kg  (3 x 1/2 kg, 1 1/3 kg needed)
    salt       2 tbsp

    LEFTOVERS

    salt  1/6 kg

    NOTES

    - The shopping list has a line for olive oil that doesn't convert to its packet. Is a conversion missing?
    - The shopping list has a line for salt that doesn't convert to its packet. Is a conversion missing?

    """
  expect_page(text, expected, options: "--exact")
}

// No conversion is given, so only `kg` and `g` convert to each other.
table Sold | unit: Str {
  kg       | "kg"
  g        | "g"
  cup      | "cup"
  can      | "can"
  cans     | "cans"
  kg_bag   | "kg bag"
  count    | ""
}

type Grocery = sugar | oil | figs
type Bought { grocery: Grocery, is_upper: Bool, sold: Sold, is_in_stock: Bool }

test "whatever has a packet is listed in whole packets, or else gets one note" (
  lines: [Bought; 6],
  packets: [Sold?; 3],
) {
  var text = "want\n x: 1\nrecipe x\n makes 1\n y: 1\n", stock = "stock\n"
  for line in lines {
    name: Text = if line.is_upper { line.grocery.name.upper_ascii() } else { line.grocery.name }
    text.add(" {name}: 1 {line.sold.unit}\n")
    if line.is_in_stock { stock.add(" {name}: 1 {line.sold.unit}\n") }
  }

  text.add(stock + "packets\n")
  for grocery in Grocery.all {
    if packets[Int(grocery)] is some(sold) { text.add(" {grocery.name}: 2 {sold.unit}\n") }
  }

  list = rows_under("SHOPPING LIST", page_of(text))
  var expected = List<Text>()
  for grocery in Grocery.all.sorted_by(grocery => grocery.name) {
    rows = list.filter(row => row.lower_ascii().starts_with(grocery.name))
    if packets[Int(grocery)] is none or rows.all(row => row.contains(" x ")) { continue }
    expected.push(
      "The shopping list has a line for {rows[0].cut(' ').0} that doesn't convert to its packet. "
        + "Is a conversion missing?"
    )
  }

  expect notes_on(text) == notes_on(text).filter(note => not note.contains("its packet")) + expected
}

// The order of the notes.

test "notes follow the plan" with scenarios {
  with_tool(() => {
    write_file("more", "stock\n  fig: 1 kg")
    expect run_command("recipes season more").stdout.ends_with(
      "\n\nNOTES\n\n- fig is in stock, but no recipe mentions it. Is it spelled the same way?\n"
    )
  })
}

test "notes on stock come first, then those on near matches, then those on conversions"
    with scenarios {
  text = """
    recipe turnips
      makes 2 jars
      salt: 30 g
      salt: 1 cup
      brin: 1 l
    recipe brine
      makes 1 l
      vinegar: 250 ml
    conversions
      Slat: 1 cup = 280 g
      slat: 1 bag = 1 kg
      beets: 1 bunch = 500 g
    want
      turnips: 2 jars
    stock
      sumac: 100 g
    """
  expected = """
    WORKING ORDER

    1. turnips: 1 batch, making 2 jars
       (2 jars for the shelf)
       salt  30 g
       salt  1 cup
       brin  1 l

    SHOPPING LIST

    brin  1 l
    salt  30 g
    salt  1 cup

    LEFTOVERS

    sumac  100 g

    NOTES

    - sumac is in stock, but no recipe mentions it. Is it spelled the same way?
    - brin is on the shopping list, but there's a recipe for brine. Is it spelled the same way?
    - beets has a conversion, but no recipe mentions it. Is it spelled the same way?
    - Slat has a conversion, but no recipe mentions it. Is it spelled the same way?

    """
  expect_page(text, expected)
}

test "notes on market dates follow those on conversions, and what's in stock has no market"
    with scenarios {
  text = """
    recipe pickles
      makes 3 jars
      takes 14 days
      turnips: 2 kg
      beets: 1/3 kg
      brine: 1 l
    recipe brine
      makes 1 l
      takes 30 days
      salt: 70 g
    recipe fig jam
      makes 2 jars
      figs: 1 kg
    want
      pickles: 3 jars
    stock
      brine: 1 l
      turnips: 2 kg
    conversions
      slat: 1 cup = 280 g
    calendar
      from 2027-12-24
    market
      turnips: 2027-10-01 to 2027-10-31
      figs: 2027-08-01 to 2027-09-15
      Olivs: 2027-10-15 to 2027-11-30
      figgs: 2027-08-01 to 2027-09-15
    """
  expected = """
    WORKING ORDER

    1. pickles: 1 batch, making 3 jars
       (3 jars for the shelf)
       turnips  2 kg
       beets    1/3 kg
       brine    1 l

    SHOPPING LIST

    beets  1/3 kg

    LEFTOVERS

    Nothing will be left over.

    CALENDAR

    Fri 2027-12-24
       buy beets: 1/3 kg
       start pickles (step 1), ready Fri 2028-01-07

    NOTES

    - brine needn't be made: the stock covers what's needed (1 l).
    - slat has a conversion, but no recipe mentions it. Is it spelled the same way?
    - figgs has market dates, but no recipe mentions it. Is it spelled the same way?
    - Olivs has market dates, but no recipe mentions it. Is it spelled the same way?

    """
  expect_page(text, expected, options: "--exact")
}

test "a packet that no recipe mentions gets a note after any on market dates" {
  packets = " okra: 1\npackets\n Okra: 1 kg\n SALT: 1 cup\n anise: 50 g\n"
  market = "market\n thyme: 2027-08-01 to 2027-09-15\ncalendar\n from 2027-09-01"
  in_stock: Text = "okra is in stock, but no recipe mentions it. Is it spelled the same way?"
  on_market: Text = "thyme has market dates, but no recipe mentions it. Is it spelled the same way?"
  on_packets: List<Text> = [
    "anise has a packet, but no recipe mentions it. Is it spelled the same way?",
    "Okra has a packet, but no recipe mentions it. Is it spelled the same way?",
  ]
  expect notes_with_stock(packets) == [in_stock] + on_packets
  expect notes_with_stock(packets + market) == [in_stock, on_market] + on_packets
}

test "a name that doesn't convert to its packet gets one note, after the other notes"
    with scenarios {
  text = """
    recipe tomato jam
      makes 3 jars
      tomatoes: 1 1/2 cans
      sugar: 700 g
      sugar: 1 tbsp
      salt: 10 g
    want
      tomato jam: 9 jars
    stock
      salt: 30 g
    packets
      tomatoes: 1 can
      SUGAR: 1 kg bag
      salt: 1 box
      vinegar: 1 l
    """
  expected = """
    WORKING ORDER

    1. tomato jam: 3 batches, making 9 jars
       (9 jars for the shelf)
       tomatoes  4 1/2 cans
       sugar     2.1 kg
       sugar     3 tbsp
       salt      30 g

    SHOPPING LIST

    sugar     2.1 kg
    sugar     3 tbsp
    tomatoes  4 1/2 cans

    LEFTOVERS

    Nothing will be left over.

    NOTES

    - vinegar has a packet, but no recipe mentions it. Is it spelled the same way?
    - The shopping list has a line for sugar that doesn't convert to its packet. Is a conversion missing?
    - The shopping list has a line for tomatoes that doesn't convert to its packet. Is a conversion missing?

    """
  expect_page(text, expected)
}
