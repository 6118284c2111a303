import server/scenarios
import ./helpers { page_of, plan_of, sections_of, show }
import ./main { expect_page }
import ./page_reader { add_row, lower_rows, number }
import ./season_model { Answer, Pantry, Season }

fn steps_of(text: Str) -> List<Text> {
  plan_of(text).steps.map(step => {
    ingredients = step.scaled.ingredients.map(entry => show(entry.amount)).join(", ")
    "{step.batches} x {step.scaled.name.text} = {show(step.scaled.makes)} from {ingredients}"
  })
}

// Each is the name and unit, and then what's needed, in stock, bought and left over.
fn balances_of(text: Str) -> List<Text> {
  plan_of(text).balances.map(b => {
    figures = [b.needed, b.stock, b.bought, b.left_over].map(value => value.mixed_number())
    "{b.name.text} ({b.unit.singular}) {figures.join(", ")}"
  })
}

const makdous = """
  recipe makdous
    makes 4 jars
    filling: 600 g
      makes 400 g
      walnuts: 250 g
      paste: 100 g
  recipe paste
    makes 1/2 kg
    peppers: 3 kg
  conversions
    paste: 1 jar = 300 g
  want
    makdous: 6 jars
    paste: 2 jars

  """

test "a shared preparation is pooled across depths and units" {
  expect steps_of(makdous) == [
    "2 x paste = 1 kg from 6 kg",
    "3 x filling = 1200 g from 750 g, 300 g",
    "2 x makdous = 8 jar from 1200 g",
  ]
  expect plan_of(makdous).steps[0].shares.map(s => "{s.user else "shelf"} {show(s.amount)}")
    == ["shelf 2 jar", "filling 300 g"]
  expect balances_of(makdous) == [
    "filling (g) 1200, 0, 0, 0",
    "makdous (jar) 6, 0, 0, 2",
    "paste (kg) 9/10, 0, 0, 1/10",
    "peppers (kg) 6, 0, 6, 0",
    "walnuts (g) 750, 0, 750, 0",
  ]
}

test "demand is pooled through a chain of conversions, and repeated wants add up" with scenarios {
  text = """
    recipe makdous
      makes 4 jars
      baby eggplants: ٤ kg
      pepper paste: 1½ tbsp
    recipe muhammara
      makes 2 jars
      pepper paste: 1/3 jar
    recipe pepper paste
      makes 500 g
      red peppers: 3 kg
    conversions
      pepper paste: 1 jar = 1 cup
      pepper paste: 1 cup = 288 g
    want
      makdous: 5 jars
      makdous: 3 jars
      muhammara: 6 jars
    """
  expected = """
    WORKING ORDER

    1. pepper paste: 1 batch, making 500 g
       (3 tbsp for makdous, 1 jar for muhammara)
       red peppers  3 kg

    2. makdous: 2 batches, making 8 jars
       (5 jars for the shelf, 3 jars for the shelf)
       baby eggplants  8 kg
       pepper paste    3 tbsp

    3. muhammara: 3 batches, making 6 jars
       (6 jars for the shelf)
       pepper paste  1 jar

    SHOPPING LIST

    baby eggplants  8 kg
    red peppers     3 kg

    LEFTOVERS

    pepper paste  158 g

    """
  expect_page(text, expected)
}

test "stock at any depth saves the work below it" {
  stocked = makdous + "stock\n makdous: 2 jars\n paste: 1 jar\n paste: 0.5 kg\n walnuts: 1 kg"
  expect steps_of(stocked)
    == ["2 x filling = 800 g from 500 g, 200 g", "1 x makdous = 4 jar from 600 g"]
  expect balances_of(stocked)[2..]
    == ["paste (kg) 4/5, 4/5, 0, 0", "peppers (kg) 0, 0, 0, 0", "walnuts (kg) 1/2, 1, 0, 1/2"]
}

test "thirds and tenths add up exactly, so they cost no extra batch" {
  start = "recipe syrup\n makes 1 cup\n sugar: 1\nwant\n"
  expect steps_of(start + " syrup: 1/3 cup\n".repeat(9)) == ["3 x syrup = 3 cup from 3"]
  expect steps_of(start + " syrup: 0.1 cup\n".repeat(30)) == ["3 x syrup = 3 cup from 3"]
  expect steps_of(start + " syrup: 3.000000000000000000001 cups") == ["4 x syrup = 4 cup from 4"]
}

test "a recipe that isn't made has no share in a preparation" {
  spare = makdous + "recipe dip\n makes 1\n paste: 50 g\nwant\n paste: 0 g"
  expect plan_of(spare).steps[0].shares == plan_of(makdous).steps[0].shares
}

test "things are listed by name, whatever their case" {
  stock = "stock\n Walnuts: 1\n salt: 1 g\n figs: 1\n Salt: 1 l"
  expect plan_of(stock).balances.map(b => b.name.text) == ["figs", "salt", "Salt", "Walnuts"]
}

test "a thing that isn't in stock is bought in the unit of its largest use" {
  expect balances_of("recipe a\n makes 1\n oil: 2 tbsp\n oil: 1 l\n oil: 5 ml\nwant\n a: 1")[1]
    == "oil (l) 1 7/200, 0, 1 7/200, 0"
}

test "without a packet, a total takes the unit of its stock, however small" with scenarios {
  text = """
    recipe fig jam
      makes 2 jars
      sugar: 2 cups
      salt: 1 tsp
      anise: 1.500 g
    want
      fig jam: 2 jars
    stock
      sugar: 1 tsp
      salt: 1 kg
    """
  expected = """
    WORKING ORDER

    1. fig jam: 1 batch, making 2 jars
       (2 jars for the shelf)
       sugar  2 cups
       salt   1 tsp
       anise  1.5 g

    SHOPPING LIST

    anise  1.5 g
    salt   1 tsp
    sugar  95 tsp  (96 tsp needed, 1 tsp in stock)

    LEFTOVERS

    salt  1 kg

    NOTES

    - Some salt in stock (1 kg) couldn't be counted. Add `salt: 1 tsp = ? kg` under `conversions`.

    """
  expect_page(text, expected)
}

test "a packet gives the totals their unit, whether or not any is bought" {
  text = "recipe a\n makes 1\n oil: 5 cups\nwant\n a: 1\npackets\n OIL: 3/4 l\nstock\n"
  expect balances_of(text)[1] == "oil (l) 1 1/5, 0, 1 1/2, 3/10"
  expect balances_of(text + " oil: 30 tbsp")[1] == "oil (l) 1 1/5, 9/20, 3/4, 0"
  expect balances_of(text + " oil: 10 cups")[1] == "oil (l) 1 1/5, 2 2/5, 0, 1 1/5"
  expect balances_of("stock\n oil: 1 cup\npackets\n oil: 1 l") == ["oil (l) 0, 6/25, 0, 6/25"]
}

test "a packet counts just for what converts to its unit" {
  text = "recipe a\n makes 1\n oil: 1 l\n oil: 230 g\nwant\n a: 1\npackets\n oil: 1 tin\n"
  unconverted: List<Text> = ["oil (l) 1, 0, 1, 0", "oil (g) 230, 0, 230, 0"]
  expect balances_of(text)[1..] == unconverted

  in_tins = text + "conversions\n oil: 1 tin = 4 l\n"
  expect balances_of(in_tins)[1..] == ["oil (tin) 1/4, 0, 1, 3/4", unconverted[1]]
  expect balances_of(in_tins + " oil: 1 l = 920 g")[1..] == ["oil (tin) 5/16, 0, 1, 11/16"]
}

test "a recipe that isn't made doesn't pick a total's unit" with scenarios {
  text = """
    recipe olives
      makes 2 jars
      olive oil: 5 cups
    recipe makdous
      makes 4 jars
      olive oil: 1 l
      olive oil: 2 tbsp
    want
      makdous: 4 jars
    """
  expected = """
    WORKING ORDER

    1. makdous: 1 batch, making 4 jars
       (4 jars for the shelf)
       olive oil  1 l
       olive oil  2 tbsp

    SHOPPING LIST

    olive oil  1.03 l

    LEFTOVERS

    Nothing will be left over.

    """
  expect_page(text, expected)
}

test "a recipe that isn't made doesn't settle a tie, by pulling another forward in the order" {
  made = "recipe a\n makes 1\n oil: 1 cup\nrecipe b\n makes 1\n oil: 240 ml\nwant\n a: 1\n b: 1"
  expect balances_of(made)[2] == "oil (cup) 2, 0, 2, 0"
  expect balances_of("recipe z\n makes 1\n b: 1\n" + made)[2] == "oil (cup) 2, 0, 2, 0"
}

test "a recipe that isn't made may reorder the steps, and still not settle a tie" with scenarios {
  text = """
    recipe hamper
      makes 1
      olives: 1 jar
    recipe labneh balls
      makes 1 jar
      olive oil: 1 cup
    recipe olives
      makes 1 jar
      olive oil: 240 ml
    want
      labneh balls: 1 jar
      olives: 1 jar
    """
  expected = """
    WORKING ORDER

    1. olives: 1 batch, making 1 jar
       (1 jar for the shelf)
       olive oil  240 ml

    2. labneh balls: 1 batch, making 1 jar
       (1 jar for the shelf)
       olive oil  1 cup

    SHOPPING LIST

    olive oil  2 cups

    LEFTOVERS

    Nothing will be left over.

    """
  expect_page(text, expected)
}

// Several of these are equally large, so that ties are common.
table Pour | text: Str | ml: Int | unit: Str {
  cup      | "1 cup"   | 240     | "cup"
  spoons   | "16 tbsp" | 240     | "tbsp"
  metric   | "240 ml"  | 240     | "ml"
  liter    | "1 l"     | 1000    | "l"
  dash     | "1 tsp"   | 5       | "tsp"
}

type Fate = unwanted | wanted | in_stock
type Pours = List<Pour> where it.size <= 2

// A card can only call for later ones, but `page` puts it anywhere in the book.
type Card { fate: Fate, oil: Pours, calls: [Bool; 5], page: u8 }

fn is_made(cards: [Card], at: Int) -> Bool {
  if cards[at].fate is not :unwanted { return cards[at].fate is :wanted }
  for user in 0..at {
    if cards[user].calls[at] and is_made(cards, user) { return true }
  }

  false
}

// With `only_made`, a recipe that isn't made is left out, or if it's in stock, its lines are.
fn book_text(cards: [Card], only_made: Bool) -> Text {
  var text = ""
  for at in List.filled_by(cards.size, at => at).sorted_by(at => cards[at].page) {
    card = cards[at]
    is_whole = not only_made or is_made(cards, at)
    if not is_whole and card.fate is :unwanted { continue }
    if card.fate is not :unwanted { text.add("want\n r{at}: {at + 1}\n") }
    if card.fate is :in_stock { text.add("stock\n r{at}: 1000\n") }

    text.add("recipe r{at}\n makes 1\n water: 1\n")
    if not is_whole { continue }
    for pour in card.oil { text.add(" oil: {pour.text}\n") }

    for later in at + 1..cards.size {
      if card.calls[later] { text.add(" r{later}: 1\n") }
    }
  }

  text
}

test "the recipes that aren't made change nothing that's bought or left over" (cards: [Card; 5]) {
  with_all = sections_of(page_of(book_text(cards, only_made: false)))
  with_made = sections_of(page_of(book_text(cards, only_made: true)))
  for title in ["SHOPPING LIST", "LEFTOVERS"] { expect with_all[title] == with_made[title] }

  expect with_all.get("NOTES") == with_made.get("NOTES")
}

fn number_of(step: Step) -> Int {
  step.scaled.name.text.trim_prefix("r").to_int() else panic("a card's name has its number")
}

test "the unit is that of the first largest use in one batch of what's made" (cards: [Card; 5]) {
  steps = plan_of(book_text(cards, only_made: true)).steps
  pours = steps.flat_map(step => cards[number_of(step)].oil)
  if pours.is_empty() { return }
  largest = pours.sorted_by(pour => -pour.ml)[0]
  expect balances_of(book_text(cards, only_made: false))[0].starts_with("oil ({largest.unit})")
}

// The rest is about generated seasons.

test "the printed plan matches the model" (season: Season) {
  printed = page_of(season.text(), :exact)
  var answer = Answer {}
  for row in lower_rows("WORKING ORDER", printed) {
    if row.starts_with(" ") { continue }
    words = row.words().list()
    answer.batches[words[1].trim_suffix(":")] = number(words[2])
  }

  for row in lower_rows("SHOPPING LIST", printed) { add_row(edit answer.bought, row, 1) }
  for row in lower_rows("LEFTOVERS", printed) { add_row(edit answer.left, row, 1) }

  expect answer == season.model()
}

test "a cook who follows the page never runs short, and ends with its leftovers" (season: Season) {
  printed = page_of(season.text(), :exact)
  var pantry = season.pantry()
  for row in lower_rows("SHOPPING LIST", printed) { add_row(edit pantry, row, 1) }

  for row in lower_rows("WORKING ORDER", printed) {
    if row.cut_text(", making ") is (heading, some(made)) {
      add_row(edit pantry, "{heading.words().list()[1].trim_suffix(":")} {made}", 1)
    } else if not row.trim().starts_with("(") {
      add_row(edit pantry, row, -1)
    }

    expect pantry.shelves.all((_, held) => held > 0)
  }

  pantry.set_aside_wanted(season)
  for row in lower_rows("LEFTOVERS", printed) { add_row(edit pantry, row, -1) }

  expect pantry == Pantry {}
}
