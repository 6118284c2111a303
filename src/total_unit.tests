import server/scenarios
import ./helpers { balances_of, page_of, plan_of, sections_of }
import ./main { expect_page }
import ./plan { Step }

test "a packet gives the totals their unit, whether or not any is bought" {
  text = "recipe a\n makes 1\n oil: 5 cups\nwant\n a: 1\npackets\n OIL: 3/4 l\nstock\n"
  expect balances_of(text)[1] == "oil (l) 1 1/5, 0, 1 1/2, 3/10"
  expect balances_of(text + " oil: 30 tbsp")[1] == "oil (l) 1 1/5, 9/20, 3/4, 0"
  expect balances_of(text + " oil: 10 cups")[1] == "oil (l) 1 1/5, 2 2/5, 0, 1 1/5"
  expect balances_of("stock\n oil: 1 cup\npackets\n oil: 1 l") == ["oil (l) 0, 6/25, 0, 6/25"]
}

test "without a packet, a total takes the unit of its stock, however small" with scenarios {
  text = """
    recipe fig jam
      makes 2 jars
      sugar: 2 cups
      salt: 1 tsp
      anise: 1.500 g
    want
      fig jam: 2 jars
    stock
      sugar: 1 tsp
      salt: 1 kg
    """
  expected = """
    WORKING ORDER

    1. fig jam: 1 batch, making 2 jars
       (2 jars for the shelf)
       sugar  2 cups
       salt   1 tsp
       anise  1.5 g

    SHOPPING LIST

    anise  1.5 g
    salt   1 tsp
    sugar  95 tsp  (96 tsp needed, 1 tsp in stock)

    LEFTOVERS

    salt  1 kg

    NOTES

    - Some salt in stock (1 kg) couldn't be counted. Add `salt: 1 tsp = ? kg` under `conversions`.

    """
  expect_page(text, expected)
}

test "a thing that isn't in stock is bought in the unit of its largest use" {
  expect balances_of("recipe a\n makes 1\n oil: 2 tbsp\n oil: 1 l\n oil: 5 ml\nwant\n a: 1")[1]
    == "oil (l) 1 7/200, 0, 1 7/200, 0"
}

test "a recipe that isn't made doesn't pick a total's unit" with scenarios {
  text = """
    recipe olives
      makes 2 jars
      olive oil: 5 cups
    recipe makdous
      makes 4 jars
      olive oil: 1 l
      olive oil: 2 tbsp
    want
      makdous: 4 jars
    """
  expected = """
    WORKING ORDER

    1. makdous: 1 batch, making 4 jars
       (4 jars for the shelf)
       olive oil  1 l
       olive oil  2 tbsp

    SHOPPING LIST

    olive oil  1.03 l

    LEFTOVERS

    Nothing will be left over.

    """
  expect_page(text, expected)
}

test "a recipe that isn't made doesn't settle a tie, by pulling another forward in the order" {
  made = "recipe a\n makes 1\n oil: 1 cup\nrecipe b\n makes 1\n oil: 240 ml\nwant\n a: 1\n b: 1"
  expect balances_of(made)[2] == "oil (cup) 2, 0, 2, 0"
  expect balances_of("recipe z\n makes 1\n b: 1\n" + made)[2] == "oil (cup) 2, 0, 2, 0"
}

test "a recipe that isn't made may reorder the steps, and still not settle a tie" with scenarios {
  text = """
    recipe hamper
      makes 1
      olives: 1 jar
    recipe labneh balls
      makes 1 jar
      olive oil: 1 cup
    recipe olives
      makes 1 jar
      olive oil: 240 ml
    want
      labneh balls: 1 jar
      olives: 1 jar
    """
  expected = """
    WORKING ORDER

    1. olives: 1 batch, making 1 jar
       (1 jar for the shelf)
       olive oil  240 ml

    2. labneh balls: 1 batch, making 1 jar
       (1 jar for the shelf)
       olive oil  1 cup

    SHOPPING LIST

    olive oil  2 cups

    LEFTOVERS

    Nothing will be left over.

    """
  expect_page(text, expected)
}

// Several of these are equally large, so that ties are common.
table Pour | text: Str | ml: Int | unit: Str {
  cup      | "1 cup"   | 240     | "cup"
  spoons   | "16 tbsp" | 240     | "tbsp"
  metric   | "240 ml"  | 240     | "ml"
  liter    | "1 l"     | 1000    | "l"
  dash     | "1 tsp"   | 5       | "tsp"
}

type Fate = unwanted | wanted | in_stock
type Pours = List<Pour> where it.size <= 2

// A card can only call for later ones, but `page` puts it anywhere in the book.
type Card { fate: Fate, oil: Pours, calls: [Bool; 5], page: u8 }

fn is_made(cards: [Card], at: Int) -> Bool {
  if cards[at].fate is not :unwanted { return cards[at].fate is :wanted }
  for user in 0..at {
    if cards[user].calls[at] and is_made(cards, user) { return true }
  }

  false
}

// With `only_made`, a recipe that isn't made is left out, or if it's in stock, its lines are.
fn book_text(cards: [Card], only_made: Bool) -> Text {
  var text = ""
  for at in List.filled_by(cards.size, at => at).sorted_by(at => cards[at].page) {
    card = cards[at]
    is_whole = not only_made or is_made(cards, at)
    if not is_whole and card.fate is :unwanted { continue }
    if card.fate is not :unwanted { text.add("want\n r{at}: {at + 1}\n") }
    if card.fate is :in_stock { text.add("stock\n r{at}: 1000\n") }

    text.add("recipe r{at}\n makes 1\n water: 1\n")
    if not is_whole { continue }
    for pour in card.oil { text.add(" oil: {pour.text}\n") }

    for later in at + 1..cards.size {
      if card.calls[later] { text.add(" r{later}: 1\n") }
    }
  }

  text
}

test "the recipes that aren't made change nothing that's bought or left over" (cards: [Card; 5]) {
  with_all = sections_of(page_of(book_text(cards, only_made: false)))
  with_made = sections_of(page_of(book_text(cards, only_made: true)))
  for title in ["SHOPPING LIST", "LEFTOVERS"] { expect with_all[title] == with_made[title] }

  expect with_all.get("NOTES") == with_made.get("NOTES")
}

fn number_of(step: Step) -> Int {
  step.scaled.name.text.trim_prefix("r").to_int() else panic("a card's name has its number")
}

test "the unit is that of the first largest use in one batch of what's made" (cards: [Card; 5]) {
  steps = plan_of(book_text(cards, only_made: true)).steps
  pours = steps.flat_map(step => cards[number_of(step)].oil)
  if pours.is_empty() { return }
  largest = pours.sorted_by(pour => -pour.ml)[0]
  expect balances_of(book_text(cards, only_made: false))[0].starts_with("oil ({largest.unit})")
}
