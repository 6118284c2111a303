import server/scenarios
import ./helpers { book_of }
import ./main { expect_mistake }

fn summary(text: Str) -> List<Text> {
  accounts = accounts_of(book_of(text)) catch problem { return [problem.text()] }
  accounts.map(account => {
    users = account.demands.map(d => if d.user is some(user) { "{user}" } else { "shelf" })
    "{account.thing.name.text} for [{users.join(" ")}] with {account.stock.size} in stock"
  })
}

const pickles = """
  recipe pickles
    makes 2 jars
    salt: 2 tbsp
    brine: 1 cup
      makes 1 l
      Salt: 60 g
  want
    pickles: 2 jars
  stock
    salt: 1 kg

  """

test "weight and volume are kept apart until a conversion joins them" {
  recipes: List<Text> = ["pickles for [shelf] with 0 in stock", "brine for [0] with 0 in stock"]
  apart: List<Text> = ["Salt for [1] with 1 in stock", "salt for [0] with 0 in stock"]
  expect summary(pickles) == recipes + apart
  expect summary(pickles + "conversions\n sugar: 1 tbsp = 12 g") == recipes + apart
  expect summary(pickles + "conversions\n salt: 1 tbsp = 18 g")
    == recipes + ["Salt for [1 0] with 1 in stock"]
}

test "a preparation has to be measured in a way that converts to its yield" {
  expect summary(pickles + "want\n brine: 1 kg") == [
    "f:12: brine is measured in kg here, but in l in its recipe. "
      + "Add `brine: 1 kg = ? l` under `conversions`.",
  ]
  expect summary(pickles + "recipe mezze\n makes 1\n pickles: 3") == [
    "f:13: pickles is measured by count here, but in jars in its recipe. "
      + "Add `pickles: 1 = ? jars` under `conversions`.",
  ]
}

test "a conversion finds its ingredient whatever the case" {
  expect summary(pickles + "conversions\n {each("Salt", "SALT")}: 1 tbsp = 18 g")[2..]
    == ["Salt for [1 0] with 1 in stock"]
  expect summary("conversions\n oil: 1 l = 920 g\n Oil: 1 l = 1 kg")
    == ["f:3: this disagrees with the units' sizes or an earlier conversion for Oil"]
}

test "a preparation that doesn't convert is refused and not bought, whatever its case" {
  expect summary(pickles + each("recipe mezze\n makes 1\n", "want\n\n") + " BRINE: 1 kg") == [
    "f:13: brine is measured in kg here, but in l in its recipe. "
      + "Add `brine: 1 kg = ? l` under `conversions`.",
  ]
}

expect summary(pickles + "want\n pickels: 1 jar") == ["f:12: there's no recipe for pickels"]

expect summary("conversions\n oil: 1 l = 920 g\n oil: 1 l = 1 kg")
  == ["f:3: this disagrees with the units' sizes or an earlier conversion for oil"]

test "another ingredient's conversion doesn't help a preparation" with scenarios {
  text = """
    recipe makdous
      makes 4 jars
      pepper paste: 1 cup
    recipe pepper paste
      makes 500 g
      red peppers: 3 kg
    conversions
      olive oil: 1 l = 920 g
    want
      makdous: 4 jars
    """
  expect_mistake(
    text,
    "book.txt:3: pepper paste is measured in cups here, but in g in its recipe. "
      + "Add `pepper paste: 1 cup = ? g` under `conversions`.",
  )
}

test "a conversion that disagrees with a chain of earlier ones is refused" with scenarios {
  text = """
    recipe olives
      makes 1 jar
      olive oil: 1 cup
    conversions
      olive oil: 1 l = 920 g
      olive oil: 1 tin = 4 l
      olive oil: 1 tin = 4 kg
    want
      olives: 1 jar
    """
  expect_mistake(
    text,
    "book.txt:7: this disagrees with the units' sizes or an earlier conversion for olive oil",
  )
}
