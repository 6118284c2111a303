import server/scenarios
import ./helpers { amount }
import ./main { expect_page }

fn unit(name: Str) -> Unit { Unit.named(unicode.words(name)) }

test "a unit's spellings agree" {
  expect unit("Kilos") == unit("kg")
  expect unit("jar") == unit("Jars")
  expect unit("large jar") == unit("Large jars")
  expect unit("large jar").measure != unit("jar").measure
  expect unit("T").measure != unit("t").measure
}

test "standard units have their exact sizes" {
  sizes = ["g", "kg", "oz", "lb", "ml", "l", "tsp", "tbsp", "cup"].map(name => unit(name).size)
  expected = ["1", "1000", "28.349523125", "453.59237", "1", "1000", "5", "15", "240"]
  expect sizes == expected.map(size => amount(size).value)
  expect ["g", "kg", "oz", "lb"].all(name => unit(name).measure is :weight)
  expect ["ml", "l", "tsp", "tbsp", "cup"].all(name => unit(name).measure is :volume)
}

// These are written out apart from the table, so that a word can't join the wrong row unnoticed.
fn spellings_of(standard: Standard) -> List<Str> {
  match standard {
    :g => ["g", "gr", "gram", "grams", "gramme", "grammes"]
    :kg => ["kg", "kgs", "kilo", "kilos", "kilogram", "kilograms", "kilogramme", "kilogrammes"]
    :oz => ["oz", "ounce", "ounces"]
    :lb => ["lb", "lbs", "pound", "pounds"]
    :ml => ["ml", "milliliter", "milliliters", "millilitre", "millilitres"]
    :l => ["l", "liter", "liters", "litre", "litres"]
    :tsp => ["tsp", "teaspoon", "teaspoons"]
    :tbsp => ["tbsp", "tablespoon", "tablespoons"]
    :cup => ["cup", "cups"]
  }
}

test "a standard unit is named by each of its spellings, in either case, and has no others" {
  standard = each(Standard.all)
  expect standard.spellings.words().list() == spellings_of(standard)
  for spelling in spellings_of(standard) {
    expect unit(spelling) == standard.unit()
    expect unit(spelling.upper_ascii()) == standard.unit()
  }
}

// This lists no spellings, so it can't share a gap with the table.
test "however a gram or a liter is spelled out, it has a plural and takes its prefix" {
  (base, prefix, prefixed) =
    each((Standard.g, "kilo", Standard.kg), (Standard.l, "milli", Standard.ml))
  for spelling in base.spellings.words() {
    if spelling.size <= 2 { continue }  // It's an abbreviation.
    for ending in ["", "s"] {
      word = spelling.trim_suffix("s") + ending
      expect unit(word) == base.unit()
      expect unit(prefix + word) == prefixed.unit()
    }
  }
}

test "each countable word is one unit with its plural, and a measure to itself" {
  singulars = "bag bottle box bunch clove crate glass handful head jar pinch sack tin"
  expect countable_words.map(pair => pair.0).join(" ") == singulars
  for one in singulars.words() {
    many = if ["box", "bunch", "glass", "pinch"].has(one) { "{one}es" } else { "{one}s" }
    expected = Unit {
      measure: :other(one),
      size: Fraction.ratio(1, 1),
      singular: one,
      plural: many,
    }

    expect unit(one) == expected and unit(many) == expected
  }
}

test "words that only resemble a standard unit are a measure of their own" {
  name = each("fl oz", "fluid ounces", "heaped tsp", "coffee cup", "kg net", "lit", "mg", "ratl")
  expect unit(name).measure == :other(name)
}

expect unit("كيلو").measure == :other("كيلو")

expect unit("").measure is :count

test "a kilogramme is a kg, in a recipe and in a packet" with scenarios {
  text = """
    recipe fig jam
      makes 3 jars
      figs: 2 Kilogrammes
      sugar: 700 g
    want
      fig jam: 9 jars
    stock
      figs: 1 kg
    packets
      sugar: 1 kilogramme
    """
  expected = """
    WORKING ORDER

    1. fig jam: 3 batches, making 9 jars
       (9 jars for the shelf)
       figs   6 kg
       sugar  2.1 kg

    SHOPPING LIST

    figs   5 kg  (6 kg needed, 1 kg in stock)
    sugar  3 kg  (3 x 1 kg, 2.1 kg needed)

    LEFTOVERS

    sugar  900 g

    """
  expect_page(text, expected)
}
