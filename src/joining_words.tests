// An amount that's partly in words, such as "1 and a half kg", is refused.
import server/scenarios
import ./helpers { complaint }
import ./main { expect_mistake, expect_page }

test "an amount that's partly in words is refused, with how to write it" with scenarios {
  amount = each("1 and a half kg", "1 kg and a half", "١ كيلو ونص", "1 kilo et demi")
  message = "`{amount}` is partly in words. Write one number in figures and then its unit, as in "
    + "`1 1/2 kg` or `1.5 kg`"
  jam = "recipe fig jam\n  makes 3 jars\n"
  want = "want\n  fig jam: 12 jars\n"
  expect_mistake("{jam}  sugar: {amount}\n{want}", "book.txt:3: {message}")
  expect_mistake("{jam}  sugar: 700 g\n{want}stock\n  sugar: {amount}\n", "book.txt:7: {message}")
}

test "other units may have several words, and names and methods any words" with scenarios {
  text = """
    recipe sweet and sour turnips
      makes 2 half pint jars
      salt and pepper: 1 heaped tsp
      sugar: ١ وقية
      dill: 2 strands
      > Slice and salt, for a day or two.
    want
      sweet and sour turnips: 8 half pint jars
    """
  expected = """
    WORKING ORDER

    1. sweet and sour turnips: 4 batches, making 8 half pint jars
       (8 half pint jars for the shelf)
       salt and pepper  4 heaped tsp
       sugar            4 وقية
       dill             8 strands
       > Slice and salt, for a day or two.

    SHOPPING LIST

    dill             8 strands
    salt and pepper  4 heaped tsp
    sugar            4 وقية

    LEFTOVERS

    Nothing will be left over.

    """
  expect_page(text, expected)
}

// Each place where an amount is written, with a * for it, and the number of its line. A second *
// lets the book be planned whatever the unit is.
const amount_places: List<(Text, Int)> = [
  ("recipe a\n makes *\n b: 1", 2),
  ("recipe a\n makes 1\n b: *", 3),
  ("recipe a\n makes 1\n b: *\n  makes *\n  c: 1", 3),
  ("recipe a\n makes 1\n b: 1 ratl\n  makes *\n  c: 1\nconversions\n b: 1 ratl = *", 4),
  ("conversions\n a: * = 1 ratl", 2),
  ("conversions\n a: 1 ratl = *", 2),
  ("want\n a: *\nrecipe a\n makes *\n b: 1", 2),
  ("stock\n a: *", 2),
  ("packets\n a: *", 2),
]

// With one of these, the figures aren't the whole of an amount's number.
const joiners = "and plus minus or et و ونص ونصف وربع وثلث AND Plus mInUs OR Et وَ ونصّ ونــص وَرُبْع"
const other_words = "kg cups a half heaped strands orange surplus net ét d'or وقية نصف كيلو رُبْع"

test "wherever an amount is written, it's refused just if a word of its unit joins on more" (
  picks: List<u8>,
  joiner_at: u8,
) {
  others = other_words.words().list()
  plain: List<Text> = picks.first_items(3).map(pick => others[Int(pick) % others.size])
  for (place, line) in amount_places {
    expect complaint(place.replace("*", "2 " + plain.join(" "))) == "accepted"
    for joiner in joiners.words() {
      var words = copy plain
      words.insert(Int(joiner_at) % (plain.size + 1), joiner)
      amount = "2 " + words.join(" ")
      start = "f:{line}: `{amount}` is partly in words"
      expect complaint(place.replace("*", amount)).first_bytes(start.size) == start
    }
  }
}

test "a joining word is named as the fault even if the rest isn't an amount either" {
  amount = each("1 and 1/2 kg", "1,5 kg or so", "one and a half kg")
  expect complaint("stock\n a: {amount}").starts_with("f:2: `{amount}` is partly in words")
}

test "a joining word is found whatever space or invisible mark is beside it" {
  amount =
    each("1and a half", "1 kg\u{a0}and\ta half", "١ كيلو \u{200f}ونص\u{200f}", "1 kg or so # 2")
  expect complaint("stock\n a: {amount}").contains("is partly in words")
}
