import server/scenarios
import ./helpers { balances_of, page_of, plan_of, show }
import ./main { expect_page }
import ./page_reader { add_row, lower_rows, number }
import ./season_model { Answer, Pantry, Season }

fn steps_of(text: Str) -> List<Text> {
  plan_of(text).steps.map(step => {
    ingredients = step.scaled.ingredients.map(entry => show(entry.amount)).join(", ")
    "{step.batches} x {step.scaled.name.text} = {show(step.scaled.makes)} from {ingredients}"
  })
}

const makdous = """
  recipe makdous
    makes 4 jars
    filling: 600 g
      makes 400 g
      walnuts: 250 g
      paste: 100 g
  recipe paste
    makes 1/2 kg
    peppers: 3 kg
  conversions
    paste: 1 jar = 300 g
  want
    makdous: 6 jars
    paste: 2 jars

  """

test "a shared preparation is pooled across depths and units" {
  expect steps_of(makdous) == [
    "2 x paste = 1 kg from 6 kg",
    "3 x filling = 1200 g from 750 g, 300 g",
    "2 x makdous = 8 jar from 1200 g",
  ]
  expect plan_of(makdous).steps[0].shares.map(s => "{s.user else "shelf"} {show(s.amount)}")
    == ["shelf 2 jar", "filling 300 g"]
  expect balances_of(makdous) == [
    "filling (g) 1200, 0, 0, 0",
    "makdous (jar) 6, 0, 0, 2",
    "paste (kg) 9/10, 0, 0, 1/10",
    "peppers (kg) 6, 0, 6, 0",
    "walnuts (g) 750, 0, 750, 0",
  ]
}

test "demand is pooled through a chain of conversions, and repeated wants add up" with scenarios {
  text = """
    recipe makdous
      makes 4 jars
      baby eggplants: ٤ kg
      pepper paste: 1½ tbsp
    recipe muhammara
      makes 2 jars
      pepper paste: 1/3 jar
    recipe pepper paste
      makes 500 g
      red peppers: 3 kg
    conversions
      pepper paste: 1 jar = 1 cup
      pepper paste: 1 cup = 288 g
    want
      makdous: 5 jars
      makdous: 3 jars
      muhammara: 6 jars
    """
  expected = """
    WORKING ORDER

    1. pepper paste: 1 batch, making 500 g
       (3 tbsp for makdous, 1 jar for muhammara)
       red peppers  3 kg

    2. makdous: 2 batches, making 8 jars
       (5 jars for the shelf, 3 jars for the shelf)
       baby eggplants  8 kg
       pepper paste    3 tbsp

    3. muhammara: 3 batches, making 6 jars
       (6 jars for the shelf)
       pepper paste  1 jar

    SHOPPING LIST

    baby eggplants  8 kg
    red peppers     3 kg

    LEFTOVERS

    pepper paste  158 g

    """
  expect_page(text, expected)
}

test "stock at any depth saves the work below it" {
  stocked = makdous + "stock\n makdous: 2 jars\n paste: 1 jar\n paste: 0.5 kg\n walnuts: 1 kg"
  expect steps_of(stocked)
    == ["2 x filling = 800 g from 500 g, 200 g", "1 x makdous = 4 jar from 600 g"]
  expect balances_of(stocked)[2..]
    == ["paste (kg) 4/5, 4/5, 0, 0", "peppers (kg) 0, 0, 0, 0", "walnuts (kg) 1/2, 1, 0, 1/2"]
}

test "thirds and tenths add up exactly, so they cost no extra batch" {
  start = "recipe syrup\n makes 1 cup\n sugar: 1\nwant\n"
  expect steps_of(start + " syrup: 1/3 cup\n".repeat(9)) == ["3 x syrup = 3 cup from 3"]
  expect steps_of(start + " syrup: 0.1 cup\n".repeat(30)) == ["3 x syrup = 3 cup from 3"]
  expect steps_of(start + " syrup: 3.000000000000000000001 cups") == ["4 x syrup = 4 cup from 4"]
}

test "a recipe that isn't made has no share in a preparation" {
  spare = makdous + "recipe dip\n makes 1\n paste: 50 g\nwant\n paste: 0 g"
  expect plan_of(spare).steps[0].shares == plan_of(makdous).steps[0].shares
}

test "things are listed by name, whatever their case" {
  stock = "stock\n Walnuts: 1\n salt: 1 g\n figs: 1\n Salt: 1 l"
  expect plan_of(stock).balances.map(b => b.name.text) == ["figs", "salt", "Salt", "Walnuts"]
}

// The rest is about generated seasons.

test "the printed plan matches the model" (season: Season) {
  printed = page_of(season.text(), :exact)
  var answer = Answer {}
  for row in lower_rows("WORKING ORDER", printed) {
    if row.starts_with(" ") { continue }
    words = row.words().list()
    answer.batches[words[1].trim_suffix(":")] = number(words[2])
  }

  for row in lower_rows("SHOPPING LIST", printed) { add_row(edit answer.bought, row, 1) }
  for row in lower_rows("LEFTOVERS", printed) { add_row(edit answer.left, row, 1) }

  expect answer == season.model()
}

test "a cook who follows the page never runs short, and ends with its leftovers" (season: Season) {
  printed = page_of(season.text(), :exact)
  var pantry = season.pantry()
  for row in lower_rows("SHOPPING LIST", printed) { add_row(edit pantry, row, 1) }

  for row in lower_rows("WORKING ORDER", printed) {
    if row.cut_text(", making ") is (heading, some(made)) {
      add_row(edit pantry, "{heading.words().list()[1].trim_suffix(":")} {made}", 1)
    } else if not row.trim().starts_with("(") {
      add_row(edit pantry, row, -1)
    }

    expect pantry.shelves.all((_, held) => held > 0)
  }

  pantry.set_aside_wanted(season)
  for row in lower_rows("LEFTOVERS", printed) { add_row(edit pantry, row, -1) }

  expect pantry == Pantry {}
}
