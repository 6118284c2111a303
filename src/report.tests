// The page's layout, and which way each of its figures is rounded.
import server/scenarios { CommandResult, run_command, write_file }
import ./helpers { page_of, rows_under }
import ./main { with_tool }
import ./season_model { Season }

test "with nothing wanted, there's nothing to do" with scenarios {
  expected = "WORKING ORDER\n\nNothing to prepare.\n\nSHOPPING LIST\n\nNothing to buy.\n\n"
    + "LEFTOVERS\n\nNothing will be left over.\n"
  with_tool(() => {
    expect run_command("recipes") == CommandResult { stdout: expected }
  })
}

test "the shopping list is rounded up" with scenarios {
  with_tool(() => {
    write_file("in", "recipe a\n makes 1\n salt: 1/3 kg\nwant\n a: 1")
    output = run_command("in").stdout
    expect output.contains("   salt  about 333 g\n")
    expect output.contains("SHOPPING LIST\n\nsalt  about 334 g\n")
  })
}

// Every figure in this season's plan ends in a third or in two thirds. The two together tell
// rounding to the nearest from rounding up and from rounding down.
fn page_in_thirds(third: Str, rest: Str) -> Text {
  season = """
    recipe jam
      makes 900 {third} g
      sugar: 500 {third} g
      syrup: 200 {third} g
        makes 1 kg
        dates: 1 kg
    want
      jam: 300 {third} g
    stock
      jam: 100 {third} g
      sugar: 100 {rest} g
      sugar: 150 {third} ml
      syrup: 1 kg
    """
  page_of(season)
}

test "purchases and needs are rounded up, what's on hand down, and recipes to the nearest" {
  expect page_in_thirds("1/3", "2/3") == """
    WORKING ORDER

    1. jam: 1 batch, making about 900 g
       (about 300 g for the shelf; about 100 g in stock)
       sugar  about 500 g
       syrup  about 200 g

    SHOPPING LIST

    sugar  about 400 g  (about 501 g needed, about 100 g in stock)

    LEFTOVERS

    jam    about 700 g
    sugar  about 150 ml
    syrup  about 799 g

    NOTES

    - Some sugar in stock (about 150 ml) couldn't be counted. Add `sugar: 1 g = ? ml` under `conversions`.
    - syrup needn't be made: the stock covers what's needed (about 200 g).

    """
  expect page_in_thirds("2/3", "1/3") == """
    WORKING ORDER

    1. jam: 1 batch, making about 901 g
       (about 301 g for the shelf; about 101 g in stock)
       sugar  about 501 g
       syrup  about 201 g

    SHOPPING LIST

    sugar  about 401 g  (about 501 g needed, about 100 g in stock)

    LEFTOVERS

    jam    about 700 g
    sugar  about 150 ml
    syrup  about 799 g

    NOTES

    - Some sugar in stock (about 150 ml) couldn't be counted. Add `sugar: 1 g = ? ml` under `conversions`.
    - syrup needn't be made: the stock covers what's needed (about 201 g).

    """
}

test "--exact rounds nothing anywhere on the page" (season: Season) {
  expect not page_of(season.text(), :exact).contains("about")
}

test "nothing is too small to be bought or left over" {
  season = "recipe a\n makes 1.000000001 g\n saffron: 0.000000001 g\nwant\n a: 1 g"
  printed = page_of(season)
  expect rows_under("SHOPPING LIST", printed) == ["saffron  0.000000001 g"]
  expect rows_under("LEFTOVERS", printed) == ["a  0.000000001 g"]
}
