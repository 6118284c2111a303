// These tests run the real main on a simulated machine.
import server/scenarios { CommandResult, run_command, start_command, write_file }

const recipes = """
  recipe fig jam
    makes 4 jars
    figs: 2 kg
    lemons: 1/2
    syrup: 1 1/2 cups
      makes 1 kg
      sugar: 700 g
    > Simmer until thick.
  conversions
    syrup: 3 cups = 1 kg
  """

const season = """
  want
    fig jam: 10 jars
    syrup: 1 cup
  stock
    sugar: 500 g
    fig jam: 1 jar
  """

pub fn with_tool(scene: fn()) {
  scenarios.run(main, autostart: false, files: [("recipes", recipes), ("season", season)], scene)
}

pub fn expect_page(text: Str, expected: Str, options: Str = "") {
  with_tool(() => {
    write_file("book.txt", text)
    expect run_command("{options} book.txt".trim()) == CommandResult { stdout: expected }
  })
}

pub fn expect_mistake(text: Str, message: Str) {
  with_tool(() => {
    write_file("book.txt", text)
    expect run_command("book.txt") == CommandResult { exit_code: 1, stderr: "mouneh: {message}\n" }
  })
}

test "prints the working order, the shopping list and the leftovers" with scenarios {
  expected = """
    WORKING ORDER

    1. syrup: 2 batches, making 2 kg
       (1 cup for the shelf, 4 1/2 cups for fig jam)
       sugar  1.4 kg

    2. fig jam: 3 batches, making 12 jars
       (10 jars for the shelf; 1 jar in stock)
       figs    6 kg
       lemons  1 1/2
       syrup   4 1/2 cups
       > Simmer until thick.

    SHOPPING LIST

    figs    6 kg
    lemons  1 1/2
    sugar   900 g  (1.4 kg needed, 500 g in stock)

    LEFTOVERS

    fig jam  3 jars
    syrup    about 166 g

    """
  with_tool(() => {
    expect run_command("recipes season") == CommandResult { stdout: expected }
    expect run_command("season recipes") == CommandResult { stdout: expected }
    expect run_command("--exact recipes season").stdout.ends_with("syrup    1/6 kg\n")
  })
}

test "the shopping list is rounded up" with scenarios {
  with_tool(() => {
    write_file("in", "recipe a\n makes 1\n salt: 1/3 kg\nwant\n a: 1")
    output = run_command("in").stdout
    expect output.contains("   salt  about 333 g\n")
    expect output.contains("SHOPPING LIST\n\nsalt  about 334 g\n")
  })
}

test "with nothing wanted, there's nothing to do" with scenarios {
  expected = "WORKING ORDER\n\nNothing to prepare.\n\nSHOPPING LIST\n\nNothing to buy.\n\n"
    + "LEFTOVERS\n\nNothing will be left over.\n"
  with_tool(() => {
    expect run_command("recipes") == CommandResult { stdout: expected }
  })
}

test "a mistake prints its place, and no plan" with scenarios {
  with_tool(() => {
    expect run_command("season")
      == CommandResult { exit_code: 1, stderr: "mouneh: season:2: there's no recipe for fig jam\n" }
  })
}

test "a line that can't be understood stops the plan, wherever it's put" with scenarios {
  (file, contents) = each(("recipes", recipes), ("season", season))
  nonsense = each("salt to taste", "salt: plenty", "salt: 1,5 kg", ": 1 kg")
  with_tool(() => {
    lines = contents.lines()
    for at, line in lines {
      indent = line[..line.size - line.trim_start().size]
      var damaged: List<Text> = lines.map(kept => "{kept}")
      damaged.insert(at, indent + nonsense)
      write_file(file, damaged.join("\n"))

      outcome = run_command("recipes season")
      expect outcome.exit_code == 1 and outcome.stdout == ""
      expect outcome.stderr.starts_with("mouneh: {file}:{at + 1}: ")
    }
  })
}

test "a wrong command line or an unreadable file exits with 2" with scenarios {
  with_tool(() => {
    expect run_command("recipes x")
      == CommandResult { exit_code: 2, stderr: "mouneh: x: no such file or folder\n" }
    write_file("latin", [u8(0xe9)])
    expect run_command("latin").exit_code == 2
    expect run_command("").exit_code == 2
    expect run_command("--help").stdout.contains("usage")
  })
}

test "a file that's named twice is refused, but two that read alike both count" with scenarios {
  with_tool(() => {
    again = each("season", "./season")
    expect run_command("season recipes {again}")
      == CommandResult { exit_code: 2, stderr: "mouneh: {again}: this file is named twice\n" }

    write_file("cellar", "stock\n  sugar: 100 g")
    write_file("attic", "stock\n  sugar: 100 g")
    expect run_command("recipes season cellar attic").stdout.contains("700 g in stock")
  })
}

test "a direction mark in a line's indentation doesn't move it to the outer recipe" with scenarios {
  with_tool(() => {
    filling = "  filling: 3 kg\n    makes 1 kg\n    salt: 1 g\n  \u{200f}  walnuts: 1 kg\n"
    write_file("in", "recipe makdous\n  makes 1\n{filling}want\n  makdous: 1")
    expect run_command("in").stdout.contains("SHOPPING LIST\n\nsalt     3 g\nwalnuts  3 kg\n")
  })
}

test "a direction mark in the method isn't printed as a broken character" with scenarios {
  with_tool(() => {
    write_file("in", "recipe a\n makes 1\n b: 1\n > اسلق \u{200f}10 دقائق\nwant\n a: 1")
    expect run_command("in").stdout.contains("   > اسلق 10 دقائق\n")
  })
}

test "a recipe that isn't made doesn't pick a total's unit" with scenarios {
  text = """
    recipe olives
      makes 2 jars
      olive oil: 5 cups
    recipe makdous
      makes 4 jars
      olive oil: 1 l
      olive oil: 2 tbsp
    want
      makdous: 4 jars
    """
  expected = """
    WORKING ORDER

    1. makdous: 1 batch, making 4 jars
       (4 jars for the shelf)
       olive oil  1 l
       olive oil  2 tbsp

    SHOPPING LIST

    olive oil  1.03 l

    LEFTOVERS

    Nothing will be left over.

    """
  expect_page(text, expected)
}

test "with no steps, the calendar is empty, and it comes before the notes" with scenarios {
  text = """
    recipe fig jam
      makes 2 jars
      figs: 1 kg
    want
      fig jam: 2 jars
    stock
      fig jam: 2 jars
    calendar
      from 2027-09-04
    """
  expected = """
    WORKING ORDER

    Nothing to prepare.

    SHOPPING LIST

    Nothing to buy.

    LEFTOVERS

    Nothing will be left over.

    CALENDAR

    Nothing to prepare.

    NOTES

    - fig jam needn't be made: the stock covers what's needed (2 jars).

    """
  expect_page(text, expected)
}

test "fresh things are bought day by day, and each purchase is rounded up" with scenarios {
  text = """
    recipe marmalade
      makes 2 jars
      soaked peel: 500 g
      lemon juice: 1/3 l
      sugar: 1 kg
      salt: 1 tsp
    recipe soaked peel
      makes 500 g
      takes 3 days
      bitter oranges: 2 kg
      lemon juice: 1/3 l
      sugar: 200 g
      salt: 20 g
    recipe syrup
      makes 1 l
      lemon juice: 100 ml
      sugar: 500 g
    want
      marmalade: 2 jars
      syrup: 1 l
    stock
      lemon juice: 100 ml
      sugar: 500 g
    calendar
      from 2028-02-20
    market
      lemon juice: 2027-11-01 to 2028-03-31
      bitter oranges: 2028-02-27 to 2028-03-15
    """
  expected = """
    WORKING ORDER

    1. soaked peel: 1 batch, making 500 g
       (500 g for marmalade)
       bitter oranges  2 kg
       lemon juice     about 333 ml
       sugar           200 g
       salt            20 g

    2. marmalade: 1 batch, making 2 jars
       (2 jars for the shelf)
       soaked peel  500 g
       lemon juice  about 333 ml
       sugar        1 kg
       salt         1 tsp

    3. syrup: 1 batch, making 1 l
       (1 l for the shelf)
       lemon juice  100 ml
       sugar        500 g

    SHOPPING LIST

    bitter oranges  2 kg
    lemon juice     about 667 ml  (about 767 ml needed, 100 ml in stock)
    salt            20 g
    salt            1 tsp
    sugar           1.2 kg        (1.7 kg needed, 500 g in stock)

    LEFTOVERS

    Nothing will be left over.

    CALENDAR

    Sun 2028-02-20
       make syrup (step 3)

    Sun 2028-02-27
       buy bitter oranges: 2 kg
       buy lemon juice: about 334 ml
       buy salt: 20 g
       buy sugar: 1.2 kg
       start soaked peel (step 1), ready Wed 2028-03-01

    Wed 2028-03-01
       buy lemon juice: about 334 ml
       buy salt: 1 tsp
       make marmalade (step 2)

    """
  expect_page(text, expected)
}

test "without a calendar, waits and market dates change nothing" with scenarios {
  text = """
    recipe fig jam
      makes 2 jars
      takes 1 day
      figs: 1 kg
    want
      fig jam: 3 jars
    market
      figs: 2027-08-01 to 2027-09-15
      figgs: 2027-08-01 to 2027-09-15
    """
  expected = """
    WORKING ORDER

    1. fig jam: 2 batches, making 4 jars
       (3 jars for the shelf)
       figs  2 kg

    SHOPPING LIST

    figs  2 kg

    LEFTOVERS

    fig jam  1 jar

    """
  expect_page(text, expected)
}

test "the calendar says what to buy and start on each day" with scenarios {
  cards = """
    recipe makdous
      makes 4 jars
      takes 2 days
      baby eggplants: 4 kg
      walnut filling: 600 g
        makes 400 g
        walnuts: 250 g
        pepper paste: 120 g
      olive oil: 1 l
    recipe pepper paste
      makes 500 g
      takes 7 days
      red peppers: 3 kg
      olive oil: 2 tbsp
    recipe labneh balls
      makes 3 jars
      labneh: 1 kg
        makes 750 g
        takes 3 days
        goat yogurt: 2 kg
      pepper paste: 50 g
      olive oil: 750 ml
    """
  fall = """
    want
      makdous: 12 jars
      labneh balls: 6 jars
    stock
      olive oil: 3 l
    calendar
      from 2027-09-01
      on Sat Sun
    market
      red peppers: 2027-08-15 to 2027-10-10
      baby eggplants: 2027-09-20 to 2027-10-31
    """
  expected = """
    WORKING ORDER

    1. pepper paste: 2 batches, making 1 kg
       (600 g for walnut filling, 100 g for labneh balls)
       red peppers  6 kg
       olive oil    4 tbsp

    2. walnut filling: 5 batches, making 2 kg
       (1.8 kg for makdous)
       walnuts       1.25 kg
       pepper paste  600 g

    3. makdous: 3 batches, making 12 jars
       (12 jars for the shelf)
       baby eggplants  12 kg
       walnut filling  1.8 kg
       olive oil       3 l

    4. labneh: 3 batches, making 2.25 kg
       (2 kg for labneh balls)
       goat yogurt  6 kg

    5. labneh balls: 2 batches, making 6 jars
       (6 jars for the shelf)
       labneh        2 kg
       pepper paste  100 g
       olive oil     1.5 l

    SHOPPING LIST

    baby eggplants  12 kg
    goat yogurt     6 kg
    olive oil       1.56 l   (4.56 l needed, 3 l in stock)
    red peppers     6 kg
    walnuts         1.25 kg

    LEFTOVERS

    labneh          250 g
    pepper paste    300 g
    walnut filling  200 g

    CALENDAR

    Sat 2027-09-04
       buy red peppers: 6 kg
       start pepper paste (step 1), ready Sat 2027-09-11

    Sun 2027-09-05
       buy goat yogurt: 6 kg
       start labneh (step 4), ready Wed 2027-09-08

    Sat 2027-09-11
       make labneh balls (step 5)

    Sat 2027-09-25
       buy baby eggplants: 12 kg
       buy olive oil: 1.56 l
       buy walnuts: 1.25 kg
       make walnut filling (step 2)
       start makdous (step 3), ready Mon 2027-09-27

    """
  with_tool(() => {
    write_file("recipes.txt", cards)
    write_file("fall.txt", fall)
    expect run_command("recipes.txt fall.txt") == CommandResult { stdout: expected }
  })
}

test "a preparation starts on its market's last working day, if its user comes later"
    with scenarios {
  text = """
    recipe makdous
      makes 4 jars
      takes 1 day
      baby eggplants: 4 kg
      filling: 400 g
    recipe filling
      makes 400 g
      takes 0 days
      pepper paste: 100 g
    recipe pepper paste
      makes 500 g
      takes 7 days
      red peppers: 3 kg
    want
      makdous: 4 jars
      pepper paste: 300 g
    stock
      pepper paste: 100 g
    market
      Red Peppers: 2027-08-15 to 2027-09-30
      baby eggplants: 2027-10-20 to 2027-10-20
    calendar
      on WED mon
      from 2027-09-01
    """
  expected = """
    WORKING ORDER

    1. pepper paste: 1 batch, making 500 g
       (300 g for the shelf, 100 g for filling; 100 g in stock)
       red peppers  3 kg

    2. filling: 1 batch, making 400 g
       (400 g for makdous)
       pepper paste  100 g

    3. makdous: 1 batch, making 4 jars
       (4 jars for the shelf)
       baby eggplants  4 kg
       filling         400 g

    SHOPPING LIST

    baby eggplants  4 kg
    red peppers     3 kg

    LEFTOVERS

    pepper paste  200 g

    CALENDAR

    Wed 2027-09-29
       buy red peppers: 3 kg
       start pepper paste (step 1), ready Wed 2027-10-06

    Wed 2027-10-20
       buy baby eggplants: 4 kg
       make filling (step 2)
       start makdous (step 3), ready Thu 2027-10-21

    """
  expect_page(text, expected)
}

test "a step that would miss its market stops the plan" with scenarios {
  text = """
    recipe makdous
      makes 4 jars
      baby eggplants: 4 kg
      pepper paste: 100 g
        makes 500 g
        takes 9 days
        red peppers: 3 kg
    want
      makdous: 4 jars
    calendar
      from 2027-09-04
      on Sat Sun
    market
      red peppers: 2027-08-15 to 2027-10-10
      baby eggplants: 2027-09-01 to 2027-09-17
    """
  expect_mistake(
    text,
    "book.txt:15: makdous can't start before Sat 2027-09-18, but the market for baby eggplants "
      + "ends on Fri 2027-09-17",
  )
}

test "a date that doesn't exist stops the plan, even without a calendar" with scenarios {
  text = """
    recipe marmalade
      makes 2 jars
      bitter oranges: 1 kg
    want
      marmalade: 2 jars
    market
      bitter oranges: 2027-01-10 to 2027-02-29
    """
  expect_mistake(
    text,
    "book.txt:7: `2027-02-29` isn't a date that exists, written as in 2027-09-04",
  )
}

test "an amount that's partly in words is refused, with how to write it" with scenarios {
  amount = each("1 and a half kg", "1 kg and a half", "١ كيلو ونص", "1 kilo et demi")
  message = "`{amount}` is partly in words. Write one number in figures and then its unit, as in "
    + "`1 1/2 kg` or `1.5 kg`"
  jam = "recipe fig jam\n  makes 3 jars\n"
  want = "want\n  fig jam: 12 jars\n"
  expect_mistake("{jam}  sugar: {amount}\n{want}", "book.txt:3: {message}")
  expect_mistake("{jam}  sugar: 700 g\n{want}stock\n  sugar: {amount}\n", "book.txt:7: {message}")
}

test "other units may have several words, and names and methods any words" with scenarios {
  text = """
    recipe sweet and sour turnips
      makes 2 half pint jars
      salt and pepper: 1 heaped tsp
      sugar: ١ وقية
      dill: 2 strands
      > Slice and salt, for a day or two.
    want
      sweet and sour turnips: 8 half pint jars
    """
  expected = """
    WORKING ORDER

    1. sweet and sour turnips: 4 batches, making 8 half pint jars
       (8 half pint jars for the shelf)
       salt and pepper  4 heaped tsp
       sugar            4 وقية
       dill             8 strands
       > Slice and salt, for a day or two.

    SHOPPING LIST

    dill             8 strands
    salt and pepper  4 heaped tsp
    sugar            4 وقية

    LEFTOVERS

    Nothing will be left over.

    """
  expect_page(text, expected)
}

test "a kilogramme is a kg, in a recipe and in a packet" with scenarios {
  text = """
    recipe fig jam
      makes 3 jars
      figs: 2 Kilogrammes
      sugar: 700 g
    want
      fig jam: 9 jars
    stock
      figs: 1 kg
    packets
      sugar: 1 kilogramme
    """
  expected = """
    WORKING ORDER

    1. fig jam: 3 batches, making 9 jars
       (9 jars for the shelf)
       figs   6 kg
       sugar  2.1 kg

    SHOPPING LIST

    figs   5 kg  (6 kg needed, 1 kg in stock)
    sugar  3 kg  (3 x 1 kg, 2.1 kg needed)

    LEFTOVERS

    sugar  900 g

    """
  expect_page(text, expected)
}

test "a file can't send commands to the terminal" with scenarios {
  with_tool(() => {
    write_file("in", "recipe a\u{1b}\n makes 1\n b\u{1b}: 1\n > \u{1b}[2J\nwant\n a\u{1b}: 1")
    output = run_command("in").stdout
    expect output.contains("1 batch") and not output.has('\u{1b}')

    write_file("dates", "calendar\n from 2027-09-01\nmarket\n c\u{1b}: 2027-09-01 to 2027-09-02")
    dated = run_command("in dates").stdout
    expect dated.contains("   buy b") and not dated.has('\u{1b}')
  })
}

test "a reader that goes away ends the tool with 141" with scenarios {
  with_tool(() => {
    process = start_command("recipes season")
    process.close_output()
    expect process.wait_for_exit(1m) == 141
  })
}

const dates = """
  recipe candied figs
    makes 1 jar
    takes 3 days
    syrup: 1 cup
  want
    candied figs: 1 jar
  calendar
    from 2027-09-01
    on Sat Sun
  market
    figs: 2027-09-10 to 2027-09-30
  """

const packets = "packets\n  figs: 1/3 lb\n  sugar: 1 kg\n  lemons: 4\n"

// Changes one byte of a valid input, or cuts it off there.
test "damaged input gives a plan or a problem, and never a panic" (position: u16, new_byte: u8?) {
  var input = concat([recipes, "\n", season, "\n", each("", packets), each("", dates)])
  index = Int(position) % input.size
  if new_byte is some(byte) { input[index] = byte } else { input.truncate(index) }
  page = page_for([("f", input.utf8_lossy())], :kitchen) catch problem {
    expect problem.place.line >= 1
    return
  }

  expect page.contains("LEFTOVERS")
}
