// The calendar, as the page shows it. schedule.tests has more on a step's day, and purchases.tests
// on what's bought each day.
import server/scenarios { CommandResult, run_command, write_file }
import ./helpers { page_of, sections_of }
import ./main { expect_mistake, expect_page, with_tool }

test "the calendar says what to buy and start on each day" with scenarios {
  cards = """
    recipe makdous
      makes 4 jars
      takes 2 days
      baby eggplants: 4 kg
      walnut filling: 600 g
        makes 400 g
        walnuts: 250 g
        pepper paste: 120 g
      olive oil: 1 l
    recipe pepper paste
      makes 500 g
      takes 7 days
      red peppers: 3 kg
      olive oil: 2 tbsp
    recipe labneh balls
      makes 3 jars
      labneh: 1 kg
        makes 750 g
        takes 3 days
        goat yogurt: 2 kg
      pepper paste: 50 g
      olive oil: 750 ml
    """
  fall = """
    want
      makdous: 12 jars
      labneh balls: 6 jars
    stock
      olive oil: 3 l
    calendar
      from 2027-09-01
      on Sat Sun
    market
      red peppers: 2027-08-15 to 2027-10-10
      baby eggplants: 2027-09-20 to 2027-10-31
    """
  expected = """
    WORKING ORDER

    1. pepper paste: 2 batches, making 1 kg
       (600 g for walnut filling, 100 g for labneh balls)
       red peppers  6 kg
       olive oil    4 tbsp

    2. walnut filling: 5 batches, making 2 kg
       (1.8 kg for makdous)
       walnuts       1.25 kg
       pepper paste  600 g

    3. makdous: 3 batches, making 12 jars
       (12 jars for the shelf)
       baby eggplants  12 kg
       walnut filling  1.8 kg
       olive oil       3 l

    4. labneh: 3 batches, making 2.25 kg
       (2 kg for labneh balls)
       goat yogurt  6 kg

    5. labneh balls: 2 batches, making 6 jars
       (6 jars for the shelf)
       labneh        2 kg
       pepper paste  100 g
       olive oil     1.5 l

    SHOPPING LIST

    baby eggplants  12 kg
    goat yogurt     6 kg
    olive oil       1.56 l   (4.56 l needed, 3 l in stock)
    red peppers     6 kg
    walnuts         1.25 kg

    LEFTOVERS

    labneh          250 g
    pepper paste    300 g
    walnut filling  200 g

    CALENDAR

    Sat 2027-09-04
       buy red peppers: 6 kg
       start pepper paste (step 1), ready Sat 2027-09-11

    Sun 2027-09-05
       buy goat yogurt: 6 kg
       start labneh (step 4), ready Wed 2027-09-08

    Sat 2027-09-11
       make labneh balls (step 5)

    Sat 2027-09-25
       buy baby eggplants: 12 kg
       buy olive oil: 1.56 l
       buy walnuts: 1.25 kg
       make walnut filling (step 2)
       start makdous (step 3), ready Mon 2027-09-27

    """
  with_tool(() => {
    write_file("recipes.txt", cards)
    write_file("fall.txt", fall)
    expect run_command("recipes.txt fall.txt") == CommandResult { stdout: expected }
  })
}

test "the calendar has the days with work in order, and each day's steps in working order" {
  season = """
    recipe pickles
      makes 1
      takes 14 days
      brine: 1
        makes 1
        takes 0 days
        salt: 1
      starter: 1
        makes 1
        takes 2 days
        salt: 1
    want
      pickles: 1
    stock
      salt: 2
    calendar
      from 2027-12-24
    """
  expect sections_of(page_of(season))["CALENDAR"] == """
    Fri 2027-12-24
       start starter (step 2), ready Sun 2027-12-26

    Sun 2027-12-26
       make brine (step 1)
       start pickles (step 3), ready Sun 2028-01-09

    """
}

test "a preparation starts on its market's last working day, if its user comes later"
    with scenarios {
  text = """
    recipe makdous
      makes 4 jars
      takes 1 day
      baby eggplants: 4 kg
      filling: 400 g
    recipe filling
      makes 400 g
      takes 0 days
      pepper paste: 100 g
    recipe pepper paste
      makes 500 g
      takes 7 days
      red peppers: 3 kg
    want
      makdous: 4 jars
      pepper paste: 300 g
    stock
      pepper paste: 100 g
    market
      Red Peppers: 2027-08-15 to 2027-09-30
      baby eggplants: 2027-10-20 to 2027-10-20
    calendar
      on WED mon
      from 2027-09-01
    """
  expected = """
    WORKING ORDER

    1. pepper paste: 1 batch, making 500 g
       (300 g for the shelf, 100 g for filling; 100 g in stock)
       red peppers  3 kg

    2. filling: 1 batch, making 400 g
       (400 g for makdous)
       pepper paste  100 g

    3. makdous: 1 batch, making 4 jars
       (4 jars for the shelf)
       baby eggplants  4 kg
       filling         400 g

    SHOPPING LIST

    baby eggplants  4 kg
    red peppers     3 kg

    LEFTOVERS

    pepper paste  200 g

    CALENDAR

    Wed 2027-09-29
       buy red peppers: 3 kg
       start pepper paste (step 1), ready Wed 2027-10-06

    Wed 2027-10-20
       buy baby eggplants: 4 kg
       make filling (step 2)
       start makdous (step 3), ready Thu 2027-10-21

    """
  expect_page(text, expected)
}

test "fresh things are bought day by day, and each purchase is rounded up" with scenarios {
  text = """
    recipe marmalade
      makes 2 jars
      soaked peel: 500 g
      lemon juice: 1/3 l
      sugar: 1 kg
      salt: 1 tsp
    recipe soaked peel
      makes 500 g
      takes 3 days
      bitter oranges: 2 kg
      lemon juice: 1/3 l
      sugar: 200 g
      salt: 20 g
    recipe syrup
      makes 1 l
      lemon juice: 100 ml
      sugar: 500 g
    want
      marmalade: 2 jars
      syrup: 1 l
    stock
      lemon juice: 100 ml
      sugar: 500 g
    calendar
      from 2028-02-20
    market
      lemon juice: 2027-11-01 to 2028-03-31
      bitter oranges: 2028-02-27 to 2028-03-15
    """
  expected = """
    WORKING ORDER

    1. soaked peel: 1 batch, making 500 g
       (500 g for marmalade)
       bitter oranges  2 kg
       lemon juice     about 333 ml
       sugar           200 g
       salt            20 g

    2. marmalade: 1 batch, making 2 jars
       (2 jars for the shelf)
       soaked peel  500 g
       lemon juice  about 333 ml
       sugar        1 kg
       salt         1 tsp

    3. syrup: 1 batch, making 1 l
       (1 l for the shelf)
       lemon juice  100 ml
       sugar        500 g

    SHOPPING LIST

    bitter oranges  2 kg
    lemon juice     about 667 ml  (about 767 ml needed, 100 ml in stock)
    salt            20 g
    salt            1 tsp
    sugar           1.2 kg        (1.7 kg needed, 500 g in stock)

    LEFTOVERS

    Nothing will be left over.

    CALENDAR

    Sun 2028-02-20
       make syrup (step 3)

    Sun 2028-02-27
       buy bitter oranges: 2 kg
       buy lemon juice: about 334 ml
       buy salt: 20 g
       buy sugar: 1.2 kg
       start soaked peel (step 1), ready Wed 2028-03-01

    Wed 2028-03-01
       buy lemon juice: about 334 ml
       buy salt: 1 tsp
       make marmalade (step 2)

    """
  expect_page(text, expected)
}

test "with no steps, the calendar is empty, and it comes before the notes" with scenarios {
  text = """
    recipe fig jam
      makes 2 jars
      figs: 1 kg
    want
      fig jam: 2 jars
    stock
      fig jam: 2 jars
    calendar
      from 2027-09-04
    """
  expected = """
    WORKING ORDER

    Nothing to prepare.

    SHOPPING LIST

    Nothing to buy.

    LEFTOVERS

    Nothing will be left over.

    CALENDAR

    Nothing to prepare.

    NOTES

    - fig jam needn't be made: the stock covers what's needed (2 jars).

    """
  expect_page(text, expected)
}

test "without a calendar, waits and market dates change nothing" with scenarios {
  text = """
    recipe fig jam
      makes 2 jars
      takes 1 day
      figs: 1 kg
    want
      fig jam: 3 jars
    market
      figs: 2027-08-01 to 2027-09-15
      figgs: 2027-08-01 to 2027-09-15
    """
  expected = """
    WORKING ORDER

    1. fig jam: 2 batches, making 4 jars
       (3 jars for the shelf)
       figs  2 kg

    SHOPPING LIST

    figs  2 kg

    LEFTOVERS

    fig jam  1 jar

    """
  expect_page(text, expected)
}

test "a step that would miss its market stops the plan" with scenarios {
  text = """
    recipe makdous
      makes 4 jars
      baby eggplants: 4 kg
      pepper paste: 100 g
        makes 500 g
        takes 9 days
        red peppers: 3 kg
    want
      makdous: 4 jars
    calendar
      from 2027-09-04
      on Sat Sun
    market
      red peppers: 2027-08-15 to 2027-10-10
      baby eggplants: 2027-09-01 to 2027-09-17
    """
  expect_mistake(
    text,
    "book.txt:15: makdous can't start before Sat 2027-09-18, but the market for baby eggplants "
      + "ends on Fri 2027-09-17",
  )
}

test "a date that doesn't exist stops the plan, even without a calendar" with scenarios {
  text = """
    recipe marmalade
      makes 2 jars
      bitter oranges: 1 kg
    want
      marmalade: 2 jars
    market
      bitter oranges: 2027-01-10 to 2027-02-29
    """
  expect_mistake(
    text,
    "book.txt:7: `2027-02-29` isn't a date that exists, written as in 2027-09-04",
  )
}
