// Buying in whole packets. The notes on them are tested in notes.tests, and each day's share of
// them in purchases.tests.
import server/scenarios
import ./calendar_model { Dates }
import ./helpers { balances_of, page_of, rows_under }
import ./main { expect_mistake, expect_page }
import ./page_reader { add_row, lower_rows, number }
import ./season_model { Pantry, Season }

test "a line that's bought in packets gives their count, the need and any stock" with scenarios {
  text = """
    recipe fig jam
      makes 3 jars
      figs: 2 kg
      sugar: 1.1 kg
    recipe pickled turnips
      makes 2 jars
      turnips: 1 kg
      garlic: 1/2 head
      vinegar: 300 ml
    want
      fig jam: 6 jars
      pickled turnips: 10 jars
    stock
      sugar: 500 g
    packets
      garlic: 1 head
      Sugar: 1 kg
      vinegar: 750 ml
    """
  expected = """
    WORKING ORDER

    1. fig jam: 2 batches, making 6 jars
       (6 jars for the shelf)
       figs   4 kg
       sugar  2.2 kg

    2. pickled turnips: 5 batches, making 10 jars
       (10 jars for the shelf)
       turnips  5 kg
       garlic   2 1/2 heads
       vinegar  1.5 l

    SHOPPING LIST

    figs     4 kg
    garlic   3 heads  (3 x 1 head, 2 1/2 heads needed)
    sugar    2 kg     (2 x 1 kg, 2.2 kg needed, 500 g in stock)
    turnips  5 kg
    vinegar  1.5 l    (2 x 750 ml, 1.5 l needed)

    LEFTOVERS

    garlic  1/2 head
    sugar   300 g

    """
  expect_page(text, expected)
}

test "totals are in the packet's unit, and enough stock buys no packet" with scenarios {
  text = """
    recipe fig jam
      makes 2 jars
      sugar: 2 cups
      walnuts: 100 g
    recipe quince jam
      makes 2 jars
      sugar: 300 g
    conversions
      sugar: 1 cup = 200 g
    want
      fig jam: 2 jars
      quince jam: 2 jars
    stock
      sugar: 6 tsp
      walnuts: 1 lb
    packets
      sugar: 1 kg
      walnuts: 250 g
    """
  expected = """
    WORKING ORDER

    1. fig jam: 1 batch, making 2 jars
       (2 jars for the shelf)
       sugar    2 cups
       walnuts  100 g

    2. quince jam: 1 batch, making 2 jars
       (2 jars for the shelf)
       sugar  300 g

    SHOPPING LIST

    sugar  1 kg  (1 x 1 kg, 700 g needed, 25 g in stock)

    LEFTOVERS

    sugar    325 g
    walnuts  about 353 g

    """
  expect_page(text, expected)
}

test "a packet counts just for what converts to its unit" {
  text = "recipe a\n makes 1\n oil: 1 l\n oil: 230 g\nwant\n a: 1\npackets\n oil: 1 tin\n"
  unconverted: List<Text> = ["oil (l) 1, 0, 1, 0", "oil (g) 230, 0, 230, 0"]
  expect balances_of(text)[1..] == unconverted

  in_tins = text + "conversions\n oil: 1 tin = 4 l\n"
  expect balances_of(in_tins)[1..] == ["oil (tin) 1/4, 0, 1, 3/4", unconverted[1]]
  expect balances_of(in_tins + " oil: 1 l = 920 g")[1..] == ["oil (tin) 5/16, 0, 1, 11/16"]
}

test "a packet is written like any amount to buy, and its count in full" {
  (packet, row) = each(
    ("0.5 kg", "salt  1 kg  (2 x 500 g, 600 g needed)"),
    ("1500 grams", "salt  1.5 kg  (1 x 1.5 kg, 600 g needed)"),
    ("1/3 kg", "salt  about 667 g  (2 x about 334 g, 600 g needed)"),
    ("1 lb", "salt  2 lb  (2 x 1 lb, about 1.33 lb needed)"),
    (
      "0.00000000000000000001 g",
      "salt  600 g  (60000000000000000000000 x 0.00000000000000000001 g, 600 g needed)",
    ),
  )
  printed = page_of("recipe a\n makes 1\n salt: 600 g\nwant\n a: 1\npackets\n salt: {packet}")
  expect rows_under("SHOPPING LIST", printed) == [row]
}

test "the calendar buys whole packets" with scenarios {
  text = """
    recipe makdous
      makes 4 jars
      baby eggplants: 4 kg
      pepper paste: 250 g
        makes 500 g
        takes 7 days
        red peppers: 3 kg
        olive oil: 90 ml
      olive oil: 750 ml
    conversions
      baby eggplants: 1 crate = 5 kg
    want
      makdous: 8 jars
    packets
      baby eggplants: 1 crate
      olive oil: 1 l
    calendar
      from 2027-09-04
      on Sat
    market
      baby eggplants: 2027-09-20 to 2027-10-31
    """
  expected = """
    WORKING ORDER

    1. pepper paste: 1 batch, making 500 g
       (500 g for makdous)
       red peppers  3 kg
       olive oil    90 ml

    2. makdous: 2 batches, making 8 jars
       (8 jars for the shelf)
       baby eggplants  8 kg
       pepper paste    500 g
       olive oil       1.5 l

    SHOPPING LIST

    baby eggplants  2 crates  (2 x 1 crate, 1.6 crates needed)
    olive oil       2 l       (2 x 1 l, 1.59 l needed)
    red peppers     3 kg

    LEFTOVERS

    baby eggplants  0.4 crate
    olive oil       410 ml

    CALENDAR

    Sat 2027-09-18
       buy olive oil: 2 l
       buy red peppers: 3 kg
       start pepper paste (step 1), ready Sat 2027-09-25

    Sat 2027-09-25
       buy baby eggplants: 2 crates
       make makdous (step 2)

    """
  expect_page(text, expected)
}

test "the rest of a fresh packet keeps, and another is bought when it runs out" with scenarios {
  text = """
    recipe fig jam
      makes 2 jars
      figs: 1 kg
    recipe fig paste
      makes 2 jars
      figs: 2 kg
      walnuts: 200 g
    recipe stuffed figs
      makes 2 jars
      figs: 4 kg
      almonds: 300 g
    want
      fig jam: 2 jars
      fig paste: 2 jars
      stuffed figs: 2 jars
    packets
      figs: 5 kg
    calendar
      from 2027-09-04
      on Sat
    market
      figs: 2027-08-01 to 2027-10-31
      walnuts: 2027-09-15 to 2027-11-30
      almonds: 2027-10-01 to 2027-11-30
    """
  expected = """
    WORKING ORDER

    1. fig jam: 1 batch, making 2 jars
       (2 jars for the shelf)
       figs  1 kg

    2. fig paste: 1 batch, making 2 jars
       (2 jars for the shelf)
       figs     2 kg
       walnuts  200 g

    3. stuffed figs: 1 batch, making 2 jars
       (2 jars for the shelf)
       figs     4 kg
       almonds  300 g

    SHOPPING LIST

    almonds  300 g
    figs     10 kg  (2 x 5 kg, 7 kg needed)
    walnuts  200 g

    LEFTOVERS

    figs  3 kg

    CALENDAR

    Sat 2027-09-04
       buy figs: 5 kg
       make fig jam (step 1)

    Sat 2027-09-18
       buy walnuts: 200 g
       make fig paste (step 2)

    Sat 2027-10-02
       buy almonds: 300 g
       buy figs: 5 kg
       make stuffed figs (step 3)

    """
  expect_page(text, expected)
}

test "a packet of zero, a second one or one for a preparation stops the plan" with scenarios {
  text = """
    recipe fig jam
      makes 3 jars
      sugar: 700 g
    want
      fig jam: 3 jars
    packets

    """
  expect_mistake(text + "  sugar: 0 kg\n", "book.txt:7: a packet has to be more than zero")
  expect_mistake(
    text + "  sugar: 1 kg\n  SUGAR: 5 kg\n",
    "book.txt:8: SUGAR already has a packet, at book.txt:7",
  )
  expect_mistake(
    text + "  sugar: 1 kg\n  fig jam: 1 jar\n",
    "book.txt:8: fig jam has a recipe, at book.txt:1, so it can't have a packet",
  )
}

test "a line is its count of packets, in their unit, just if a packet counts for it" (
  season: Season,
) {
  for row in lower_rows("SHOPPING LIST", page_of(season.text(), :exact)) {
    var listed = Pantry {}, in_packets = Pantry {}
    add_row(edit listed, row, 1)
    (figure, reason) = row.cut('(')
    packet = season.packet_for(listed.shelves.keys()[0]) else {
      expect not row.contains(" x ")
      continue
    }

    (count, some(rest)) = (reason else "").cut_text(" x ") else panic("no count: {row}")
    name = figure.cut(' ').0
    add_row(edit in_packets, "{name} {rest.cut(',').0}", number(count))
    expect in_packets.shelves.values() == [number(count) * packet.twelfths()]
    expect listed == in_packets
    expect figure.trim().trim_suffix("s").ends_with(" {packet.scoop.name}")
  }
}

test "packets change neither the working order nor a step's day" (season: Season, dates: Dates) {
  expect work_in(season, dates) == work_in(season.without_packets(), dates)
}

fn work_in(season: Season, dates: Dates) -> List<Text> {
  steps = lower_rows("WORKING ORDER", page_of(season.text(), :exact))
  printed = page_of(dates.added_to(season), :exact) catch problem {
    return steps + [problem.text()]
  }

  steps + lower_rows("CALENDAR", printed).filter(row => not row.starts_with("   buy "))
}
