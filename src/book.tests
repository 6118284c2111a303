import ./helpers { book_of, complaint, show }
import ./problem { Problem }

fn show_all(entries: [Entry]) -> Text {
  entries.map(entry => "{entry.name.key.folded} {show(entry.amount)}").join(", ")
}

const nested = """
  recipe Makdous
    makes 4 jars
    walnut filling: 600 g
      walnuts: 250 g
      pepper paste: 100 g
        makes: 1/2 kg
        red peppers: 3 kg
      makes 400 g
      > Chop: not too fine.
    eggplants: 40
    > Stuff them.
  """

test "an ingredient with lines under it is a recipe too" {
  recipes = book_of(nested).recipes.values()
  expect recipes.map(r => "{r.name.text} {show(r.makes)}: {show_all(r.ingredients)}") == [
    "Makdous 4 jar: walnut filling 600 g, eggplants 40",
    "walnut filling 400 g: walnuts 250 g, pepper paste 100 g",
    "pepper paste 1/2 kg: red peppers 3 kg",
  ]
  expect recipes.map(recipe => recipe.method.join("|"))
    == ["Stuff them.", "Chop: not too fine.", ""]
}

test "a recipe may say how many days it takes" {
  (line, days) = each(
    ("takes 7 days", "7"),
    ("takes 1 day", "1"),
    ("Takes: 0 DAYS", "0"),
    ("takes ١٢ days", "12"),
    ("takes 100000000000000000000 days", "100000000000000000000"),
  )
  text = "recipe a\n makes 1\n b: 1\n  makes 1\n  {line}\n  c: 1"
  recipes = book_of(text).recipes.values()
  expect recipes.map(r => r.takes.map(wait => wait.days.decimal())) == [none, days]
  expect show_all(recipes[1].ingredients) == "c 1"
}

test "sections may repeat, in any file" {
  book = Book.read([
    ("a", "want\n  jam: 2 jars\nStock:\n  salt: 1 kg"),
    ("b", "conversions\n  oil: 1 l = 920 g\nwant\n  jam: 0 jars"),
  ])
  expect show_all(book.wanted) == "jam 2 jar, jam 0 jar"
  expect show_all(book.stock) == "salt 1 kg"
  expect book.conversions.map(c => "{c.place.text()} {show(c.left)} = {show(c.right)}")
    == ["b:2 1 l = 920 g"]
}

fn show_calendar(book: Book) -> Text? {
  calendar = try book.calendar
  "{days.write(calendar.from)}: {calendar.week.map(weekday => weekday.label).join(" ")}"
}

test "a calendar has a first day, and every day is worked unless it says otherwise" {
  expect show_calendar(book_of(nested)) is none
  expect show_calendar(book_of("calendar\n from 2027-09-04"))
    == "Sat 2027-09-04: Mon Tue Wed Thu Fri Sat Sun"
  expect show_calendar(book_of("Calendar:\n ON: WED  mon Wed\n From: ٢٠٢٧-٠٩-٠١"))
    == "Wed 2027-09-01: Wed Mon"
}

test "all the files share one calendar" {
  files: List<(Text, Text)> = [("a", "calendar\n on Sun"), ("b", "calendar\n from 2027-09-04")]
  expect show_calendar(Book.read(files)) == "Sat 2027-09-04: Sun"
  expect Book.read(files + [("c", "calendar\n on Sun")]) fails Problem {
    place: Place { file: "c", line: 2 },
    ..,
  }
}

test "a market has a first and a last day, which may be the same" {
  text = "market\n Figs: 2027-08-01 to 2027-09-15\n okra:2027-08-02  TO 2027-08-02"
  expect book_of(text).markets
      .map((key, m) => "{key.folded}: {days.write(m.first)}, {days.write(m.last)}")
    == ["figs: Sun 2027-08-01, Wed 2027-09-15", "okra: Mon 2027-08-02, Mon 2027-08-02"]
}

test "names match whatever their case, spacing and invisible marks" {
  stock = book_of("stock\n Pâte  Rouge: 1\n pa\u{302}te\u{a0}rouge\u{200f} : \u{200f}2").stock
  expect show_all(stock) == "pâte rouge 1, pâte rouge 2"
}

pub const every_kind_of_line = nested + "\n\n" + """
  # For this fall.
  recipe: دبس رمان  # Thick.
    makes 1½ l
    takes ٣ days
    رمان: ١٢ kg
  conversions
    pepper paste: 1 jar = 300 g
  want:
    makdous: 1 1/2 jars  # Or more.
  stock
    walnuts: 0.5 kg
  calendar
    from 2027-09-04
    on Sat Sun
  market
    eggplants: 2027-09-20 to 2027-10-31
  """

test "a file that's cut short in an amount is still read" {
  expect show_all(book_of("stock\n sugar: 700 g".trim_suffix("0 g")).stock) == "sugar 70"
}

test "market dates for a preparation are reported before a packet for one" {
  text = "packets\n jam: 1\nmarket\n jam: 2027-08-01 to 2027-08-31\nrecipe jam\n makes 1\n figs: 1"
  expect complaint(text) == "f:4: jam has a recipe, at f:5, so it can't have market dates"
}

test "a mistake is reported with its line" {
  august = "2027-08-01 to 2027-08-31"
  (text, start) = each(
    ("jam: 2 jars", "f:1: expected `recipe NAME`"),
    ("recipe", "f:1: expected a name that starts"),
    ("recipe jam: 2 jars", "f:1: expected a name that starts"),
    ("recipe jam# fig", "f:1: a comment needs a space before its #"),
    ("recipe jam\n figs: 1 kg", "f:1: the recipe for jam needs a line such as `makes"),
    ("recipe jam\n makes 1", "f:1: the recipe for jam has no ingredients"),
    ("recipe jam\n makes 0 jars", "f:2: this amount has to be more than zero"),
    ("recipe jam\n makes 1\n makes 2", "f:3: jam already has a `makes` line"),
    ("recipe jam\n takes 0 days\n takes 0 days", "f:3: jam already has a `takes` line"),
    ("recipe jam\n takes", "f:2: expected a whole number of days"),
    ("recipe jam\n takes 7", "f:2: expected a whole number of days"),
    ("recipe jam\n takes 1 week", "f:2: expected a whole number of days"),
    ("recipe jam\n takes 1.5 days", "f:2: expected a whole number of days"),
    ("recipe jam\n takes -1 days", "f:2: expected a whole number of days"),
    ("recipe jam\n takes 1 day\n  figs: 2", "f:3: nothing can be indented"),
    ("recipe jam\n makes 1\n 2 kg figs", "f:3: expected a name, a colon and an amount"),
    ("recipe jam\n makes 1\n - figs: 2", "f:3: expected a name that starts"),
    ("recipe jam\n makes 1\n figs: 1,5 kg", "f:3: `1,5 kg` isn't an amount"),
    ("recipe jam\n makes 1\n figs: 2\n  sugar: 1", "f:3: the recipe for figs needs a line"),
    ("recipe jam\n makes 1\n > Boil.\n  figs: 2", "f:4: nothing can be indented"),
    ("recipe jam\n makes 1\n figs: 2\nrecipe JAM", "f:4: JAM already has a recipe, at f:1"),
    ("stock\n figs: 2\n  sugar: 1", "f:3: nothing can be indented"),
    ("conversions\n 1 l = 1 kg", "f:2: expected a conversion"),
    ("conversions\n oil: 1 l", "f:2: expected a conversion"),
    ("conversions\n oil: 0 l = 1 g", "f:2: this amount has to be more than zero"),
    ("conversions\n oil: 1 l = 0 g", "f:2: this amount has to be more than zero"),
    ("packets\n 1 kg", "f:2: expected a name, a colon and an amount"),
    ("packets\n sugar: 2 x 500 g", "f:2: `2 x 500 g` isn't an amount"),
    ("packets\n sugar: 1 kg\n  figs: 2", "f:3: nothing can be indented"),
    ("packets\n sugar: 0/3", "f:2: a packet has to be more than zero"),
    ("packets\n oil: 1 l\npackets\n Oil: 1 tin", "f:4: Oil already has a packet, at f:2"),
    ("packets\n B: 1\nrecipe a\n makes 1\n b: 1\n  makes 1\n  c: 1", "f:2: B has a recipe, at f:5"),
    ("stock\ncalendar\ncalendar\n on Sat", "f:2: the calendar needs a line such as `from"),
    ("calendar\n from 2027-09-31", "f:2: `2027-09-31` isn't a date that exists"),
    ("calendar\n from 2027-09-04 2027-09-05", "f:2: `2027-09-04 2027-09-05` isn't a date"),
    ("calendar\n from 2027-09-04\n from 2027-09-04", "f:3: the calendar already has a `from`"),
    ("calendar\n from 2027-09-04\n  on Sat", "f:3: nothing can be indented"),
    ("calendar\n on Sat\n on Sun", "f:3: the calendar already has an `on`"),
    ("calendar\n on Sat Son", "f:2: `Son` isn't one of the weekdays Mon Tue"),
    ("calendar\n on Mon to Fri", "f:2: `to` isn't one of the weekdays"),
    ("calendar\n on", "f:2: expected one or more of the weekdays"),
    ("calendar\n until 2027-12-01", "f:2: expected a line such as `from"),
    ("market\n 2027-08-01 to 2027-09-15", "f:2: expected a name and its dates"),
    ("market\n figs: 2027-08-01", "f:2: expected a name and its dates"),
    ("market\n figs: 2027-08-01 or 2027-09-15", "f:2: expected a name and its dates"),
    ("market\n figs: 2027-00-01 to 2027-09-15", "f:2: `2027-00-01` isn't a date that exists"),
    ("market\n figs: 2027-01-10 to 2027-02-29", "f:2: `2027-02-29` isn't a date that exists"),
    ("market\n figs: 2027-08-02 to 2027-08-01", "f:2: these market dates end before they begin"),
    ("market\n figs: {august}\n FIGS: {august}", "f:3: FIGS already has market dates, at f:2"),
    ("market\n Jam: {august}\nrecipe jam\n makes 1\n figs: 1", "f:2: Jam has a recipe, at f:3"),
  )
  expect complaint(text).first_bytes(start.size) == start
}
