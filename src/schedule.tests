import ./calendar_model { Dates, Diary, Workday, heading_of, horizon, variations }
import ./helpers { book_of, complaint, page_of, sections_of }
import ./page_reader { add_row, lower_rows, steps_on, workdays_on }
import ./season_model { Pantry, Season, Thing, thing_named }
import ./wording { Style }

// 2027-09-01 is a Wednesday.
const september = "calendar\n from 2027-09-01\n"

// Each is a step's name, and the days on which it starts and is ready.
fn spans_in(text: Str) -> List<Text> {
  book = book_of(text)
  plan = Plan.of(book)
  spans = (Schedule.of(book, plan) else panic("the book has a calendar")).spans
  List.filled_by(spans.size, at => {
    "{plan.steps[at].scaled.name.text} {days.write(spans[at].start)}, {days.write(spans[at].ready)}"
  })
}

const makdous = """
  recipe makdous
    makes 4 jars
    takes 2 days
    eggplants: 4 kg
    paste: 100 g
      makes 500 g
      takes 9 days
      peppers: 3 kg
  want
    makdous: 40 jars

  """

test "a step waits for its preparations, however many batches they are, and for a working day" {
  expect spans_in(makdous + september)
    == ["paste Wed 2027-09-01, Fri 2027-09-10", "makdous Fri 2027-09-10, Sun 2027-09-12"]
  expect spans_in(makdous + september + " on Sat")
    == ["paste Sat 2027-09-04, Mon 2027-09-13", "makdous Sat 2027-09-18, Mon 2027-09-20"]
}

test "a preparation starts as late as its market and its first user allow" {
  autumn = makdous + september + "market\n eggplants: 2027-10-20 to 2027-10-20\n"
  expect spans_in(autumn + each("", "want\n paste: 1 kg"))
    == ["paste Mon 2027-10-11, Wed 2027-10-20", "makdous Wed 2027-10-20, Fri 2027-10-22"]
  expect spans_in(autumn + " peppers: 2027-08-01 to 2027-09-30")[0]
    == "paste Thu 2027-09-30, Sat 2027-10-09"
  expect spans_in(autumn + "recipe dip\n makes 1\n paste: 1 g\nwant\n dip: 1")[0]
    == "paste Wed 2027-09-01, Fri 2027-09-10"
}

test "what's covered by stock holds nothing back" {
  stock = "stock\n paste: 1 kg\n eggplants: 40 kg\nmarket\n eggplants: 2027-07-01 to 2027-07-31"
  expect spans_in(makdous + september + stock) == ["makdous Wed 2027-09-01, Fri 2027-09-03"]
}

test "a step waits for a preparation that's made, even if the stock covers that step" {
  for_the_shelf = "stock\n paste: 1 kg\nwant\n paste: 500 g\n"
  expect spans_in(makdous + september + for_the_shelf) == spans_in(makdous + september)
}

test "a market binds a step whose own line is in stock, in another measure, or zero" {
  line = each("eggplants: 1 g", "eggplants: 2 crates", "eggplants: 0 g")
  dip =
    "recipe dip\n makes 1\n {line}\nwant\n dip: 1\nstock\n eggplants: 1 g\n eggplants: 2 crates\n"
  expect spans_in(dip + makdous + september + "market\n eggplants: 2027-09-05 to 2027-09-30")[0]
    == "dip Sun 2027-09-05, Sun 2027-09-05"
}

test "a step that would miss a market is a mistake, at the one that ends first" {
  start = makdous + september + "market\n eggplants: 2027-09-01 to "
  expect complaint(start + "2027-09-10") == "accepted"
  expect complaint(start + "2027-09-09")
    == "f:14: makdous can't start before Fri 2027-09-10, but the market for eggplants ends on Thu 2027-09-09"

  two = "market\n a: 2027-08-01 to 2027-08-31\n b: 2027-08-01 to 2027-08-30\n"
  expect complaint(two + september + "recipe c\n makes 1\n a: 1\n b: 1\nwant\n c: 1")
    .starts_with("f:3: c can't start before Wed 2027-09-01")
}

fn last_year(takes: Str, calendar: Str) -> Text {
  complaint("recipe jam\n makes 1\n {takes}\n figs: 1\nwant\n jam: 1\ncalendar\n {calendar}")
}

test "nothing can be ready after 9999-12-31" {
  late = "f:1: jam would be ready after 9999-12-31"
  expect last_year("takes 1 day", "from 9999-12-30") == "accepted"
  expect last_year("", "from 9999-12-31\n on Fri") == "accepted"
  expect last_year("", "from 9999-12-31\n on Sat") == late

  count = each("2", "9223372036854775807", "18446744073709551615", "18446744073709551616")
  expect last_year("takes {count} days", "from 9999-12-30")
    == "{late} (see its `takes` line, at f:3)"
}

test "a recipe that isn't made may take forever" {
  spare = "recipe wine\n makes 1\n takes 99999999999999999999 days\n paste: 1 g\n"
  expect spans_in(makdous + spare + september) == spans_in(makdous + september)
}

// The rest is about generated calendars.

test "the printed calendar matches the model" (season: Season, dates: Dates, seed: u64) {
  for (varied, its_dates) in variations(season, dates, seed) {
    compare_with_model(varied, its_dates)
  }
}

fn compare_with_model(season: Season, dates: Dates) {
  var diary = Diary(season, dates, steps_on(page_of(season.text(), :exact)))
  missed = diary.pick_days()
  printed = page_of(dates.added_to(season), :exact) catch problem {
    step = missed else panic("refused: {problem.text()}")
    start = diary.starts[step]
    stall = [dates.salt, dates.oil][problem.place.line - 2] else panic("it's a market's line")
    expect stall.last() < start and diary.stalls(step).has(stall)
    expect problem.message.lower_ascii()
      .starts_with("{step.name} can't start before {heading_of(start)}")
    return
  }

  expect missed is none
  expect workdays_on(printed) == diary.workdays()
}

test "a cook who follows the calendar never lacks anything, and buys just the list" (
  season: Season,
  dates: Dates,
  seed: u64,
) {
  for (varied, its_dates) in variations(season, dates, seed) { follow_calendar(varied, its_dates) }
}

fn follow_calendar(season: Season, dates: Dates) {
  printed = page_of(dates.added_to(season), :exact) catch _ { return }
  workdays = workdays_on(printed)
  batches = season.model().batches
  var pantry = season.pantry(), to_buy = Pantry {}
  var arrivals = List.filled(horizon, List<Thing>())
  for row in lower_rows("SHOPPING LIST", printed) { add_row(edit to_buy, row, 1) }

  for day in 0..horizon {
    today = heading_of(day)
    workday = workdays.first_where(each_day => each_day.heading == today)
      else Workday { heading: today }
    for shelf, amount in workday.bought.shelves {
      if dates.stall(thing_named(shelf.cut(' ').0)) is some(stall) {
        expect stall.first() <= day <= stall.last()
      }

      if season.packet_for(shelf) is some(packet) { expect amount % packet.twelfths() == 0 }
      pantry.shelves.get_or_insert(shelf, 0) += amount
      to_buy.shelves[shelf] -= amount
    }

    for step in arrivals[day] { pantry.add_item(season.yield_of(step), batches[step.name]) }

    for task in workday.tasks {
      expect dates.works(day)
      step = thing_named(task.words().list()[1])
      for item in season.ingredients(step) { pantry.add_item(item, -batches[step.name]) }

      expect pantry.shelves.all((_, held) => held > 0)
      wait = dates.takes[Int(step)]
      if wait == 0 {
        pantry.add_item(season.yield_of(step), batches[step.name])
      } else {
        arrivals[day + wait].push(step)
      }
    }
  }

  pantry.set_aside_wanted(season)
  for row in lower_rows("LEFTOVERS", printed) { add_row(edit pantry, row, -1) }

  expect pantry == Pantry {} and to_buy.shelves.all((_, amount) => amount == 0)
}

test "dates change nothing on the page but its calendar" (season: Season, dates: Dates) {
  style = each(Style.all)
  printed = page_of(dates.added_to(season), style) catch _ { return }
  var sections = sections_of(printed)
  expect sections.swap_remove("CALENDAR") is not none

  // Oil's market may be for a name that no recipe mentions.
  notes = (sections.swap_remove("NOTES") else "").lines()
    .filter(note => not note.contains("has market dates"))
    .map(note => "{note}\n")
  if not notes.is_empty() { sections["NOTES"] = notes.join("") }
  expect sections == sections_of(page_of(season.text(), style))
}
