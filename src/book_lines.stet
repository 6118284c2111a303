// Reads each kind of line, or the part of one after its keyword, without regard to any other line.
import unicode
import ./amount { Amount, in_ascii }
import ./book { Conversion, Entry, Market, Wait }
import ./days { Day, Week, Weekday }
import ./names { Name }
import ./outline { Line }
import ./problem { Place }

pub fn read_entry(line: Line) -> Entry {
  place = line.place
  (name, some(amount)) = line.text.cut(':')
    else fail place.problem("expected a name, a colon and an amount, as in `walnuts: 250 g`")
  Entry { place, name: Name.read(place, name), amount: read_amount(place, amount) }
}

pub fn read_conversion(line: Line) -> Conversion {
  place = line.place
  expected = "expected a conversion such as `olive oil: 1 l = 920 g`"
  (name, some(amounts)) = line.text.cut(':') else fail place.problem(expected)
  (left, some(right)) = amounts.cut('=') else fail place.problem(expected)
  Conversion {
    place,
    name: Name.read(place, name),
    left: read_positive_amount(place, left),
    right: read_positive_amount(place, right),
  }
}

pub fn read_market(line: Line) -> Market {
  place = line.place
  expected = "expected a name and its dates, as in `figs: 2027-08-01 to 2027-09-15`"
  (name, some(dates)) = line.text.cut(':') else fail place.problem(expected)
  [first, to, last] = unicode.words(dates) else fail place.problem(expected)
  if not to.equals_no_case_ascii("to") { fail place.problem(expected) }

  market = Market {
    place,
    name: Name.read(place, name),
    first: read_day(place, first),
    last: read_day(place, last),
  }

  if market.last < market.first {
    fail place.problem("these market dates end before they begin")
  }

  market
}

pub fn read_wait(place: Place, text: Str) -> Wait {
  expected = "expected a whole number of days, as in `takes 7 days`"
  amount = Amount.parse(text) catch _ { fail place.problem(expected) }
  is_in_days = amount.unit.singular.lower_ascii() is "day" | "days"
  if not is_in_days or amount.value.denominator.to_u64() != 1 { fail place.problem(expected) }
  Wait { place, days: amount.value.numerator }
}

pub fn read_day(place: Place, text: Str) -> Day {
  date = unicode.trim(text)
  days.parse(in_ascii(date))
    else fail place.problem("`{date}` isn't a date that exists, written as in 2027-09-04")
}

pub fn read_week(place: Place, text: Str) -> Week {
  choices = Weekday.all.map(weekday => weekday.label).join(" ")
  var week = Set<Weekday>()
  for word in unicode.words(text) {
    weekday = Weekday.from_name(word.lower_ascii())
      else fail place.problem("`{word}` isn't one of the weekdays {choices}")
    week.add(weekday)
  }

  if week.is_empty() {
    fail place.problem("expected one or more of the weekdays {choices}")
  }

  week
}

fn read_amount(place: Place, text: Str) -> Amount {
  Amount.parse(text) catch fault {
    explanation: Str = match fault {
      :partly_in_words =>
        "is partly in words. Write one number in figures and then its unit, as in `1 1/2 kg` or "
          + "`1.5 kg`"
      :unreadable => "isn't an amount such as 3, 250 g, 1.5 kg or 1 1/2 cups"
    }

    fail place.problem("`{unicode.trim(text)}` {explanation}")
  }
}

pub fn read_positive_amount(place: Place, text: Str) -> Amount {
  amount = read_amount(place, text)
  if amount.value.is_zero() { fail place.problem("this amount has to be more than zero") }
  amount
}
