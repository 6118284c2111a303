// Reads a page that `--exact` printed back into the models' terms.
import ./calendar_model { Workday }
import ./helpers { rows_under }
import ./season_model { Pantry, Scoop, Thing, thing_named }

pub fn number(text: Str) -> Int { text.to_int() else panic("`{text}` isn't a number") }

// Adds or removes what a printed row such as "salt  1 1/2 tsp  (2 tsp needed)" says.
pub fn add_row(edit pantry: Pantry, row: Str, sign: Int) {
  words = row.cut('(').0.words().list()
  scoop = Scoop.from_name(words[words.size - 1].replace("jars", "jar")) else panic("no unit: {row}")
  for word in words[1..words.size - 1] {
    (top, bottom) = word.cut('/')
    twelfths = number(top) * 12 * scoop.grams
    expect twelfths % number(bottom else "1") == 0
    pantry.add(words[0], scoop, sign * twelfths / number(bottom else "1"))
  }
}

// The model's names have no case, so its readers take a section in lower case.
pub fn lower_rows(title: Str, page: Str) -> List<Text> {
  rows_under(title, page).map(row => row.lower_ascii())
}

pub fn workdays_on(printed: Str) -> List<Workday> {
  var workdays = List<Workday>()
  for row in lower_rows("CALENDAR", printed) {
    if not row.starts_with(" ") {
      workdays.push(Workday { heading: row })
      continue
    }

    edit workday = workdays[workdays.size - 1]
    if row.strip_prefix("   buy ") is some(purchase) {
      expect workday.tasks.is_empty()
      add_row(edit workday.bought, purchase.replace(":", ""), 1)
    } else {
      workday.tasks.push(row.trim())
    }
  }

  workdays
}

pub fn steps_on(printed: Str) -> List<Thing> {
  headings = lower_rows("WORKING ORDER", printed).filter(row => not row.starts_with(" "))
  headings.map(row => thing_named(row.words().list()[1].trim_suffix(":")))
}
