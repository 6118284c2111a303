// What several modules' tests share. Each takes a book as the text of one file, which is named f.
import ./amount { Amount }
import ./book { Book }
import ./main { page_for }
import ./plan { Plan }
import ./wording { Style }

pub fn book_of(text: Str) -> Book { Book.read([("f", text)]) }

pub fn plan_of(text: Str) -> Plan { Plan.of(book_of(text)) }

// Each is the name and unit, and then what's needed, in stock, bought and left over.
pub fn balances_of(text: Str) -> List<Text> {
  plan_of(text).balances.map(b => {
    figures = [b.needed, b.stock, b.bought, b.left_over].map(value => value.mixed_number())
    "{b.name.text} ({b.unit.singular}) {figures.join(", ")}"
  })
}

pub fn page_of(text: Str, style: Style = :kitchen) -> Text { page_for([("f", text)], style) }

// The page, or else the mistake with its place.
pub fn outcome_of(text: Str) -> Text {
  page_of(text) catch problem { problem.text() }
}

// The mistake with its place, or else "accepted".
pub fn complaint(text: Str) -> Text {
  outcome = outcome_of(text)
  if outcome.starts_with("WORKING ORDER") { "accepted" } else { outcome }
}

// What's under each of a page's titles. A section that's out of order stays inside the one above
// it.
pub fn sections_of(page: Str) -> Map<Text, Text> {
  var sections = Map<Text, Text>(), rest = "\n{page}"
  for title in ["NOTES", "CALENDAR", "LEFTOVERS", "SHOPPING LIST", "WORKING ORDER"] {
    (above, some(body)) = rest.cut_text("\n{title}\n\n") else continue
    sections[title] = body
    rest.truncate(above.size)
  }

  expect rest == ""
  sections
}

// A section's lines, without the blank ones or the one that says that it's empty.
pub fn rows_under(title: Str, page: Str) -> List<Text> {
  body = sections_of(page).get(title) else return []
  body.lines()
    .filter(row => not row.is_empty() and not row.starts_with("Nothing"))
    .map(row => "{row}")
}

pub fn notes_on(text: Str) -> List<Text> {
  rows_under("NOTES", page_of(text))
    .map(row => "{row.strip_prefix("- ") else panic("no dash: {row}")}")
}

pub fn amount(text: Str) -> Amount {
  Amount.parse(text) catch _ { panic("`{text}` isn't an amount") }
}

// Writes an amount exactly, without the program's own wording.
pub fn show(shown: Amount) -> Text { "{shown.value.mixed_number()} {shown.unit.singular}".trim() }
