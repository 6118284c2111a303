// What several modules' tests share.
import ./book { Book }
import ./plan { Plan }
import ./report
import ./schedule { Schedule }
import ./wording { Style }

// The page that's printed for a book in one file.
pub fn page_of(text: Str, style: Style = :kitchen) -> Text {
  book = Book.read([("f", text)])
  plan = Plan.of(book)
  report.write(book, plan, Schedule.of(book, plan), style)
}

pub fn notes_on(text: Str) -> List<Text> {
  page_of(text).lines().filter_map(line => line.strip_prefix("- ").map(note => "{note}"))
}

// The rule for two names' letters and digits, found by trying each slip at each place.
pub fn nearly_matches(name: [Char], recipe: [Char]) -> Bool {
  if name == recipe { return true }
  if recipe.size < 5 { return false }
  for at in 0..name.size {
    if without(at, name) == recipe { return true }
  }

  for at in 0..recipe.size {
    if name == without(at, recipe) { return true }
    if name.size == recipe.size and without(at, name) == without(at, recipe) { return true }
  }

  for at in 1..recipe.size {
    var swapped = copy recipe
    swapped.swap(at - 1, at)
    if name == swapped { return true }
  }

  false
}

fn without(at: Int, letters: [Char]) -> List<Char> { letters[..at] + letters[at + 1..] }
