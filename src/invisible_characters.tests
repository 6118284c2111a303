// Characters that can't be seen, such as the direction marks that editors put around Arabic.
import unicode
import server/scenarios { run_command, write_file }
import ./book { Book, Recipe, every_kind_of_line }
import ./helpers { book_of, page_of }
import ./main { with_tool }
import ./outline

// The recipes of a book, with a mark taken out of their methods, which may keep it.
fn recipes_without(mark: Str, book: Book) -> List<Recipe> {
  book.recipes.values().map(recipe => {
    method = recipe.method.map(line => unicode.words(line.replace(mark, "")).join(" "))
    Recipe { ..recipe, method }
  })
}

test "a character that can't be seen changes nothing, wherever it's put" {
  mark = each("\u{200f}", "\u{61c}", "\u{2067}", "\u{200b}", "\u{200c}", "\u{ad}", "\u{feff}")
  text = every_kind_of_line
  plain = book_of(text)
  for (at, _) in unicode.char_indices(text + "\n") {
    marked = book_of(text[..at] + mark + text[at..])
    expect recipes_without(mark, marked) == plain.recipes.values()
    expect marked.conversions == plain.conversions
    expect marked.wanted == plain.wanted and marked.stock == plain.stock
    expect marked.calendar == plain.calendar and marked.markets == plain.markets
  }
}

test "a direction mark in a line's indentation doesn't move it to the outer recipe" with scenarios {
  with_tool(() => {
    filling = "  filling: 3 kg\n    makes 1 kg\n    salt: 1 g\n  \u{200f}  walnuts: 1 kg\n"
    write_file("in", "recipe makdous\n  makes 1\n{filling}want\n  makdous: 1")
    expect run_command("in").stdout.contains("SHOPPING LIST\n\nsalt     3 g\nwalnuts  3 kg\n")
  })
}

test "only the method keeps the invisible characters that join letters" {
  lines = outline.read("f", "a\u{200c}b\n \u{200f} > می\u{200c}پزد")
  expect lines.map(line => line.text) == ["ab", "> می\u{200c}پزد"]
}

test "a direction mark in the method isn't printed as a broken character" with scenarios {
  with_tool(() => {
    write_file("in", "recipe a\n makes 1\n b: 1\n > اسلق \u{200f}10 دقائق\nwant\n a: 1")
    expect run_command("in").stdout.contains("   > اسلق 10 دقائق\n")
  })
}

test "no invisible character is printed as a broken one, whichever line it's on" {
  ranges = unicode.property_ranges("Default_Ignorable_Code_Point") else panic("it's a property")
  var marks = ""
  for range in ranges.chunks(2) {
    for code in range[0]..=range[1] {
      marks.push_char(Char.of(u32(code)) else panic("a character"))
    }
  }

  season = "recipe a*\n makes 1 tin*\n b*: 1 ratl*\n > Boil*.\nwant\n a*: 1 tin\nstock\n c*: 1"
  printed = page_of(season.replace("*", marks))
  expect printed.contains("> Boil") and printed.count("\u{fffd}") == 0
}

test "a file can't send commands to the terminal" with scenarios {
  with_tool(() => {
    write_file("in", "recipe a\u{1b}\n makes 1\n b\u{1b}: 1\n > \u{1b}[2J\nwant\n a\u{1b}: 1")
    output = run_command("in").stdout
    expect output.contains("1 batch") and not output.has('\u{1b}')

    write_file("dates", "calendar\n from 2027-09-01\nmarket\n c\u{1b}: 2027-09-01 to 2027-09-02")
    dated = run_command("in dates").stdout
    expect dated.contains("   buy b") and not dated.has('\u{1b}')
  })
}
