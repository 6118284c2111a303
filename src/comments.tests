// Comments: where they begin, and how they differ from grades such as bulgur#2.
import unicode
import server/scenarios { run_command, write_file }
import ./book { every_kind_of_line }
import ./helpers { book_of, complaint, show }
import ./main { expect_mistake, expect_page, with_tool }
import ./outline

test "comments and blank lines are dropped, and still counted" {
  lines =
    outline.read("f", "\u{feff}# top\r\n\r\na # one\r\n      # two\r\n  > use sieve #2\r\n  b\t#")
  expect lines.map(line => "{line.place.line} {line.text}") == ["3 a", "5 > use sieve #2", "6 b"]
}

// Returns the sample once for each line but the method's, with that line ending in `comment`.
fn commented_books(comment: Str) -> List<Text> {
  lines: List<Text> = every_kind_of_line.lines().map(line => line.cut('#').0.trim_end())
  var books = List<Text>()
  for at, line in lines {
    if line.has('>') { continue }
    var changed = copy lines
    changed[at] += comment
    books.push(changed.join("\n"))
  }

  books
}

test "a comment changes nothing, after any kind of space" {
  space = each(" ", "\t", "\u{a0}", "\u{2009}", "\u{202f}", "\u{3000}", " \u{200f}")
  for text in commented_books(
    space + each("#", "# hot", "#hot", "# salt: 1 kg", "# 2", "# not #2")
  ) {
    expect book_of(text) == book_of(every_kind_of_line)
  }
}

test "a comment with no space before it is never taken for anything else" {
  for text in commented_books(each("#", "# hot", "#hot", "# salt: 1 kg")) {
    book = book_of(text) catch _ { continue }
    expect book == book_of(every_kind_of_line)
  }
}

test "a comment after a no-break space isn't part of a recipe's name" with scenarios {
  with_tool(() => {
    paste = "recipe paste\u{a0}# hot\n makes 1 kg\n peppers: 3 kg\n"
    write_file("in", paste + "recipe makdous\n makes 1\n paste: 1 kg\nwant\n makdous: 1")
    expect run_command("in").stdout.contains("SHOPPING LIST\n\npeppers  3 kg\n")
  })
}

test "a grade where a comment would begin is refused, with both ways out" with scenarios {
  (line, text) = each(
    (3, "recipe sauce\n  makes 4 jars\n  tomatoes: 2 #10 cans\nwant\n  sauce: 8 jars\n"),
    (4, "recipe kishk\n  makes 1 kg\n  yogurt: 2 kg\n  #2 bulgur: 1 kg\nwant\n  kishk: 2 kg\n"),
    (3, "recipe kishk\n  makes 1 kg\n  bulgur #2: 1 kg\nwant\n  kishk: 2 kg\n"),
  )
  expect_mistake(
    text,
    "book.txt:{line}: a # before a digit may be a grade or a comment. Write a grade "
      + "as in `bulgur#2`, or put a space after the # for a comment",
  )
}

test "a grade in a name, a comment or the method is left alone" with scenarios {
  text = """
    # 2027, with grade #2 bulgur
    recipe kishk
      makes 1 kg
      bulgur#2: 1 kg  # 2 bags, not #3
      yogurt: 2 kg #goat
      > Soak the #2 bulgur overnight.
    want
      kishk: 2 kg
    """
  expected = """
    WORKING ORDER

    1. kishk: 2 batches, making 2 kg
       (2 kg for the shelf)
       bulgur#2  2 kg
       yogurt    4 kg
       > Soak the #2 bulgur overnight.

    SHOPPING LIST

    bulgur#2  2 kg
    yogurt    4 kg

    LEFTOVERS

    Nothing will be left over.

    """
  expect_page(text, expected)
}

expect book_of("stock\n bulgur#2: 1 kg #coarse").stock
    .map(entry => "{entry.name.key.folded} {show(entry.amount)}")
  == ["bulgur#2 1 kg"]

test "a # and a digit that begin a word are refused, anywhere but in a comment or the method" {
  grade = each(" ", "\t", "\u{a0}", " \u{200f}") + each("#2", "#10 cans", "#٢", "#\u{200f}2")
  lines: List<Text> = every_kind_of_line.lines().map(line => "{line}")
  for number, line in lines {
    for (at, _) in unicode.char_indices(line + "\n") {
      var changed = copy lines
      changed[number].insert(at, grade)
      expected = if line[..at].has('#') or line[..at].has('>') {
        "accepted"
      } else {
        "f:{number + 1}: a # before a digit"
      }

      expect complaint(changed.join("\n")).first_bytes(expected.size) == expected
    }
  }
}

test "no digit of any script follows the # of a comment, even at the margin" {
  ranges = unicode.category_ranges("Nd") else panic("it's a category")
  for range in ranges.chunks(2) {
    for code in range[0]..=range[1] {
      digit = Char.of(u32(code)) else panic("a character")
      expect complaint("#{digit}").starts_with("f:1: a # before a digit")
      expect complaint("# {digit}") == "accepted"
    }
  }
}
