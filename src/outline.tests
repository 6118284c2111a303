import ./helpers { complaint, outcome_of }
import ./problem { Problem }

fn parents(contents: Str) -> List<Int> { read("f", contents).map(line => line.parent else -1) }

expect parents("") == []
expect parents("a\n  b\n     c\n  d\ne\n\tf") == [-1, 0, 1, 0, -1, 4]
expect read("f", "a\n  b\nc").map(line => line.has_children) == [true, false, false]

test "comments and blank lines are dropped, and still counted" {
  lines = read("f", "\u{feff}# top\r\n\r\na # one\r\n      # two\r\n  > use sieve #2\r\n  b\t#")
  expect lines.map(line => "{line.place.line} {line.text}") == ["3 a", "5 > use sieve #2", "6 b"]
}

test "only the method keeps the invisible characters that join letters" {
  lines = read("f", "a\u{200c}b\n \u{200f} > می\u{200c}پزد")
  expect lines.map(line => line.text) == ["ab", "> می\u{200c}پزد"]
}

test "a line that lines up with nothing is refused" {
  expect read("f", " a") fails Problem { place: Place { line: 1, .. }, .. }
  expect read("f", "a\n    b\n  c") fails Problem { place: Place { line: 3, .. }, .. }
  expect read("f", "a\n  b\n\tc") fails Problem { place: Place { line: 3, .. }, .. }
}

test "a line can't hide behind an unusual line break" {
  line_break = each("\r", "\u{b}", "\u{c}", "\u{85}", "\u{2028}", "\u{2029}")
  line = each("# note", "figs: 1 kg # ripe", "> Boil.")
  expect read("f", "a\n {line}{line_break} sugar: 1 kg") fails Problem {
    place: Place { line: 2, .. },
    ..,
  }

  // With nothing after it, there's nothing to lose.
  expect parents("a{line_break}\n{line_break}\n b") == [-1, 0]
}

// What a line of the sample is, or would be if it weren't a comment.
type Role = section | recipe | ingredient | other

const sample: List<(Role, Text)> = [
  (:section, "want"),
  (:other, "  makdous: 9 jars"),
  (:recipe, "recipe makdous"),
  (:other, "  makes 4 jars"),
  (:ingredient, "  eggplants: 4 kg"),
  (:ingredient, "  filling: 600 g"),
  (:other, "    makes 400 g"),
  (:ingredient, "    walnuts: 250 g"),
  (:ingredient, "    paste: 100 g"),
  (:other, "      makes 500 g"),
  (:ingredient, "      peppers: 3 kg"),
  (:other, "  > Stuff them."),
  (:section, "Stock:"),
  (:other, "  walnuts: 100 g"),
  (:section, "PACKETS  # From the mill."),
  (:other, "  walnuts: 5 kg"),
  (:other, "  peppers: 1 crate"),
  (:section, "conversions :"),
  (:other, "    peppers: 1 crate = 12 kg"),
  (:section, "calendar"),
  (:other, "\tfrom 2027-09-04"),
  (:section, "mar\u{200f}ket"),
  (:other, "  eggplants: 2027-09-20 to 2027-10-31"),
]

table Sign | typed: Str {
  spaced   | "# "
  bare     | "#"
  doubled  | "## "
  mixed    | "#\t#\u{a0}\u{200f}"
}

table Remark | typed: Str          | role: Role {
  empty      | ""                  | :other
  prose      | "stock in the cave" | :other
  plural     | "wants"             | :other
  grade      | "stock #2"          | :other
  recipe     | "recipe jam"        | :recipe
  heading    | "stock"             | :section
}

// A comment's sign comes between its `indent` and its `text`.
type Row { role: Role, indent: Text, text: Text, sign: Sign? = none }

fn sample_rows() -> List<Row> {
  sample.map(((role, line)) => {
    text = line.trim_start()
    Row { role, indent: line[..line.size - text.size], text }
  })
}

fn Row.is_read(self) -> Bool { @sign is none and not @text.is_empty() }

fn Row.is_further_in_than(self, other: Row) -> Bool {
  @indent.strip_prefix(other.indent) is some(more) and not more.is_empty()
}

fn Row.commented_out(self, sign: Sign, at_margin: Bool) -> Row {
  if at_margin {
    return Row { ..self, indent: "", text: @indent + @text, sign }
  }

  Row { ..self, sign }
}

fn file_of(rows: [Row]) -> Text {
  rows.map(row => "{row.indent}{row.sign?.typed else ""}{row.text}\n").join("")
}

test "a line can be commented out with the lines under it, and never without them" {
  (sign, at_margin) = (each(Sign.all), each(false, true))
  rows = sample_rows()
  for at, row in rows {
    below = rows[at + 1..]
    end = at + 1 + (below.find_where(next => next.indent.size <= row.indent.size) else below.size)
    hidden = rows[at..end].map(part => part.commented_out(sign, at_margin))
    kept = file_of(rows[..at] + rows[end..])
    if complaint(kept) == "accepted" {
      expect outcome_of(file_of(rows[..at] + hidden + rows[end..])) == outcome_of(kept)
    }

    if hidden.size > 1 and row.role is not :recipe {
      expect complaint(file_of(rows[..at] + hidden[..1] + below)).starts_with("f:{at + 1}: ")
    }
  }
}

type Depth = Int where 0 <= it <= 6
type Edit = comment_out(u8, Sign, Bool) | remark(u8, Depth, Sign, Remark) | blank(u8, Depth)
type Edits = List<Edit> where it.size <= 6

fn edited_sample(edits: Edits) -> List<Row> {
  var rows = sample_rows()
  for change in edits {
    size = rows.size
    match change {
      :comment_out(at, sign, at_margin) => {
        edit row = rows[Int(at) % size]
        if row.is_read() and row.role is not :recipe { row = row.commented_out(sign, at_margin) }
      }
      :remark(at, depth, sign, remark) => rows.insert(Int(at) % (size + 1), Row {
        role: remark.role,
        indent: " ".repeat(depth),
        text: remark.typed,
        sign,
      })
      :blank(at, depth) =>
        rows.insert(Int(at) % (size + 1), Row { role: :other, indent: " ".repeat(depth), text: "" })
    }
  }

  rows
}

// The rules for a comment that's a mistake, as README.md gives them.
fn is_mistake(rows: [Row], at: Int) -> Bool {
  comment = rows[at]
  if comment.sign is none { return false }
  next = rows[at..].first_where(row => row.is_read()) else return false
  if comment.role is :section and comment.indent.is_empty() and not next.indent.is_empty() {
    return true
  }

  above = rows[..at].find_last_where(row => row.is_read()) else return false
  is_ingredient(rows, above)
    and next.is_further_in_than(rows[above])
    and not comment.is_further_in_than(rows[above])
}

// It's no longer one if the edits have left it under anything but a recipe or an ingredient.
fn is_ingredient(rows: [Row], at: Int) -> Bool {
  parent = rows[..at].find_last_where(row => row.is_read() and rows[at].is_further_in_than(row))
    else return false
  rows[at].role is :ingredient and (rows[parent].role is :recipe or is_ingredient(rows, parent))
}

fn compare_with_rules(rows: [Row]) {
  at = List.filled_by(rows.size, at => is_mistake(rows, at)).find(true) else {
    blanked = rows.map(row => if row.is_read() { row } else { Row { ..row, text: "", sign: none } })
    expect outcome_of(file_of(rows)) == outcome_of(file_of(blanked))
    return
  }

  // The edits may have left an earlier line that lines up with nothing.
  _ = read("f", file_of(rows[..at])) catch problem {
    expect complaint(file_of(rows)) == problem.text()
    return
  }

  start = "f:{at + 1}: this "
  expect complaint(file_of(rows)).first_bytes(start.size) == start
}

test "the first comment that breaks a rule is refused, and any others change nothing" (
  edits: Edits,
) {
  compare_with_rules(edited_sample(edits))
}

test "so is each kind of remark, at each line and depth" {
  (remark, depth) = (each(Remark.all), each(0, 1, 2, 3, 4, 5))
  for at in 0..=sample.size {
    compare_with_rules(edited_sample([:remark(u8(at), depth, :spaced, remark)]))
  }
}

test "of several comments that break either rule, the first is refused" {
  start = "recipe a\n  makes 1\n  b: 1\n"
  expect complaint(start + "    # x\n  # y\n# stock\n    makes 1\n    c: 1").starts_with("f:5: ")
  expect complaint(start + "# stock\n  # y\n    makes 1\n    c: 1").starts_with("f:4: ")
  expect complaint(start + "  # y\n    makes 1\n    c: 1\n# stock\n c: 1").starts_with("f:4: ")
}

test "a comment's tab is no further in than an ingredient's spaces" {
  expect complaint("recipe a\n  makes 1\n  b: 1\n\t\t\t# y\n    makes 1\n    c: 1")
    .starts_with("f:4: ")
}

test "a line under something that isn't an ingredient is itself the mistake" {
  start = each("recipe a\n makes 1", "recipe a\n takes 1 day", "recipe a\n > Boil.", "stock\n a: 1")
  expect complaint(start + "\n # b: 1\n  makes 1").starts_with("f:4: ")
}

test "a line that's stranded under `makes` is no ingredient, whatever is under it" {
  rows = edited_sample([8, 4, 5].map(at => Edit.comment_out(u8(at), :spaced, false)))
  expect complaint(file_of(rows)) == "f:7: nothing can be indented under the line above"
  compare_with_rules(rows)
}
