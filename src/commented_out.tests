// Which lines can be commented out, and which would leave the lines under them to another parent.
import server/scenarios
import ./helpers { complaint, outcome_of }
import ./main { expect_mistake, expect_page }
import ./outline

test "a heading that's commented out above its lines is refused, with what to do" with scenarios {
  text = """
    recipe fig jam
      makes 3 jars
      sugar: 700 g
    want
      fig jam: 9 jars
    stock
      sugar: 100 g
    # packets

      # From the mill.
      sugar: 5 kg
    """
  expect_mistake(
    text,
    "book.txt:8: this heading is commented out, but the lines under it aren't. Comment them out "
      + "too, or remove the #. If it isn't meant as a heading, reword it",
  )
}

test "a nested preparation's first line that's commented out is refused, with what to do"
    with scenarios {
  text = """
    recipe makdous
      makes 4 jars
      baby eggplants: 4 kg
      # walnut filling: 600 g
        makes 400 g
        walnuts: 250 g
    want
      makdous: 4 jars
    """
  expect_mistake(
    text,
    "book.txt:4: this comment leaves the lines under it to the ingredient above. Comment them out "
      + "too, or remove the #. If they are that ingredient's recipe, indent the comment like them",
  )
}

test "a whole section, a whole preparation or one ingredient can be commented out" with scenarios {
  text = """
    recipe makdous
      makes 4 jars
      baby eggplants: 4 kg
    #  garlic: 1 head
      walnut filling: 600 g
        # The old way.
        makes 400 g
        walnuts: 250 g
      # pepper paste: 100 g
      #   makes 500 g
      #   red peppers: 3 kg
    # packets
    #   walnuts: 200 g
    want
      makdous: 4 jars
    stock
    # stock in the cellar
      walnuts: 100 g
    """
  expected = """
    WORKING ORDER

    1. walnut filling: 2 batches, making 800 g
       (600 g for makdous)
       walnuts  500 g

    2. makdous: 1 batch, making 4 jars
       (4 jars for the shelf)
       baby eggplants  4 kg
       walnut filling  600 g

    SHOPPING LIST

    baby eggplants  4 kg
    walnuts         400 g  (500 g needed, 100 g in stock)

    LEFTOVERS

    walnut filling  200 g

    """
  expect_page(text, expected)
}

// What a line of the sample is, or would be if it weren't a comment.
type Role = section | recipe | ingredient | other

const sample: List<(Role, Text)> = [
  (:section, "want"),
  (:other, "  makdous: 9 jars"),
  (:recipe, "recipe makdous"),
  (:other, "  makes 4 jars"),
  (:ingredient, "  eggplants: 4 kg"),
  (:ingredient, "  filling: 600 g"),
  (:other, "    makes 400 g"),
  (:ingredient, "    walnuts: 250 g"),
  (:ingredient, "    paste: 100 g"),
  (:other, "      makes 500 g"),
  (:ingredient, "      peppers: 3 kg"),
  (:other, "  > Stuff them."),
  (:section, "Stock:"),
  (:other, "  walnuts: 100 g"),
  (:section, "PACKETS  # From the mill."),
  (:other, "  walnuts: 5 kg"),
  (:other, "  peppers: 1 crate"),
  (:section, "conversions :"),
  (:other, "    peppers: 1 crate = 12 kg"),
  (:section, "calendar"),
  (:other, "\tfrom 2027-09-04"),
  (:section, "mar\u{200f}ket"),
  (:other, "  eggplants: 2027-09-20 to 2027-10-31"),
]

table Sign | typed: Str {
  spaced   | "# "
  bare     | "#"
  doubled  | "## "
  mixed    | "#\t#\u{a0}\u{200f}"
}

table Aside | typed: Str          | role: Role {
  empty     | ""                  | :other
  prose     | "stock in the cave" | :other
  plural    | "wants"             | :other
  grade     | "stock #2"          | :other
  recipe    | "recipe jam"        | :recipe
  heading   | "stock"             | :section
}

// A comment's sign comes between its `indent` and its `text`.
type Row { role: Role, indent: Text, text: Text, sign: Sign? = none }

fn sample_rows() -> List<Row> {
  sample.map(((role, line)) => {
    text = line.trim_start()
    Row { role, indent: line[..line.size - text.size], text }
  })
}

fn Row.is_read(self) -> Bool { @sign is none and not @text.is_empty() }

fn Row.is_further_in_than(self, other: Row) -> Bool {
  @indent.strip_prefix(other.indent) is some(more) and not more.is_empty()
}

fn Row.commented_out(self, sign: Sign, at_margin: Bool) -> Row {
  if at_margin {
    return Row { ..self, indent: "", text: @indent + @text, sign }
  }

  Row { ..self, sign }
}

fn file_of(rows: [Row]) -> Text {
  rows.map(row => "{row.indent}{row.sign?.typed else ""}{row.text}\n").join("")
}

test "a line can be commented out with the lines under it, and never without them" {
  (sign, at_margin) = (each(Sign.all), each(false, true))
  rows = sample_rows()
  for at, row in rows {
    below = rows[at + 1..]
    end = at + 1 + (below.find_where(next => next.indent.size <= row.indent.size) else below.size)
    hidden = rows[at..end].map(part => part.commented_out(sign, at_margin))
    kept = file_of(rows[..at] + rows[end..])
    if complaint(kept) == "accepted" {
      expect outcome_of(file_of(rows[..at] + hidden + rows[end..])) == outcome_of(kept)
    }

    if hidden.size > 1 and row.role is not :recipe {
      expect complaint(file_of(rows[..at] + hidden[..1] + below)).starts_with("f:{at + 1}: ")
    }
  }
}

type Depth = Int where 0 <= it <= 6
type Edit = comment_out(u8, Sign, Bool) | aside(u8, Depth, Sign, Aside) | blank(u8, Depth)
type Edits = List<Edit> where it.size <= 6

fn edited_sample(edits: Edits) -> List<Row> {
  var rows = sample_rows()
  for change in edits {
    size = rows.size
    match change {
      :comment_out(at, sign, at_margin) => {
        edit row = rows[Int(at) % size]
        if row.is_read() and row.role is not :recipe { row = row.commented_out(sign, at_margin) }
      }
      :aside(at, depth, sign, aside) => rows.insert(Int(at) % (size + 1), Row {
        role: aside.role,
        indent: " ".repeat(depth),
        text: aside.typed,
        sign,
      })
      :blank(at, depth) =>
        rows.insert(Int(at) % (size + 1), Row { role: :other, indent: " ".repeat(depth), text: "" })
    }
  }

  rows
}

// The rules for a comment that's a mistake, as README.md gives them.
fn is_mistake(rows: [Row], at: Int) -> Bool {
  comment = rows[at]
  if comment.sign is none { return false }
  next = rows[at..].first_where(row => row.is_read()) else return false
  if comment.role is :section and comment.indent.is_empty() and not next.indent.is_empty() {
    return true
  }

  above = rows[..at].find_last_where(row => row.is_read()) else return false
  is_ingredient(rows, above)
    and next.is_further_in_than(rows[above])
    and not comment.is_further_in_than(rows[above])
}

// It's no longer one if the edits have left it under anything but a recipe or an ingredient.
fn is_ingredient(rows: [Row], at: Int) -> Bool {
  parent = rows[..at].find_last_where(row => row.is_read() and rows[at].is_further_in_than(row))
    else return false
  rows[at].role is :ingredient and (rows[parent].role is :recipe or is_ingredient(rows, parent))
}

fn compare_with_rules(rows: [Row]) {
  at = List.filled_by(rows.size, at => is_mistake(rows, at)).find(true) else {
    blanked = rows.map(row => if row.is_read() { row } else { Row { ..row, text: "", sign: none } })
    expect outcome_of(file_of(rows)) == outcome_of(file_of(blanked))
    return
  }

  // The edits may have left an earlier line that lines up with nothing.
  _ = outline.read("f", file_of(rows[..at])) catch problem {
    expect complaint(file_of(rows)) == problem.text()
    return
  }

  start = "f:{at + 1}: this "
  expect complaint(file_of(rows)).first_bytes(start.size) == start
}

test "the first comment that breaks a rule is refused, and any others change nothing" (
  edits: Edits,
) {
  compare_with_rules(edited_sample(edits))
}

test "so is each kind of aside, at each line and depth" {
  (aside, depth) = (each(Aside.all), each(0, 1, 2, 3, 4, 5))
  for at in 0..=sample.size {
    compare_with_rules(edited_sample([:aside(u8(at), depth, :spaced, aside)]))
  }
}

test "of several comments that break either rule, the first is refused" {
  start = "recipe a\n  makes 1\n  b: 1\n"
  expect complaint(start + "    # x\n  # y\n# stock\n    makes 1\n    c: 1").starts_with("f:5: ")
  expect complaint(start + "# stock\n  # y\n    makes 1\n    c: 1").starts_with("f:4: ")
  expect complaint(start + "  # y\n    makes 1\n    c: 1\n# stock\n c: 1").starts_with("f:4: ")
}

test "a comment's tab is no further in than an ingredient's spaces" {
  expect complaint("recipe a\n  makes 1\n  b: 1\n\t\t\t# y\n    makes 1\n    c: 1")
    .starts_with("f:4: ")
}

test "a line under something that isn't an ingredient is itself the mistake" {
  start = each("recipe a\n makes 1", "recipe a\n takes 1 day", "recipe a\n > Boil.", "stock\n a: 1")
  expect complaint(start + "\n # b: 1\n  makes 1").starts_with("f:4: ")
}

test "a line that's stranded under `makes` is no ingredient, whatever is under it" {
  rows = edited_sample([8, 4, 5].map(at => Edit.comment_out(u8(at), :spaced, false)))
  expect complaint(file_of(rows)) == "f:7: nothing can be indented under the line above"
  compare_with_rules(rows)
}
