// Works out which line of a file is indented under which. Blank lines, comments and invisible
// characters are dropped, but a comment is refused if it looks like a line's missing parent.
import unicode
import ./keywords { heading_in, recipe_line_in }
import ./problem { Place }

// `parent` is the position of an earlier line, or none at the margin.
pub data Line { place: Place, text: Text, parent: Int?, has_children: Bool = false }

// A line that the next one may be under or beside.
type OpenLine { indent: Text, position: Int, kind: Kind }

// A `recipe` is the heading of one. It and its ingredients are the lines that ingredients go under.
type Kind = recipe | ingredient | other

// A line with only a comment. The `text` begins with its #.
type Comment { place: Place, indent: Text, text: Text }

pub fn read(file: Str, contents: Str) -> List<Line> {
  var lines = List<Line>(), open = List<OpenLine>()
  var comments = List<Comment>()  // Those since the last of `lines`.
  for index, raw in contents.lines() {
    place = Place { file, line: index + 1 }
    shown = visible(raw)
    (indent, rest) = unicode.split_prefix_where(shown, c => c.is_space())
    if has_odd_line_break(rest) {
      fail place.problem("this line has an unusual line break in it. Use an ordinary one")
    }

    content: Text = if rest.starts_with(">") {
      method_line(raw)
    } else {
      without_comment(place, rest)
    }

    text = unicode.trim(content)
    if rest.starts_with("#") { comments.push(Comment { place, indent, text: rest }) }
    if text.is_empty() { continue }

    // This comes first, since a missing parent can be why the line doesn't line up.
    for comment in comments { comment.check_above(indent, open.last()) }
    comments.clear()

    // Indents are compared as text, so a tab is never taken for some number of spaces.
    var lines_up = not open.is_empty() or indent.is_empty()
    while open.last() is some(last) and not is_deeper(indent, last.indent) {
      lines_up = last.indent == indent
      _ = open.pop()
    }

    if not lines_up {
      fail place.problem("this line's indentation doesn't match the lines above")
    }

    parent = open.last()?.position
    if parent is some(position) { lines[position].has_children = true }
    open.push(OpenLine { indent, position: lines.size, kind: kind_of(text, open.last()?.kind) })
    lines.push(Line { place, text, parent })
  }

  lines
}

fn kind_of(text: Str, parent: Kind?) -> Kind {
  match parent {
    none if heading_in(text) is some(:recipe(_)) => :recipe
    some(:recipe | :ingredient) if recipe_line_in(text) is :ingredient => :ingredient
    else => :other
  }
}

// Fails if the next line, which has this `indent`, may have been under the comment. Without the
// comment, it would go to a section or an ingredient that it was never meant for.
fn Comment.check_above(self, indent: Str, previous: OpenLine?) {
  if not indent.is_empty() and @is_section_heading() {
    fail @place.problem(
      "this heading is commented out, but the lines under it aren't. Comment them out too, or "
        + "remove the #. If it isn't meant as a heading, reword it"
    )
  }

  if previous is some(above)
      and above.kind is :ingredient
      and is_deeper(indent, above.indent)
      and not is_deeper(@indent, above.indent) {
    fail @place.problem(
      "this comment leaves the lines under it to the ingredient above. Comment them out too, or "
        + "remove the #. If they are that ingredient's recipe, indent the comment like them"
    )
  }
}

// Whether it would begin a section other than a recipe, without its leading # signs and spaces.
fn Comment.is_section_heading(self) -> Bool {
  if not @indent.is_empty() { return false }
  (_, line) = unicode.split_prefix_where(@text, c => c == '#' or c.is_space())
  text = without_comment(@place, line) catch _ { return false }
  heading_in(unicode.trim(text)) is some(:section(_))
}

// Drops invisible characters, such as the direction marks that editors put around Arabic.
fn visible(text: Str) -> Text { without(text, c => unicode.is_default_ignorable(c)) }

fn without(text: Str, is_dropped: fn(Char) -> Bool) -> Text {
  var kept = ""
  for c in text.chars {
    if not is_dropped(c) { kept.push_char(c) }
  }

  kept
}

// An editor may show these as the end of a line. What follows would look like a line of its own,
// and yet be lost in a comment or in the method.
fn has_odd_line_break(line: Str) -> Bool {
  for c in unicode.trim(line).chars {
    if c is '\r' | '\u{b}' | '\u{c}' | '\u{85}' | '\u{2028}' | '\u{2029}' { return true }
  }

  false
}

fn is_deeper(indent: Str, outer: Str) -> Bool {
  indent.size > outer.size and indent.starts_with(outer)
}

// The method has no comments, and keeps the invisible characters that join letters or emoji. It
// loses its direction marks, which would be printed as broken characters.
fn method_line(raw: Str) -> Text {
  (_, typed) = unicode.split_prefix_where(raw, c => c != '>')
  without(typed, c => unicode.is_default_ignorable(c) and c.is_unsafe_to_print())
}

// A comment starts at a # that begins a word. One with a digit after it may be a grade instead, as
// in "2 #10 cans", and either guess could leave the family short.
fn without_comment(place: Place, text: Str) -> Str {
  var begins_word = true
  for (at, c) in unicode.char_indices(text) {
    if c == '#' and begins_word {
      if starts_with_digit(text[at + 1..]) {
        fail place.problem(
          "a # before a digit may be a grade or a comment. Write a grade as in `bulgur#2`, "
            + "or put a space after the # for a comment"
        )
      }

      return text[..at]
    }

    begins_word = c.is_space()
  }

  text
}

pub fn starts_with_digit(text: Str) -> Bool {
  text.char_list().first() is some(c) and unicode.is_digit(c)
}
