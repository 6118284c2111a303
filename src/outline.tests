import ./problem { Problem }

fn parents(contents: Str) -> List<Int> { read("f", contents).map(line => line.parent else -1) }

expect parents("") == []
expect parents("a\n  b\n     c\n  d\ne\n\tf") == [-1, 0, 1, 0, -1, 4]
expect read("f", "a\n  b\nc").map(line => line.has_children) == [true, false, false]

test "a line that lines up with nothing is refused" {
  expect read("f", " a") fails Problem { place: Place { line: 1, .. }, .. }
  expect read("f", "a\n    b\n  c") fails Problem { place: Place { line: 3, .. }, .. }
  expect read("f", "a\n  b\n\tc") fails Problem { place: Place { line: 3, .. }, .. }
}

test "a line can't hide behind an unusual line break" {
  line_break = each("\r", "\u{b}", "\u{c}", "\u{85}", "\u{2028}", "\u{2029}")
  line = each("# note", "figs: 1 kg # ripe", "> Boil.")
  expect read("f", "a\n {line}{line_break} sugar: 1 kg") fails Problem {
    place: Place { line: 2, .. },
    ..,
  }

  // With nothing after it, there's nothing to lose.
  expect parents("a{line_break}\n{line_break}\n b") == [-1, 0]
}
