// Finds the names that a slip of the pen may have come from.
//
// Two names are at most one slip apart just if they have a `Pattern` in common. So no pair of names
// is ever compared, and the work grows only with the number of letters, however alike they are.
import text_search
import unicode
import ./names { Name }

// A shorter name is one slip away from too many other words, as jam is from yam.
const least_letters_for_a_slip = 5

// A start or an end of a name stands as its number in `Pieces`.
type Pattern =
  | whole(Size)
  | around_one(Size, Size)              // a start, then any one letter or none, then an end
  | around_two(Size, Char, Char, Size)  // a start, then these two in either order, then an end

// Returns, for each of `names`, the position of the first of `known` that it nearly matches.
pub fn find(names: [Name], known: [Name]) -> List<Int?> {
  spellings = names.map(name => letters_of(name))
  var index = Index {}
  for letters in spellings {
    index.starts.add(letters)
    index.ends.add(letters.reversed())
  }

  var first_with = Map<Pattern, Int>()
  for at, name in known {
    letters = letters_of(name)
    for pattern in index.patterns_of(letters) {
      if pattern is :whole(_) or letters.size >= least_letters_for_a_slip {
        _ = first_with.get_or_insert(pattern, at)
      }
    }
  }

  spellings.map(letters => index.patterns_of(letters).filter_map(p => first_with.get(p)).min())
}

// A name's letters and digits, without case, accents or vowel marks.
fn letters_of(name: Name) -> List<Char> {
  text_search.fold(unicode.nfd(name.key.folded))
    .char_list()
    .filter(c => unicode.is_letter(c) or unicode.is_digit(c))
}

// All the starts and ends of the names that are looked for. The ends are read backward.
type Index { starts: Pieces = Pieces {}, ends: Pieces = Pieces {} }

// Leaves out a pattern whose start or end isn't in the index, since none of its names has that.
fn Index.patterns_of(self, letters: [Char]) -> List<Pattern> {
  ends = @ends.numbers_along(letters.reversed())
  var patterns = List<Pattern>()
  for at, start in @starts.numbers_along(letters) {
    rest = letters.size - at
    if rest == 0 { patterns.push(:whole(start)) }
    if ends.get(rest) is some(end) { patterns.push(:around_one(start, end)) }
    if ends.get(rest - 1) is some(end) { patterns.push(:around_one(start, end)) }
    if ends.get(rest - 2) is some(end) {
      (a, b) = (letters[at], letters[at + 1])
      patterns.push(:around_two(start, min(a, b), max(a, b), end))
    }
  }

  patterns
}

// A trie, which gives each run of letters a number. The empty run is 0, and `next` leads from a
// run and one more letter to the longer run.
type Pieces { next: Map<(Size, Char), Size> = Map() }

fn Pieces.add(edit self, letters: [Char]) {
  var number: Size = 0
  for letter in letters {
    number = @next.get_or_insert((number, letter), @next.size + 1)
  }
}

// The numbers of the first 0, 1, 2 and more letters, for as long as they have one.
fn Pieces.numbers_along(self, letters: [Char]) -> List<Size> {
  var numbers: List<Size> = [0]
  for at, letter in letters { numbers.push(@next.get((numbers[at], letter)) else break) }

  numbers
}
