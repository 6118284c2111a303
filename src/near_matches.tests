import server/scenarios
import ./helpers { book_of, notes_on }
import ./main { expect_page }

fn names_of(typed: [Text]) -> List<Name> {
  book_of("stock\n" + typed.map(name => " {name}: 1\n").join("")).stock.map(entry => entry.name)
}

fn is_near(name: Str, known: Str) -> Bool { find(names_of([name]), names_of([known])) == [0] }

test is_near {
  "Za’ATAR", "za'atar"   => true
  "pâté", "pate"         => true
  "IŞIK", "ışık"         => true
  "bulgur#2", "bulgur 2" => true
  "كِشْك", "كشك"           => true
  "كشـك", "كشك"          => true
  "ارز", "أرز"           => true
  "घी", "घि"             => true
  "مكدوش", "مكدوس"       => true
  "brin", "brine"        => true
  "brine", "brin"        => false
  "ارد", "أَرُزّ"           => false
  "jam 2", "jam 1"       => false
  "laban", "labneh"      => false
  "kshik", "kishk"       => false
}

// The rule for two names' letters and digits, found by trying each slip at each place.
fn nearly_matches(name: [Char], recipe: [Char]) -> Bool {
  if name == recipe { return true }
  if recipe.size < 5 { return false }
  for at in 0..name.size {
    if without(at, name) == recipe { return true }
  }

  for at in 0..recipe.size {
    if name == without(at, recipe) { return true }
    if name.size == recipe.size and without(at, name) == without(at, recipe) { return true }
  }

  for at in 1..recipe.size {
    var swapped = copy recipe
    swapped.swap(at - 1, at)
    if name == swapped { return true }
  }

  false
}

fn without(at: Int, letters: [Char]) -> List<Char> { letters[..at] + letters[at + 1..] }

// Every word of these letters, from one letter long to `longest`.
fn all_words(letters: Str, longest: Int) -> List<Text> {
  var words: List<Text> = [""], at = 0
  while words[at].size < longest {
    for letter in letters.chars { words.push("{words[at]}{letter}") }

    at += 1
  }

  words.split_off(1)
}

test "every pair of short names follows the rule" {
  names = names_of(all_words("ab", 7))
  for known in names_of(all_words("ab", 6)) {
    letters = known.text.char_list()
    expect find(names, [known]).map(found => found is not none)
      == names.map(name => nearly_matches(name.text.char_list(), letters))
  }
}

// The rest is about the notes that near matches get on the page.

test "a purchase that nearly matches a recipe gets a note, and the plan stays as it is"
    with scenarios {
  text = """
    recipe hamper
      makes 4 jars
      peper paste: 100 g
      rosewater: 2 tbsp
      za’atar: 50 g
      yam: 1 kg
      laban: 1 kg
    recipe pepper paste
      makes 500 g
      red peppers: 3 kg
    recipe rose water
      makes 1 l
      rose petals: 1 kg
    recipe za'atar
      makes 500 g
      thyme: 300 g
    recipe jam
      makes 2 jars
      figs: 1 kg
    recipe labneh
      makes 1 kg
      yogurt: 3 kg
    want
      hamper: 4 jars
      pepper paste: 500 g
    """
  expected = """
    WORKING ORDER

    1. hamper: 1 batch, making 4 jars
       (4 jars for the shelf)
       peper paste  100 g
       rosewater    2 tbsp
       za’atar      50 g
       yam          1 kg
       laban        1 kg

    2. pepper paste: 1 batch, making 500 g
       (500 g for the shelf)
       red peppers  3 kg

    SHOPPING LIST

    laban        1 kg
    peper paste  100 g
    red peppers  3 kg
    rosewater    2 tbsp
    yam          1 kg
    za’atar      50 g

    LEFTOVERS

    Nothing will be left over.

    NOTES

    - peper paste is on the shopping list, but there's a recipe for pepper paste. Is it spelled the same way?
    - rosewater is on the shopping list, but there's a recipe for rose water. Is it spelled the same way?
    - za’atar is on the shopping list, but there's a recipe for za'atar. Is it spelled the same way?

    """
  expect_page(text, expected)
}

test "a name gets one note, for the first recipe that it nearly matches" with scenarios {
  text = """
    recipe soup
      makes 2 jars
      kihsk: 100 g
      kihsk: 1 cup
      pâté: 50 g
      brine 3: 1 l
    recipe kishk
      makes 1 kg
      bulgur: 500 g
    recipe pate
      makes 200 g
      liver: 300 g
    recipe brine 2
      makes 1 l
      salt: 100 g
    recipe brine 1
      makes 1 l
      salt: 50 g
    want
      soup: 2 jars
    """
  expected = """
    WORKING ORDER

    1. soup: 1 batch, making 2 jars
       (2 jars for the shelf)
       kihsk    100 g
       kihsk    1 cup
       pâté     50 g
       brine 3  1 l

    SHOPPING LIST

    brine 3  1 l
    kihsk    100 g
    kihsk    1 cup
    pâté     50 g

    LEFTOVERS

    Nothing will be left over.

    NOTES

    - brine 3 is on the shopping list, but there's a recipe for brine 1. Is it spelled the same way?
    - kihsk is on the shopping list, but there's a recipe for kishk. Is it spelled the same way?
    - pâté is on the shopping list, but there's a recipe for pate. Is it spelled the same way?

    """
  expect_page(text, expected)
}

test "a misspelled name that isn't on the shopping list gets no note" with scenarios {
  text = """
    recipe makdous
      makes 4 jars
      eggplants: 4 kg
      peper paste: 100 g
    recipe muhammara
      makes 2 jars
      pepper past: 200 g
    recipe pepper paste
      makes 500 g
      red peppers: 3 kg
    conversions
      red peppers: 1 crate = 12 kg
      muhammara: 1 jar = 300 g
    want
      makdous: 4 jars
    stock
      peper paste: 100 g
    """
  expected = """
    WORKING ORDER

    1. makdous: 1 batch, making 4 jars
       (4 jars for the shelf)
       eggplants    4 kg
       peper paste  100 g

    SHOPPING LIST

    eggplants  4 kg

    LEFTOVERS

    Nothing will be left over.

    """
  expect_page(text, expected)
}

// A letter or a digit as it might be typed, and what's left of it when names are compared.
table Glyph  | typed: Str | bare: Char {
  a          | "a"        | 'a'
  capital_a  | "A"        | 'a'
  accented_a | "á"        | 'a'
  b          | "b"        | 'b'
  spaced_b   | "b "       | 'b'
  quoted_b   | "b’"       | 'b'
  kaf        | "ك"        | 'ك'
  voweled    | "كِ"        | 'ك'
  two        | "2"        | '2'
}

type Slip = add(u8, Glyph) | drop(u8) | change(u8, Glyph) | swap(u8)
type Slips = List<Slip> where it.size <= 2
type Word = List<Glyph> where 4 <= it.size <= 7
type Spelled { text: Text, key: Text, bare: List<Char> }

// All of a book's names are slips away from one word, so that many of them nearly match.
fn misspell(word: Word, slips: Slips) -> Spelled {
  var glyphs: List<Glyph> = copy word
  for slip in slips {
    size = glyphs.size
    match slip {
      :add(at, glyph) => glyphs.insert(Int(at) % (size + 1), glyph)
      :drop(at) => _ = glyphs.remove(Int(at) % size)
      :change(at, glyph) => glyphs[Int(at) % size] = glyph
      :swap(at) => glyphs.swap(Int(at) % (size - 1), Int(at) % (size - 1) + 1)
    }
  }

  text: Text = glyphs.map(glyph => glyph.typed).join("").trim()
  Spelled { text, key: text.lower_ascii(), bare: glyphs.map(glyph => glyph.bare) }
}

// The first spelling of each name, in the order of the shopping list.
fn distinct(names: [Spelled]) -> List<Spelled> {
  var sorted = names.sorted_by(name => name.key[..])
  sorted.dedup_by(name => name.key[..])
  sorted
}

test "a purchase gets a note just if it nearly matches a recipe, made or not" (
  word: Word,
  written: [(Slips, Bool); 3],
  called_for: [Slips; 4],
) {
  recipes = distinct(written.map(((slips, _)) => misspell(word, slips)))
  purchases = called_for
    .map(slips => misspell(word, slips))
    .filter(name => not recipes.any(recipe => recipe.key == name.key))

  var text = "want\n x: 1\nrecipe x\n makes 1\n y: 1\n"
  for name in purchases { text.add(" {name.text}: 1 kg\n {name.text}: 1 cup\n") }

  for at, recipe in reverse recipes {
    text.add("recipe {recipe.text}\n makes 1\n y: 1\n")
    if written[at].1 { text.add("want\n {recipe.text}: 1\n") }
  }

  expect notes_on(text) == distinct(purchases).filter_map(name => {
    recipe = try recipes.first_where(recipe => nearly_matches(name.bare, recipe.bare))
    "{name.text} is on the shopping list, but there's a recipe for {recipe.text}. "
      + "Is it spelled the same way?"
  })
}
