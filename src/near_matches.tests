import ./helpers { book_of, nearly_matches }

fn names_of(typed: [Text]) -> List<Name> {
  book_of("stock\n" + typed.map(name => " {name}: 1\n").join("")).stock.map(entry => entry.name)
}

fn is_near(name: Str, known: Str) -> Bool { find(names_of([name]), names_of([known])) == [0] }

test is_near {
  "Za’ATAR", "za'atar"   => true
  "pâté", "pate"         => true
  "IŞIK", "ışık"         => true
  "bulgur#2", "bulgur 2" => true
  "كِشْك", "كشك"           => true
  "كشـك", "كشك"          => true
  "ارز", "أرز"           => true
  "घी", "घि"             => true
  "مكدوش", "مكدوس"       => true
  "brin", "brine"        => true
  "brine", "brin"        => false
  "ارد", "أَرُزّ"           => false
  "jam 2", "jam 1"       => false
  "laban", "labneh"      => false
  "kshik", "kishk"       => false
}

// Every word of these letters, from one letter long to `longest`.
fn all_words(letters: Str, longest: Int) -> List<Text> {
  var words: List<Text> = [""], at = 0
  while words[at].size < longest {
    for letter in letters.chars { words.push("{words[at]}{letter}") }

    at += 1
  }

  words.split_off(1)
}

test "every pair of short names follows the rule" {
  names = names_of(all_words("ab", 7))
  for known in names_of(all_words("ab", 6)) {
    letters = known.text.char_list()
    expect find(names, [known]).map(found => found is not none)
      == names.map(name => nearly_matches(name.text.char_list(), letters))
  }
}
