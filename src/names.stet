// The names of recipes and ingredients, and when two of them mean the same thing.
import unicode
import ./outline { starts_with_digit }
import ./problem { Place }

// A name without its case or extra spaces. It has a type of its own, which only this module can
// make, so that nothing can be filed or looked up under a name as it was typed.
pub type NameKey { pub readonly folded: Text }

// Two names mean the same thing if they have the same `key`.
pub data Name { text: Text, key: NameKey }

pub fn Name.read(place: Place, typed: Str) -> Name {
  text = unicode.words(typed).join(" ")
  starts_well =
    text.char_list().first() is some(c) and (unicode.is_letter(c) or unicode.is_digit(c))

  // A bullet would otherwise make "- pepper paste" a different thing from pepper paste.
  if not starts_well or text.has(':') {
    fail place.problem("expected a name that starts with a letter or a digit, and has no colon")
  }

  // So would the comment in "pepper paste# hot". A grade, as in "bulgur#2", is part of the name.
  if not text.split('#').list()[1..].all(rest => starts_with_digit(rest)) {
    fail place.problem("a comment needs a space before its #")
  }

  Name { text, key: NameKey { folded: unicode.name_key(text) } }
}
