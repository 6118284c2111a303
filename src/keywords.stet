// Tells what kind of line a text is, by its keyword.
import unicode

// Every section but a recipe. Each is headed by its own name.
pub type Section = conversions | want | stock | packets | calendar | market

// A recipe's heading holds its name, as it was typed.
pub type Heading = recipe(Str) | section(Section)

// A line of a recipe, with what follows its keyword.
pub type RecipeLine = method(Str) | makes(Str) | takes(Str) | ingredient

pub fn heading_in(line: Str) -> Heading? {
  text = line.trim_suffix(":")
  if after_keyword(text, "recipe") is some(name) { return :recipe(name) }
  :section(try Section.from_name(text.trim().lower_ascii()))
}

pub fn recipe_line_in(line: Str) -> RecipeLine {
  if line.strip_prefix(">") is some(instruction) { return :method(instruction) }
  if after_keyword(line, "makes") is some(amount) { return :makes(amount) }
  if after_keyword(line, "takes") is some(days) { return :takes(days) }
  :ingredient
}

// Returns the rest of `text` if its first word is `keyword`, with or without a colon.
pub fn after_keyword(text: Str, keyword: Str) -> Str? {
  (word, rest) = unicode.split_prefix_where(text, c => not c.is_space() and c != ':')
  if word.equals_no_case_ascii(keyword) { unicode.trim(rest).trim_prefix(":") } else { none }
}
