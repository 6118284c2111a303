// An amount, and how it's read from text such as "1 1/2 cups".
import big { Nat }
import system
import unicode
import ./fraction { Fraction }
import ./units { Unit }

pub data Amount { value: Fraction, unit: Unit }

// Why a text isn't an amount.
pub type Fault = partly_in_words | unreadable

// Fails unless all of `text` is a number and then a unit, which may be left out.
pub fn Amount.parse(text: Str) -> Amount {
  (number, rest) = unicode.split_prefix_where(text, c => not unicode.is_letter(c))
  words = unicode.words(rest)
  if words.any(word => is_joining_word(word)) { fail Fault.partly_in_words }
  if not words.all(word => word.char_list().all(is_part_of_unit)) { fail Fault.unreadable }

  value = parse_number(in_ascii(number)) else fail Fault.unreadable
  Amount { value, unit: Unit.named(words) }
}

const joining_words = "and plus minus or et و ونص ونصف وربع وثلث"

// Only the figures are scaled, so twice "1 and a half kg" would be 2 of a unit "and a half kg".
fn is_joining_word(word: Str) -> Bool { joining_words.words().has(plainly_spelled(word)) }

// An Arabic word is the same word when it's stretched, or has its vowel marks.
fn plainly_spelled(word: Str) -> Text {
  unicode.split_where(word, c => c is '\u{640}' | '\u{64b}'..='\u{652}').join("").lower_ascii()
}

// Digits and punctuation are left out, so that "2 x 500 g" isn't read as two of some new unit.
fn is_part_of_unit(c: Char) -> Bool {
  unicode.is_letter(c)
    or unicode.category(c) is :nonspacing_mark | :spacing_mark | :enclosing_mark
    or c is '\'' | '\u{2019}'
}

// Rewrites Arabic digits, and signs such as ½, the way that `parse_number` reads them.
pub fn in_ascii(number: Str) -> Text {
  var ascii = ""
  for c in number.chars {
    if unicode.digit_value(c) is some(digit) {
      ascii.add_int(digit)
    } else if c is '¼'..='¾' | '⅐'..='⅞' {
      // The spaces keep it apart from the digits on either side.
      ascii.add(" " + unicode.nfkc("{c}").replace("\u{2044}", "/") + " ")
    } else if c == '\u{66b}' {
      ascii.push('.')  // The Arabic decimal separator.
    } else {
      ascii.push_char(c)
    }
  }

  ascii
}

// Reads 2, 1.5, 1/3 or 1 1/2.
fn parse_number(text: Str) -> Fraction? {
  match unicode.words(text) {
    [only] if only.has('/') => parse_ratio(only)
    [only] => parse_decimal(only)
    [whole, ratio] => {
      rest = try parse_ratio(ratio)
      if not rest.is_less_than(Fraction.ratio(1, 1)) { return none }
      top = (try parse_digits(whole)).mul(rest.denominator).add(rest.numerator)
      Fraction(top, rest.denominator)
    }
    else => none
  }
}

fn parse_ratio(text: Str) -> Fraction? {
  (top, bottom) = text.cut('/')
  denominator = try parse_digits(try bottom)
  if denominator.is_zero() { return none }
  Fraction(try parse_digits(top), denominator)
}

fn parse_decimal(text: Str) -> Fraction? {
  (whole, some(places)) = text.cut('.') else return Fraction.whole(try parse_digits(text))
  if places.is_empty() { return none }
  Fraction(try parse_digits(whole + places), Nat.from_u64(10).pow(places.size))
}

fn parse_digits(text: Str) -> Nat? { Nat.parse_decimal(text, system.no_limit) }
