// Units, and what each one measures.
import unicode
import ./fraction { Fraction }

// Units of one measure convert freely. Crossing to another takes a conversion from the family.
pub type Measure =
  | weight
  | volume
  | count        // a bare number, as in "lemons: 3"
  | other(Text)  // jars, bunches or the family's own word, each a measure to itself

// `size` is in grams for a weight and in milliliters for a volume. Otherwise it's 1.
pub data Unit { measure: Measure, size: Fraction, singular: Text, plural: Text }
  where not size.is_zero()

// A unit's size is `top` / `bottom`.
pub table Standard | measure: Measure | top: u64   | bottom: u64 | spellings: Str {
  g                | :weight          | 1          | 1           | "g gr gram grams gramme grammes"
  kg               | :weight          | 1000       | 1           | "kg kgs kilo kilos kilogram kilograms kilogramme kilogrammes"
  oz               | :weight          | 45_359_237 | 1_600_000   | "oz ounce ounces"
  lb               | :weight          | 45_359_237 | 100_000     | "lb lbs pound pounds"
  ml               | :volume          | 1          | 1           | "ml milliliter milliliters millilitre millilitres"
  l                | :volume          | 1000       | 1           | "l liter liters litre litres"
  tsp              | :volume          | 5          | 1           | "tsp teaspoon teaspoons"
  tbsp             | :volume          | 15         | 1           | "tbsp tablespoon tablespoons"
  cup              | :volume          | 240        | 1           | "cup cups"
}

pub fn Standard.unit(self) -> Unit {
  Unit {
    measure: @measure,
    size: Fraction.ratio(@top, @bottom),
    singular: @name,
    plural: if self is :cup { "cups" } else { @name },
  }
}

// The words whose singular and plural are known to be one unit.
const countable_words: List<(Text, Text)> = [
  ("bag", "bags"),
  ("bottle", "bottles"),
  ("box", "boxes"),
  ("bunch", "bunches"),
  ("clove", "cloves"),
  ("crate", "crates"),
  ("glass", "glasses"),
  ("handful", "handfuls"),
  ("head", "heads"),
  ("jar", "jars"),
  ("pinch", "pinches"),
  ("sack", "sacks"),
  ("tin", "tins"),
]

fn unit_of_one(measure: Measure, singular: Str, plural: Str) -> Unit {
  Unit { measure, size: Fraction.ratio(1, 1), singular, plural }
}

// Any words name a unit, and no words name a count.
pub fn Unit.named(words: [Str]) -> Unit {
  last = words.last() else return unit_of_one(:count, "", "")
  spelled = unicode.nfc(words.join(" "))
  for standard in Standard.all {
    if standard.spellings.words().has(spelled.lower_ascii()) { return standard.unit() }
  }

  for (one, many) in countable_words {
    if last.equals_no_case_ascii(one) or last.equals_no_case_ascii(many) {
      kind = words[..words.size - 1].map(word => "{unicode.name_key(word)} ").join("")
      return unit_of_one(:other(kind + one), kind + one, kind + many)
    }
  }

  // Case is kept here, because cooks write T for a tablespoon and t for a teaspoon.
  unit_of_one(:other(spelled), spelled, spelled)
}
