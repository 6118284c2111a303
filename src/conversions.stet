// Gives each ingredient a converter that knows its own conversions, and no others.
import ./book { Conversion }
import ./converter { Converter }
import ./names { Name, NameKey }
import ./units { Measure, Unit }

pub type Converters { by_name: Map<NameKey, Converter> }

// Whether a chain of the conversions for `key` leads from one measure to the other.
pub spec fn is_chained(given: [Conversion], key: NameKey, a: Measure, b: Measure) -> Bool {
  last = given.last() else return a == b
  earlier = given[..given.size - 1]
  left = last.left.unit.measure
  right = last.right.unit.measure
  is_chained(earlier, key, a, b)
    or (last.name.key == key
      and ((is_chained(earlier, key, a, left) and is_chained(earlier, key, b, right))
        or (is_chained(earlier, key, b, left) and is_chained(earlier, key, a, right))))
}

// The converter crosses just where the conversions for `key` lead, and by just what they say.
pub spec fn is_faithful(converter: Converter, given: [Conversion], key: NameKey) -> Bool {
  opaque

  (every a: Measure, b: Measure { converter.links(a, b) == is_chained(given, key, a, b) })
    and every conversion in given {
      if conversion.name.key == key { converter.equates(conversion.left, conversion.right) }
    }
}

// Weight never becomes volume, nor any measure another, unless a conversion for that very
// ingredient has the one on a side, and something else on the other.
pub proof fn no_crossing_unless_given(
  converter: Converter,
  given: [Conversion],
  key: NameKey,
  from: Measure,
  to: Measure,
) {
  require is_faithful(converter, given, key), from != to, converter.links(from, to)
  claim any conversion in given { conversion.name.key == key and leaves(conversion, from) }
  claim any conversion in given { conversion.name.key == key and leaves(conversion, to) }

  chain_has_ends(given, key, from, to)
}

spec fn leaves(conversion: Conversion, measure: Measure) -> Bool {
  (conversion.left.unit.measure == measure) != (conversion.right.unit.measure == measure)
}

proof fn chain_has_ends(given: [Conversion], key: NameKey, a: Measure, b: Measure) {
  claim if a != b and is_chained(given, key, a, b) {
    (any conversion in given { conversion.name.key == key and leaves(conversion, a) })
      and any conversion in given { conversion.name.key == key and leaves(conversion, b) }
  }

  if given.last() is some(last) {
    earlier = given[..given.size - 1]
    chain_has_ends(earlier, key, a, b)
    chain_has_ends(earlier, key, a, last.left.unit.measure)
    chain_has_ends(earlier, key, a, last.right.unit.measure)
    chain_has_ends(earlier, key, b, last.left.unit.measure)
    chain_has_ends(earlier, key, b, last.right.unit.measure)
  }
}

pub fn Converters.learn(given: [Conversion]) -> Converters {
  claim if succeeds {
    every key: NameKey { is_faithful(result.of(key), given, key) }
  }

  // A conversion is only refused if earlier ones had already settled its factor.
  claim if fails {
    any at, conversion in given {
      is_chained(
        given[..at],
        conversion.name.key,
        conversion.left.unit.measure,
        conversion.right.unit.measure,
      )
    }
  }

  var converters = Converters { by_name: Map() }
  for at, conversion in given {
    invariant every key: NameKey { is_faithful(converters.of(key), given[..at], key) }

    var converter = converters.of(conversion.name.key)
    if not converter.learn(conversion.left, conversion.right) {
      fail conversion.place.problem(
        "this disagrees with the units' sizes or an earlier conversion for {conversion.name.text}"
      )
    }

    converters.by_name[conversion.name.key] = converter
  }

  converters
}

pub fn Converters.of(self, key: NameKey) -> Converter { @by_name.get(key) else Converter() }

// Tells the family which conversion would link two of an ingredient's units.
pub fn advice(name: Name, from: Unit, to: Unit) -> Text {
  one = "1 {from.singular}"
  some_number = "? {to.plural}"
  "Add `{name.text}: {one.trim()} = {some_number.trim()}` under `conversions`."
}
