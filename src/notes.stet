// Writes the notes at the end of the page. They point out what could come as a surprise in a
// finished plan, or be a slip of the pen.
import ./amount { Amount }
import ./book { Book }
import ./conversions
import ./names { Name, NameKey }
import ./near_matches
import ./plan { Balance, Plan }
import ./wording { Style }

const spelling_question = "Is it spelled the same way?"

pub fn write(book: Book, plan: Plan, style: Style) -> List<Text> {
  // Whatever has a packet is bought in packets, or a note says that it isn't.
  claim every balance in plan.balances {
    if is_unconverted(balance, book) {
      any line in plan.balances {
        line.name.key == balance.name.key and result.has(unconverted_note(line.name))
      }
    }
  }

  on_stock(plan, style)
    + on_near_matches(plan)
    + on_unmentioned_names(book)
    + on_unconverted_lines(book, plan)
}

// The three kinds are sorted together, by name. A name has several balances if it's measured in
// ways that don't convert.
fn on_stock(plan: Plan, style: Style) -> List<Text> {
  var notes = List<Text>()
  for namesakes in plan.balances.chunks_by(balance => balance.name.key.folded[..]) {
    if on_unmentioned_stock(namesakes) is some(note) { notes.push(note) }
    if on_covered_preparation(namesakes, style) is some(note) { notes.push(note) }
    notes += on_uncounted_stock(namesakes, style)
  }

  notes
}

fn on_unmentioned_stock(namesakes: [Balance]) -> Text? {
  if not namesakes.all(balance => balance.role is :unused) { return none }
  "{namesakes[0].name.text} is in stock, but no recipe mentions it. {spelling_question}"
}

fn on_covered_preparation(namesakes: [Balance], style: Style) -> Text? {
  balance = try namesakes.first_where(balance => balance.role is :preparation)
  if balance.needed.is_zero() or is_short(balance) { return none }

  needed = style.write(Amount { value: balance.needed, unit: balance.unit }, :nearest)
  "{namesakes[0].name.text} needn't be made: the stock covers what's needed ({needed})."
}

// Stock that's spare in one measure would have helped if another is short.
fn on_uncounted_stock(namesakes: [Balance], style: Style) -> List<Text> {
  lacking = namesakes.first_where(balance => is_short(balance)) else return []
  name = namesakes[0].name
  namesakes.filter_map(balance => {
    if not has_spare_stock(balance) { return none }
    spare = style.write(Amount { value: balance.left_over, unit: balance.unit }, :down)
    advice = conversions.advice(name, lacking.unit, balance.unit)
    "Some {name.text} in stock ({spare}) couldn't be counted. {advice}"
  })
}

fn is_short(balance: Balance) -> Bool { balance.stock.is_less_than(balance.needed) }

fn has_spare_stock(balance: Balance) -> Bool { balance.needed.is_less_than(balance.stock) }

// A misspelled preparation has no recipe, so it's bought and its ingredients aren't.
fn on_near_matches(plan: Plan) -> List<Text> {
  var purchases = List<Name>(), recipes = List<Name>()
  for balance in plan.balances {
    if not balance.bought.is_zero() { purchases.push(balance.name) }
    if balance.role is :preparation { recipes.push(balance.name) }
  }

  purchases.dedup_by(name => name.key.folded[..])

  var notes = List<Text>()
  for at, found in near_matches.find(purchases, recipes) {
    recipe = recipes[found else continue]
    notes.push(
      "{purchases[at].text} is on the shopping list, but there's a recipe for {recipe.text}. "
        + spelling_question
    )
  }

  notes
}

fn on_unmentioned_names(book: Book) -> List<Text> {
  var notes = on_unmentioned(book.conversions.map(line => line.name), "a conversion", book)

  // Without a calendar, no market dates are used.
  if book.calendar is not none {
    notes += on_unmentioned(book.markets.map((_, line) => line.name), "market dates", book)
  }

  notes + on_unmentioned(book.packets.map((_, line) => line.name), "a packet", book)
}

// The book gives each of the names a `detail`. One that's neither a recipe nor an ingredient gets
// one note, in its first spelling.
fn on_unmentioned(names: [Name], detail: Str, book: Book) -> List<Text> {
  var unmentioned = Map<NameKey, Name>()
  for name in names { _ = unmentioned.get_or_insert(name.key, name) }

  for key, recipe in book.recipes {
    unmentioned.swap_remove(key)
    for entry in recipe.ingredients { unmentioned.swap_remove(entry.name.key) }
  }

  unmentioned.values().sorted_by(name => name.key.folded[..]).map(name => {
    "{name.text} has {detail}, but no recipe mentions it. {spelling_question}"
  })
}

// These are the lines on the shopping list that don't convert to their name's packet.
fn on_unconverted_lines(book: Book, plan: Plan) -> List<Text> {
  unconverted_names(book, plan).values().map(name => unconverted_note(name))
}

fn unconverted_note(name: Name) -> Text {
  "The shopping list has a line for {name.text} that doesn't convert to its packet. "
    + "Is a conversion missing?"
}

// It's on the shopping list with no count of packets, though its name has a packet.
spec fn is_unconverted(balance: Balance, book: Book) -> Bool {
  not balance.bought.is_zero() and balance.packets is none and book.packets.has(balance.name.key)
}

// The names that have a packet, and yet a line on the shopping list that isn't in packets. Each is
// spelled as in its first line, whichever that is.
fn unconverted_names(book: Book, plan: Plan) -> Map<NameKey, Name> {
  claim every key: NameKey {
    result.has(key)
      == any balance in plan.balances { balance.name.key == key and is_unconverted(balance, book) }
  }

  claim every key, name in result {
    name.key == key and any balance in plan.balances { balance.name == name }
  }

  var listed = Map<NameKey, Name>(), unconverted = Map<NameKey, Name>()
  for balance in plan.balances {
    invariant every key, name in listed {
      name.key == key and any line in plan.balances { line.name == name }
    }

    key = balance.name.key
    if balance.bought.is_zero() or not book.packets.has(key) { continue }
    first = listed.get_or_insert(key, balance.name)
    if balance.packets is none { unconverted.put(key, first) }
  }

  unconverted
}
