// A season that tests can generate, and a model of its plan that shares no code with the program.
// The model counts in twelfths of a gram, which every generated amount is a multiple of.

// A recipe may call for any later thing. The last two are bought, and oil has no conversions.
pub type Thing = makdous | filling | paste | brine | salt | oil

const made_things: List<Thing> = [:makdous, :filling, :paste, :brine]

// The sizes follow from the conversions in `Season.text`.
pub table Scoop | grams: Int | kind: Str {
  g             | 1          | "weight"
  tsp           | 6          | "volume"
  tbsp          | 18         | "volume"
  jar           | 7          | "jars"
}

pub type Top = Int where 1 <= it <= 5
pub type Bottom = Int where 1 <= it <= 4
pub data Portion { top: Top, bottom: Bottom, scoop: Scoop }
pub data Item { thing: Thing, portion: Portion }
pub type Items = List<Item> where it.size <= 4
pub data Card { makes: Portion, salt: Portion, others: Items, wanted: Portion? }
pub type Casing = lower | title | upper

// The lines take turns at the `casings`, so one name is seldom written the same way throughout.
pub data Season {
  cards: [Card; 4],
  stock: Items,
  salt_packet: Portion?,
  oil_packet: Portion?,
  written_backward: Bool,
  casings: [Casing; 7],
}

fn Portion.text(self) -> Text { "{@top}/{@bottom} {@scoop.name}" }
pub fn Portion.twelfths(self) -> Int { @top * 12 / @bottom * @scoop.grams }

pub fn Season.ingredients(self, thing: Thing) -> List<Item> {
  card = @cards[Int(thing)]
  var items = card.others.filter(item => Int(item.thing) > Int(thing))
  items.push(Item { thing: :salt, portion: card.salt })
  items
}

pub fn Season.yield_of(self, thing: Thing) -> Item {
  Item { thing, portion: @cards[Int(thing)].makes }
}

fn Season.packets(self) -> List<Item> {
  var packets = List<Item>()
  if @salt_packet is some(portion) { packets.push(Item { thing: :salt, portion }) }
  if @oil_packet is some(portion) { packets.push(Item { thing: :oil, portion }) }
  packets
}

pub fn Season.without_packets(self) -> Season {
  Season { ..self, salt_packet: none, oil_packet: none }
}

fn lines_of(items: [Item]) -> Text {
  items.map(item => "  {item.thing.name}: {item.portion.text()}\n").join("")
}

pub fn Season.text(self) -> Text {
  var sections: List<Text> = ["stock\n" + lines_of(@stock)]
  for thing in made_things {
    card = @cards[Int(thing)]
    sections.push(
      "recipe {thing.name}\n  makes {card.makes.text()}\n{lines_of(@ingredients(thing))}"
    )
    if card.wanted is some(portion) { sections.push("want\n  {thing.name}: {portion.text()}\n") }
  }

  for thing in Thing.all {
    if thing is :oil { continue }
    sections.push("conversions\n  {thing.name}: 1 l = 1.2 kg\n  {thing.name}: 14 g = 2 jars\n")
  }

  if @written_backward { sections.reverse() }

  // These come last, so that the other lines have the same casings with or without them.
  for packet in @packets() { sections.push("packets\n" + lines_of([packet])) }

  lines = sections.join("").lines()
  List.filled_by(lines.size, at => @casings[at % @casings.size].apply(lines[at])).join("\n")
}

fn Casing.apply(self, line: Str) -> Text {
  start = line.size - line.trim_start().size
  match self {
    :lower => line
    :title => line[..start + 1].upper_ascii() + line[start + 1..]
    :upper => line.upper_ascii()
  }
}

// Twelfths of a gram by shelf. Each thing has one shelf, but oil has one for each kind of scoop.
pub data Pantry { shelves: Map<Text, Int> = Map() }

fn shelf_of(name: Str, scoop: Scoop) -> Text {
  if name == "oil" { "oil by {scoop.kind}" } else { name }
}

pub fn Pantry.add(edit self, name: Str, scoop: Scoop, twelfths: Int) {
  @shelves.get_or_insert(shelf_of(name, scoop), 0) += twelfths
  @shelves.retain((_, held) => held != 0)
}

pub fn Pantry.add_item(edit self, item: Item, times: Int) {
  @add(item.thing.name, item.portion.scoop, item.portion.twelfths() * times)
}

pub fn Pantry.cook(edit self, season: Season, thing: Thing, batches: Int) {
  for item in season.ingredients(thing) { @add_item(item, -batches) }

  @add_item(season.yield_of(thing), batches)
}

pub fn Pantry.set_aside_wanted(edit self, season: Season) {
  for thing in made_things {
    if season.cards[Int(thing)].wanted is some(portion) { @add_item(Item { thing, portion }, -1) }
  }
}

pub fn Season.pantry(self) -> Pantry {
  var pantry = Pantry {}
  for item in @stock { pantry.add_item(item, 1) }

  pantry
}

pub fn Season.packet_for(self, shelf: Str) -> Portion? {
  @packets()
    .first_where(item => shelf_of(item.thing.name, item.portion.scoop) == shelf)
    .map(item => item.portion)
}

// The least that a shop will sell to someone who lacks this much.
pub fn Season.sold(self, shelf: Str, lacking: Int) -> Int {
  packet = @packet_for(shelf) else return lacking
  lacking.round_up(packet.twelfths())
}

pub data Answer {
  batches: Map<Text, Int> = Map(),
  bought: Pantry = Pantry {},
  left: Pantry = Pantry {},
}

// Cooks whatever is owed, deepest first, until only bought things are. It adds up no demand.
pub fn Season.model(self) -> Answer {
  var pantry = @pantry(), answer = Answer {}
  pantry.set_aside_wanted(self)
  while made_things.last_where(t => (pantry.shelves.get(t.name) else 0) < 0) is some(thing) {
    batches = (-pantry.shelves[thing.name]).ceil_div(@cards[Int(thing)].makes.twelfths())
    pantry.cook(self, thing, batches)
    answer.batches.get_or_insert(thing.name, 0) += batches
  }

  for shelf, held in pantry.shelves {
    bought = if held < 0 { @sold(shelf, -held) } else { 0 }
    if bought > 0 { answer.bought.shelves[shelf] = bought }
    if held + bought > 0 { answer.left.shelves[shelf] = held + bought }
  }

  answer
}

pub fn thing_named(name: Str) -> Thing {
  Thing.from_name(name) else panic("`{name}` isn't a thing")
}
