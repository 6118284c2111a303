// Generates a season, and checks its printed plan against a model that shares no code with the
// program. The model counts in twelfths of a gram, which every generated amount is a multiple of.
import random { Rng }
import time { Date }
import ./helpers { page_of, rows_under, sections_of }

// A recipe may call for any later thing. The last two are bought, and oil has no conversions.
type Thing = makdous | filling | paste | brine | salt | oil

const made_things: List<Thing> = [:makdous, :filling, :paste, :brine]

// The sizes follow from the conversions in `Season.text`.
table Scoop | grams: Int | kind: Str {
  g         | 1          | "weight"
  tsp       | 6          | "volume"
  tbsp      | 18         | "volume"
  jar       | 7          | "jars"
}

type Top = Int where 1 <= it <= 5
type Bottom = Int where 1 <= it <= 4
type Portion { top: Top, bottom: Bottom, scoop: Scoop }
type Item { thing: Thing, portion: Portion }
type Items = List<Item> where it.size <= 4
type Card { makes: Portion, salt: Portion, others: Items, wanted: Portion? }
type Casing = lower | title | upper

// The lines take turns at the `casings`, so one name is seldom written the same way throughout.
type Season {
  cards: [Card; 4],
  stock: Items,
  salt_packet: Portion?,
  oil_packet: Portion?,
  written_backward: Bool,
  casings: [Casing; 7],
}

fn Portion.text(self) -> Text { "{@top}/{@bottom} {@scoop.name}" }
fn Portion.twelfths(self) -> Int { @top * 12 / @bottom * @scoop.grams }

fn Season.ingredients(self, thing: Thing) -> List<Item> {
  card = @cards[Int(thing)]
  var items = card.others.filter(item => Int(item.thing) > Int(thing))
  items.push(Item { thing: :salt, portion: card.salt })
  items
}

fn Season.yield_of(self, thing: Thing) -> Item { Item { thing, portion: @cards[Int(thing)].makes } }

fn Season.packets(self) -> List<Item> {
  var packets = List<Item>()
  if @salt_packet is some(portion) { packets.push(Item { thing: :salt, portion }) }
  if @oil_packet is some(portion) { packets.push(Item { thing: :oil, portion }) }
  packets
}

fn Season.without_packets(self) -> Season { Season { ..self, salt_packet: none, oil_packet: none } }

fn lines_of(items: [Item]) -> Text {
  items.map(item => "  {item.thing.name}: {item.portion.text()}\n").join("")
}

fn Season.text(self) -> Text {
  var sections: List<Text> = ["stock\n" + lines_of(@stock)]
  for thing in made_things {
    card = @cards[Int(thing)]
    sections.push(
      "recipe {thing.name}\n  makes {card.makes.text()}\n{lines_of(@ingredients(thing))}"
    )
    if card.wanted is some(portion) { sections.push("want\n  {thing.name}: {portion.text()}\n") }
  }

  for thing in Thing.all {
    if thing is :oil { continue }
    sections.push("conversions\n  {thing.name}: 1 l = 1.2 kg\n  {thing.name}: 14 g = 2 jars\n")
  }

  if @written_backward { sections.reverse() }

  // These come last, so that the other lines have the same casings with or without them.
  for packet in @packets() { sections.push("packets\n" + lines_of([packet])) }

  lines = sections.join("").lines()
  List.filled_by(lines.size, at => @casings[at % @casings.size].apply(lines[at])).join("\n")
}

fn Casing.apply(self, line: Str) -> Text {
  start = line.size - line.trim_start().size
  match self {
    :lower => line
    :title => line[..start + 1].upper_ascii() + line[start + 1..]
    :upper => line.upper_ascii()
  }
}

// Twelfths of a gram by shelf. Each thing has one shelf, but oil has one for each kind of scoop.
type Pantry { shelves: Map<Text, Int> = Map() }

fn shelf_of(name: Str, scoop: Scoop) -> Text {
  if name == "oil" { "oil by {scoop.kind}" } else { name }
}

fn Pantry.add(edit self, name: Str, scoop: Scoop, twelfths: Int) {
  @shelves.get_or_insert(shelf_of(name, scoop), 0) += twelfths
  @shelves.retain((_, held) => held != 0)
}

fn Pantry.add_item(edit self, item: Item, times: Int) {
  @add(item.thing.name, item.portion.scoop, item.portion.twelfths() * times)
}

fn Pantry.cook(edit self, season: Season, thing: Thing, batches: Int) {
  for item in season.ingredients(thing) { @add_item(item, -batches) }

  @add_item(season.yield_of(thing), batches)
}

fn Pantry.set_aside_wanted(edit self, season: Season) {
  for thing in made_things {
    if season.cards[Int(thing)].wanted is some(portion) { @add_item(Item { thing, portion }, -1) }
  }
}

fn Season.pantry(self) -> Pantry {
  var pantry = Pantry {}
  for item in @stock { pantry.add_item(item, 1) }

  pantry
}

fn Season.packet_for(self, shelf: Str) -> Portion? {
  @packets()
    .first_where(item => shelf_of(item.thing.name, item.portion.scoop) == shelf)
    .map(item => item.portion)
}

// The least that a shop will sell to someone who lacks this much.
fn Season.sold(self, shelf: Str, lacking: Int) -> Int {
  packet = @packet_for(shelf) else return lacking
  lacking.round_up(packet.twelfths())
}

type Answer {
  batches: Map<Text, Int> = Map(),
  bought: Pantry = Pantry {},
  left: Pantry = Pantry {},
}

// Cooks whatever is owed, deepest first, until only bought things are. It adds up no demand.
fn Season.model(self) -> Answer {
  var pantry = @pantry(), answer = Answer {}
  pantry.set_aside_wanted(self)
  while made_things.last_where(t => (pantry.shelves.get(t.name) else 0) < 0) is some(thing) {
    batches = (-pantry.shelves[thing.name]).ceil_div(@cards[Int(thing)].makes.twelfths())
    pantry.cook(self, thing, batches)
    answer.batches.get_or_insert(thing.name, 0) += batches
  }

  for shelf, held in pantry.shelves {
    bought = if held < 0 { @sold(shelf, -held) } else { 0 }
    if bought > 0 { answer.bought.shelves[shelf] = bought }
    if held + bought > 0 { answer.left.shelves[shelf] = held + bought }
  }

  answer
}

fn number(text: Str) -> Int { text.to_int() else panic("`{text}` isn't a number") }

// Adds or removes what a printed row such as "salt  1 1/2 tsp  (remark)" says.
fn Pantry.add_row(edit self, row: Str, sign: Int) {
  words = row.cut('(').0.words().list()
  scoop = Scoop.from_name(words[words.size - 1].replace("jars", "jar")) else panic("no unit: {row}")
  for word in words[1..words.size - 1] {
    (top, bottom) = word.cut('/')
    twelfths = number(top) * 12 * scoop.grams
    expect twelfths % number(bottom else "1") == 0
    @add(words[0], scoop, sign * twelfths / number(bottom else "1"))
  }
}

// The model's names have no case, so its readers take a section in lower case.
fn lower_rows(title: Str, page: Str) -> List<Text> {
  rows_under(title, page).map(row => row.lower_ascii())
}

fn Season.printed(self) -> Text { page_of(@text(), :exact) }

test "the printed plan matches the model" (season: Season) {
  printed = season.printed()
  var answer = Answer {}
  for row in lower_rows("WORKING ORDER", printed) {
    if row.starts_with(" ") { continue }
    words = row.words().list()
    answer.batches[words[1].trim_suffix(":")] = number(words[2])
  }

  for row in lower_rows("SHOPPING LIST", printed) { answer.bought.add_row(row, 1) }
  for row in lower_rows("LEFTOVERS", printed) { answer.left.add_row(row, 1) }

  expect answer == season.model()
}

test "a cook who follows the page never runs short, and ends with its leftovers" (season: Season) {
  printed = season.printed()
  var pantry = season.pantry()
  for row in lower_rows("SHOPPING LIST", printed) { pantry.add_row(row, 1) }

  for row in lower_rows("WORKING ORDER", printed) {
    if row.cut_text(", making ") is (heading, some(made)) {
      pantry.add_row("{heading.words().list()[1].trim_suffix(":")} {made}", 1)
    } else if not row.trim().starts_with("(") {
      pantry.add_row(row, -1)
    }

    expect pantry.shelves.all((_, held) => held > 0)
  }

  pantry.set_aside_wanted(season)
  for row in lower_rows("LEFTOVERS", printed) { pantry.add_row(row, -1) }

  expect pantry == Pantry {}
}

test "a line is its count of packets, in their unit, just if a packet counts for it" (
  season: Season,
) {
  for row in lower_rows("SHOPPING LIST", season.printed()) {
    var listed = Pantry {}, in_packets = Pantry {}
    listed.add_row(row, 1)
    (figure, remark) = row.cut('(')
    packet = season.packet_for(listed.shelves.keys()[0]) else {
      expect not row.contains(" x ")
      continue
    }

    (count, some(rest)) = (remark else "").cut_text(" x ") else panic("no count: {row}")
    name = figure.cut(' ').0
    in_packets.add_row("{name} {rest.cut(',').0}", number(count))
    expect in_packets.shelves.values() == [number(count) * packet.twelfths()]
    expect listed == in_packets
    expect figure.trim().trim_suffix("s").ends_with(" {packet.scoop.name}")
  }
}

test "packets change neither the working order nor a step's day" (season: Season, dates: Dates) {
  expect work_in(season, dates) == work_in(season.without_packets(), dates)
}

fn work_in(season: Season, dates: Dates) -> List<Text> {
  steps = lower_rows("WORKING ORDER", season.printed())
  printed = page_of(dates.added_to(season), :exact) catch problem {
    return steps + [problem.text()]
  }

  steps + lower_rows("CALENDAR", printed).filter(row => not row.starts_with("   buy "))
}

type FewDays = Int where 0 <= it <= 9
type Stall { opens: FewDays, weeks: FewDays, more_days: FewDays }

// The model counts days from this Sunday, and finds each one by trying them all.
const sunday = Date { year: 2027, month: 12, day: 19 }
const weekdays: List<Text> = ["sun", "mon", "tue", "wed", "thu", "fri", "sat"]
const horizon = 100

// With no day ticked in `on`, there's no `on` line.
type Dates { from: FewDays, on: [Bool; 7], takes: [FewDays; 4], salt: Stall?, oil: Stall? }

fn date_of(day: Int) -> Text { "{sunday.plus_days(day) else panic("it's this century")}" }
fn heading_of(day: Int) -> Text { "{weekdays[day % 7]} {date_of(day)}" }
fn Stall.first(self) -> Int { 2 * @opens }
fn Stall.last(self) -> Int { @first() + 7 * @weeks + @more_days }
fn Dates.works(self, day: Int) -> Bool { day >= @from and (@on[day % 7] or not @on.has(true)) }

fn Dates.stall(self, thing: Thing) -> Stall? {
  if thing is :salt { @salt } else if thing is :oil { @oil } else { none }
}

// Salt's market is on line 2, and oil's on line 3.
fn Dates.added_to(self, season: Season) -> Text {
  var text = "market\n"
  for thing in [Thing.salt, Thing.oil] {
    if @stall(thing) is some(stall) {
      text.add("  {thing.name}: {date_of(stall.first())} to {date_of(stall.last())}")
    }

    text.add("\n")
  }

  text.add("calendar\n  from {date_of(@from)}\n")
  if @on.has(true) { text.add("  on") }
  for at, is_worked in @on {
    if is_worked { text.add(" {weekdays[at]}") }
  }

  for line in season.text().lines() {
    text.add("\n{line}")
    if line.lower_ascii().strip_prefix("recipe ") is some(name) {
      text.add("\n  takes {@takes[Int(thing_named(name))]} days")
    }
  }

  text
}

fn thing_named(name: Str) -> Thing { Thing.from_name(name) else panic("`{name}` isn't a thing") }

// What's made and bought comes from the model. Only the steps' order is read from the page.
type Diary {
  season: Season,
  dates: Dates,
  answer: Answer,
  steps: List<Thing>,
  starts: Map<Thing, Int> = Map(),
}

fn Diary.new(season: Season, dates: Dates) -> Diary {
  headings = lower_rows("WORKING ORDER", season.printed()).filter(row => not row.starts_with(" "))
  steps = headings.map(row => thing_named(row.words().list()[1].trim_suffix(":")))
  Diary { season, dates, answer: season.model(), steps }
}

fn Diary.calls(self, step: Thing, thing: Thing) -> Bool {
  @season.ingredients(step).any(item => item.thing == thing)
}

fn Diary.stalls(self, step: Thing) -> List<Stall> {
  listed = Thing.all.filter(
    thing => @answer.bought.shelves.any((shelf, _) => shelf.starts_with(thing.name))
  )
  listed.filter(thing => @calls(step, thing)).filter_map(thing => @dates.stall(thing))
}

fn Diary.ready(self, step: Thing) -> Int { @starts[step] + @dates.takes[Int(step)] }

fn Diary.can_start(self, step: Thing, day: Int) -> Bool {
  @dates.works(day)
    and @stalls(step).all(stall => stall.first() <= day)
    and @steps.all(other => not @calls(step, other) or @ready(other) <= day)
}

// Returns the first step that would miss a market, if there is one.
fn Diary.pick_days(edit self) -> Thing? {
  for step in copy @steps {
    var day = 0
    while not @can_start(step, day) { day += 1 }

    @starts[step] = day
    if @stalls(step).any(stall => stall.last() < day) { return step }
  }

  for step in @steps.reversed() {
    uses = @steps.filter(user => @calls(user, step)).map(user => @starts[user])
    if uses.is_empty() { continue }
    stalls = @stalls(step)
    for day in 0..horizon {
      is_in_time = uses.all(use => day + @dates.takes[Int(step)] <= use)
      if is_in_time
          and @dates.works(day)
          and stalls.all(stall => stall.first() <= day <= stall.last()) {
        @starts[step] = day
      }
    }
  }

  none
}

// A day's heading, what's bought on it, and the lines of its steps.
type Workday { heading: Text, bought: Pantry = Pantry {}, tasks: List<Text> = [] }

// Cooks each day's steps, and then buys whatever the pantry owes.
fn Diary.workdays(self) -> List<Workday> {
  var pantry = @season.pantry(), workdays = List<Workday>()
  for day in Set.of(@starts.values()).keys().sorted() {
    var workday = Workday { heading: heading_of(day) }
    for at, step in @steps {
      if @starts[step] != day { continue }
      pantry.cook(@season, step, @answer.batches[step.name])
      what = "{step.name} (step {at + 1})"
      ready = @ready(step)
      workday.tasks.push(
        if ready == day { "make {what}" } else { "start {what}, ready {heading_of(ready)}" }
      )
    }

    for shelf, edit held in pantry.shelves {
      if held >= 0 { continue }
      is_fresh = @dates.stall(thing_named(shelf.cut(' ').0)) is not none
      amount = if is_fresh { @season.sold(shelf, -held) } else { @answer.bought.shelves[shelf] }
      workday.bought.shelves[shelf] = amount
      held += amount
    }

    workdays.push(workday)
  }

  workdays
}

fn workdays_on(printed: Str) -> List<Workday> {
  var workdays = List<Workday>()
  for row in lower_rows("CALENDAR", printed) {
    if not row.starts_with(" ") {
      workdays.push(Workday { heading: row })
      continue
    }

    edit workday = workdays[workdays.size - 1]
    if row.strip_prefix("   buy ") is some(purchase) {
      expect workday.tasks.is_empty()
      workday.bought.add_row(purchase.replace(":", ""), 1)
    } else {
      workday.tasks.push(row.trim())
    }
  }

  workdays
}

// Generated recipes seldom call for each other, and generated markets seldom end in mid-season. So
// each test also tries variations in which they often do.
fn variations(season: Season, dates: Dates, seed: u64) -> List<(Season, Dates)> {
  var rng = random.new(seed), all: List<(Season, Dates)> = [(season, dates)]
  for _ in 0..10 {
    var tangled = season
    for edit card in tangled.cards {
      things = [Thing.filling, Thing.paste, Thing.brine, Thing.oil].filter(_ => rng.below(2) == 0)
      card.others = things.map(thing => Item { thing, portion: card.salt })
      if rng.below(2) == 0 { card.wanted = card.makes }
    }

    if rng.below(3) == 0 { tangled = tangled.without_packets() }

    var on = dates.on, takes = dates.takes
    for edit is_worked in on { is_worked = rng.below(2) == 0 }
    for edit wait in takes { wait = rng.below(10) }

    salt = stall_of(edit rng, weeks: 9)
    oil = stall_of(edit rng, weeks: 1)
    all.push((tangled, Dates { ..dates, on, takes, salt, oil }))
  }

  all
}

fn stall_of(edit rng: Rng, weeks: FewDays) -> Stall? {
  if rng.below(4) == 0 { return none }
  Stall { opens: rng.below(10), weeks, more_days: rng.below(10) }
}

test "the printed calendar matches the model" (season: Season, dates: Dates, seed: u64) {
  for (varied, its_dates) in variations(season, dates, seed) {
    compare_with_model(varied, its_dates)
  }
}

fn compare_with_model(season: Season, dates: Dates) {
  var diary = Diary(season, dates)
  missed = diary.pick_days()
  printed = page_of(dates.added_to(season), :exact) catch problem {
    step = missed else panic("refused: {problem.text()}")
    start = diary.starts[step]
    stall = [dates.salt, dates.oil][problem.place.line - 2] else panic("it's a market's line")
    expect stall.last() < start and diary.stalls(step).has(stall)
    expect problem.message.lower_ascii()
      .starts_with("{step.name} can't start before {heading_of(start)}")
    return
  }

  expect missed is none
  expect workdays_on(printed) == diary.workdays()
}

test "a cook who follows the calendar never lacks anything, and buys just the list" (
  season: Season,
  dates: Dates,
  seed: u64,
) {
  for (varied, its_dates) in variations(season, dates, seed) { follow_calendar(varied, its_dates) }
}

fn follow_calendar(season: Season, dates: Dates) {
  printed = page_of(dates.added_to(season), :exact) catch _ { return }
  workdays = workdays_on(printed)
  batches = season.model().batches
  var pantry = season.pantry(), to_buy = Pantry {}
  var arrivals = List.filled(horizon, List<Thing>())
  for row in lower_rows("SHOPPING LIST", printed) { to_buy.add_row(row, 1) }

  for day in 0..horizon {
    today = heading_of(day)
    workday = workdays.first_where(each_day => each_day.heading == today)
      else Workday { heading: today }
    for shelf, amount in workday.bought.shelves {
      if dates.stall(thing_named(shelf.cut(' ').0)) is some(stall) {
        expect stall.first() <= day <= stall.last()
      }

      if season.packet_for(shelf) is some(packet) { expect amount % packet.twelfths() == 0 }
      pantry.shelves.get_or_insert(shelf, 0) += amount
      to_buy.shelves[shelf] -= amount
    }

    for step in arrivals[day] { pantry.add_item(season.yield_of(step), batches[step.name]) }

    for task in workday.tasks {
      expect dates.works(day)
      step = thing_named(task.words().list()[1])
      for item in season.ingredients(step) { pantry.add_item(item, -batches[step.name]) }

      expect pantry.shelves.all((_, held) => held > 0)
      wait = dates.takes[Int(step)]
      if wait == 0 {
        pantry.add_item(season.yield_of(step), batches[step.name])
      } else {
        arrivals[day + wait].push(step)
      }
    }
  }

  pantry.set_aside_wanted(season)
  for row in lower_rows("LEFTOVERS", printed) { pantry.add_row(row, -1) }

  expect pantry == Pantry {} and to_buy.shelves.all((_, amount) => amount == 0)
}

test "dates change nothing on the page but its calendar" (season: Season, dates: Dates) {
  style = each(Style.all)
  printed = page_of(dates.added_to(season), style) catch _ { return }
  var sections = sections_of(printed)
  expect sections.swap_remove("CALENDAR") is not none

  // Oil's market may be for a name that no recipe mentions.
  notes = (sections.swap_remove("NOTES") else "").lines()
    .filter(note => not note.contains("has market dates"))
    .map(note => "{note}\n")
  if not notes.is_empty() { sections["NOTES"] = notes.join("") }
  expect sections == sections_of(page_of(season.text(), style))
}

// Every figure in this season's plan ends in a third or in two thirds. The two together tell
// rounding to the nearest from rounding up and from rounding down.
fn page_in_thirds(third: Str, rest: Str) -> Text {
  season = """
    recipe jam
      makes 900 {third} g
      sugar: 500 {third} g
      syrup: 200 {third} g
        makes 1 kg
        dates: 1 kg
    want
      jam: 300 {third} g
    stock
      jam: 100 {third} g
      sugar: 100 {rest} g
      sugar: 150 {third} ml
      syrup: 1 kg
    """
  page_of(season)
}

test "purchases and needs are rounded up, what's on hand down, and recipes to the nearest" {
  expect page_in_thirds("1/3", "2/3") == """
    WORKING ORDER

    1. jam: 1 batch, making about 900 g
       (about 300 g for the shelf; about 100 g in stock)
       sugar  about 500 g
       syrup  about 200 g

    SHOPPING LIST

    sugar  about 400 g  (about 501 g needed, about 100 g in stock)

    LEFTOVERS

    jam    about 700 g
    sugar  about 150 ml
    syrup  about 799 g

    NOTES

    - Some sugar in stock (about 150 ml) couldn't be counted. Add `sugar: 1 g = ? ml` under `conversions`.
    - syrup needn't be made: the stock covers what's needed (about 200 g).

    """
  expect page_in_thirds("2/3", "1/3") == """
    WORKING ORDER

    1. jam: 1 batch, making about 901 g
       (about 301 g for the shelf; about 101 g in stock)
       sugar  about 501 g
       syrup  about 201 g

    SHOPPING LIST

    sugar  about 401 g  (about 501 g needed, about 100 g in stock)

    LEFTOVERS

    jam    about 700 g
    sugar  about 150 ml
    syrup  about 799 g

    NOTES

    - Some sugar in stock (about 150 ml) couldn't be counted. Add `sugar: 1 g = ? ml` under `conversions`.
    - syrup needn't be made: the stock covers what's needed (about 201 g).

    """
}

test "--exact rounds nothing anywhere on the page" (season: Season) {
  expect not season.printed().contains("about")
}

test "nothing is too small to be bought or left over" {
  season = "recipe a\n makes 1.000000001 g\n saffron: 0.000000001 g\nwant\n a: 1 g"
  printed = page_of(season)
  expect rows_under("SHOPPING LIST", printed) == ["saffron  0.000000001 g"]
  expect rows_under("LEFTOVERS", printed) == ["a  0.000000001 g"]
}
