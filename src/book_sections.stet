// Reads files into a book. It tracks which section each line is in, and refuses what's missing or
// said twice. What a line says by itself is left to book_lines.stet.
part of book

import unicode
import ./book_lines {
  read_conversion, read_day, read_entry, read_market, read_positive_amount, read_wait, read_week,
}
import ./days { Weekday }
import ./keywords { Section, after_keyword, heading_in, recipe_line_in }
import ./outline { Line }

// A recipe whose lines are still being read.
type Draft {
  place: Place,
  name: Name,
  makes: Amount? = none,
  takes: Wait? = none,
  ingredients: List<Entry> = [],
  method: List<Text> = [],
}

// What the `calendar` sections have said so far. `heading` is where the first of them begins.
type CalendarDraft { heading: Place? = none, from: Day? = none, week: Week? = none }

// A book that's half read. Its recipes and its calendar are drafts until the last file has ended.
type Reader {
  book: Book = Book {},
  drafts: List<Draft> = [],
  calendar: CalendarDraft = CalendarDraft {},
}

// What a line is to any that are indented under it. A recipe holds the position of its draft.
type Parent = recipe(Int) | section(Section) | nothing

// Takes each file's name and contents. Any file may hold any of the sections.
pub fn Book.read(files: [(Text, Text)]) -> Book {
  var reader = Reader {}
  for (file, contents) in files {
    var parents = List<Parent>()  // One for each line.
    for line in outline.read(file, contents) {
      parents.push(
        if line.parent is some(at) {
          reader.read_line(line, parents[at])
        } else {
          reader.read_heading(line)
        }
      )
    }
  }

  reader.finish()
}

fn Reader.read_heading(edit self, line: Line) -> Parent {
  heading = heading_in(line.text) else fail line.place.problem(
    "expected `recipe NAME`, `conversions`, `want`, `stock`, `packets`, `calendar` or `market`, "
      + "with its lines indented under it"
  )
  match heading {
    :recipe(name) => @start_recipe(line.place, Name.read(line.place, name))
    :section(section) => {
      if section is :calendar and @calendar.heading is none { @calendar.heading = line.place }
      :section(section)
    }
  }
}

fn Reader.start_recipe(edit self, place: Place, name: Name) -> Parent {
  @drafts.push(Draft { place, name })
  :recipe(@drafts.size - 1)
}

fn Reader.read_line(edit self, line: Line, parent: Parent) -> Parent {
  match parent {
    :recipe(position) => return @read_recipe_line(line, position)
    :section(:conversions) => @book.conversions.push(read_conversion(line))
    :section(:want) => @book.wanted.push(read_entry(line))
    :section(:stock) => @book.stock.push(read_entry(line))
    :section(:packets) => @book.add_packet(read_entry(line))
    :section(:calendar) => @calendar.read_line(line)
    :section(:market) => @book.add_market(read_market(line))
    :nothing => fail line.place.problem("nothing can be indented under the line above")
  }

  :nothing
}

fn Reader.read_recipe_line(edit self, line: Line, position: Int) -> Parent {
  edit draft = @drafts[position]
  match recipe_line_in(line.text) {
    :method(instruction) => draft.method.push(unicode.words(instruction).join(" "))
    :makes(amount) => {
      if draft.makes is not none {
        fail line.place.problem("{draft.name.text} already has a `makes` line")
      }

      draft.makes = read_positive_amount(line.place, amount)
    }
    :takes(days) => {
      if draft.takes is not none {
        fail line.place.problem("{draft.name.text} already has a `takes` line")
      }

      draft.takes = read_wait(line.place, days)
    }
    :ingredient => {
      ingredient = read_entry(line)
      draft.ingredients.push(ingredient)
      if line.has_children { return @start_recipe(line.place, ingredient.name) }
    }
  }

  :nothing
}

fn Reader.finish(take self) -> Book {
  var book = take @book
  for draft in take @drafts { book.add_recipe(draft) }

  for _, market in book.markets {
    book.check_is_bought(market.place, market.name, "market dates")
  }

  for _, packet in book.packets { book.check_is_bought(packet.place, packet.name, "a packet") }

  book.calendar = @calendar.finish()
  book
}

// The line at `place` gives the name a `detail` that only something that's bought can have.
fn Book.check_is_bought(self, place: Place, name: Name, detail: Str) {
  if @recipes.get(name.key) is some(recipe) {
    fail place.problem(
      "{name.text} has a recipe, at {recipe.place.text()}, so it can't have {detail}"
    )
  }
}

fn Book.add_recipe(edit self, take draft: Draft) {
  Draft { place, name, makes: stated, takes, ingredients, method } = take draft
  if @recipes.get(name.key) is some(first) {
    fail place.problem("{name.text} already has a recipe, at {first.place.text()}")
  }

  makes = stated else fail place.problem(
    "the recipe for {name.text} needs a line such as `makes 4 jars` indented under it"
  )
  if ingredients.is_empty() {
    fail place.problem("the recipe for {name.text} has no ingredients")
  }

  @recipes.put(name.key, Recipe { place, name, makes, takes, ingredients, method })
}

fn Book.add_packet(edit self, take packet: Entry) {
  Entry { place, name, amount } = packet
  if amount.value.is_zero() { fail place.problem("a packet has to be more than zero") }
  if @packets.get(name.key) is some(first) {
    fail place.problem("{name.text} already has a packet, at {first.place.text()}")
  }

  @packets.put(name.key, packet)
}

fn Book.add_market(edit self, take market: Market) {
  name = market.name
  if @markets.get(name.key) is some(first) {
    fail market.place.problem("{name.text} already has market dates, at {first.place.text()}")
  }

  @markets.put(name.key, market)
}

fn CalendarDraft.read_line(edit self, line: Line) {
  place = line.place
  if after_keyword(line.text, "from") is some(date) {
    if @from is not none { fail place.problem("the calendar already has a `from` line") }
    @from = read_day(place, date)
  } else if after_keyword(line.text, "on") is some(weekdays) {
    if @week is not none { fail place.problem("the calendar already has an `on` line") }
    @week = read_week(place, weekdays)
  } else {
    fail place.problem("expected a line such as `from 2027-09-04` or `on Sat Sun`")
  }
}

fn CalendarDraft.finish(self) -> Calendar? {
  heading = try @heading
  from = @from else fail heading.problem(
    "the calendar needs a line such as `from 2027-09-04` indented under it"
  )
  Calendar { from, week: @week else Set.of(Weekday.all) }
}
