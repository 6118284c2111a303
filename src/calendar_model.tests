// Dates that tests can generate for a season, and a model of its calendar that shares no code with
// the program.
import random { Rng }
import time { Date }
import ./season_model { Answer, Item, Pantry, Season, Thing, thing_named }

pub type FewDays = Int where 0 <= it <= 9
pub data Stall { opens: FewDays, weeks: FewDays, more_days: FewDays }

// The model counts days from this Sunday, and finds each one by trying them all.
const sunday = Date { year: 2027, month: 12, day: 19 }
const weekdays: List<Text> = ["sun", "mon", "tue", "wed", "thu", "fri", "sat"]
pub const horizon = 100

// With no day ticked in `on`, there's no `on` line.
pub data Dates { from: FewDays, on: [Bool; 7], takes: [FewDays; 4], salt: Stall?, oil: Stall? }

fn date_of(day: Int) -> Text { "{sunday.plus_days(day) else panic("it's this century")}" }
pub fn heading_of(day: Int) -> Text { "{weekdays[day % 7]} {date_of(day)}" }
pub fn Stall.first(self) -> Int { 2 * @opens }
pub fn Stall.last(self) -> Int { @first() + 7 * @weeks + @more_days }
pub fn Dates.works(self, day: Int) -> Bool { day >= @from and (@on[day % 7] or not @on.has(true)) }

pub fn Dates.stall(self, thing: Thing) -> Stall? {
  if thing is :salt { @salt } else if thing is :oil { @oil } else { none }
}

// Salt's market is on line 2, and oil's on line 3.
pub fn Dates.added_to(self, season: Season) -> Text {
  var text = "market\n"
  for thing in [Thing.salt, Thing.oil] {
    if @stall(thing) is some(stall) {
      text.add("  {thing.name}: {date_of(stall.first())} to {date_of(stall.last())}")
    }

    text.add("\n")
  }

  text.add("calendar\n  from {date_of(@from)}\n")
  if @on.has(true) { text.add("  on") }
  for at, is_worked in @on {
    if is_worked { text.add(" {weekdays[at]}") }
  }

  for line in season.text().lines() {
    text.add("\n{line}")
    if line.lower_ascii().strip_prefix("recipe ") is some(name) {
      text.add("\n  takes {@takes[Int(thing_named(name))]} days")
    }
  }

  text
}

// What's made and bought comes from the model. Only the steps' order is read from the page.
pub data Diary {
  season: Season,
  dates: Dates,
  answer: Answer,
  steps: List<Thing>,
  starts: Map<Thing, Int> = Map(),
}

pub fn Diary.new(season: Season, dates: Dates, steps: [Thing]) -> Diary {
  Diary { season, dates, answer: season.model(), steps }
}

fn Diary.calls(self, step: Thing, thing: Thing) -> Bool {
  @season.ingredients(step).any(item => item.thing == thing)
}

pub fn Diary.stalls(self, step: Thing) -> List<Stall> {
  listed = Thing.all.filter(
    thing => @answer.bought.shelves.any((shelf, _) => shelf.starts_with(thing.name))
  )
  listed.filter(thing => @calls(step, thing)).filter_map(thing => @dates.stall(thing))
}

fn Diary.ready(self, step: Thing) -> Int { @starts[step] + @dates.takes[Int(step)] }

fn Diary.can_start(self, step: Thing, day: Int) -> Bool {
  @dates.works(day)
    and @stalls(step).all(stall => stall.first() <= day)
    and @steps.all(other => not @calls(step, other) or @ready(other) <= day)
}

// Returns the first step that would miss a market, if there is one.
pub fn Diary.pick_days(edit self) -> Thing? {
  for step in copy @steps {
    var day = 0
    while not @can_start(step, day) { day += 1 }

    @starts[step] = day
    if @stalls(step).any(stall => stall.last() < day) { return step }
  }

  for step in @steps.reversed() {
    uses = @steps.filter(user => @calls(user, step)).map(user => @starts[user])
    if uses.is_empty() { continue }
    stalls = @stalls(step)
    for day in 0..horizon {
      is_in_time = uses.all(use => day + @dates.takes[Int(step)] <= use)
      if is_in_time
          and @dates.works(day)
          and stalls.all(stall => stall.first() <= day <= stall.last()) {
        @starts[step] = day
      }
    }
  }

  none
}

// A day's heading, what's bought on it, and the lines of its steps.
pub data Workday { heading: Text, bought: Pantry = Pantry {}, tasks: List<Text> = [] }

// Cooks each day's steps, and then buys whatever the pantry owes.
pub fn Diary.workdays(self) -> List<Workday> {
  var pantry = @season.pantry(), workdays = List<Workday>()
  for day in Set.of(@starts.values()).keys().sorted() {
    var workday = Workday { heading: heading_of(day) }
    for at, step in @steps {
      if @starts[step] != day { continue }
      pantry.cook(@season, step, @answer.batches[step.name])
      what = "{step.name} (step {at + 1})"
      ready = @ready(step)
      workday.tasks.push(
        if ready == day { "make {what}" } else { "start {what}, ready {heading_of(ready)}" }
      )
    }

    for shelf, edit held in pantry.shelves {
      if held >= 0 { continue }
      is_fresh = @dates.stall(thing_named(shelf.cut(' ').0)) is not none
      amount = if is_fresh { @season.sold(shelf, -held) } else { @answer.bought.shelves[shelf] }
      workday.bought.shelves[shelf] = amount
      held += amount
    }

    workdays.push(workday)
  }

  workdays
}

// Generated recipes seldom call for each other, and generated markets seldom end in mid-season. So
// each test also tries variations in which they often do.
pub fn variations(season: Season, dates: Dates, seed: u64) -> List<(Season, Dates)> {
  var rng = random.new(seed), all: List<(Season, Dates)> = [(season, dates)]
  for _ in 0..10 {
    var tangled = season
    for edit card in tangled.cards {
      things = [Thing.filling, Thing.paste, Thing.brine, Thing.oil].filter(_ => rng.below(2) == 0)
      card.others = things.map(thing => Item { thing, portion: card.salt })
      if rng.below(2) == 0 { card.wanted = card.makes }
    }

    if rng.below(3) == 0 { tangled = tangled.without_packets() }

    var on = dates.on, takes = dates.takes
    for edit is_worked in on { is_worked = rng.below(2) == 0 }
    for edit wait in takes { wait = rng.below(10) }

    salt = stall_of(edit rng, weeks: 9)
    oil = stall_of(edit rng, weeks: 1)
    all.push((tangled, Dates { ..dates, on, takes, salt, oil }))
  }

  all
}

fn stall_of(edit rng: Rng, weeks: FewDays) -> Stall? {
  if rng.below(4) == 0 { return none }
  Stall { opens: rng.below(10), weeks, more_days: rng.below(10) }
}
