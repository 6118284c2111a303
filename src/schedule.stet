// Puts a finished plan on the calendar. It changes none of the plan's amounts.
part schedule_rules

import ./book { Book, Calendar, Market, Recipe }
import ./days { Day }
import ./names { NameKey }
import ./order
import ./plan { Plan, Step, are_in_working_order }
import ./problem { Problem }
import ./purchases { Purchase }

pub data Span { start: Day, ready: Day }

// There's a span for each of the plan's steps. The purchases are in the shopping list's order.
pub data Schedule { spans: List<Span>, purchases: List<Purchase> }

// Returns none if the book has no calendar.
pub fn Schedule.of(book: Book, plan: Plan) -> Schedule? {
  proved require are_in_working_order(plan.steps)
  claim if succeeds and book.calendar is some(calendar) {
    result is some(schedule)
      and fit_the_calendar(schedule.spans, plan.steps, calendar)
      and wait_for_preparations(schedule.spans, plan.steps)
      and keep_to_markets(schedule.spans, plan, book)
  }

  claim if book.calendar is none { succeeds and result is none }

  calendar = try book.calendar
  markets = binding_markets(book, plan)
  earliest = earliest_spans(plan.steps, markets, calendar)
  spans = put_off(plan.steps, earliest, markets, calendar)
  Schedule { spans, purchases: purchases.of(book, plan, spans.map(span => span.start)) }
}

// Market dates only count for the names on the shopping list.
fn binding_markets(book: Book, plan: Plan) -> Map<NameKey, Market> {
  claim every key: NameKey {
    result.get(key) == if is_on_the_list(key, plan) { book.markets.get(key) } else { none }
  }

  var markets = Map<NameKey, Market>()
  for balance in plan.balances {
    if not balance.bought.is_zero() and book.markets.get(balance.name.key) is some(market) {
      markets[balance.name.key] = market
    }
  }

  markets
}

fn earliest_spans(steps: [Step], markets: Map<NameKey, Market>, calendar: Calendar) -> List<Span> {
  proved require are_in_working_order(steps)
  claim if succeeds { are_workable(result, steps, markets, calendar) }

  var spans = List<Span>(), ready = Map<NameKey, Day>()
  for at, step in steps {
    invariant every done in 0..at { ready.get(steps[done].scaled.name.key) == spans[done].ready }

    span = earliest_span(step.scaled, ready, markets, calendar)
    ready[step.scaled.name.key] = span.ready
    spans.push(span)
  }

  spans
}

// `ready` has the day on which each of the preparations that are made can be ready.
fn earliest_span(
  recipe: Recipe,
  ready: Map<NameKey, Day>,
  markets: Map<NameKey, Market>,
  calendar: Calendar,
) -> Span {
  claim if succeeds {
    result.fits(recipe, calendar) and is_in_season(recipe, result.start, markets)
  }

  claim if succeeds {
    every entry in recipe.ingredients {
      if ready.get(entry.name.key) is some(day) { day <= result.start }
    }
  }

  var at_hand = calendar.from
  for entry in recipe.ingredients {
    if ready.get(entry.name.key) is some(day) { at_hand = max(at_hand, day) }
    if markets.get(entry.name.key) is some(market) { at_hand = max(at_hand, market.first) }
  }

  start = Day.of(days.first_working_day(calendar.week, at_hand)) else fail too_late(recipe)
  if first_to_end(recipe, markets) is some(market) and market.last < start {
    fail market.place.problem(
      "{recipe.name.text} can't start before {days.write(start)}, but the market for "
        + "{market.name.text} ends on {days.write(market.last)}"
    )
  }

  wait = recipe.takes else return Span { start, ready: start }
  Span { start, ready: days.after(start, wait.days) else fail too_late(recipe) }
}

fn first_to_end(recipe: Recipe, markets: Map<NameKey, Market>) -> Market? {
  claim every entry in recipe.ingredients {
    if markets.get(entry.name.key) is some(market) {
      result is some(first) and first.last <= market.last
    }
  }

  claim if result is some(first) {
    any entry in recipe.ingredients { markets.get(entry.name.key) == first }
  }

  var first: Market? = none
  for entry in recipe.ingredients {
    market = markets.get(entry.name.key) else continue
    if first is some(other) and other.last <= market.last { continue }
    first = market
  }

  first
}

fn too_late(recipe: Recipe) -> Problem {
  cause = recipe.takes.map(wait => " (see its `takes` line, at {wait.place.text()})") else ""
  recipe.place.problem("{recipe.name.text} would be ready after 9999-12-31{cause}")
}

// Starts each step that goes into another as late as it can. Going backward, a step's users all
// have their days by its turn.
fn put_off(
  steps: [Step],
  earliest: [Span],
  markets: Map<NameKey, Market>,
  calendar: Calendar,
) -> List<Span> {
  proved require are_in_working_order(steps) and are_workable(earliest, steps, markets, calendar)
  claim are_workable(result, steps, markets, calendar)

  var spans = copy earliest, first_uses = Map<NameKey, Day>()
  for at, step in reverse steps {
    // Putting one step off never breaks a rule, so the schedule is workable all the way through.
    invariant are_workable(spans, steps, markets, calendar)
    invariant every user in at..steps.size {
      every entry in steps[user].scaled.ingredients {
        first_uses.get(entry.name.key) is some(first) and first <= spans[user].start
      }
    }

    invariant every earlier in 0..at {
      if first_uses.get(steps[earlier].scaled.name.key) is some(first) {
        earliest[earlier].ready <= first
      }
    }

    recipe = step.scaled
    if first_uses.get(recipe.name.key) is some(due) {
      spans[at] = latest_span(recipe, earliest[at], due, markets, calendar)
    }

    note_uses(edit first_uses, recipe, spans[at].start)
  }

  spans
}

// The earliest span is ready by `due`, so there's always one that is.
fn latest_span(
  recipe: Recipe,
  earliest: Span,
  due: Day,
  markets: Map<NameKey, Market>,
  calendar: Calendar,
) -> Span {
  proved require earliest.fits(recipe, calendar),
    is_in_season(recipe, earliest.start, markets),
    earliest.ready <= due
  claim result.fits(recipe, calendar) and is_in_season(recipe, result.start, markets)
  claim earliest.start <= result.start and result.ready <= due

  length = earliest.ready - earliest.start
  var limit = due - length
  if first_to_end(recipe, markets) is some(market) { limit = min(limit, market.last) }
  start = days.last_working_day(calendar.week, limit)
  Span { start, ready: start + length }
}

fn note_uses(edit first_uses: Map<NameKey, Day>, recipe: Recipe, day: Day) {
  claim every key: NameKey {
    first_uses.get(key)
      == if any entry in recipe.ingredients { entry.name.key == key } {
        min((old first_uses).get(key) else day, day)
      } else {
        (old first_uses).get(key)
      }
  }

  for entry in recipe.ingredients {
    edit first = first_uses.get_or_insert(entry.name.key, day)
    first = min(first, day)
  }
}
