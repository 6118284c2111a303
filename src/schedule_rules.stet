// The rules that `Schedule.of` is proved to keep. They speak only of the book, the plan and the
// finished spans.
part of schedule

spec fn days_taken(recipe: Recipe) -> Int {
  if recipe.takes is some(wait) { wait.days.value() } else { 0 }
}

// It starts on one of the season's working days, and is ready as much later as its recipe takes.
spec fn Span.fits(self, recipe: Recipe, calendar: Calendar) -> Bool {
  calendar.from <= @start
    and calendar.week.has(days.weekday_of(@start))
    and @ready == @start + days_taken(recipe)
}

spec fn fit_the_calendar(spans: [Span], steps: [Step], calendar: Calendar) -> Bool {
  spans.size == steps.size and every at, step in steps { spans[at].fits(step.scaled, calendar) }
}

// No step starts before a step that it calls for is ready.
spec fn wait_for_preparations(spans: [Span], steps: [Step]) -> Bool {
  spans.size == steps.size and every user, step in steps {
    every at, preparation in steps {
      if order.calls_for(step.scaled, preparation.scaled) { spans[at].ready <= spans[user].start }
    }
  }
}

spec fn is_on_the_list(key: NameKey, plan: Plan) -> Bool {
  any balance in plan.balances { balance.name.key == key and not balance.bought.is_zero() }
}

// No step starts outside the market dates of a name on the shopping list that it calls for.
spec fn keep_to_markets(spans: [Span], plan: Plan, book: Book) -> Bool {
  spans.size == plan.steps.size and every at, step in plan.steps {
    every entry in step.scaled.ingredients {
      if is_on_the_list(entry.name.key, plan) and book.markets.get(entry.name.key) is some(market) {
        market.first <= spans[at].start <= market.last
      }
    }
  }
}

// The same rules as the helpers see them, where `markets` has just the ones that count.
spec fn are_workable(
  spans: [Span],
  steps: [Step],
  markets: Map<NameKey, Market>,
  calendar: Calendar,
) -> Bool {
  fit_the_calendar(spans, steps, calendar)
    and wait_for_preparations(spans, steps)
    and every at, step in steps { is_in_season(step.scaled, spans[at].start, markets) }
}

spec fn is_in_season(recipe: Recipe, day: Int, markets: Map<NameKey, Market>) -> Bool {
  every entry in recipe.ingredients {
    if markets.get(entry.name.key) is some(market) { market.first <= day <= market.last }
  }
}
