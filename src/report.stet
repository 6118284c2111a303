// Lays a plan out as text.
import printf
import unicode
import ./amount { Amount }
import ./book { Book }
import ./days { Day }
import ./fraction { Fraction, Rounding }
import ./notes
import ./plan { Balance, Plan, Step }
import ./schedule { Schedule, Span }
import ./wording { Style }

pub fn write(book: Book, plan: Plan, schedule: Schedule?, style: Style) -> Text {
  var sections: List<Text> = [
    section("WORKING ORDER", working_order(plan, style), if_empty: "Nothing to prepare."),
    section("SHOPPING LIST", shopping_list(plan, style), if_empty: "Nothing to buy."),
    section("LEFTOVERS", leftovers(plan, style), if_empty: "Nothing will be left over."),
  ]

  if schedule is some(dates) {
    sections.push(
      section("CALENDAR", calendar(plan, dates, style), if_empty: "Nothing to prepare.")
    )
  }

  bullets = notes.write(book, plan, style).map(note => as_line("- {note}"))
  if not bullets.is_empty() { sections.push("NOTES\n\n" + bullets.join("")) }
  sections.join("\n")
}

fn section(title: Str, body: Str, if_empty: Str) -> Text {
  "{title}\n\n" + if body.is_empty() { "{if_empty}\n" } else { body }
}

fn working_order(plan: Plan, style: Style) -> Text {
  List.filled_by(plan.steps.size, at => write_step(at + 1, plan.steps[at], style)).join("\n")
}

fn write_step(number: Int, step: Step, style: Style) -> Text {
  recipe = step.scaled
  batches = if step.batches.to_u64() == 1 { "1 batch" } else { "{step.batches} batches" }
  heading = "{number}. {recipe.name.text}: {batches}, making {style.write(recipe.makes, :nearest)}"
  rows: List<List<Text>> =
    recipe.ingredients.map(entry => [entry.name.text, style.write(entry.amount, :nearest)])

  var body = as_line(reason_for(step, style)) + unicode.format_table(rows, [])
  for instruction in recipe.method { body.add(as_line("> {instruction}".trim())) }

  as_line(heading) + body.lines().map(line => "   {line}\n").join("")
}

fn reason_for(step: Step, style: Style) -> Text {
  shares = step.shares.map(share => {
    "{style.write(share.amount, :nearest)} for {share.user else "the shelf"}"
  })

  stock = step.balance.stock
  if stock.is_zero() { return "({shares.join(", ")})" }
  "({shares.join(", ")}; {figure(stock, step.balance, :nearest, style)} in stock)"
}

// Amounts to buy are rounded up, so that they're always enough.
fn shopping_list(plan: Plan, style: Style) -> Text {
  var rows = List<List<Text>>()
  for balance in plan.balances {
    if balance.bought.is_zero() { continue }
    var row: List<Text> = [balance.name.text, figure(balance.bought, balance, :up, style)]
    if balance.packets is not none or not balance.stock.is_zero() {
      row.push(reason_to_buy(balance, style))
    }

    rows.push(row)
  }

  unicode.format_table(rows, [])
}

// Leftovers are rounded down, so that the family can count on them.
fn leftovers(plan: Plan, style: Style) -> Text {
  var rows = List<List<Text>>()
  for balance in plan.balances {
    if balance.left_over.is_zero() { continue }
    rows.push([balance.name.text, figure(balance.left_over, balance, :down, style)])
  }

  unicode.format_table(rows, [])
}

fn calendar(plan: Plan, schedule: Schedule, style: Style) -> Text {
  var work = Map<Day, Text>()
  for purchase in schedule.purchases {
    amount = style.write(purchase.amount, :up)
    work.get_or_insert(purchase.day, "").add(as_line("   buy {purchase.name.text}: {amount}"))
  }

  for at, span in schedule.spans {
    work.get_or_insert(span.start, "").add(as_line("   {task(at + 1, plan.steps[at], span)}"))
  }

  work.keys().sorted().map(day => "{days.write(day)}\n{work[day]}").join("\n")
}

fn task(number: Int, step: Step, span: Span) -> Text {
  what = "{step.scaled.name.text} (step {number})"
  if span.ready == span.start {
    "make {what}"
  } else {
    "start {what}, ready {days.write(span.ready)}"
  }
}

fn reason_to_buy(balance: Balance, style: Style) -> Text {
  var parts = List<Text>()
  if balance.packets is some(packets) {
    parts.push("{packets.count} x {style.write(packets.size, :up)}")
  }

  parts.push("{figure(balance.needed, balance, :up, style)} needed")
  if not balance.stock.is_zero() {
    parts.push("{figure(balance.stock, balance, :down, style)} in stock")
  }

  "({parts.join(", ")})"
}

fn figure(value: Fraction, balance: Balance, rounding: Rounding, style: Style) -> Text {
  style.write(Amount { value, unit: balance.unit }, rounding)
}

fn as_line(text: Str) -> Text { printf.replace_control_chars(text) + "\n" }
