// Spreads each line of the shopping list over the days on which it's bought.
import ./amount { Amount }
import ./book { Book }
import ./conversions { Converters }
import ./days { Day }
import ./fraction { Fraction }
import ./lots { Lot }
import ./names { Name, NameKey }
import ./plan { Balance, Plan }
import ./units { Measure }

pub data Purchase { day: Day, name: Name, amount: Amount }

// One line of a step, in the unit of its balance.
type Need { day: Day, value: Fraction }

// `starts` has each step's day. The purchases are in the order of the shopping list.
pub fn of(book: Book, plan: Plan, starts: [Day]) -> List<Purchase> {
  var purchases = List<Purchase>()
  for at, needs in needs_by_balance(book, plan, starts) {
    balance = plan.balances[at]
    if balance.bought.is_zero() { continue }
    purchases.append(spread(balance, needs, is_fresh: book.markets.has(balance.name.key)))
  }

  purchases
}

// A balance that isn't on the shopping list is left with no needs.
fn needs_by_balance(book: Book, plan: Plan, starts: [Day]) -> List<List<Need>> {
  converters = Converters.learn(book.conversions) catch _ { panic("the plan has used them") }
  var positions = Map<(NameKey, Measure), Size>()  // by the name and the base measure
  for at, balance in plan.balances {
    if balance.bought.is_zero() { continue }
    key = balance.name.key
    positions[(key, converters.of(key).base(balance.unit.measure))] = at
  }

  var needs = List.filled(plan.balances.size, List<Need>())
  for number, step in plan.steps {
    for entry in step.scaled.ingredients {
      converter = converters.of(entry.name.key)
      at = positions.get((entry.name.key, converter.base(entry.amount.unit.measure))) else continue
      value = converter.convert(entry.amount, plan.balances[at].unit)
        else panic("measures with one base convert to each other")
      needs[at].push(Need { day: starts[number], value })
    }
  }

  needs
}

fn spread(balance: Balance, needs: [Need], is_fresh: Bool) -> List<Purchase> {
  var denominator = balance.stock.denominator
  for need in needs { denominator = need.value.common_denominator(denominator) }

  packet = balance.packets.map(packets => packets.size.value)  // It's in the balance's unit.
  if packet is some(size) { denominator = size.common_denominator(denominator) }

  needed = needs.map(need => Lot { day: need.day, amount: need.value.numerator_over(denominator) })
  stock = balance.stock.numerator_over(denominator)
  var bought = if is_fresh {
    lots.day_by_day(needed, stock)
  } else {
    lots.all_at_once(needed, stock)
  }

  if packet is some(size) {
    bought = lots.in_packets(bought, size.numerator_over(denominator))
  }

  if not Fraction(lots.total(bought), denominator).equals(balance.bought) {
    panic("the days' purchases don't add up to the shopping list")
  }

  bought.map(lot => Purchase {
    day: lot.day,
    name: balance.name,
    amount: Amount { value: Fraction(lot.amount, denominator), unit: balance.unit },
  })
}
