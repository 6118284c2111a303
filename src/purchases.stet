// Spreads each line of the shopping list over the days on which it's bought.
import ./amount { Amount }
import ./book { Book }
import ./days { Day }
import ./fraction { Fraction }
import ./lots { Lot }
import ./names { Name }
import ./plan { Breakdown, Plan }

pub data Purchase { day: Day, name: Name, amount: Amount }

// `starts` has each step's day. The purchases are in the order of the shopping list.
pub fn of(book: Book, plan: Plan, starts: [Day]) -> List<Purchase> {
  var purchases = List<Purchase>()
  for balance in plan.balances {
    if balance.bought.is_zero() { continue }
    breakdown = balance.breakdown else panic("with a calendar, each purchase has its breakdown")
    bought = spread(breakdown, starts, is_fresh: book.markets.has(balance.name.key))
    if not breakdown.part.times(Fraction.whole(lots.total(bought))).equals(balance.bought) {
      panic("the days' purchases don't add up to the shopping list")
    }

    for lot in bought {
      value = breakdown.part.times(Fraction.whole(lot.amount))
      purchases.push(Purchase {
        day: lot.day,
        name: balance.name,
        amount: Amount { value, unit: balance.unit },
      })
    }
  }

  purchases
}

fn spread(breakdown: Breakdown, starts: [Day], is_fresh: Bool) -> List<Lot> {
  needs = breakdown.needs.map(need => Lot { day: starts[need.step], amount: need.parts })
  lacking = if is_fresh {
    lots.day_by_day(needs, breakdown.stock)
  } else {
    lots.all_at_once(needs, breakdown.stock)
  }

  if breakdown.packet_size is some(size) { lots.in_packets(lacking, size) } else { lacking }
}
