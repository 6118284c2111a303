// Decides how much of one thing to buy on each day. This module knows nothing of names or units:
// its amounts are numerators over one denominator, which the caller keeps.
import big { Nat }
import ./days { Day }

// So much of the thing, needed or bought on one day.
pub data Lot { day: Day, amount: Nat }

// Gives the stock to the earliest days, and buys just what each day then lacks.
pub fn day_by_day(needs: [Lot], stock: Nat) -> List<Lot> {
  var bought = List<Lot>(), left = stock
  for need in needs.sorted_by(lot => lot.day) {
    if left.checked_sub(need.amount) is some(rest) {
      left = rest
      continue
    }

    var amount = need.amount.checked_sub(left) else panic("what's left is less than the need")
    left = Nat.zero()
    if bought.last() is some(last) and last.day == need.day {
      amount = amount.add(last.amount)
      _ = bought.pop()
    }

    bought.push(Lot { day: need.day, amount })
  }

  bought
}

// Buys all that the stock doesn't cover on the first day that lacks some.
pub fn all_at_once(needs: [Lot], stock: Nat) -> List<Lot> {
  lacking = day_by_day(needs, stock)
  first = lacking.first() else return []
  [Lot { day: first.day, amount: total(lacking) }]
}

pub fn total(lots: [Lot]) -> Nat {
  var sum = Nat.zero()
  for lot in lots { sum = sum.add(lot.amount) }

  sum
}
