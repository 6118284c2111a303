// Decides how much of one thing to buy on each day. This module knows nothing of names or units:
// its amounts are numerators over one denominator, which the caller keeps.
import big { Nat }
import ./batches { WholeSize }
import ./days { Day }

// So much of the thing, needed or bought on one day.
pub data Lot { day: Day, amount: Nat }

pub spec fn total_by(day: Int, lots: [Lot]) -> Int {
  lots.sum(lot => if lot.day <= day { lot.amount.value() } else { 0 })
}

pub spec fn total_of(lots: [Lot]) -> Int { lots.sum(lot => lot.amount.value()) }

// Each lot is on a later day than those before it.
pub spec fn are_in_date_order(lots: [Lot]) -> Bool {
  every later in 0..lots.size {
    every earlier in 0..later { lots[earlier].day < lots[later].day }
  }
}

// No day lacks anything, and in all, just what the stock doesn't cover is bought.
pub spec fn are_enough(bought: [Lot], needs: [Lot], stock: Nat) -> Bool {
  total_of(bought) == max(total_of(needs) - stock.value(), 0) and every day: Int {
    stock.value() + total_by(day, bought) >= total_by(day, needs)
  }
}

// Gives the stock to the earliest days, and buys just what each day then lacks.
pub fn day_by_day(needs: [Lot], stock: Nat) -> List<Lot> {
  claim are_enough(result, needs, stock)
  claim every day: Int {
    total_by(day, result) == max(total_by(day, needs) - stock.value(), 0)
  }

  claim are_in_date_order(result)
  claim every lot in result { lot.amount.value() > 0 }

  in_order = needs.sorted_by(lot => lot.day)
  var bought = List<Lot>(), left = stock
  for at, need in in_order {
    invariant left.value() == max(stock.value() - total_of(in_order[..at]), 0)
    invariant total_of(bought) == max(total_of(in_order[..at]) - stock.value(), 0)
    invariant every day: Int {
      total_by(day, bought) == max(total_by(day, in_order[..at]) - stock.value(), 0)
    }

    invariant are_in_date_order(bought)
    invariant every lot in bought {
      lot.amount.value() > 0 and at > 0 and lot.day <= in_order[at - 1].day
    }

    if left.checked_sub(need.amount) is some(rest) {
      left = rest
      continue
    }

    var amount = need.amount.checked_sub(left) else panic("what's left is less than the need")
    left = Nat.zero()
    if bought.last() is some(last) and last.day == need.day {
      amount = amount.add(last.amount)
      _ = bought.pop()
    }

    bought.push(Lot { day: need.day, amount })
  }

  bought
}

// Buys all that the stock doesn't cover on the first day that lacks some.
pub fn all_at_once(needs: [Lot], stock: Nat) -> List<Lot> {
  claim are_enough(result, needs, stock) and result.size <= 1
  claim every lot in result {
    total_by(lot.day - 1, needs) <= stock.value() < total_by(lot.day, needs)
  }

  lacking = day_by_day(needs, stock)
  first = lacking.first() else return []
  [Lot { day: first.day, amount: total(lacking) }]
}

// Turns the lots that are lacking, in order of their days, into whole packets. What one day's
// packets have to spare goes to the next, so no more are bought than if it were all on one day.
pub fn in_packets(lacking: [Lot], size: WholeSize) -> List<Lot> {
  proved require are_in_date_order(lacking)
  claim are_in_date_order(result)
  claim every lot in result {
    lot.amount.value() > 0 and lot.amount.value() % size.value() == 0
  }

  // No day lacks anything, and no packet is bought before the day that needs it.
  claim every day: Int {
    0 <= total_by(day, result) - total_by(day, lacking) < size.value()
  }

  claim 0 <= total_of(result) - total_of(lacking) < size.value()

  var bought = List<Lot>(), spare = Nat.zero()
  for at, lot in lacking {
    invariant total_of(bought) == total_of(lacking[..at]) + spare.value()
      and spare.value() < size.value()
    invariant every day: Int {
      0 <= total_by(day, bought) - total_by(day, lacking[..at]) < size.value()
    }

    invariant every earlier in bought {
      earlier.amount.value() > 0
        and earlier.amount.value() % size.value() == 0
        and at > 0
        and earlier.day <= lacking[at - 1].day
    }

    if spare.checked_sub(lot.amount) is some(rest) {
      spare = rest
      continue
    }

    short = lot.amount.checked_sub(spare) else panic("what's spare is less than the lot")
    (packets, rest) = batches.cover(short, size)
    bought.push(Lot { day: lot.day, amount: packets.mul(size) })
    spare = rest
  }

  bought
}

pub fn total(lots: [Lot]) -> Nat {
  claim result.value() == total_of(lots)

  var sum = Nat.zero()
  for lot in lots { sum = sum.add(lot.amount) }

  sum
}
