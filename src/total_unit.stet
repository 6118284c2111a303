// Picks the unit that a thing's totals are in, which is the one that the family would think of
// first.
import big { Nat }
import ./account { Account }
import ./batches { Outcome }
import ./book { Book }
import ./fraction { Fraction }
import ./names { NameKey }
import ./order
import ./units { Unit }

// `turns` comes from `turns_of`.
pub fn of(account: Account, turns: [Int?]) -> Unit {
  claim if account.is_measured_alike() { account.thing.is_measured_in(result) }
  claim if account.packet is some(packet) { result == packet.unit }

  stated(account) else of_largest_use(account, turns)
}

// The unit of the packet, the yield or the first stock line. None of these depends on what's made.
pub fn stated(account: Account) -> Unit? {
  claim if account.is_measured_alike() and result is some(unit) {
    account.thing.is_measured_in(unit)
  }

  if account.packet is some(packet) { return packet.unit }
  if account.recipe is some(recipe) { return recipe.makes.unit }
  (try account.stock.first()).amount.unit
}

// Compares the uses in one batch of each recipe that's made. The earliest turn wins a tie.
fn of_largest_use(account: Account, turns: [Int?]) -> Unit {
  claim if account.is_measured_alike() { account.thing.is_measured_in(result) }

  first = account.demands[0].amount.unit
  var unit = first, largest = Fraction.whole(Nat.zero()), earliest = 0
  for demand in account.demands {
    user = demand.user else panic("only something with a recipe is wanted")
    turn = turns[user] else continue
    size = account.thing.in_unit(demand.amount, first)
    if largest.is_less_than(size) or (size == largest and turn < earliest) {
      unit = demand.amount.unit
      largest = size
      earliest = turn
    }
  }

  unit
}

// Each account's turn among the recipes that are made, or none if its name isn't one of them.
//
// The accounts' own order won't do. It's the whole book's, where a recipe that isn't made pulls
// those that it calls for forward. Such a recipe mustn't change a unit, so the rest are ordered
// again.
pub fn turns_of(book: Book, accounts: [Account], outcomes: [Outcome]) -> List<Int?> {
  var made = Set<NameKey>()
  for at, account in accounts {
    if not outcomes[at].batches.is_zero() { made.add(account.thing.name.key) }
  }

  in_order = order.among(book, made)
  accounts.map(account => in_order.position(account.thing.name.key))
}
