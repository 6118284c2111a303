fn lots_of(pairs: [(Day, u64)]) -> List<Lot> {
  pairs.map(((day, amount)) => Lot { day, amount: Nat.from_u64(amount) })
}

fn needs() -> List<Lot> { lots_of([(9, 2), (5, 1), (1, 4), (7, 0), (5, 2)]) }

test "stock goes to the earliest days, and each later one buys what it lacks" {
  expect day_by_day(needs(), Nat.zero()) == lots_of([(1, 4), (5, 3), (9, 2)])
  expect day_by_day(needs(), Nat.from_u64(4)) == lots_of([(5, 3), (9, 2)])
  expect day_by_day(needs(), Nat.from_u64(6)) == lots_of([(5, 1), (9, 2)])
  expect day_by_day(needs(), Nat.from_u64(9)) == []
}

test "what keeps is all bought on the first day that lacks some" {
  expect all_at_once(needs(), Nat.from_u64(3)) == lots_of([(1, 6)])
  expect all_at_once(needs(), Nat.from_u64(7)) == lots_of([(9, 2)])
  expect all_at_once(needs(), Nat.from_u64(9)) == []
}

test "what a packet has to spare goes to later days, which may then buy nothing" {
  lacking = lots_of([(1, 4), (5, 3), (9, 2)])
  expect in_packets(lacking, Nat.from_u64(1)) == lacking
  expect in_packets(lacking, Nat.from_u64(3)) == lots_of([(1, 6), (5, 3)])
  expect in_packets(lacking, Nat.from_u64(7)) == lots_of([(1, 7), (9, 7)])
  expect in_packets(lacking, Nat.from_u64(10)) == lots_of([(1, 10)])
  expect in_packets([], Nat.from_u64(10)) == []
}
