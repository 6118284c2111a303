// A `batch_size` of 0 means that the thing is bought.
fn pool(batch_size: u64, wanted: u64 = 0, stock: u64 = 0, uses: [(Size, u64)] = []) -> Pool {
  Pool {
    wanted: Nat.from_u64(wanted),
    uses: uses.map(((user, amount)) => Use { user, per_batch: Nat.from_u64(amount) }),
    stock: Nat.from_u64(stock),
    batch_size: WholeSize.of(Nat.from_u64(batch_size)),
    packet_size: none,
  }
}

fn show(pools: [Pool]) -> List<Text> {
  settle_all(pools).map(o => "need {o.needed} make {o.batches} buy {o.bought} keep {o.left_over}")
}

expect show([]) == []

test "demand is added up before it's rounded" {
  // Rounding each of the three demands for paste would make three batches.
  paste = pool(500, wanted: 100, uses: [(0, 100), (1, 150)])
  peppers = pool(0, uses: [(2, 3000)])
  expect show([pool(4, wanted: 5), pool(2, wanted: 2), paste, peppers]) == [
    "need 5 make 2 buy 0 keep 3",
    "need 2 make 1 buy 0 keep 0",
    "need 450 make 1 buy 0 keep 50",
    "need 3000 make 0 buy 3000 keep 0",
  ]
}

test "stock is taken off before rounding" {
  expect show([pool(500, wanted: 600, stock: 99)]) == ["need 600 make 2 buy 0 keep 499"]
  expect show([pool(500, wanted: 600, stock: 100)]) == ["need 600 make 1 buy 0 keep 0"]
  expect show([pool(0, wanted: 600, stock: 100)]) == ["need 600 make 0 buy 500 keep 0"]
}

test "a preparation that's in stock needs no ingredients" {
  expect show([pool(4, wanted: 3, stock: 3), pool(0, stock: 7, uses: [(0, 100)])])
    == ["need 3 make 0 buy 0 keep 0", "need 0 make 0 buy 0 keep 7"]
}

test "what's lacking is bought in the fewest packets that cover it" {
  packet_size = WholeSize(Nat.from_u64(500))
  pools = [99, 100, 600, 1200].map(stock => Pool {
    ..pool(0, wanted: 600, stock: u64(stock)),
    packet_size,
  })

  expect settle_all(pools).map(outcome => "{outcome.packets}") == ["2", "1", "0", "0"]
  expect show(pools) == [
    "need 600 make 0 buy 1000 keep 499",
    "need 600 make 0 buy 500 keep 0",
    "need 600 make 0 buy 0 keep 0",
    "need 600 make 0 buy 0 keep 600",
  ]
}
