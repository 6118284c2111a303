// Decides how many batches to make and how much to buy. This module knows nothing of names or
// units: a pool's amounts are numerators over one denominator, which the caller keeps. Batches and
// packets are whole, so that denominator serves for every answer too.
import big { Nat }

// `user` is the position of the pool whose recipe calls for this.
pub data Use { user: Size, per_batch: Nat }

// The size of a batch or a packet.
pub type WholeSize = Nat where not it.is_zero()

// All the demand for one thing. It has a batch size if it's made, and none if it's bought.
pub data Pool {
  wanted: Nat,
  uses: List<Use>,
  stock: Nat,
  batch_size: WholeSize?,
  packet_size: WholeSize?,
}

// If the pool has a packet size, `packets` is how many of those are `bought`.
pub data Outcome { needed: Nat, batches: Nat, packets: Nat, bought: Nat, left_over: Nat }

pub spec fn demand(pool: Pool, earlier: [Outcome]) -> Int {
  pool.wanted.value() + pool.uses.sum(use => taken_by(use, earlier))
}

pub spec fn taken_by(use: Use, earlier: [Outcome]) -> Int {
  if earlier.get(use.user) is some(user) { user.batches.value() * use.per_batch.value() } else { 0 }
}

pub spec fn supply(pool: Pool, outcome: Outcome) -> Int {
  made = if pool.batch_size is some(size) { outcome.batches.value() * size.value() } else { 0 }
  pool.stock.value() + made + outcome.bought.value()
}

// What's in stock, made and bought is all either needed or left over.
pub spec fn is_balanced(pool: Pool, outcome: Outcome) -> Bool {
  supply(pool, outcome) == outcome.needed.value() + outcome.left_over.value()
}

// No batch or packet could be left out, nothing that has a recipe is bought, and nothing that's
// bought loose is left over.
pub spec fn is_thrifty(pool: Pool, outcome: Outcome) -> Bool {
  if pool.batch_size is some(size) {
    outcome.bought.value() == 0
      and (outcome.batches.value() == 0 or outcome.left_over.value() < size.value())
  } else if pool.packet_size is some(size) {
    outcome.batches.value() == 0
      and (outcome.bought.value() == 0 or outcome.left_over.value() < size.value())
  } else {
    outcome.batches.value() == 0 and (outcome.bought.value() == 0 or outcome.left_over.value() == 0)
  }
}

pub spec fn is_in_whole_packets(pool: Pool, outcome: Outcome) -> Bool {
  size = pool.packet_size else return true
  outcome.bought.value() == outcome.packets.value() * size.value()
}

// Each pool has to come after those that use it, so that all of its demand is known by its turn.
pub fn settle_all(pools: [Pool]) -> List<Outcome> {
  proved require every at, pool in pools {
    every use in pool.uses { use.user < at }
  }

  claim result.size == pools.size
  claim every at, pool in pools { result[at].needed.value() == demand(pool, result) }
  claim every at, pool in pools {
    is_balanced(pool, result[at]) and is_thrifty(pool, result[at])
  }

  claim every at, pool in pools { is_in_whole_packets(pool, result[at]) }

  // The family never runs short.
  claim every at, pool in pools { supply(pool, result[at]) >= demand(pool, result) }

  var outcomes = List<Outcome>()
  for pool in pools { outcomes.push(settle(pool, add_up(pool, outcomes))) }

  outcomes
}

fn add_up(pool: Pool, earlier: [Outcome]) -> Nat {
  claim result.value() == demand(pool, earlier)

  var total = pool.wanted
  for use in pool.uses {
    total = total.add(earlier[use.user].batches.mul(use.per_batch))
  }

  total
}

fn settle(pool: Pool, needed: Nat) -> Outcome {
  claim result.needed == needed and is_balanced(pool, result) and is_thrifty(pool, result)
  claim is_in_whole_packets(pool, result)

  zero = Nat.zero()
  nothing = Outcome { needed, batches: zero, packets: zero, bought: zero, left_over: zero }
  if pool.stock.checked_sub(needed) is some(left_over) { return Outcome { ..nothing, left_over } }

  short = needed.checked_sub(pool.stock) else panic("the stock is less than what's needed")
  if pool.batch_size is some(size) {
    (batches, left_over) = cover(short, size)
    return Outcome { ..nothing, batches, left_over }
  }

  size = pool.packet_size else return Outcome { ..nothing, bought: short }
  (packets, left_over) = cover(short, size)
  Outcome { ..nothing, packets, bought: packets.mul(size), left_over }
}

// Returns the fewest batches or packets of `size` that cover `short`, and what they have to spare.
pub fn cover(short: Nat, size: WholeSize) -> (Nat, Nat) {
  claim result.0.value() * size.value() == short.value() + result.1.value()
  claim result.1.value() < size.value()

  division = short.div_rem(size) else panic("the size isn't zero")
  if division.remainder.is_zero() { return (division.quotient, Nat.zero()) }

  spare = size.checked_sub(division.remainder) else panic("a remainder is less than its divisor")
  (division.quotient.add(Nat.from_u64(1)), spare)
}
