// Turns an account's amounts into whole numbers of one small part, and those back into fractions.
import big { Nat }
import ./account { Account, Thing, asked_in }
import ./amount { Amount }
import ./batches { WholeSize, Pool, Use }
import ./converter
import ./fraction { Fraction }
import ./ratio { Ratio }
import ./total_unit
import ./units { Unit }

// A unit to count one account in, and a denominator over which all of its amounts are whole
// numbers.
pub type Scale { unit: Unit, denominator: Nat }
  claim @denominator.value() > 0

// How much of the thing a numerator of 1 stands for.
pub spec fn Scale.part(self, thing: Thing) -> Ratio {
  claim result.top > 0 and result.bottom > 0

  Ratio { top: 1, bottom: @denominator.value() }.times(thing.converter.worth_of_one(@unit))
}

// Each of the pool's numbers is exactly the total of the account's amounts of that kind.
pub spec fn holds_amounts(pool: Pool, account: Account, part: Ratio) -> Bool {
  thing = account.thing
  thing.total(account.stock.map(entry => entry.amount)).is_multiple(pool.stock.value(), part)
    and thing.total(account.asked_by(none)).is_multiple(pool.wanted.value(), part)
    and (every user: Size {
      thing.total(account.asked_by(user)).is_multiple(per_batch_of(user, pool.uses), part)
    })
    and if account.recipe is some(recipe) {
      pool.batch_size is some(size) and thing.worth(recipe.makes).is_multiple(size.value(), part)
    } else {
      pool.batch_size is none
    }
}

// The pool's packet size is exactly the account's packet.
pub spec fn holds_packet(pool: Pool, account: Account, part: Ratio) -> Bool {
  packet = account.packet else return pool.packet_size is none
  pool.packet_size is some(size) and account.thing.worth(packet).is_multiple(size.value(), part)
}

pub spec fn per_batch_of(user: Int, uses: [Use]) -> Int {
  uses.sum(use => if use.user == user { use.per_batch.value() } else { 0 })
}

pub fn Scale.of(account: Account) -> Scale {
  var amounts = account.demands.map(demand => demand.amount) + account.stock.map(e => e.amount)
  if account.recipe is some(recipe) { amounts.push(recipe.makes) }
  if account.packet is some(packet) { amounts.push(packet) }

  // Any of the account's units would do. One that the totals are in saves converting them back.
  unit = total_unit.stated(account) else account.demands[0].amount.unit
  var denominator = Nat.from_u64(1)
  for amount in amounts {
    denominator = account.thing.in_unit(amount, unit).common_denominator(denominator)
  }

  Scale { unit, denominator }
}

fn Scale.numerator(self, thing: Thing, amount: Amount) -> Nat {
  claim thing.worth(amount).is_multiple(result.value(), @part(thing))

  value = thing.in_unit(amount, @unit)
  numerator = value.numerator_over(@denominator)
  proof counts_parts(self, thing, value, numerator.value())
  proof ratio.same_multiples_are_equal(
    thing.worth(Amount { value, unit: @unit }),
    thing.worth(amount),
    numerator.value(),
    @part(thing),
  )
  numerator
}

// Returns how many of `unit` a numerator stands for.
pub fn Scale.fraction(self, thing: Thing, numerator: Nat, unit: Unit) -> Fraction {
  claim thing.worth(Amount { value: result, unit }).is_multiple(numerator.value(), @part(thing))
  claim result.is_zero() == (numerator.value() == 0)

  counted = Amount { value: Fraction(numerator, @denominator), unit: @unit }
  proof counts_parts(self, thing, counted.value, numerator.value())
  if unit == @unit { return counted.value }

  value = thing.in_unit(counted, unit)
  proof ratio.compare_alike(
    thing.worth(counted),
    thing.worth(Amount { value, unit }),
    thing.worth(counted),
  )
  value
}

proof fn counts_parts(scale: Scale, thing: Thing, value: Fraction, numerator: Int) {
  require value.equals_ratio(numerator, scale.denominator.value())
  claim thing.worth(Amount { value, unit: scale.unit }).is_multiple(numerator, scale.part(thing))

  converter.worth_is_proportional(thing.converter, Amount { value, unit: scale.unit })
}

fn Scale.stock(self, account: Account) -> Nat {
  spec amounts = account.stock.map(entry => entry.amount)
  claim account.thing.total(amounts).is_multiple(result.value(), @part(account.thing))

  var total = Nat.zero()
  for at, entry in account.stock {
    numerator = @numerator(account.thing, entry.amount)
    proof total_grows(
      account.thing,
      amounts[..at],
      entry.amount,
      total.value(),
      numerator.value(),
      @part(account.thing),
    )
    total = total.add(numerator)
  }

  total
}

pub fn Scale.pool(self, account: Account) -> Pool {
  spec part = @part(account.thing)
  claim holds_amounts(result, account, part)
  claim holds_packet(result, account, part)
  claim if account.demands.is_empty() { result.wanted.value() == 0 and result.uses.is_empty() }
  claim every use in result.uses {
    any demand in account.demands { demand.user == use.user }
  }

  thing = account.thing
  var wanted = Nat.zero(), uses = List<Use>()
  for at, demand in account.demands {
    invariant every user: Size? {
      thing.total(asked_in(account.demands[..at], user))
        .is_multiple(pooled(user, wanted, uses), part)
    }

    numerator = @numerator(thing, demand.amount)
    proof total_grows(
      thing,
      asked_in(account.demands[..at], demand.user),
      demand.amount,
      pooled(demand.user, wanted, uses),
      numerator.value(),
      part,
    )
    prove every user: Size? {
      asked_in(account.demands[..at + 1], user)
        == if user == demand.user {
          asked_in(account.demands[..at], user) + [demand.amount]
        } else {
          asked_in(account.demands[..at], user)
        }
    }

    if demand.user is some(user) {
      uses.push(Use { user, per_batch: numerator })
    } else {
      wanted = wanted.add(numerator)
    }
  }

  batch_size = account.recipe.map(recipe => WholeSize(@numerator(thing, recipe.makes)))
  packet_size = account.packet.map(packet => WholeSize(@numerator(thing, packet)))
  Pool { wanted, uses, stock: @stock(account), batch_size, packet_size }
}

spec fn pooled(user: Size?, wanted: Nat, uses: [Use]) -> Int {
  if user is some(at) { per_batch_of(at, uses) } else { wanted.value() }
}

proof fn total_grows(
  thing: Thing,
  amounts: [Amount],
  next: Amount,
  so_far: Int,
  more: Int,
  part: Ratio,
) {
  require thing.total(amounts).is_multiple(so_far, part), thing.worth(next).is_multiple(more, part)
  claim thing.total(amounts + [next]).is_multiple(so_far + more, part)
}
