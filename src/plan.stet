// Works out the season's plan, in exact amounts.
part plan_rules, proofs/balances, proofs/plan, proofs/steps

import big { Nat }
import ./account { Account, Thing, are_in_order, have_accounts, lines_of }
import ./amount { Amount }
import ./batches { Outcome, Pool, Use, WholeSize }
import ./book { Book, Entry, Recipe }
import ./conversions { is_faithful }
import ./converter
import ./fraction { Fraction }
import ./ledger
import ./names { Name }
import ./order
import ./ratio { Ratio }
import ./scale { Scale, holds_amounts, holds_packet, per_batch_of }
import ./total_unit
import ./units { Unit }

// Where some of a thing goes: into the recipe named `user`, or if that's none, onto the shelf.
pub data Share { user: Text?, amount: Amount }

// A thing is `unused` if it's in stock but no recipe makes it or calls for it in that measure.
pub type Role = preparation | ingredient | unused

// How a thing is sold, and how many of those are bought, which may be none.
pub data Packets { size: Amount, count: Nat }

// How many parts of a thing one line of a step calls for. `step` is a position in the plan's steps.
pub data Need { step: Size, parts: Nat }

// What a calendar needs in order to spread a purchase over its days. The amounts are whole numbers
// of one `part`, which is in the balance's unit.
pub data Breakdown { part: Fraction, needs: List<Need>, stock: Nat, packet_size: WholeSize? }

// What becomes of one thing. The fractions are in `unit`.
pub data Balance {
  thing: ProofOnly<Thing>,
  name: Name,
  role: Role,
  unit: Unit,
  needed: Fraction,
  stock: Fraction,
  bought: Fraction,
  left_over: Fraction,
  packets: Packets?,
  breakdown: Box<Breakdown>?,  // only if some is bought, and the book has a calendar
}

// `scaled` is the recipe for all of the batches together.
pub data Step { batches: Nat, scaled: Recipe, shares: List<Share>, balance: Balance }

// The steps are in working order, and the balances are sorted by name.
pub data Plan { steps: List<Step>, balances: List<Balance> }

// The claims are about the plans that it returns. That it refuses just the wrong books is tested.
pub fn Plan.of(book: Book) -> Plan {
  // The steps are the book's recipes, exactly scaled, each after its preparations.
  claim if succeeds {
    follow_the_book(result.steps, book) and are_in_working_order(result.steps)
  }

  // Nothing goes missing, nothing runs short, and nothing is made or bought without need.
  claim if succeeds {
    every balance in result.balances {
      balance.adds_up(book, result.steps)
        and balance.is_enough(book, result.steps)
        and balance.is_thrifty(book, result.steps)
    }
  }

  // Whatever a packet counts for is bought in whole packets.
  claim if succeeds {
    every balance in result.balances { balance.is_in_whole_packets(book) }
  }

  // Every line is counted in exactly one balance, by that ingredient's own conversions.
  claim if succeeds {
    have_balances(
      book.stock + book.wanted + lines_in(result.steps) + yields_of(result.steps),
      result.balances,
    )
  }

  claim if succeeds { are_apart(result.balances) }
  claim if succeeds {
    every balance in result.balances { balance.describes_its_thing(book) }
  }

  accounts = ledger.accounts_of(book)
  scales = accounts.map(account => Scale.of(account))
  pools = List.filled_by(accounts.size, at => scales[at].pool(accounts[at]))
  outcomes = batches.settle_all(pools)
  turns = total_unit.turns_of(book, accounts, outcomes)
  runs = book.calendar.map(_ => runs_of(outcomes))
  var balances = List.filled_by(
    accounts.size,
    at => balance_of(accounts[at], scales[at], pools[at], outcomes[at], turns, runs),
  )
  steps = steps_for(accounts, outcomes, balances)
  proof plan_is_right(book, accounts, scales, pools, outcomes, balances, steps)

  balances.sort_by(balance => balance.name.key.folded[..])
  Plan { steps, balances }
}

fn steps_for(accounts: [Account], outcomes: [Outcome], balances: [Balance]) -> List<Step> {
  proved require outcomes.size == accounts.size
  claim are_steps_from(0, result, accounts, outcomes)

  var steps = List<Step>()
  for at, account in reverse accounts {
    // The steps so far are those of the accounts from here on.
    invariant are_steps_from(at, steps, accounts, outcomes)

    outcome = outcomes[at]
    if account.recipe is some(recipe) and not outcome.batches.is_zero() {
      steps.push(Step {
        batches: outcome.batches,
        scaled: scale_recipe(recipe, outcome.batches),
        shares: shares_of(account, accounts, outcomes),
        balance: balances[at],
      })
    }
  }

  steps
}

// The step in which an account's batches are made.
type Run { step: Size, batches: Nat }

// Each account's run, or none if it isn't made. As in `steps_for`, the last account goes first.
fn runs_of(outcomes: [Outcome]) -> List<Run?> {
  var runs = List<Run?>.filled(outcomes.size, none), step = 0
  for at, outcome in reverse outcomes {
    if outcome.batches.is_zero() { continue }
    runs[at] = Run { step, batches: outcome.batches }
    step += 1
  }

  runs
}

fn balance_of(
  account: Account,
  scale: Scale,
  pool: Pool,
  outcome: Outcome,
  turns: [Int?],
  runs: List<Run?>?,
) -> Balance {
  claim result.reports(account, pool, outcome, scale.part(account.thing))
  claim if account.is_measured_alike() { account.thing.is_measured_in(result.unit) }

  thing = account.thing
  unit = total_unit.of(account, turns)
  Balance {
    thing: proof_only(thing),
    name: thing.name,
    role: role_of(account),
    unit,
    needed: scale.fraction(thing, outcome.needed, unit),
    stock: scale.fraction(thing, pool.stock, unit),
    bought: scale.fraction(thing, outcome.bought, unit),
    left_over: scale.fraction(thing, outcome.left_over, unit),
    packets: account.packet.map(size => Packets { size, count: outcome.packets }),
    breakdown: breakdown_of(thing, scale, pool, outcome, unit, runs),
  }
}

// There are only `runs` if the book has a calendar.
fn breakdown_of(
  thing: Thing,
  scale: Scale,
  pool: Pool,
  outcome: Outcome,
  unit: Unit,
  runs: List<Run?>?,
) -> Box<Breakdown>? {
  by_account = try runs
  if outcome.bought.is_zero() { return none }

  needs = pool.uses.filter_map(use => {
    run = try by_account[use.user]
    Need { step: run.step, parts: use.per_batch.mul(run.batches) }
  })

  part = scale.fraction(thing, Nat.from_u64(1), unit)
  Box.of(Breakdown { part, needs, stock: pool.stock, packet_size: pool.packet_size })
}

fn role_of(account: Account) -> Role {
  if account.recipe is not none { return :preparation }
  if account.demands.is_empty() { :unused } else { :ingredient }
}

fn times(amount: Amount, count: Nat) -> Amount {
  claim is_times(result, amount, count)

  Amount { ..amount, value: amount.value.times(Fraction.whole(count)) }
}

fn scale_recipe(recipe: Recipe, count: Nat) -> Recipe {
  ingredients =
    recipe.ingredients.map(entry => Entry { ..entry, amount: times(entry.amount, count) })
  Recipe { ..recipe, makes: times(recipe.makes, count), ingredients }
}

fn shares_of(account: Account, accounts: [Account], outcomes: [Outcome]) -> List<Share> {
  var shares = account.demands.map(demand => {
    user = demand.user else return Share { user: none, amount: demand.amount }
    Share {
      user: accounts[user].thing.name.text,
      amount: times(demand.amount, outcomes[user].batches),
    }
  })

  shares.retain(share => not share.amount.value.is_zero())
  shares
}
