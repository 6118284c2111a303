// Works out the season's plan, in exact amounts.
import big { Nat }
import ./account { Account }
import ./amount { Amount }
import ./batches { BatchSize, Outcome, Pool, Use }
import ./book { Book, Entry, Name, Recipe }
import ./fraction { Fraction }
import ./ledger
import ./units { Unit }

// Where some of a thing goes: into the recipe named `user`, or if that's none, onto the shelf.
pub data Share { user: Text?, amount: Amount }

// A thing is `unused` if it's in stock but no recipe makes it or calls for it in that measure.
pub type Role = preparation | ingredient | unused

// What becomes of one thing. The fractions are in `unit`.
pub data Balance {
  name: Name,
  role: Role,
  unit: Unit,
  needed: Fraction,
  stock: Fraction,
  bought: Fraction,
  left_over: Fraction,
}

// `scaled` is the recipe for all of the batches together.
pub data Step { batches: Nat, scaled: Recipe, shares: List<Share>, balance: Balance }

// The steps are in working order, and the balances are sorted by name.
pub data Plan { steps: List<Step>, balances: List<Balance> }

pub fn Plan.of(book: Book) -> Plan {
  accounts = ledger.accounts_of(book)
  scales = accounts.map(account => Scale.of(account))
  outcomes = batches.settle_all(List.filled_by(accounts.size, at => scales[at].pool(accounts[at])))

  var steps = List<Step>(), balances = List<Balance>()
  for at, account in accounts {
    outcome = outcomes[at]
    balance = scales[at].balance(account, outcome)
    balances.push(balance)
    if account.recipe is some(recipe) and not outcome.batches.is_zero() {
      steps.push(Step {
        batches: outcome.batches,
        scaled: scale_recipe(recipe, outcome.batches),
        shares: shares_of(account, accounts, outcomes),
        balance,
      })
    }
  }

  steps.reverse()
  balances.sort_by(balance => balance.name.key.folded[..])
  Plan { steps, balances }
}

// A unit for one account, and a denominator over which all of its amounts are whole numbers.
type Scale { unit: Unit, denominator: Nat }

fn Scale.of(account: Account) -> Scale {
  var amounts = account.demands.map(demand => demand.amount) + account.stock.map(e => e.amount)
  if account.recipe is some(recipe) { amounts.push(recipe.makes) }

  unit = natural_unit(account)
  var denominator = Nat.from_u64(1)
  for amount in amounts {
    denominator = in_unit(account, amount, unit).common_denominator(denominator)
  }

  Scale { unit, denominator }
}

// The unit that the family would think of first: the yield's, the stock's or the largest use's.
fn natural_unit(account: Account) -> Unit {
  if account.recipe is some(recipe) { return recipe.makes.unit }
  if account.stock.first() is some(entry) { return entry.amount.unit }

  var largest = account.demands[0].amount
  for demand in account.demands {
    if largest.value.is_less_than(in_unit(account, demand.amount, largest.unit)) {
      largest = demand.amount
    }
  }

  largest.unit
}

fn in_unit(account: Account, amount: Amount, unit: Unit) -> Fraction {
  account.thing.converter.convert(amount, unit)
    else panic("an account's amounts convert to each other")
}

fn Scale.numerator(self, account: Account, amount: Amount) -> Nat {
  in_unit(account, amount, @unit).numerator_over(@denominator)
}

fn Scale.stock(self, account: Account) -> Nat {
  var total = Nat.zero()
  for entry in account.stock { total = total.add(@numerator(account, entry.amount)) }

  total
}

fn Scale.pool(self, account: Account) -> Pool {
  var wanted = Nat.zero(), uses = List<Use>()
  for demand in account.demands {
    numerator = @numerator(account, demand.amount)
    if demand.user is some(user) {
      uses.push(Use { user, per_batch: numerator })
    } else {
      wanted = wanted.add(numerator)
    }
  }

  batch_size = account.recipe.map(recipe => BatchSize(@numerator(account, recipe.makes)))
  Pool { wanted, uses, stock: @stock(account), batch_size }
}

fn Scale.balance(self, account: Account, outcome: Outcome) -> Balance {
  Balance {
    name: account.thing.name,
    role: role_of(account),
    unit: @unit,
    needed: Fraction(outcome.needed, @denominator),
    stock: Fraction(@stock(account), @denominator),
    bought: Fraction(outcome.bought, @denominator),
    left_over: Fraction(outcome.left_over, @denominator),
  }
}

fn role_of(account: Account) -> Role {
  if account.recipe is not none { return :preparation }
  if account.demands.is_empty() { :unused } else { :ingredient }
}

fn times(amount: Amount, count: Nat) -> Amount {
  Amount { ..amount, value: amount.value.times(Fraction.whole(count)) }
}

fn scale_recipe(recipe: Recipe, count: Nat) -> Recipe {
  ingredients =
    recipe.ingredients.map(entry => Entry { ..entry, amount: times(entry.amount, count) })
  Recipe { ..recipe, makes: times(recipe.makes, count), ingredients }
}

fn shares_of(account: Account, accounts: [Account], outcomes: [Outcome]) -> List<Share> {
  var shares = account.demands.map(demand => {
    user = demand.user else return Share { user: none, amount: demand.amount }
    Share {
      user: accounts[user].thing.name.text,
      amount: times(demand.amount, outcomes[user].batches),
    }
  })

  shares.retain(share => not share.amount.value.is_zero())
  shares
}
