// Works out the season's plan, in exact amounts.
import big { Nat }
import ./account { Account }
import ./amount { Amount }
import ./batches { Outcome, Pool }
import ./book { Book, Entry, Name, Recipe }
import ./fraction { Fraction }
import ./ledger
import ./scale { Scale }
import ./units { Unit }

// Where some of a thing goes: into the recipe named `user`, or if that's none, onto the shelf.
pub data Share { user: Text?, amount: Amount }

// A thing is `unused` if it's in stock but no recipe makes it or calls for it in that measure.
pub type Role = preparation | ingredient | unused

// What becomes of one thing. The fractions are in `unit`.
pub data Balance {
  name: Name,
  role: Role,
  unit: Unit,
  needed: Fraction,
  stock: Fraction,
  bought: Fraction,
  left_over: Fraction,
}

// `scaled` is the recipe for all of the batches together.
pub data Step { batches: Nat, scaled: Recipe, shares: List<Share>, balance: Balance }

// The steps are in working order, and the balances are sorted by name.
pub data Plan { steps: List<Step>, balances: List<Balance> }

pub fn Plan.of(book: Book) -> Plan {
  accounts = ledger.accounts_of(book)
  scales = accounts.map(account => Scale.of(account))
  pools = List.filled_by(accounts.size, at => scales[at].pool(accounts[at]))
  outcomes = batches.settle_all(pools)

  var steps = List<Step>(), balances = List<Balance>()
  for at, account in accounts {
    outcome = outcomes[at]
    balance = balance_of(account, scales[at], pools[at], outcome)
    balances.push(balance)
    if account.recipe is some(recipe) and not outcome.batches.is_zero() {
      steps.push(Step {
        batches: outcome.batches,
        scaled: scale_recipe(recipe, outcome.batches),
        shares: shares_of(account, accounts, outcomes),
        balance,
      })
    }
  }

  steps.reverse()
  balances.sort_by(balance => balance.name.key.folded[..])
  Plan { steps, balances }
}

fn balance_of(account: Account, scale: Scale, pool: Pool, outcome: Outcome) -> Balance {
  Balance {
    name: account.thing.name,
    role: role_of(account),
    unit: scale.unit,
    needed: scale.fraction(outcome.needed),
    stock: scale.fraction(pool.stock),
    bought: scale.fraction(outcome.bought),
    left_over: scale.fraction(outcome.left_over),
  }
}

fn role_of(account: Account) -> Role {
  if account.recipe is not none { return :preparation }
  if account.demands.is_empty() { :unused } else { :ingredient }
}

fn times(amount: Amount, count: Nat) -> Amount {
  Amount { ..amount, value: amount.value.times(Fraction.whole(count)) }
}

fn scale_recipe(recipe: Recipe, count: Nat) -> Recipe {
  ingredients =
    recipe.ingredients.map(entry => Entry { ..entry, amount: times(entry.amount, count) })
  Recipe { ..recipe, makes: times(recipe.makes, count), ingredients }
}

fn shares_of(account: Account, accounts: [Account], outcomes: [Outcome]) -> List<Share> {
  var shares = account.demands.map(demand => {
    user = demand.user else return Share { user: none, amount: demand.amount }
    Share {
      user: accounts[user].thing.name.text,
      amount: times(demand.amount, outcomes[user].batches),
    }
  })

  shares.retain(share => not share.amount.value.is_zero())
  shares
}
