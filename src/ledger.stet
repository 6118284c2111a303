// Gathers a book's lines into accounts, one for each thing that's made, bought or kept.
import ./amount { Amount }
import ./book { Book, Entry, Name, NameKey, Recipe }
import ./conversions { Converters }
import ./converter { Converter }
import ./order
import ./units { Measure, Unit }

// An amount for each batch of the account at `user`, or if that's none, for the shelf.
pub data Demand { user: Size?, amount: Amount }

// All of an account's amounts convert to each other. So an ingredient that's both weighed and
// poured has two accounts, unless the family has supplied its conversion.
pub data Account {
  name: Name,
  converter: Converter,
  recipe: Recipe? = none,
  demands: List<Demand> = [],
  stock: List<Entry> = [],
}

type Ledger {
  converters: Converters,
  accounts: List<Account> = [],
  positions: Map<(NameKey, Measure), Size> = Map(),  // by the name and the base measure
}

// Each account comes after those whose recipes call for it, which is the working order backward.
pub fn accounts_of(book: Book) -> List<Account> {
  var ledger = Ledger { converters: Converters.learn(book.conversions) }
  recipes = order.working_order(book).reversed()
  for recipe in recipes {
    position = ledger.find_or_open(recipe.name, recipe.makes.unit)
    ledger.accounts[position].recipe = recipe
  }

  for entry in book.wanted {
    if not book.recipes.has(entry.name.key) {
      fail entry.place.problem("there's no recipe for {entry.name.text}")
    }

    ledger.add_demand(book, entry, none)
  }

  for user, recipe in reverse recipes {
    for entry in recipe.ingredients { ledger.add_demand(book, entry, user) }
  }

  for entry in book.stock {
    position = ledger.find_or_open(entry.name, entry.amount.unit)
    ledger.accounts[position].stock.push(entry)
  }

  ledger.accounts
}

fn Ledger.find_or_open(edit self, name: Name, unit: Unit) -> Size {
  converter = @converters.of(name.key)
  position = @positions.get_or_insert((name.key, converter.base(unit.measure)), @accounts.size)
  if position == @accounts.size { @accounts.push(Account { name, converter }) }
  position
}

fn Ledger.add_demand(edit self, book: Book, entry: Entry, user: Size?) {
  position = @find_or_open(entry.name, entry.amount.unit)
  edit account = @accounts[position]
  if account.recipe is none and book.recipes.get(entry.name.key) is some(recipe) {
    fail entry.place.problem(
      "{recipe.name.text} is measured {how(entry.amount.unit)} here, but {how(recipe.makes.unit)} "
        + "in its recipe. {conversion_advice(recipe.name, entry.amount.unit, recipe.makes.unit)}"
    )
  }

  account.demands.push(Demand { user, amount: entry.amount })
}

fn how(unit: Unit) -> Text {
  if unit.measure is :count { "by count" } else { "in {unit.plural}" }
}

pub fn conversion_advice(name: Name, from: Unit, to: Unit) -> Text {
  one = "1 {from.singular}"
  some_number = "? {to.plural}"
  "Add `{name.text}: {one.trim()} = {some_number.trim()}` under `conversions`."
}
