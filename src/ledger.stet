// Gathers a book's lines into accounts, one for each thing that's made, bought or kept.
part proofs/ledger

import ./account { Account, Demand, Thing, are_in_order, have_accounts, lines_of }
import ./book { Book, Entry, Recipe }
import ./conversions { Converters, is_faithful }
import ./names { Name, NameKey }
import ./order
import ./units { Measure, Unit }

type Ledger {
  converters: Converters,
  packets: Map<NameKey, Entry>,
  accounts: List<Account> = [],
  positions: Map<(NameKey, Measure), Size> = Map(),  // by the name and the base measure

  // What has been entered so far. Each line in `asked` has its user beside it.
  recipes: ProofOnly<List<Recipe>> = proof_only([]),
  asked: ProofOnly<List<(Size?, Entry)>> = proof_only([]),
  stocked: ProofOnly<List<Entry>> = proof_only([]),
}
  // `positions` finds each account, and an account for each line.
  claim every at, account in @accounts {
    identical(account.thing.converter, @converters.of(account.thing.name.key))
      and @positions.get((account.thing.name.key, account.thing.base)) == at
  }
  claim every (key, base), at in @positions {
    @accounts.get(at) is some(account)
      and account.thing.name.key == key
      and account.thing.base == base
  }
  claim every entry in @stocked { @positions.has(heading(@converters, entry)) }
  claim every line in @asked { @positions.has(heading(@converters, line.1)) }
  // The recipes have the first accounts, and a demand under one's name goes nowhere else.
  claim @recipes.size <= @accounts.size
  claim every at, account in @accounts {
    account.recipe == @recipes.get(at) and account.is_measured_alike()
  }
  claim every account in @accounts {
    if account.recipe is none and not account.demands.is_empty() {
      every recipe in @recipes { recipe.name.key != account.thing.name.key }
    }
  }
  claim every account in @accounts { account.packet == account.thing.packet_in(@packets) }
  // Each account holds just the lines about its thing.
  claim every account in @accounts {
    account.stock == @stocked.filter(entry => account.thing.covers(entry))
  }
  claim every account in @accounts {
    every user: Size? {
      account.asked_by(user) == account.thing.amounts_in(lines_asked_by(@asked, user))
    }
  }

// Each account comes after those whose recipes call for it, which is the working order backward.
pub fn accounts_of(book: Book) -> List<Account> {
  claim if succeeds {
    every at, account in result { account.has_users_before(at) }
  }

  claim if succeeds {
    every account in result { account.has_its_recipe(book) }
  }

  claim if succeeds {
    every account in result {
      is_faithful(account.thing.converter, book.conversions, account.thing.name.key)
    }
  }

  claim if succeeds {
    every account in result { account.packet == account.thing.packet_in(book.packets) }
  }

  claim if succeeds { are_in_order(result) }
  claim if succeeds {
    every account in result { account.is_measured_alike() }
  }

  // Every line is in exactly one account, and that's the account for its thing.
  claim if succeeds {
    every account in result { account.holds_its_lines(book, result) }
  }

  claim if succeeds { have_accounts(book.stock, result) }
  claim if succeeds {
    every user: Size? { have_accounts(lines_of(user, book, result), result) }
  }

  claim if succeeds {
    every later in 0..result.size {
      every at in 0..later { result[at].thing.is_apart_from(result[later].thing) }
    }
  }

  var ledger = Ledger { converters: Converters.learn(book.conversions), packets: book.packets }
  recipes = order.working_order(book).reversed()
  for at, recipe in recipes {
    invariant ledger.recipes == recipes[..at] and ledger.accounts.size == at

    ledger.add_recipe(recipe)
  }

  spec set_up = ledger
  for at, entry in book.wanted {
    invariant every user: Size? {
      lines_asked_by(ledger.asked, user) == if user is none { book.wanted[..at] } else { [] }
    }

    if not book.recipes.has(entry.name.key) {
      fail entry.place.problem("there's no recipe for {entry.name.text}")
    }

    ledger.add_demand(book, entry, none)
  }

  for user, recipe in reverse recipes {
    invariant lines_asked_by(ledger.asked, none) == book.wanted
    invariant every other: Size {
      lines_asked_by(ledger.asked, other)
        == if user <= other < recipes.size { recipes[other].ingredients } else { [] }
    }

    ledger.add_ingredients(book, recipe, user)
  }

  spec asked = ledger.asked
  for at, entry in book.stock {
    invariant ledger.keeps_setup(set_up)
      and ledger.asked == asked
      and ledger.stocked == book.stock[..at]

    ledger.add_stock(entry)
  }

  prove every user: Size? {
    lines_asked_by(ledger.asked, user) == lines_of(user, book, ledger.accounts)
  }

  prove every user: Size? {
    have_accounts(lines_of(user, book, ledger.accounts), ledger.accounts)
  } by {
    filed_lines_have_accounts(ledger, lines_asked_by(ledger.asked, user))
  }

  proof filed_lines_have_accounts(ledger, book.stock)
  prove every account in ledger.accounts { account.holds_its_lines(book, ledger.accounts) }
  prove every user in 0..recipes.size {
    every earlier in 0..=user { not order.calls_for(recipes[user], recipes[earlier]) }
  }

  prove every at, account in ledger.accounts { account.has_users_before(at) } by {
    prove every demand in account.demands {
      if demand.user is some(user) { user < at }
    } by {
      user_comes_first(ledger, book, at, demand)
    }
  }

  ledger.accounts
}

fn Ledger.find_or_open(edit self, name: Name, unit: Unit) -> Size {
  claim result < @accounts.size
  claim @accounts[result].thing.name.key == name.key
    and @accounts[result].thing.is_measured_in(unit)
  claim identical(@accounts, old @accounts)
    or (result == old @accounts.size
      and identical(
        @accounts,
        old @accounts
          + [Account { thing: @accounts[result].thing, packet: @accounts[result].packet }],
      ))
  claim identical(self, Ledger { ..old self, accounts: @accounts, positions: @positions })

  converter = @converters.of(name.key)
  base = converter.base(unit.measure)
  position = @positions.get_or_insert((name.key, base), @accounts.size)
  if position == @accounts.size {
    var account = Account { thing: Thing { name, converter, base } }
    if @packets.get(name.key) is some(packet)
        and converter.base(packet.amount.unit.measure) == base {
      account.packet = packet.amount
    }

    @accounts.push(account)
  }

  position
}

fn Ledger.add_recipe(edit self, recipe: Recipe) {
  proved require @accounts.size == @recipes.size
  proved require every other in @recipes { other.name.key != recipe.name.key }
  claim @recipes == old @recipes + [recipe] and @accounts.size == @recipes.size
  claim identical(@converters, old @converters)
    and identical(@packets, old @packets)
    and @asked == old @asked
    and @stocked == old @stocked

  position = @find_or_open(recipe.name, recipe.makes.unit)
  @accounts[position].recipe = recipe
  @recipes = proof_only(@recipes + [recipe])
}

fn Ledger.add_ingredients(edit self, book: Book, recipe: Recipe, user: Size) {
  proved require every listed in @recipes { book.recipes.has(listed.name.key) }
  claim if succeeds {
    every other: Size? {
      lines_asked_by(@asked, other)
        == lines_asked_by(old @asked, other) + if other == user { recipe.ingredients } else { [] }
    }
  }

  claim @keeps_setup(old self) and @stocked == old @stocked

  for at, entry in recipe.ingredients {
    invariant every other: Size? {
      lines_asked_by(@asked, other)
        == lines_asked_by(old @asked, other)
          + if other == user { recipe.ingredients[..at] } else { [] }
    }

    @add_demand(book, entry, user)
  }
}

fn Ledger.add_demand(edit self, book: Book, entry: Entry, user: Size?) {
  proved require every listed in @recipes { book.recipes.has(listed.name.key) }
  claim if succeeds { @asked == old @asked + [(user, entry)] }
  claim @keeps_setup(old self) and @stocked == old @stocked

  position = @find_or_open(entry.name, entry.amount.unit)
  edit account = @accounts[position]
  if account.recipe is none and book.recipes.get(entry.name.key) is some(recipe) {
    advice = conversions.advice(recipe.name, entry.amount.unit, recipe.makes.unit)
    fail entry.place.problem(
      "{recipe.name.text} is measured {how(entry.amount.unit)} here, but {how(recipe.makes.unit)} "
        + "in its recipe. {advice}"
    )
  }

  account.demands.push(Demand { user, amount: entry.amount })
  @asked = proof_only(@asked + [(user, entry)])
}

fn Ledger.add_stock(edit self, entry: Entry) {
  claim @stocked == old @stocked + [entry]
  claim @keeps_setup(old self) and @asked == old @asked

  position = @find_or_open(entry.name, entry.amount.unit)
  @accounts[position].stock.push(entry)
  @stocked = proof_only(@stocked + [entry])
}

fn how(unit: Unit) -> Text {
  if unit.measure is :count { "by count" } else { "in {unit.plural}" }
}
