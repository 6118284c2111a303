// One thing's demand and stock, and the terms in which claims tie those to the book's lines.
import ./amount { Amount }
import ./book { Book, Entry, Recipe }
import ./converter { Converter }
import ./fraction { Fraction }
import ./names { Name, NameKey }
import ./order
import ./ratio { Ratio }
import ./units { Measure, Unit }

// A name, in all the measures that convert to `base`. So an ingredient that's both weighed and
// poured is two things, unless the family has supplied its conversion.
pub data Thing { name: Name, converter: Converter, base: Measure }

// An amount for each batch of the account at `user`, or if that's none, for the shelf.
pub data Demand { user: Size?, amount: Amount }

pub data Account {
  thing: Thing,
  recipe: Recipe? = none,
  packet: Amount? = none,
  demands: List<Demand> = [],
  stock: List<Entry> = [],
}

// Returns how many of `unit` an amount of the thing is.
pub fn Thing.in_unit(self, amount: Amount, unit: Unit) -> Fraction {
  @converter.convert(amount, unit) else panic("an account's amounts convert to each other")
}

pub spec fn Thing.is_measured_in(self, unit: Unit) -> Bool {
  @converter.base(unit.measure) == @base
}

// Whether a line of the book is about this thing.
pub spec fn Thing.covers(self, entry: Entry) -> Bool {
  entry.name.key == @name.key and @is_measured_in(entry.amount.unit)
}

// Its name's packet counts for a thing if the one converts to the other.
pub spec fn Thing.packet_in(self, packets: Map<NameKey, Entry>) -> Amount? {
  packet = packets.get(@name.key) else return none
  if @is_measured_in(packet.amount.unit) { packet.amount } else { none }
}

pub spec fn Thing.amounts_in(self, entries: [Entry]) -> [Amount] {
  entries.filter(entry => @covers(entry)).map(entry => entry.amount)
}

pub spec fn Thing.worth(self, amount: Amount) -> Ratio { @converter.worth(amount) }

pub spec fn Thing.total(self, amounts: [Amount]) -> Ratio {
  claim result.bottom > 0

  last = amounts.last() else return ratio.whole(0)
  @total(amounts[..amounts.size - 1]).plus(@worth(last))
}

pub spec fn Thing.total_in(self, entries: [Entry]) -> Ratio { @total(@amounts_in(entries)) }

// No line could be about both.
pub spec fn Thing.is_apart_from(self, other: Thing) -> Bool {
  opaque

  every entry: Entry { not (@covers(entry) and other.covers(entry)) }
}

pub spec fn asked_in(demands: [Demand], user: Size?) -> [Amount] {
  demands.filter(demand => demand.user == user).map(demand => demand.amount)
}

pub spec fn Account.asked_by(self, user: Size?) -> [Amount] { asked_in(@demands, user) }

// All of the account's amounts convert to each other.
pub spec fn Account.is_measured_alike(self) -> Bool {
  @yields_its_thing()
    and (if @packet is some(packet) { @thing.is_measured_in(packet.unit) })
    and (every demand in @demands { @thing.is_measured_in(demand.amount.unit) })
    and every entry in @stock { @thing.is_measured_in(entry.amount.unit) }
}

// The lines that a `Demand` with this `user` can come from.
pub spec fn lines_of(user: Size?, book: Book, accounts: [Account]) -> [Entry] {
  at = user else return book.wanted
  if accounts.get(at) is some(account) and account.recipe is some(recipe) {
    recipe.ingredients
  } else {
    []
  }
}

// The account holds the book's lines about its thing, each once, and no others.
pub spec fn Account.holds_its_lines(self, book: Book, accounts: [Account]) -> Bool {
  @stock == book.stock.filter(entry => @thing.covers(entry)) and every user: Size? {
    @asked_by(user) == @thing.amounts_in(lines_of(user, book, accounts))
  }
}

pub spec fn Account.yields_its_thing(self) -> Bool {
  recipe = @recipe else return true
  recipe.name.key == @thing.name.key and @thing.is_measured_in(recipe.makes.unit)
}

// If the book has a recipe under its name, the account has that one, or else it's only in stock.
pub spec fn Account.has_its_recipe(self, book: Book) -> Bool {
  @yields_its_thing()
    and (@recipe == book.recipes.get(@thing.name.key) or (@recipe is none and @demands.is_empty()))
}

pub spec fn Account.has_users_before(self, at: Int) -> Bool {
  every demand in @demands {
    if demand.user is some(user) { user < at }
  }
}

pub spec fn have_accounts(entries: [Entry], accounts: [Account]) -> Bool {
  every entry in entries {
    any account in accounts { account.thing.covers(entry) }
  }
}

// No recipe has two accounts, and none calls for itself or for one that comes before it.
pub spec fn are_in_order(accounts: [Account]) -> Bool {
  every user in 0..accounts.size {
    every at in 0..=user {
      if accounts[user].recipe is some(recipe) and accounts[at].recipe is some(other) {
        not order.calls_for(recipe, other) and (at == user or recipe.name.key != other.name.key)
      }
    }
  }
}
