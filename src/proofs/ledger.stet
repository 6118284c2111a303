// Why a ledger that has been given every line has the right accounts.
part of ledger

// The lines in `asked` that are for `user`.
spec fn lines_asked_by(asked: [(Size?, Entry)], user: Size?) -> [Entry] {
  asked.filter(line => line.0 == user).map(line => line.1)
}

// Where a line's account is filed in `positions`.
spec fn heading(converters: Converters, entry: Entry) -> (NameKey, Measure) {
  (entry.name.key, converters.of(entry.name.key).base(entry.amount.unit.measure))
}

// Nothing that's settled before the first demand has changed since.
spec fn Ledger.keeps_setup(self, earlier: Ledger) -> Bool {
  identical(@converters, earlier.converters)
    and identical(@packets, earlier.packets)
    and @recipes == earlier.recipes
}

proof fn filed_lines_have_accounts(ledger: Ledger, entries: [Entry]) {
  require every entry in entries { ledger.positions.has(heading(ledger.converters, entry)) }
  claim have_accounts(entries, ledger.accounts)
}

// A demand stands for a line of its user's recipe, and that recipe comes first.
proof fn user_comes_first(ledger: Ledger, book: Book, at: Int, demand: Demand) {
  require 0 <= at < ledger.accounts.size, ledger.accounts[at].demands.has(demand)
  require ledger.accounts[at].holds_its_lines(book, ledger.accounts)
  require every user in 0..ledger.recipes.size {
    every earlier in 0..=user {
      not order.calls_for(ledger.recipes[user], ledger.recipes[earlier])
    }
  }

  claim if demand.user is some(user) { user < at }
}
