// Why a plan keeps its rules, given what each stage of `Plan.of` claims of its own result.
part of plan

proof fn plan_is_right(
  book: Book,
  accounts: List<Account>,
  scales: [Scale],
  pools: [Pool],
  outcomes: [Outcome],
  balances: [Balance],
  steps: [Step],
) {
  require accounts.size == scales.size == pools.size == outcomes.size == balances.size
  require accounts.size <= Size.max_items()

  // The accounts hold the book's lines.
  require are_in_order(accounts), have_accounts(book.stock, accounts)
  require every user: Size? { have_accounts(lines_of(user, book, accounts), accounts) }
  require every account in accounts {
    account.has_its_recipe(book)
      and account.holds_its_lines(book, accounts)
      and account.packet == account.thing.packet_in(book.packets)
      and is_faithful(account.thing.converter, book.conversions, account.thing.name.key)
  }

  require every later in 0..accounts.size {
    every at in 0..later { accounts[at].thing.is_apart_from(accounts[later].thing) }
  }

  // Each pool's numbers are its account's amounts and its packet, counted in one small part.
  require every at, account in accounts {
    holds_amounts(pools[at], account, scales[at].part(account.thing))
      and holds_packet(pools[at], account, scales[at].part(account.thing))
      and (not account.demands.is_empty()
        or (pools[at].wanted.value() == 0 and pools[at].uses.is_empty()))
  }

  // The outcomes settle the pools, and the balances and the steps report them.
  require every at, pool in pools {
    outcomes[at].needed.value() == batches.demand(pool, outcomes)
      and batches.is_balanced(pool, outcomes[at])
      and batches.is_thrifty(pool, outcomes[at])
      and batches.is_in_whole_packets(pool, outcomes[at])
  }

  require every at, account in accounts {
    balances[at].reports(account, pools[at], outcomes[at], scales[at].part(account.thing))
      and account.thing.is_measured_in(balances[at].unit)
  }

  require are_steps_from(0, steps, accounts, outcomes)

  claim follow_the_book(steps, book) and are_in_working_order(steps)
  claim every balance in balances {
    balance.adds_up(book, steps)
      and balance.is_enough(book, steps)
      and balance.is_thrifty(book, steps)
      and balance.is_in_whole_packets(book)
  }

  claim have_balances(book.stock + book.wanted + lines_in(steps) + yields_of(steps), balances)
  claim are_apart(balances)
  claim every balance in balances { balance.describes_its_thing(book) }

  steps_are_right(steps, book, accounts, outcomes, 0)

  prove every at, balance in balances {
    balance.adds_up(book, steps)
      and balance.is_enough(book, steps)
      and balance.is_thrifty(book, steps)
      and balance.is_in_whole_packets(book)
  } by {
    spec part = scales[at].part(accounts[at].thing)
    pool_stands_for_lines(book, steps, accounts, outcomes, at, pools[at], part)
    balance_is_right(balance, book, steps, accounts[at], pools[at], outcomes[at], part)
  }

  step_lines_have_accounts(steps, book, accounts)
  prove lines_of(none, book, accounts) == book.wanted
  prove have_accounts(book.stock + book.wanted + lines_in(steps) + yields_of(steps), accounts)
  prove every at, balance in balances { identical(balance.thing, accounts[at].thing) }
}
