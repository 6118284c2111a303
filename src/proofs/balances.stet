// Why each balance agrees with the book and the steps. Every total is shown to be some whole number
// of the account's `part`, and `settle_all` has proved the rules for those numbers.
part of plan

proof fn totals_join(thing: Thing, first: [Amount], second: [Amount]) {
  claim thing.total(first + second) == thing.total(first).plus(thing.total(second))

  if second.last() is some(last) {
    rest = second[..second.size - 1]
    totals_join(thing, first, rest)
    ratio.sums_regroup(thing.total(first), thing.total(rest), thing.worth(last))
  }
}

proof fn counts_join(
  thing: Thing,
  first: [Entry],
  second: [Entry],
  in_first: Int,
  in_second: Int,
  part: Ratio,
) {
  require thing.total_in(first).is_multiple(in_first, part),
    thing.total_in(second).is_multiple(in_second, part)
  claim thing.total_in(first + second).is_multiple(in_first + in_second, part)

  prove thing.amounts_in(first + second) == thing.amounts_in(first) + thing.amounts_in(second)

  totals_join(thing, thing.amounts_in(first), thing.amounts_in(second))
  ratio.multiples_add(thing.total_in(first), thing.total_in(second), in_first, in_second, part)
}

proof fn worth_scales(thing: Thing, scaled: Amount, amount: Amount, batches: Nat) {
  require is_times(scaled, amount, batches)
  claim thing.worth(scaled).equals(thing.worth(amount).times(ratio.whole(batches.value())))

  converter.worth_is_proportional(thing.converter, amount)
  ratio.products_scale(
    scaled.value.exact(),
    amount.value.exact(),
    ratio.whole(batches.value()),
    thing.converter.worth_of_one(amount.unit),
  )
}

proof fn total_scales(thing: Thing, scaled: [Entry], lines: [Entry], batches: Nat) {
  require scaled.size == lines.size
  require every at, entry in lines {
    scaled[at].name == entry.name and is_times(scaled[at].amount, entry.amount, batches)
  }

  claim thing.total_in(scaled).equals(thing.total_in(lines).times(ratio.whole(batches.value())))

  if lines.is_empty() { return }
  at = lines.size - 1
  total_scales(thing, scaled[..at], lines[..at], batches)
  if thing.covers(lines[at]) {
    prove thing.amounts_in(scaled) == thing.amounts_in(scaled[..at]) + [scaled[at].amount]
    prove thing.amounts_in(lines) == thing.amounts_in(lines[..at]) + [lines[at].amount]
    worth_scales(thing, scaled[at].amount, lines[at].amount, batches)
    ratio.sums_scale(
      thing.total_in(scaled[..at]),
      thing.total_in(lines[..at]),
      thing.worth(scaled[at].amount),
      thing.worth(lines[at].amount),
      batches.value(),
    )
  } else {
    prove thing.amounts_in(scaled) == thing.amounts_in(scaled[..at])
    prove thing.amounts_in(lines) == thing.amounts_in(lines[..at])
  }
}

// What the batches of the accounts from `from` on take from a pool.
spec fn taken_from(from: Int, uses: [Use], outcomes: [Outcome]) -> Int {
  uses.sum(use => if use.user >= from { batches.taken_by(use, outcomes) } else { 0 })
}

proof fn one_more_user(from: Int, uses: [Use], outcomes: [Outcome]) {
  require 0 <= from < outcomes.size
  claim taken_from(from, uses, outcomes)
    == taken_from(from + 1, uses, outcomes)
      + outcomes[from].batches.value() * per_batch_of(from, uses)

  if not uses.is_empty() { one_more_user(from, uses[..uses.size - 1], outcomes) }
}

// The steps' lines call for just what the pool's users take.
proof fn steps_take_from_pool(
  from: Int,
  steps: [Step],
  accounts: List<Account>,
  outcomes: [Outcome],
  thing: Thing,
  uses: [Use],
  part: Ratio,
) {
  require 0 <= from <= accounts.size == outcomes.size,
    part.bottom > 0,
    are_steps_from(from, steps, accounts, outcomes)
  require every user, account in accounts {
    if account.recipe is some(recipe) {
      thing.total_in(recipe.ingredients).is_multiple(per_batch_of(user, uses), part)
    } else {
      outcomes[user].batches.value() == 0
    }
  }

  claim thing.total_in(lines_in(steps)).is_multiple(taken_from(from, uses, outcomes), part)
  decreases accounts.size - from

  if from == accounts.size { return }

  one_more_user(from, uses, outcomes)
  count = outcomes[from].batches
  if accounts[from].recipe is some(recipe) and count.value() > 0 {
    earlier = steps[..steps.size - 1]
    scaled = steps[steps.size - 1].scaled.ingredients
    steps_take_from_pool(from + 1, earlier, accounts, outcomes, thing, uses, part)
    total_scales(thing, scaled, recipe.ingredients, count)
    ratio.multiples_scale(
      thing.total_in(scaled),
      thing.total_in(recipe.ingredients),
      count.value(),
      per_batch_of(from, uses),
      part,
    )
    counts_join(
      thing,
      lines_in(earlier),
      scaled,
      taken_from(from + 1, uses, outcomes),
      count.value() * per_batch_of(from, uses),
      part,
    )
  } else {
    steps_take_from_pool(from + 1, steps, accounts, outcomes, thing, uses, part)
  }
}

// Only an account's own step makes any of its thing.
proof fn only_its_step_yields(
  from: Int,
  steps: [Step],
  accounts: [Account],
  outcomes: [Outcome],
  at: Int,
) {
  require 0 <= from <= accounts.size == outcomes.size, 0 <= at < accounts.size
  require are_steps_from(from, steps, accounts, outcomes), are_in_order(accounts)
  require every account in accounts { account.yields_its_thing() }
  require every other, account in accounts {
    other == at or account.thing.is_apart_from(accounts[at].thing)
  }

  spec made = accounts[at].thing.amounts_in(yields_of(steps))
  claim if from <= at and accounts[at].recipe is some(recipe) and outcomes[at].batches.value() > 0 {
    made.size == 1 and is_times(made[0], recipe.makes, outcomes[at].batches)
  } else {
    made.is_empty()
  }

  decreases accounts.size - from

  if from == accounts.size { return }
  if accounts[from].recipe is not none and outcomes[from].batches.value() > 0 {
    earlier = steps[..steps.size - 1]
    only_its_step_yields(from + 1, earlier, accounts, outcomes, at)
  } else {
    only_its_step_yields(from + 1, steps, accounts, outcomes, at)
  }
}

// The balance's figures are those of the pool and its outcome.
spec fn Balance.reports(self, account: Account, pool: Pool, outcome: Outcome, part: Ratio) -> Bool {
  identical(@thing, account.thing)
    and @name == account.thing.name
    and part.top > 0
    and part.bottom > 0
    and @worth(@needed).is_multiple(outcome.needed.value(), part)
    and @worth(@stock).is_multiple(pool.stock.value(), part)
    and @worth(@bought).is_multiple(outcome.bought.value(), part)
    and @worth(@left_over).is_multiple(outcome.left_over.value(), part)
    and @bought.is_zero() == (outcome.bought.value() == 0)
    and @left_over.is_zero() == (outcome.left_over.value() == 0)
    and if account.packet is some(packet) {
      @unit == packet.unit and @packets == Packets { size: packet, count: outcome.packets }
    } else {
      @packets is none
    }
}

// The book's and the steps' lines about one thing come to the numbers in its pool and its outcome.
spec fn lines_match_pool(
  thing: Thing,
  book: Book,
  steps: [Step],
  pool: Pool,
  outcome: Outcome,
  part: Ratio,
) -> Bool {
  thing.total_in(book.stock).is_multiple(pool.stock.value(), part)
    and thing.total_in(book.wanted + lines_in(steps)).is_multiple(outcome.needed.value(), part)
    and thing.total_in(book.stock + yields_of(steps))
      .is_multiple(batches.supply(pool, outcome) - outcome.bought.value(), part)
    and (outcome.bought.value() == 0 or not book.recipes.has(thing.name.key))
    and (thing.amounts_in(yields_of(steps)).is_empty()
      or (outcome.batches.value() > 0
        and pool.batch_size is some(size)
        and book.recipes.get(thing.name.key) is some(recipe)
        and thing.worth(recipe.makes).is_multiple(size.value(), part)))
}

proof fn pool_stands_for_lines(
  book: Book,
  steps: [Step],
  accounts: List<Account>,
  outcomes: [Outcome],
  at: Int,
  pool: Pool,
  part: Ratio,
) {
  require 0 <= at < accounts.size == outcomes.size, accounts.size <= Size.max_items()
  require part.top > 0, part.bottom > 0
  require are_steps_from(0, steps, accounts, outcomes), are_in_order(accounts)
  require every other, account in accounts {
    account.has_its_recipe(book)
      and (account.recipe is not none or outcomes[other].batches.value() == 0)
      and (other == at or account.thing.is_apart_from(accounts[at].thing))
  }

  require accounts[at].holds_its_lines(book, accounts), holds_amounts(pool, accounts[at], part)
  require outcomes[at].needed.value() == batches.demand(pool, outcomes)
  require batches.is_balanced(pool, outcomes[at]), batches.is_thrifty(pool, outcomes[at])
  require batches.is_in_whole_packets(pool, outcomes[at])
  require not accounts[at].demands.is_empty() or batches.demand(pool, outcomes) == 0
  claim lines_match_pool(accounts[at].thing, book, steps, pool, outcomes[at], part)

  thing = accounts[at].thing
  count = outcomes[at].batches
  prove thing.total_in(book.stock).is_multiple(pool.stock.value(), part)
  prove thing.total_in(book.wanted).is_multiple(pool.wanted.value(), part) by {
    prove accounts[at].asked_by(none) == thing.amounts_in(book.wanted)
  }

  prove every user, account in accounts {
    if account.recipe is some(recipe) {
      thing.total_in(recipe.ingredients).is_multiple(per_batch_of(user, pool.uses), part)
    }
  } by {
    prove accounts[at].asked_by(user) == thing.amounts_in(lines_of(user, book, accounts))
  }

  steps_take_from_pool(0, steps, accounts, outcomes, thing, pool.uses, part)
  prove batches.demand(pool, outcomes) == pool.wanted.value() + taken_from(0, pool.uses, outcomes)
  counts_join(
    thing,
    book.wanted,
    lines_in(steps),
    pool.wanted.value(),
    taken_from(0, pool.uses, outcomes),
    part,
  )

  only_its_step_yields(0, steps, accounts, outcomes, at)
  made = thing.amounts_in(yields_of(steps))
  if accounts[at].recipe is some(recipe) and pool.batch_size is some(size) and count.value() > 0 {
    worth_scales(thing, made[0], recipe.makes, count)
    ratio.multiples_scale(
      thing.worth(made[0]),
      thing.worth(recipe.makes),
      count.value(),
      size.value(),
      part,
    )
    ratio.multiples_add(ratio.whole(0), thing.worth(made[0]), 0, count.value() * size.value(), part)
    prove thing.total(made) == ratio.whole(0).plus(thing.worth(made[0]))
    counts_join(
      thing,
      book.stock,
      yields_of(steps),
      pool.stock.value(),
      count.value() * size.value(),
      part,
    )
  } else {
    counts_join(thing, book.stock, yields_of(steps), pool.stock.value(), 0, part)
  }
}

proof fn balance_is_right(
  balance: Balance,
  book: Book,
  steps: [Step],
  account: Account,
  pool: Pool,
  outcome: Outcome,
  part: Ratio,
) {
  require balance.reports(account, pool, outcome, part),
    lines_match_pool(account.thing, book, steps, pool, outcome, part)
  require batches.is_balanced(pool, outcome), batches.is_thrifty(pool, outcome)
  require batches.is_in_whole_packets(pool, outcome)
  require account.packet == account.thing.packet_in(book.packets), holds_packet(pool, account, part)
  claim balance.adds_up(book, steps)
    and balance.is_enough(book, steps)
    and balance.is_thrifty(book, steps)
  claim balance.is_in_whole_packets(book)

  thing = account.thing
  (needed, bought, left_over) =
    (outcome.needed.value(), outcome.bought.value(), outcome.left_over.value())
  called_for = thing.total_in(book.wanted + lines_in(steps))
  on_hand = thing.total_in(book.stock + yields_of(steps))
  supply = on_hand.plus(balance.worth(balance.bought))
  ratio.same_multiples_are_equal(
    thing.total_in(book.stock),
    balance.worth(balance.stock),
    pool.stock.value(),
    part,
  )

  // The need and what's called for are the same number of parts.
  ratio.same_multiples_are_equal(called_for, balance.worth(balance.needed), needed, part)
  ratio.multiples_add(
    on_hand,
    balance.worth(balance.bought),
    needed + left_over - bought,
    bought,
    part,
  )
  ratio.multiples_compare(supply, called_for, needed + left_over, needed, part)
  if account.packet is some(packet) and pool.packet_size is some(size) {
    ratio.multiples_compare(
      balance.worth(balance.left_over),
      thing.worth(packet),
      left_over,
      size.value(),
      part,
    )

    count = outcome.packets.value()
    in_packets = thing.worth(packet).times(ratio.whole(count))
    ratio.multiples_scale(in_packets, thing.worth(packet), count, size.value(), part)

    // The packets and what's bought are the same number of parts.
    ratio.same_multiples_are_equal(in_packets, balance.worth(balance.bought), bought, part)
  }

  if not thing.amounts_in(yields_of(steps)).is_empty()
      and pool.batch_size is some(size)
      and book.recipes.get(thing.name.key) is some(recipe) {
    ratio.multiples_compare(
      balance.worth(balance.left_over),
      thing.worth(recipe.makes),
      left_over,
      size.value(),
      part,
    )
  }
}
