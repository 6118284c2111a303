// Why a plan's steps are the book's recipes, in working order.
part of plan

// These are the steps for `accounts[from..]`, backward: one for each that has batches to make.
spec fn are_steps_from(from: Int, steps: [Step], accounts: [Account], outcomes: [Outcome]) -> Bool {
  decreases accounts.size - from

  if not (0 <= from < accounts.size == outcomes.size) { return steps.is_empty() }
  if accounts[from].recipe is some(recipe) and outcomes[from].batches.value() > 0 {
    steps.last() is some(step)
      and step.batches == outcomes[from].batches
      and step.scales(recipe)
      and are_steps_from(from + 1, steps[..steps.size - 1], accounts, outcomes)
  } else {
    are_steps_from(from + 1, steps, accounts, outcomes)
  }
}

proof fn steps_are_right(
  steps: [Step],
  book: Book,
  accounts: [Account],
  outcomes: [Outcome],
  from: Int,
) {
  require 0 <= from <= accounts.size == outcomes.size,
    are_steps_from(from, steps, accounts, outcomes)
  require are_in_order(accounts), every account in accounts { account.has_its_recipe(book) }
  claim every step in steps {
    any at in from..accounts.size { accounts[at].recipe is some(recipe) and step.scales(recipe) }
  }

  claim follow_the_book(steps, book) and are_in_working_order(steps)
  decreases accounts.size - from

  if from == accounts.size { return }
  if accounts[from].recipe is some(recipe) and outcomes[from].batches.value() > 0 {
    earlier = steps[..steps.size - 1]
    last = steps[steps.size - 1]
    steps_are_right(earlier, book, accounts, outcomes, from + 1)
    prove every step in earlier {
      not order.calls_for(step.scaled, last.scaled) and step.scaled.name.key != last.scaled.name.key
    }
  } else {
    steps_are_right(steps, book, accounts, outcomes, from + 1)
  }
}

proof fn step_lines_have_accounts(steps: [Step], book: Book, accounts: List<Account>) {
  require accounts.size <= Size.max_items()
  require every step in steps {
    any at in 0..accounts.size { accounts[at].recipe is some(recipe) and step.scales(recipe) }
  }

  require every account in accounts { account.yields_its_thing() }
  require every user: Size? { have_accounts(lines_of(user, book, accounts), accounts) }
  claim have_accounts(lines_in(steps), accounts) and have_accounts(yields_of(steps), accounts)

  prove every step in steps { have_accounts(step.scaled.ingredients, accounts) } by {
    prove every at, account in accounts {
      if account.recipe is some(recipe) and step.scales(recipe) {
        have_accounts(step.scaled.ingredients, accounts)
      }
    } by {
      prove have_accounts(lines_of(at, book, accounts), accounts)
    }
  }
}
