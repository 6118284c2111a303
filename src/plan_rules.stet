// The rules that `Plan.of` is proved to keep. They speak only of the book and the finished plan,
// and not of the accounts and pools by which it's worked out.
part of plan

// `scaled` is exactly `batches` times `amount`, in the same unit.
spec fn is_times(scaled: Amount, amount: Amount, batches: Nat) -> Bool {
  scaled.unit == amount.unit
    and scaled.value.exact().equals(amount.value.exact().times(ratio.whole(batches.value())))
}

// The step has the recipe's lines and no others, and only their amounts and its yield differ.
spec fn Step.scales(self, recipe: Recipe) -> Bool {
  @scaled.name == recipe.name
    and @scaled.method == recipe.method
    and @scaled.takes == recipe.takes
    and is_times(@scaled.makes, recipe.makes, @batches)
    and @scaled.ingredients.size == recipe.ingredients.size
    and every at, entry in recipe.ingredients {
      @scaled.ingredients[at].name == entry.name
        and is_times(@scaled.ingredients[at].amount, entry.amount, @batches)
    }
}

// Each step is one of the book's recipes, exactly scaled to one or more whole batches.
spec fn follow_the_book(steps: [Step], book: Book) -> Bool {
  every step in steps {
    step.batches.value() > 0
      and book.recipes.get(step.scaled.name.key) is some(recipe)
      and step.scales(recipe)
  }
}

// No recipe is made twice, and no step calls for what it or a later step makes.
pub spec fn are_in_working_order(steps: [Step]) -> Bool {
  every later in 0..steps.size {
    every at in 0..=later {
      not order.calls_for(steps[at].scaled, steps[later].scaled)
        and (at == later or steps[at].scaled.name.key != steps[later].scaled.name.key)
    }
  }
}

// All the lines of all the steps.
spec fn lines_in(steps: [Step]) -> [Entry] { steps.flat_map(step => step.scaled.ingredients) }

spec fn Step.yield_line(self) -> Entry {
  Entry { place: @scaled.place, name: @scaled.name, amount: @scaled.makes }
}

spec fn yields_of(steps: [Step]) -> [Entry] { steps.map(step => step.yield_line()) }

spec fn Balance.worth(self, figure: Fraction) -> Ratio {
  @thing.worth(Amount { value: figure, unit: @unit })
}

// The stock is that in the book, the need is what's wanted plus what the steps call for, and
// stock + made + bought = needed + left over.
spec fn Balance.adds_up(self, book: Book, steps: [Step]) -> Bool {
  @worth(@stock).equals(@thing.total_in(book.stock))
    and @worth(@needed).equals(@thing.total_in(book.wanted + lines_in(steps)))
    and @supply(book, steps).equals(@worth(@needed).plus(@worth(@left_over)))
}

spec fn Balance.supply(self, book: Book, steps: [Step]) -> Ratio {
  @thing.total_in(book.stock + yields_of(steps)).plus(@worth(@bought))
}

// A cook who buys what's listed has enough for every step and for the shelf.
spec fn Balance.is_enough(self, book: Book, steps: [Step]) -> Bool {
  not @supply(book, steps).is_less_than(@thing.total_in(book.wanted + lines_in(steps)))
}

// Less than one of its packets is left over, or if it has none, nothing is.
spec fn Balance.has_little_left(self, book: Book) -> Bool {
  packet = @thing.packet_in(book.packets) else return @left_over.is_zero()
  @worth(@left_over).is_less_than(@thing.worth(packet))
}

// What's bought has no recipe, and no less would do. Of what's made, less than a batch is left
// over.
spec fn Balance.is_thrifty(self, book: Book, steps: [Step]) -> Bool {
  is_made = not @thing.amounts_in(yields_of(steps)).is_empty()
  (@bought.is_zero() or (@has_little_left(book) and not book.recipes.has(@name.key)))
    and (not is_made
      or (book.recipes.get(@name.key) is some(recipe)
        and @worth(@left_over).is_less_than(@thing.worth(recipe.makes))))
}

// If a packet counts for the thing, the totals are in its unit, and what's bought is exactly the
// count of it that's listed. Otherwise no packet is listed.
spec fn Balance.is_in_whole_packets(self, book: Book) -> Bool {
  packet = @thing.packet_in(book.packets) else return @packets is none
  @unit == packet.unit
    and @packets is some(packets)
    and packets.size == packet
    and @worth(@bought).equals(@thing.worth(packet).times(ratio.whole(packets.count.value())))
}

// The balance has its thing's name and one of its units, and converts as the book says.
spec fn Balance.describes_its_thing(self, book: Book) -> Bool {
  @name == @thing.name
    and @thing.is_measured_in(@unit)
    and is_faithful(@thing.converter, book.conversions, @name.key)
}

spec fn have_balances(entries: [Entry], balances: [Balance]) -> Bool {
  every entry in entries {
    any balance in balances { balance.thing.covers(entry) }
  }
}

spec fn are_apart(balances: [Balance]) -> Bool {
  every at, balance in balances {
    every other_at, other in balances { at == other_at or balance.thing.is_apart_from(other.thing) }
  }
}
