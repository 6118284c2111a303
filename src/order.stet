// Puts recipes in an order in which they can be made.
import graph { Graph }
import ./book { Book, Recipe }
import ./names { NameKey }

// These are the book's recipes, each once.
pub spec fn lists_each_once(recipes: [Recipe], book: Book) -> Bool {
  (every recipe in recipes { book.recipes.get(recipe.name.key) == recipe })
    and (every key, _ in book.recipes {
      any recipe in recipes { recipe.name.key == key }
    })
    and recipes.all_distinct(recipe => recipe.name.key)
}

pub spec fn calls_for(user: Recipe, preparation: Recipe) -> Bool {
  any entry in user.ingredients { entry.name.key == preparation.name.key }
}

// Returns all of the book's recipes, each after those that go into it.
pub fn working_order(book: Book) -> List<Recipe> {
  claim if succeeds { lists_each_once(result, book) }
  claim if succeeds {
    every user in 0..result.size {
      every later in user..result.size { not calls_for(result[user], result[later]) }
    }
  }

  recipes = book.recipes.values()
  calls = graph_of(book, calls_among(book))
  positions = calls.reverse_toposort() catch cycle {
    first = recipes[cycle.nodes[0]]
    chain = cycle.nodes.map(position => "{recipes[position].name.text} -> ").join("")
    fail first.place.problem("{first.name.text} calls for itself: {chain}{first.name.text}")
  }

  // The order has every position and is no longer than that, so it has none twice.
  proof pigeonhole(range_list(0, recipes.size), n => u32.wrap(n), positions)
  prove every user in 0..positions.size {
    every later in user..positions.size {
      not calls.has_edge(Int(positions[user]), positions[later])
    }
  }

  prove every user, recipe in recipes {
    every at, preparation in recipes {
      if calls_for(recipe, preparation) { calls.has_edge(user, u32.wrap(at)) }
    }
  }

  positions.map(position => recipes[position])
}

// Puts some of the recipes in the working order that they'd have if the book had no others.
pub fn among(book: Book, keys: Set<NameKey>) -> Set<NameKey> {
  is_kept = book.recipes.map((key, _) => keys.has(key))
  calls = calls_among(book).filter(((user, at)) => is_kept[user] and is_kept[at])
  positions = graph_of(book, calls).reverse_toposort() catch _ { panic("the book has an order") }

  var in_order = Set<NameKey>()
  for position in positions {
    if is_kept[position] { in_order.add(book.recipes.key_at(position)) }
  }

  in_order
}

fn graph_of(book: Book, calls: [(Int, Int)]) -> Graph {
  Graph.from_edges(book.recipes.size, calls) else panic("the calls are between the book's recipes")
}

// Pairs each recipe's position in the book with that of each preparation that it calls for.
fn calls_among(book: Book) -> List<(Int, Int)> {
  claim every user, recipe in book.recipes.values() {
    every entry in recipe.ingredients {
      if book.recipes.position(entry.name.key) is some(at) { result.has((user, at)) }
    }
  }

  var calls = List<(Int, Int)>()
  for user in 0..book.recipes.size {
    for entry in book.recipes.value_at(user).ingredients {
      if book.recipes.position(entry.name.key) is some(at) { calls.push((user, at)) }
    }
  }

  calls
}
