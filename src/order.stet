// Puts recipes in an order in which they can be made.
import graph { Graph }
import ./book { Book, Recipe }

// These are the book's recipes, each once.
pub spec fn lists_each_once(recipes: [Recipe], book: Book) -> Bool {
  (every recipe in recipes { book.recipes.get(recipe.name.key) == recipe })
    and (every key, _ in book.recipes {
      any recipe in recipes { recipe.name.key == key }
    })
    and recipes.all_distinct(recipe => recipe.name.key)
}

pub spec fn calls_for(user: Recipe, preparation: Recipe) -> Bool {
  any entry in user.ingredients { entry.name.key == preparation.name.key }
}

// Returns all of the book's recipes, each after those that go into it.
pub fn working_order(book: Book) -> List<Recipe> {
  claim if succeeds { lists_each_once(result, book) }
  claim if succeeds {
    every user in 0..result.size {
      every later in user..result.size { not calls_for(result[user], result[later]) }
    }
  }

  recipes = book.recipes.values()
  calls = Graph.from_edges(recipes.size, calls_among(book, recipes))
    else panic("the calls are between the book's recipes")
  positions = calls.reverse_toposort() catch cycle {
    first = recipes[cycle.nodes[0]]
    chain = cycle.nodes.map(position => "{recipes[position].name.text} -> ").join("")
    fail first.place.problem("{first.name.text} calls for itself: {chain}{first.name.text}")
  }

  // The order has every position and is no longer than that, so it has none twice.
  proof pigeonhole(range_list(0, recipes.size), n => u32.wrap(n), positions)
  prove every user in 0..positions.size {
    every later in user..positions.size {
      not calls.has_edge(Int(positions[user]), positions[later])
    }
  }

  prove every user, recipe in recipes {
    every at, preparation in recipes {
      if calls_for(recipe, preparation) { calls.has_edge(user, u32.wrap(at)) }
    }
  }

  positions.map(position => recipes[position])
}

// Pairs each recipe's position in the book with that of each preparation that it calls for.
fn calls_among(book: Book, recipes: [Recipe]) -> List<(Int, Int)> {
  claim every user, recipe in recipes {
    every entry in recipe.ingredients {
      if book.recipes.position(entry.name.key) is some(at) { result.has((user, at)) }
    }
  }

  var calls = List<(Int, Int)>()
  for user, recipe in recipes {
    for entry in recipe.ingredients {
      if book.recipes.position(entry.name.key) is some(at) { calls.push((user, at)) }
    }
  }

  calls
}
