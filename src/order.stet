// Puts recipes in an order in which they can be made.
import graph
import ./book { Book, Recipe }

// Returns all of the book's recipes, each after those that go into it.
pub fn working_order(book: Book) -> List<Recipe> {
  recipes = book.recipes.values()
  calls_for = graph.Graph.of(recipes, (edges, recipe) => {
    edges.add_all(recipe.ingredients.filter_map(entry => book.recipes.position(entry.name.key)))
  })

  positions = calls_for.reverse_toposort() catch cycle {
    first = recipes[cycle.nodes[0]]
    chain = cycle.nodes.map(position => "{recipes[position].name.text} -> ").join("")
    fail first.place.problem("{first.name.text} calls for itself: {chain}{first.name.text}")
  }

  positions.map(position => recipes[position])
}
