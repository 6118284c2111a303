import server/scenarios
import ./helpers { book_of }
import ./main { expect_mistake }

// Each pair is a recipe's name and its ingredients.
fn order_of(recipes: [(Str, Str)]) -> Text {
  var text = ""
  for (name, ingredients) in recipes {
    text.add("recipe {name}\n makes 1\n")
    for ingredient in ingredients.words() { text.add(" {ingredient}: 1\n") }
  }

  order = working_order(book_of(text)) catch problem { return problem.text() }
  order.map(recipe => recipe.name.text).join(" ")
}

expect order_of([]) == ""

test "a shared preparation comes once, before all that use it" {
  expect order_of([
    ("makdous", "filling oil"),
    ("filling", "walnuts paste"),
    ("labneh", "paste"),
    ("paste", "peppers"),
  ]) == "paste filling makdous labneh"
}

test "a preparation comes first, and a circle is found, whatever their case" {
  expect order_of([("makdous", "Filling"), ("FILLING", "paste"), ("Paste", "peppers")])
    == "Paste FILLING makdous"
  expect order_of([("Laban", "milk LABAN")]) == "f:1: Laban calls for itself: Laban -> Laban"
}

test "unrelated recipes keep the order that they were written in" {
  expect order_of([("b", "x"), ("c", "x"), ("a", "x")]) == "b c a"
}

test "a recipe that leads back to itself is refused" {
  expect order_of([("laban", "milk laban")]) == "f:1: laban calls for itself: laban -> laban"
  expect order_of([("a", "b"), ("b", "c"), ("c", "d"), ("d", "b")])
    == "f:4: b calls for itself: b -> c -> d -> b"
}

test "a recipe can't lead back to itself, even with some in stock" with scenarios {
  text = """
    recipe kishk
      makes 1 kg
      laban: 2 kg
    recipe laban
      makes 2 kg
      milk: 2 l
      laban: 100 g
    want
      kishk: 1 kg
    stock
      laban: 500 g
    """
  expect_mistake(text, "book.txt:4: laban calls for itself: laban -> laban")
}
