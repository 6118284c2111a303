import ./book { Book }

const pickles = """
  recipe pickles
    makes 2 jars
    salt: 2 tbsp
  want
    pickles: 2 jars
  stock

  """

fn remarks_on(stock: Str) -> List<Text> {
  about_stock(Plan.of(Book.read([("f", pickles + stock)])), :kitchen)
}

test "stock that's simply used needs no remark" {
  expect remarks_on(each("", " salt: 1 cup", " salt: 1 tsp\n pickles: 1 jar")) == []
}

test "stock that doesn't convert is pointed out, if it would have helped" {
  expect remarks_on(" salt: 1 kg") == [
    "Some salt in stock (1 kg) couldn't be counted. Add `salt: 1 tbsp = ? kg` under `conversions`.",
  ]
  expect remarks_on(" pickles: 1 l") == [
    "Some pickles in stock (1 l) couldn't be counted. Add `pickles: 1 jar = ? l` under `conversions`.",
  ]
  expect remarks_on(" SALT: 1 kg") == remarks_on(" salt: 1 kg")
  expect remarks_on(" salt: 1 kg\n salt: 1 cup") == []
  expect remarks_on(" salt: 1 kg\nconversions\n salt: 1 tbsp = 18 g") == []
}

expect remarks_on(" slat: 1 kg")
  == ["slat is in stock, but no recipe mentions it. Is it spelled the same way?"]

expect remarks_on(" pickles: 2 jars")
  == ["pickles needn't be made: the stock covers what's needed (2 jars)."]
