import ./helpers { page_of, rows_under }

// The peel starts on the 1st, and the jam on the 4th.
const jam = """
  recipe jam
    makes 1
    Sugar: 1 cup
    peel: 1
      makes 1
      takes 3 days
      sugar: 1/3 kg
  want
    jam: 2
  calendar
    from 2027-09-01

  """

const fresh = "market\n SUGAR: 2027-09-01 to 2027-09-30\n"
const converted = "conversions\n sugar: 1 cup = 200 g\n"

// Each begins with its day of the month.
fn purchases_in(text: Str) -> List<Text> {
  var bought = List<Text>(), day = ""
  for line in rows_under("CALENDAR", page_of(text, :exact)) {
    if line.cut_text("2027-09-") is (_, some(number)) and not line.starts_with(" ") { day = number }
    if line.strip_prefix("   buy ") is some(what) { bought.push("{day} {what}") }
  }

  bought
}

test "each line of the list is bought by itself, in its own spelling and unit" {
  expect purchases_in(jam + each("", fresh)) == ["01 sugar: 2/3 kg", "04 Sugar: 2 cups"]
}

test "uses that convert are one line, and only a fresh one is split" {
  expect purchases_in(jam + converted) == ["01 sugar: 1 1/15 kg"]
  expect purchases_in(jam + converted + fresh) == ["01 sugar: 2/3 kg", "04 sugar: 2/5 kg"]
}

test "stock that just covers the first day puts off the shopping" {
  stock = "stock\n sugar: 3 1/3 cups\n"
  expect purchases_in(jam + converted + stock + each("", fresh)) == ["04 sugar: 2 cups"]
}

test "a fresh thing's packets are bought as they run out, and any other's all at once" {
  expect purchases_in(jam + converted + "packets\n sugar: 250 g\n") == ["01 sugar: 1250 g"]
  start = jam + converted + fresh + "packets\n sugar: "
  expect purchases_in(start + "250 g") == ["01 sugar: 750 g", "04 sugar: 500 g"]
  expect purchases_in(start + "4/7 kg") == ["01 sugar: 1 1/7 kg"]
  expect purchases_in(start + "1 kg\nstock\n sugar: 4 cups") == ["04 sugar: 1 kg"]
}

test "a line that doesn't convert to the packet is bought as if there were none" {
  expect purchases_in(jam + each("", fresh) + "packets\n sugar: 3 cups")
    == ["01 sugar: 2/3 kg", "04 Sugar: 3 cups"]
}
