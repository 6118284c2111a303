// What the family's files say: recipes, conversions, the jars wanted, the stock, packets and dates.
// `Book.read`, in book_sections.stet, is the only way to fill one.
part book_sections

import big { Nat }
import ./amount { Amount }
import ./days { Day, Week }
import ./names { Name, NameKey }
import ./problem { Place }

// A line such as "walnuts: 250 g".
pub data Entry { place: Place, name: Name, amount: Amount }

// A line such as "olive oil: 1 l = 920 g".
pub data Conversion { place: Place, name: Name, left: Amount, right: Amount }

// A line such as "takes 7 days".
pub data Wait { place: Place, days: Nat }

// The amounts are for one batch, and the wait is for any number of them.
pub data Recipe {
  place: Place,
  name: Name,
  makes: Amount,
  takes: Wait?,
  ingredients: List<Entry>,
  method: List<Text>,
}

// A line such as "figs: 2027-08-01 to 2027-09-15". It's sold on both of those days.
pub data Market { place: Place, name: Name, first: Day, last: Day }

// The season's first day, and the family's working days.
pub data Calendar { from: Day, week: Week }

pub type Book {
  pub readonly recipes: Map<NameKey, Recipe> = Map(),
  pub readonly conversions: List<Conversion> = [],
  pub readonly wanted: List<Entry> = [],
  pub readonly stock: List<Entry> = [],
  pub readonly packets: Map<NameKey, Entry> = Map(),
  pub readonly calendar: Calendar? = none,
  pub readonly markets: Map<NameKey, Market> = Map(),
}
  claim every key, recipe in @recipes { recipe.name.key == key }
