// Explains what the plan did with the stock, where that could come as a surprise.
import ./amount { Amount }
import ./ledger
import ./plan { Balance, Plan }
import ./wording { Style }

pub fn about_stock(plan: Plan, style: Style) -> List<Text> {
  var remarks = List<Text>()

  // One name has several balances if it's measured in ways that don't convert.
  for namesakes in plan.balances.chunks_by(balance => balance.name.key.folded[..]) {
    name = namesakes[0].name
    if namesakes.all(balance => balance.role is :unused) {
      remarks.push(
        "{name.text} is in stock, but no recipe mentions it. Is it spelled the same way?"
      )
    }

    lacking = namesakes.find_where(balance => is_short(balance))
    for balance in namesakes {
      if balance.role is :preparation and not balance.needed.is_zero() and not is_short(balance) {
        needed = style.write(Amount { value: balance.needed, unit: balance.unit }, :nearest)
        remarks.push("{name.text} needn't be made: the stock covers what's needed ({needed}).")
      }

      if lacking is some(at) and has_spare_stock(balance) {
        spare = style.write(Amount { value: balance.left_over, unit: balance.unit }, :down)
        advice = ledger.conversion_advice(name, namesakes[at].unit, balance.unit)
        remarks.push("Some {name.text} in stock ({spare}) couldn't be counted. {advice}")
      }
    }
  }

  remarks
}

fn is_short(balance: Balance) -> Bool { balance.stock.is_less_than(balance.needed) }

fn has_spare_stock(balance: Balance) -> Bool { balance.needed.is_less_than(balance.stock) }
