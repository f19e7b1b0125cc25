// Divides an effect among the products that contribute most to it.
import ./effects { Effect, Split }
import ./money { Exact }

// What a part of an effect stands for. `others` holds how many products it sums up.
pub type Subject = whole | product(Text) | others(Int)

pub data Part { subject: Subject, amount: Exact }

// Returns the `top` largest contributions, up or down, and then one part for the rest.
pub fn break_out(splits: [Split], effect: Effect, top: Size) -> List<Part> {
  claim result.sum(part => part.amount) == effects.exact_total(splits, effect)

  var parts = contributions(splits, effect)

  // Volume is the same percentage of every product's revenue, so no product stands out in it.
  if top == 0 or effect == :volume or parts.is_empty() {
    return [Part { subject: :whole, amount: parts.sum(part => part.amount) }]
  }

  parts.sort_by(part => -part.amount.abs())

  // One product that's left over would take a step anyway, so it may as well have its name.
  if parts.size - 1 > top {
    rest = parts.split_off(top)
    parts.push(Part { subject: :others(rest.size), amount: rest.sum(part => part.amount) })
  }

  parts
}

fn contributions(splits: [Split], effect: Effect) -> List<Part> {
  claim result.sum(part => part.amount) == effects.exact_total(splits, effect)

  var parts = List<Part>()
  for split in splits {
    amount = split.of(effect)
    if amount != 0 { parts.push(Part { subject: :product(split.name), amount }) }
  }

  parts
}
