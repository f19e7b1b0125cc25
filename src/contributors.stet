// Divides an effect among the products that contribute most to it.
import ./effects { Effect, Split }
import ./money { Exact }

// What a part of an effect stands for. `others` holds how many products it sums up.
pub type Subject = whole | product(Text) | others(Int)

pub data Part { subject: Subject, amount: Exact }

spec fn magnitude(amount: Int) -> Int { max(amount, -amount) }

spec fn is_part_of(part: Part, split: Split, effect: Effect) -> Bool {
  part.subject is :product(name) and name == split.name and part.amount == split.of(effect)
}

spec fn is_contribution(part: Part, splits: [Split], effect: Effect) -> Bool {
  part.amount != 0 and any split in splits { is_part_of(part, split, effect) }
}

// A named part is all of that product's contribution, and no other is larger unless it's named too.
pub spec fn names_the_largest(parts: [Part], splits: [Split], effect: Effect) -> Bool {
  every part in parts {
    if part.subject is :product(_) {
      is_contribution(part, splits, effect) and every split in splits {
        if magnitude(split.of(effect)) > magnitude(part.amount) {
          any larger in parts { is_part_of(larger, split, effect) }
        }
      }
    }
  }
}

// How many of an effect's `count` contributors should be named.
pub spec fn named_count(count: Int, effect: Effect, top: Int) -> Int {
  if top == 0 or effect == :volume { 0 } else if count <= top + 1 { count } else { top }
}

// Returns the `top` largest contributions, up or down, and then one part for the rest.
pub fn break_out(splits: [Split], effect: Effect, top: Size) -> List<Part> {
  claim result.sum(part => part.amount) == effects.exact_total(splits, effect)

  claim every part in result {
    part.amount == 0 or any split in splits { split.of(effect) != 0 }
  }

  claim names_the_largest(result, splits, effect)

  // As many are named as were asked for, and the others are counted.
  spec count = splits.count(split => split.of(effect) != 0)
  claim result.size > 0
  claim result.count(part => part.subject is :product(_)) == named_count(count, effect, top)
  claim every part in result {
    if part.subject is :others(others) { others == count - top }
  }

  var parts = contributions(splits, effect)

  // Volume is the same percentage of every product's revenue, so no product stands out in it.
  if top == 0 or effect == :volume or parts.is_empty() {
    return [Part { subject: :whole, amount: parts.sum(part => part.amount) }]
  }

  parts.sort_by(part => -part.amount.abs())

  // One product that's left over would take a step anyway, so it may as well have its name.
  if parts.size - 1 > top {
    rest = parts.split_off(top)
    parts.push(Part { subject: :others(rest.size), amount: rest.sum(part => part.amount) })
  }

  parts
}

fn contributions(splits: [Split], effect: Effect) -> List<Part> {
  claim result.sum(part => part.amount) == effects.exact_total(splits, effect)
  claim result.size == splits.count(split => split.of(effect) != 0)
  claim every part in result { is_contribution(part, splits, effect) }
  claim every split in splits {
    split.of(effect) == 0 or any part in result { is_part_of(part, split, effect) }
  }

  var parts = List<Part>()
  for split in splits {
    amount = split.of(effect)
    if amount != 0 { parts.push(Part { subject: :product(split.name), amount }) }
  }

  parts
}
