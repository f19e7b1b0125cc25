// Divides an effect among the products that contribute most to it.
import ./effects { Effect, Split }
import ./money { Exact }

// What a part of an effect stands for. `others` holds how many products it sums up.
pub type Subject = whole | product(Text) | others(Int)

pub data Part { subject: Subject, amount: Exact }

spec fn is_part_of(part: Part, split: Split, effect: Effect) -> Bool {
  part.subject is :product(name) and name == split.name and part.amount == split.of(effect)
}

// A named part is all of that product's contribution, and no other is larger unless it's named too.
pub spec fn names_the_largest(parts: [Part], splits: [Split], effect: Effect) -> Bool {
  every part in parts {
    if part.subject is :product(_) {
      any own in splits {
        is_part_of(part, own, effect) and own.size_of(effect) != 0 and every split in splits {
          if split.size_of(effect) > own.size_of(effect) {
            any larger in parts { is_part_of(larger, split, effect) }
          }
        }
      }
    }
  }
}

// How many of an effect's `count` contributors should be named.
pub spec fn named_count(count: Int, effect: Effect, top: Int) -> Int {
  if top == 0 or effect == :volume { 0 } else if count <= top + 1 { count } else { top }
}

// Returns the `top` largest contributions, up or down, and then one part for the rest.
pub fn break_out(splits: [Split], effect: Effect, top: Size) -> List<Part> {
  claim result.sum(part => part.amount) == effects.exact_total(splits, effect)

  claim every part in result {
    part.amount == 0 or any split in splits { split.of(effect) != 0 }
  }

  claim names_the_largest(result, splits, effect)

  // As many are named as were asked for, and the others are counted.
  spec count = splits.count(split => split.size_of(effect) != 0)
  claim result.size > 0
  claim result.count(part => part.subject is :product(_)) == named_count(count, effect, top)
  claim every part in result {
    if part.subject is :others(others) { others == count - top }
  }

  var ranked = contributors_to(splits, effect)

  // Volume is the same percentage of every product's revenue, so no product stands out in it.
  if top == 0 or effect == :volume or ranked.is_empty() {
    return [Part { subject: :whole, amount: ranked.sum(split => split.of(effect)) }]
  }

  ranked.sort_by(split => -split.size_of(effect))  // This is stable, so ties stay in file order.

  // One product that's left over would take a step anyway, so it may as well have its name.
  rest = ranked.split_off(if ranked.size - 1 > top { top } else { ranked.size })
  prove every own in ranked { splits.has(own) and own.size_of(effect) > 0 }
  prove every other in rest { splits.has(other) }
  prove every own in ranked {
    every split in splits {
      split.size_of(effect) <= own.size_of(effect) or ranked.has(split)
    }
  }

  var parts = ranked.map(split => Part { subject: :product(split.name), amount: split.of(effect) })
  prove every index, part in parts { is_part_of(part, ranked[index], effect) }
  prove every own in ranked {
    any part in parts { is_part_of(part, own, effect) }
  }

  prove names_the_largest(parts, splits, effect)
  if not rest.is_empty() {
    parts.push(Part { subject: :others(rest.size), amount: rest.sum(split => split.of(effect)) })
  }

  parts
}

fn contributors_to(splits: [Split], effect: Effect) -> List<read Split> {
  claim result.sum(split => split.of(effect)) == effects.exact_total(splits, effect)
  claim result.size == splits.count(split => split.size_of(effect) != 0)
  claim every split in result { split.size_of(effect) != 0 and splits.has(split) }
  claim every split in splits { split.size_of(effect) == 0 or result.has(split) }

  var found = List<read Split>()
  for split in splits {
    if split.size_of(effect) != 0 { found.push(split) }
  }

  found
}
