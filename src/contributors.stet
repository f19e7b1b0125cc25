// Divides an effect among those that contribute most to it.
import ./effects { Effect, Split }
import ./money { Exact }

// What a part of an effect stands for. `others` holds how many contributors it sums up.
// `rounding` is the trillionths that are left over from categories whose amounts count as zero.
pub type Subject = whole | named(Text) | others(Int) | rounding

pub data Part { subject: Subject, amount: Exact }

spec fn is_part_of(part: Part, split: Split, effect: Effect) -> Bool {
  part.subject is :named(name) and name == split.name and part.amount == split.of(effect)
}

// A named part is all of that one's contribution, and no other is larger unless it's named too.
pub spec fn names_the_largest(parts: [Part], splits: [Split], effect: Effect) -> Bool {
  every part in parts {
    if part.subject is :named(_) {
      any own in splits {
        is_part_of(part, own, effect) and own.size_of(effect) != 0 and every split in splits {
          if split.size_of(effect) > own.size_of(effect) {
            any larger in parts { is_part_of(larger, split, effect) }
          }
        }
      }
    }
  }
}

pub spec fn is_uncounted(split: Split, effect: Effect) -> Bool {
  split.size_of(effect) == 0 and split.of(effect) != 0
}

// How many of an effect's `count` contributors should be named.
pub spec fn named_count(count: Int, top: Int) -> Int {
  if top == 0 { 0 } else if count <= top + 1 { count } else { top }
}

// Returns the `top` largest contributions, up or down, and then one part for the rest.
pub fn break_out(splits: [Split], effect: Effect, top: Size) -> List<Part> {
  claim result.sum(part => part.amount) == effects.exact_total(splits, effect)

  claim every part in result {
    part.amount == 0 or any split in splits { split.of(effect) != 0 }
  }

  claim names_the_largest(result, splits, effect)

  // As many are named as were asked for, and the others are counted.
  spec count = splits.count(split => split.size_of(effect) != 0)
  claim result.size > 0
  claim result.count(part => part.subject is :named(_)) == named_count(count, top)
  claim every part in result {
    if part.subject is :others(others) { top > 0 and others == count - top }
  }

  // Nothing is put down to rounding unless it was left uncounted.
  claim every part in result {
    part.subject != :rounding or any split in splits { is_uncounted(split, effect) }
  }

  (found, uncounted) = contributors_to(splits, effect)
  var ranked = found
  if top == 0 or ranked.is_empty() {
    return [Part { subject: :whole, amount: ranked.sum(split => split.of(effect)) + uncounted }]
  }

  ranked.sort_by(split => -split.size_of(effect))  // This is stable, so ties stay in file order.

  // One that's left over would take a step anyway, so it may as well have its name.
  rest = ranked.split_off(if ranked.size - 1 > top { top } else { ranked.size })
  prove every own in ranked { splits.has(own) and own.size_of(effect) > 0 }
  prove every other in rest { splits.has(other) }
  prove every own in ranked {
    every split in splits {
      split.size_of(effect) <= own.size_of(effect) or ranked.has(split)
    }
  }

  var parts = ranked.map(split => Part { subject: :named(split.name), amount: split.of(effect) })
  prove every index, part in parts { is_part_of(part, ranked[index], effect) }
  prove every own in ranked {
    any part in parts { is_part_of(part, own, effect) }
  }

  prove names_the_largest(parts, splits, effect)
  if not rest.is_empty() {
    amount = rest.sum(split => split.of(effect)) + uncounted
    parts.push(Part { subject: :others(rest.size), amount })
  } else if uncounted != 0 {
    parts.push(Part { subject: :rounding, amount: uncounted })
  }

  parts
}

// Returns those that have a size, and the sum of the other ones' amounts.
fn contributors_to(splits: [Split], effect: Effect) -> (List<read Split>, Exact) {
  claim result.0.sum(split => split.of(effect)) + result.1 == effects.exact_total(splits, effect)
  claim result.1 == 0 or any split in splits { is_uncounted(split, effect) }
  claim result.0.size == splits.count(split => split.size_of(effect) != 0)
  claim every split in result.0 { split.size_of(effect) != 0 and splits.has(split) }
  claim every split in splits { split.size_of(effect) == 0 or result.0.has(split) }

  var found = List<read Split>(), uncounted: Exact = 0
  for split in splits {
    if split.size_of(effect) != 0 { found.push(split) } else { uncounted += split.of(effect) }
  }

  (found, uncounted)
}
