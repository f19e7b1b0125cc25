// Lays out contributors' amounts as steps, effect by effect.
part of bridge

// How many contributors to break out of volume, and of each other effect.
data Tops { volume: Size, other_effects: Size }

fn Tops.of(self, effect: Effect) -> Size {
  if effect == :volume { @volume } else { @other_effects }
}

fn climb(opening: Exact, splits: [Split], tops: Tops) -> List<Step> {
  spec closing = opening + Effect.all.sum(effect => effects.exact_total(splits, effect))
  claim leads(rounded(opening), result, rounded(closing))
  claim rounded(opening) + result.sum(step => step.to - step.from) == rounded(closing)
  claim is_in_order(result)
  claim every effect: Effect {
    any step in result { step.effect == effect }
  }

  claim every effect: Effect {
    shown_total(result, effect) == rounded_rise(opening, splits, effect)
  }

  claim every step in result { is_supported(step, splits, tops.of(step.effect)) }
  claim shows_the_largest(result, splits)
  claim every effect: Effect {
    named_count(result, effect)
      == contributors.named_count(counted(splits, effect), tops.of(effect))
  }

  var steps = List<Step>(), level = opening
  for done, effect in Effect.all {
    invariant leads(rounded(opening), steps, rounded(level))
    invariant is_in_order(steps) and every step in steps { Int(step.effect) < done }
    invariant every past: Effect {
      Int(past) >= done or any step in steps { step.effect == past }
    }

    invariant rounded(opening) + steps.sum(step => step.to - step.from) == rounded(level)
    invariant level == opening + Effect.all[..done].sum(past => effects.exact_total(splits, past))
    invariant every other: Effect {
      shown_total(steps, other)
        == if Int(other) < done { rounded_rise(opening, splits, other) } else { 0 }
    }

    invariant every step in steps { is_supported(step, splits, tops.of(step.effect)) }
    invariant shows_the_largest(steps, splits)
    invariant every other: Effect {
      named_count(steps, other)
        == if Int(other) < done {
          contributors.named_count(counted(splits, other), tops.of(other))
        } else {
          0
        }
    }

    parts = contributors.break_out(splits, effect, tops.of(effect))
    added = stack(parts, effect, level)
    proof stacking_hides_nothing(splits, effect, parts, added)
    proof joining_hides_nothing(steps, added, splits)
    steps.append(added)
    level += parts.sum(part => part.amount)
  }

  steps
}

// It's the running total that is rounded, and not each step, so no cent is left over at the end.
fn stack(parts: [Part], effect: Effect, start: Exact) -> List<Step> {
  spec end = start + parts.sum(part => part.amount)
  claim leads(rounded(start), result, rounded(end))
  claim result.sum(step => step.to - step.from) == rounded(end) - rounded(start)
  claim every other: Effect {
    shown_total(result, other) == if other == effect { rounded(end) - rounded(start) } else { 0 }
  }

  claim every other: Effect {
    named_count(result, other)
      == if other == effect { parts.count(part => part.subject is :named(_)) } else { 0 }
  }

  claim shows_all(result, parts, effect)

  var steps = List<Step>(), level = start
  for done, part in parts {
    invariant level == start + parts[..done].sum(past => past.amount)
    invariant steps.sum(step => step.to - step.from) == rounded(level) - rounded(start)

    (from, to) = (money.to_cents(level), money.to_cents(level + part.amount))
    level += part.amount

    // What's left over almost never moves a cent. If it does, a named step can't take that cent,
    // since it could then be a whole cent from its own amount.
    if part.subject != :rounding or from != to {
      steps.push(Step { effect, subject: part.subject, from, to })
    }
  }

  steps
}

spec fn shows_all(steps: [Step], parts: [Part], effect: Effect) -> Bool {
  (every step in steps {
    any part in parts { shows(step, part, effect) }
  })
    and every part in parts {
      part.subject == :rounding or any step in steps { shows(step, part, effect) }
    }
}

spec fn shows(step: Step, part: Part, effect: Effect) -> Bool {
  step.effect == effect
    and step.subject == part.subject
    and is_within_a_cent(step.to - step.from, part.amount)
}

// A step is flat unless some contributor has an amount, "N others" has the right count, and nothing
// is put down to rounding unless it was left uncounted.
spec fn is_supported(step: Step, splits: [Split], top: Int) -> Bool {
  (step.from == step.to or any split in splits { split.of(step.effect) != 0 })
    and (step.subject != :rounding
      or any split in splits { contributors.is_uncounted(split, step.effect) })
    and if step.subject is :others(count) {
      top > 0 and count == counted(splits, step.effect) - top
    } else {
      true
    }
}

spec fn counted(splits: [Split], effect: Effect) -> Int {
  splits.count(split => split.size_of(effect) != 0)
}

// A named step shows all of that one's contribution, and no other is larger unless it's named too.
spec fn shows_the_largest(steps: [Step], splits: [Split]) -> Bool {
  every step in steps {
    if step.subject is :named(_) {
      any own in splits {
        is_step_of(step, own) and own.size_of(step.effect) != 0 and every split in splits {
          if split.size_of(step.effect) > own.size_of(step.effect) {
            any larger in steps { larger.effect == step.effect and is_step_of(larger, split) }
          }
        }
      }
    }
  }
}

spec fn is_step_of(step: Step, split: Split) -> Bool {
  step.subject is :named(name)
    and name == split.name
    and is_within_a_cent(step.to - step.from, split.of(step.effect))
}

spec fn rounded_rise(opening: Int, splits: [Split], effect: Effect) -> Int {
  start = opening + Effect.all[..Int(effect)].sum(past => effects.exact_total(splits, past))
  rounded(start + effects.exact_total(splits, effect)) - rounded(start)
}
