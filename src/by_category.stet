// The bridge whose contributors are categories, each with a growth of its own.
part of bridge

// `top` is how many categories to break out of each effect.
pub fn Bridge.by_category(all_categories: [Category], top: Size = 0) -> Bridge {
  claim result.opening == rounded(categories.earlier_revenue(all_categories))
  claim result.closing == rounded(categories.later_revenue(all_categories))

  // Each effect is what the rounded running total moves by, which doesn't depend on `top`.
  claim every effect: Effect {
    shown_total(result.steps, effect) == rounded_total_by_category(all_categories, effect)
  }

  // No effect is invented: a step is flat unless a product gives it a cause within its category.
  claim every step in result.steps {
    step.from == step.to
      or any category in all_categories { categories.has_cause(category, step.effect) }
  }

  // A named step is less than a cent from its category's own amount, and no category that's more
  // than a hundredth of a cent larger goes unnamed.
  claim names_the_largest_categories(result.steps, all_categories)

  splits = categories.split_all(all_categories)
  opening =
    all_categories.sum(category => category.products.sum(product => product.earlier.revenue))
  closing = all_categories.sum(category => category.products.sum(product => product.later.revenue))
  steps = climb(opening, splits, Tops { volume: top, other_effects: top })
  proof category_totals_carry_over(all_categories, splits, opening)
  proof category_ranking_carries_over(all_categories, splits, steps)
  Bridge {
    opening: money.to_cents(opening),
    steps,
    closing: money.to_cents(closing),
    growth: :by_category(Map.of(all_categories, category => (category.name, category.growth))),
  }
}

// Categories only move money between volume and mix.
pub proof fn grouping_changes_only_volume_and_mix(
  products: [Product],
  names: [Text],
  top: Size,
  other_top: Size,
) {
  claim if Bridge(products, top) returns plain
      and categories.group(products, names) returns all_categories
      and Bridge.by_category(all_categories, other_top) returns grouped {
    plain.opening == grouped.opening and plain.closing == grouped.closing and every effect: Effect {
      effect is :volume | :mix
        or shown_total(plain.steps, effect) == shown_total(grouped.steps, effect)
    }
  }
}

spec fn names_the_largest_categories(steps: [Step], all_categories: [Category]) -> Bool {
  every step in steps {
    if step.subject is :named(_) {
      any own in all_categories {
        stands_for_category(step, own) and every other in all_categories {
          if is_clearly_larger(other, own, step.effect) {
            any larger in steps {
              larger.effect == step.effect and stands_for_category(larger, other)
            }
          }
        }
      }
    }
  }
}

spec fn stands_for_category(step: Step, category: Category) -> Bool {
  step.subject is :named(name)
    and name == category.name
    and is_within_a_cent(step.to - step.from, categories.amount(category, step.effect))
}

spec fn is_clearly_larger(one: Category, other: Category, effect: Effect) -> Bool {
  lead = effects.magnitude(categories.amount(one, effect))
    - effects.magnitude(categories.amount(other, effect))
  100 * lead > money.exact_per_cent
}

spec fn rounded_total_by_category(all_categories: [Category], effect: Effect) -> Int {
  start = categories.earlier_revenue(all_categories)
    + Effect.all[..Int(effect)].sum(past => categories.effect_total(all_categories, past))
  rounded(start + categories.effect_total(all_categories, effect)) - rounded(start)
}
