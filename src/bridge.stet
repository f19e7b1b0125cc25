// The steps that lead from one period's revenue to the next.
part by_category, staircase, proofs/bridge

import ./categories { Category }
import ./contributors { Part, Subject }
import ./effects { Effect, Growth, Split }
import ./money { Cents, Exact }
import ./sales { Product }

pub data Step { effect: Effect, subject: Subject, from: Cents, to: Cents }

pub fn Step.amount(self) -> Cents { @to - @from }

// The growth that volume and mix were measured by. Categories go by their names.
pub type GrowthUsed = overall(Growth) | by_category(Map<Text, Growth>)

pub type Bridge {
  pub readonly opening: Cents,
  pub readonly steps: List<Step>,
  pub readonly closing: Cents,
  pub readonly growth: GrowthUsed,
}
  // Each step starts where the last one ended, and they lead from one total to the other.
  claim leads(@opening, @steps, @closing)
  claim @opening + @steps.sum(step => step.to - step.from) == @closing

  // All five effects appear, in order, so showing the steps effect by effect keeps them joined.
  claim is_in_order(@steps)
  claim every effect: Effect {
    any step in @steps { step.effect == effect }
  }

// `top` is how many products to break out of each effect.
pub fn Bridge.new(products: [Product], top: Size = 0) -> Bridge {
  claim result.opening == rounded(products.sum(product => product.earlier.revenue))
  claim result.closing == rounded(products.sum(product => product.later.revenue))

  spec overall = effects.growth_of(products)
  claim result.growth == :overall(overall) and effects.is_growth_of(overall, products)

  // Each effect is what the rounded running total moves by, which doesn't depend on `top`.
  claim every effect: Effect {
    shown_total(result.steps, effect) == rounded_total(products, effect, overall)
  }

  // No effect is invented: a step is flat unless some product gives it a cause.
  claim every step in result.steps { is_explained(step, products, overall) }

  // A named step shows that product's own contribution, and no larger one goes unnamed.
  claim every step in result.steps { is_rightly_named(step, products, overall) }
  claim hides_none_larger(result.steps, products, overall)

  // As many products are named as were asked for, and the others are counted.
  claim names_as_many_as_asked(result.steps, products, overall, top)
  claim every step in result.steps { counts_the_others(step, products, overall, top) }
  claim every step in result.steps { step.subject != :rounding }

  growth = effects.growth_of(products)
  splits = effects.split_all(products, growth)
  opening = products.sum(product => product.earlier.revenue)
  closing = products.sum(product => product.later.revenue)

  // Volume is the same percentage of every product's revenue, so no product stands out in it.
  steps = climb(opening, splits, Tops { volume: 0, other_effects: top })
  proof ranking_carries_over(products, growth, splits, steps)
  proof totals_carry_over(products, growth, splits, opening)
  Bridge {
    opening: money.to_cents(opening),
    steps,
    closing: money.to_cents(closing),
    growth: :overall(growth),
  }
}

// A product that's sold in only one period never gets a price effect, nor one of volume or mix.
pub proof fn one_period_products_get_no_price_effect(products: [Product], top: Size) {
  // It's never named under those three.
  claim if Bridge(products, top) returns bridge {
    every step in bridge.steps {
      if step.effect is :price | :volume | :mix and step.subject is :named(name) {
        any product in products { product.name == name and effects.is_sold_in_both(product) }
      }
    }
  }

  // Nor is it among their unnamed products, since all of its revenue is new or discontinued.
  spec overall = effects.growth_of(products)
  claim every effect: Effect {
    if Bridge(products, top) returns bridge {
      is_within_a_cent(
        shown_total(bridge.steps, effect),
        effects.eligible_total(products, effect, overall),
      )
    }
  } by {
    effects.only_eligible_products_count(products, effect, overall)
  }
}

// Breaking out products never changes what an effect adds up to, nor either total.
pub proof fn breaking_out_changes_no_total(products: [Product], top: Size, other_top: Size) {
  claim if Bridge(products, top) returns one and Bridge(products, other_top) returns other {
    one.opening == other.opening and one.closing == other.closing and every effect: Effect {
      shown_total(one.steps, effect) == shown_total(other.steps, effect)
    }
  }
}

pub fn Bridge.total(self, effect: Effect) -> Cents {
  claim result == shown_total(@steps, effect)

  @steps.sum(step => if step.effect == effect { step.amount() } else { 0 })
}

// The growth behind a volume step. There's none for several categories together, since unlike units
// don't add.
pub fn Bridge.growth_behind(self, step: Step) -> Growth? {
  if step.effect != :volume { return none }
  match @growth {
    :overall(growth) => growth
    :by_category(growths) => if step.subject is :named(name) { growths[name] } else { none }
  }
}

spec fn leads(start: Int, steps: [Step], end: Int) -> Bool {
  if steps.size == 0 { return start == end }
  steps[0].from == start
    and steps[steps.size - 1].to == end
    and every index in 1..steps.size { steps[index].from == steps[index - 1].to }
}

spec fn is_in_order(steps: [Step]) -> Bool {
  every index in 1..steps.size { Int(steps[index - 1].effect) <= Int(steps[index].effect) }
}

spec fn is_explained(step: Step, products: [Product], growth: Growth) -> Bool {
  step.from == step.to
    or any product in products { effects.has_cause(product, step.effect, growth) }
}

spec fn is_rightly_named(step: Step, products: [Product], growth: Growth) -> Bool {
  step.subject is not :named(_) or any product in products { stands_for(step, product, growth) }
}

spec fn hides_none_larger(steps: [Step], products: [Product], growth: Growth) -> Bool {
  every step in steps {
    every product in products {
      if step.subject is :named(_) and not is_named(product, step.effect, steps, growth) {
        names_one_as_large(step, product, products, growth)
      }
    }
  }
}

spec fn is_named(product: Product, effect: Effect, steps: [Step], growth: Growth) -> Bool {
  any step in steps { step.effect == effect and stands_for(step, product, growth) }
}

spec fn names_one_as_large(
  step: Step,
  other: Product,
  products: [Product],
  growth: Growth,
) -> Bool {
  any product in products {
    stands_for(step, product, growth)
      and effects.size(product, step.effect, growth) >= effects.size(other, step.effect, growth)
  }
}

spec fn named_count(steps: [Step], effect: Effect) -> Int {
  steps.count(step => step.effect == effect and step.subject is :named(_))
}

spec fn names_as_many_as_asked(
  steps: [Step],
  products: [Product],
  growth: Growth,
  top: Int,
) -> Bool {
  every effect: Effect {
    named_count(steps, effect) == contributors.named_count(
      effects.contributor_count(products, effect, growth),
      if effect == :volume { 0 } else { top },
    )
  }
}

spec fn counts_the_others(step: Step, products: [Product], growth: Growth, top: Int) -> Bool {
  if step.subject is :others(count) {
    count == effects.contributor_count(products, step.effect, growth) - top
  } else {
    true
  }
}

spec fn stands_for(step: Step, product: Product, growth: Growth) -> Bool {
  step.subject is :named(name)
    and name == product.name
    and effects.has_cause(product, step.effect, growth)
    and is_within_a_cent(step.to - step.from, effects.contribution(product, step.effect, growth))
}

pub spec fn shown_total(steps: [Step], effect: Effect) -> Int {
  steps.sum(step => if step.effect == effect { step.to - step.from } else { 0 })
}

spec fn rounded_total(products: [Product], effect: Effect, growth: Growth) -> Int {
  start = products.sum(product => product.earlier.revenue)
    + Effect.all[..Int(effect)].sum(past => effects.effect_total(products, past, growth))
  rounded(start + effects.effect_total(products, effect, growth)) - rounded(start)
}

spec fn is_within_a_cent(cents: Int, exact: Int) -> Bool {
  (cents * money.exact_per_cent - exact).abs() < money.exact_per_cent
}

// The nearest cent, with a half rounding upward.
spec fn rounded(exact: Int) -> Int {
  (exact + money.exact_per_cent / 2).floor_div(money.exact_per_cent)
}
