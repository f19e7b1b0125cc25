// The steps that lead from one period's revenue to the next.
import ./contributors { Subject }
import ./effects { Effect, Volume }
import ./money { Cents, Exact }
import ./sales { Product }

pub data Step { effect: Effect, subject: Subject, from: Cents, to: Cents }

pub fn Step.amount(self) -> Cents { @to - @from }

pub type Bridge {
  pub readonly opening: Cents,
  pub readonly steps: List<Step>,
  pub readonly closing: Cents,
  pub readonly volume: Volume,
}

// `top` is how many products to break out of each effect.
//
// It's the running total that is rounded, and not each step. So no cent is left over at the end,
// and each step is within a cent of its exact amount.
pub fn Bridge.new(products: [Product], top: Size = 0) -> Bridge {
  volume = effects.continuing_volume(products)
  splits = effects.split_all(products, volume)
  opening = products.sum(product => product.earlier.revenue)
  closing = products.sum(product => product.later.revenue)

  var steps = List<Step>(), level: Exact = opening
  for effect in Effect.all {
    for part in contributors.break_out(splits, effect, top) {
      (from, to) = (money.to_cents(level), money.to_cents(level + part.amount))
      steps.push(Step { effect, subject: part.subject, from, to })
      level += part.amount
    }
  }

  Bridge { opening: money.to_cents(opening), steps, closing: money.to_cents(closing), volume }
}

pub fn Bridge.total(self, effect: Effect) -> Cents {
  @steps.sum(step => if step.effect == effect { step.amount() } else { 0 })
}
