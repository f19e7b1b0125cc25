// The steps that lead from one period's revenue to the next.
import ./effects { Effect, Volume }
import ./money { Cents, Exact }
import ./sales { Product }

pub data Step { effect: Effect, from: Cents, to: Cents }

pub fn Step.amount(self) -> Cents { @to - @from }

pub type Bridge {
  pub readonly opening: Cents,
  pub readonly steps: List<Step>,
  pub readonly closing: Cents,
  pub readonly volume: Volume,
}

// It's the running total that is rounded, and not each step. So no cent is left over at the end,
// and each step is within a cent of its exact amount.
pub fn Bridge.new(products: [Product]) -> Bridge {
  volume = effects.continuing_volume(products)
  opening = products.sum(product => product.earlier.revenue)
  closing = products.sum(product => product.later.revenue)

  var steps = List<Step>(), level: Exact = opening
  for effect in Effect.all {
    amount = products.sum(product => effects.split(product, volume).of(effect))
    steps.push(Step { effect, from: money.to_cents(level), to: money.to_cents(level + amount) })
    level += amount
  }

  Bridge { opening: money.to_cents(opening), steps, closing: money.to_cents(closing), volume }
}

pub fn Bridge.total(self, effect: Effect) -> Cents {
  @steps.sum(step => if step.effect == effect { step.amount() } else { 0 })
}
