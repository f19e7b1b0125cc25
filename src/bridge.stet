// The steps that lead from one period's revenue to the next.
import ./contributors { Subject }
import ./effects { Effect, Volume }
import ./money { Cents, Exact }
import ./sales { Product }

pub data Step { effect: Effect, subject: Subject, from: Cents, to: Cents }

pub fn Step.amount(self) -> Cents { @to - @from }

pub type Bridge {
  pub readonly opening: Cents,
  pub readonly steps: List<Step>,
  pub readonly closing: Cents,
  pub readonly volume: Volume,
}
  // Each step starts where the last one ended, and they lead from one total to the other.
  claim leads(@opening, @steps, @closing)
  claim @opening + @steps.sum(step => step.to - step.from) == @closing

spec fn leads(start: Int, steps: [Step], end: Int) -> Bool {
  if steps.size == 0 { return start == end }
  steps[0].from == start
    and steps[steps.size - 1].to == end
    and every index in 1..steps.size { steps[index].from == steps[index - 1].to }
}

spec fn is_nearest_cent(cents: Int, exact: Int) -> Bool {
  2 * (cents * money.exact_per_cent - exact).abs() <= money.exact_per_cent
}

// `top` is how many products to break out of each effect.
//
// It's the running total that is rounded, and not each step. So no cent is left over at the end,
// and each step is within a cent of its exact amount.
pub fn Bridge.new(products: [Product], top: Size = 0) -> Bridge {
  claim is_nearest_cent(result.opening, products.sum(product => product.earlier.revenue))
  claim is_nearest_cent(result.closing, products.sum(product => product.later.revenue))

  volume = effects.continuing_volume(products)
  splits = effects.split_all(products, volume)
  opening = products.sum(product => product.earlier.revenue)
  closing = products.sum(product => product.later.revenue)

  var steps = List<Step>(), level: Exact = opening
  for done, effect in Effect.all {
    invariant leads(money.to_cents(opening), steps, money.to_cents(level))
    invariant money.to_cents(opening) + steps.sum(step => step.to - step.from)
      == money.to_cents(level)
    invariant level == opening + Effect.all[..done].sum(past => effects.exact_total(splits, past))

    parts = contributors.break_out(splits, effect, top)
    spec start = level
    for index, part in parts {
      invariant leads(money.to_cents(opening), steps, money.to_cents(level))
      invariant money.to_cents(opening) + steps.sum(step => step.to - step.from)
        == money.to_cents(level)
      invariant level == start + parts[..index].sum(past => past.amount)

      (from, to) = (money.to_cents(level), money.to_cents(level + part.amount))
      steps.push(Step { effect, subject: part.subject, from, to })
      level += part.amount
    }
  }

  Bridge { opening: money.to_cents(opening), steps, closing: money.to_cents(closing), volume }
}

pub fn Bridge.total(self, effect: Effect) -> Cents {
  @steps.sum(step => if step.effect == effect { step.amount() } else { 0 })
}
