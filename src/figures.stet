// A bridge's amounts as they're shown. However coarsely they're rounded, they still add up.
part proofs/figures

import ./bridge { Bridge, Step, shown_total }
import ./effects { Effect }
import ./money { Cents, Precision }
import ./rounding

// `effects` is in the order of `Effect.all`.
pub data Figures { opening: Cents, effects: [Cents; 5], closing: Cents }

pub fn Figures.total(self, effect: Effect) -> Cents { @effects[Int(effect)] }

pub fn totals(bridge: Bridge, unit: Precision) -> Figures {
  claim result.opening + result.effects.sum() == result.closing
  claim rounding.is_nearest(bridge.opening, result.opening, unit)
  claim rounding.is_nearest(bridge.closing, result.closing, unit)
  claim every effect: Effect {
    rounding.is_rounded(shown_total(bridge.steps, effect), result.total(effect), unit)
  }

  // The larger of two effects is never shown as the smaller, whether they rose or fell.
  claim every one: Effect {
    every other: Effect {
      if shown_total(bridge.steps, one) < shown_total(bridge.steps, other) {
        result.total(one) <= result.total(other)
      }
    }
  }

  unrounded(bridge).rounded(unit)
}

fn unrounded(bridge: Bridge) -> Figures {
  claim result.opening == bridge.opening and result.closing == bridge.closing
  claim every effect: Effect { result.total(effect) == shown_total(bridge.steps, effect) }
  claim result.opening + result.effects.sum() == result.closing

  proof effects_cover_the_steps(bridge.steps)
  Figures {
    opening: bridge.opening,
    effects: [
      bridge.total(:price),
      bridge.total(:volume),
      bridge.total(:mix),
      bridge.total(:launches),
      bridge.total(:withdrawals),
    ],
    closing: bridge.closing,
  }
}

// Categories move money between volume and mix, and mustn't change any other figure. So those two
// are rounded as one at first. They give way before the others do, since their own nearest figures
// may well add up to the further one of their sum's.
fn Figures.rounded(self, unit: Precision) -> Figures {
  proved require @opening + @effects.sum() == @closing
  claim rounding.is_nearest(@opening, result.opening, unit)
  claim rounding.is_nearest(@closing, result.closing, unit)
  claim result.opening + result.effects.sum() == result.closing
  claim every effect: Effect {
    rounding.is_rounded(@total(effect), result.total(effect), unit)
  }

  [price, volume, mix, launches, withdrawals] = @effects
  (opening, closing) = (rounding.nearest(@opening, unit), rounding.nearest(@closing, unit))
  others = [price, launches, withdrawals]
  proof rounding.gap_is_rounded(@opening, @closing, opening, closing, unit)
  together = give_way(volume + mix, others, closing - opening, unit)

  proof rounding.rounded_sum_is_in_reach([volume, mix], together, unit)
  pair = rounding.to_total([volume, mix], together, unit)
  rest = rounding.to_total(others, closing - opening - together, unit)
  Figures { opening, effects: [rest[0], pair[0], pair[1], rest[1], rest[2]], closing }
}

// Rounds `amount` whichever way leaves the others closest to their nearest figures, if they're all
// to add up to `total`.
fn give_way(amount: Cents, others: [Cents], total: Cents, unit: Precision) -> Cents {
  proved require rounding.is_rounded(others.sum() + amount, total, unit)
  claim rounding.is_rounded(amount, result, unit)
  claim rounding.can_reach(others, total - result, unit)

  nearest = others.map(other => rounding.nearest(other, unit))
  taken = nearest.sum()
  figure = (total - taken).clamp(rounding.down(amount, unit), rounding.up(amount, unit))
  proof rounding.figures_are_in_reach(others, nearest, unit)
  proof giving_way_is_enough(amount, others, total, taken, figure, unit)
  figure
}

// Moving money between volume and mix, as categories do, changes no other figure.
pub proof fn only_volume_and_mix_change(one: Bridge, other: Bridge, unit: Precision) {
  require one.opening == other.opening and one.closing == other.closing
  require every effect: Effect {
    effect is :volume | :mix or shown_total(one.steps, effect) == shown_total(other.steps, effect)
  }

  claim if totals(one, unit) returns first and totals(other, unit) returns second {
    first.opening == second.opening and first.closing == second.closing and every effect: Effect {
      effect is :volume | :mix or first.total(effect) == second.total(effect)
    }
  }

  if unrounded(one) returns first and unrounded(other) returns second {
    rounding_ignores_the_split(first, second, unit)
  }
}

// Returns a figure for each of the effect's steps, in order, given the figure for their `total`.
pub fn steps(bridge: Bridge, effect: Effect, total: Cents, unit: Precision) -> List<Cents> {
  proved require rounding.is_rounded(shown_total(bridge.steps, effect), total, unit)
  spec own_steps = bridge.steps.filter(step => step.effect == effect)
  claim result.sum() == total
  claim rounding.are_rounded(own_steps.map(step => step.to - step.from), result, unit)

  var amounts = List<Cents>()
  for done, step in bridge.steps {
    invariant amounts
      == bridge.steps[..done].filter(past => past.effect == effect).map(past => past.to - past.from)
    invariant amounts.sum() == shown_total(bridge.steps[..done], effect)

    if step.effect == effect { amounts.push(step.amount()) }
  }

  proof rounding.rounded_sum_is_in_reach(amounts, total, unit)
  rounding.to_total(amounts, total, unit)
}
