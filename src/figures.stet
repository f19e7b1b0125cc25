// A bridge's amounts as they're shown. However coarsely they're rounded, they still add up.
part proofs/figures

import ./bridge { Bridge, Step, shown_total }
import ./effects { Effect }
import ./money { Cents, Precision }
import ./rounding

// `effects` is in the order of `Effect.all`.
pub data Figures { opening: Cents, effects: [Cents; 5], closing: Cents }

pub fn Figures.total(self, effect: Effect) -> Cents { @effects[Int(effect)] }

pub fn totals(bridge: Bridge, unit: Precision) -> Figures {
  claim result.opening + result.effects.sum() == result.closing
  claim rounding.is_nearest(bridge.opening, result.opening, unit)
  claim rounding.is_nearest(bridge.closing, result.closing, unit)
  claim every effect: Effect {
    rounding.is_rounded(shown_total(bridge.steps, effect), result.total(effect), unit)
  }

  // All five are treated alike, so those that are closest to a half give way.
  claim rounding.are_fair(
    Effect.all.map(effect => shown_total(bridge.steps, effect)),
    result.effects,
    unit,
  )

  // The larger of two effects is never shown as the smaller, whether they rose or fell.
  claim every one: Effect {
    every other: Effect {
      if shown_total(bridge.steps, one) < shown_total(bridge.steps, other) {
        result.total(one) <= result.total(other)
      }
    }
  }

  unrounded(bridge).rounded(unit)
}

fn unrounded(bridge: Bridge) -> Figures {
  claim result.opening == bridge.opening and result.closing == bridge.closing
  claim every effect: Effect { result.total(effect) == shown_total(bridge.steps, effect) }
  claim result.opening + result.effects.sum() == result.closing

  proof effects_cover_the_steps(bridge.steps)
  Figures {
    opening: bridge.opening,
    effects: [
      bridge.total(:price),
      bridge.total(:volume),
      bridge.total(:mix),
      bridge.total(:launches),
      bridge.total(:withdrawals),
    ],
    closing: bridge.closing,
  }
}

fn Figures.rounded(self, unit: Precision) -> Figures {
  proved require @opening + @effects.sum() == @closing
  claim rounding.is_nearest(@opening, result.opening, unit)
  claim rounding.is_nearest(@closing, result.closing, unit)
  claim result.opening + result.effects.sum() == result.closing
  claim every effect: Effect {
    rounding.is_rounded(@total(effect), result.total(effect), unit)
  }

  claim rounding.are_fair(@effects, result.effects, unit)
  claim every one: Effect {
    every other: Effect {
      if @total(one) < @total(other) { result.total(one) <= result.total(other) }
    }
  }

  (opening, closing) = (rounding.nearest(@opening, unit), rounding.nearest(@closing, unit))
  gap = closing - opening
  proof rounding.rounded_sum_is_in_reach(@effects, gap, unit)
  shown = rounding.to_total(@effects, gap, unit)
  proof rounding.order_is_kept(@effects, shown, unit)
  Figures { opening, effects: [shown[0], shown[1], shown[2], shown[3], shown[4]], closing }
}

// Returns the gap between the totals as they're shown. It's none if that would hide the change, or
// make a whole unit of less than half of one.
pub fn change(bridge: Bridge, unit: Precision) -> Cents? {
  spec in_full = bridge.closing - bridge.opening
  claim if totals(bridge, unit) returns shown {
    if result is some(gap) {
      gap == shown.closing - shown.opening
    } else {
      shown.closing == shown.opening or 2 * in_full.abs() < unit
    }
  }

  // It's never nothing, nor the opposite of what revenue did.
  claim if result is some(gap) {
    (gap > 0 and 2 * in_full >= unit) or (gap < 0 and 2 * in_full <= -unit)
  }

  figures = totals(bridge, unit)
  gap = figures.closing - figures.opening
  if gap == 0 or 2 * (bridge.closing - bridge.opening).abs() < unit { none } else { gap }
}

// Returns a figure for each of the effect's steps, in order, given the figure for their `total`.
pub fn steps(bridge: Bridge, effect: Effect, total: Cents, unit: Precision) -> List<Cents> {
  proved require rounding.is_rounded(shown_total(bridge.steps, effect), total, unit)
  spec own_steps = bridge.steps.filter(step => step.effect == effect)
  claim result.sum() == total
  claim rounding.are_rounded(own_steps.map(step => step.to - step.from), result, unit)

  var amounts = List<Cents>()
  for done, step in bridge.steps {
    invariant amounts
      == bridge.steps[..done].filter(past => past.effect == effect).map(past => past.to - past.from)
    invariant amounts.sum() == shown_total(bridge.steps[..done], effect)

    if step.effect == effect { amounts.push(step.amount()) }
  }

  proof rounding.rounded_sum_is_in_reach(amounts, total, unit)
  rounding.to_total(amounts, total, unit)
}
