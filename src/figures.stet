// A figure is an amount as it's shown, in the table or on the chart. However coarsely a bridge's
// figures are rounded, they still add up.
part proofs/figures

import ./bridge { Bridge, Step, shown_total }
import ./effects { Effect }
import ./money { Cents, Precision }
import ./rounding

// All that's shown of a bridge's amounts, each figure beside what it stands for.
pub type Figures {
  pub readonly bridge: read Bridge,
  pub readonly opening: Cents,
  pub readonly effects: List<EffectFigure>,
  pub readonly closing: Cents,
  pub readonly change: Cents?,  // The headline's. If it's none, the change is written in full.
}
  // The five effects are in order, and each has its own steps.
  claim @effects.size == Effect.all.size
  claim every effect: Effect { has_steps_of(@effects[Int(effect)], @bridge, effect) }

pub data EffectFigure { effect: Effect, figure: Cents, steps: List<StepFigure> }
pub data StepFigure { step: read Step, figure: Cents }

pub fn Figures.total(self, effect: Effect) -> Cents { @effects[Int(effect)].figure }

pub fn Figures.new(bridge: Bridge, unit: Precision) -> Figures {
  claim identical(result.bridge, bridge)

  // The totals are the nearest figures, and the effects lead from one to the other.
  claim rounding.is_nearest(bridge.opening, result.opening, unit)
  claim rounding.is_nearest(bridge.closing, result.closing, unit)
  claim result.opening + Effect.all.sum(effect => result.total(effect)) == result.closing

  // Each effect and each step is rounded up or down, and an effect's steps add up to it.
  claim every effect: Effect {
    rounding.is_rounded(shown_total(bridge.steps, effect), result.total(effect), unit)
      and steps_add_up(result.effects[Int(effect)], unit)
  }

  // All five are treated alike, so those that are closest to a half give way.
  claim rounding.are_fair(
    Effect.all.map(effect => shown_total(bridge.steps, effect)),
    Effect.all.map(effect => result.total(effect)),
    unit,
  )

  // The larger of two effects is never shown as the smaller, whether they rose or fell.
  claim every one: Effect {
    every other: Effect {
      if shown_total(bridge.steps, one) < shown_total(bridge.steps, other) {
        result.total(one) <= result.total(other)
      }
    }
  }

  claim suits_the_headline(
    result.change,
    result.closing - result.opening,
    bridge.closing - bridge.opening,
    unit,
  )

  totals = unrounded(bridge).rounded(unit)
  Figures {
    bridge,
    opening: totals.opening,
    effects: Effect.all.map(effect => with_steps(bridge, effect, totals.of(effect), unit)),
    closing: totals.closing,
    change: headline_figure(totals.closing - totals.opening, bridge.closing - bridge.opening, unit),
  }
}

// The two totals, and the five effects in the order of `Effect.all`. These are rounded first.
data Totals { opening: Cents, effects: [Cents; 5], closing: Cents }

fn Totals.of(self, effect: Effect) -> Cents { @effects[Int(effect)] }

fn unrounded(bridge: Bridge) -> Totals {
  claim result.opening == bridge.opening and result.closing == bridge.closing
  claim every effect: Effect { result.of(effect) == shown_total(bridge.steps, effect) }
  claim result.opening + result.effects.sum() == result.closing

  proof effects_cover_the_steps(bridge.steps)
  Totals {
    opening: bridge.opening,
    effects: [
      bridge.total(:price),
      bridge.total(:volume),
      bridge.total(:mix),
      bridge.total(:launches),
      bridge.total(:withdrawals),
    ],
    closing: bridge.closing,
  }
}

fn Totals.rounded(self, unit: Precision) -> Totals {
  proved require @opening + @effects.sum() == @closing
  claim rounding.is_nearest(@opening, result.opening, unit)
  claim rounding.is_nearest(@closing, result.closing, unit)
  claim result.opening + result.effects.sum() == result.closing
  claim every effect: Effect { rounding.is_rounded(@of(effect), result.of(effect), unit) }

  claim rounding.are_fair(@effects, result.effects, unit)
  claim every one: Effect {
    every other: Effect {
      if @of(one) < @of(other) { result.of(one) <= result.of(other) }
    }
  }

  (opening, closing) = (rounding.nearest(@opening, unit), rounding.nearest(@closing, unit))
  gap = closing - opening
  proof rounding.rounded_sum_is_in_reach(@effects, gap, unit)
  shown = rounding.to_total(@effects, gap, unit)
  proof rounding.order_is_kept(@effects, shown, unit)
  Totals { opening, effects: [shown[0], shown[1], shown[2], shown[3], shown[4]], closing }
}

// Rounds an effect's steps so that they add up to its `figure`.
fn with_steps(bridge: Bridge, effect: Effect, figure: Cents, unit: Precision) -> EffectFigure {
  proved require rounding.is_rounded(shown_total(bridge.steps, effect), figure, unit)
  claim result.figure == figure
  claim has_steps_of(result, bridge, effect) and steps_add_up(result, unit)

  var steps = List<read Step>()
  for done, step in bridge.steps {
    invariant steps == bridge.steps[..done].filter(past => past.effect == effect)
    invariant steps.sum(own => own.to - own.from) == shown_total(bridge.steps[..done], effect)

    if step.effect == effect { steps.push(step) }
  }

  amounts = steps.map(step => step.amount())
  proof rounding.rounded_sum_is_in_reach(amounts, figure, unit)
  rounded = rounding.to_total(amounts, figure, unit)
  EffectFigure {
    effect,
    figure,
    steps: List.filled_by(steps.size, index => StepFigure {
      step: steps[index],
      figure: rounded[index],
    }),
  }
}

// Returns the `gap` between the totals' figures, unless that would hide the change, or make a whole
// unit of less than half of one.
fn headline_figure(gap: Cents, full_change: Cents, unit: Precision) -> Cents? {
  if gap == 0 or 2 * full_change.abs() < unit { none } else { gap }
}

spec fn has_steps_of(shown: EffectFigure, bridge: Bridge, effect: Effect) -> Bool {
  shown.effect == effect
    and shown.steps.size == bridge.steps.count(step => step.effect == effect)
    and shown.steps.map(own => own.step) == bridge.steps.filter(step => step.effect == effect)
}

spec fn steps_add_up(shown: EffectFigure, unit: Int) -> Bool {
  shown.steps.sum(own => own.figure) == shown.figure and every own in shown.steps {
    rounding.is_rounded(own.step.to - own.step.from, own.figure, unit)
  }
}

// The headline's figure is the gap between the totals', and is never nothing, nor the opposite of
// what revenue did. It's left out only if there's no gap, or the change is under half a unit.
spec fn suits_the_headline(change: Cents?, gap: Int, full_change: Int, unit: Int) -> Bool {
  if change is some(figure) {
    figure == gap
      and ((gap > 0 and 2 * full_change >= unit) or (gap < 0 and 2 * full_change <= -unit))
  } else {
    gap == 0 or 2 * full_change.abs() < unit
  }
}
