// A bridge's amounts as they're shown. However coarsely they're rounded, they still add up.
import arrays
import ./bridge { Bridge }
import ./effects { Effect }
import ./money { Cents, Precision }
import ./rounding

// `effects` is in the order of `Effect.all`.
pub data Figures { opening: Cents, effects: [Cents; 5], closing: Cents }

pub fn Figures.total(self, effect: Effect) -> Cents { @effects[Int(effect)] }

pub fn totals(bridge: Bridge, unit: Precision) -> Figures {
  in_full = Figures {
    opening: bridge.opening,
    effects: arrays.map(Effect.all, effect => bridge.total(effect)),
    closing: bridge.closing,
  }

  in_full.rounded(unit)
}

// Categories move money between volume and mix, and mustn't change any other figure. So those two
// are rounded as one at first. They give way before the others do, since their own nearest figures
// may well add up to the further one of their sum's.
fn Figures.rounded(self, unit: Precision) -> Figures {
  [price, volume, mix, launches, withdrawals] = @effects
  (opening, closing) = (rounding.nearest(@opening, unit), rounding.nearest(@closing, unit))
  others = [price, launches, withdrawals]
  wanted = closing - opening - others.sum(amount => rounding.nearest(amount, unit))
  together = wanted.clamp(rounding.down(volume + mix, unit), rounding.up(volume + mix, unit))

  pair = rounding.to_total([volume, mix], together, unit)
  rest = rounding.to_total(others, closing - opening - together, unit)
  Figures { opening, effects: [rest[0], pair[0], pair[1], rest[1], rest[2]], closing }
}

// Returns a figure for each of the effect's steps, in order, given the figure for their `total`.
pub fn steps(bridge: Bridge, effect: Effect, total: Cents, unit: Precision) -> List<Cents> {
  var amounts = List<Cents>()
  for step in bridge.steps {
    if step.effect == effect { amounts.push(step.amount()) }
  }

  rounding.to_total(amounts, total, unit)
}
