// The vertical axis: the amounts that it spans, and its ticks.
import ./bridge { Bridge }
import ./money { Cents }

const most_intervals = 6  // Rounding the two ends outward may add one more.

// The scale runs evenly from `low` to `high`, which are multiples of `tick`.
pub data Axis { low: Cents, high: Cents, tick: Cents } where low < high and tick > 0

// A cut leaves out the amounts between zero and `low`.
pub fn Axis.is_cut(self) -> Bool { @low > 0 }

pub fn Axis.holds(self, level: Cents) -> Bool { @low <= level <= @high }

pub fn Axis.new(bridge: Bridge, may_cut: Bool = true) -> Axis {
  // The scale holds every step whole, so none reaches into what a cut leaves out.
  claim every step in bridge.steps { result.holds(step.from) and result.holds(step.to) }
  claim result.holds(bridge.opening) and result.holds(bridge.closing)
  claim result.is_cut() == not result.holds(0)
  claim may_cut or not result.is_cut()

  (lowest, highest) = extent(bridge)
  span = highest - lowest
  if may_cut and totals_dwarf_steps(highest, span) {
    // Some room is left under the lowest step, so that it still floats.
    return spanning(lowest - span / 10 - 1, highest)
  }

  spanning(min(lowest, 0), max(highest, 1))
}

// True if the steps would fill no more than a quarter of the height of an axis from zero.
fn totals_dwarf_steps(highest: Cents, span: Cents) -> Bool { span > 0 and 4 * span <= highest }

// Returns the lowest and the highest of the running totals.
fn extent(bridge: Bridge) -> (Cents, Cents) {
  claim result.0 <= bridge.opening <= result.1 and result.0 <= bridge.closing <= result.1
  claim every step in bridge.steps {
    result.0 <= step.from <= result.1 and result.0 <= step.to <= result.1
  }

  var lowest = min(bridge.opening, bridge.closing), highest = max(bridge.opening, bridge.closing)
  for step in bridge.steps {
    lowest = min(lowest, min(step.from, step.to))
    highest = max(highest, max(step.from, step.to))
  }

  (lowest, highest)
}

fn spanning(low: Cents, high: Cents) -> Axis {
  require low < high
  claim result.low <= low and high <= result.high

  tick = tick_for(high - low)
  Axis { low: low - low.floor_mod(tick), high: high + (-high).floor_mod(tick), tick }
}

// Returns 1, 2 or 5 times a power of ten.
fn tick_for(span: Cents) -> Cents {
  var power: Cents = 1
  loop {
    for digit in [1, 2, 5] {
      if power * digit * most_intervals >= span { return power * digit }
    }

    power *= 10
  }
}

pub fn Axis.ticks(self) -> List<Cents> {
  List.filled_by(Int((@high - @low) / @tick) + 1, index => @low + @tick * index)
}

// Shortens a tick's amount, as in $4.25M, but never rounds it. All the labels have the same suffix
// and places: the largest suffix, and then the fewest places, that show every tick exactly.
pub fn Axis.label(self, tick: Cents, symbol: Str) -> Text {
  in_full = money.Notation { symbol, shows_cents: @tick % 100 != 0 }
  largest = max(@high, -@low)
  if tick == 0 or largest < shortest_abbreviated { return in_full.amount(tick) }

  for (size, suffix) in abbreviations {
    if largest < size { continue }
    for places in 0..=most_places {
      last_digit = size / 10.pow(places)
      if @tick % last_digit == 0 {
        return money.write(symbol, tick / last_digit, places, suffix)
      }
    }
  }

  in_full.amount(tick)
}

const shortest_abbreviated = 100_000 * 100
const most_places = 2

const abbreviations: List<(Cents, Text)> = [
  (1_000_000_000_000 * 100, "T"),
  (1_000_000_000 * 100, "B"),
  (1_000_000 * 100, "M"),
  (1000 * 100, "K"),
]
