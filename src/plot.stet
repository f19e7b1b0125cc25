// How high things are drawn. A y is in pixels, and counts down from the top of the picture.
import ./axis { Axis }
import ./bridge { Step }
import ./money { Cents }

pub const top = 116
pub const bottom = 476

// On a cut axis, the scale stops early, and the cut's mark lies between it and the zero line.
const cut_scale_bottom = 424
pub const cut_top = 440
pub const cut_bottom = 456
const tooth_height = 6

// A bar keeps this height however small its amount is, so that it can be seen.
const least_height = 2

pub data Bar { top: Int, bottom: Int }

pub fn y_of(axis: Axis, level: Cents) -> Int {
  require axis.holds(level)

  scale_bottom = if axis.is_cut() { cut_scale_bottom } else { bottom }
  top + Int((axis.high - level) * (scale_bottom - top) / (axis.high - axis.low))
}

fn zero_y(axis: Axis) -> Int {
  if axis.is_cut() { bottom } else { y_of(axis, 0) }
}

pub fn step_bar(axis: Axis, step: Step) -> Bar {
  require axis.holds(step.from) and axis.holds(step.to)

  // A floating step is wholly above the cut's mark.
  claim result.top < result.bottom
  claim if axis.is_cut() { result.bottom < cut_top }

  bar_between(y_of(axis, step.from), y_of(axis, step.to))
}

pub fn total_bar(axis: Axis, total: Cents) -> Bar {
  // A total isn't to scale on a cut axis, so the mark has to cross it.
  claim if axis.is_cut() { result.top < cut_top and cut_bottom < result.bottom }

  bar_between(zero_y(axis), y_of(axis, total))
}

// Returns the y of the upper and the lower edge of the cut's zigzag, at one of its corners.
pub fn cut_edges(corner: Size) -> (Int, Int) {
  claim cut_top <= result.0 < result.1 <= cut_bottom

  rise = corner % 2 * tooth_height
  (cut_top + tooth_height - rise, cut_bottom - rise)
}

fn bar_between(one_y: Int, other_y: Int) -> Bar {
  lower_y = max(one_y, other_y)
  Bar { top: min(min(one_y, other_y), lower_y - least_height), bottom: lower_y }
}
