// Rounds amounts to a multiple of a unit, such as a thousand, either alone or so that they add up.
part proofs/rounding

import ./money { Cents, Precision }

pub fn down(amount: Cents, unit: Precision) -> Cents {
  claim result == unit * amount.floor_div(unit)

  amount - amount.floor_mod(unit)
}

pub fn up(amount: Cents, unit: Precision) -> Cents {
  if amount.floor_mod(unit) == 0 { amount } else { down(amount, unit) + unit }
}

// A half rounds upward, even below zero, as half a cent does.
pub fn nearest(amount: Cents, unit: Precision) -> Cents {
  claim is_nearest(amount, result, unit)

  if 2 * amount.floor_mod(unit) < unit { down(amount, unit) } else { up(amount, unit) }
}

// Rounds each amount up or down so that they add up to `total`. Those with the largest remainders
// go up, and the earliest in a tie. So each gets its nearest figure, whenever those add up.
pub fn to_total(amounts: [Cents], total: Cents, unit: Precision) -> List<Cents> {
  proved require can_reach(amounts, total, unit)
  claim result.sum() == total
  claim are_rounded(amounts, result, unit)
  claim are_fair(amounts, result, unit)

  rising = Int(total.floor_div(unit) - amounts.sum(amount => amount.floor_div(unit)))
  proof remainders_bound_the_sum(amounts, unit)
  cutoff = cutoff_for(amounts, rising, unit)
  proof ties_make_up_the_count(amounts, cutoff, unit)
  var figures = List<Cents>(), rising_ties = rising - count_from(amounts, cutoff + 1, unit)
  for done, amount in amounts {
    invariant are_rounded(amounts[..done], figures, unit)
    invariant are_fair(amounts[..done], figures, unit)

    // No tie has been lost while one is still to be won.
    invariant every past in 0..done {
      if figures[past] > amounts[past] {
        amounts[past].floor_mod(unit) >= cutoff
      } else {
        amounts[past].floor_mod(unit) < cutoff + Int(rising_ties == 0)
      }
    }

    invariant 0 <= rising_ties <= amounts[done..].count(left => left.floor_mod(unit) == cutoff)
    invariant total
      == figures.sum()
        + amounts[done..].sum(left => left - left.floor_mod(unit))
        + unit * (rising_ties + amounts[done..].count(left => left.floor_mod(unit) > cutoff))

    remainder = amount.floor_mod(unit)
    wins_tie = remainder == cutoff and rising_ties > 0
    if wins_tie { rising_ties -= 1 }
    figures.push(if remainder > cutoff or wins_tie { up(amount, unit) } else { down(amount, unit) })
  }

  figures
}

// Returns a remainder that at least `rising` of the amounts reach, and no more than that exceed.
fn cutoff_for(amounts: [Cents], rising: Int, unit: Precision) -> Cents {
  proved require 0 <= rising <= count_from(amounts, 1, unit)
  claim 1 <= result <= unit
  claim amounts.count(amount => amount.floor_mod(unit) > result) <= rising
  claim rising <= amounts.count(amount => amount.floor_mod(unit) >= result)

  var low: Cents = 1, high: Cents = unit
  while low < high {
    // Few enough remainders exceed `high`, and enough reach `low`, so the answer is where they
    // meet.
    invariant 1 <= low <= high <= unit
    invariant amounts.count(amount => amount.floor_mod(unit) > high) <= rising
    invariant rising <= amounts.count(amount => amount.floor_mod(unit) >= low)

    middle = high - (high - low) / 2
    if count_from(amounts, middle, unit) >= rising { low = middle } else { high = middle - 1 }
  }

  low
}

fn count_from(amounts: [Cents], least_remainder: Cents, unit: Precision) -> Int {
  amounts.count(amount => amount.floor_mod(unit) >= least_remainder)
}

pub spec fn is_nearest(amount: Int, figure: Int, unit: Int) -> Bool {
  unit > 0 and figure.floor_mod(unit) == 0 and -unit < 2 * (figure - amount) <= unit
}

// The figure is the amount rounded either up or down.
pub spec fn is_rounded(amount: Int, figure: Int, unit: Int) -> Bool {
  unit > 0 and figure.floor_mod(unit) == 0 and -unit < figure - amount < unit
}

pub spec fn are_rounded(amounts: [Int], figures: [Int], unit: Int) -> Bool {
  figures.size == amounts.size
    and every index, amount in amounts { is_rounded(amount, figures[index], unit) }
}

// An amount only goes up while another goes down if its remainder is larger, or is the same and it
// comes earlier.
pub spec fn are_fair(amounts: [Int], figures: [Int], unit: Int) -> Bool {
  unit > 0 and figures.size == amounts.size and every raised in 0..amounts.size {
    every lowered in 0..amounts.size {
      if figures[raised] > amounts[raised] and figures[lowered] < amounts[lowered] {
        lead = amounts[raised].floor_mod(unit) - amounts[lowered].floor_mod(unit)
        lead > 0 or (lead == 0 and raised < lowered)
      }
    }
  }
}

// The larger of two amounts never gets the smaller figure.
pub proof fn order_is_kept(amounts: [Cents], figures: [Cents], unit: Precision) {
  require are_rounded(amounts, figures, unit) and are_fair(amounts, figures, unit)
  claim every one in 0..amounts.size {
    every other in 0..amounts.size {
      if amounts[one] < amounts[other] { figures[one] <= figures[other] }
    }
  }
}

// A rise never becomes a fall, nor a fall a rise, and an amount that needs no rounding is left as
// it is. So no effect is invented, and nothing changes when cents are shown.
pub proof fn never_misleads(amount: Cents, figure: Cents, unit: Precision) {
  require is_rounded(amount, figure, unit)
  claim if amount >= 0 { figure >= 0 }
  claim if amount <= 0 { figure <= 0 }
  claim if amount.floor_mod(unit) == 0 { figure == amount }
}

// The total lies between what they'd add up to if they were all rounded down, and all up.
pub spec fn can_reach(amounts: [Int], total: Int, unit: Int) -> Bool {
  unit > 0
    and total.floor_mod(unit) == 0
    and 0
      <= total.floor_div(unit) - amounts.sum(amount => amount.floor_div(unit))
      <= amounts.count(amount => amount.floor_mod(unit) >= 1)
}
