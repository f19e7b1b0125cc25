// Rounds amounts to a multiple of a unit, such as a thousand, either alone or so that they add up.
import ./money { Cents, Precision }

pub fn down(amount: Cents, unit: Precision) -> Cents { amount - amount.floor_mod(unit) }

pub fn up(amount: Cents, unit: Precision) -> Cents {
  if amount.floor_mod(unit) == 0 { amount } else { down(amount, unit) + unit }
}

// A half rounds upward, even below zero, as half a cent does.
pub fn nearest(amount: Cents, unit: Precision) -> Cents {
  if 2 * amount.floor_mod(unit) < unit { down(amount, unit) } else { up(amount, unit) }
}

// Rounds each amount up or down so that they add up to `total`. Those with the largest remainders
// go up, and the earliest in a tie. So each gets its nearest figure, whenever those add up.
pub fn to_total(amounts: [Cents], total: Cents, unit: Precision) -> List<Cents> {
  require total.floor_mod(unit) == 0
  require amounts.sum(amount => down(amount, unit)) <= total
  require total <= amounts.sum(amount => up(amount, unit))

  rising = Int((total - amounts.sum(amount => down(amount, unit))) / unit)
  cutoff = cutoff_for(amounts, rising, unit)
  var figures = List<Cents>(), rising_ties = rising - count_from(amounts, cutoff + 1, unit)
  for amount in amounts {
    remainder = amount.floor_mod(unit)
    wins_tie = remainder == cutoff and rising_ties > 0
    if wins_tie { rising_ties -= 1 }
    figures.push(if remainder > cutoff or wins_tie { up(amount, unit) } else { down(amount, unit) })
  }

  figures
}

// Returns a remainder that at least `rising` of the amounts reach, and no more than that exceed.
fn cutoff_for(amounts: [Cents], rising: Int, unit: Precision) -> Cents {
  var low: Cents = 1, high: Cents = unit
  while low < high {
    middle = high - (high - low) / 2
    if count_from(amounts, middle, unit) >= rising { low = middle } else { high = middle - 1 }
  }

  low
}

fn count_from(amounts: [Cents], least_remainder: Cents, unit: Precision) -> Int {
  amounts.count(amount => amount.floor_mod(unit) >= least_remainder)
}
