part of rounding

// Amounts can be rounded to add up to their sum, whichever way that was rounded.
pub proof fn rounded_sum_is_in_reach(amounts: [Cents], total: Cents, unit: Precision) {
  require is_rounded(amounts.sum(), total, unit)
  claim can_reach(amounts, total, unit)

  remainders_bound_the_sum(amounts, unit)
  spec rising = total.floor_div(unit) - amounts.sum(amount => amount.floor_div(unit))
  prove unit * (rising + 1) > 0
  prove unit * (amounts.count(amount => amount.floor_mod(unit) >= 1) + 1 - rising) > 0
}

proof fn remainders_bound_the_sum(amounts: [Cents], unit: Precision) {
  spec least = amounts.sum(amount => amount - amount.floor_mod(unit))
  claim least == unit * amounts.sum(amount => amount.floor_div(unit))
  claim least <= amounts.sum()
  claim amounts.sum() <= least + unit * amounts.count(amount => amount.floor_mod(unit) >= 1)

  if amounts.size > 0 { remainders_bound_the_sum(amounts[..amounts.size - 1], unit) }
}

proof fn ties_make_up_the_count(amounts: [Cents], cutoff: Cents, unit: Precision) {
  claim amounts.count(amount => amount.floor_mod(unit) >= cutoff)
    == amounts.count(amount => amount.floor_mod(unit) > cutoff)
      + amounts.count(amount => amount.floor_mod(unit) == cutoff)

  if amounts.size > 0 {
    ties_make_up_the_count(amounts[..amounts.size - 1], cutoff, unit)
  }
}
