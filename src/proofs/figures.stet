part of figures

proof fn effects_cover_the_steps(all_steps: [Step]) {
  claim all_steps.sum(step => step.to - step.from)
    == Effect.all.sum(effect => shown_total(all_steps, effect))

  if all_steps.size > 0 { effects_cover_the_steps(all_steps[..all_steps.size - 1]) }
}

proof fn giving_way_is_enough(
  amount: Cents,
  others: [Cents],
  total: Cents,
  taken: Cents,
  figure: Cents,
  unit: Precision,
) {
  spec low = amount.floor_div(unit)
  spec high = if amount.floor_mod(unit) == 0 { low } else { low + 1 }

  require rounding.is_rounded(others.sum() + amount, total, unit)
  require rounding.can_reach(others, taken, unit)
  require figure == min(max(total - taken, unit * low), unit * high)

  claim rounding.is_rounded(amount, figure, unit)
  claim rounding.can_reach(others, total - figure, unit)

  rounding.rounded_sum_is_in_reach(others + [amount], total, unit)
  spec wanted = total.floor_div(unit) - taken.floor_div(unit)
  prove total - taken == unit * wanted
  spec units = min(max(wanted, low), high)
  prove figure == unit * units
  prove rounding.units_in(figure, unit) == units
  prove total - figure == unit * (total.floor_div(unit) - units)
  prove rounding.units_in(total - figure, unit) == total.floor_div(unit) - units
}

proof fn rounding_ignores_the_split(one: Figures, other: Figures, unit: Precision) {
  require one.opening + one.effects.sum() == one.closing
  require other.opening + other.effects.sum() == other.closing
  require differ_only_in_volume_and_mix(one, other)
  claim if one.rounded(unit) returns first and other.rounded(unit) returns second {
    differ_only_in_volume_and_mix(first, second)
  }
}

spec fn differ_only_in_volume_and_mix(one: Figures, other: Figures) -> Bool {
  one.opening == other.opening and one.closing == other.closing and every effect: Effect {
    effect is :volume | :mix or one.effects[Int(effect)] == other.effects[Int(effect)]
  }
}
