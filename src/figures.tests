import ./samples { Row, Shelving, ShopRow }

fn leading_from(opening: Cents, amounts: [Cents; 5]) -> Totals {
  Totals { opening, effects: amounts, closing: opening + amounts.sum() }
}

test "an effect gives way if the nearest figures wouldn't add up" {
  expect leading_from(10_000, [140, 0, 0, 130, 0]).rounded(100)
    == leading_from(10_000, [200, 0, 0, 100, 0])
  expect leading_from(10_049, [0, 0, 0, 2, -1]).rounded(100)
    == leading_from(10_000, [0, 0, 0, 100, 0])
}

test "the effect that's closest to a half gives way first" {
  expect leading_from(10_000, [140, 130, 0, 0, 0]).rounded(100).effects == [200, 100, 0, 0, 0]
  expect leading_from(10_000, [130, 0, 140, 0, 0]).rounded(100).effects == [100, 0, 200, 0, 0]
  expect leading_from(10_000, [140, 70, 60, 0, 0]).rounded(100).effects == [100, 100, 100, 0, 0]
  expect leading_from(10_020, [140, 100, 0, 0, 0]).rounded(100).effects == [200, 100, 0, 0, 0]
  expect leading_from(10_020, [140, 50, 50, 0, 0]).rounded(100).effects == [100, 100, 100, 0, 0]
}

test "in a tie, the earlier effect gets the higher figure" {
  expect leading_from(10_000, [0, 30, 30, 30, 0]).rounded(100).effects == [0, 100, 0, 0, 0]
  expect leading_from(10_000, [-30, 0, -30, 0, -30]).rounded(100).effects == [0, 0, 0, 0, -100]
}

// Tries every remainder of every amount, for a unit of four.
test "each figure is the nearest, whenever those add up" {
  for code in 0..4096 {
    opening = i128(code % 4)
    var amounts = [i128(0); 5], nearest_amounts = [i128(0); 5]
    for index in 0..5 {
      amounts[index] = (code >> (2 * index + 2)) % 4 - 2
      nearest_amounts[index] = rounding.nearest(amounts[index], 4)
    }

    in_full = leading_from(opening, amounts)
    nearest = leading_from(rounding.nearest(opening, 4), nearest_amounts)
    if nearest.closing == rounding.nearest(in_full.closing, 4) {
      expect in_full.rounded(4) == nearest
    }
  }
}

fn check_figures(bridge: Bridge, unit: Precision) {
  shown = Figures(bridge, unit)
  expect shown.opening + shown.effects.sum(total => total.figure) == shown.closing
  expect -unit < 2 * (shown.opening - bridge.opening) <= unit
  expect -unit < 2 * (shown.closing - bridge.closing) <= unit
  for effect in Effect.all {
    expect (shown.total(effect) - bridge.total(effect)).abs() < unit
    for other in Effect.all {
      expect bridge.total(effect) >= bridge.total(other)
        or shown.total(effect) <= shown.total(other)
    }

    parts = shown.effects[Int(effect)].steps
    expect parts.sum(part => part.figure) == shown.total(effect)
    for index, step in bridge.steps.filter(step => step.effect == effect) {
      expect parts[index].step == step
      expect parts[index].figure % unit == 0 and (parts[index].figure - step.amount()).abs() < unit
    }
  }
}

fn totals_shown(bridge: Bridge, unit: Precision) -> List<Cents> {
  shown = Figures(bridge, unit)
  [shown.opening, shown.closing] + shown.effects.map(total => total.figure)
}

fn check_sales(rows: [Row], shelving: Shelving, top: Size) {
  products = samples.products_of(rows)
  plain = Bridge(products, top)
  grouped = Bridge.by_category(samples.categories_of(rows, shelving), top)
  units: List<Precision> = [1, 100, 100_000, 10_000_000]
  for unit in units {
    check_figures(plain, unit)
    check_figures(grouped, unit)
    expect totals_shown(plain, unit) == totals_shown(Bridge(products, 0), unit)
    for effect in [Effect.price, Effect.launches, Effect.withdrawals] {
      shift = Figures(grouped, unit).total(effect) - Figures(plain, unit).total(effect)
      expect shift == 0 or (unit > 1 and shift.abs() == unit)
    }
  }
}

test "a shop's figures add up, and categories move price, new and discontinued one unit at most" (
  rows: List<ShopRow>,
  shelving: Shelving,
  top: u8,
) {
  check_sales(rows.map(row => row.as_row()), shelving, top % 4)
}

test "any sales' figures add up, and categories move price, new and discontinued one unit at most" (
  rows: List<Row>,
  shelving: Shelving,
  top: u8,
) {
  check_sales(rows, shelving, top % 4)
}
