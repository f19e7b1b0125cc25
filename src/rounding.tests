test "a half rounds upward, even below zero" {
  amounts: List<Cents> = [0, 49, 50, 150, 250, -50, -51, -150, -200]
  expect amounts.map(amount => nearest(amount, 100)) == [0, 0, 100, 200, 300, 0, -100, -100, -200]
}

test "the amounts that are closest to a half give way" {
  expect to_total([130, 140, 120], 400, 100) == [100, 200, 100]
  expect to_total([170, 160, 180], 500, 100) == [200, 100, 200]
  expect to_total([-130, -140, 520], 200, 100) == [-100, -200, 500]
}

test "in a tie, the earlier amount gets the higher figure" {
  expect to_total([50, 50, 50], 200, 100) == [100, 100, 0]
  expect to_total([-140, -140], -300, 100) == [-100, -200]
}

test "an amount that needs no rounding never gives way" {
  expect to_total([0, 300, 1], 400, 100) == [0, 300, 100]
  expect to_total([-1, 300, 0], 200, 100) == [-100, 300, 0]
  expect to_total([7, -9], -2, 1) == [7, -9]
  expect to_total([], 0, 100) == []
}

// Starts from the nearest figures, and moves the one that's furthest off until they add up.
fn nudged(amounts: [Cents], total: Cents, unit: Precision) -> List<Cents> {
  var figures = amounts.map(amount => (2 * amount + unit).floor_div(2 * unit) * unit)
  while figures.sum() != total {
    shortfalls = List.filled_by(amounts.size, index => (amounts[index] - figures[index], -index))
    ranked = shortfalls.sorted()
    if figures.sum() < total {
      figures[-ranked[ranked.size - 1].1] += unit
    } else {
      figures[-ranked[0].1] -= unit
    }
  }

  figures
}

test "rounding to a total matches a slow model, for every total within reach" (
  small_amounts: List<i16>,
) {
  amounts = small_amounts.map(amount => i128(amount))
  units: List<Precision> = [1, 4, 7, 1000]
  for unit in units {
    var total = amounts.sum(amount => amount.floor_div(unit) * unit)
    while total <= -amounts.sum(amount => (-amount).floor_div(unit) * unit) {
      expect to_total(amounts, total, unit) == nudged(amounts, total, unit)
      total += unit
    }
  }
}
