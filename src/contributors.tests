import ./samples

fn parts_of(effect: Effect, top: Size) -> List<(Subject, money.Cents)> {
  products = samples.products([
    ("small", 1, 10, 1, 11),
    ("steady", 1, 10, 3, 10),
    ("cut", 1, 10, 1, 1),
    ("raised", 1, 10, 1, 15),
    ("tied", 1, 10, 1, 5),
  ])
  splits = effects.split_all(products, effects.growth_of(products))
  break_out(splits, effect, top).map(part => (part.subject, money.to_cents(part.amount)))
}

test "contributors are ranked by size, up or down, and a tie goes to the first in the files" {
  expect parts_of(:price, 2) == [(:named("cut"), -900), (:named("raised"), 500), (:others(2), -400)]
}

test "a single leftover is named, and a product with no effect isn't" {
  expect parts_of(:price, each(3, 4, 99)).map(part => part.0)
    == [:named("cut"), :named("raised"), :named("tied"), :named("small")]
}

test "an effect stays whole with --top 0, or if nothing contributes to it" {
  expect parts_of(:price, 0) == [(:whole, -800)]
  expect parts_of(:launches, 2) == [(:whole, 0)]
}
