fn step(from: Cents, to: Cents) -> Step { Step { effect: :price, subject: :whole, from, to } }

test "bars are drawn to scale" {
  axis = Axis { low: -1000, high: 3000, tick: 1000 }
  expect total_bar(axis, 3000) == Bar { top: 116, bottom: 386 }
  expect step_bar(axis, step(1000, 2000)) == Bar { top: 206, bottom: 296 }
  expect step_bar(axis, step(2000, -1000)) == Bar { top: 206, bottom: 476 }
}

test "a tiny step can still be seen" {
  axis = Axis { low: 0, high: 100_000, tick: 20_000 }
  expect step_bar(axis, step(0, each(0, 1))) == Bar { top: 474, bottom: 476 }
}
