import ./samples { Row }

fn labels(axis: Axis) -> Text { axis.ticks().map(tick => axis.label(tick, "$")).join(" ") }

test "ticks are round, and their labels are short but exact" {
  expect labels(spanning(0, 279_000)) == "$0 $500 $1,000 $1,500 $2,000 $2,500 $3,000"
  expect labels(spanning(0, 140_000_000)) == "$0 $0.5M $1.0M $1.5M"
  expect labels(spanning(420_000_000, 435_000_000)) == "$4.20M $4.25M $4.30M $4.35M"
  expect labels(spanning(-100, 700)) == "−$2 $0 $2 $4 $6 $8"
  expect labels(spanning(-20_000_000, 1)) == "−$200K −$150K −$100K −$50K $0 $50K"
  expect labels(spanning(0, 2)) == "$0.00 $0.01 $0.02"
  expect labels(spanning(0, 4_000_000_000)) == "$0 $10M $20M $30M $40M"
  expect labels(spanning(420_000_000, 423_000_000))
    == "$4,200K $4,205K $4,210K $4,215K $4,220K $4,225K $4,230K"
  expect labels(spanning(420_000_000, 420_000_200))
    == "$4,200,000.00 $4,200,000.50 $4,200,001.00 $4,200,001.50 $4,200,002.00"
}

test "a bridge with no revenue still has an axis" {
  expect Axis(Bridge([])) == Axis { low: 0, high: 1, tick: 1 }
}

test "a running total below zero is on the axis" {
  // The price cut, on a hundred times the units, takes away far more than there was.
  axis = Axis(Bridge(samples.products([("a", 1, 10, 100, 1)])))
  expect axis == Axis { low: -100_000, high: 20_000, tick: 20_000 }
}

test "every running total is on the axis, whose few labels all differ" (rows: List<Row>) {
  bridge = Bridge(samples.products_of(rows), 2)
  axis = Axis(bridge)
  expect bridge.steps.all(step => [step.from, step.to].all(level => axis.low <= level <= axis.high))
  expect 2 <= axis.ticks().size <= 8
  expect Set.of(axis.ticks().map(tick => axis.label(tick, ""))).size == axis.ticks().size
}

test "the axis is cut once the steps would fill only a quarter of it" {
  expect Axis(Bridge(samples.products([("a", 1, 75, 1, 100)])))
    == Axis { low: 7000, high: 10_000, tick: 500 }
  expect not Axis(Bridge(samples.products([("a", 1, 74.99, 1, 100)]))).is_cut()
}

test "there's no cut without steps to enlarge" {
  expect not Axis(Bridge(samples.products([("a", 5, 100, 5, 100)]))).is_cut()
}

test "a cut allows for steps that dip below both totals" {
  // Both totals are 1,000, and the price step goes down to 900, or to 0.
  expect Axis(Bridge(samples.products([("a", 1, 1000, 1, 900), ("b", 0, 0, 1, 100)]))).low == 88_000
  expect not Axis(Bridge(samples.products([("a", 1, 1000, 1, 0), ("b", 0, 0, 1, 1000)]))).is_cut()
}
