import ./sales
import ./samples

fn outline(products: [sales.Product]) -> List<Text> {
  bridge = Bridge(products, 2)
  names = PeriodNames { earlier: "Plan", later: "Actual" }
  notation = notation_for(bridge, Notation {})
  groups = arrange(Figures(bridge, notation.precision()), Axis(bridge), names, notation)
  groups.map(group => {
    columns = group.columns.map(column => {
      Text("{column.kind.name} {column.amount} {column.name}{column.units_label}".trim())
    })

    "{group.title}{group.subtotal else ""}: {columns.join(", ")}"
  })
}

test "each effect is a group between the totals" {
  expect outline(samples.shop()) == [
    "Plan: total 2,300",
    "Price−10: fall −90 Jam, rise +80 Tea",
    "Volume+500: rise +500 Like-for-like units +25.0%",
    "Mix−350: fall −525 Jam, rise +175 Tea",
    "New products+430: rise +430 Oats",
    "Discontinued−300: fall −300 Rye",
    "Actual: total 2,570",
  ]
}

test "one amount with cents gives them all cents, and an empty effect keeps its place" {
  expect outline(samples.products([("Tea", 0, 0, 1, 0.5)])) == [
    "Plan: total 0.00",
    "Price: flat 0.00",
    "Volume: flat 0.00",
    "Mix: flat 0.00",
    "New products: rise +0.50 Tea",
    "Discontinued: flat 0.00",
    "Actual: total 0.50",
  ]
}

test "totals with cents show them, even if every step is whole" {
  expect outline(samples.products([("Tea", 1, 0.5, 1, 1.5)]))[..2]
    == ["Plan: total 0.50", "Price: rise +1.00 Tea"]
}
