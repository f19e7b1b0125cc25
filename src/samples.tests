// Sales for the other tests to work on.
import ./sales { Period, Price, Product, Sales, Units }

// There are few names, so that generated rows often meet in one product.
pub type Name = tea | jam | oats | rye | figs

// The ranges reach the limits on sales, given up to a thousand rows.
pub type RowUnits = Units where it <= 1_000_000_000

pub data Row { period: Period, name: Name, units: RowUnits, price: Price }

pub fn products_of(rows: [Row]) -> List<Product> {
  var all_sales = Sales.new()
  for row in rows {
    all_sales.add(row.period, row.name.name, row.units, row.price)
  }

  all_sales.products()
}

// Takes each product's earlier units and price, and then its later ones.
pub fn products(rows: [(Str, Units, Price, Units, Price)]) -> List<Product> {
  var all_sales = Sales.new()
  for (name, earlier_units, earlier_price, later_units, later_price) in rows {
    all_sales.add(:earlier, name, earlier_units, earlier_price)
    all_sales.add(:later, name, later_units, later_price)
  }

  all_sales.products()
}

// Revenue goes from 2,300 to 2,570, by price −10, volume +500, mix −350, new +430 and
// discontinued −300.
pub fn shop() -> List<Product> {
  products([
    ("Tea", 100, 5, 160, 5.5),
    ("Jam", 100, 15, 90, 14),
    ("Oats", 0, 0, 43, 10),
    ("Rye", 30, 10, 0, 0),
  ])
}

// Adds a product that sells steadily, which may be large enough to dwarf the others' steps.
pub fn beside_steady_seller(rows: [Row], price: Price) -> List<Product> {
  products_of(rows) + products([("steady", 1_000_000_000, price, 1_000_000_000, price)])
}
