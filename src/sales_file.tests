import ./money
import ./samples { Row }

const header = "product,units,price\n"

// Returns each product's name and its revenue in cents.
fn revenues(text: Str) -> List<(Text, money.Cents)> {
  var all_sales = Sales.new()
  read(text, :later, edit all_sales)
  all_sales.products().map(product => (product.name, money.to_cents(product.later.revenue)))
}

test "reads what a spreadsheet saves" {
  text =
    "\u{feff}Region, Price ,PRODUCT,Units\r\nN,2.50,\"Tea, green\", 4\r\n,,,\r\n\r\nS,1,Jam ,0.5"
  expect revenues(text) == [("Tea, green", 1000), ("Jam", 50)]
}

test "a period may have no sales" {
  expect revenues(header).is_empty()
  expect revenues(header + "Tea,0,") == [("Tea", 0)]
}

test "every column is needed" {
  text = each("", "product,units\n", "product;units;price\n", "Tea,1,2\n")
  expect revenues(text) fails BadRow { line: 1, problem: :missing_columns }
}

test "a number is never guessed at" {
  cell_text = each("", "-1", "ten", "\"1,200\"", "$5", "0.0000001", "1000000000001", "NaN")
  expect revenues("{header}Tea,1,1\nJam,{cell_text},1") fails BadRow {
    line: 3,
    problem: :bad_units,
  }

  expect revenues("{header}Tea,1,1\nJam,1,{cell_text}") fails BadRow {
    line: 3,
    problem: :bad_price,
  }
}

test "other bad rows are refused" {
  expect revenues(header + " ,1,1") fails BadRow { line: 2, problem: :no_product }
  expect revenues(header + "a,1e12,1\nb,1,1") fails BadRow { line: 3, problem: :too_many_units }
  expect revenues(header + "Tea,1,200,5") fails csv.ParseError { line: 2, kind: :wrong_cell_count }
  expect revenues("product,units,price,Price") fails csv.ParseError { kind: :duplicate_column, .. }
}

test "a damaged file is read or refused, without a panic" (position: u16, new_byte: u8?) {
  var input = copy "{header}\"Tea, green\",4,2.50\r\nJam,0,\n".bytes
  index = Int(position) % input.size
  if new_byte is some(byte) { input[index] = byte } else { input.truncate(index) }
  _ = revenues(input.utf8_lossy()) catch _ {}
}

test "a row with no units gives a product its spelling and its place, with or without a price" {
  expect revenues("{header}TEA,0,{each("", "9")}\nJam,1,5\ntea,1,5") == [("TEA", 500), ("Jam", 500)]
}

test "a blank row is ignored wherever it is, however many cells it has" {
  blank = each("", "   ", ",", ",,", " ,\t, , ")
  expect revenues("{blank}\n{header}{blank}\nTea,1,5\n{blank}\n") == [("Tea", 500)]
  expect revenues("{blank}\n{header}{blank}\nTea,1,\n") fails BadRow {
    line: 4,
    problem: :bad_price,
  }
}

test "a row that's only partly blank is refused" {
  expect revenues(header + each("Tea", ",1", "Tea,1", "Tea,1,1,", ",,,x")) fails csv.ParseError {
    line: 2,
    kind: :wrong_cell_count,
  }

  expect revenues("note,{header}x,,,") fails BadRow { line: 2, problem: :no_product }
}

test "other columns are ignored, even if they share a name" {
  expect revenues("note,Note, , ,{header}a,b,c,d,Tea,1,5") == [("Tea", 500)]
}

test "a price is read even if nothing sold" {
  expect revenues(header + "Tea,0,n/a") fails BadRow { line: 2, problem: :bad_price }
}

test "spaces of any kind around a cell don't count" {
  space = each(" ", "\u{a0}")
  expect revenues("{header}{space}Tea{space},{space}2{space},{space}5{space}") == [("Tea", 1000)]
}

fn lines_of(rows: [Row]) -> List<Text> {
  rows.map(row => "{row.name.name},{row.units},{row.price}\n")
}

test "every row counts, toward its own product" (rows: List<Row>) {
  var all_sales = Sales.new()
  for period in Period.all {
    read(
      header + lines_of(rows.filter(row => row.period == period)).join(""),
      period,
      edit all_sales,
    )
  }

  products = all_sales.products()
  expect products.size == Set.of(rows.map(row => row.name)).size
  for product in products {
    for (period, sold) in [(Period.earlier, product.earlier), (Period.later, product.later)] {
      own = rows.filter(row => row.period == period and row.name.name == product.name)
      expect sold.units.units == own.sum(row => row.units.units)
      expect sold.revenue == own.sum(row => i128(row.units.units) * row.price.units)
    }
  }
}

test "a bad row is refused with its line, wherever it is" (rows: List<Row>, position: u16) {
  var lines = lines_of(rows)
  index = Int(position) % (lines.size + 1)
  lines.insert(index, "tea,1,?\n")
  expect revenues(header + lines.join("")) fails BadRow { line: index + 2, problem: :bad_price }
}
