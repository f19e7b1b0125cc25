import ./money
import ./samples { Row }

const header = "product,units,price\n"

// Returns each product's name and its revenue in cents.
fn revenues(text: Str) -> List<(Text, money.Cents)> {
  var all_sales = Sales.new()
  read(text, :later, edit all_sales)
  all_sales.products().map(product => (product.name, money.to_cents(product.later.revenue)))
}

fn lines_of(rows: [Row]) -> List<Text> {
  rows.map(row => "{row.name.name},{row.units},{row.price}\n")
}

// ## What's read

test "what a spreadsheet saves is read" {
  text =
    "\u{feff}Region, Price ,PRODUCT,Units\r\nN,2.50,\"Tea, green\", 4\r\n,,,\r\n\r\nS,1,Jam ,0.5"
  expect revenues(text) == [("Tea, green", 1000), ("Jam", 50)]
}

test "a period may have no sales" {
  expect revenues(header).is_empty()
  expect revenues(header + "Tea,0,") == [("Tea", 0)]
}

test "every row counts, toward its own product" (rows: List<Row>) {
  var all_sales = Sales.new()
  for period in Period.all {
    read(
      header + lines_of(rows.filter(row => row.period == period)).join(""),
      period,
      edit all_sales,
    )
  }

  products = all_sales.products()
  expect products.size == Set.of(rows.map(row => row.name)).size
  for product in products {
    for (period, sold) in [(Period.earlier, product.earlier), (Period.later, product.later)] {
      own = rows.filter(row => row.period == period and row.name.name == product.name)
      expect sold.units.units == own.sum(row => row.units.units)
      expect sold.revenue == own.sum(row => i128(row.units.units) * row.price.units)
    }
  }
}

test "a row with no units gives a product its spelling and its place, with or without a price" {
  expect revenues("{header}TEA,0,{each("", "9")}\nJam,1,5\ntea,1,5") == [("TEA", 500), ("Jam", 500)]
}

test "a blank row is ignored wherever it is, however many cells it has" {
  blank = each("", "   ", ",", ",,", " ,\t, , ")
  expect revenues("{blank}\n{header}{blank}\nTea,1,5\n{blank}\n") == [("Tea", 500)]
  expect revenues("{blank}\n{header}{blank}\nTea,1,\n") fails BadRow {
    line: 4,
    problem: :bad_price,
  }
}

test "unused columns are ignored, even if they share a name" {
  expect revenues("note,Note, , ,{header}a,b,c,d,Tea,1,5") == [("Tea", 500)]
}

test "spaces of any kind around a cell don't count" {
  space = each(" ", "\u{a0}")
  expect revenues("{header}{space}Tea{space},{space}2{space},{space}5{space}") == [("Tea", 1000)]
}

// ## What's refused

test "every column is needed" {
  text = each("", "product,units\n", "product;units;price\n", "Tea,1,2\n")
  expect revenues(text) fails BadRow { line: 1, problem: :missing_columns }
}

test "a number is never guessed at" {
  cell_text = each("", "-1", "ten", "\"1,200\"", "$5", "0.0000001", "1000000000001", "NaN")
  expect revenues("{header}Tea,1,1\nJam,{cell_text},1") fails BadRow {
    line: 3,
    problem: :bad_units,
  }

  expect revenues("{header}Tea,1,1\nJam,1,{cell_text}") fails BadRow {
    line: 3,
    problem: :bad_price,
  }
}

test "a price is read even if nothing sold" {
  expect revenues(header + "Tea,0,n/a") fails BadRow { line: 2, problem: :bad_price }
}

test "a missing name, too many units, an extra cell and a repeated column are refused" {
  expect revenues(header + " ,1,1") fails BadRow { line: 2, problem: :no_product }
  expect revenues(header + "a,1e12,1\nb,1,1") fails BadRow { line: 3, problem: :too_many_units }
  expect revenues(header + "Tea,1,200,5") fails BadRow { line: 2, problem: :wrong_cell_count }
  expect revenues("product,units,price,Price") fails BadRow { problem: :repeated_column, .. }
}

test "a row that's only partly blank is refused" {
  expect revenues(header + each("Tea", ",1", "Tea,1", "Tea,1,1,", ",,,x")) fails BadRow {
    line: 2,
    problem: :wrong_cell_count,
  }

  expect revenues("note,{header}x,,,") fails BadRow { line: 2, problem: :no_product }
}

test "a row that ends before its product is refused for its count of cells" {
  expect revenues("units,price,product\nTotal,1") fails BadRow {
    line: 2,
    problem: :wrong_cell_count,
  }
}

test "a bad row is refused with its line, wherever it is" (rows: List<Row>, position: u16) {
  var lines = lines_of(rows)
  index = Int(position) % (lines.size + 1)
  lines.insert(index, "tea,1,?\n")
  expect revenues(header + lines.join("")) fails BadRow { line: index + 2, problem: :bad_price }
}

test "a damaged file is read or refused, without a panic" (position: u16, new_byte: u8?) {
  var input = copy "{header}\"Tea, green\",4,2.50\r\nJam,0,\n".bytes
  index = Int(position) % input.size
  if new_byte is some(byte) { input[index] = byte } else { input.truncate(index) }
  _ = revenues(input.utf8_lossy()) catch _ {}
}

// ## Spellings

table Invisible    | text: Str {
  soft_hyphen      | "\u{ad}"
  zero_width_space | "\u{200b}"
  left_to_right    | "\u{200e}"
  right_to_left    | "\u{200f}"
  word_joiner      | "\u{2060}"
  byte_order_mark  | "\u{feff}"
}

// All of Unicode's white space.
const spaces =
  "\t\n\u{b}\u{c}\r \u{85}\u{a0}\u{1680}\u{2000}\u{2001}\u{2002}\u{2003}\u{2004}\u{2005}"
    + "\u{2006}\u{2007}\u{2008}\u{2009}\u{200a}\u{2028}\u{2029}\u{202f}\u{205f}\u{3000}"

// A change to a name that shouldn't matter. Positions wrap around.
type Slip =
  | hide(position: u8, Invisible)
  | pad(position: u8, space: u8)
  | swap(position: u8, space: u8)

// Returns the name as a quoted cell. A space is only put at an end, or where there's one already.
fn respelled(name: Str, slips: [Slip]) -> Text {
  var pieces = name.char_list().map(char => "{char}")
  for slip in slips {
    gaps =
      List.filled_by(pieces.size, index => index).filter(index => spaces.contains(pieces[index]))
    match slip {
      :hide(position, invisible) => pieces.insert(position % (pieces.size + 1), invisible.text)
      :pad(position, space) => {
        places = gaps + [0, pieces.size]
        pieces.insert(places[position % places.size], space_at(space))
      }
      :swap(position, space) => if not gaps.is_empty() {
        pieces[gaps[position % gaps.size]] = space_at(space)
      }
    }
  }

  "\"{pieces.join("")}\""
}

fn space_at(index: u8) -> Text { "{spaces.char_list()[index % spaces.char_count()]}" }

test "however names are spaced, each is one product, as first spelled" (slips: List<Slip>) {
  names: [Str] = ["Green tea", "Greentea", "Gre en tea", "Thé à la menthe", "緑 茶", "X"]
  first_rows = names.map(name => "{name},1,1\n")
  later_rows = names.map(name => "{respelled(unicode.nfd(unicode.upper(name)), slips)},1,2\n")
  expect revenues(header + (first_rows + later_rows).join(""))
    == names.map(name => (Text(name), i128(300)))
}

test "however a column's name is spaced, it's the same column" (slips: List<Slip>) {
  columns = ["Product", "Units", "Price"].map(name => respelled(name, slips)).join(",")
  expect revenues("{columns}\nTea,2,5") == [("Tea", 1000)]
  expect revenues("{columns},units") fails BadRow { problem: :repeated_column, .. }
}

test "spacing alone is no name" (slips: List<Slip>) {
  expect revenues("{header}{respelled("", slips)},5,5") fails BadRow {
    line: 2,
    problem: :no_product,
  }
}

test "each space is a space, and each invisible character is nothing" {
  for space in spaces.chars {
    expect revenues("{header}\"a{space}b\",1,1\na b,1,1\nab,1,1")
      == [("a{space}b", 200), ("ab", 100)]
  }

  for invisible in Invisible.all {
    name = "a{invisible.text}b"
    expect revenues("{header}{name},1,1\na b,1,1\nab,1,1") == [(name, 200), ("a b", 100)]
  }
}

test "a joiner, a control or a hyphen tells products apart, even if it can't be seen" {
  other = each("\u{200c}", "\u{200d}", "\u{fe0f}", "\u{1}", "-")
  expect revenues("{header}ab,1,1\na{other}b,1,1").size == 2
}

// ## Rows of totals

test "a row of totals is refused, however it's spelled and whatever else it holds" (
  slips: List<Slip>,
  rows: List<Row>,
  position: u16,
) {
  index = Int(position) % (rows.size + 1)
  for name in ["Total", "TOTALS", "subtotal", "Grand Total"] {
    for rest in [",150,2.67", ",150,", ",0,", ",,", ",n/a,-1", ",1e12,1", "", ",1,200,5"] {
      var lines = lines_of(rows)
      lines.insert(index, "{respelled(name, slips)}{rest}\n")
      expect revenues(header + lines.join("")) fails BadRow {
        line: index + 2,
        problem: :row_of_totals,
      }
    }
  }
}

test "only four words for a total are caught, and only as a product's whole name" {
  name = each("Total Care", "Sub total", "Subtotals", "Grandtotal", "Total:", "Sum")
  expect revenues("total,{header}Total,{name},1,5") == [(name, 500)]
}

// ## Categories

const category_header = "product,category,units,price\n"

// Returns each product's category, which is empty if it has none.
fn categories_in(text: Str, column: Str = "category") -> List<Text> {
  var all_sales = Sales.new()
  read(text, :later, edit all_sales, column)
  names = all_sales.category_names()
  all_sales.products().map(product => product.later.category.map(id => names[id]) else "")
}

test "any column may give the categories" {
  text = "{category_header}Tea,Drinks,1,2\nJam,Food,3,2\n"
  expect categories_in(text) == ["Drinks", "Food"]
  expect categories_in(text, "product") == ["Tea", "Jam"]
  expect categories_in(text, "price") == ["2", "2"]
}

test "the column of categories has to be there just once" {
  expect categories_in(each("", header, "product;category\n")) fails BadRow {
    line: 1,
    problem: :no_category_column("category"),
  }

  column = each("category", "product")
  expect categories_in("\nCategory,Product,{category_header}", column) fails BadRow {
    line: 2,
    problem: :repeated_category_column(column),
  }
}

test "categories and their column match as products do" (slips: List<Slip>) {
  column = respelled("PRODUCT LINE", slips)
  again = respelled(unicode.nfd("THÉ VERT"), slips)
  text = "{column},{header} Thé vert ,a,1,1\n{again},b,1,1\n{again},a,1,1\nThévert,c,1,1"
  expect categories_in(text, " Product  line") == ["Thé vert", "Thé vert", "Thévert"]
}

test "a blank or invisible category is Uncategorized" (slips: List<Slip>) {
  rows = "Tea,{respelled("", slips)},1,1\nJam,,1,1\nTea,UNCATEGORIZED,1,1"
  expect categories_in(category_header + rows) == ["Uncategorized", "Uncategorized"]
}

test "a row with no units says nothing about categories" {
  idle = "Tea,{each("Food", "DRINKS", "", "Total")},0,\n"
  expect categories_in("{category_header}{idle}") == [""]
  expect categories_in("{category_header}{idle}Tea,Drinks,1,0\n{idle}") == ["Drinks"]
}

test "a product can't have two categories in one file" {
  rows = "Tea,Drinks,1,1\nJam,Food,1,1\nTea,Drinks,1,1\ntea,{each("Food", "Kit", "")},1,1"
  expect categories_in(category_header + rows) fails BadRow { line: 5, problem: :two_categories }
}

test "a category can't be named as a total" (slips: List<Slip>) {
  for name in ["Total", "TOTALS", "subtotal", "Grand Total"] {
    expect categories_in("{category_header}Tea,{respelled(name, slips)},1,1") fails BadRow {
      line: 2,
      problem: :total_as_category,
    }
  }
}

test "categories aren't checked unless they're asked for" {
  expect revenues("category,{category_header}a,Tea,Total,1,1\nb,Tea,Food,1,1") == [("Tea", 200)]
}

// ## Joined sales

// What someone may type in a column of notes, without knowing that a quote means anything in CSV.
table Note   | text: Str {
  blank      | ""
  plain      | "ok"
  ditto      | "\""
  two_quotes | "\"\""
  opening    | "\"rush"
  inches     | "12\""
}

data TypedLine { name: samples.Name, units: u8, price: u8, note: Note }

// `turns` moves that many cells from the start of the line to its end.
fn typed(cells: [Text], turns: u8) -> Text {
  (cells[turns % cells.size..] + cells[..turns % cells.size]).join(",")
}

test "wherever quotes are typed, a file is refused or every line's sale counts" (
  lines: List<TypedLine>,
  turns: u8,
  line_ending: csv.LineEnding,
) {
  // Most long files have a quote that CSV itself refuses, so each short run of lines is tried too.
  for size in [2, 3, 4, lines.size + 1] {
    for run in lines.chunks(size) {
      var text = typed(["product", "units", "price", "note"], turns)
      for line in run {
        text.add(line_ending.text())
        text.add(typed([line.name.name, "{line.units}", "{line.price}", line.note.text], turns))
      }

      found = revenues(text) catch _ { continue }
      expect found.sum(product => product.1) == run.sum(line => 100 * i128(line.units) * line.price)
    }
  }
}

const note_header = "product,units,price,note\n"

test "two lines that look like sales are refused, at the line where their row begins" {
  above = "{note_header}\nOats,1,1,\"Unit 4\r\n\r\nMill Lane\"\n,,,\"\n\"\nFigs,1,1,ok\n"
  row = each(
    "Tea,1,2,\"\nJam,5,2,\"",
    "Tea,1,2,\"\r\n\r\nnot a sale\r\nJam,5,2,\"\r\n",
    "Tea,1,2,\"\nJam,5,2,ok\nthe end\"\nRye,1,1,ok\n",
    "\"Tea, green\",1,2,\"\nJam,5,2,ok\nRye,7,2,\"\n",
    "\",1,2,ok\n\",5,2,ok\n",
  )
  expect revenues(above + row) fails BadRow { line: 9, problem: :joined_sales }
}

test "the header can't swallow lines that look like sales" {
  expect revenues(
    "\u{feff}product,units,price,\"\nTea,1,2,ok\nJam,5,2,\"\nRye,7,2,ok"
  ) fails BadRow { line: 1, problem: :joined_sales }

  expect revenues("product,units,price,\"Delivery\nnote\"\nRye,7,2,ok") == [("Rye", 1400)]
}

test "any number makes a line look like a sale, even one that would be refused" {
  number = each("0", " 5\u{a0}", "+.5", "1e+05", "-1", "0.0000001", "1e30")
  line = each("Jam,{number},2,ok", ",5,{number},")
  expect revenues("{note_header}Tea,1,2,\"\n{line}\n\"") fails BadRow {
    line: 2,
    problem: :joined_sales,
  }
}

test "a line with the wrong cells doesn't look like a sale" {
  line = each("Jam,5,2", "Jam,5,2,ok,", "Jam,five,2,ok", "Jam,5,,ok", "Jam,5,NaN,", "4,Mill,5,6")
  expect revenues("{note_header}Tea,1,2,\"\n{line}\n{line}\"\nRye,1,3,\"\n\"")
    == [("Tea", 200), ("Rye", 300)]
}

test "one line that looks like a sale isn't enough, and each is judged as it's written" {
  first = each("\"Tea, green\",1,2", "Tea,\"1\",2")
  expect revenues("{note_header}{first},\"Deliver to\nUnits,4,5,Mill Lane\"").map(sold => sold.1)
    == [200]
}
