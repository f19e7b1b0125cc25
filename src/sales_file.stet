// Reads one period's sales from CSV.
import csv
import unicode
import ./sales { Period, AllowedName, Sales }
import ./spelling

// Any mistake in a file. The header counts as a row, and `line` is where the row begins.
pub data BadRow { line: Int, problem: Problem }

pub type Problem =
  | not_csv(csv.ErrorKind)
  | missing_columns
  | repeated_column
  | no_category_column(Text)
  | repeated_category_column(Text)
  | wrong_cell_count
  | joined_sales
  | no_product
  | row_of_totals
  | bad_units
  | bad_price
  | too_many_units
  | total_as_category
  | two_categories

pub fn Problem.message(self) -> Text {
  match self {
    :not_csv(kind) => "{kind.message()}"
    :missing_columns =>
      "the first row has to name the columns product, units and price, with commas between them"
    :repeated_column => "two columns have the same name"
    :no_category_column(name) => "the first row has no column named {name}"
    :repeated_category_column(name) => "the first row has more than one column named {name}"
    :wrong_cell_count => "a row has a different number of cells than the header"
    :joined_sales =>
      "a quote joins lines that look like separate sales. Take out any ditto marks or stray quotes"
    :no_product => "the product has no name"
    :row_of_totals => "leave out a row of totals, or rename the product if it is one"
    :bad_units => "units has to be a plain number from 0 to a trillion, with up to 6 decimal places, such as 1200"
    :bad_price => "price has to be a plain number from 0 to a trillion, with up to 6 decimal places, such as 12.50"
    :too_many_units => "the period's units come to more than a trillion"
    :total_as_category => "a category can't be named Total, Totals, Subtotal or Grand total"
    :two_categories => "an earlier line puts this product in another category"
  }
}

// Where each value is in a row, and how many cells a row has.
data Columns { product: Size, units: Size, price: Size, category: Size?, count: Size }

// This doesn't use `csv.named_reader`, which refuses a blank row that's short of cells, and a
// repeated name even if that column is ignored.
pub fn read(text: Str, period: Period, edit into: Sales, category_column: Str? = none) {
  // A file is accepted only if it was read to its end, and each row but the header was added.
  claim if succeeds { last next_row returned false }
  claim if succeeds { Sales.add.calls.size == next_row.calls.size - 2 }
  claim if succeeds { next_row never failed and Sales.add never failed }

  // And only if none of those rows, nor the header, was found to join two sales.
  claim if succeeds { refuse_joined_sales.calls.size == next_row.calls.size - 1 }
  claim if succeeds { refuse_joined_sales never failed }

  var reader = csv.reader(text, ','), lines = Lines { rest: text }
  if not next_row(edit reader) {
    if category_column is some(name) { fail BadRow { line: 1, problem: :no_category_column(name) } }
    fail BadRow { line: 1, problem: :missing_columns }
  }

  columns = find_columns(reader, category_column) catch problem {
    fail BadRow { line: reader.line, problem }
  }

  refuse_joined_sales(reader, columns, edit lines)
  while next_row(edit reader) {
    refuse_joined_sales(reader, columns, edit lines)

    // A row of totals is refused as one, even if it has too few cells or too many.
    name = sales.read_name(unicode.trim(reader.row.get(columns.product) else ""))
      else fail BadRow { line: reader.line, problem: :row_of_totals }

    if reader.row.size != columns.count {
      fail BadRow { line: reader.line, problem: :wrong_cell_count }
    }

    add_row(name, reader.row, columns, period, edit into) catch problem {
      fail BadRow { line: reader.line, problem }
    }
  }
}

// True if the first row names the three columns, whether or not the rest can be read.
pub fn has_header(text: Str) -> Bool {
  var reader = csv.reader(text, ',')
  has_row = next_row(edit reader) catch _ { false }
  has_row and ["product", "units", "price"].all(name => column_names(reader).has(name))
}

// Moves to the next row that isn't blank. A spreadsheet saves a blank row as just its commas.
fn next_row(edit reader: csv.Reader) -> Bool {
  claim if succeeds { result or last csv.Reader.next returned false }
  claim if succeeds { csv.Reader.next never failed }

  loop {
    has_row = reader.next() catch e { fail BadRow { line: e.line, problem: :not_csv(e.kind) } }
    if not has_row { return false }
    if not reader.row.all(cell => cell.is_blank()) { return true }
  }
}

fn column_names(header: csv.Reader) -> List<Text> { header.row.map(cell => spelling.key(cell)) }

fn find_columns(header: csv.Reader, category_column: Str?) -> Columns {
  names = column_names(header)

  // The category's column is looked for first, so that it's named whatever else is wrong.
  Columns {
    category: category_column.map(name => {
      find_column(names, name, :no_category_column(name), :repeated_category_column(name))
    }),
    product: find_column(names, "product"),
    units: find_column(names, "units"),
    price: find_column(names, "price"),
    count: names.size,
  }
}

fn find_column(
  names: [Text],
  name: Str,
  if_missing: Problem = :missing_columns,
  if_repeated: Problem = :repeated_column,
) -> Size {
  key = spelling.key(name)
  if names.count(other => other == key) > 1 { fail if_repeated }
  names.find(key) else fail if_missing
}

// A file's lines as they're written, quotes and all. `rest` begins at the line called `number`.
data Lines { rest: Str, number: Int = 1 }

// Moves past the line with that number, and returns it.
fn Lines.advance_to(edit self, number: Int) -> Str {
  require number >= @number

  loop {
    (line, after) = @rest.cut('\n')
    @rest = after else ""
    @number += 1
    if @number > number { return line }
  }
}

// Refuses the current row if two or more of its lines look like sales. To CSV, whatever lies
// between two ditto marks is one quoted cell, even if it's other sales, which would then be lost.
fn refuse_joined_sales(reader: csv.Reader, columns: Columns, edit lines: Lines) {
  if not reader.row.any(cell => cell.has('\n')) { return }

  var sale_count = 0
  for number in reader.line..=reader.line + reader.row.sum(cell => cell.count("\n")) {
    if looks_like_sale(lines.advance_to(number), columns) { sale_count += 1 }
  }

  if sale_count >= 2 { fail BadRow { line: reader.line, problem: :joined_sales } }
}

// Any number will do, so that a line that would be refused, such as a return, can't be hidden.
fn looks_like_sale(line: Str, columns: Columns) -> Bool {
  cells = line.split(',').list()
  cells.size == columns.count
    and [columns.units, columns.price].all(at => unicode.trim(cells[at]).to_float() is not none)
}

fn add_row(name: AllowedName, row: [Text], columns: Columns, period: Period, edit into: Sales) {
  if spelling.is_no_name(name.text) { fail Problem.no_product }
  units = sales.read_units(unicode.trim(row[columns.units])) else fail Problem.bad_units

  // What didn't sell needs no price.
  price_text = unicode.trim(row[columns.price])
  needs_price = units > 0 or not price_text.is_empty()
  price = sales.read_price(if needs_price { price_text } else { "0" }) else fail Problem.bad_price

  into.add(period, name, units, price) catch _ { fail Problem.too_many_units }

  // Nor does it say anything about categories.
  if columns.category is some(column) and units > 0 {
    category = read_category(row[column]) else fail Problem.total_as_category
    into.categorize(period, name, category) catch _ { fail Problem.two_categories }
  }
}

fn read_category(cell: Str) -> AllowedName? {
  sales.read_name(if spelling.is_no_name(cell) { "Uncategorized" } else { unicode.trim(cell) })
}
