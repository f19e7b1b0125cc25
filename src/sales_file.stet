// Reads one period's sales from CSV.
import csv
import unicode
import ./sales { Period, Sales }

pub table Problem | message: Str {
  missing_columns | "the first row has to name the columns product, units and price, with commas between them"
  no_product      | "the product has no name"
  bad_units       | "units has to be a plain number from 0 to a trillion, with up to 6 decimal places, such as 1200"
  bad_price       | "price has to be a plain number from 0 to a trillion, with up to 6 decimal places, such as 12.50"
  too_many_units  | "the period's units come to more than a trillion"
}

pub data BadRow { line: Int, problem: Problem }

pub fn read(text: Str, period: Period, edit into: Sales) {
  var reader = csv.named_reader(text, ',')
  reader.rename_columns(name => unicode.name_key(name))
  if not ["product", "units", "price"].all(column => reader.names.has(column)) {
    fail BadRow { line: reader.line, problem: :missing_columns }
  }

  while reader.next() {
    // This is how a spreadsheet saves a blank row.
    if reader.row.all(each_cell => each_cell.is_blank()) { continue }
    add_row(reader, period, edit into) catch problem { fail BadRow { line: reader.line, problem } }
  }
}

fn add_row(reader: csv.Reader, period: Period, edit into: Sales) {
  name = cell(reader, "product")
  if name.is_empty() { fail Problem.no_product }
  units = sales.read_units(cell(reader, "units")) else fail Problem.bad_units

  // What didn't sell needs no price.
  price_text = cell(reader, "price")
  needs_price = units > 0 or not price_text.is_empty()
  price = sales.read_price(if needs_price { price_text } else { "0" }) else fail Problem.bad_price

  into.add(period, name, units, price) catch _ { fail Problem.too_many_units }
}

fn cell(reader: csv.Reader, column: Str) -> Str {
  unicode.trim(reader.get(column) else panic("the header was checked"))
}
