import ./money { Cents, Scale }
import ./reading
import ./sales { Product }
import ./samples { Case, NearHalf, Row, Shelving, ShopRow }
import ./effects { Effect }

// A row in the table's last column, and the products' rows under it.
data Section { title: Text, amount: Text, parts: List<(Text, Cents)> = [] }

fn sections_of(lines: [Str]) -> List<Section> {
  var sections = List<Section>()
  for line in lines {
    (label, some(amount)) = line.cut_last(' ') else panic("a row has an amount")
    if line.starts_with("  ") {
      sections[sections.size - 1].parts.push((label.trim(), reading.change(amount)))
    } else {
      sections.push(Section { title: label.trim(), amount })
    }
  }

  sections
}

fn check_table(products: [Product], top: Size) {
  bridge = Bridge(products, top)
  written =
    write(bridge, PeriodNames { earlier: "Plan", later: "Actual" }, Notation { symbol: "$" })
  lines = written.lines()
  sections = sections_of(lines[2..])
  expect sections.map(section => section.title) == ["Plan"] + reading.effect_titles + ["Actual"]
  expect lines[2..].all(line => line.contains("."))  // The table always shows cents.

  (opening, closing) = (reading.amount(sections[0].amount), reading.amount(sections[6].amount))
  expect opening == bridge.opening and closing == bridge.closing
  expect opening + sections[1..6].sum(section => reading.change(section.amount)) == closing
  expect reading.headline(lines[0]) == closing - opening

  for index, section in sections[1..6] {
    steps = bridge.steps.filter(step => step.effect == Effect.all[index])
    expect reading.change(section.amount) == steps.sum(step => step.to - step.from)

    broken_out = steps.filter(step => step.subject != :whole)
    expect section.parts == broken_out.map(step => (reading.name_of(step), step.to - step.from))
    expect section.parts.is_empty()
      or section.parts.sum(part => part.1) == reading.change(section.amount)
  }
}

test "the table adds up to the cent, and has every step under its effect" {
  check_table(each(Case.all).products(), each(0..3))
}

test "so does the table of any shop" (rows: List<ShopRow>, top: u8) {
  check_table(samples.products_of_shop(rows), top % 4)
}

test "and of any sales" (rows: List<Row>, top: u8) {
  check_table(samples.products_of(rows), top % 4)
}

fn table_in(bridge: Bridge, scale: Scale?) -> Text {
  write(bridge, PeriodNames { earlier: "Plan", later: "Actual" }, Notation { symbol: "$", scale })
}

// Returns each row's label, with its indent, and its amount.
fn rows_of(bridge: Bridge, scale: Scale?) -> List<(Text, Text)> {
  table_in(bridge, scale).lines()[2..].map(line => {
    (label, some(amount)) = line.cut_last(' ') else panic("a row has an amount")
    (Text(label.trim_end()), Text(amount))
  })
}

fn check_rounded_table(bridge: Bridge, scale: Scale) {
  (in_full, rows) = (rows_of(bridge, none), rows_of(bridge, scale))
  expect rows.map(row => row.0) == in_full.map(row => row.0)

  var sections = List<(Cents, List<Cents>)>()
  for index in 1..rows.size - 1 {
    amount = reading.rounded_change(rows[index].1, scale, reading.change(in_full[index].1))
    if rows[index].0.starts_with("  ") {
      sections[sections.size - 1].1.push(amount)
    } else {
      sections.push((amount, []))
    }
  }

  for (total, parts) in sections { expect parts.is_empty() or parts.sum() == total }
  gap = reading.rounded(rows[rows.size - 1].1, scale, bridge.closing)
    - reading.rounded(rows[0].1, scale, bridge.opening)
  expect sections.sum(section => section.0) == gap

  heading = table_in(bridge, scale).lines()[0]
  reading.check_rounded_headline(heading, table_in(bridge, none).lines()[0], gap, scale)
}

test "a rounded table keeps its rows, and adds up as it stands" {
  check_rounded_table(Bridge(each(Case.all).products(), each(0..3)), each(Scale.all))
}

test "so it does for any shop, with or without categories" (
  shop_rows: List<ShopRow>,
  shelving: Shelving,
  top: u8,
  scale: Scale,
) {
  rows = shop_rows.map(row => row.as_row())
  check_rounded_table(Bridge(samples.products_of(rows), top % 4), scale)
  check_rounded_table(Bridge.by_category(samples.categories_of(rows, shelving), top % 4), scale)
}

test "and for any sales" (rows: List<Row>, top: u8, scale: Scale) {
  check_rounded_table(Bridge(samples.products_of(rows), top % 4), scale)
}

test "and for totals on either side of a half" (earlier: NearHalf, later: NearHalf, scale: Scale) {
  check_rounded_table(Bridge(samples.between(earlier, later, scale)), scale)
}
