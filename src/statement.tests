import ./money { Cents, Scale }
import ./reading
import ./sales { Product }
import ./samples { Case, NearHalf, Row, Shelving, ShopRow }
import ./effects { Effect }

fn table_in(bridge: Bridge, scale: Scale?) -> Text {
  write(bridge, PeriodNames { earlier: "Plan", later: "Actual" }, Notation { symbol: "$", scale })
}

data Line { title: Text, amount: Text }

// A line in the table's last column, and the contributors' lines under it.
data Section { title: Text, amount: Text, parts: List<Line> = [] }

// Reads all that's below the headline.
fn sections_of(written: Str) -> List<Section> {
  var sections = List<Section>()
  for line in written.lines()[2..] {
    (label, some(amount)) = line.cut_last(' ') else panic("a row has an amount")
    if label.strip_prefix("  ") is some(name) {
      sections[sections.size - 1].parts.push(Line { title: name.trim_end(), amount })
    } else {
      sections.push(Section { title: label.trim_end(), amount })
    }
  }

  sections
}

// ## In full

fn check_table(products: [Product], top: Size) {
  bridge = Bridge(products, top)
  written = table_in(bridge, none)
  lines = written.lines()
  sections = sections_of(written)
  expect sections.map(section => section.title) == ["Plan"] + reading.effect_titles + ["Actual"]
  expect lines[2..].all(line => line.contains("."))  // The table always shows cents.

  (opening, closing) = (reading.amount(sections[0].amount), reading.amount(sections[6].amount))
  expect opening == bridge.opening and closing == bridge.closing
  expect opening + sections[1..6].sum(section => reading.change(section.amount)) == closing
  expect reading.headline(lines[0]) == closing - opening

  for index, section in sections[1..6] {
    steps = bridge.steps.filter(step => step.effect == Effect.all[index])
    expect reading.change(section.amount) == steps.sum(step => step.to - step.from)

    broken_out = steps.filter(step => step.subject != :whole)
    parts = section.parts.map(part => (part.title, reading.change(part.amount)))
    expect parts == broken_out.map(step => (reading.name_of(step), step.to - step.from))
    expect parts.is_empty() or parts.sum(part => part.1) == reading.change(section.amount)
  }
}

test "the table adds up to the cent, and has every step under its effect" {
  check_table(each(Case.all).products(), each(0..3))
}

test "the table of any shop adds up, and has every step" (rows: List<ShopRow>, top: u8) {
  check_table(samples.products_of_shop(rows), top % 4)
}

test "the table of any sales adds up, and has every step" (rows: List<Row>, top: u8) {
  check_table(samples.products_of(rows), top % 4)
}

// ## With --in

fn check_rounded_table(bridge: Bridge, scale: Scale) {
  (written, written_in_full) = (table_in(bridge, scale), table_in(bridge, none))
  (sections, in_full) = (sections_of(written), sections_of(written_in_full))
  expect titles_of(sections) == titles_of(in_full)

  var effects_sum: Cents = 0
  for index in 1..sections.size - 1 {
    (section, full) = (sections[index], in_full[index])
    total = reading.rounded_change(section.amount, scale, reading.change(full.amount))
    parts = List.filled_by(section.parts.size, at => {
      reading.rounded_change(section.parts[at].amount, scale, reading.change(full.parts[at].amount))
    })

    expect parts.is_empty() or parts.sum() == total
    effects_sum += total
  }

  gap = reading.rounded(sections[sections.size - 1].amount, scale, bridge.closing)
    - reading.rounded(sections[0].amount, scale, bridge.opening)
  expect effects_sum == gap
  reading.check_rounded_headline(written.lines()[0], written_in_full.lines()[0], gap, scale)
}

fn titles_of(sections: [Section]) -> List<(Text, List<Text>)> {
  sections.map(section => (section.title, section.parts.map(part => part.title)))
}

test "a rounded table keeps its rows, and adds up as it stands" {
  check_rounded_table(Bridge(each(Case.all).products(), each(0..3)), each(Scale.all))
}

test "a rounded table adds up for any shop, with or without categories" (
  shop_rows: List<ShopRow>,
  shelving: Shelving,
  top: u8,
  scale: Scale,
) {
  rows = shop_rows.map(row => row.as_row())
  check_rounded_table(Bridge(samples.products_of(rows), top % 4), scale)
  check_rounded_table(Bridge.by_category(samples.categories_of(rows, shelving), top % 4), scale)
}

test "a rounded table adds up for any sales" (rows: List<Row>, top: u8, scale: Scale) {
  check_rounded_table(Bridge(samples.products_of(rows), top % 4), scale)
}

test "a rounded table adds up for totals on either side of a half" (
  earlier: NearHalf,
  later: NearHalf,
  scale: Scale,
) {
  check_rounded_table(Bridge(samples.between(earlier, later, scale)), scale)
}
