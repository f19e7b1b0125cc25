import ./money { Cents }
import ./reading
import ./sales { Product }
import ./samples { Case, Row, ShopRow }

// A row in the table's last column, and the products' rows under it.
data Section { title: Text, amount: Text, parts: List<(Text, Cents)> = [] }

fn sections_of(lines: [Str]) -> List<Section> {
  var sections = List<Section>()
  for line in lines {
    (label, some(amount)) = line.cut_last(' ') else panic("a row has an amount")
    if line.starts_with("  ") {
      sections[sections.size - 1].parts.push((label.trim(), reading.change(amount)))
    } else {
      sections.push(Section { title: label.trim(), amount })
    }
  }

  sections
}

fn check_table(products: [Product], top: Size) {
  bridge = Bridge(products, top)
  written = write(bridge, Names { earlier: "Plan", later: "Actual", currency: "$" })
  lines = written.lines()
  sections = sections_of(lines[2..])
  expect sections.map(section => section.title) == ["Plan"] + reading.effect_titles + ["Actual"]
  expect lines[2..].all(line => line.contains("."))  // The table always shows cents.

  (opening, closing) = (reading.amount(sections[0].amount), reading.amount(sections[6].amount))
  expect opening == bridge.opening and closing == bridge.closing
  expect opening + sections[1..6].sum(section => reading.change(section.amount)) == closing
  expect reading.headline(lines[0]) == closing - opening

  for index, section in sections[1..6] {
    steps = bridge.steps.filter(step => step.effect == Effect.all[index])
    expect reading.change(section.amount) == steps.sum(step => step.to - step.from)

    broken_out = steps.filter(step => step.subject != :whole)
    expect section.parts == broken_out.map(step => (reading.name_of(step), step.to - step.from))
    expect section.parts.is_empty()
      or section.parts.sum(part => part.1) == reading.change(section.amount)
  }
}

test "the table adds up to the cent, and has every step under its effect" {
  check_table(each(Case.all).products(), each(0..3))
}

test "so does the table of any shop" (rows: List<ShopRow>, top: u8) {
  check_table(samples.products_of_shop(rows), top % 4)
}

test "and of any sales" (rows: List<Row>, top: u8) {
  check_table(samples.products_of(rows), top % 4)
}
