import ./bridge { Step }
import ./categories { Category }
import ./effects { Effect }
import ./money { Cents, Scale }
import ./picture {
  Label, Rectangle, bar_classes, bars_in, between, centered_on, elements, labels, number, rectangle,
  title_blocks,
}
import ./reading
import ./sales
import ./samples { Case, NearHalf, Row, Shelving, ShopRow }

const plain_names = PeriodNames { earlier: "Plan", later: "Actual" }
const no_symbol = Notation {}
const dollars = Notation { symbol: "$" }

// ## Reading a whole chart back

// `all_categories` are those that the bridge was made from, if it's by category.
fn check_chart(bridge: Bridge, may_cut: Bool = true, all_categories: [Category] = []) {
  (scope, note_count) = if bridge.growth is :by_category(_) {
    (Scope { column: "category", moved: 1 }, 2)
  } else {
    (Scope {}, 0)
  }

  svg = draw(bridge, Axis(bridge, may_cut), plain_names, dollars, scope)
  check_scale(svg, bridge)
  check_footnote(svg, note_count)
  check_columns(svg, bridge, all_categories)
  check_groups(svg, bridge)
  check_page(svg, bridge)
  check_layers(svg)
}

test "the chart reads as the bridge that it was drawn from" {
  check_chart(Bridge(each(Case.all).products(), each(0..3)), may_cut: each(true, false))
}

test "the chart of any shop reads as its bridge" (rows: List<ShopRow>, top: u8) {
  check_chart(Bridge(samples.products_of_shop(rows), top % 4))
}

test "the chart of any sales beside a steady seller reads as its bridge" (
  rows: List<Row>,
  price: sales.Price,
  top: u8,
) {
  check_chart(Bridge(samples.beside_steady_seller(rows, price), top % 4))
}

test "a chart by category reads as its bridge" (rows: List<Row>, shelving: Shelving, top: u8) {
  all_categories = samples.categories_of(rows, shelving)
  check_chart(Bridge.by_category(all_categories, top % 4), all_categories: all_categories)
}

// The cases do reach a cut axis, and one that goes below zero.
expect Axis(Bridge(Case.cut.products(), 2)).is_cut()
expect Axis(Bridge(Case.below_zero.products(), 2)).low < 0

data Tick { y: Int, level: Cents }

// Returns the grid's lines from the bottom up, each with the amount that's written beside it.
fn ticks_in(svg: Str) -> List<Tick> {
  bars = bars_in(svg)
  lines = svg.lines().filter(line => line.starts_with("<line x1="))
  ticks = lines.map(line => {
    (left, y) = (number(line, "x1"), number(line, "y1"))
    expect number(line, "y2") == y
    expect left < bars[0].left and bars[bars.size - 1].right < number(line, "x2")

    beside = labels(svg).filter(label => 0 < label.x < left and y < label.y < y + small_font / 2)
    expect beside.size == 1
    expect lettering.width(beside[0].words, small_font) < beside[0].x
    Tick { y, level: reading.tick(beside[0].words) }
  })

  ticks.sorted_by(tick => -tick.y)
}

// Reads the scale from the grid alone, and measures every bar against it.
fn check_scale(svg: Str, bridge: Bridge) {
  ticks = ticks_in(svg)
  zero = ticks.first_where(tick => tick.level == 0) else panic("there's always a zero line")
  scale = if elements(svg, ["cut"]).is_empty() { ticks[..] } else { ticks[1..] }
  for tick in scale { expect is_at(tick.y, tick.level, scale) }

  bars = bars_in(svg)
  for (bar, total) in [(bars[0], bridge.opening), (bars[bars.size - 1], bridge.closing)] {
    expect bar.bottom == zero.y and has_top_at(bar, total, scale)
  }

  for index, step in bridge.steps {
    expect is_at(bars[index + 1].bottom, min(step.from, step.to), scale)
    expect has_top_at(bars[index + 1], max(step.from, step.to), scale)
  }
}

// True if `y` is less than a pixel from where the scale puts `level`.
fn is_at(y: Int, level: Cents, scale: [Tick]) -> Bool {
  (low, high) = (scale[0], scale[scale.size - 1])
  span = high.level - low.level
  error = span * (low.y - y) - (level - low.level) * (low.y - high.y)
  low.level <= level <= high.level and error.abs() < span
}

// A bar that's too thin to see grows upward to two pixels.
fn has_top_at(bar: Rectangle, level: Cents, scale: [Tick]) -> Bool {
  height = bar.bottom - bar.top
  if height == 2 {
    return [0, 1, 2].any(below => is_at(bar.top + below, level, scale))
  }

  height > 2 and is_at(bar.top, level, scale)
}

// The cut lies between the zero line and the next one, and the footnote names those two. All
// other text is above the footnote, but for the notes on categories.
fn check_footnote(svg: Str, note_count: Size = 0) {
  footnotes = labels(svg).filter(label => label.words.starts_with("The axis is cut"))
  expect footnotes.size == elements(svg, ["cut"]).size
  [cut] = elements(svg, ["cut"]) else return

  ticks = ticks_in(svg)
  expect ticks[0].level == 0
  expect reading.tick(between(footnotes[0].words, " between ", " and ")) == 0
  expect reading.tick(between(footnotes[0].words, " and ", ". ")) == ticks[1].level
  below =
    labels(svg).filter(label => label != footnotes[0] and label.y + small_font > footnotes[0].y)
  expect below.size == note_count and below.all(label => footnotes[0].y + small_font <= label.y)

  var xs = List<Int>()
  for point in between(cut, "points=\"", "\"").words() {
    (x, some(y)) = point.cut(',') else panic("not a point")
    expect y.to_int() is some(down) and ticks[1].y < down < ticks[0].y
    xs.push(x.to_int() else panic("not a point"))
  }

  bars = bars_in(svg)
  expect xs.any(x => x < bars[0].left) and xs.any(x => x > bars[bars.size - 1].right)
}

// Columns are evenly spaced, so two lines that both pass have a gap between them.
fn fits_its_column(line: Label, bars: [Rectangle]) -> Bool {
  lettering.width(line.words, small_font) + small_font / 2 <= bars[1].left - bars[0].left
}

// Finds each bar's amount and name by where they stand, and not by their order in the file.
fn check_columns(svg: Str, bridge: Bridge, all_categories: [Category]) {
  (bars, shapes) = (bars_in(svg), elements(svg, bar_classes))
  expect bars.size == bridge.steps.size + 2
  for index in 1..bars.size { expect bars[index - 1].right < bars[index].left }

  titles_y = labels(title_blocks(svg)[0])[0].y
  column_labels = labels(svg).filter(label => label.x > bars[0].left and label.y < titles_y)
  for index, bar in bars {
    [amount, ..] = centered_on([bar], column_labels) else panic("a bar has an amount")
    expect bar.top - small_font < amount.y < bar.top

    name_lines = centered_on([bar], column_labels)[1..]
    expect name_lines.all(line => plot.bottom < line.y - small_font)
    expect name_lines.all(line => fits_its_column(line, bars))
    name = name_lines.map(line => line.words).join(" ")
    expect between(shapes[index], "<title>", "</title>") == "{name} {amount.words}".trim()

    kind = between(shapes[index], "class=\"", "\"")
    if index == 0 or index == bars.size - 1 {
      expect reading.amount(amount.words)
        == if index == 0 { bridge.opening } else { bridge.closing }
      expect kind == "total" and name == ""
    } else {
      step = bridge.steps[index - 1]
      expect reading.change(amount.words) == step.to - step.from
      expect kind == ["fall", "flat", "rise"][Int((step.to - step.from).clamp(-1, 1)) + 1]
      units = if step.effect == :volume { units_label(step, bridge, all_categories) } else { "" }
      expect name == "{reading.name_of(step)} {units}".trim()
    }

    // Bars have the same color just if they're of the same kind.
    color = between(shapes[index], "fill=\"", "\"")
    expect shapes.all(other => other.contains("\"{kind}\"") == other.contains(color))
  }
}

// A volume step has the change in the units of all the products, or of the category that it names.
fn units_label(step: Step, bridge: Bridge, all_categories: [Category]) -> Text {
  growth = if bridge.growth is :overall(overall) {
    overall
  } else {
    all_categories.first_where(category => step.subject == :named(category.name))?.growth
      else return ""
  }

  percent = money.percent_change(growth.earlier, growth.later) else return ""
  "Like-for-like units {percent}"
}

// Each title is centered under its own bars, and its subtotal is what they add up to.
fn check_groups(svg: Str, bridge: Bridge) {
  bars = bars_in(svg)
  titles = title_blocks(svg).flat_map(block => labels(block))
  expect centered_on(bars[..1], titles).map(label => label.words) == ["Plan"]
  expect centered_on(bars[bars.size - 1..], titles).map(label => label.words) == ["Actual"]

  var first = 1
  for index, effect in Effect.all {
    steps = bridge.steps.filter(step => step.effect == effect)
    lines = centered_on(bars[first..first + steps.size], titles)
    expect lines.size == if bridge.steps.size > 5 { 2 } else { 1 }
    expect lines[0].words == reading.effect_titles[index]
    if lines.get(1) is some(subtotal) {
      expect reading.change(subtotal.words) == steps.sum(step => step.to - step.from)
    }

    first += steps.size
  }
}

// The headline gives the whole change, and nothing is drawn outside the picture or over other text.
fn check_page(svg: Str, bridge: Bridge) {
  all_labels = labels(svg)
  expect reading.headline(all_labels[0].words) == bridge.closing - bridge.opening

  (width, height) = (number(svg, "width"), number(svg, "height"))
  expect svg.contains("viewBox=\"0 0 {width} {height}\"")
  expect bars_in(svg).all(bar => 0 < bar.left and bar.right < width and bar.bottom < height)
  for label in all_labels {
    expect 0 < label.x < width and small_font <= label.y < height
    expect all_labels.count(other => other.x == label.x and (other.y - label.y).abs() < small_font)
      == 1
  }
}

// What comes later in the file is painted on top. So no shading hides a bar, and no bar the cut.
fn check_layers(svg: Str) {
  layers = svg.lines().filter_map(line => {
    if line.starts_with("<rect x=") { return 0 }
    if line.starts_with("<line x1=") { return 1 }
    if line.starts_with("<rect class=") { return 2 }
    if line.starts_with("<polygon ") { 3 } else { none }
  })

  expect layers.is_sorted()
}

// ## Bars and the cut

// Returns the amounts that are written above the bars, in their smallest written unit.
fn written_amounts(svg: Str) -> List<i128> {
  elements(svg, ["amount"]).map(element => {
    i128.parse(between(element, ">", "<").replace(",", "").replace(".", "").replace("−", "-"))
  })
}

test "the written amounts add up to the closing total" (rows: List<Row>, top: u8) {
  bridge = Bridge(samples.products_of(rows), top % 4)
  amounts = written_amounts(draw(bridge, Axis(bridge), plain_names, no_symbol))
  expect amounts.size == bridge.steps.size + 2
  expect amounts[..amounts.size - 1].sum() == amounts[amounts.size - 1]
}

test "each bar is joined to the next" (rows: List<Row>) {
  bridge = Bridge(samples.products_of(rows), 2)
  svg = draw(bridge, Axis(bridge), plain_names, no_symbol)
  bars = elements(svg, ["total", "rise", "fall", "flat"])
  connectors = elements(svg, ["connector"])
  expect connectors.size == bars.size - 1

  for index, connector in connectors {
    expect number(connector, "x1") == number(bars[index], "x") + number(bars[index], "width")
    expect number(connector, "y2") == number(connector, "y1")
    expect number(connector, "x2") == number(bars[index + 1], "x")
    for bar in bars[index..index + 2] {
      (top, height) = (number(bar, "y"), number(bar, "height"))
      expect number(connector, "y1") == top + height or 0 <= number(connector, "y1") - top < 2
    }
  }
}

// Returns whether there's a cut.
fn check_cut(products: [sales.Product]) -> Bool {
  bridge = Bridge(products, 2)
  svg = draw(bridge, Axis(bridge), plain_names, no_symbol)
  [cut] = elements(svg, ["cut"]) else {
    expect not Axis(bridge).is_cut()
    return false
  }

  for point in between(cut, "points=\"", "\"").words() {
    y = (point.cut(',').1 else "").to_int() else panic("not a point")
    for step in elements(svg, ["rise", "fall", "flat"]) {
      expect number(step, "y") + number(step, "height") < y
    }

    for total in elements(svg, ["total"]) {
      expect number(total, "y") < y < number(total, "y") + number(total, "height")
    }
  }

  true
}

test "a cut crosses both totals and no step" (rows: List<Row>, price: sales.Price) {
  _ = check_cut(samples.beside_steady_seller(rows, price))
}

test "the cut passes below a step of one cent on a huge total" {
  expect check_cut(samples.products([
    ("a", 1_000_000_000, 1_000_000_000, 1_000_000_000, 1_000_000_000),
    ("b", 1, 0.01, 0, 0),
  ]))
}

// ## Like-for-like labels

test "the volume step says that its units are like for like" {
  bridge = Bridge(samples.products([("Tea", 100, 2, 150, 2), ("Rye", 50, 2, 0, 0)]), 2)
  svg = draw(bridge, Axis(bridge), plain_names, no_symbol)
  expect centered_on(bars_in(svg)[2..3], labels(svg)).map(label => label.words)
    == ["+100", "Like-for-like", "units +50.0%", "Volume"]
}

// A free product has short amounts, which leave the columns narrow however far its units grow.
test "the like-for-like label is whole, however long its percentage is" (
  earlier: sales.Units,
  later: sales.Units,
) {
  check_chart(Bridge(samples.products([("Tea", earlier, 0, later, 0)]), 2))
}

test "the like-for-like label is whole for every power of ten, up to the largest growth" {
  later = sales.read_units("1e{each(-6..=12)}") else panic("in range")
  check_chart(Bridge(samples.products([("Tea", 0.000001, 0, later, 0)]), 2))
}

test "only a volume step that names a category has a percentage, however long the name is" {
  name = "Espresso beans in bags of one kilogram or more"
  earlier = "a,{name},100,2\nb,B,10,1\nc,C,10,1"
  later = "a,{name},150,2\nb,B,9,1\nc,C,12,1"
  bridge = Bridge.by_category(samples.categories_from(earlier, later), 1)
  svg = draw(bridge, Axis(bridge), plain_names, no_symbol)
  expect centered_on(bars_in(svg)[2..3], labels(svg)).map(label => label.words)
    == ["+100", "Espresso", "beans in bags", "of one…", "Like-for-like", "units +50.0%"]
  expect centered_on(bars_in(svg)[3..4], labels(svg)).map(label => label.words)
    == ["+1", "2 others"]
  expect svg.contains("<title>{name} Like-for-like units +50.0% +100</title>")

  whole = Bridge.by_category(samples.categories_from("a,A,100,2", "a,A,150,2"), 0)
  expect not draw(whole, Axis(whole), plain_names, no_symbol).contains("Like-for-like")
}

test "a chart by category has room for the longest percentages side by side" {
  (earlier, later) = ("a,A,0.000001,0.000001\nb,B,0.000001,0.000001", "a,A,5e11,0\nb,B,5e11,0")
  all_categories = samples.categories_from(earlier, later)
  check_chart(Bridge.by_category(all_categories, 2), all_categories: all_categories)
}

// ## Names and notes

test "names can't put markup in the picture" {
  bridge = Bridge(samples.products([("<b>R&D\u{1}", 0, 0, 1, 5)]), 2)
  names = PeriodNames { earlier: "<b>", later: "<b>" }
  svg = draw(bridge, Axis(bridge), names, Notation { symbol: "<b>" })
  expect svg.contains("&lt;b&gt;R&amp;D\u{fffd}")
  expect not svg.contains("<b>")
}

test "a long name is cut short after three lines, and is whole in its tooltip" {
  name = "Espresso beans, dark roast, in bags of one kilogram"
  bridge = Bridge(samples.products([(name, 0, 0, 1, 5)]), 2)
  svg = draw(bridge, Axis(bridge), plain_names, no_symbol)
  expect centered_on(bars_in(svg)[4..5], labels(svg)).map(label => label.words)
    == ["+5", "Espresso", "beans, dark", "roast, in bags…", "New products"]
  expect svg.contains("<title>{name} +5</title>")
}

test "the picture widens to hold long names of periods" {
  bridge = Bridge(samples.shop())
  names = PeriodNames { ..plain_names, earlier: "Plan ".repeat(40) }
  svg = draw(bridge, Axis(bridge), names, no_symbol)
  subheading = labels(svg)[1]
  expect subheading.x + lettering.width(subheading.words, 14) < number(svg, "width")
}

test "the notes go below all else, one under another" {
  bridge = Bridge(each(Case.shop, Case.cut).products(), 2)
  scope = Scope { column: "line", only: each(none, "Drinks"), moved: each(0, 1200) }
  names = PeriodNames { ..plain_names, later: "Actual ".repeat(9) }
  svg = draw(bridge, Axis(bridge), names, dollars, scope)
  check_page(svg, bridge)

  var expected = List<Text>()
  if scope.only is none {
    expected.push("Volume and mix are measured within each line.")
  }

  if scope.moved > 0 { expected.push("Products that changed line: 1,200") }
  notes = labels(svg).sorted_by(label => label.y).last_items(expected.size)
  expect notes.map(note => note.words) == expected
  for note in notes {
    expect note.y + small_font < number(svg, "height")
    expect labels(svg).all(label => label == note or (label.y - note.y).abs() >= line_height)
  }
}

// The widths are Helvetica Bold's, or an emoji's, in thousandths of the font's size.
test "the headline and the notes fit, however long and wide the names are" {
  (letter, thousandths) = each(("n", 611), ("G", 778), ("r", 389), ("Щ", 1019), ("🍵", 1250))
  (bridge, name) = (Bridge(samples.shop()), letter.repeat(900))
  for (scope, font_size) in [
    (Scope { column: "line", only: name }, heading_font),
    (Scope { column: name }, small_font),
    (Scope { column: name, only: "Tea", moved: 1 }, small_font),
  ] {
    svg = draw(bridge, Axis(bridge), plain_names, no_symbol, scope)
    line = labels(svg).first_where(label => label.words.contains(name)) else panic("it's whole")
    rest = lettering.width(line.words.replace(name, ""), font_size)
    expect line.x + rest + 900 * thousandths * font_size / 1000 < number(svg, "width")
  }
}

// ## With --in

// Returns each bar's color, its top and bottom, and its tooltip without the amount that ends it.
fn bars_without_amounts(svg: Str) -> List<(Text, Int, Int, Text)> {
  (bars, amounts) = (elements(svg, bar_classes), elements(svg, ["amount"]))
  List.filled_by(bars.size, index => {
    (bar, amount) = (bars[index], between(amounts[index], ">", "<"))
    name = between(bar, "<title>", "</title>").strip_suffix(amount) else panic("another amount")
    (Text(between(bar, "fill=\"", "\"")), rectangle(bar).top, rectangle(bar).bottom, Text(name))
  })
}

fn check_rounded_chart(bridge: Bridge, scale: Scale) {
  in_full = draw(bridge, Axis(bridge), plain_names, dollars)
  svg = draw(bridge, Axis(bridge), plain_names, Notation { ..dollars, scale })
  expect bars_without_amounts(svg) == bars_without_amounts(in_full)
  expect svg.lines().filter(line => line.contains(`text-anchor="end"`))
    == in_full.lines().filter(line => line.contains(`text-anchor="end"`))
  check_scale(svg, bridge)
  check_footnote(svg)

  amounts = elements(svg, ["amount"]).map(element => between(element, ">", "<"))
  var subtotals = [i128(0); 5]
  for index, step in bridge.steps {
    subtotals[Int(step.effect)] += reading.rounded_change(amounts[index + 1], scale, step.amount())
  }

  gap = reading.rounded(amounts[amounts.size - 1], scale, bridge.closing)
    - reading.rounded(amounts[0], scale, bridge.opening)
  expect subtotals.sum() == gap
  reading.check_rounded_headline(labels(svg)[0].words, labels(in_full)[0].words, gap, scale)
  if bridge.steps.size == 5 { return }

  for index, effect in Effect.all {
    subtotal = labels(title_blocks(svg)[index + 1])[1].words
    expect reading.rounded_change(subtotal, scale, bridge.total(effect)) == subtotals[index]
  }
}

test "a rounded chart keeps its bars and its axis, and adds up as it stands" {
  check_rounded_chart(Bridge(each(Case.all).products(), each(0..3)), each(Scale.all))
}

test "a rounded chart adds up for any shop, with or without categories" (
  shop_rows: List<ShopRow>,
  shelving: Shelving,
  top: u8,
  scale: Scale,
) {
  rows = shop_rows.map(row => row.as_row())
  check_rounded_chart(Bridge(samples.products_of(rows), top % 4), scale)
  check_rounded_chart(Bridge.by_category(samples.categories_of(rows, shelving), top % 4), scale)
}

test "a rounded chart adds up for any sales" (rows: List<Row>, top: u8, scale: Scale) {
  check_rounded_chart(Bridge(samples.products_of(rows), top % 4), scale)
}

test "a rounded chart adds up for totals on either side of a half" (
  earlier: NearHalf,
  later: NearHalf,
  scale: Scale,
) {
  check_rounded_chart(Bridge(samples.between(earlier, later, scale)), scale)
}
