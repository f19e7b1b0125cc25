import ./sales
import ./samples { Row }

const plain_names = Names { earlier: "Plan", later: "Actual" }

// Returns the lines of the picture that hold an element of any of these classes.
fn elements(svg: Str, classes: [Str]) -> List<Str> {
  svg.lines().filter(line => classes.any(class => line.contains(" class=\"{class}\"")))
}

fn between(text: Str, start: Str, end: Str) -> Str {
  (_, some(rest)) = text.cut_text(start) else panic("it isn't there")
  rest.cut_text(end).0
}

fn number(element: Str, attribute: Str) -> Int {
  between(element, " {attribute}=\"", "\"").to_int() else panic("not a number")
}

// Returns the amounts that are written above the bars, in their smallest written unit.
fn written_amounts(svg: Str) -> List<i128> {
  elements(svg, ["amount"]).map(element => {
    i128.parse(between(element, ">", "<").replace(",", "").replace(".", "").replace("−", "-"))
  })
}

test "the written amounts add up to the closing total" (rows: List<Row>, top: u8) {
  bridge = Bridge(samples.products_of(rows), top % 4)
  amounts = written_amounts(draw(bridge, Axis(bridge), plain_names))
  expect amounts.size == bridge.steps.size + 2
  expect amounts[..amounts.size - 1].sum() == amounts[amounts.size - 1]
}

test "each bar is joined to the next" (rows: List<Row>) {
  bridge = Bridge(samples.products_of(rows), 2)
  svg = draw(bridge, Axis(bridge), plain_names)
  bars = elements(svg, ["total", "rise", "fall", "flat"])
  connectors = elements(svg, ["connector"])
  expect connectors.size == bars.size - 1

  for index, connector in connectors {
    expect number(connector, "x1") == number(bars[index], "x") + number(bars[index], "width")
    expect number(connector, "x2") == number(bars[index + 1], "x")
    for bar in bars[index..index + 2] {
      (top, height) = (number(bar, "y"), number(bar, "height"))
      expect number(connector, "y1") == top + height or 0 <= number(connector, "y1") - top < 2
    }
  }
}

test "names can't put markup in the picture" {
  bridge = Bridge(samples.products([("<b>R&D\u{1}", 0, 0, 1, 5)]), 2)
  svg = draw(bridge, Axis(bridge), Names { earlier: "<b>", later: "<b>", currency: "<b>" })
  expect svg.contains("&lt;b&gt;R&amp;D\u{fffd}")
  expect not svg.contains("<b>")
}

// Returns whether there's a cut.
fn check_cut(products: [sales.Product]) -> Bool {
  bridge = Bridge(products, 2)
  svg = draw(bridge, Axis(bridge), plain_names)
  [cut] = elements(svg, ["cut"]) else {
    expect not Axis(bridge).is_cut()
    return false
  }

  for point in between(cut, "points=\"", "\"").words() {
    y = (point.cut(',').1 else "").to_int() else panic("not a point")
    for step in elements(svg, ["rise", "fall", "flat"]) {
      expect number(step, "y") + number(step, "height") < y
    }

    for total in elements(svg, ["total"]) {
      expect number(total, "y") < y < number(total, "y") + number(total, "height")
    }
  }

  true
}

test "a cut crosses both totals and no step" (rows: List<Row>, price: sales.Price) {
  _ = check_cut(samples.beside_steady_seller(rows, price))
}

test "a step of one cent on a huge total is cut clear too" {
  expect check_cut(samples.products([
    ("a", 1_000_000_000, 1_000_000_000, 1_000_000_000, 1_000_000_000),
    ("b", 1, 0.01, 0, 0),
  ]))
}
