// Finds the shapes and the text in a chart's SVG, without the code that drew them.

// Returns the lines of the picture that hold an element of any of these classes.
pub fn elements(svg: Str, classes: [Str]) -> List<Str> {
  svg.lines().filter(line => classes.any(class => line.contains(" class=\"{class}\"")))
}

pub fn between(text: Str, start: Str, end: Str) -> Str {
  (_, some(rest)) = text.cut_text(start) else panic("it isn't there")
  rest.cut_text(end).0
}

pub fn number(element: Str, attribute: Str) -> Int {
  between(element, " {attribute}=\"", "\"").to_int() else panic("not a number")
}

// A line of text in the picture. `y` is its baseline.
pub data Label { x: Int, y: Int, words: Text }

pub fn labels(markup: Str) -> List<Label> {
  markup.split_text("<text").list()[1..].map(element => Label {
    x: number(element, "x"),
    y: number(element, "y"),
    words: between(element, ">", "<"),
  })
}

pub data Rectangle { left: Int, top: Int, right: Int, bottom: Int }

pub fn rectangle(element: Str) -> Rectangle {
  (left, top) = (number(element, "x"), number(element, "y"))
  (width, height) = (number(element, "width"), number(element, "height"))
  Rectangle { left, top, right: left + width, bottom: top + height }
}

pub const bar_classes: [Str] = ["total", "rise", "fall", "flat"]

pub fn bars_in(svg: Str) -> List<Rectangle> {
  elements(svg, bar_classes).map(bar => rectangle(bar))
}

fn middle_of(bars: [Rectangle]) -> Int { (bars[0].left + bars[bars.size - 1].right) / 2 }

// Returns the lines of text that are centered on these bars, from the top down.
pub fn centered_on(bars: [Rectangle], all_labels: [Label]) -> List<Label> {
  all_labels.filter(label => (label.x - middle_of(bars)).abs() <= 1).sorted_by(label => label.y)
}

// Returns the lines of the picture that hold the groups' titles.
pub fn title_blocks(svg: Str) -> List<Str> { svg.lines().filter(line => line.starts_with("<g ")) }
