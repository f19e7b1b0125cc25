// Draws a bridge as an SVG waterfall chart.
import markup
import ./axis { Axis }
import ./bridge { Bridge }
import ./columns { Column, Group, Kind }
import ./direction
import ./figures { Figures }
import ./lettering
import ./money { Notation }
import ./plot
import ./wording { PeriodNames, Scope }

const margin = 28
const small_font = 12
const heading_font = 22
const line_height = 15
const footnote_spacing = 18
const least_column_width = 100

const ink = "#1d2733"
const faint_ink = "#5b6673"

// Teal and orange stay distinct to readers who confuse red with green.
table color(kind: Kind) -> Str {
  :total => "#2f4562"
  :rise  => "#13907f"
  :fall  => "#dd5f32"
  :flat  => "#8a94a0"
}

// The measures that depend on how much text there is. Group titles start at `titles_y`.
data Frame { left: Int, right: Int, column_width: Int, titles_y: Int }

fn frame_for(groups: [Group], axis: Axis, symbol: Str) -> Frame {
  all_columns = groups.flat_map(group => group.columns)
  left = margin + widest(axis.ticks().map(tick => axis.label(tick, symbol))) + 10
  column_width = all_columns.map(column => width_for(column)).max() else least_column_width
  label_lines = all_columns.map(column => label_of(column, column_width).size).max() else 0
  Frame {
    left,
    right: left + all_columns.size * column_width,
    column_width,
    titles_y: plot.bottom + 30 + label_lines * line_height,
  }
}

// The label of units has no more words than lines, so it's whole if each of its words fits.
fn width_for(column: Column) -> Int {
  words = column.units_label.words().map(word => Text(word))
  max(least_column_width, widest(words + [column.amount]) + 14)
}

// The name is wrapped by itself, so that a long one doesn't crowd out the units.
fn label_of(column: Column, column_width: Int) -> List<Text> {
  units = if column.units_label.is_empty() { [] } else { wrap(column.units_label, column_width) }
  if column.name.is_empty() and not units.is_empty() { return units }
  wrap(column.name, column_width) + units
}

fn widest(texts: [Text]) -> Int {
  texts.map(text => lettering.width(text, small_font)).max() else 0
}

fn wrap(text: Str, column_width: Int) -> List<Text> {
  lettering.wrap(text, small_font, column_width - 8, 3)
}

pub fn draw(
  bridge: Bridge,
  axis: Axis,
  names: PeriodNames,
  asked_for: Notation,
  scope: Scope = Scope {},
) -> Text {
  notation = with_marks(columns.notation_for(bridge, asked_for))
  figures = Figures(bridge, notation.precision())
  groups = columns.arrange(figures, axis, names, notation)
  frame = frame_for(groups, axis, notation.symbol)
  heading = wording.headline(figures, notation, scope)
  subheading = "Revenue bridge from {names.earlier} to {names.later}"
  notes = notes_with_marks(scope)

  var text_width = max(heading_width(heading, scope), lettering.width(subheading, 14))
  for note in notes {
    text_width = max(text_width, lettering.generous_width(note, small_font))
  }

  // There's always room for one footnote. The cut's comes first.
  footnotes_y = frame.titles_y + 3 * line_height + 12
  notes_y = if axis.is_cut() { footnotes_y + footnote_spacing } else { footnotes_y }
  width = max(frame.right, margin + text_width) + margin
  height = max(footnotes_y, notes_y + (notes.size - 1) * footnote_spacing) + 16
  cut: Html = if axis.is_cut() { draw_cut(axis, frame, notation.symbol, footnotes_y) } else { "" }

  // A saved chart is known by how this begins, so `saving.output_starts` has to keep in step.
  picture: Html = """
    <svg xmlns="http://www.w3.org/2000/svg" width="{width}" height="{height}" viewBox="0 0 {width} {height}" role="img" font-family="Helvetica, Arial, sans-serif" font-size="{small_font}" fill="{ink}">
    <title>{subheading}</title>
    <rect width="{width}" height="{height}" fill="#fff"/>
    <text x="{margin}" y="44" font-size="{heading_font}" font-weight="bold">{heading}</text>
    <text x="{margin}" y="67" font-size="14" fill="{faint_ink}">{subheading}</text>
    {draw_groups(groups, frame)}
    {draw_grid(axis, frame, notation.symbol)}
    {draw_columns(groups.flat_map(group => group.columns), frame)}
    {cut}{draw_notes(notes, notes_y)}
    </svg>

    """
  picture.xml()
}

// With categories, the headline may end in one's name, and the notes have the column's. Those can
// be of any length in any alphabet, so they're measured generously. Otherwise the headline has just
// our own words and an amount, and the generous measure would widen some pictures for nothing.
fn heading_width(heading: Str, scope: Scope) -> Int {
  if scope.column is none {
    lettering.width(heading, heading_font)
  } else {
    lettering.generous_width(heading, heading_font)
  }
}

// Right-to-left letters would reorder a number that follows them. That can happen in three places,
// which these three functions mark: after a currency's symbol, after the column's name in a note,
// and after a name in a tooltip.
fn with_marks(notation: Notation) -> Notation {
  Notation { ..notation, symbol: direction.isolated(notation.symbol) }
}

fn notes_with_marks(scope: Scope) -> List<Text> {
  wording.notes(Scope { ..scope, column: scope.column.map(name => direction.isolated(name)) })
}

// All that's written about a column, as in "Drinks Like-for-like units +20.0% +80".
fn tooltip_with_marks(column: Column) -> Text {
  texts = [direction.isolated(column.name), column.units_label, column.amount]
  texts.filter(text => not text.is_empty()).join(" ")
}

// Every other group is shaded, to show which columns belong together.
fn draw_groups(groups: [Group], frame: Frame) -> List<Html> {
  var shapes = List<Html>(), left = frame.left
  for index, group in groups {
    width = group.columns.size * frame.column_width
    if index % 2 == 1 {
      (top, bottom) = (plot.top - 28, frame.titles_y + line_height + 12)
      shapes.push("""
        <rect x="{left}" y="{top}" width="{width}" height="{bottom - top}" fill="#f3f5f8"/>

        """)
    }

    var lines = wrap(group.title, width)
    if group.subtotal is some(subtotal) { lines.push(subtotal) }
    shapes.push("""
      <g font-weight="bold">{draw_lines(lines, left + width / 2, frame.titles_y)}</g>

      """)
    left += width
  }

  shapes
}

fn draw_grid(axis: Axis, frame: Frame, symbol: Str) -> List<Html> {
  var lines = axis.ticks().map(tick => {
    draw_grid_line(axis.label(tick, symbol), plot.y_of(axis, tick), tick == 0, frame)
  })

  if axis.is_cut() {
    lines.push(draw_grid_line(axis.label(0, symbol), plot.bottom, true, frame))
  }

  lines
}

fn draw_grid_line(label: Str, y: Int, is_zero: Bool, frame: Frame) -> Html {
  stroke = if is_zero { faint_ink } else { "#dde2e8" }
  """
    <line x1="{frame.left}" y1="{y}" x2="{frame.right}" y2="{y}" stroke="{stroke}" shape-rendering="crispEdges"/>
    <text x="{frame.left - 8}" y="{y + 4}" text-anchor="end" fill="{faint_ink}">{label}</text>

    """
}

fn draw_columns(all_columns: [Column], frame: Frame) -> List<Html> {
  var shapes = List<Html>()
  bar_width = frame.column_width * 2 / 3
  for index, column in all_columns {
    middle = frame.left + index * frame.column_width + frame.column_width / 2
    left = middle - bar_width / 2
    if index + 1 < all_columns.size {
      shapes.push("""
        <line class="connector" x1="{left + bar_width}" y1="{column.end_y}" x2="{left + frame.column_width}" y2="{column.end_y}" stroke="{faint_ink}" shape-rendering="crispEdges"/>

        """)
    }

    // The <title> is a tooltip, which has all of a name that was cut short. The amount's pale
    // outline keeps grid lines from striking through it.
    bar = column.bar
    shapes.push("""
      <rect class="{column.kind.name}" x="{left}" y="{bar.top}" width="{bar_width}" height="{bar.bottom - bar.top}" fill="{color(column.kind)}"><title>{tooltip_with_marks(column).trim()}</title></rect>
      <text class="amount" x="{middle}" y="{bar.top - 7}" text-anchor="middle" font-weight="bold" stroke="#fafbfc" stroke-width="4" stroke-linejoin="round" paint-order="stroke">{column.amount}</text>
      {draw_lines(label_of(column, frame.column_width), middle, plot.bottom + 20)}

      """)
  }

  shapes
}

// The cut is a zigzag tear across the plot, with a footnote at `note_y`.
fn draw_cut(axis: Axis, frame: Frame, symbol: Str, note_y: Int) -> Html {
  tooth_width = 10
  var upper_edge = List<Text>(), lower_edge = List<Text>()
  for corner in 0..=(frame.right - frame.left) / tooth_width {
    x = frame.left + corner * tooth_width
    (upper_y, lower_y) = plot.cut_edges(corner)
    upper_edge.push("{x},{upper_y}")
    lower_edge.push("{x},{lower_y}")
  }

  skipped = "{axis.label(0, symbol)} and {axis.label(axis.low, symbol)}"
  """
    <polygon class="cut" points="{(upper_edge + lower_edge.reversed()).join(" ")}" fill="#fff" stroke="#aab3be"/>
    <text x="{margin}" y="{note_y}" fill="{faint_ink}">The axis is cut between {skipped}. The totals are not to scale.</text>
    """
}

fn draw_notes(notes: [Text], first_y: Int) -> List<Html> {
  List.filled_by(notes.size, index => {
    """

      <text x="{margin}" y="{first_y + index * footnote_spacing}" fill="{faint_ink}">{notes[index]}</text>
      """
  })
}

fn draw_lines(lines: [Text], middle: Int, first_y: Int) -> List<Html> {
  var shapes = List<Html>()
  for index, line in lines {
    shapes.push("""
      <text x="{middle}" y="{first_y + index * line_height}" text-anchor="middle">{line}</text>
      """)
  }

  shapes
}
