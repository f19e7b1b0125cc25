// What the chart shows, from left to right: a group of columns for each total and each effect.
import ./axis { Axis }
import ./bridge { Bridge, Step }
import ./effects { Effect }
import ./figures { EffectFigure, Figures }
import ./money { Cents, Notation }
import ./plot { Bar }
import ./wording { PeriodNames }

pub type Kind = total | rise | fall | flat

// `end_y` is where the running total stands after this column, and so where the next one joins it.
pub data Column {
  kind: Kind,
  bar: Bar,
  end_y: Int,
  amount: Text,
  name: Text = "",
  units_label: Text = "",
}

// Effects show their subtotals if any of them has more than one column to add up.
pub data Group { title: Text, columns: List<Column>, subtotal: Text? = none }

// Without a scale, cents are left out only if every amount is whole, so nothing has to be rounded.
pub fn notation_for(bridge: Bridge, asked_for: Notation) -> Notation {
  shows_cents = bridge.opening % 100 != 0 or bridge.steps.any(step => step.amount() % 100 != 0)
  Notation { ..asked_for, shows_cents }
}

pub fn arrange(
  figures: Figures,
  axis: Axis,
  names: PeriodNames,
  notation: Notation,
) -> List<Group> {
  claim if axis.is_cut() {
    every group in result {
      every column in group.columns { suits_a_cut(column) }
    }
  }

  // Between the two totals, each effect has a column for each of its steps.
  claim result.size == Effect.all.size + 2
  claim every effect: Effect {
    has_steps_of(result[Int(effect) + 1], figures.bridge, effect)
  }

  bridge = figures.bridge
  var groups: List<Group> = [
    total_group(names.earlier, bridge.opening, notation.amount(figures.opening), axis),
  ]
  groups.append(figures.effects.map(total => effect_group(total, bridge, axis, notation)))
  groups.push(total_group(names.later, bridge.closing, notation.amount(figures.closing), axis))
  groups
}

// A cut crosses a total, and passes below a step.
spec fn suits_a_cut(column: Column) -> Bool {
  if column.kind == :total {
    column.bar.top < plot.cut_top and plot.cut_bottom < column.bar.bottom
  } else {
    column.bar.bottom < plot.cut_top
  }
}

spec fn has_steps_of(group: Group, bridge: Bridge, effect: Effect) -> Bool {
  group.columns.size == bridge.steps.count(step => step.effect == effect)
    and every column in group.columns { column.kind != :total }
}

fn total_group(title: Str, total: Cents, amount: Str, axis: Axis) -> Group {
  (bar, end_y) = (plot.total_bar(axis, total), plot.y_of(axis, total))
  Group { title, columns: [Column { kind: :total, bar, end_y, amount }] }
}

fn effect_group(total: EffectFigure, bridge: Bridge, axis: Axis, notation: Notation) -> Group {
  claim result.columns.size == total.steps.size
  claim every column in result.columns {
    column.kind != :total and (suits_a_cut(column) or not axis.is_cut())
  }

  has_subtotals = bridge.steps.size > Effect.all.size
  Group {
    title: total.effect.title,
    columns: total.steps.map(
      part => step_column(part.step, notation.change(part.figure), bridge, axis)
    ),
    subtotal: if has_subtotals { notation.change(total.figure) } else { none },
  }
}

fn step_column(step: Step, amount: Str, bridge: Bridge, axis: Axis) -> Column {
  claim result.kind != :total  // The cut may cross a total, and no step passes for one.

  Column {
    kind: if step.to > step.from { :rise } else if step.to < step.from { :fall } else { :flat },
    bar: plot.step_bar(axis, step),
    end_y: plot.y_of(axis, step.to),
    amount,
    name: wording.subject_name(step.subject) else "",
    units_label: units_label(step, bridge) else "",
  }
}

fn units_label(step: Step, bridge: Bridge) -> Text? {
  growth = try bridge.growth_behind(step)
  "Like-for-like units {try money.percent_change(growth.earlier, growth.later)}"
}
