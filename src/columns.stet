// What the chart shows, from left to right: a group of columns for each total and each effect.
import ./axis { Axis }
import ./bridge { Bridge, Step }
import ./direction
import ./effects { Effect }
import ./figures
import ./money { Cents, Notation }
import ./plot { Bar }
import ./wording { PeriodNames }

pub type Kind = total | rise | fall | flat

// `end_y` is where the running total stands after this column, and so where the next one joins it.
pub data Column {
  kind: Kind,
  bar: Bar,
  end_y: Int,
  amount: Text,
  name: Text = "",
  units_label: Text = "",
}

// All that's written about a column, as in "Drinks Like-for-like units +20.0% +80".
pub fn Column.in_full(self) -> Text {
  texts = [direction.isolated(@name), @units_label, @amount]
  texts.filter(text => not text.is_empty()).join(" ")
}

// Effects show their subtotals if any of them has more than one column to add up.
pub data Group { title: Text, columns: List<Column>, subtotal: Text? = none }

// Without a scale, cents are left out only if every amount is whole, so nothing has to be rounded.
pub fn notation_for(bridge: Bridge, asked_for: Notation) -> Notation {
  shows_cents = bridge.opening % 100 != 0 or bridge.steps.any(step => step.amount() % 100 != 0)
  Notation { ..asked_for, shows_cents }
}

pub fn arrange(bridge: Bridge, axis: Axis, names: PeriodNames, notation: Notation) -> List<Group> {
  claim if axis.is_cut() {
    every group in result {
      every column in group.columns { suits_a_cut(column) }
    }
  }

  // Between the two totals, each effect has a column for each of its steps.
  claim result.size == Effect.all.size + 2
  claim every effect: Effect { has_steps_of(result[Int(effect) + 1], bridge, effect) }

  shown = figures.totals(bridge, notation.precision())
  has_subtotals = bridge.steps.size > Effect.all.size
  var groups: List<Group> = [
    total_group(names.earlier, bridge.opening, notation.amount(shown.opening), axis),
  ]
  for done, effect in Effect.all {
    invariant groups.size == done + 1
    invariant every past: Effect {
      Int(past) >= done or has_steps_of(groups[Int(past) + 1], bridge, past)
    }

    steps = bridge.steps.filter(step => step.effect == effect)
    amounts = figures.steps(bridge, effect, shown.total(effect), notation.precision())
    groups.push(Group {
      title: effect.title,
      columns: List.filled_by(steps.size, index => {
        step_column(steps[index], notation.change(amounts[index]), bridge, axis)
      }),
      subtotal: if has_subtotals { notation.change(shown.total(effect)) } else { none },
    })
  }

  groups.push(total_group(names.later, bridge.closing, notation.amount(shown.closing), axis))
  groups
}

// A cut crosses a total, and passes below a step.
spec fn suits_a_cut(column: Column) -> Bool {
  if column.kind == :total {
    column.bar.top < plot.cut_top and plot.cut_bottom < column.bar.bottom
  } else {
    column.bar.bottom < plot.cut_top
  }
}

spec fn has_steps_of(group: Group, bridge: Bridge, effect: Effect) -> Bool {
  group.columns.size == bridge.steps.count(step => step.effect == effect)
    and every column in group.columns { column.kind != :total }
}

fn total_group(title: Str, total: Cents, amount: Str, axis: Axis) -> Group {
  (bar, end_y) = (plot.total_bar(axis, total), plot.y_of(axis, total))
  Group { title, columns: [Column { kind: :total, bar, end_y, amount }] }
}

fn step_column(step: Step, amount: Str, bridge: Bridge, axis: Axis) -> Column {
  claim result.kind != :total  // The cut may cross a total, and no step passes for one.

  Column {
    kind: if step.to > step.from { :rise } else if step.to < step.from { :fall } else { :flat },
    bar: plot.step_bar(axis, step),
    end_y: plot.y_of(axis, step.to),
    amount,
    name: wording.subject_name(step.subject) else "",
    units_label: units_label(step, bridge) else "",
  }
}

fn units_label(step: Step, bridge: Bridge) -> Text? {
  volume = try bridge.units_behind(step)
  "Like-for-like units {try money.percent_change(volume.earlier, volume.later)}"
}
