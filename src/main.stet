// The command, which reads the two periods' files and prints or saves their bridge.
import cli
import io
import system
import ./axis { Axis }
import ./bridge { Bridge }
import ./categories
import ./chart
import ./money { Notation }
import ./options { Options }
import ./sales { Period, Sales }
import ./sales_file
import ./saving
import ./statement
import ./wording { Scope }

data Failure { exit_code: u8, message: Text }

const bad_sales: u8 = 1
const bad_arguments: u8 = 2
const output_lost: u8 = 3

// Saving never overwrites the sales figures. There's one way to write a file, and it's only taken
// once the system has said that this isn't any of the files that were read, and a look inside has
// found nothing to lose.
claim never uses files except [
  io.read_text,
  io.is_same_file,
  saving.may_write_to,
  saving.holds_sales,
  io.save_or_print,
]

claim before io.save_or_print(out, _) {
  if out is some(target) {
    every io.read_text(input, _) returned _ {
      any io.is_same_file(one, other) returned false { one == target and other == input }
    }
  }
}

claim before io.save_or_print(out, _) {
  if out is some(target) {
    saving.may_write_to(target) returned true and saving.holds_sales(target) returned false
  }
}

// No bridge is printed or saved unless both files were accepted.
claim never uses Stdout except [io.save_or_print, cli.read, cli.report]

claim before io.save_or_print(_, _) {
  sales_file.read.calls.size == 2 and sales_file.read never failed
}

fn read_period(file: Path, period: Period, edit into: Sales, category_column: Str?) {
  text = io.read_text(file) catch e {
    fail Failure { exit_code: bad_arguments, message: "{e.unquoted()}" }
  }

  sales_file.read(text, period, edit into, category_column) catch row {
    message = "{file.display()}: line {row.line}: {row.problem.message()}"
    fail Failure { exit_code: bad_sales, message }
  }
}

fn explain(take all_sales: Sales, options: Options) -> (Bridge, Scope) {
  (products, category_names) = (all_sales.products(), all_sales.category_names())
  drop(all_sales)  // It's as large as the products, and needn't be held while the bridge is built.
  if options.by is none { return (Bridge(products, options.top), Scope {}) }

  all_categories = categories.group(products, category_names)
  name = options.only else {
    scope = Scope { column: options.by, moved: categories.count_moves(products) }
    return (Bridge.by_category(all_categories, options.top), scope)
  }

  category = categories.find(all_categories, name)
    else fail Failure { exit_code: bad_arguments, message: "no product counts in {name}" }
  moved = categories.count_moves(products, category.id)
  (Bridge(category.products, options.top), Scope { column: options.by, only: category.name, moved })
}

fn render(options: Options, bridge: Bridge, notation: Notation, scope: Scope) -> Text {
  names = options.period_names()
  if options.table { return statement.write(bridge, names, notation, scope) }
  chart.draw(bridge, Axis(bridge, may_cut: not options.no_cut), names, notation, scope)
}

fn save(options: Options, output: Str) {
  saving.save_or_print(output, options.out, options.earlier.path(), options.later.path()) catch e {
    fail match e {
      saving.Refusal(refusal) => Failure { exit_code: bad_arguments, message: refusal.message }
      io.Error(error) => Failure { exit_code: output_lost, message: "{error.unquoted()}" }
    }
  }
}

fn run(options: Options) {
  notation = options.notation() catch e {
    fail Failure { exit_code: bad_arguments, message: e.message }
  }

  var all_sales = Sales.new()
  read_period(options.earlier.path(), :earlier, edit all_sales, options.by)
  read_period(options.later.path(), :later, edit all_sales, options.by)

  (bridge, scope) = explain(all_sales, options)
  save(options, render(options, bridge, notation, scope))
}

fn main() -> u8 {
  options = cli.read<Options>("bridge") catch e { return cli.report(e) }
  run(options) catch failure {
    return io.report(failure.exit_code, "bridge: {system.unquoted_line(failure.message)}")
  }

  0
}
