// The command line. The comments on `Options` and its fields are what --help prints.
import cli
import ./money { Notation, Scale }
import ./wording { PeriodNames }

// Explains the change in revenue between two periods as price, volume, mix, new products and
// discontinued ones. EARLIER and LATER are CSV files with the columns product, units and price.
pub data Options {
  earlier: cli.File,
  later: cli.File,
  out: cli.File?,   // save to this file, and print nothing
  table: Bool,      // write a plain-text table, in place of the SVG chart
  top: Size = 2,    // how many products or categories to break out of each effect
  no_cut: Bool,     // keep the whole axis, even if the totals dwarf the steps
  from: Text?,      // the earlier period's name, in place of its file's
  to: Text?,        // the later period's name, in place of its file's
  currency: Text?,  // a symbol to put before amounts
  scale: Text?,     // round amounts to thousands or millions
  by: Text?,        // the column that gives each product's category
  only: Text?,      // with --by, explain just this category, product by product
} where only is none or by is not none, "--only needs --by"

Options is cli.Cli {
  earlier as "EARLIER",
  later as "LATER",
  out as "-o --out FILE",
  from as "--from NAME",
  to as "--to NAME",
  currency as "--currency SYMBOL",
  scale as "--in UNIT",
  by as "--by COLUMN",
  only as "--only NAME"
}

pub data UnknownScale { message: Text }

// A choice in `Options` would be refused without repeating the word.
pub fn Options.notation(self) -> Notation {
  scale = @scale.map(word => {
    Scale.from_name(word)
      else fail UnknownScale { message: "--in takes thousands or millions, not {word}" }
  })

  Notation { symbol: @currency else "", scale }
}

pub fn Options.period_names(self) -> PeriodNames {
  (earlier, later) = names_from_paths(@earlier.text(), @later.text())
  PeriodNames { earlier: @from else earlier, later: @to else later }
}

// Periods are named after their files, or after the whole paths if that's what tells them apart.
fn names_from_paths(earlier_path: Str, later_path: Str) -> (Str, Str) {
  (earlier, later) = (stem(earlier_path), stem(later_path))
  if earlier == later { (earlier_path, later_path) } else { (earlier, later) }
}

fn stem(path: Str) -> Str {
  (_, file_name) = path.cut_last('/')
  (file_name else path).trim_suffix(".csv").trim_suffix(".CSV")
}

expect names_from_paths("in/Q1.csv", "Q2.CSV") == ("Q1", "Q2")
expect names_from_paths("a/sales.csv", "b/sales.csv") == ("a/sales.csv", "b/sales.csv")
