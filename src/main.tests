// These tests run the real main on a simulated machine.
import server/scenarios { CommandResult, read_file, run_command, write_file }

pub const sales_2025 = "product,units,price\nTea,100,5\nJam,100,15\nRye,30,10\n"
pub const sales_2026 = "product,units,price\nTea,160,5.50\nJam,90,14\nOats,43,10\n"
pub const last_months = "Revenue was unchanged\n"

pub fn with_tool(scene: fn()) {
  scenarios.run(
    main,
    autostart: false,
    files: [("2025.csv", sales_2025), ("2026.csv", sales_2026)],
    scene,
  )
}

pub fn refusal(exit_code: u8, message: Str) -> CommandResult {
  CommandResult { exit_code, stderr: "bridge: {message}\n" }
}

pub const header_row = "product,units,price\n"

pub fn table_of(earlier: Str, later: Str, options: Str = "") -> CommandResult {
  write_file("a.csv", earlier)
  write_file("b.csv", later)
  run_command("a.csv b.csv --table{options}")
}

test "prints the steps as a table" with scenarios {
  expected = """
    Revenue rose by 270.00 (+11.7%)

    2025                   2,300.00
    Price                    −10.00
      Jam          −90.00
      Tea          +80.00
    Volume                  +500.00
    Mix                     −350.00
      Jam         −525.00
      Tea         +175.00
    New products            +430.00
      Oats        +430.00
    Discontinued            −300.00
      Rye         −300.00
    2026                   2,570.00

    """
  with_tool(() => {
    expect run_command("2025.csv 2026.csv --table") == CommandResult { stdout: expected }
  })
}

test "draws a chart unless it's asked for a table" with scenarios {
  with_tool(() => {
    drawn = run_command("2025.csv 2026.csv")
    expect drawn.exit_code == 0 and drawn.stdout.starts_with("<svg ")
    expect drawn.stdout.contains(">Revenue bridge from 2025 to 2026<")
  })
}

// This holds the looks, which the tests in chart.tests leave open. After a change to them, draw
// the charts in examples/ again as README.md does, and look at them.
const example_2025: [u8] = embed "../examples/2025.csv"
const example_2026: [u8] = embed "../examples/2026.csv"
const example_chart: [u8] = embed "../examples/bridge.svg"
const example_by_category: [u8] = embed "../examples/by_category.svg"

test "draws the examples as they're shown in README.md" with scenarios {
  with_tool(() => {
    write_file("2025.csv", example_2025)
    write_file("2026.csv", example_2026)
    expect run_command("2025.csv 2026.csv --currency $").stdout == example_chart.utf8_lossy()
    expect run_command("2025.csv 2026.csv --by category --currency $").stdout
      == example_by_category.utf8_lossy()
  })
}

test "--no-cut keeps the whole axis" with scenarios {
  with_tool(() => {
    write_file("close.csv", sales_2025 + "Figs,1,2\n")
    expect run_command("2025.csv close.csv").stdout.contains("The axis is cut")
    expect not run_command("2025.csv close.csv --no-cut").stdout.contains("cut")
  })
}

test "--top says how many products to name" with scenarios {
  with_tool(() => {
    write_file("more.csv", sales_2026 + "Figs,1,2\nNuts,1,3\n")
    expect run_command("2025.csv more.csv --table --top 1").stdout
      .contains("  2 others      +5.00\n")
    expect not run_command("2025.csv more.csv --top 0").stdout.contains("Oats")
    expect run_command("2025.csv more.csv --top -1").exit_code == 2
  })
}

test "the periods and the currency can be named" with scenarios {
  with_tool(() => {
    lines = run_command("2026.csv 2025.csv --from Plan --to Actual --currency € --table").stdout
      .lines()
      .map(line => Text(line))
    expect lines[0] == "Revenue fell by €270.00 (−10.5%)"
    expect lines[2].starts_with("Plan ") and lines[lines.size - 1].starts_with("Actual ")
  })
}

expect period_names("in/Q1.csv", "Q2.CSV") == ("Q1", "Q2")
expect period_names("a/sales.csv", "b/sales.csv") == ("a/sales.csv", "b/sales.csv")

test "a change from nothing has no percentage" with scenarios {
  with_tool(() => {
    write_file("none.csv", "product,units,price\n")
    expect run_command("none.csv 2025.csv --table").stdout.starts_with("Revenue rose by 2,300.00\n")
    expect run_command("none.csv none.csv --table").stdout.starts_with("Revenue was unchanged\n")
  })
}

test "each failure has its message and its exit code, and saves nothing" with scenarios {
  with_tool(() => {
    write_file("bad.csv", "product,units,price\nTea,1,1\n,1,1\n")
    write_file("torn.csv", "product,units,price\n\"Tea,1,1\n")
    expect run_command("2025.csv bad.csv -o saved")
      == refusal(1, "bad.csv: line 3: the product has no name")
    expect run_command("torn.csv 2026.csv -o saved")
      == refusal(1, "torn.csv: line 2: a quote isn't closed")
    expect run_command("2025.csv x -o saved") == refusal(2, "x: no such file or folder")
    expect run_command("2025.csv 2026.csv -o x/saved")
      == refusal(3, "x/saved: no such file or folder")
    expect run_command("2025.csv").exit_code == 2
    expect read_file("saved") is none
  })
}

test "a rise and a fall of one size tie, even if they don't come out even" with scenarios {
  earlier = "{header_row}Tea,20,10\nJam,40,10\nRye,40,1\nOats,20,1\n"
  later = "{header_row}Tea,50,10\nJam,20,10\nRye,50,1\nOats,20,1\n"
  expected = """
    Revenue rose by 110.00 (+16.7%)

    a                       660.00
    Price                     0.00
    Volume                 +110.00
    Mix                       0.00
      Tea         +266.67
      3 others    −266.67
    New products              0.00
    Discontinued              0.00
    b                       770.00

    """
  with_tool(() => {
    expect table_of(earlier, later, " --top 1") == CommandResult { stdout: expected }
  })
}

test "--in thousands rounds the totals, the effects and their contributors" with scenarios {
  earlier = "{header_row}Tea,100000,2.001\nCocoa,50000,4\nRye,12050,2\n"
  later = "{header_row}Tea,120000,2.25\nCocoa,45000,3.80\nOats,10030,3\n"
  expected = """
    Revenue rose by 47K (+11.1%)

    a                   424K
    Price               +21K
      Tea         +30K
      Cocoa        −9K
    Volume              +40K
    Mix                 −20K
      Cocoa       −40K
      Tea         +20K
    New products        +30K
      Oats        +30K
    Discontinued        −24K
      Rye         −24K
    b                   471K

    """
  with_tool(() => {
    expect table_of(earlier, later, " --in thousands") == CommandResult { stdout: expected }
  })
}

test "--in millions has one decimal place" with scenarios {
  earlier = "{header_row}Turbine,400,3000050\nSpares,1000,4310\n"
  later = "{header_row}Turbine,380,3100000\nService,1000,2510\n"
  expected = """
    Revenue fell by 23.8M (−2.0%)

    a               1,204.3M
    Price             +38.0M
    Volume            −60.0M
    Mix                 0.0M
    New products       +2.5M
    Discontinued       −4.3M
    b               1,180.5M

    """
  with_tool(() => {
    expect table_of(earlier, later, " --in millions --top 0") == CommandResult { stdout: expected }
  })
}

test "half a thousand rounds upward" with scenarios {
  earlier = "{header_row}Tea,1000,10.50\n"
  later = "{header_row}Tea,1000,1234.50\n"
  expected = """
    Revenue rose by 1,224K (+11,657.1%)

    a                   11K
    Price           +1,224K
    Volume               0K
    Mix                  0K
    New products         0K
    Discontinued         0K
    b                1,235K

    """
  with_tool(() => {
    expect table_of(earlier, later, " --in thousands --top 0") == CommandResult { stdout: expected }
  })
}

test "an amount that shows as zero keeps its row, and the headline's is written in full"
    with scenarios {
  earlier = "{header_row}Tea,10000,10\nJam,50,2\n"
  later = "{header_row}Tea,10000,10.03\n"
  expected = """
    Revenue rose by 200.00 (+0.2%)

    a                 100K
    Price               0K
      Tea         0K
    Volume              0K
    Mix                 0K
    New products        0K
    Discontinued        0K
      Jam         0K
    b                 100K

    """
  with_tool(() => {
    expect table_of(earlier, later, " --in thousands") == CommandResult { stdout: expected }
  })
}

test "--in works with --by" with scenarios {
  earlier = """
    product,category,units,price
    Tea,Drinks,100020,2
    Cocoa,Food,50010,4
    Jam,Food,50000,4
    Rye,Food,10100,1
    """
  later = """
    product,category,units,price
    Tea,Drinks,100020,2.50
    Cocoa,Drinks,80016,4
    Jam,Food,40010,4
    """
  expected = """
    Revenue rose by 120K (+19.7%)

    a                   610K
    Price               +50K
      Drinks      +50K
    Volume              +40K
      Drinks      +80K
      Food        −40K
    Mix                 +40K
      Drinks      +40K
    New products          0K
    Discontinued        −10K
      Food        −10K
    b                   730K

    Volume and mix are measured within each category.
    Products that changed category: 1

    """
  with_tool(() => {
    expect table_of(earlier, later, " --in thousands --by category")
      == CommandResult { stdout: expected }
  })
}

test "--in works with --only" with scenarios {
  earlier = """
    product,category,units,price
    Tea,Drinks,100020,2
    Cocoa,Food,50010,4
    Jam,Food,50000,4
    Rye,Food,10100,1
    """
  later = """
    product,category,units,price
    Tea,Drinks,100020,2.50
    Cocoa,Drinks,80016,4
    Jam,Food,40010,4
    """
  expected = """
    Revenue rose by 170K (+42.5%) in Drinks

    a               400K
    Price           +50K
    Volume          +80K
    Mix             +40K
    New products      0K
    Discontinued      0K
    b               570K

    Products that changed category: 1

    """
  with_tool(() => {
    expect table_of(earlier, later, " --in thousands --top 0 --by category --only drinks")
      == CommandResult { stdout: expected }
  })
}

test "--in works with --currency" with scenarios {
  earlier = "{header_row}Tea,1000000,2.01\n"
  later = "{header_row}Tea,900000,2.56\n"
  expected = """
    Revenue rose by $0.3M (+14.6%)

    a                $2.0M
    Price           +$0.5M
    Volume          −$0.2M
    Mix              $0.0M
    New products     $0.0M
    Discontinued     $0.0M
    b                $2.3M

    """
  with_tool(() => {
    expect table_of(earlier, later, " --in millions --top 0 --currency $")
      == CommandResult { stdout: expected }
  })
}

test "any other word after --in is refused, and repeated" with scenarios {
  with_tool(() => {
    word = each("dozens", "Thousands", "million", "K")
    expect run_command("2025.csv 2026.csv --in {word}")
      == refusal(2, "--in takes thousands or millions, not {word}")
  })
}

test "the table adds up even if the nearest thousands wouldn't" with scenarios {
  earlier = "{header_row}Tea,1000,100\n"
  later = "{header_row}Tea,1000,101.40\nOats,1,700\nFigs,1,600\n"
  expected = """
    Revenue rose by 3K (+2.7%)

    a                  100K
    Price               +2K
      Tea         +2K
    Volume               0K
    Mix                  0K
    New products        +1K
      Oats        +1K
      Figs         0K
    Discontinued         0K
    b                  103K

    """
  with_tool(() => {
    expect table_of(earlier, later, " --in thousands") == CommandResult { stdout: expected }
  })
}

test "the headline has cents if the change is under half a unit, or the totals hide it"
    with scenarios {
  (earlier, later, headline) = each(
    ("10400", "10600", "Revenue rose by $200.00 (+1.9%)"),
    ("10000", "9500.01", "Revenue fell by $499.99 (−5.0%)"),
    ("10000", "9500", "Revenue fell by $500.00 (−5.0%)"),
    ("9600", "10400", "Revenue rose by $800.00 (+8.3%)"),
    ("10000.01", "10500", "Revenue rose by $499.99 (+5.0%)"),
    ("10000", "10500", "Revenue rose by $1K (+5.0%)"),
    ("10499", "11500", "Revenue rose by $2K (+9.5%)"),
    ("10500", "10500", "Revenue was unchanged"),
  )
  options = " --in thousands --currency $"
  with_tool(() => {
    expect table_of("{header_row}Tea,1,{earlier}", "{header_row}Tea,1,{later}", options).stdout
      .starts_with("{headline}\n")
    expect run_command("a.csv b.csv{options}").stdout.contains(">{headline}<")
  })
}

test "a rise that's nearly all price is shown as price" with scenarios {
  (earlier, later) = ("{header_row}Tea,100000,10.40\n", "{header_row}Tea,100001,10.89\n")
  expected = """
    Revenue rose by 49,010.89 (+4.7%)

    a                1.0M
    Price           +0.1M
    Volume           0.0M
    Mix              0.0M
    New products     0.0M
    Discontinued     0.0M
    b                1.1M

    """
  with_tool(() => {
    expect table_of(earlier, later, " --top 0 --in millions") == CommandResult { stdout: expected }
  })
}

test "volume and mix both round a half upward, if that adds up" with scenarios {
  earlier = "{header_row}Tea,1000,10\nJam,1000,20\n"
  later = "{header_row}Tea,1000,10.40\nJam,1100,20\nOats,400,1\n"
  expected = """
    Revenue rose by 3K (+9.3%)

    a               30K
    Price            0K
    Volume          +2K
    Mix             +1K
    New products     0K
    Discontinued     0K
    b               33K

    """
  with_tool(() => {
    expect table_of(earlier, later, " --top 0 --in thousands") == CommandResult { stdout: expected }
  })
}

test "the headline is the gap between the totals as they're shown" with scenarios {
  expected = """
    Revenue fell by 1K (−1.5%)

    a               100K
    Price            −1K
    Volume            0K
    Mix               0K
    New products      0K
    Discontinued      0K
    b                99K

    """
  with_tool(() => {
    expect table_of(
      "{header_row}Tea,1,100000",
      "{header_row}Tea,1,98500",
      " --top 0 --in thousands",
    ) == CommandResult { stdout: expected }
  })
}

test "or the full change, if they're shown as the same" with scenarios {
  expected = """
    Revenue rose by 999.00 (+1.0%)

    a               101K
    Price             0K
    Volume            0K
    Mix               0K
    New products      0K
    Discontinued      0K
    b               101K

    """
  with_tool(() => {
    expect table_of(
      "{header_row}Tea,1,100500",
      "{header_row}Tea,1,101499",
      " --top 0 --in thousands",
    ) == CommandResult { stdout: expected }
  })
}

test "the table has a right-to-left symbol just as it was typed" with scenarios {
  dirham = "\u{62f}.\u{625}"
  with_tool(() => {
    written = run_command("2025.csv 2026.csv --table --currency {dirham}").stdout
    expect written.replace(dirham, "AED")
      == run_command("2025.csv 2026.csv --table --currency AED").stdout
  })
}
