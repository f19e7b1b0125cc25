// These tests run the real main on a simulated machine. So do those in command/, which has a file
// for each larger subject, and shares the helpers below.
import server/scenarios { CommandResult, read_file, run_command, write_file }

pub const sales_2025 = "product,units,price\nTea,100,5\nJam,100,15\nRye,30,10\n"
pub const sales_2026 = "product,units,price\nTea,160,5.50\nJam,90,14\nOats,43,10\n"
pub const last_months = "Revenue was unchanged\n"

pub fn with_tool(scene: fn()) {
  scenarios.run(
    main,
    autostart: false,
    files: [("2025.csv", sales_2025), ("2026.csv", sales_2026)],
    scene,
  )
}

pub fn refusal(exit_code: u8, message: Str) -> CommandResult {
  CommandResult { exit_code, stderr: "bridge: {message}\n" }
}

pub const header_row = "product,units,price\n"

pub fn table_of(earlier: Str, later: Str, options: Str = "") -> CommandResult {
  write_file("a.csv", earlier)
  write_file("b.csv", later)
  run_command("a.csv b.csv --table{options}")
}

// ## The output

test "--table prints the steps as a table" with scenarios {
  expected = """
    Revenue rose by 270.00 (+11.7%)

    2025                   2,300.00
    Price                    −10.00
      Jam          −90.00
      Tea          +80.00
    Volume                  +500.00
    Mix                     −350.00
      Jam         −525.00
      Tea         +175.00
    New products            +430.00
      Oats        +430.00
    Discontinued            −300.00
      Rye         −300.00
    2026                   2,570.00

    """
  with_tool(() => {
    expect run_command("2025.csv 2026.csv --table") == CommandResult { stdout: expected }
  })
}

test "a chart is drawn unless a table is asked for" with scenarios {
  with_tool(() => {
    drawn = run_command("2025.csv 2026.csv")
    expect drawn.exit_code == 0 and drawn.stdout.starts_with("<svg ")
    expect drawn.stdout.contains(">Revenue bridge from 2025 to 2026<")
  })
}

// This holds the looks, which the tests in chart.tests leave open. After a change to them, draw
// the charts in examples/ again as README.md does, and look at them.
const example_2025: [u8] = embed "../examples/2025.csv"
const example_2026: [u8] = embed "../examples/2026.csv"
const example_chart: [u8] = embed "../examples/bridge.svg"
const example_by_category: [u8] = embed "../examples/by_category.svg"

test "the examples are drawn as they're shown in README.md" with scenarios {
  with_tool(() => {
    write_file("2025.csv", example_2025)
    write_file("2026.csv", example_2026)
    expect run_command("2025.csv 2026.csv --currency $").stdout == example_chart.utf8_lossy()
    expect run_command("2025.csv 2026.csv --by category --currency $").stdout
      == example_by_category.utf8_lossy()
  })
}

test "a change from nothing has no percentage" with scenarios {
  with_tool(() => {
    write_file("none.csv", "product,units,price\n")
    expect run_command("none.csv 2025.csv --table").stdout.starts_with("Revenue rose by 2,300.00\n")
    expect run_command("none.csv none.csv --table").stdout.starts_with("Revenue was unchanged\n")
  })
}

test "steps of half a cent add up, since it's the running total that's rounded" with scenarios {
  earlier = header_row
  later = "{header_row}Tea,1,3.005\nJam,1,2.005\nRye,1,1.005\nOats,1,0.005\n"
  expected = """
    Revenue rose by 6.02

    a                     0.00
    Price                 0.00
    Volume                0.00
    Mix                   0.00
    New products         +6.02
      Tea         +3.01
      Jam         +2.00
      2 others    +1.01
    Discontinued          0.00
    b                     6.02

    """
  with_tool(() => {
    expect table_of(earlier, later) == CommandResult { stdout: expected }
  })
}

test "a rise and a fall of one size tie, even if they don't come out even" with scenarios {
  earlier = "{header_row}Tea,20,10\nJam,40,10\nRye,40,1\nOats,20,1\n"
  later = "{header_row}Tea,50,10\nJam,20,10\nRye,50,1\nOats,20,1\n"
  expected = """
    Revenue rose by 110.00 (+16.7%)

    a                       660.00
    Price                     0.00
    Volume                 +110.00
    Mix                       0.00
      Tea         +266.67
      3 others    −266.67
    New products              0.00
    Discontinued              0.00
    b                       770.00

    """
  with_tool(() => {
    expect table_of(earlier, later, " --top 1") == CommandResult { stdout: expected }
  })
}

// ## The options

test "--no-cut keeps the whole axis" with scenarios {
  with_tool(() => {
    write_file("close.csv", sales_2025 + "Figs,1,2\n")
    expect run_command("2025.csv close.csv").stdout.contains("The axis is cut")
    expect not run_command("2025.csv close.csv --no-cut").stdout.contains("cut")
  })
}

test "--top says how many products to name" with scenarios {
  with_tool(() => {
    write_file("more.csv", sales_2026 + "Figs,1,2\nNuts,1,3\n")
    expect run_command("2025.csv more.csv --table --top 1").stdout
      .contains("  2 others      +5.00\n")
    expect not run_command("2025.csv more.csv --top 0").stdout.contains("Oats")
    expect run_command("2025.csv more.csv --top -1").exit_code == 2
  })
}

test "the periods and the currency can be named" with scenarios {
  with_tool(() => {
    lines = run_command("2026.csv 2025.csv --from Plan --to Actual --currency € --table").stdout
      .lines()
      .map(line => Text(line))
    expect lines[0] == "Revenue fell by €270.00 (−10.5%)"
    expect lines[2].starts_with("Plan ") and lines[lines.size - 1].starts_with("Actual ")
  })
}

test "the table has a right-to-left symbol just as it was typed" with scenarios {
  dirham = "\u{62f}.\u{625}"
  with_tool(() => {
    written = run_command("2025.csv 2026.csv --table --currency {dirham}").stdout
    expect written.replace(dirham, "AED")
      == run_command("2025.csv 2026.csv --table --currency AED").stdout
  })
}

test "files of one name give the periods their whole paths" with scenarios {
  expected = """
    Revenue was unchanged

    q1/sales.csv          250.00
    Price                 +40.00
      Tea         +40.00
    Volume                −40.00
    Mix                     0.00
    New products          +50.00
      Oats        +50.00
    Discontinued          −50.00
      Rye         −50.00
    q2/sales.csv          250.00

    """
  files: [(Str, [u8])] = [
    ("q1/sales.csv", "{header_row}Tea,100,2\nRye,10,5\n"),
    ("q2/sales.csv", "{header_row}Tea,80,2.50\nOats,25,2\n"),
  ]
  scenarios.run(main, autostart: false, files: files, () => {
    expect run_command("q1/sales.csv q2/sales.csv --table") == CommandResult { stdout: expected }
  })
}

// ## Failures

test "each failure has its message and its exit code, and saves nothing" with scenarios {
  with_tool(() => {
    write_file("bad.csv", "product,units,price\nTea,1,1\n,1,1\n")
    write_file("torn.csv", "product,units,price\n\"Tea,1,1\n")
    expect run_command("2025.csv bad.csv -o saved")
      == refusal(1, "bad.csv: line 3: the product has no name")
    expect run_command("torn.csv 2026.csv -o saved")
      == refusal(1, "torn.csv: line 2: a quote isn't closed")
    expect run_command("2025.csv x -o saved") == refusal(2, "x: no such file or folder")
    expect run_command("2025.csv 2026.csv -o x/saved")
      == refusal(3, "x/saved: no such file or folder")
    expect run_command("2025.csv").exit_code == 2
    expect read_file("saved") is none
  })
}
