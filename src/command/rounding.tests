// The command with --in.
import server/scenarios { CommandResult, run_command, write_file }
import ../main { header_row, refusal, table_of, with_tool }

// ## The figures

test "--in thousands rounds the totals, the effects and their contributors" with scenarios {
  earlier = "{header_row}Tea,100000,2.001\nCocoa,50000,4\nRye,12050,2\n"
  later = "{header_row}Tea,120000,2.25\nCocoa,45000,3.80\nOats,10030,3\n"
  expected = """
    Revenue rose by 47K (+11.1%)

    a                   424K
    Price               +21K
      Tea         +30K
      Cocoa        −9K
    Volume              +40K
    Mix                 −20K
      Cocoa       −40K
      Tea         +20K
    New products        +30K
      Oats        +30K
    Discontinued        −24K
      Rye         −24K
    b                   471K

    """
  with_tool(() => {
    expect table_of(earlier, later, " --in thousands") == CommandResult { stdout: expected }
  })
}

test "--in millions has one decimal place" with scenarios {
  earlier = "{header_row}Turbine,400,3000050\nSpares,1000,4310\n"
  later = "{header_row}Turbine,380,3100000\nService,1000,2510\n"
  expected = """
    Revenue fell by 23.8M (−2.0%)

    a               1,204.3M
    Price             +38.0M
    Volume            −60.0M
    Mix                 0.0M
    New products       +2.5M
    Discontinued       −4.3M
    b               1,180.5M

    """
  with_tool(() => {
    expect table_of(earlier, later, " --in millions --top 0") == CommandResult { stdout: expected }
  })
}

test "half a thousand rounds upward" with scenarios {
  earlier = "{header_row}Tea,1000,10.50\n"
  later = "{header_row}Tea,1000,1234.50\n"
  expected = """
    Revenue rose by 1,224K (+11,657.1%)

    a                   11K
    Price           +1,224K
    Volume               0K
    Mix                  0K
    New products         0K
    Discontinued         0K
    b                1,235K

    """
  with_tool(() => {
    expect table_of(earlier, later, " --in thousands --top 0") == CommandResult { stdout: expected }
  })
}

test "volume and mix both round a half upward, if that adds up" with scenarios {
  earlier = "{header_row}Tea,1000,10\nJam,1000,20\n"
  later = "{header_row}Tea,1000,10.40\nJam,1100,20\nOats,400,1\n"
  expected = """
    Revenue rose by 3K (+9.3%)

    a               30K
    Price            0K
    Volume          +2K
    Mix             +1K
    New products     0K
    Discontinued     0K
    b               33K

    """
  with_tool(() => {
    expect table_of(earlier, later, " --top 0 --in thousands") == CommandResult { stdout: expected }
  })
}

test "the table adds up even if the nearest thousands wouldn't" with scenarios {
  earlier = "{header_row}Tea,1000,100\n"
  later = "{header_row}Tea,1000,101.40\nOats,1,700\nFigs,1,600\n"
  expected = """
    Revenue rose by 3K (+2.7%)

    a                  100K
    Price               +2K
      Tea         +2K
    Volume               0K
    Mix                  0K
    New products        +1K
      Oats        +1K
      Figs         0K
    Discontinued         0K
    b                  103K

    """
  with_tool(() => {
    expect table_of(earlier, later, " --in thousands") == CommandResult { stdout: expected }
  })
}

test "with --in, a rise that's nearly all price is shown as price" with scenarios {
  (earlier, later) = ("{header_row}Tea,100000,10.40\n", "{header_row}Tea,100001,10.89\n")
  expected = """
    Revenue rose by 49,010.89 (+4.7%)

    a                1.0M
    Price           +0.1M
    Volume           0.0M
    Mix              0.0M
    New products     0.0M
    Discontinued     0.0M
    b                1.1M

    """
  with_tool(() => {
    expect table_of(earlier, later, " --top 0 --in millions") == CommandResult { stdout: expected }
  })
}

test "an amount that shows as zero keeps its row, and the headline's is written in full"
    with scenarios {
  earlier = "{header_row}Tea,10000,10\nJam,50,2\n"
  later = "{header_row}Tea,10000,10.03\n"
  expected = """
    Revenue rose by 200.00 (+0.2%)

    a                 100K
    Price               0K
      Tea         0K
    Volume              0K
    Mix                 0K
    New products        0K
    Discontinued        0K
      Jam         0K
    b                 100K

    """
  with_tool(() => {
    expect table_of(earlier, later, " --in thousands") == CommandResult { stdout: expected }
  })
}

const chart_in_thousands: [u8] = embed "in_thousands.svg"

test "a chart in thousands has its cut axis in millions" with scenarios {
  with_tool(() => {
    write_file("a.csv", "{header_row}Tea,100000,10\n")
    write_file("b.csv", "{header_row}Tea,110000,9.124\n")
    expect run_command("a.csv b.csv --top 0 --in thousands --currency $")
      == CommandResult { stdout: chart_in_thousands.utf8_lossy() }
  })
}

// ## The headline

test "the headline is the gap between the totals as they're shown" with scenarios {
  expected = """
    Revenue fell by 1K (−1.5%)

    a               100K
    Price            −1K
    Volume            0K
    Mix               0K
    New products      0K
    Discontinued      0K
    b                99K

    """
  with_tool(() => {
    expect table_of(
      "{header_row}Tea,1,100000",
      "{header_row}Tea,1,98500",
      " --top 0 --in thousands",
    ) == CommandResult { stdout: expected }
  })
}

test "the headline is the full change if the totals are shown as the same" with scenarios {
  expected = """
    Revenue rose by 999.00 (+1.0%)

    a               101K
    Price             0K
    Volume            0K
    Mix               0K
    New products      0K
    Discontinued      0K
    b               101K

    """
  with_tool(() => {
    expect table_of(
      "{header_row}Tea,1,100500",
      "{header_row}Tea,1,101499",
      " --top 0 --in thousands",
    ) == CommandResult { stdout: expected }
  })
}

test "the headline has cents if the change is under half a unit, or the totals hide it"
    with scenarios {
  (earlier, later, headline) = each(
    ("10400", "10600", "Revenue rose by $200.00 (+1.9%)"),
    ("10000", "9500.01", "Revenue fell by $499.99 (−5.0%)"),
    ("10000", "9500", "Revenue fell by $500.00 (−5.0%)"),
    ("9600", "10400", "Revenue rose by $800.00 (+8.3%)"),
    ("10000.01", "10500", "Revenue rose by $499.99 (+5.0%)"),
    ("10000", "10500", "Revenue rose by $1K (+5.0%)"),
    ("10499", "11500", "Revenue rose by $2K (+9.5%)"),
    ("10500", "10500", "Revenue was unchanged"),
  )
  options = " --in thousands --currency $"
  with_tool(() => {
    expect table_of("{header_row}Tea,1,{earlier}", "{header_row}Tea,1,{later}", options).stdout
      .starts_with("{headline}\n")
    expect run_command("a.csv b.csv{options}").stdout.contains(">{headline}<")
  })
}

// ## The option, and those that go with it

test "any other word after --in is refused, and repeated" with scenarios {
  with_tool(() => {
    word = each("dozens", "Thousands", "million", "K")
    expect run_command("2025.csv 2026.csv --in {word}")
      == refusal(2, "--in takes thousands or millions, not {word}")
  })
}

test "--in works with --currency" with scenarios {
  earlier = "{header_row}Tea,1000000,2.01\n"
  later = "{header_row}Tea,900000,2.56\n"
  expected = """
    Revenue rose by $0.3M (+14.6%)

    a                $2.0M
    Price           +$0.5M
    Volume          −$0.2M
    Mix              $0.0M
    New products     $0.0M
    Discontinued     $0.0M
    b                $2.3M

    """
  with_tool(() => {
    expect table_of(earlier, later, " --in millions --top 0 --currency $")
      == CommandResult { stdout: expected }
  })
}

// Cocoa moves from Food to Drinks.
const before_move = """
  product,category,units,price
  Tea,Drinks,100020,2
  Cocoa,Food,50010,4
  Jam,Food,50000,4
  Rye,Food,10100,1
  """

const after_move = """
  product,category,units,price
  Tea,Drinks,100020,2.50
  Cocoa,Drinks,80016,4
  Jam,Food,40010,4
  """

test "--in works with --by" with scenarios {
  expected = """
    Revenue rose by 120K (+19.7%)

    a                   610K
    Price               +50K
      Drinks      +50K
    Volume              +40K
      Drinks      +80K
      Food        −40K
    Mix                 +40K
      Drinks      +40K
    New products          0K
    Discontinued        −10K
      Food        −10K
    b                   730K

    Volume and mix are measured within each category.
    Products that changed category: 1

    """
  with_tool(() => {
    expect table_of(before_move, after_move, " --in thousands --by category")
      == CommandResult { stdout: expected }
  })
}

test "--in works with --only" with scenarios {
  expected = """
    Revenue rose by 170K (+42.5%) in Drinks

    a               400K
    Price           +50K
    Volume          +80K
    Mix             +40K
    New products      0K
    Discontinued      0K
    b               570K

    Products that changed category: 1

    """
  with_tool(() => {
    expect table_of(before_move, after_move, " --in thousands --top 0 --by category --only drinks")
      == CommandResult { stdout: expected }
  })
}
