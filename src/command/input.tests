// Which files the command reads, and what it says of those that it refuses.
import server/scenarios { CommandResult, read_file, run_command, write_file }
import ../main { header_row, last_months, refusal, sales_2025, table_of, with_tool }
import ../sales_file

test "a spreadsheet's export is read, and a product's rows are added up" with scenarios {
  earlier = "\u{feff}Price,Region,PRODUCT,Units\r\n"
    + "2,N,\"Tea, green\",60\r\n3,S,\"tea, green\",40\r\n,,,\r\n4,N,Jam,1e+02\r\n,S,Oats,0\r\n"
  later = "{header_row}\"Tea, green\",150,2.50\nJam,100,4\nOats,10,3\n"
  expected = """
    Revenue rose by €165.00 (+25.8%)

    Plan                     €640.00
    Price                    +€15.00
      Tea, green   +€15.00
    Volume                  +€160.00
    Mix                      −€40.00
      Jam         −€100.00
      Tea, green   +€60.00
    New products             +€30.00
      Oats         +€30.00
    Discontinued               €0.00
    Actual                   €805.00

    """
  with_tool(() => {
    expect table_of(earlier, later, " --from Plan --to Actual --currency €")
      == CommandResult { stdout: expected }
  })
}

test "a bad row stops the run, however many good ones are around it" with scenarios {
  with_tool(() => {
    write_file("saved", last_months)
    write_file("bad.csv", sales_2025 + "Figs,1,2\n".repeat(100) + "Figs,one,2\nNuts,1,3\n")
    for files in ["bad.csv 2026.csv", "2025.csv bad.csv"] {
      for options in ["", " --table", " -o saved"] {
        expect run_command("{files}{options}")
          == refusal(1, "bad.csv: line 105: {sales_file.Problem.bad_units.message()}")
      }
    }

    expect read_file("saved") == last_months
  })
}

test "a return is refused, and a blank line above it still counts as a line" with scenarios {
  with_tool(() => {
    expect table_of("{header_row}Tea,100,2\n", "{header_row}Tea,120,2\n\nTea,-5,2\n")
      == refusal(1, "b.csv: line 4: {sales_file.Problem.bad_units.message()}")
  })
}

test "a repeated column and a row with too many cells each have their message" with scenarios {
  with_tool(() => {
    expect table_of("product,units,price,Price\n", header_row)
      == refusal(1, "a.csv: line 1: two columns have the same name")
    expect table_of(header_row, "{header_row}Tea,1,200,5\n")
      == refusal(1, "b.csv: line 2: a row has a different number of cells than the header")
  })
}

test "a row of totals stops the run" with scenarios {
  advice = "leave out a row of totals, or rename the product if it is one"
  tea = "{header_row}Tea,120,2\n"
  with_tool(() => {
    expect table_of("{header_row}Tea,100,2\nJam,50,4\nTotal,150,2.67\n", tea)
      == refusal(1, "a.csv: line 4: {advice}")
    expect table_of(tea, "{tea} GRAND  TOTAL ,120,\n") == refusal(1, "b.csv: line 3: {advice}")
  })
}

test "ditto marks don't swallow the sales between them" with scenarios {
  reason =
    "a quote joins lines that look like separate sales. Take out any ditto marks or stray quotes"
  plain = "{header_row}Tea,1,2\nJam,5,2\nRye,7,2\n"
  with_tool(() => {
    expect table_of("product,units,price,note\nTea,1,2,\"\nJam,5,2,ok\nRye,7,2,\"\n", plain)
      == refusal(1, "a.csv: line 2: {reason}")
    expect table_of(plain, "product,note,units,price\nTea,ok,1,2\nJam,\",5,2\nRye,\",7,2\n")
      == refusal(1, "b.csv: line 3: {reason}")
  })
}

test "an address may still run over several lines" with scenarios {
  earlier = "product,units,price,note\nTea,100,2,\"Deliver to\nUnit 4, Mill Lane\"\nJam,50,4,ok\n"
  later = "note,product,units,price\n\"Deliver to\nthe back door\",Tea,100,2.50\nok,Jam,50,4\n"
  expected = """
    Revenue rose by 50.00 (+12.5%)

    a               400.00
    Price           +50.00
    Volume            0.00
    Mix               0.00
    New products      0.00
    Discontinued      0.00
    b               450.00

    """
  with_tool(() => {
    expect table_of(earlier, later, " --top 0") == CommandResult { stdout: expected }
  })
}
