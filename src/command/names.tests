// Which spellings of a name the command takes for the same name.
import server/scenarios { CommandResult }
import ../main { header_row, refusal, table_of, with_tool }

test "a no-break space doesn't make another product" with scenarios {
  expected = """
    Revenue rose by 40.00 (+20.0%)

    a               200.00
    Price             0.00
    Volume          +40.00
    Mix               0.00
    New products      0.00
    Discontinued      0.00
    b               240.00

    """
  with_tool(() => {
    expect table_of("{header_row}Green tea,100,2\n", "{header_row}Green\u{a0}tea,120,2\n")
      == CommandResult { stdout: expected }
  })
}

test "two spaces or invisible characters don't make another product, but no space does"
    with scenarios {
  earlier = "{header_row}Green tea,100,2\nTotal Care,50,4\n"
  later = """
    product,units\u{200b},price
    green  tea,60,2.50
    \u{200e}Green tea\u{200b},40,2.50
    Total Care,50,4
    Greentea,10,3
    """
  expected = """
    Revenue rose by 80.00 (+20.0%)

    a                     400.00
    Price                 +50.00
      Green tea   +50.00
    Volume                  0.00
    Mix                     0.00
    New products          +30.00
      Greentea    +30.00
    Discontinued            0.00
    b                     480.00

    """
  with_tool(() => {
    expect table_of(earlier, later) == CommandResult { stdout: expected }
  })
}

test "an invisible name is no name" with scenarios {
  with_tool(() => {
    expect table_of("{header_row}Tea,100,2\n\u{200b},5,5\n", "{header_row}Tea,120,2\n")
      == refusal(1, "a.csv: line 3: the product has no name")
  })
}

test "a Turkish name in capitals is the same product" with scenarios {
  earlier = "{header_row}Fındık,100,2\nİncir,10,5\n"
  later = "{header_row}FINDIK,100,3\nincir,10,6\n"
  expected = """
    Revenue rose by 110.00 (+44.0%)

    a                       250.00
    Price                  +110.00
      Fındık      +100.00
      İncir        +10.00
    Volume                    0.00
    Mix                       0.00
    New products              0.00
    Discontinued              0.00
    b                       360.00

    """
  with_tool(() => {
    expect table_of(earlier, later) == CommandResult { stdout: expected }
  })
}

test "Turkish capitals match in a column, a category and --only" with scenarios {
  earlier = "PRODUCT,ÇEŞİT,UNİTS,PRİCE\nÇay,Sıcak içecek,100,2\n"
  later = "product,Çeşit,units,price\nÇay,SICAK İÇECEK,100,3\n"
  with_tool(() => {
    written = table_of(earlier, later, " --by çeşit --only 'sicak içecek'").stdout
    expect written.starts_with("Revenue rose by 100.00 (+50.0%) in Sıcak içecek\n")
    expect not written.contains("Products that changed")
  })
}
