// The command with --by and --only.
import server/scenarios { CommandResult, run_command }
import ../main { header_row, refusal, table_of, with_tool }
import ../sales_file

const category_header = "product,category,units,price\n"

// Cocoa moves from Food to Drinks, and the mug from Kit to Gifts. Rye doesn't move, since it stops.
const before_moves = category_header
  + "Tea,Drinks,100,2\nCocoa,Food,50,4\nJam,Food,50,4\nRye,Food,10,1\nMug,Kit,10,5\n"

const after_moves = category_header
  + "Tea,Drinks,100,2.50\nCocoa,Drinks,80,4\nJam,Food,40,4\nRye,Drinks,0,\nMug,Gifts,10,5\n"

test "with --by, selling more filters is volume, whatever the machines do" with scenarios {
  earlier = """
    product,category,units,price
    Espresso machine,Machines,10,5000
    Paper filter,Supplies,10000,1
    """
  later = """
    product,category,units,price
    Espresso machine,Machines,10,5000
    Paper filter,Supplies,15000,1
    """
  expected = """
    Revenue rose by 5,000.00 (+8.3%)

    a                        60,000.00
    Price                         0.00
    Volume                   +5,000.00
      Supplies    +5,000.00
    Mix                           0.00
    New products                  0.00
    Discontinued                  0.00
    b                        65,000.00

    Volume and mix are measured within each category.

    """
  with_tool(() => {
    expect table_of(earlier, later, " --by category") == CommandResult { stdout: expected }
  })
}

test "categories are the contributors to every effect" with scenarios {
  earlier = """
    product,category,units,price
    Green tea,Hot drinks,100,2
    Black tea,Hot drinks,200,2
    Jam,Food,50,4
    Rye,Food,50,2
    Mug,Kit,10,10
    Pot,Kit,5,30
    Gift card,,4,25
    """
  later = """
    Category,price,units,product
    FOOD,4.50,60,Jam
    food,2,20,Rye
    Food,3,10,Oats
    hot  drinks,2,210,Green tea
    Hot drinks,2,190,Black tea
    Kit,7,12,Mug
    ,25,5,Gift card
    ,,0,Pot
    Service,40,2,Repair
    """
  expected = """
    Revenue rose by 179.00 (+14.3%)

    a                      1,250.00
    Price                     −6.00
      Kit          −36.00
      Food         +30.00
    Volume                  +185.00
      Hot drinks  +200.00
      3 others     −15.00
    Mix                      +40.00
      Food         +40.00
    New products            +110.00
      Service      +80.00
      Food         +30.00
    Discontinued            −150.00
      Kit         −150.00
    b                      1,429.00

    Volume and mix are measured within each category.

    """
  with_tool(() => {
    expect table_of(earlier, later, " --by category --top 1") == CommandResult { stdout: expected }
  })
}

test "--top 0 names no category, and still measures within each" with scenarios {
  earlier = """
    product,Product line,units,price
    Tea,Drinks,100,2
    Jam,Food,100,5
    """
  later = """
    product,Product line,units,price
    Tea,Drinks,50,2
    Jam,Food,150,5
    """
  expected = """
    Revenue rose by 150.00 (+21.4%)

    a                700.00
    Price              0.00
    Volume          +150.00
    Mix                0.00
    New products       0.00
    Discontinued       0.00
    b                850.00

    Volume and mix are measured within each product line.

    """
  with_tool(() => {
    expect table_of(earlier, later, " --by 'product line' --top 0")
      == CommandResult { stdout: expected }
  })
}

test "a product that moves is neither new nor discontinued" with scenarios {
  expected = """
    Revenue rose by 120.00 (+18.2%)

    a                     660.00
    Price                 +50.00
      Drinks      +50.00
    Volume                +40.00
      Drinks      +80.00
      Food        −40.00
    Mix                   +40.00
      Drinks      +40.00
    New products            0.00
    Discontinued          −10.00
      Food        −10.00
    b                     780.00

    Volume and mix are measured within each category.
    Products that changed category: 2

    """
  with_tool(() => {
    expect table_of(before_moves, after_moves, " --by category")
      == CommandResult { stdout: expected }
  })
}

test "a mistake in the categories names the file, and the line or the column" with scenarios {
  tea = "{category_header}Tea,Drinks,100,2\n"
  torn = "{category_header}Tea,Drinks,60,2\nJam,Food,5,4\ntea,Food,60,2\n"
  with_tool(() => {
    expect table_of(tea, torn, " --by category")
      == refusal(1, "b.csv: line 4: an earlier line puts this product in another category")
    expect table_of(tea, "{header_row}Tea,120,2\n", " --by category")
      == refusal(1, "b.csv: line 1: the first row has no column named category")
    expect table_of("CATEGORY,{category_header}", tea, " --by Category")
      == refusal(1, "a.csv: line 1: the first row has more than one column named Category")
    expect table_of("{tea}Jam,Subtotal,1,1\n", tea, " --by category")
      == refusal(1, "a.csv: line 3: {sales_file.Problem.total_as_category.message()}")
  })
}

test "a repeated column of categories is reported before a missing column of prices"
    with scenarios {
  with_tool(() => {
    expect table_of("product,line,LINE,units\nTea,x,y,1\n", header_row, " --by Line")
      == refusal(1, "a.csv: line 1: the first row has more than one column named Line")
  })
}

test "--only gives the ordinary bridge of one category" with scenarios {
  expected = """
    Revenue rose by 170.00 (+42.5%) in Drinks

    a                     400.00
    Price                 +50.00
      Tea         +50.00
    Volume                +80.00
    Mix                   +40.00
      Cocoa       +80.00
      Tea         −40.00
    New products            0.00
    Discontinued            0.00
    b                     570.00

    Products that changed category: 1

    """
  with_tool(() => {
    expect table_of(before_moves, after_moves, " --by category --only drinks")
      == CommandResult { stdout: expected }

    drawn = run_command("a.csv b.csv --by category --only ' DRINKS'").stdout
    expect drawn.contains(">Revenue rose by 170 (+42.5%) in Drinks<")
    expect drawn.contains(">Products that changed category: 1<")
    expect drawn.contains("<title>Like-for-like units +20.0% +80</title>")
    expect run_command("a.csv b.csv --table --by category --only gifts").stdout
      .starts_with("Revenue was unchanged in Gifts\n")
  })
}

test "--only Uncategorized has the products whose category is blank, or says so" with scenarios {
  earlier = "{category_header}Tea,Drinks,1000,20\nMug,,1000,5\nPot,Kit,100,30\n"
  later = "{category_header}Tea,Drinks,1000,20\nMug,uncategorized,1300,5.40\nPot,,90,30\n"
  expected = """
    Revenue rose by 1,720.00 (+21.5%) in Uncategorized

    a                         8,000.00
    Price                      +520.00
      Mug           +520.00
    Volume                   +2,109.09
    Mix                        −909.09
      Pot         −1,090.91
      Mug           +181.82
    New products                  0.00
    Discontinued                  0.00
    b                         9,720.00

    Products that changed category: 1

    """
  with_tool(() => {
    expect table_of(earlier, later, " --by category --only UNCATEGORIZED")
      == CommandResult { stdout: expected }
  })
}

test "--only counts the products that moved in or out, and has no note if none did" with scenarios {
  with_tool(() => {
    expect table_of(before_moves, after_moves, " --by CATEGORY --only Food").stdout
      .ends_with("160.00\n\nProducts that changed CATEGORY: 1\n")
    expect table_of(after_moves, after_moves, " --by category --only Food").stdout
      .ends_with("160.00\n")
  })
}

test "--only needs --by, and a name that some product counts in" with scenarios {
  with_tool(() => {
    for name in ["Kit", "Toys", "Uncategorized", "Total", "Tea"] {
      expect table_of(before_moves, after_moves + "Pot,,0,\n", " --by category --only {name}")
        == refusal(2, "no product counts in {name}")
    }

    alone = run_command("a.csv b.csv --only Drinks")
    expect alone.exit_code == 2 and alone.stdout == "" and alone.stderr.contains("needs --by")
  })
}

test "with --only, both files are still checked whole" with scenarios {
  with_tool(() => {
    for row in ["Jam,Food,one,4", "Jam,Kit,1,4", "Pot,Total,1,4"] {
      expect table_of(before_moves + row, after_moves, " --by category --only Drinks").exit_code
        == 1
      expect table_of(before_moves, after_moves + row, " --by category --only Drinks").exit_code
        == 1
    }
  })
}

test "a category's name can't break the table's headline" with scenarios {
  with_tool(() => {
    sold = "{category_header}Tea,\"Hot\ndrinks\",1,1\n"
    expect table_of(sold, sold, " --by category --only 'hot drinks'").stdout
      .starts_with("Revenue was unchanged in Hot\u{fffd}drinks\n\n")
  })
}
