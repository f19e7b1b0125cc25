# Revenue bridge chart

`bridge` explains why revenue changed between two periods. It splits the change into price, volume,
mix, new products and discontinued ones, and draws it as an SVG waterfall chart. The largest
contributors get steps of their own, and the axis is cut if the totals would dwarf the steps.

![The bridge between the two files in examples/](examples/bridge.svg)

## Running it

    stet build -o tmp/bridge
    tmp/bridge examples/2025.csv examples/2026.csv --currency '$' -o tmp/bridge.svg
    tmp/bridge examples/2025.csv examples/2026.csv --table --top 0

The last command prints:

    Revenue rose by 397,369.50 (+8.8%)

    2025            4,513,450.00
    Price             +81,591.00
    Volume           +127,807.10
    Mix               +87,692.90
    New products     +253,088.50
    Discontinued     −152,810.00
    2026            4,910,819.50

| Option | What it does |
|-|-|
| `-o FILE` | Saves the output, which is otherwise printed. It replaces only earlier output, as below |
| `--table` | Writes a plain-text table in place of the chart |
| `--top N` | Names the N largest contributors to each effect, or to each but volume if they're products. It's 2 by default |
| `--no-cut` | Keeps the whole axis |
| `--from NAME`, `--to NAME` | Names the periods, which otherwise take their files' names |
| `--currency SYMBOL` | Puts a symbol before amounts. On the chart it stays there even if its letters read right to left |
| `--in thousands`, `--in millions` | Rounds amounts, as in $26,917K or $26.9M |
| `--by COLUMN` | Explains the change by the categories in that column, as below |
| `--only NAME` | With `--by`, looks inside one category |

`-o` replaces a file only if it's empty, or begins with `<svg`, `Revenue rose by`, `Revenue fell by`
or `Revenue was unchanged`, and never replaces an input. Any other file is left untouched, with exit
code 2, so delete it first if you mean to replace it.

It exits with 1 for a mistake in the figures, naming the file and line, with 2 for a wrong argument
or a file that can't be read, and with 3 if the output can't be written.

## The input
Each period is a UTF-8 CSV file, with commas, that has these three columns in any order. Others are
ignored, unless `--by` names one.

    product,units,price
    Espresso beans,84200,18.50

Rows for the same product are added up, so invoice lines will do. Numbers have no thousands
separators or symbols, and up to six decimal places, and may be written as 1e+05. A price, and a
period's total units, can be from 0 to a trillion. A million products take about a second.

A cell in quotes may have line breaks, as an address does. But CSV also takes all that's between two
ditto marks (`"`) for one cell, so a row is refused if two or more of its lines look like sales. A
line looks like a sale if, split at every comma, it has as many cells as the header, with numbers
under units and price. The rule goes no further. A sale with a comma in its name, a blank price or
its numbers in quotes doesn't look like one, so it can still be lost between stray quotes. And a real
note is refused if its lines happen to look like sales.

Names of products, categories and columns match whatever their case, surrounding spaces or way of
encoding accents. Any run of white space counts as one space, so "Greentea" isn't "Green tea". These
invisible characters are ignored: U+00AD, U+200B, U+200E, U+200F, U+2060 and U+FEFF. A product's name
has to have something else in it.

I, İ, ı and i count as one letter, so Fındık is FINDIK and İncir is incir. Other accents and
punctuation still count, so a curly apostrophe isn't a straight one, and Καφές isn't ΚΑΦΕΣ.

Leave out any row of totals. A row whose product matches Total, Totals, Subtotal or Grand total is
refused, whatever its other cells hold. No other wording is caught, so "Sub total" or "Total 2025"
would count as a product, as "Total Care" should.

## The effects
The first three are summed over the products that sold in both periods. *Growth* is those products'
later total units over their earlier total. The chart labels the volume step with it, as in
"Like-for-like units +50.0%", where like-for-like means products sold in both periods.

| Effect | For each product |
|-|-|
| Price | (later price − earlier price) × later units |
| Volume | (growth − 1) × earlier units × earlier price |
| Mix | (later units − growth × earlier units) × earlier price |
| New products | its revenue, if it sold only in the later period |
| Discontinued | minus its revenue, if it sold only in the earlier period |

Amounts are worked out to twelve decimal places, and the running total is rounded to the cent after
each step. So the steps always add up, and a step may be a cent from its formula rounded by itself.

## Categories
Units of unlike things, such as machines and paper filters, don't add. With `--by`, growth is worked
out for each category from its own products, and the contributors to all five effects are
categories. One whose amount is zero is neither named nor counted.

    tmp/bridge examples/2025.csv examples/2026.csv --by category --currency '$' -o tmp/by_category.svg

![The same bridge, by category](examples/by_category.svg)

**The split between volume and mix depends on the categories that you choose.** A shift within a
category is mix, and a shift between categories is volume. Here volume is +136,922.14, where it was
+127,807.10 without categories, and with `--by product` there's no mix at all. Both totals, price,
new products and discontinued stay the same, to the cent.

`--only` gives the ordinary bridge of the products that count in one category:

    tmp/bridge examples/2025.csv examples/2026.csv --by category --only coffee --table --top 0

    Revenue rose by 353,230.00 (+8.8%) in Coffee

    2025            4,011,710.00
    Price             +72,445.00
    Volume           +130,372.61
    Mix               +77,762.39
    New products     +190,460.00
    Discontinued     −117,810.00
    2026            4,364,940.00

- Each file has to have the column just once. A blank cell means Uncategorized, and a row with no
  units says nothing about categories.
- A product can't have two categories in one file, and a category can't be named as a total.
- If the files disagree, the later category counts for both periods, and a note says how many
  products changed. Moving never makes a product new or discontinued.
- Both files are checked whole, even with `--only`. A name that no product counts in exits with 2.

## Thousands and millions
`--in` shortens every amount in the chart or the table, apart from those on the axis:

    tmp/bridge examples/2025.csv examples/2026.csv --in thousands --currency '$' --table --top 0

    Revenue rose by $398K (+8.8%)

    2025            $4,513K
    Price             +$82K
    Volume           +$128K
    Mix               +$88K
    New products     +$253K
    Discontinued     −$153K
    2026            $4,911K

- Amounts go to the nearest 1K or 0.1M, and a half rounds upward.
- **The figures still add up.** The two totals are always the nearest figure, and so are the five
  effects if those lead from one to the other. Otherwise those closest to a half are rounded the
  other way first, and in a tie the earlier gets the higher figure. So 100,000 + 1,400 + 1,300 =
  102,700 is shown as 100K + 2K + 1K = 103K. An effect's contributors are rounded in the same way, to
  add up to its figure.
- So `--by`, which moves money between volume and mix, may shift another effect's rounded figure by
  1K or 0.1M, as `--top` may a contributor's.
- The headline's amount is the gap between the totals as they're shown. If that's zero, or the full
  change is under 500.00 for thousands or 50,000.00 for millions, it's the full change with cents.
- Percentages, whether revenue rose or fell, which contributors are named, and the bars' heights and
  colors all come from the full amounts.

## What's proved, and what's tested
The proofs stop where text is parsed or written, and say nothing of a run that crashes. Below, "the
formulas" are those under [The effects](#the-effects), taken to twelve decimal places.

Proved of the steps without `--by`, or with `--only`, for any products and any `--top`:
- Each step starts where the last ended, and they lead from the opening total to the closing total
  to the cent. Each total is the products' revenue, to the nearest cent. All five effects appear, in
  order.
- Each effect, and each named product's step, is less than a cent from the formulas. Growth counts
  the units of just those products that sold in both periods.
- A product sold in only one period is never named under price, volume or mix, and adds nothing to
  their totals. All its revenue counts as new or discontinued.
- Among the products that sold in both periods, one whose average price is unchanged has no price
  effect, and one whose share of their units is unchanged has no mix effect. If that's so of them
  all, those steps are exactly zero. So is volume, if their total units are unchanged.
- Each effect adds up to the very same cents for any `--top`.
- Each effect but volume names as many products as were asked for, or all its contributors if at
  most one would be left. `--top 0` names none. Any step called "N others" has the right count.
- No product is named while one with a larger rise or fall isn't, comparing them at twelve places.

Proved of the steps by category, for any `--top`:
- They too lead from one total to the other, through all five effects. Both totals, price, new
  products and discontinued are the very same cents as for those products without categories.
- A product counts in its later category, or in its earlier one if it has no later. That every
  product with sales has a category is checked on every run.
- A category's growth counts just its own products that sold in both periods.
- A named category's step is less than a cent from the formulas for its products alone.
- Each effect adds up to the very same cents for any `--top`.
- An effect's steps are exactly zero unless some product gives it a cause within its own category,
  by a changed price, a changed share, and so on.
- No category is named while one that's more than a hundredth of a cent larger isn't.

Proved of the figures that are worked out for `--in`:
- Each total is the nearest figure, with a half rounding upward. The effects lead exactly from one
  to the other, and each effect's steps add up to it.
- Each effect and each step is its full amount, rounded either up or down. That needn't be the
  nearest figure: 10.40 is shown as +0.1M if it's all that takes the total past a half.
- One effect is rounded up while another is rounded down only if it's closer to the figure above it,
  or is as close and comes earlier. So the larger of two effects is never shown as the smaller.
- A rise is never rounded to below zero, nor a fall to above it. An amount that needs no rounding,
  such as zero, is left as it is.
- The headline's figure is exactly the gap between the totals' figures, and goes the way that revenue
  did. It has none just if that gap is zero, or the full change is under half of what's rounded to.

Proved of the layout:
- The axis holds both ends of every step, and each effect has a column for each of its steps.
- If the axis is cut, every step's bar is placed wholly above the zigzag that marks the cut, and both
  totals' bars cross it.

Proved of reading and saving:
- Once a row's name and numbers are read, adding it changes only that product and period, by its
  units and its units times its price. No two products have the same name.
- No product's or category's name matches Total, Totals, Subtotal or Grand total, and no other name
  is taken for a total.
- Giving a product its category changes no product's units or revenue.
- No bridge is printed or saved unless two files were read to their ends, and every row that was
  found below their headers was added. Each row, and each header, passed the check for joined sales.
- Nothing is saved until the target has passed these checks, though another program could still swap
  the files afterward:
  - The system says that it isn't either input.
  - No sales header is found in it.
  - If it's an ordinary file, it's empty or has one of the beginnings that `-o` accepts. Standard
    output and error skip this check.

These are only tested:
- Finding the CSV's rows, cells and columns, telling which rows are blank, and reading its numbers.
- That the check for joined sales refuses a row just if two or more of its lines look like sales.
- Which spellings of a name match. The rules above rely on that to tell whether a product sold in
  both periods, and whether a row is a total.
- That the command passes on the right files, periods and options.
- The order of the named products within an effect, that ties go in file order, and that the rest
  are labeled "N others".
- Which category a row gives its product, the refusal of a second one, finding the one that `--only`
  names, and the count of products that moved.
- How many categories are named or counted, their order, their ties, and that zeros are left out.
- With `--in`, that figures are rounded to 1K or 0.1M and not to some other unit, that each is the
  nearest whenever those add up, and which contributors give way if not.
- With `--in`, that each figure is written in its place with its sign, that a headline with no figure
  has the full change, and that names, order, bars and axis don't change.
- When the axis is cut, its ticks, and that the bars are to scale.
- The table and the SVG themselves. The tests read both back, for fixed and generated sales, and
  compare each amount, sign, name and subtotal with the bridge. They measure the bars against the
  axis as it's drawn, find each label by where it stands, and check the cut and its footnote. They
  check that volume's labels are whole and within their columns, and that a category's headline and
  notes fit in the picture, by estimated widths of Helvetica.
  Percentages and the chart's looks are tested on examples alone, such as examples/bridge.svg.
- That right-to-left letters don't reorder the chart's amounts. Generated charts are checked against
  a short model of Unicode's rules, and a few are measured in Chromium, if it's installed.
- How the checks before a save recognize a link to an input, a sales header, an ordinary file or a
  standard stream, and which beginnings they accept.
- That a save is all or nothing, that the command's own output can be replaced, and that a standard
  stream is only added to.

The tests also compare the effects with a separate model in exact fractions, with and without
categories, and check there that half a cent rounds upward and that contributors are ranked rightly.

Overflow is checked at run time. The limits on the input are meant to rule it out, and tests try
amounts at those limits.
