# Revenue bridge chart

`bridge` explains why revenue changed between two periods. You give it each period's units and
prices by product, and it draws a waterfall chart whose steps lead from the old total to the new one.

![The bridge between the two files in examples/](examples/bridge.svg)

The change is split into five effects:

- **Price** is what you gained or lost by charging different prices.
- **Volume** is what came of selling more or fewer units overall.
- **Mix** is what came of a shift toward dearer or cheaper products.
- **New products** is the revenue of those that sold only in the later period.
- **Discontinued** is the lost revenue of those that sold only in the earlier period.

The products that contribute most get steps of their own. If the totals would dwarf the steps, the
axis is cut, and the chart says so.

## Drawing a bridge
Each period is a CSV file with the columns product, units and price:

    product,units,price
    Espresso beans,84200,18.50
    House blend,121500,12.90

From the top of this project, build the command and give it the earlier file and then the later one.
This saves the chart above as tmp/bridge.svg, which any browser can open:

    stet build -o tmp/bridge
    tmp/bridge examples/2025.csv examples/2026.csv --currency '$' -o tmp/bridge.svg

You can also have the figures as a table, here without the products' own steps:

    tmp/bridge examples/2025.csv examples/2026.csv --table --top 0

    Revenue rose by 397,369.50 (+8.8%)

    2025            4,513,450.00
    Price             +81,591.00
    Volume           +127,807.10
    Mix               +87,692.90
    New products     +253,088.50
    Discontinued     −152,810.00
    2026            4,910,819.50

| Option | What it does |
|-|-|
| `-o FILE` | Saves the output, which is otherwise printed. It [replaces only earlier output](#saving-and-exit-codes). |
| `--table` | Writes a plain-text table in place of the chart. |
| `--top N` | Names the N largest contributors to each effect. It's 2 by default. |
| `--no-cut` | Keeps the whole axis. |
| `--from NAME`, `--to NAME` | Names the periods, which otherwise take their files' names. |
| `--currency SYMBOL` | Puts a symbol before amounts. On the chart it stays there even if its letters read right to left. |
| `--in thousands`, `--in millions` | [Rounds amounts](#thousands-and-millions), as in $26,917K or $26.9M. |
| `--by COLUMN` | Explains the change by the [categories](#categories) in that column. |
| `--only NAME` | With `--by`, looks inside one category. |

## How the effects are worked out
Price, volume and mix are summed over the products that sold in both periods, which are called
like-for-like. *Growth* is those products' later total units over their earlier total. The chart
labels the volume step with it, as in "Like-for-like units +50.0%".

| Effect | For each product |
|-|-|
| Price | (later price − earlier price) × later units |
| Volume | (growth − 1) × earlier units × earlier price |
| Mix | (later units − growth × earlier units) × earlier price |
| New products | its revenue, if it sold only in the later period |
| Discontinued | minus its revenue, if it sold only in the earlier period |

All five effects always appear, in this order, even if they come to nothing. Contributors that
aren't named are summed as "N others", but a single one that's left over is named too. No product is
named under volume, which is the same percentage of each one's revenue.

Amounts are worked out to twelve decimal places, and the running total is rounded to the cent after
each step. So the steps always add up, and a step may be a cent from its formula rounded by itself.

## Categories
Units of unlike things, such as machines and paper filters, don't add. With `--by`, growth is worked
out for each category from its own products, and the contributors to all five effects are
categories. One whose amount is zero is neither named nor counted.

    tmp/bridge examples/2025.csv examples/2026.csv --by category --currency '$' -o tmp/by_category.svg

![The same bridge, by category](examples/by_category.svg)

**The split between volume and mix depends on the categories that you choose.** A shift within a
category is mix, and a shift between categories is volume. Here volume is +136,922.14, where it was
+127,807.10 without categories, and with `--by product` there's no mix at all. Both totals, price,
new products and discontinued stay the same, to the cent.

`--only` gives the ordinary bridge of the products that count in one category:

    tmp/bridge examples/2025.csv examples/2026.csv --by category --only coffee --table --top 0

    Revenue rose by 353,230.00 (+8.8%) in Coffee

    2025            4,011,710.00
    Price             +72,445.00
    Volume           +130,372.61
    Mix               +77,762.39
    New products     +190,460.00
    Discontinued     −117,810.00
    2026            4,364,940.00

Each file has to have the column just once. A blank cell means Uncategorized, and a row with no units
says nothing about categories. A product can't have two categories in one file, and a category can't
be named as a total.

If the files disagree, the later category counts for both periods, and a note says how many products
changed. Moving never makes a product new or discontinued. Both files are checked whole, even with
`--only`, and a name that no product counts in is refused as a wrong argument.

## Thousands and millions
`--in` shortens every amount in the chart or the table, apart from those on the axis:

    tmp/bridge examples/2025.csv examples/2026.csv --in thousands --currency '$' --table --top 0

    Revenue rose by $398K (+8.8%)

    2025            $4,513K
    Price             +$82K
    Volume           +$128K
    Mix               +$88K
    New products     +$253K
    Discontinued     −$153K
    2026            $4,911K

Amounts go to the nearest 1K or 0.1M, and a half rounds upward, but **the figures still add up.** The
two totals are always the nearest figure, and so are the five effects if those lead from one to the
other. Otherwise those closest to a half are rounded the other way first, and in a tie the earlier
gets the higher figure. So 100,000 + 1,400 + 1,300 = 102,700 is shown as 100K + 2K + 1K = 103K. An
effect's contributors are rounded in the same way, to add up to its figure.

This means that a figure can be far from its amount: 10.40 is shown as +0.1M if it's all that takes
the total past a half. It also means that `--by`, which moves money between volume and mix, may shift
another effect's figure by 1K or 0.1M, as `--top` may a contributor's.

The headline's amount is the gap between the totals as they're shown. If that's zero, or the full
change is under 500.00 for thousands or 50,000.00 for millions, it's the full change with cents.
Percentages, whether revenue rose or fell, which contributors are named, and the bars' heights and
colors all come from the full amounts.

## What the files may hold
A file has to be UTF-8, with commas between its cells. The three columns may be in any order, and
others are ignored unless `--by` names one. Rows for the same product are added up, so invoice lines
will do. A million products take about two seconds, or four with `--by product`.

**Numbers** have no thousands separators or symbols. They may have up to six decimal places, and may
be written as 1e+05. A price, and a period's total units, can be from 0 to a trillion. A negative
row, such as a return, is refused.

**Names** of products, categories and columns match whatever their case, surrounding spaces or way of
encoding accents. Any run of white space counts as one space, so "Greentea" isn't "Green tea". These
invisible characters are ignored: U+00AD, U+200B, U+200E, U+200F, U+2060 and U+FEFF. A product's name
has to have something else in it. I, İ, ı and i count as one letter, so Fındık is FINDIK and İncir is
incir. Other accents and punctuation still count, so a curly apostrophe isn't a straight one, and
Καφές isn't ΚΑΦΕΣ.

**Leave out any row of totals.** A row whose product matches Total, Totals, Subtotal or Grand total
is refused, whatever its other cells hold. No other wording is caught, so "Sub total" or "Total 2025"
would count as a product, as "Total Care" should.

**Take out any ditto marks** (`"`). A cell in quotes may have line breaks, as an address does, so CSV
takes all that's between two ditto marks for one cell. A row is therefore refused if two or more of
its lines look like sales. A line looks like a sale if, split at every comma, it has as many cells as
the header, with numbers under units and price. The rule goes no further. A sale with a comma in its
name, a blank price or its numbers in quotes doesn't look like one, so it can still be lost between
stray quotes. And a real note is refused if its lines happen to look like sales.

## Saving and exit codes
`-o` replaces a file only if it's empty, or begins with `<svg`, `Revenue rose by`, `Revenue fell by`
or `Revenue was unchanged`. It never replaces an input, or any file with a sales header. Any other
file is left untouched too, with exit code 2, so delete it first if you mean to replace it.

The command exits with 1 for a mistake in the figures, and names the file and the line. It exits with
2 for a wrong argument or a file that can't be read, and with 3 if the output can't be written.

## What's proved, and what's only tested
What's *proved* holds for every input, and what's *tested* has been tried on fixed and generated
ones. Three promises matter most, and all three are proved:

1. The steps lead from the opening total to the closing total, to the cent.
2. A product sold in only one period never gets a price effect.
3. An axis cut never passes through a floating step.

The proofs stop where text is parsed or written, and say nothing of a run that crashes. Overflow is
checked at run time. The limits on the input are meant to rule it out, and tests try amounts at those
limits. That the command passes the right files, periods and options to the proved code is only
tested. Below, "the formulas" are [those above](#how-the-effects-are-worked-out), taken to twelve
decimal places.

### The steps
Without `--by`, or with `--only`, these are proved for any products and any `--top`. Each total is
the products' revenue, to the nearest cent, and each step starts where the last one ended. All five
effects appear in order, and each adds up to the same cents whatever `--top` is. Each effect, and each
named product's step, is less than a cent from the formulas, with growth counted from just the
products that sold in both periods. A product that sold in only one is never named under price,
volume or mix, and adds nothing to them, since all its revenue counts as new or discontinued.

It's proved that no effect is invented. A product whose average price is unchanged has no price
effect, and one whose share of the like-for-like units is unchanged has no mix effect. If that's so
of them all, those steps are exactly zero, and so is volume if their total units are unchanged.

It's also proved that each effect but volume names as many products as were asked for, or all its
contributors if at most one would be left, and that `--top 0` names none. Any step for the others has
the right count. No product is named while one with a larger rise or fall, at twelve places, isn't.

The order of the named products, that ties go in file order, and the label "N others" are only
tested. The tests also compare the effects with a separate model in exact fractions, with and without
categories, and check there that half a cent rounds upward and that contributors are ranked rightly.

### The steps by category
It's proved that these too lead from one total to the other through all five effects, each of which
adds up to the same cents whatever `--top` is. Both totals, price, new products and discontinued are
the same cents as without categories. A product counts in its later category, or in its earlier one
if it has no later, and a category's growth counts just its own like-for-like products. A named
category's step is less than a cent from the formulas for its products alone, and none is named while
one that's more than a hundredth of a cent larger isn't. An effect's steps are exactly zero unless
some product gives it a cause within its own category, such as a changed price or share.

That every product with sales has a category is checked on every run. It's only tested how many
categories are named or counted, that they're in order, how they tie, and that zeros are left out.
The same goes for finding the category that `--only` names, and counting the products that moved.

### Rounding with `--in`
It's proved that each total is the nearest figure, with a half rounding upward, that the effects lead
exactly from one to the other, and that each effect's steps add up to it. Each effect and each step
is its own full amount, rounded up or down. So a rise is never rounded to below zero, nor a fall to
above it, and an amount that needs no rounding is left as it is. One effect is rounded up while
another is rounded down only if it's closer to the figure above it, or is as close and comes earlier,
so the larger of two is never shown as the smaller. The headline's figure is exactly the gap between
the totals' figures, and goes the way that revenue did. It has none just if that gap is zero, or the
full change is under half of what's rounded to.

It's only tested that the unit is 1K or 0.1M, that each figure is the nearest whenever those add up,
and which contributors give way if they don't. Tests also check that each figure is written in its
place with its sign, that a headline with no figure has the full change, and that the names, their
order, the bars and the axis don't change.

### The chart and the table
It's proved that the axis holds both ends of every step, and that each effect has a column for each
of its steps. If the axis is cut, every step's bar is placed wholly above the zigzag that marks the
cut, and both totals' bars cross it.

When the axis is cut, where its ticks go, and that the bars are to scale are only tested, and so are
the table and the SVG themselves. The tests read both back, and compare each amount, sign, name and
subtotal with the bridge. They measure the bars against the axis as it's drawn, find each label by
where it stands, and check the cut and its footnote. By estimated widths of Helvetica, they check
that volume's labels are whole and within their columns, and that a category's headline and notes fit
in the picture. Percentages and the chart's looks are tested on examples alone, such as
examples/bridge.svg. That right-to-left letters don't reorder the amounts is tested against a short
model of Unicode's rules, and on a few charts in Chromium, if it's installed.

### Reading
It's proved that no bridge is printed or saved unless two files were read to their ends, and every
row that was found below their headers was added. Each of those rows, and each header, passed the
check for joined sales. Once a row's name and numbers are read, adding it changes only that product
and period, by its units and its units times its price. Giving a product its category changes no
units or revenue. No two products have the same name. No product's or category's name matches Total,
Totals, Subtotal or Grand total, and no other name is taken for a total.

Which spellings of a name match is only tested, and the proofs rely on that to tell whether a product
sold in both periods, and whether a row is a total. Finding the CSV's rows, cells and columns, telling
which rows are blank, and reading the numbers are only tested too. So are the category that a row
gives its product, the refusal of a second one, and that the check for joined sales refuses a row just
if two or more of its lines look like sales.

### Saving
It's proved that nothing is saved until the system has said that the target isn't either input, and
no sales header has been found in it. If it's an ordinary file, other than standard output or error,
it also has to be empty or have one of the beginnings that `-o` accepts. Another program could still
swap the files after those checks.

It's only tested how the checks recognize a link to an input, a sales header, an ordinary file or a
standard stream, and which beginnings they accept. Tests also check that a save is all or nothing,
that the command's own output can be replaced, and that a standard stream is only added to.

## Changing it
NOTES.md has the rules that must always hold, and the finer points that this page leaves out. The run
starts in src/main.stet. Each module's tests are beside it, those of the whole command are in
src/main.tests and src/command/, and the scripts in test/ try the built program. To check a change:

    stet prove --thorough
    stet test --thorough --scripts
