# Revenue bridge chart

`bridge` explains why revenue changed between two periods. It splits the change into price, volume,
mix, new products and discontinued ones, and draws it as an SVG waterfall chart. The largest
contributors get steps of their own, and the axis is cut if the totals would dwarf the steps.

![The bridge between the two files in examples/](examples/bridge.svg)

## Running it

    stet build -o tmp/bridge
    tmp/bridge examples/2025.csv examples/2026.csv --currency '$' -o tmp/bridge.svg
    tmp/bridge examples/2025.csv examples/2026.csv --table --top 0

The last command prints:

    Revenue rose by 397,369.50 (+8.8%)

    2025            4,513,450.00
    Price             +81,591.00
    Volume           +127,807.10
    Mix               +87,692.90
    New products     +253,088.50
    Discontinued     −152,810.00
    2026            4,910,819.50

| Option | What it does |
|-|-|
| `-o FILE` | Saves the output, which is otherwise printed |
| `--table` | Writes a plain-text table in place of the chart |
| `--top N` | Names the N largest contributors to each effect but volume. It's 2 by default |
| `--no-cut` | Keeps the whole axis |
| `--from NAME`, `--to NAME` | Names the periods, which otherwise take their files' names |
| `--currency SYMBOL` | Puts a symbol before amounts |

It exits with 1 for a mistake in the figures, naming the file and line, with 2 for a wrong argument
or a file that can't be read, and with 3 if the output can't be written.

## The input
Each period is a UTF-8 CSV file, with commas, that has these three columns in any order. Others are
ignored.

    product,units,price
    Espresso beans,84200,18.50

Rows for the same product are added up, so invoice lines will do. Numbers are plain, with no
thousands separators or symbols, and have up to six decimal places. A price, and a period's total
units, can be from 0 to a trillion. A million products take about a second.

## The effects
The first three are summed over the products that sold in both periods. *Growth* is those products'
later total units over their earlier total.

| Effect | For each product |
|-|-|
| Price | (later price − earlier price) × later units |
| Volume | (growth − 1) × earlier units × earlier price |
| Mix | (later units − growth × earlier units) × earlier price |
| New products | its revenue, if it sold only in the later period |
| Discontinued | minus its revenue, if it sold only in the earlier period |

Amounts are worked out to twelve decimal places, and the running total is rounded to the cent after
each step. So the steps always add up, and a step may be a cent from its formula rounded by itself.

## What's proved, and what's tested
These are proved of the calculation, for any products' units and revenues:
- Each step starts where the last ended, and they lead from the opening total to the closing total
  to the cent. Each total is the products' revenue, to the nearest cent.
- A product sold in only one period gets no price, volume or mix effect. All its revenue counts as
  new or discontinued.
- A product whose price is unchanged has no price effect, and one whose share of the units is
  unchanged has no mix effect. If total units are unchanged, there's no volume effect. Counting the
  total units is only tested.
- However many products are broken out, an effect's steps add up to less than a cent from its
  unrounded total. No product is picked to be named while a larger contributor isn't.
- The axis holds both ends of every step, and if it's cut, each step's bar is placed wholly above
  the band that's kept for the cut's mark.

These are only tested:
- Reading the files, matching products' names and adding up their rows.
- That the effects follow the formulas above, against a model in exact fractions.
- That each effect's rounded total is the very same for any `--top`, and that each step has the
  right name.
- When the axis is cut, and the SVG and the table themselves. The tests read generated charts back,
  and check that the labels add up, the bars join, and the cut crosses both totals and no step.
- That a save is all or nothing, and never overwrites an input.

Overflow is checked at run time. The limits on the input are meant to rule it out, and tests try
amounts at those limits.
