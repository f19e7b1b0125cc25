# Reviews

## 2027-01-07, of c595a25
Two bugs were found. In the examples, each file begins with `product,units,price`, and `/` ends a row.

### Bugs
**1. With `--in`, a rise that's nearly all price is shown as all volume.**

    a.csv: Tea,100000,10.40
    b.csv: Tea,100001,10.89
    bridge a.csv b.csv --table --top 0 --in millions

| | In full | Shown | Right |
|-|-|-|-|
| a | 1,040,000.00 | 1.0M | 1.0M |
| Price | +49,000.49 | **0.0M** | +0.1M |
| Volume | +10.40 | **+0.1M** | 0.0M |
| b | 1,089,010.89 | 1.1M | 1.1M |

The ticket asks for the nearest figure, which is 0.0M for both. If one has to go up so that they add
up, it's price, which is 99.98% of the rise. Either way, 10.40 of volume is 0.0M. The program exits 0
and names the wrong cause. Its chart labels a bar 251 pixels high "0.0M", and one of 2 pixels
"+0.1M", over "Like-for-like units +0.0%". With one unit fewer in b.csv, price gets the +0.1M.

NOTES.md does say that volume and mix give way first. This still counts as a bug, since the chart is
there to say why revenue changed, and rule 11 doesn't call for this answer: `--by product` gives the
same full amounts. The claims allow it, as they let any amount be rounded either way.

**2. A Turkish name in capitals is taken for another product.**

    a.csv: Fındık,100,2
    b.csv: FINDIK,100,3
    bridge a.csv b.csv --table

README.md says that names match whatever their case, so this is Price +100.00. The program exits 0
with New products +300.00 and Discontinued −200.00. İncir and incir are split in the same way.

### For the owner to decide
These follow README.md or NOTES.md, but could mislead or hurt someone.
- **Should figures that add up matter more than the nearest ones?** This is NOTES.md's open question,
  and the cost can be large. From `Tea,1,1049999` to `Tea,1,1049999 / Jam,1,1`, `--in millions` shows
  1.00 of Jam as +0.1M, under "Revenue rose by 1.00". In examples/, it shows House blend's price
  effect of −58,450 as 0.0M, and Paper filters' −35,000 as −0.1M. Nothing in the output says that a
  figure isn't the nearest.
- **May a figure be moved when the nearest ones already add up?** That happens if volume and mix both
  end in a half. From `Tea,1000,10 / Jam,1000,20` to `Tea,1000,10.40 / Jam,1100,20 / Oats,400,1`,
  `--in thousands` shows price of +400 as +1K, and mix of +500 as 0K. The ticket gives 0K and +1K.
- **Should the headline round a fall as the steps do?** From `Tea,1,100000` to `Tea,1,99500`,
  `--in thousands` says "Revenue fell by 1K" above two totals of 100K and steps that are all 0K.
- **Should more wordings of a total be refused?** `Tea,100,2 / Jam,50,4 / Total:,150,2.67` opens at
  800.50, where revenue was 400.00.
- **Should ß match ss?** It does, so from `Maße,100,2` to `Masse,100,3` is Price +100.00, though these
  are different words. The same rule rightly joins Weißbier and WEISSBIER.
- **Should `-o` spare what only begins like its output?** It replaces any picture that begins with
  `<svg`, such as a logo, and a saved table with someone's comments added below it.
- **Should a last row with no line ending get a warning?** A file that's cut short inside its last
  price is accepted, so `Tea,100,13.50` is read as `Tea,100,1`.

### What else was tried, with nothing found
- 10,000 random pairs of files against a separate model in exact fractions, with ties, half cents and
  amounts at the limits, with and without `--by`, `--only` and `--top`. Totals, effects and names
  agreed, but for 13 runs with categories' sizes inside the allowed hundredth of a cent. In both
  units of `--in`, figures added up, no sign flipped, and names and bars stayed the same. Each chart
  was valid XML with its table's amounts, and no cut touched a step.
- Odd input: a byte-order mark, UTF-16, bare CRs, stray quotes, a repeated header, controls and markup
  in names, the same file twice, the program's own output piped in, and wrong words after `--in`.
- `-o` to an input, a folder, a dangling or looping link, an open descriptor, and a name that isn't
  UTF-8, and printing to a full device.
- A million products took 2 to 5 seconds, and up to 10 with 100,000 or more of them named.
- Three charts in a browser, with a cut, a dip below zero, and long names.
