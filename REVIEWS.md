# Reviews

## 2027-01-07, of c595a25
Two bugs were found. In the examples, each file begins with `product,units,price`, and `/` ends a row.

### Bugs
**1. With `--in`, a rise that's nearly all price is shown as all volume.**

    a.csv: Tea,100000,10.40
    b.csv: Tea,100001,10.89
    bridge a.csv b.csv --table --top 0 --in millions

| | In full | Shown | Right |
|-|-|-|-|
| a | 1,040,000.00 | 1.0M | 1.0M |
| Price | +49,000.49 | **0.0M** | +0.1M |
| Volume | +10.40 | **+0.1M** | 0.0M |
| b | 1,089,010.89 | 1.1M | 1.1M |

The ticket asks for the nearest figure, which is 0.0M for both. If one has to go up so that they add
up, it's price, which is 99.98% of the rise. Either way, 10.40 of volume is 0.0M. The program exits 0
and names the wrong cause. Its chart labels a bar 251 pixels high "0.0M", and one of 2 pixels
"+0.1M", over "Like-for-like units +0.0%". With one unit fewer in b.csv, price gets the +0.1M.

NOTES.md does say that volume and mix give way first. This still counts as a bug, since the chart is
there to say why revenue changed, and rule 11 doesn't call for this answer: `--by product` gives the
same full amounts. The claims allow it, as they let any amount be rounded either way.

**2. A Turkish name in capitals is taken for another product.**

    a.csv: Fındık,100,2
    b.csv: FINDIK,100,3
    bridge a.csv b.csv --table

README.md says that names match whatever their case, so this is Price +100.00. The program exits 0
with New products +300.00 and Discontinued −200.00. İncir and incir are split in the same way.

### For the owner to decide
These follow README.md or NOTES.md, but could mislead or hurt someone.
- **Should figures that add up matter more than the nearest ones?** This is NOTES.md's open question,
  and the cost can be large. From `Tea,1,1049999` to `Tea,1,1049999 / Jam,1,1`, `--in millions` shows
  1.00 of Jam as +0.1M, under "Revenue rose by 1.00". In examples/, it shows House blend's price
  effect of −58,450 as 0.0M, and Paper filters' −35,000 as −0.1M. Nothing in the output says that a
  figure isn't the nearest.
- **May a figure be moved when the nearest ones already add up?** That happens if volume and mix both
  end in a half. From `Tea,1000,10 / Jam,1000,20` to `Tea,1000,10.40 / Jam,1100,20 / Oats,400,1`,
  `--in thousands` shows price of +400 as +1K, and mix of +500 as 0K. The ticket gives 0K and +1K.
- **Should the headline round a fall as the steps do?** From `Tea,1,100000` to `Tea,1,99500`,
  `--in thousands` says "Revenue fell by 1K" above two totals of 100K and steps that are all 0K.
- **Should more wordings of a total be refused?** `Tea,100,2 / Jam,50,4 / Total:,150,2.67` opens at
  800.50, where revenue was 400.00.
- **Should ß match ss?** It does, so from `Maße,100,2` to `Masse,100,3` is Price +100.00, though these
  are different words. The same rule rightly joins Weißbier and WEISSBIER.
- **Should `-o` spare what only begins like its output?** It replaces any picture that begins with
  `<svg`, such as a logo, and a saved table with someone's comments added below it.
- **Should a last row with no line ending get a warning?** A file that's cut short inside its last
  price is accepted, so `Tea,100,13.50` is read as `Tea,100,1`.

### What else was tried, with nothing found
- 10,000 random pairs of files against a separate model in exact fractions, with ties, half cents and
  amounts at the limits, with and without `--by`, `--only` and `--top`. Totals, effects and names
  agreed, but for 13 runs with categories' sizes inside the allowed hundredth of a cent. In both
  units of `--in`, figures added up, no sign flipped, and names and bars stayed the same. Each chart
  was valid XML with its table's amounts, and no cut touched a step.
- Odd input: a byte-order mark, UTF-16, bare CRs, stray quotes, a repeated header, controls and markup
  in names, the same file twice, the program's own output piped in, and wrong words after `--in`.
- `-o` to an input, a folder, a dangling or looping link, an open descriptor, and a name that isn't
  UTF-8, and printing to a full device.
- A million products took 2 to 5 seconds, and up to 10 with 100,000 or more of them named.
- Three charts in a browser, with a cut, a dip below zero, and long names.

## 2027-01-07, a second review, of e37542b
One new bug was found. The code is as it was, so the two above still stand, and the first of them is
worse than this one. The examples are written as above.

### Bug
**3. A currency symbol in Arabic or Hebrew letters scrambles the chart's headline and amounts.**

    a.csv: Tea,100000,10
    b.csv: Tea,100000,9.12
    bridge a.csv b.csv --top 0 --currency 'د.إ' -o chart.svg

That's the UAE dirham. This is what Chromium draws, from left to right, with ¤ for the symbol:

| | Drawn | Right |
|-|-|-|
| Headline | Revenue fell by **(%8.8−) 88,000¤** | Revenue fell by ¤88,000 (−8.8%) |
| Top of the axis | **1.00¤M** | ¤1.00M |
| Price, with `--in thousands` | **−88¤K** | −¤88K |

README.md says that the symbol goes before amounts, and the ticket has them end in K or M. Here the
percentage is back to front and comes before the amount, and the symbol parts each number from its K
or M. The program exits 0, and the figures themselves are right. The SVG's text is in the right
order, so this shows only in the picture. The Saudi riyal and the shekel in Hebrew letters go wrong
in the same way, and ₪ is fine.

### For the owner to decide
These follow README.md or NOTES.md, but could mislead or hurt someone.
- **Should a cell that swallows whole rows be refused?** Under `product,units,price,note`, the rows
  `Tea,1,2," / Jam,5,2,ok / Rye,7,2,"` have two ditto marks, which CSV takes for one quoted cell. So
  revenue is 2.00, and not 26.00. Against the same sales with plain notes, it "rose by 24.00
  (+1,200.0%)", with Jam and Rye as new products, and no warning. It takes a file that was typed by
  hand or exported without quoting. A single stray quote is refused.
- **Should free items count toward volume?** From `Tea,100,2 / Bags,100,0` to
  `Tea,100,2 / Bags,1000,0`, nothing that's paid for changed. The bridge shows Volume +900.00 and
  Mix −900.00 on revenue of 200.00, and puts all of that mix down to Tea.
- **May `--top` change a named product's figure?** It does with `--in`. From `Tea,1,10000` to
  `Tea,1,10000 / Jam,1,1400 / Rye,1,300 / Oats,1,300`, `--in thousands` shows Jam as +1K with
  `--top 1`, and as +2K with `--top 9`. So two slides of the same sales disagree. Those two settings
  disagreed in 107 of 3,000 random pairs. This is another cost of NOTES.md's open question.
- **Should more spellings match?** `Men's tea` and `Men’s tea`, with a curly apostrophe, are one
  discontinued product and one new one. So are Καφές and ΚΑΦΕΣ, since Greek drops its accents in
  capitals, and names that differ only by the invisible U+FE0F, U+061C, or U+202A and U+202C.
- **Should a blank category in the later file move a product?** With `Jam,Drinks,50,4` and then
  `Jam,,50,4`, `--only Drinks` leaves Jam out of both totals. The note does count one move.

### What else was tried, with nothing found
- 3,000 random pairs, with and without `--by` and `--no-cut`. Bars stood where the axis's labels say,
  and the axis was cut just when NOTES.md says. The headline's percentage, like-for-like labels and
  the count of moves were right. Splitting and shuffling rows changed no effect.
- 597 charts measured in Chromium, with long names in several alphabets, wide symbols and large
  amounts. No text overlapped other text or left the picture. No slide program was at hand to try.
- 23 ways to write a number, line numbers after cells with line breaks, and odd values for options.
- `-o` from 20 runs at once, past a limit on file size, to a 255-byte name, through a missing folder,
  and to an input that's read as /dev/stdin. No file was damaged, and a replaced one kept its mode.
- A million categories with every product moving, a million ties, five million rows of one product,
  16,384 columns, and a name with 200,000 accents. The slowest took about 5 seconds.
