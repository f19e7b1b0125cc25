# Notes

## Open questions
None.

## Rules that must always hold
1. The steps lead from the opening total to the closing total, to the cent. With `--in`, the figures
   add up as they're shown, and a rounded headline is exactly the gap between the totals shown.
2. A product sold in only one period never gets a price effect.
3. An axis cut never passes through a floating step.
4. No effect is invented, even by `--in`. Among the products that sold in both periods, the same
   prices give no price effect, the same total units no volume effect, and the same shares no mix
   effect. With `--by`, the last two hold within each category.
5. Breaking out contributors never changes what an effect adds up to, in full or as it's shown. Nor
   does it hide one whose full amount is larger while it names a smaller one. Products' sizes count
   as equal if they round up to the same twelve places, which is well within the millionth of a cent
   that the owner allows. Categories' sizes may count as equal within a hundredth of a cent.
6. No row is skipped or guessed at. One that can't be read stops the run, and two lines that look
   like sales are never read as one row.
7. Saving never overwrites sales figures. It replaces any other file only if that's empty, or begins
   as this command's output does.
8. Spacing and the invisible characters that README.md lists never split one product into two.
9. A row named Total, Totals, Subtotal or Grand total is never counted as a product, and no category
   has such a name.
10. Of the full amounts, `--by` alone only moves money between volume and mix. Both totals, price,
    new products and discontinued stay the same to the cent.
11. A named category's full amount is less than a cent from what the formulas give for its products
    alone, whatever other categories sold.
12. A rise is never shown with a minus sign, nor a fall with a plus.
13. `--in` never changes the ranking. The same products or categories are named in the same order,
    and of two effects that both rose or both fell, the larger is never shown as the smaller.

## Other rules
Reading:
- A product is sold in a period if its units there are above zero, even at a price of zero. A row with
  no units may leave its price blank, and still counts as a mention of its product.
- A product with several rows in a period has their average price, weighted by units.
- Blank rows are ignored, even above the header, and a file with only a header is a period with no
  sales. Any other row has to have as many cells as the header. A row with a soft hyphen or a
  direction mark isn't blank.
- The header is refused like any other row, if two of its lines look like sales. A line ends with LF
  or CR LF. Any number makes it look like a sale, even one that would be refused, such as -1.
- A file that has two columns for product, units or price is refused. Other names may be repeated.

Names and categories:
- A product is shown as it was first spelled, less any white space at either end.
- A category is shown as it was first spelled in a row with units, even if that product later moved.
  A blank cell is the same category as a cell that says Uncategorized. `--only` takes that name, and
  not a blank one.
- A product with no units in either file is in no category.
- If both files have the same name, the periods are named by their whole paths.

Steps and amounts:
- Contributors are ranked by size, up or down, and those whose sizes are equal by the formulas go in
  file order. A category's place in a tie is that of the first product to count in it, by where that
  product is first mentioned.
- Categories' sizes count as equal, or as zero, only if rounding at the twelfth place could account
  for the difference. What's left over from those that count as zero goes in "N others". If there's
  no such step, and those trillionths tip the running total over half a cent, the cent gets a step
  called "Rounding", since rules 10 and 11 leave it nowhere else to go.
- A half rounds upward even below zero, whether it's half a cent or half of what `--in` rounds to.
  So −1,500 is −1K.
- Without `--in`, the chart leaves out cents only if every amount on it is whole, and the table always
  shows them.

The chart:
- The axis is cut if the steps would otherwise fill a quarter of its height or less.
- A running total may dip below zero. The axis then reaches down to it, and isn't cut.
- The volume step has no label if no product sold in both periods, since there's no percentage.
  A like-for-like label is never cut short, and the columns widen if it needs them to. It goes below
  a category's name.
- Every bar is at least two pixels high. A long name is cut short after three lines, and a product's
  or a category's is given in full in its bar's tooltip. The picture widens for its headline and
  notes.
- Every amount reads sign, symbol, digits, then K or M, from left to right, even beside a symbol or a
  name in right-to-left letters. Such a symbol has invisible direction marks around it, and so has
  such a name in a tooltip or a note. The table has none, nor has a chart without such letters.

Saving:
- `-o` also refuses a file that it isn't allowed to read.
- `-o /dev/stdout` and `-o /dev/stderr` may add to a file that the stream is redirected to, unless it
  has a sales header. A link of your own to one of those counts as the file.
