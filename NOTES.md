# Notes

## Open questions
- **Which split of price, volume and mix is wanted?** The spec names no formula. This uses the
  textbook one: price at the later period's units, and volume and mix at the earlier period's prices.
- **Should "total volume" count new and discontinued products?** It doesn't, since they have steps of
  their own. So if 100 Tea and 50 Rye become 150 Tea, volume rises and is labeled "Units +50.0%".
- **Should volume be broken out by product?** It isn't. The spec calls it a change in *total* volume,
  and a product that did better or worse than the total shows under mix.
- **Should returns be accepted as negative rows?** They're refused, since a product whose units net
  to nothing has no price. Net them off first.
- **When do totals "dwarf" the steps?** Here, when the steps would fill a quarter of the height or less.
- **Should a number such as 1.2E+11 be accepted?** It is, as exactly that. A spreadsheet that
  saves a number this way may have dropped digits, but other programs write 100,000 as 1e+05.

## Rules that must always hold
1. The steps lead from the opening total to the closing total, to the cent.
2. A product sold in only one period never gets a price effect.
3. An axis cut never passes through a floating step.
4. No effect is invented. Among the products that sold in both periods, the same prices give no price
   effect, the same total units no volume effect, and the same shares no mix effect.
5. Breaking out products never changes what an effect adds up to, and never hides a larger
   contributor while it names a smaller one. Sizes count as equal if they round up to the same
   twelve places, which is well within the millionth of a cent that the owner allows.
6. A row that can't be read stops the run. It's never skipped or guessed at.
7. Saving a chart never overwrites my sales figures.
8. Saving never replaces a file that has anything in it, unless it begins as this command's output
   does.
9. Spacing and the invisible characters that README.md lists never split one product into two.
10. A row named Total, Totals, Subtotal or Grand total is never counted as a product.

## Other rules
- A product is sold in a period if its units there are above zero, even at a price of zero. A row with
  no units may leave its price blank, and still counts as a mention of its product.
- A product is shown as it was first spelled, less any white space at either end.
- A product with several rows in a period has their average price, weighted by units.
- Blank rows are ignored, even above the header, and a file with only a header is a period with no
  sales. Any other row has to have as many cells as the header. A row with a soft hyphen or a
  direction mark isn't blank.
- A file that has two columns for product, units or price is refused. Other names may be repeated.
- All five effects always appear, in the spec's order, even if they come to nothing.
- Contributors are ranked by size, up or down, and those whose sizes are equal by the formulas go in
  file order. The rest are summed as "N others", but a single leftover is named.
- Half a cent rounds upward.
- The chart leaves out cents only if every amount on it is whole. The table always shows them.
- A running total may dip below zero. The axis then reaches down to it, and isn't cut.
- Every bar is at least two pixels high. A long name is cut short after three lines, and a product's
  is given in full in its bar's tooltip.
- If both files have the same name, the periods are named by their whole paths.
- `-o` also refuses a file that it isn't allowed to read, and one with a sales header, however that
  begins.
- `-o /dev/stdout` and `-o /dev/stderr` may add to a file that the stream is redirected to, unless it
  has a sales header. A link of your own to one of those counts as the file.
