#!/bin/sh
# Runs the built program on as many rows as a spreadsheet holds, and checks its totals against awk's.
set -eu

# Writes a million products from number $1 on to the file $2, and prints their revenue in cents.
generate() {
  awk -v first="$1" -v file="$2" 'BEGIN {
    print "product,category,units,price" > file
    for (n = first; n < first + 1000000; n++) {
      units = 1 + (n * 7 + first / 1000) % 991
      cents = 1 + (n * 13 + first / 1000) % 9973
      printf "Product %d,Line %d,%d,%d.%02d\n", n, n % 300, units, cents / 100, cents % 100 > file
      total += units * cents
    }
    printf "%.0f\n", total
  }'
}

opening=$(generate 0 earlier.csv)
closing=$(generate 50000 later.csv)

# Checks that the chart has $1 bars, and that they lead from one total to the other.
check_chart() {
  # The amounts above the bars, in their smallest written unit.
  sed -n '/class="amount"/ { s/<[^>]*>//g; s/[,.+K]//g; s/−/-/; p; }' chart.svg > amounts
  test "$(wc -l < amounts)" -eq "$1"
  test "$(head -n 1 amounts)" = "$opening"
  test "$(tail -n 1 amounts)" = "$closing"
  test "$(sed '$d' amounts | awk '{ sum += $1 } END { printf "%.0f", sum }')" = "$closing"
}

"$PROGRAM" earlier.csv later.csv --top 10 -o chart.svg
check_chart 47

"$PROGRAM" earlier.csv later.csv --top 10 --by category -o chart.svg
check_chart 57

# A category of one product has no mix.
"$PROGRAM" earlier.csv later.csv --top 10 --by product -o chart.svg
check_chart 47

# In thousands, a great many steps still lead from one total to the other.
opening=$(((opening + 50000) / 100000))
closing=$(((closing + 50000) / 100000))
"$PROGRAM" earlier.csv later.csv --top 10000 --in thousands -o chart.svg
check_chart 40007

# A million rows with addresses of two lines are read, and ditto marks after them are still found.
awk 'BEGIN {
  print "product,units,price,note"
  for (n = 0; n < 1000000; n++) printf "Product %d,1,2,\"Deliver to\nUnit %d, Mill Lane\"\n", n, n
}' > notes.csv
"$PROGRAM" notes.csv notes.csv --table > table
grep -q ' 2,000,000\.00$' table

printf 'Tea,1,2,"\nJam,5,2,"\n' >> notes.csv
code=0
"$PROGRAM" notes.csv later.csv 2> message || code=$?
test "$code" = 1
grep -qF 'notes.csv: line 2000002: a quote joins' message
