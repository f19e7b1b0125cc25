#!/bin/sh
# Runs the built program on a very long name of each kind. Each takes a fraction of a second, unless
# some work grows faster than the name does.
set -eu

echo 'product,units,price' > none.csv

# A letter, a word, a space, a line break, a control, an accent, a zero-width space, a soft hyphen,
# a Chinese character, half a flag, markup and a Turkish İ with a dot below.
for piece in x 'ab ' ' ' '\n' '\001' '\314\201' '\342\200\213' '\302\255' '\350\214\266' \
  '\360\237\207\253' '<&' '\304\260\314\243'; do
  LC_ALL=C awk -v piece="$piece" 'BEGIN {
    printf "product,units,price\n\"a"
    for (n = 0; n < 200000; n++) printf "%s", piece
    print "z\",1,5"
  }' > long.csv

  timeout 20 "$PROGRAM" none.csv long.csv > chart.svg
  grep -qF 'z +5</title>' chart.svg
  timeout 20 "$PROGRAM" none.csv long.csv --table > table
  grep -q 'z   *+5\.00$' table

  timeout 20 "$PROGRAM" none.csv long.csv --by product > chart.svg
  grep -qF 'z +5</title>' chart.svg
done
