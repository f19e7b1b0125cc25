#!/bin/sh
# Runs the built program, $PROGRAM, on real files and pipes. It starts in an empty folder.
set -eu

printf 'product,units,price\nTea,100,5\n' > 2025.csv
printf 'product,units,price\nTea,100,6\n' > 2026.csv

"$PROGRAM" 2025.csv 2026.csv > printed
"$PROGRAM" 2025.csv 2026.csv -o saved
cmp printed saved
grep -qF 'Revenue rose by 100' saved

# An input is safe under another name, too.
cp 2025.csv original
ln -s 2025.csv link
ln 2025.csv hard-link
for name in link hard-link; do
  code=0
  "$PROGRAM" 2025.csv 2026.csv -o "$name" 2> message || code=$?
  test "$code" = 2
  grep -qF 'is one of the inputs' message
  cmp 2025.csv original
done

# And when the command sees only a pipe from it.
code=0
grep -v Total 2025.csv | "$PROGRAM" /dev/stdin 2026.csv -o 2025.csv 2> message || code=$?
test "$code" = 2
grep -qF 'delete it first' message
cmp 2025.csv original

# Looking inside the output doesn't get in the way of a pipe or a standard stream.
mkfifo pipe
timeout 20 cat pipe > piped &
timeout 20 "$PROGRAM" 2025.csv 2026.csv -o pipe
wait
cmp printed piped
"$PROGRAM" 2025.csv 2026.csv -o /dev/stdout > redirected
cmp printed redirected

# Nor of a stream that's being added to a file, since nothing is replaced.
{ echo 'Notes'; cat printed; } > expected
for name in /dev/stdout /dev/stderr /dev/fd/1 /dev/fd/2 /proc/self/fd/1 /proc/self/fd/2; do
  echo 'Notes' > log
  "$PROGRAM" 2025.csv 2026.csv -o "$name" >> log 2>&1
  cmp expected log
done

# That file is spared if it's named itself, or by a link.
ln -s log log-link
for name in log log-link; do
  code=0
  "$PROGRAM" 2025.csv 2026.csv -o "$name" >> log 2> message || code=$?
  test "$code" = 2
  grep -qF 'delete it first' message
  cmp expected log
done

"$PROGRAM" 2025.csv 2026.csv -o /dev/null
