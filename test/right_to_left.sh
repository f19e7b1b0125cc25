#!/bin/sh
# Has Chromium draw charts with right-to-left letters, and reads their text from left to right.
set -eu

if ! command -v chromium > /dev/null; then
  echo 'Chromium is needed' > "$SKIP_FILE"
  exit 0
fi

# Prints each line of the chart, and each bar's tooltip, in the order that its characters are drawn.
as_drawn() {
  {
    echo '<!doctype html><meta charset="utf-8">'
    "$PROGRAM" a.csv b.csv "$@"
    cat << 'END'
<script>
const svg = document.querySelector("svg");
for (const tooltip of svg.querySelectorAll("rect > title")) {
  svg.appendChild(document.createElementNS(svg.namespaceURI, "text")).append(tooltip.textContent);
}

const lines = [...svg.querySelectorAll("text")].map(text => [...text.textContent]
  .map((char, index) => ({ char, box: text.getExtentOfChar(index) }))
  .filter(({ char }) => !/\p{Cf}/u.test(char))
  .sort((one, other) => one.box.x - other.box.x)
  .map(({ char }) => char)
  .join(""));
document.body.textContent = `\n${lines.join("\n")}\n`;
</script>
END
  } > page.html
  timeout 60 chromium --headless --no-sandbox --disable-gpu --user-data-dir="$PWD/profile" \
    --dump-dom "file://$PWD/page.html" 2> chromium.log
}

printf 'product,units,price\nTea,100000,10\n' > a.csv
printf 'product,units,price\nTea,100000,9.12\n' > b.csv

# The dirham is dal, a dot and alef, so alef is drawn on the left.
dal=$(printf '\330\257')
alef=$(printf '\330\245')

as_drawn --currency "$dal.$alef" | sed "s/$alef\\.$dal/¤/g" > drawn
grep -qxF 'Revenue fell by ¤88,000 (−8.8%)' drawn
grep -qxF '¤1.00M' drawn
grep -qxF 'Tea −¤88,000' drawn
grep -qF 'The axis is cut between ¤0 and ¤0.90M.' drawn

as_drawn --currency "$dal.$alef" --in thousands | sed "s/$alef\\.$dal/¤/g" > drawn
grep -qxF '−¤88K' drawn
as_drawn --currency ¤ --in thousands | cmp - drawn

# Such a name doesn't turn the amount in its tooltip around, nor such a column the count in a note.
printf 'product,%s,units,price\n%s,x,100,10\n' "$dal" "$dal$alef" > a.csv
printf 'product,%s,units,price\n%s,y,100,12\n' "$dal" "$dal$alef" > b.csv
as_drawn --currency '$' --by "$dal" --only y > drawn
grep -qxF "$alef$dal +\$200" drawn
grep -qxF "Products that changed $dal: 1" drawn
