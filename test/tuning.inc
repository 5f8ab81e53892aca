# What the scripts that tune a flask share. They source it, and it isn't a test by itself.

designs=$(dirname "$0")/../designs

# Takes a design and a number of workers, and tunes it on real threads. The report goes to the file
# `tuned`, and its best outline to `outline`. That outline is then measured again as a design of its
# own, with the same limits, and has to get the same sentences.
tune_and_measure_again() {
  "$PROGRAM" --workers "$2" "$1" > tuned
  sed -n '/^wall /,/^$/p' tuned > outline
  grep -E '^(volume|headspace|tilt|pump|cap|carton) ' "$1" | cat - outline > design
  "$PROGRAM" design > measured
  grep -E '^(It|Packed,) ' tuned > expected
  grep -E '^(It|Packed,) ' measured | diff expected -
}

# Prints the cells under this heading in the history of `tuned`.
history_column() {
  sed -n '2,/^$/s/^ *//p' tuned | awk -F '  +' -v heading="$1" '
    NR == 1 { for (i = 1; i <= NF; i++) if ($i == heading) column = i; next }
    NF && column { print $column }
  '
}

last_cell() {
  history_column "$1" | tail -n 1
}

# Takes a heading and an awk condition, which each cell under it has to meet. The condition can use
# `cell`, the one `above` it, and `hundredths`, which makes a length a whole number.
expect_every() {
  history_column "$1" | awk -v heading="$1" -v condition="$2" '
    function hundredths(size) { return int(size * 100 + 0.5) }
    { cell = $1 + 0 }
    !('"$2"') { print heading " is " $1 " in row " NR ", but expected " condition; exit 1 }
    { above = cell }
    END { if (!NR) { print "the history has no column " heading; exit 1 } }
  '
}

# Each shape in the history has less glass than the one before, and the last meets this condition.
expect_glass_to_fall() {
  expect_every 'glass mm³' 'NR == 1 || cell < above'
  glass=$(last_cell 'glass mm³')
  awk "BEGIN { exit !($glass $1) }" || { echo "the glass ends at $glass, and not $1"; exit 1; }
}
