#!/bin/sh
# Tunes the packed flask on real threads, and checks its history and the outline that's printed.
set -eu

flask=$(dirname "$0")/../designs/packed_flask.txt

for workers in 1 4 256; do
  "$PROGRAM" --workers "$workers" "$flask" > tuned

  # Every shape in the history meets every limit, with less glass than the one before.
  awk '
    $1 ~ /^[0-9]+$/ {
      misses = $9 < 53 || $10 < 9 || $11 > 90 || $12 > 50 || $13 < 25
      if (misses || (glass && $14 >= glass)) { print "bad row: " $0; exit 1 }
      glass = $14
    }
    END { if (!glass || glass >= 26628.39) { print "it did not improve on its start"; exit 1 } }
  ' tuned

  # The outline goes into the carton under its cap of 24 mm, by its own printed numbers.
  sed -n '/^wall /,/^$/p' tuned > outline
  awk '
    $1 == "foot" { wide = $2 }
    NF == 3 { tall += $2; if ($3 > wide) wide = $3 }
    END { printf "Packed, it is %.2f mm tall and %.2f mm wide,\n", tall + 24, wide }
  ' outline > size
  grep -qFf size tuned

  grep -E '^(volume|headspace|tilt|pump|cap|carton) ' "$flask" | cat - outline > design
  "$PROGRAM" design > measured
  grep -E '^(It|Packed,) ' tuned > expected
  grep -E '^(It|Packed,) ' measured | diff expected -
done

# It gets into the carton from a start that's too tall, and from one that's too wide in two places.
sed 's/chest 44/chest 36/' "$flask" | "$PROGRAM" --workers 1 - > tall
grep -q 'of glass, or 57\.9 g\.$' tall
sed 's/belly 44/belly 52/; s/chest 44/chest 52/' "$flask" | "$PROGRAM" --workers 1 - > wide
grep -q 'of glass, or 61\.1 g\.$' wide
