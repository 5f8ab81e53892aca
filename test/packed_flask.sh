#!/bin/sh
# Tunes the packed flask on real threads, and checks its history and the outline that's printed.
set -eu
. "$(dirname "$0")/tuning.inc"

flask=$designs/packed_flask.txt

for workers in 1 4 256; do
  tune_and_measure_again "$flask" "$workers"
  expect_every 'holds ml' 'cell >= 53'
  expect_every 'bore mm' 'cell >= 9'
  expect_every 'tall mm' 'cell <= 90'
  expect_every 'wide mm' 'cell <= 50'
  expect_every 'tilt' 'cell >= 25'
  expect_glass_to_fall '< 26628.39'  # That's its start.

  # The outline goes into the carton under its cap of 24 mm, by its own printed numbers.
  awk '
    $1 == "foot" { wide = $2 }
    NF == 3 { tall += $2; if ($3 > wide) wide = $3 }
    END { printf "Packed, it is %.2f mm tall and %.2f mm wide,\n", tall + 24, wide }
  ' outline > size
  grep -qFf size tuned
done

# It gets into the carton from a start that's too tall, and from one that's too wide in two places.
sed 's/chest 44/chest 36/' "$flask" | "$PROGRAM" --workers 1 - > tall
grep -q 'of glass, or 57\.9 g\.$' tall
sed 's/belly 44/belly 52/; s/chest 44/chest 52/' "$flask" | "$PROGRAM" --workers 1 - > wide
grep -q 'of glass, or 61\.1 g\.$' wide
