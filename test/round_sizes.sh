#!/bin/sh
# Tunes the packed flask to round sizes on real threads, and measures each printed outline again.
# Some of the flask's ranges end between two multiples of 0.7.
set -eu
. "$(dirname "$0")/tuning.inc"

flask=$designs/packed_flask.txt
grep -E '^(adjust|fit) ' "$flask" > dimensions

for unit in 0.5 0.7; do
  echo "round $unit" | cat "$flask" - > rounded
  for workers in 1 4 256; do
    tune_and_measure_again rounded "$workers"

    # Every size in the history is a multiple of the unit, and in its range.
    while read -r _ name _ _ least _ most; do
      expect_every "$name" "hundredths(cell) % hundredths($unit) == 0"
      expect_every "$name" "$least <= cell && cell <= $most"
    done < dimensions

    # The outline has the sizes of the last row, and the lengths that were written as numbers.
    diff - outline <<END
wall 2.50
base 6.00
foot $(last_cell sole)
bowl $(last_cell heel) $(last_cell belly)
straight $(last_cell body) $(last_cell chest)
dome $(last_cell shoulder) $(last_cell neck)
straight 12.00 $(last_cell neck)

END
  done
done

"$PROGRAM" --workers 1 "$flask" > expected
echo 'round 0.01' | cat "$flask" - | "$PROGRAM" --workers 1 - | diff expected -

# The greatest unit leaves one size in the widest range.
"$PROGRAM" - > vat <<END
volume 400000000
tilt 10
round 10000
adjust width 0.01 from 0.01 to 10000
fit height 0.01 from 0.01 to 10000
wall 1000
base 1000
foot width
straight height width
END
grep -q '^straight 10000.00 10000.00$' vat
