#!/bin/sh
# Tunes the packed flask to round sizes on real threads, and measures each printed outline again.
# Some of the flask's ranges end between two multiples of 0.7.
set -eu

flask=$(dirname "$0")/../designs/packed_flask.txt

for unit in 0.5 0.7; do
  echo "round $unit" | cat "$flask" - > rounded
  for workers in 1 4 256; do
    "$PROGRAM" --workers "$workers" rounded > tuned

    # Every size in the history is a multiple of the unit, and in its range.
    awk -v unit="$unit" '
      function hundredths(size) { return int(size * 100 + 0.5) }
      $1 == "adjust" || $1 == "fit" { count++; least[count] = $5; most[count] = $7 }
      $1 ~ /^[0-9]+$/ {
        for (i = 1; i <= count; i++) {
          size = $(i + 1)
          if (hundredths(size) % hundredths(unit) || size < least[i] || size > most[i]) {
            print "bad row: " $0
            exit 1
          }
        }

        split($0, last)
      }

      # The outline has the sizes of the last row, and the lengths that were written as numbers.
      END {
        printf "wall 2.50\nbase 6.00\nfoot %s\nbowl %s %s\n", last[2], last[5], last[3]
        printf "straight %s %s\ndome %s %s\n", last[8], last[4], last[6], last[7]
        printf "straight 12.00 %s\n\n", last[7]
      }
    ' rounded tuned > outline || { cat outline; exit 1; }
    sed -n '/^wall /,/^$/p' tuned | diff outline -

    grep -E '^(volume|headspace|tilt|pump|cap|carton) ' "$flask" | cat - outline > design
    "$PROGRAM" design > measured
    grep -E '^(It|Packed,) ' tuned > expected
    grep -E '^(It|Packed,) ' measured | diff expected -
  done
done

"$PROGRAM" --workers 1 "$flask" > expected
echo 'round 0.01' | cat "$flask" - | "$PROGRAM" --workers 1 - | diff expected -

# The greatest unit leaves one size in the widest range.
"$PROGRAM" - > vat <<END
volume 400000000
tilt 10
round 10000
adjust width 0.01 from 0.01 to 10000
fit height 0.01 from 0.01 to 10000
wall 1000
base 1000
foot width
straight height width
END
grep -q '^straight 10000.00 10000.00$' vat
