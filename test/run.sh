#!/bin/sh
# Tunes the flask on real threads, and measures each printed outline again as a design of its own.
set -eu

flask=$(dirname "$0")/../designs/flask.txt

for workers in 1 4 256; do
  "$PROGRAM" --workers "$workers" "$flask" > tuned

  # Every shape in the history meets both limits, with less glass than the one before.
  awk '
    $1 ~ /^[0-9]+$/ {
      if ($8 < 53 || $9 < 25 || (glass && $10 >= glass)) { print "bad row: " $0; exit 1 }
      glass = $10
    }
    END { if (!glass || glass > 25000) { print "it hardly improved on 26079"; exit 1 } }
  ' tuned

  printf 'volume 50\nheadspace 3\ntilt 25\n' > design
  sed -n '/^wall /,/^$/p' tuned >> design
  "$PROGRAM" design > measured
  grep '^It ' tuned > expected
  grep '^It ' measured | diff expected -
done
