#!/bin/sh
# Runs a design with the greatest lengths that are allowed, a huge one that's worst when it's
# partly used, one with the largest pump and cap, and one with many dimensions.
set -eu

"$PROGRAM" - > vat <<END
volume 700000000
tilt 10
adjust width 10000 from 0.01 to 10000
adjust thickness 1000 from 999.9 to 10000
fit height 10000 from 0.01 to 10000
wall thickness
base thickness
foot width
straight height width
dome 10000 4000
END
grep -q '^wall 999.90$' vat

# This is the squat bottle of src/command/tilt.tests at 100 times the size, which has the same tilt.
"$PROGRAM" - > squat <<END
volume 50000000
tilt 10
wall 200
base 300
foot 1260
bowl 1000 7000
straight 723 7000
dome 600 1500
straight 800 1500
END
grep -q 'stands on a slope of 16\.82 degrees' squat

# Packed, it's taller than any one length may be, and so than any carton.
cat > tower <<END
volume 700000000
tilt 10
pump 10000 center 10000 top 10000 bore 8000 depth 10000
cap 10000 center 10000 top 10000
wall 1000
base 1000
foot 10000
straight 10000 10000
straight 10000 10000
END
"$PROGRAM" tower > packed
grep -q '^Packed, it is 30000.00 mm tall and 10000.00 mm wide' packed

echo 'carton 10000 10000' >> tower
status=0
"$PROGRAM" tower > boxed || status=$?
[ "$status" -eq 1 ]
grep -q '^The nearest is 30000.00 mm tall, and the carton takes 10000.00.$' boxed

{
  printf 'volume 100\ntilt 20\nwall 2\nbase 4\nfoot 40\nfit stretch 5 from 0.01 to 60\n'
  echo 'straight stretch 45'
  for ring in $(seq 40); do
    echo "adjust ring$ring 45 from 15 to 70"
    echo "straight 1.5 ring$ring"
  done
  echo 'dome 5 15'
} | "$PROGRAM" - > rings
grep -q '^It holds 100\.0' rings
