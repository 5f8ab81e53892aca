#!/bin/sh
# Checks what a long search writes to standard error, and that it goes on if that can't be written.
set -eu

# Each ring is best at its start, so any number of workers measures the same 3,001 shapes.
{
  printf 'volume 0.001\ntilt 0\nwall 0.1\nbase 0.1\nfoot 2\nstraight 1 2\n'
  for ring in $(seq 600); do
    echo "adjust ring$ring 2 from 2 to 2.64"
    echo "straight 0.01 ring$ring"
  done
} > design
printf 'Still searching: %s shapes measured.\n' 1000 2000 3000 > expected

"$PROGRAM" --workers 1 design > report 2> said
grep -q '^Shapes measured: 3001$' report
diff expected said

for workers in 4 256; do
  "$PROGRAM" --workers "$workers" design > both 2>&1
  cat expected report | diff - both
done

# Runs the search with whatever standard error this is called with.
expect_report() {
  "$PROGRAM" --workers 4 design > unheard
  cmp report unheard
}

expect_report 2>&-
if [ -w /dev/full ]; then expect_report 2> /dev/full; fi

# This pipe is full, and isn't being read.
mkfifo pipe
exec 3<> pipe 4> pipe
cat /dev/zero 3>&- >&4 &
sleep 0.5
kill $!
wait $! 2> /dev/null || true
expect_report 2>&4

# Now it has no reader at all.
exec 3>&-
expect_report 2>&4
