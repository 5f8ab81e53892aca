#!/bin/sh
# Tunes the bare flask on real threads, and checks its history and the outline that's printed.
set -eu
. "$(dirname "$0")/tuning.inc"

for workers in 1 4 256; do
  tune_and_measure_again "$designs/flask.txt" "$workers"
  expect_every 'holds ml' 'cell >= 53'
  expect_every 'tilt' 'cell >= 25'
  expect_glass_to_fall '<= 25000'  # It starts at 26079.
done
