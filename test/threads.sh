#!/bin/sh
# Checks that the built program really computes on as many threads as it should.
set -eu

if [ ! -d /proc/self/task ]; then
  echo "there's no /proc in which to count threads" > "$SKIP_FILE"
  exit 0
fi

# This search is far longer than it takes for every worker to get going. It's stopped once they have.
{
  printf 'volume 12500\ntilt 20\nwall 10\nbase 20\nfoot 200\nfit stretch 25 from 0.01 to 300\n'
  echo 'straight stretch 225'
  for ring in $(seq 40); do
    echo "adjust ring$ring 225 from 75 to 350"
    echo "straight 7.5 ring$ring"
  done
} > design

# Counts the threads that have computed for five clock ticks.
busy_threads() {
  cat /proc/"$search"/task/*/stat | sed 's/.*) //' | awk '$12 >= 5 { n++ } END { print n + 0 }'
}

# Takes the number of threads to expect on three cores, and then the command's options.
expect_threads() {
  expected=$1
  shift
  STET_CORES=3 "$PROGRAM" "$@" design > /dev/null &
  search=$!
  for _ in $(seq 200); do
    busy=$(busy_threads)
    if [ "$busy" -ge "$expected" ]; then break; fi
    sleep 0.1
  done

  sleep 0.3  # Any extra thread gets time to show.
  busy=$(busy_threads)
  kill "$search"
  wait "$search" 2> /dev/null || true
  if [ "$busy" -ne "$expected" ]; then
    echo "with the options '$*', $busy threads were busy, and not $expected"
    exit 1
  fi
}

expect_threads 1 --workers 1
expect_threads 6 --workers 6
expect_threads 3
