#!/bin/sh
# Runs a million tasks through the built program, $PROGRAM, on workers with many slots. That should
# take about as long as on 64,000 workers with one each. Twice as long is allowed, for a busy machine.
set -eu
. "$(dirname "$0")/helpers.sh"

# Takes the workers, and prints how many seconds their run took.
seconds_on() {
  awk -v workers="$1" 'BEGIN {
    print "schedulers 10"
    print "workers " workers
    print "silence 3 from 1s to 1.1s"
    for (job = 0; job < 10000; job++) printf "job j%d at %dus 100x100ms\n", job, job * 195
  }' > jobs
  start=$(date +%s)
  "$PROGRAM" jobs --summary > out
  expect_all_finished 10000
  echo $(($(date +%s) - start))
}

one_slot=$(seconds_on 64000)
for workers in 1000x64 100x1024; do
  taken=$(seconds_on $workers)
  echo "$workers took $taken s, and 64000 took $one_slot s"
  [ "$taken" -le $((2 * one_slot)) ]
done
