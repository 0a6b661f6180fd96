#!/bin/sh
# Runs large workloads through the built program, $PROGRAM.
set -eu
. "$(dirname "$0")/helpers.sh"

# A million tasks keep 10,000 workers 80% busy, and one scheduler is silent for a tenth of a second.
awk 'BEGIN {
  print "schedulers 10"
  print "workers 9000"
  print "workers 1000 gpu"
  print "silence 3 from 2s to 2.1s"
  for (job = 0; job < 10000; job++) printf "job j%d at %dus 95x100ms 5x100ms:gpu\n", job, job * 1250
}' > busy
"$PROGRAM" busy --summary > out
cat out
expect_all_finished 10000

# Late binding is at least three times as fast, and no job can beat its own tasks.
awk '$1 == "mean" { is_fast = 100 < $3 && $3 * 3 < $4 } END { exit !is_fast }' out

# One worker has a very long queue, and often gives up on its scheduler. That mustn't make each step
# take time in proportion to the queue.
printf 'workers 1\njob a at 0s 100000x10ms\n' | "$PROGRAM" --summary --loss 30 > out
expect_all_finished 1

# Nor must deciding whether it's full. Half of these placeholders are canceled while they're queued.
printf 'workers 1\njob a at 0s 200000x10ms\n' \
  | timeout 60 "$PROGRAM" --summary --queue 4294967295 > out
expect_all_finished 1

# Short queues fill up, and one scheduler goes for good. Only its tenth of the jobs may be unfinished.
{ head -n 3004 busy; echo 'silence 0 from 1s'; } > limited
timeout 120 "$PROGRAM" limited --queue 1 > out
awk '$1 ~ /^j[0-9]*[1-9]$/ && $5 != "unfinished" { n++ } END { exit n != 2700 }' out
