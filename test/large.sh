#!/bin/sh
# Runs large workloads through the built program, $PROGRAM.
set -eu

# A million tasks keep 10,000 workers 80% busy, and one scheduler is silent for a tenth of a second.
awk 'BEGIN {
  print "schedulers 10"
  print "workers 9000"
  print "workers 1000 gpu"
  print "silence 3 from 2s to 2.1s"
  for (job = 0; job < 10000; job++) printf "job j%d at %dus 95x100ms 5x100ms:gpu\n", job, job * 1250
}' > busy
"$PROGRAM" busy --summary > out
cat out
grep -q 'jobs finished  *10000 of 10000  *10000 of 10000$' out

# Late binding is at least three times as fast, and no job can beat its own tasks.
awk '$1 == "mean" { is_fast = 100 < $3 && $3 * 3 < $4 } END { exit !is_fast }' out

# One worker has a very long queue, and often gives up on its scheduler. That mustn't make each step
# take time in proportion to the queue.
printf 'workers 1\njob a at 0s 100000x10ms\n' | "$PROGRAM" --summary --loss 30 > out
grep -q 'jobs finished  *1 of 1  *1 of 1$' out

# A scheduler pauses briefly after each of 200,000 jobs. That takes a few seconds, and would take
# minutes if each step looked through its silences.
awk 'BEGIN {
  print "workers 100"
  for (job = 0; job < 200000; job++) {
    printf "job j%d at %dms via 0 50ms\n", job, job * 100
    printf "silence 0 from %dms to %dms\n", job * 100 + 60, job * 100 + 70
  }
}' > pauses
timeout 60 "$PROGRAM" pauses --summary > out
grep -q 'jobs finished  *200000 of 200000  *200000 of 200000$' out

# Each of 200,000 tasks has to run on one of the three workers that hold its block of data. That
# takes a few seconds, and would take minutes if each block were looked for on every worker.
awk 'BEGIN {
  for (worker = 0; worker < 21000; worker++) {
    printf "workers 1"
    for (block = worker % 7000; block < 200000; block += 7000) printf " block%d", block
    print ""
  }
  for (block = 0; block < 200000; block++) printf "job j%d at %d0us 100ms:block%d\n", block, block, block
}' > blocks
timeout 60 "$PROGRAM" blocks --summary > out
grep -q 'jobs finished  *200000 of 200000  *200000 of 200000$' out
