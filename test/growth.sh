#!/bin/sh
# Makes each part of a workload very large in turn, and runs it through the built program, $PROGRAM.
# Each run takes a few seconds, and would take minutes if its time grew with the square of n.
set -eu
. "$(dirname "$0")/helpers.sh"

# Takes a title, and the awk statements that print a workload.
expect_quick() {
  echo "$1"
  awk -v n=200000 "BEGIN { $2 }" > jobs
  expect_exit 0 timeout 60 "$PROGRAM" jobs --summary
  expect_all_finished "$(grep -c '^job ' jobs)"
}

expect_quick 'a pause after each job' '
  print "workers 100"
  for (i = 0; i < n; i++) {
    printf "job j%d at %dms via 0 50ms\n", i, i * 100
    printf "silence 0 from %dms to %dms\n", i * 100 + 60, i * 100 + 70
  }'

expect_quick 'silences that touch, written backward' '
  print "workers 100"
  for (i = n; i > 0; i--) {
    printf "job j%d at %dms via 0 50ms\n", i, i
    printf "silence 0 from %dms to %dms\n", i, i + 1
  }'

expect_quick 'a scheduler for each job' '
  printf "schedulers %d\nworkers %d\n", n, n / 10
  for (i = 0; i < n; i++) printf "job j%d at 0s 50ms\n", i'

expect_quick 'one job whose tasks all take different times' '
  printf "workers 100\njob a at 0s"
  for (i = 0; i < n; i++) printf " %dus", i'

expect_quick 'a block of data for each job, on three of many workers' '
  for (worker = 0; worker < 21000; worker++) {
    printf "workers 1"
    for (i = worker % 7000; i < n; i += 7000) printf " block%d", i
    print ""
  }
  for (i = 0; i < n; i++) printf "job j%d at %d0us 100ms:block%d\n", i, i, i'

expect_quick 'a block of data for each job, on all of a few workers' '
  printf "workers 3"
  for (i = 0; i < n; i++) printf " block%d", i
  print ""
  for (i = 0; i < n; i++) printf "job j%d at %dms 1ms:block%d\n", i, i, i'

expect_quick 'a rare label between two common ones' '
  for (i = 0; i < n; i++) printf "workers 1 arm host%d ssd\n", i
  for (i = 0; i < n; i++) printf "job j%d at 0s 50ms:arm,host%d,ssd\n", i, i'

# A list of every eligible slot would take over 30 GB here.
expect_quick 'a block of data for each job, on many workers with many slots' '
  printf "workers 2000x1024"
  for (i = 0; i < n / 100; i++) printf " block%d", i
  print ""
  for (i = 0; i < n / 100; i++) printf "job j%d at %dms 1ms:block%d\n", i, i, i'
