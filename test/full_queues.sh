#!/bin/sh
# Short queues fill up on a busy cluster, and one scheduler goes for good. Only its tenth of the
# jobs may be unfinished, which are those whose names end in 0.
set -eu
. "$(dirname "$0")/helpers.sh"

{ busy_workload 3000; echo 'silence 0 from 1s'; } > jobs
expect_exit 0 timeout 120 "$PROGRAM" jobs --queue 1
awk '$1 ~ /^j[0-9]*[1-9]$/ && $5 != "unfinished" { n++ } END { exit n != 2700 }' out \
  || fail "another scheduler's job is unfinished: $(tail out)"
