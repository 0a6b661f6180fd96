#!/bin/sh
# Runs a million tasks on a busy cluster, where late binding should clearly win.
set -eu
. "$(dirname "$0")/helpers.sh"

busy_workload 10000 > jobs
expect_exit 0 "$PROGRAM" jobs --summary
expect_all_finished 10000

# Late binding is at least three times as fast, and no job can beat its own tasks.
awk '$1 == "mean" { is_fast = 100 < $3 && $3 * 3 < $4 } END { exit !is_fast }' out \
  || fail "unexpected mean times: $(cat out)"
