#!/bin/sh
# Deciding whether a worker is full mustn't take time in proportion to its queue. Half of these
# placeholders are canceled while they're queued.
set -eu
. "$(dirname "$0")/helpers.sh"

printf 'workers 1\njob a at 0s 200000x10ms\n' > jobs
expect_exit 0 timeout 60 "$PROGRAM" jobs --summary --queue 4294967295
expect_all_finished 1
