#!/bin/sh
# One worker has a very long queue, and often gives up on its scheduler. That mustn't make each step
# take time in proportion to the queue.
set -eu
. "$(dirname "$0")/helpers.sh"

printf 'workers 1\njob a at 0s 100000x10ms\n' > jobs
expect_exit 0 "$PROGRAM" jobs --summary --loss 30
expect_all_finished 1
