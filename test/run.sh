#!/bin/sh
# Tests the output and exit codes of the built program, $PROGRAM. It runs in an empty folder.
set -eu
. "$(dirname "$0")/helpers.sh"

printf 'workers 4\njob a at 0ms 6x100ms\n' > jobs
expect_exit 0 "$PROGRAM" jobs
expect_text out '1 of 1   1 of 1'
"$PROGRAM" < jobs | diff out -

echo 'job b at 0ms 1s:gpu' >> jobs
expect_exit 1 "$PROGRAM" jobs
expect_text err 'line 3: no worker has gpu'

expect_exit 2 "$PROGRAM" missing
expect_text err 'no such file or folder'

expect_exit 0 "$PROGRAM" --help
expect_text out usage

# Output that can't be written isn't a success.
if [ -w /dev/full ]; then
  printf 'workers 1\njob a at 0s 1s\n' > small
  expect_exit 3 sh -c '"$PROGRAM" small > /dev/full'
  expect_text err 'the output is incomplete'
fi
