# What the scripts in this folder share. `stet test --scripts` runs each file that begins with #! in
# an empty folder of its own, with the path of the built program in $PROGRAM.

fail() {
  echo "$*" >&2
  exit 1
}

# Takes an exit code and a command. Runs the command, and saves what it prints in the files out and
# err.
expect_exit() {
  expected_code=$1
  shift
  code=0
  "$@" > out 2> err || code=$?
  [ "$code" = "$expected_code" ] \
    || fail "$*: expected exit code $expected_code, but got $code: $(cat err)"
}

# Takes a file, and some text that it has to contain.
expect_text() {
  grep -qF -- "$2" "$1" || fail "expected '$2' in $1, but got: $(cat "$1")"
}

# Takes the number of jobs, and checks that the file out says that they all finished, both ways.
expect_all_finished() {
  grep -q "^jobs finished  *$1 of $1  *$1 of $1\$" out \
    || fail "expected $1 finished jobs, but got: $(tail out)"
}

# Takes a number of jobs, and prints a workload that keeps 10,000 workers 80% busy. Each job has 100
# tasks, and one of the ten schedulers is silent for a tenth of a second.
busy_workload() {
  awk -v jobs="$1" 'BEGIN {
    print "schedulers 10"
    print "workers 9000"
    print "workers 1000 gpu"
    print "silence 3 from 2s to 2.1s"
    for (j = 0; j < jobs; j++) printf "job j%d at %dus 95x100ms 5x100ms:gpu\n", j, j * 1250
  }'
}
