#!/bin/sh
# Measures the peak memory of the built program, $PROGRAM.
set -eu
. "$(dirname "$0")/helpers.sh"

env time -f %M -o peak true || { echo 'this needs GNU time' > "$SKIP_FILE"; exit 0; }

# Takes an exit code and options, and runs the workload in the file jobs. Sets mb to its peak memory.
measure() {
  exit_code=$1
  shift
  expect_exit "$exit_code" env time -f %M -o peak "$PROGRAM" jobs "$@"
  mb=$(($(tail -n 1 peak) * 1024 / 1000000))
}

status=0

# Takes a title and a limit in MB.
expect_under() {
  [ "$mb" -lt "$2" ] || { echo "$1: took $mb MB, and should take under $2"; status=1; }
}

# Takes a title, and what `cksum` prints for the whole output, which is its CRC and its size.
#
# These show that saving memory changed no answer, without keeping a megabyte of output here. They
# weren't worked out independently. Each is of this program's own output, from when that run still
# took gigabytes: at commit 1c296d3 for the labels, and at b0f455e for the two with --queue.
#
# Only renew one for a change that's meant to alter a seed's results. Check that change against the
# readable outputs in src/main.tests and src/command_tests/ first. Then run
# `stet test --scripts --only memory`, and copy the new checksum from the failure's message.
expect_checksum() {
  actual=$(cksum < out)
  if [ "$actual" != "$2" ]; then
    echo "$1: the output's checksum is '$actual', and should be '$2'. It ends:"
    tail out
    status=1
  fi
}

# Prints a line of workers for each label, which lack just that one, and then jobs that each need a
# different five. Takes the labels, the workers on a line, the jobs, their unit of time and a task.
five_label_jobs() {
  awk -v n="$1" -v count="$2" -v jobs="$3" -v unit="$4" -v task="$5" 'BEGIN {
    for (lacks = 0; lacks < n; lacks++) {
      printf "workers %d", count
      for (i = 0; i < n; i++) if (i != lacks) printf " f%d", i
      print ""
    }
    for (a = 0; a < n; a++) for (b = a + 1; b < n; b++) for (c = b + 1; c < n; c++)
      for (d = c + 1; d < n; d++) for (e = d + 1; e < n && job < jobs; e++) {
        printf "job j%d at %d%s %s:f%d,f%d,f%d,f%d,f%d\n", job, job, unit, task, a, b, c, d, e
        job++
      }
  }'
}

five_label_jobs 20 3200 10000 ms 100ms > jobs
measure 0
expect_under '10,000 sets of labels' 300
expect_checksum '10,000 sets of labels' '4212263509 700530'

five_label_jobs 13 25000 1287 s 1ms > jobs
measure 0 --delay 1ms --jitter 0s --loss 0 --duplicates 0 --probes 1 --summary
expect_under '1,287 sets of labels' 300
diff - out <<'END'
                    late binding        random
jobs finished       1287 of 1287  1287 of 1287
mean ms                    4.000         2.000
median ms                  4.000         2.000
95th percentile ms         4.000         2.000
slowest ms                 4.000         2.000
messages sent               5148          2574
messages lost                  0             0
messages repeated              0             0
END

# Takes a seed, a factor for the counts of workers, and whether the jobs' labels vary.
drawn_labels() {
  awk -v seed="$1" -v factor="$2" -v is_varied="$3" '
    function below(n) { return int(rand() * n) }
    function labels(share, separator,   i, text) {
      for (i = 0; i < 16; i++) if (rand() < share) text = text separator "f" i
      return text
    }
    BEGIN {
      srand(seed)
      for (line = below(12); line >= 0; line--) {
        printf "workers %dx%d all", (1 + below(5)) * factor, 1 + below(2) * below(1024)
        print labels(line ? 0.8 : 1, " ")
      }
      for (job = 0; job < 300; job++) {
        printf "job j%d at %dms", job, job
        for (task = below(3); task >= 0; task--) printf " 1ms:all%s", labels(is_varied * 0.2, ",")
        print ""
      }
    }'
}

# Whatever the cluster, varied labels cost no more when its lines have larger counts.
for seed in 1 2 3 4 5 6; do
  for factor in 1 3000; do
    drawn_labels $seed $factor 0 > jobs
    measure 0
    alike=$mb
    drawn_labels $seed $factor 1 > jobs
    measure 0
    if [ $factor = 1 ]; then extra=$((mb - alike)); fi
  done
  expect_under "varied labels, seed $seed" $((alike + extra + 10))
done

awk 'BEGIN {
  print "workers 200"
  for (job = 0; job < 4000; job++) printf "job j%d at %dus 10x100ms\n", job, job * 4750
}' > jobs
measure 0 --queue 1
expect_under 'short queues at 105% load' 1000
expect_checksum 'short queues at 105% load' '4212864325 280494'

printf 'workers 1\njob a at 0s 4x1h\n' > jobs
measure 0 --queue 1
expect_under 'a worker that stays full for hours' 1000
expect_checksum 'a worker that stays full for hours' '920545752 566'

# Takes a seed, and prints far more work than its workers can queue.
drawn_overload() {
  awk -v seed="$1" '
    function below(n) { return int(rand() * n) }
    BEGIN {
      srand(seed)
      printf "schedulers %d\n", 1 + below(4)
      printf "workers %dx%d\nworkers %d gpu\n", 1 + below(10), 1 + below(3), 1 + below(10)
      printf "silence 0 from %dms to 1s\n", below(1000)
      for (job = below(5); job >= 0; job--) {
        printf "job j%d at %dms %dx1h %dx1h:gpu\n", job, below(100), 100 + below(50), 1 + below(20)
      }
    }'
}

messages_sent() { awk '$2 == "sent" { print $3 }' out; }

# While workers stay full, all nodes together keep under 10 bytes more for each placeholder that's
# turned away. Each of those takes two messages.
for seed in 1 2 3 4; do
  drawn_overload $seed > jobs
  options="--queue $((1 + seed % 2)) --loss $((seed * 5)) --duplicates $((seed * 5))"
  measure 0 $options --until 2s
  early_mb=$mb
  early_sent=$(messages_sent)
  measure 0 $options --until 10s
  turned_away=$((($(messages_sent) - early_sent) / 2))
  expect_under "full workers, seed $seed" $((early_mb + 3 + turned_away * 10 / 1000000))
done

# A run that's too large is refused before anything is made for it, even for its earlier lines.
for lines in \
  'workers 100000000 gpu\nworkers 1' \
  'workers 1\njob a at 1s 25000000x1ms 25000000x2ms 3ms' \
  'workers 1\njob a at 1s 50000000x1ms\njob b at 1s 1ms'
do
  printf '%b\n' "$lines" > jobs
  measure 1 --until 0s
  expect_text err 'the run is too large'
  expect_under "$(cat err)" 50
done

exit $status
