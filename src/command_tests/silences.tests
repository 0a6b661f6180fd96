// Runs of the command in which a scheduler goes silent.
import server/scenarios { run_command }
import ../main { doubled, exact, expect_output, with_tool }

test "jobs that a silence holds up are taken in the order that they arrived" with scenarios {
  jobs = "workers 1\njob a at 10ms via 0 100ms\njob b at 60ms via 0 100ms\n"
  with_tool(() => {
    for (silences, times) in [
      ("silence 0 from 0s to 200ms", ["293.000", "291.000"]),
      ("silence 0 from 0s to 100ms\nsilence 0 from 50ms to 200ms", ["293.000", "291.000"]),
      ("silence 0 from 0s to 60ms", ["153.000", "151.000"]),
    ] {
      lines = run_command(exact, input: "{jobs}{silences}").stdout.lines()
      expect lines[1].words().list()[4..] == times
    }
  })
}

test "it doesn't matter in what order jobs and silences are written" with scenarios {
  input = """
    schedulers 1
    workers 1
    job b at 60ms 100ms
    job a at 10ms 100ms
    silence 0 from 50ms to 200ms
    silence 0 from 0s to 100ms
    """
  expected = """
    job  tasks  arrival ms  longest task ms  late binding ms  random ms
    b        1      60.000          100.000          345.000    341.000
    a        1      10.000          100.000          293.000    291.000

                        late binding   random
    jobs finished             2 of 2   2 of 2
    mean ms                  319.000  316.000
    median ms                293.000  291.000
    95th percentile ms       345.000  341.000
    slowest ms               345.000  341.000
    messages sent                  8        4
    messages lost                  0        0
    messages repeated              0        0

    """
  expect_output("{exact} --probes 1", input, expected)
}

// The worker calls back at 1ms.
test "--wait says when a worker gives up" with scenarios {
  input = "workers 1\njob a at 0s 5ms\nsilence 0 from 1ms"
  with_tool(() => {
    for (option, time) in [("", "11.000"), ("--wait 2s", "2001.000")] {
      lines =
        run_command("{exact} --trace {option}", input).stdout.lines().map(line => Text(line.trim()))
      expect lines.filter(line => line.contains("-> scheduler 0: gave up"))
        == ["{time}  worker 0 -> scheduler 0: gave up a/p0"]
    }
  })
}

test "a scheduler that's gone for good delays another's job by one --wait" with scenarios {
  input = """
    workers 1
    job a at 0s 10ms
    job b at 1ms 100ms
    silence 0 from 1.5ms
    """
  expected = """
    job  tasks  arrival ms  longest task ms  late binding ms  random ms
    a        1       0.000           10.000       unfinished     11.000
    b        1       1.000          100.000          127.000    110.000

                        late binding   random
    jobs finished             1 of 2   2 of 2
    mean ms                  127.000  110.000
    median ms                127.000  110.000
    95th percentile ms       127.000  110.000
    slowest ms               127.000  110.000
    messages sent                 16        4
    messages lost                  0        0
    messages repeated              0        0
    The times only cover the 1 job that finished both ways.

    """
  expect_output("{exact} --probes 1 --wait 25ms", input, expected)
}

test "a task that's running carries on when its scheduler is gone for good" with scenarios {
  input = """
    workers 1x3
    job a at 0ms via 0 50ms
    job b at 5ms via 0 4x5ms
    job c at 8ms via 1 2x5ms
    silence 0 from 5.5ms
    """
  expected = """
    job  tasks  arrival ms  longest task ms  late binding ms  random ms
    a        1       0.000           50.000           53.000     51.000
    b        4       5.000            5.000       unfinished     11.000
    c        2       8.000            5.000           15.000     13.000

                        late binding  random
    jobs finished             2 of 3  3 of 3
    mean ms                   34.000  32.000
    median ms                 15.000  13.000
    95th percentile ms        53.000  51.000
    slowest ms                53.000  51.000
    messages sent                 30      14
    messages lost                  0       0
    messages repeated              0       0
    The times only cover the 2 jobs that finished both ways.

    """
  expect_output("{exact} --probes 1", input, expected)
}

test "a silence frees every slot that waits for it at once, until all reports are noted"
    with scenarios {
  input = """
    workers 1x2
    job a at 0ms via 1 10ms 14.5ms
    job b at 5ms via 0 3x5ms
    job c at 8ms via 1 2x5ms
    silence 0 from 9ms to 30ms
    """
  expected = """
         0.000  scheduler 1 takes job a
         0.000  scheduler 1 -> worker 0: reserve a/p0
         0.000  scheduler 1 -> worker 0: reserve a/p1
         1.000  worker 0 -> scheduler 1: queued a/p0
         1.000  worker 0 -> scheduler 1: callback a/p0
         1.000  worker 0 -> scheduler 1: queued a/p1
         1.000  worker 0 -> scheduler 1: callback a/p1
         2.000  scheduler 1 -> worker 0: grant a/task0 for a/p0
         2.000  scheduler 1 -> worker 0: grant a/task1 for a/p1
         3.000  worker 0 starts a/task0
         3.000  worker 0 starts a/task1
         5.000  scheduler 0 takes job b
         5.000  scheduler 0 -> worker 0: reserve b/p0
         5.000  scheduler 0 -> worker 0: reserve b/p1
         5.000  scheduler 0 -> worker 0: reserve b/p2
         6.000  worker 0 -> scheduler 0: queued b/p0
         6.000  worker 0 -> scheduler 0: queued b/p1
         6.000  worker 0 -> scheduler 0: queued b/p2
         8.000  scheduler 1 takes job c
         8.000  scheduler 1 -> worker 0: reserve c/p0
         8.000  scheduler 1 -> worker 0: reserve c/p1
         9.000  worker 0 -> scheduler 1: queued c/p0
         9.000  worker 0 -> scheduler 1: queued c/p1
        13.000  worker 0 finishes a/task0
        13.000  worker 0 -> scheduler 0: callback b/p0
        14.000  scheduler 0 is silent, and misses: callback b/p0
        16.000  worker 0 -> scheduler 0: callback b/p0
        17.000  scheduler 0 is silent, and misses: callback b/p0
        17.500  worker 0 finishes a/task1
        17.500  worker 0 -> scheduler 0: callback b/p1
        18.500  scheduler 0 is silent, and misses: callback b/p1
        19.000  worker 0 -> scheduler 0: callback b/p0
        20.000  scheduler 0 is silent, and misses: callback b/p0
        20.500  worker 0 -> scheduler 0: callback b/p1
        21.500  scheduler 0 is silent, and misses: callback b/p1
        22.000  worker 0 -> scheduler 0: callback b/p0
        23.000  worker 0 -> scheduler 0: gave up b/p0
        23.000  worker 0 -> scheduler 0: gave up b/p1
        23.000  worker 0 -> scheduler 1: callback c/p0
        23.000  worker 0 -> scheduler 1: callback c/p1
        23.000  scheduler 0 is silent, and misses: callback b/p0
        24.000  scheduler 0 is silent, and misses: gave up b/p0
        24.000  scheduler 0 is silent, and misses: gave up b/p1
        24.000  scheduler 1 -> worker 0: grant c/task0 for c/p0
        24.000  scheduler 1 -> worker 0: grant c/task1 for c/p1
        25.000  worker 0 starts c/task0
        25.000  worker 0 starts c/task1
        26.000  worker 0 -> scheduler 0: gave up b/p0
        26.000  worker 0 -> scheduler 0: gave up b/p1
        27.000  scheduler 0 is silent, and misses: gave up b/p0
        27.000  scheduler 0 is silent, and misses: gave up b/p1
        30.000  worker 0 finishes c/task0
        30.000  worker 0 finishes c/task1
        32.000  worker 0 -> scheduler 0: gave up b/p0
        32.000  worker 0 -> scheduler 0: gave up b/p1
        33.000  scheduler 0 -> worker 0: noted b/p0
        33.000  scheduler 0 -> worker 0: reserve b/p3
        33.000  scheduler 0 -> worker 0: noted b/p1
        33.000  scheduler 0 -> worker 0: reserve b/p4
        34.000  worker 0 -> scheduler 0: queued b/p3
        34.000  worker 0 -> scheduler 0: gave up b/p1
        34.000  worker 0 -> scheduler 0: callback b/p2
        34.000  worker 0 -> scheduler 0: callback b/p3
        34.000  worker 0 -> scheduler 0: queued b/p4
        35.000  scheduler 0 -> worker 0: noted b/p1
        35.000  scheduler 0 -> worker 0: grant b/task0 for b/p2
        35.000  scheduler 0 -> worker 0: grant b/task1 for b/p3
        36.000  worker 0 starts b/task0
        36.000  worker 0 starts b/task1
        41.000  worker 0 finishes b/task0
        41.000  worker 0 -> scheduler 0: callback b/p4
        41.000  worker 0 finishes b/task1
        42.000  scheduler 0 -> worker 0: grant b/task2 for b/p4
        43.000  worker 0 starts b/task2
        48.000  worker 0 finishes b/task2

    job  tasks  arrival ms  longest task ms  late binding ms  random ms
    a        2       0.000           14.500           17.500     15.500
    b        3       5.000            5.000           43.000     16.000
    c        2       8.000            5.000           22.000     18.000

                        late binding  random
    jobs finished             3 of 3  3 of 3
    mean ms                   27.500  16.500
    median ms                 22.000  16.000
    95th percentile ms        43.000  18.000
    slowest ms                43.000  18.000
    messages sent                 48      14
    messages lost                  0       0
    messages repeated              0       0

    """
  expect_output("{exact} --probes 1 --trace", input, expected)
}

test "noting a report a second time prompts no other" with scenarios {
  input = """
    workers 1x2
    job a at 0ms 2x5ms
    silence 0 from 1.5ms to 11.5ms
    """
  expected = """
         0.000  scheduler 0 takes job a
         0.000  scheduler 0 -> worker 0: reserve a/p0 (repeated)
         0.000  scheduler 0 -> worker 0: reserve a/p1 (repeated)
         1.000  worker 0 -> scheduler 0: queued a/p0 (repeated)
         1.000  worker 0 -> scheduler 0: callback a/p0 (repeated)
         1.000  worker 0 -> scheduler 0: queued a/p0 (repeated)
         1.000  worker 0 -> scheduler 0: queued a/p1 (repeated)
         1.000  worker 0 -> scheduler 0: callback a/p1 (repeated)
         1.000  worker 0 -> scheduler 0: queued a/p1 (repeated)
         2.000  scheduler 0 is silent, and misses: queued a/p0
         2.000  scheduler 0 is silent, and misses: queued a/p0
         2.000  scheduler 0 is silent, and misses: callback a/p0
         2.000  scheduler 0 is silent, and misses: callback a/p0
         2.000  scheduler 0 is silent, and misses: queued a/p0
         2.000  scheduler 0 is silent, and misses: queued a/p0
         2.000  scheduler 0 is silent, and misses: queued a/p1
         2.000  scheduler 0 is silent, and misses: queued a/p1
         2.000  scheduler 0 is silent, and misses: callback a/p1
         2.000  scheduler 0 is silent, and misses: callback a/p1
         2.000  scheduler 0 is silent, and misses: queued a/p1
         2.000  scheduler 0 is silent, and misses: queued a/p1
         4.000  worker 0 -> scheduler 0: callback a/p0 (repeated)
         4.000  worker 0 -> scheduler 0: callback a/p1 (repeated)
         5.000  scheduler 0 is silent, and misses: callback a/p0
         5.000  scheduler 0 is silent, and misses: callback a/p0
         5.000  scheduler 0 is silent, and misses: callback a/p1
         5.000  scheduler 0 is silent, and misses: callback a/p1
         7.000  worker 0 -> scheduler 0: callback a/p0 (repeated)
         7.000  worker 0 -> scheduler 0: callback a/p1 (repeated)
         8.000  scheduler 0 is silent, and misses: callback a/p0
         8.000  scheduler 0 is silent, and misses: callback a/p0
         8.000  scheduler 0 is silent, and misses: callback a/p1
         8.000  scheduler 0 is silent, and misses: callback a/p1
        10.000  worker 0 -> scheduler 0: callback a/p0 (repeated)
        10.000  worker 0 -> scheduler 0: callback a/p1 (repeated)
        11.000  worker 0 -> scheduler 0: gave up a/p0 (repeated)
        11.000  worker 0 -> scheduler 0: gave up a/p1 (repeated)
        11.000  scheduler 0 is silent, and misses: callback a/p0
        11.000  scheduler 0 is silent, and misses: callback a/p0
        11.000  scheduler 0 is silent, and misses: callback a/p1
        11.000  scheduler 0 is silent, and misses: callback a/p1
        11.500  scheduler 0 -> worker 0: cancel a/p0 (repeated)
        11.500  scheduler 0 -> worker 0: reserve a/p2 (repeated)
        11.500  scheduler 0 -> worker 0: cancel a/p1 (repeated)
        11.500  scheduler 0 -> worker 0: reserve a/p3 (repeated)
        12.000  scheduler 0 -> worker 0: noted a/p0 (repeated)
        12.000  scheduler 0 -> worker 0: noted a/p0 (repeated)
        12.000  scheduler 0 -> worker 0: noted a/p1 (repeated)
        12.000  scheduler 0 -> worker 0: noted a/p1 (repeated)
        12.500  worker 0 -> scheduler 0: gave up a/p0 (repeated)
        12.500  worker 0 -> scheduler 0: gave up a/p0 (repeated)
        12.500  worker 0 -> scheduler 0: queued a/p2 (repeated)
        12.500  worker 0 -> scheduler 0: gave up a/p0 (repeated)
        12.500  worker 0 -> scheduler 0: queued a/p2 (repeated)
        12.500  worker 0 -> scheduler 0: gave up a/p0 (repeated)
        12.500  worker 0 -> scheduler 0: gave up a/p0 (repeated)
        12.500  worker 0 -> scheduler 0: gave up a/p0 (repeated)
        12.500  worker 0 -> scheduler 0: queued a/p3 (repeated)
        12.500  worker 0 -> scheduler 0: gave up a/p0 (repeated)
        12.500  worker 0 -> scheduler 0: queued a/p3 (repeated)
        12.500  worker 0 -> scheduler 0: gave up a/p0 (repeated)
        13.000  worker 0 -> scheduler 0: callback a/p2 (repeated)
        13.000  worker 0 -> scheduler 0: callback a/p3 (repeated)

    job  tasks  arrival ms  longest task ms  late binding ms  random ms
    a        2       0.000            5.000       unfinished      6.000

                       late binding  random
    jobs finished            0 of 1  1 of 1
    messages sent                38      12
    messages lost                 0       0
    messages repeated            38      12

    """
  expect_output("{doubled} --probes 1 --until 13ms --trace", input, expected)
}

test "reports don't multiply when every message is repeated" with scenarios {
  input = """
    workers 1x8
    job a at 0s 20x10ms
    silence 0 from 1.5ms to 110ms
    """
  expected = """
    job  tasks  arrival ms  longest task ms  late binding ms  random ms
    a       20       0.000           10.000          190.000     31.000

                        late binding  random
    jobs finished             1 of 1  1 of 1
    mean ms                  190.000  31.000
    median ms                190.000  31.000
    95th percentile ms       190.000  31.000
    slowest ms               190.000  31.000
    messages sent                953     120
    messages lost                  0       0
    messages repeated            953     120

    """
  expect_output("{doubled} --probes 2", input, expected)
}
