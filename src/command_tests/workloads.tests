// Runs of the command that show how it reads a workload.
import server/scenarios { CommandResult, run_command, write_file }
import ../main { exact, expect_output, with_tool }

test "a comment may start a line or follow a tab, and x8 is a label" with scenarios {
  input = "#for c# jobs\nworkers 1 x8\t#one slot\njob a at 0s 2x10ms:x8 # not 5x1s:c#\n"
  expected = """
    job  tasks  arrival ms  longest task ms  late binding ms  random ms
    a        2       0.000           10.000           25.000     21.000

                        late binding  random
    jobs finished             1 of 1  1 of 1
    mean ms                   25.000  21.000
    median ms                 25.000  21.000
    95th percentile ms        25.000  21.000
    slowest ms                25.000  21.000
    messages sent                  8       4
    messages lost                  0       0
    messages repeated              0       0

    """
  expect_output("{exact} --probes 1", input, expected)
}

test "a job with via still uses up a turn" with scenarios {
  input = "workers 1\njob a at 0s via 0 5ms\njob b at 20ms 5ms\nsilence 1 from 15ms to 50ms\n"
  expected = """
    job  tasks  arrival ms  longest task ms  late binding ms  random ms
    a        1       0.000            5.000            8.000      6.000
    b        1      20.000            5.000           38.000     36.000

                        late binding  random
    jobs finished             2 of 2  2 of 2
    mean ms                   23.000  21.000
    median ms                  8.000   6.000
    95th percentile ms        38.000  36.000
    slowest ms                38.000  36.000
    messages sent                  8       4
    messages lost                  0       0
    messages repeated              0       0

    """
  expect_output("{exact} --probes 1", input, expected)
}

test "one scheduler takes every job if it's the only one" with scenarios {
  input = """
    schedulers 1
    workers 1
    job a at 0s 2x10ms
    job b at 1ms 2x10ms
    """
  expected = """
    job  tasks  arrival ms  longest task ms  late binding ms  random ms
    a        2       0.000           10.000           25.000     21.000
    b        2       1.000           10.000           48.000     40.000

                        late binding  random
    jobs finished             2 of 2  2 of 2
    mean ms                   36.500  30.500
    median ms                 25.000  21.000
    95th percentile ms        48.000  40.000
    slowest ms                48.000  40.000
    messages sent                 16       8
    messages lost                  0       0
    messages repeated              0       0

    """
  expect_output("{exact} --probes 1", input, expected)
}

test "of equally restricted tasks, those whose labels are named first go first" with scenarios {
  input = """
    workers 1 gpu ssd
    job a at 0s 1ms:gpu 2ms:ssd 3ms:gpu
    """
  expected = """
         0.000  scheduler 0 takes job a
         0.000  scheduler 0 -> worker 0: reserve a/p0
         0.000  scheduler 0 -> worker 0: reserve a/p1
         0.000  scheduler 0 -> worker 0: reserve a/p2
         1.000  worker 0 -> scheduler 0: queued a/p0
         1.000  worker 0 -> scheduler 0: callback a/p0
         1.000  worker 0 -> scheduler 0: queued a/p1
         1.000  worker 0 -> scheduler 0: queued a/p2
         2.000  scheduler 0 -> worker 0: grant a/task0 for a/p0
         3.000  worker 0 starts a/task0
         4.000  worker 0 finishes a/task0
         4.000  worker 0 -> scheduler 0: callback a/p1
         5.000  scheduler 0 -> worker 0: grant a/task2 for a/p1
         6.000  worker 0 starts a/task2
         9.000  worker 0 finishes a/task2
         9.000  worker 0 -> scheduler 0: callback a/p2
        10.000  scheduler 0 -> worker 0: grant a/task1 for a/p2
        11.000  worker 0 starts a/task1
        13.000  worker 0 finishes a/task1

    job  tasks  arrival ms  longest task ms  late binding ms  random ms
    a        3       0.000            3.000           13.000      7.000

                        late binding  random
    jobs finished             1 of 1  1 of 1
    mean ms                   13.000   7.000
    median ms                 13.000   7.000
    95th percentile ms        13.000   7.000
    slowest ms                13.000   7.000
    messages sent                 12       6
    messages lost                  0       0
    messages repeated              0       0

    """
  expect_output("{exact} --probes 1 --trace", input, expected)
}

test "a file may have CR LF, tasks of no length, and times that are rounded down" with scenarios {
  expected = """
    job  tasks  arrival ms  longest task ms  late binding ms  random ms
    a        2       0.001            0.002            5.002      1.002

                        late binding  random
    jobs finished             1 of 1  1 of 1
    mean ms                    5.002   1.002
    median ms                  5.002   1.002
    95th percentile ms         5.002   1.002
    slowest ms                 5.002   1.002
    messages sent                  8       4
    messages lost                  0       0
    messages repeated              0       0

    """
  with_tool(() => {
    write_file("day.jobs", "workers 1\r\njob a at 1.9us 0s 2.7us\r\n")
    expect run_command("day.jobs {exact} --probes 1") == CommandResult { stdout: expected }
  })
}
