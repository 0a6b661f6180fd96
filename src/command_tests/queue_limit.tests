// Runs of the command with `--queue`.
import server/scenarios { run_command }
import ../main { doubled, exact, expect_output, with_tool }

test "a placeholder that's turned away is canceled and replaced when its reply is due"
    with scenarios {
  input = """
    workers 1
    job a at 0ms 3x4.5ms
    """
  expected = """
         0.000  scheduler 0 takes job a
         0.000  scheduler 0 -> worker 0: reserve a/p0
         0.000  scheduler 0 -> worker 0: reserve a/p1
         0.000  scheduler 0 -> worker 0: reserve a/p2
         1.000  worker 0 -> scheduler 0: queued a/p0
         1.000  worker 0 -> scheduler 0: callback a/p0
         1.000  worker 0 -> scheduler 0: queued a/p1
         1.000  worker 0 is full, and turns away: reserve a/p2
         2.000  scheduler 0 -> worker 0: grant a/task0 for a/p0
         3.000  scheduler 0 -> worker 0: cancel a/p2
         3.000  scheduler 0 -> worker 0: reserve a/p3
         3.000  worker 0 starts a/task0
         4.000  worker 0 is full, and turns away: reserve a/p3
         6.000  scheduler 0 -> worker 0: cancel a/p3
         6.000  scheduler 0 -> worker 0: reserve a/p4
         7.000  worker 0 is full, and turns away: reserve a/p4
         7.500  worker 0 finishes a/task0
         7.500  worker 0 -> scheduler 0: callback a/p1
         8.500  scheduler 0 -> worker 0: grant a/task1 for a/p1
         9.000  scheduler 0 -> worker 0: cancel a/p4
         9.000  scheduler 0 -> worker 0: reserve a/p5
         9.500  worker 0 starts a/task1
        10.000  worker 0 -> scheduler 0: queued a/p5
        14.000  worker 0 finishes a/task1
        14.000  worker 0 -> scheduler 0: callback a/p5
        15.000  scheduler 0 -> worker 0: grant a/task2 for a/p5
        16.000  worker 0 starts a/task2
        20.500  worker 0 finishes a/task2

    job  tasks  arrival ms  longest task ms  late binding ms  random ms
    a        3       0.000            4.500           20.500     14.500

                        late binding  random
    jobs finished             1 of 1  1 of 1
    mean ms                   20.500  14.500
    median ms                 20.500  14.500
    95th percentile ms        20.500  14.500
    slowest ms                20.500  14.500
    messages sent                 18       6
    messages lost                  0       0
    messages repeated              0       0

    """
  expect_output("{exact} --probes 1 --queue 1 --trace", input, expected)
}

test "--queue is a limit for each slot" with scenarios {
  input = """
    workers 1x2
    job a at 0ms 4x10ms
    """
  expected = """
         0.000  scheduler 0 takes job a
         0.000  scheduler 0 -> worker 0: reserve a/p0
         0.000  scheduler 0 -> worker 0: reserve a/p1
         0.000  scheduler 0 -> worker 0: reserve a/p2
         0.000  scheduler 0 -> worker 0: reserve a/p3
         0.000  scheduler 0 -> worker 0: reserve a/p4
         0.000  scheduler 0 -> worker 0: reserve a/p5
         0.000  scheduler 0 -> worker 0: reserve a/p6
         0.000  scheduler 0 -> worker 0: reserve a/p7
         1.000  worker 0 -> scheduler 0: queued a/p0
         1.000  worker 0 -> scheduler 0: callback a/p0
         1.000  worker 0 -> scheduler 0: queued a/p1
         1.000  worker 0 -> scheduler 0: callback a/p1
         1.000  worker 0 -> scheduler 0: queued a/p2
         1.000  worker 0 -> scheduler 0: queued a/p3
         1.000  worker 0 -> scheduler 0: queued a/p4
         1.000  worker 0 -> scheduler 0: queued a/p5
         1.000  worker 0 is full, and turns away: reserve a/p6
         1.000  worker 0 is full, and turns away: reserve a/p7
         2.000  scheduler 0 -> worker 0: grant a/task0 for a/p0
         2.000  scheduler 0 -> worker 0: grant a/task1 for a/p1

    job  tasks  arrival ms  longest task ms  late binding ms   random ms
    a        4       0.000           10.000       unfinished  unfinished

                       late binding  random
    jobs finished            0 of 1  0 of 1
    messages sent                18       8
    messages lost                 0       0
    messages repeated             0       0

    """
  expect_output("{exact} --probes 2 --until 2ms --queue 2 --trace", input, expected)
}

test "a canceled placeholder takes no room" with scenarios {
  input = """
    workers 1
    job a at 0ms 9.5ms
    job b at 5ms 5ms
    """
  expected = """
         0.000  scheduler 0 takes job a
         0.000  scheduler 0 -> worker 0: reserve a/p0
         0.000  scheduler 0 -> worker 0: reserve a/p1
         1.000  worker 0 -> scheduler 0: queued a/p0
         1.000  worker 0 -> scheduler 0: callback a/p0
         1.000  worker 0 -> scheduler 0: queued a/p1
         2.000  scheduler 0 -> worker 0: grant a/task0 for a/p0
         2.000  scheduler 0 -> worker 0: cancel a/p1
         3.000  worker 0 starts a/task0
         5.000  scheduler 1 takes job b
         5.000  scheduler 1 -> worker 0: reserve b/p0
         5.000  scheduler 1 -> worker 0: reserve b/p1
         6.000  worker 0 -> scheduler 1: queued b/p0
         6.000  worker 0 is full, and turns away: reserve b/p1
         8.000  scheduler 1 -> worker 0: cancel b/p1
         8.000  scheduler 1 -> worker 0: reserve b/p2
         9.000  worker 0 is full, and turns away: reserve b/p2
        11.000  scheduler 1 -> worker 0: cancel b/p2
        11.000  scheduler 1 -> worker 0: reserve b/p3
        12.000  worker 0 is full, and turns away: reserve b/p3
        12.500  worker 0 finishes a/task0
        12.500  worker 0 -> scheduler 1: callback b/p0
        13.500  scheduler 1 -> worker 0: grant b/task0 for b/p0
        13.500  scheduler 1 -> worker 0: cancel b/p3
        14.500  worker 0 starts b/task0
        19.500  worker 0 finishes b/task0

    job  tasks  arrival ms  longest task ms  late binding ms  random ms
    a        1       0.000            9.500           12.500     10.500
    b        1       5.000            5.000           14.500     10.500

                        late binding  random
    jobs finished             2 of 2  2 of 2
    mean ms                   13.500  10.500
    median ms                 12.500  10.500
    95th percentile ms        14.500  10.500
    slowest ms                14.500  10.500
    messages sent                 17       4
    messages lost                  0       0
    messages repeated              0       0

    """
  expect_output("{exact} --probes 2 --queue 1 --trace", input, expected)
}

test "a full worker answers a placeholder that it knows, and turns away each copy of a new one"
    with scenarios {
  input = """
    workers 1
    job a at 0ms 3x10ms
    """
  expected = """
         0.000  scheduler 0 takes job a
         0.000  scheduler 0 -> worker 0: reserve a/p0 (repeated)
         0.000  scheduler 0 -> worker 0: reserve a/p1 (repeated)
         0.000  scheduler 0 -> worker 0: reserve a/p2 (repeated)
         1.000  worker 0 -> scheduler 0: queued a/p0 (repeated)
         1.000  worker 0 -> scheduler 0: callback a/p0 (repeated)
         1.000  worker 0 -> scheduler 0: queued a/p0 (repeated)
         1.000  worker 0 -> scheduler 0: queued a/p1 (repeated)
         1.000  worker 0 -> scheduler 0: queued a/p1 (repeated)
         1.000  worker 0 is full, and turns away: reserve a/p2
         1.000  worker 0 is full, and turns away: reserve a/p2

    job  tasks  arrival ms  longest task ms  late binding ms   random ms
    a        3       0.000           10.000       unfinished  unfinished

                       late binding  random
    jobs finished            0 of 1  0 of 1
    messages sent                 8       9
    messages lost                 0       0
    messages repeated             8       9

    """
  expect_output("{doubled} --probes 1 --until 1ms --queue 1 --trace", input, expected)
}

test "a later job can get into a full queue before an earlier one" with scenarios {
  input = """
    workers 1
    job a at 0ms 2x10ms
    job b at 2.5ms 10ms
    job c at 12.2ms 10ms
    """
  expected = """
    job  tasks  arrival ms  longest task ms  late binding ms  random ms
    a        2       0.000           10.000           25.000     21.000
    b        1       2.500           10.000           46.500     28.500
    c        1      12.200           10.000           24.800     28.800

                        late binding  random
    jobs finished             3 of 3  3 of 3
    mean ms                   32.100  26.100
    median ms                 25.000  28.500
    95th percentile ms        46.500  28.800
    slowest ms                46.500  28.800
    messages sent                 32       8
    messages lost                  0       0
    messages repeated              0       0

    """
  expect_output("{exact} --probes 1 --queue 1", input, expected)
}

test "a limit that's never reached changes nothing" with scenarios {
  with_tool(() => {
    expect run_command("photos --trace --queue 4294967295") == run_command("photos --trace")
  })
}
