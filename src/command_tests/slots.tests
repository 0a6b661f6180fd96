// Runs of the command on workers that have several slots.
import server/scenarios
import ../main { doubled, exact, expect_output }

test "a worker with two slots has two callbacks outstanding" with scenarios {
  input = """
    workers 1x2
    job a at 0ms 10ms 20ms 5ms
    """
  expected = """
         0.000  scheduler 0 takes job a
         0.000  scheduler 0 -> worker 0: reserve a/p0
         0.000  scheduler 0 -> worker 0: reserve a/p1
         0.000  scheduler 0 -> worker 0: reserve a/p2
         0.000  scheduler 0 -> worker 0: reserve a/p3
         0.000  scheduler 0 -> worker 0: reserve a/p4
         0.000  scheduler 0 -> worker 0: reserve a/p5
         1.000  worker 0 -> scheduler 0: queued a/p0
         1.000  worker 0 -> scheduler 0: callback a/p0
         1.000  worker 0 -> scheduler 0: queued a/p1
         1.000  worker 0 -> scheduler 0: callback a/p1
         1.000  worker 0 -> scheduler 0: queued a/p2
         1.000  worker 0 -> scheduler 0: queued a/p3
         1.000  worker 0 -> scheduler 0: queued a/p4
         1.000  worker 0 -> scheduler 0: queued a/p5
         2.000  scheduler 0 -> worker 0: grant a/task0 for a/p0
         2.000  scheduler 0 -> worker 0: grant a/task1 for a/p1
         3.000  worker 0 starts a/task0
         3.000  worker 0 starts a/task1
        13.000  worker 0 finishes a/task0
        13.000  worker 0 -> scheduler 0: callback a/p2
        14.000  scheduler 0 -> worker 0: grant a/task2 for a/p2
        14.000  scheduler 0 -> worker 0: cancel a/p5
        14.000  scheduler 0 -> worker 0: cancel a/p4
        14.000  scheduler 0 -> worker 0: cancel a/p3
        15.000  worker 0 starts a/task2
        20.000  worker 0 finishes a/task2
        23.000  worker 0 finishes a/task1

    job  tasks  arrival ms  longest task ms  late binding ms  random ms
    a        3       0.000           20.000           23.000     21.000

                        late binding  random
    jobs finished             1 of 1  1 of 1
    mean ms                   23.000  21.000
    median ms                 23.000  21.000
    95th percentile ms        23.000  21.000
    slowest ms                23.000  21.000
    messages sent                 21       6
    messages lost                  0       0
    messages repeated              0       0

    """
  expect_output("{exact} --probes 2 --trace", input, expected)
}

test "short tasks don't wait behind a long one while another slot is free" with scenarios {
  input = """
    workers 1x2 gpu
    workers 1x3 ssd
    job long at 0ms 100ms:gpu
    job short at 5ms 3x10ms:gpu
    job scan at 5ms 4x20ms:ssd
    """
  expected = """
    job    tasks  arrival ms  longest task ms  late binding ms  random ms
    long       1       0.000          100.000          103.000    101.000
    short      3       5.000           10.000           37.000     31.000
    scan       4       5.000           20.000           45.000     41.000

                        late binding   random
    jobs finished             3 of 3   3 of 3
    mean ms                   61.666   57.666
    median ms                 45.000   41.000
    95th percentile ms       103.000  101.000
    slowest ms               103.000  101.000
    messages sent                 62       16
    messages lost                  0        0
    messages repeated              0        0

    """
  expect_output("{exact} --probes 2", input, expected)
}

test "repeated messages don't run a task in a second slot" with scenarios {
  input = """
    workers 1x1024
    job a at 0ms 3x10ms
    """
  expected = """
    job  tasks  arrival ms  longest task ms  late binding ms  random ms
    a        3       0.000           10.000           13.000     11.000

                        late binding  random
    jobs finished             1 of 1  1 of 1
    mean ms                   13.000  11.000
    median ms                 13.000  11.000
    95th percentile ms        13.000  11.000
    slowest ms                13.000  11.000
    messages sent                 18       9
    messages lost                  0       0
    messages repeated             18       9

    """
  expect_output("{doubled} --probes 1", input, expected)
}

test "a task that fewer slots can run goes first, though more workers can" with scenarios {
  input = """
    workers 1 gpu ssd
    workers 1x4 ssd
    workers 2 gpu
    job a at 0ms 3x30ms:gpu 5x30ms:ssd
    """
  expected = """
    job  tasks  arrival ms  longest task ms  late binding ms   random ms
    a        8       0.000           30.000       unfinished  unfinished

                       late binding  random
    jobs finished            0 of 1  0 of 1
    messages sent                30      16
    messages lost                 0       0
    messages repeated             0       0

    """
  expect_output("{exact} --probes 1 --until 20ms", input, expected)
}
