// Runs of the command that show how it reads a workload.
import server/scenarios
import ../main { exact, expect_output }

test "a comment may start a line or follow a tab, and x8 is a label" with scenarios {
  input = "#for c# jobs\nworkers 1 x8\t#one slot\njob a at 0s 2x10ms:x8 # not 5x1s:c#\n"
  expected = """
    job  tasks  arrival ms  longest task ms  late binding ms  random ms
    a        2       0.000           10.000           25.000     21.000

                        late binding  random
    jobs finished             1 of 1  1 of 1
    mean ms                   25.000  21.000
    median ms                 25.000  21.000
    95th percentile ms        25.000  21.000
    slowest ms                25.000  21.000
    messages sent                  8       4
    messages lost                  0       0
    messages repeated              0       0

    """
  expect_output("{exact} --probes 1", input, expected)
}

test "a job with via still uses up a turn" with scenarios {
  input = "workers 1\njob a at 0s via 0 5ms\njob b at 20ms 5ms\nsilence 1 from 15ms to 50ms\n"
  expected = """
    job  tasks  arrival ms  longest task ms  late binding ms  random ms
    a        1       0.000            5.000            8.000      6.000
    b        1      20.000            5.000           38.000     36.000

                        late binding  random
    jobs finished             2 of 2  2 of 2
    mean ms                   23.000  21.000
    median ms                  8.000   6.000
    95th percentile ms        38.000  36.000
    slowest ms                38.000  36.000
    messages sent                  8       4
    messages lost                  0       0
    messages repeated              0       0

    """
  expect_output("{exact} --probes 1", input, expected)
}
