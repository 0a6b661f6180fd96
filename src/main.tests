// These tests run the real main on a simulated machine. This file has a plain run, the general
// options and the trace. Each other subject has a file in command_tests/, which uses these helpers.
import server/scenarios { CommandResult, run_command, start_command }

pub const photos: [u8] = embed "../examples/photos.jobs"
const two_jobs = "workers 1\njob first at 0ms 2x100ms\njob second at 1s 50ms\n"

// Every message takes exactly 1ms. It arrives once with `exact`, and twice with `doubled`.
const steady = "--delay 1ms --jitter 0s --loss 0"
pub const exact = "{steady} --duplicates 0"
pub const doubled = "{steady} --duplicates 100"

pub fn with_tool(scene: fn()) {
  scenarios.run(main, autostart: false, files: [("photos", photos)], scene)
}

// Checks that the command succeeds, and prints exactly this.
pub fn expect_output(options: Str, input: Str, stdout: Str) {
  with_tool(() => {
    expect run_command(options, input) == CommandResult { stdout }
  })
}

// Late binding sends 2 messages for each of the 6 placeholders, 2 for each of the 3 tasks, and
// cancels 3 leftovers. Random placement sends 2 for each task.
test "a run that can be worked out by hand" with scenarios {
  expected = """
    job     tasks  arrival ms  longest task ms  late binding ms  random ms
    first       2       0.000          100.000          205.000    201.000
    second      1    1000.000           50.000           53.000     51.000

                        late binding   random
    jobs finished             2 of 2   2 of 2
    mean ms                  129.000  126.000
    median ms                 53.000   51.000
    95th percentile ms       205.000  201.000
    slowest ms               205.000  201.000
    messages sent                 21        6
    messages lost                  0        0
    messages repeated              0        0

    """
  expect_output(exact, two_jobs, expected)
  with_tool(() => {
    expect run_command(exact, input: "\u{feff}{two_jobs}").stdout == expected
    expect run_command("{exact} --summary", input: two_jobs).stdout == expected.cut_text("\n\n").1
    expect run_command("{exact} --until 1s", input: two_jobs).stdout.contains("unfinished")
  })
}

test "--probes says how many placeholders are left for each task" with scenarios {
  with_tool(() => {
    for probes in [1, 3, 20] {
      output = run_command("{exact} --probes {probes} --trace", input: two_jobs).stdout
      expect output.count(": reserve first/") == 2 * probes
    }
  })
}

// The first job ends at 201ms under random placement, and at 205ms under late binding.
test "--until cuts both columns off at the same time" with scenarios {
  with_tool(() => {
    for (until, late, random) in [
      ("200999us", "unfinished", "unfinished"),
      ("201ms", "unfinished", "201.000"),
      ("205ms", "205.000", "201.000"),
    ] {
      lines = run_command("{exact} --until {until}", input: two_jobs).stdout.lines()
      expect lines[1].words().list()[4..] == [late, random]
      expect lines[2].words().list()[4..] == ["unfinished", "unfinished"]
    }
  })
}

// The scheduler misses the first callback, and the worker gives up before it can repeat it.
test "a trace shows each message and task" with scenarios {
  input = "workers 1\njob a at 0s 5ms\nsilence 0 from 1ms to 4ms"
  expected = """
         0.000  scheduler 0 takes job a
         0.000  scheduler 0 -> worker 0: reserve a/p0
         1.000  worker 0 -> scheduler 0: queued a/p0
         1.000  worker 0 -> scheduler 0: callback a/p0
         2.000  scheduler 0 is silent, and misses: queued a/p0
         2.000  scheduler 0 is silent, and misses: callback a/p0
         3.500  worker 0 -> scheduler 0: gave up a/p0
         4.000  scheduler 0 -> worker 0: cancel a/p0
         4.000  scheduler 0 -> worker 0: reserve a/p1
         4.500  scheduler 0 -> worker 0: noted a/p0
         5.000  worker 0 -> scheduler 0: gave up a/p0
         5.000  worker 0 -> scheduler 0: queued a/p1
         5.000  worker 0 -> scheduler 0: gave up a/p0
         5.500  worker 0 -> scheduler 0: callback a/p1
         6.000  scheduler 0 -> worker 0: noted a/p0
         6.000  scheduler 0 -> worker 0: noted a/p0
         6.500  scheduler 0 -> worker 0: grant a/task0 for a/p1
         7.500  worker 0 starts a/task0
        12.500  worker 0 finishes a/task0
    """
  with_tool(() => {
    output = run_command("{exact} --probes 1 --wait 2500us --trace", input).stdout
    expect output.cut_text("\n\n").0 == expected
  })
}

test "a trace's marks agree with the summary" with scenarios {
  with_tool(() => {
    output = run_command("photos --loss 30 --duplicates 5 --trace").stdout
    for (mark, title) in [(" (lost)\n", "messages lost"), (" (repeated)\n", "messages repeated")] {
      row = output.lines().first_where(line => line.starts_with(title))
        else panic("it's in the summary")
      expect row.words().get(2) == "{output.count(mark)}"
    }
  })
}

test "a trace marks faults, and doesn't change the run" with scenarios {
  with_tool(() => {
    traced = run_command("photos --loss 20 --duplicates 20 --trace").stdout
    expect traced.contains(" (lost)\n") and traced.contains(" (repeated)\n")
    expect traced.cut_text("\n\n").1 == run_command("photos --loss 20 --duplicates 20").stdout
  })
}

test "the seed decides the run" with scenarios {
  with_tool(() => {
    first = run_command("photos --seed 5")
    expect first.exit_code == 0 and run_command("photos --seed 5") == first
    expect run_command("photos --seed 6") != first
  })
}

test "a reader that goes away ends the tool with 141" with scenarios {
  with_tool(() => {
    process = start_command("photos")
    process.close_output()
    expect process.wait_for_exit(1m) == 141
  })
}

// This fails if workers or faults are drawn in another way, or in another order.
test "a seed keeps its exact results, with labels, loss and a silence" with scenarios {
  input = """
    workers 3x1
    workers 2x1 gpu
    job a at 0ms 4x20ms 2x30ms:gpu
    job b at 5ms 3x10ms
    silence 0 from 15ms to 60ms
    """
  expected = """
    job  tasks  arrival ms  longest task ms  late binding ms  random ms
    a        6       0.000           30.000          109.747     90.555
    b        3       5.000           10.000           54.431     95.555

                        late binding  random
    jobs finished             2 of 2  2 of 2
    mean ms                   82.089  93.055
    median ms                 54.431  90.555
    95th percentile ms       109.747  95.555
    slowest ms               109.747  95.555
    messages sent                145      24
    messages lost                 23       4
    messages repeated              1       0

    """
  expect_output("--loss 20 --seed 3", input, expected)
}
