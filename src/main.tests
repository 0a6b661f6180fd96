// These tests run the real main on a simulated machine. This file has a plain run, the general
// options and the trace. Each other subject has a file in command_tests/, which uses these helpers.
import server/scenarios { CommandResult, run_command, start_command }
import ./samples { Few }

const photos: [u8] = embed "../examples/photos.jobs"
const slots: [u8] = embed "../examples/slots.jobs"
const readme: [u8] = embed "../README.md"
const two_jobs = "workers 1\njob first at 0ms 2x100ms\njob second at 1s 50ms\n"

// Every message takes exactly 1ms. It arrives once with `exact`, and twice with `doubled`.
const steady = "--delay 1ms --jitter 0s --loss 0"
pub const exact = "{steady} --duplicates 0"
pub const doubled = "{steady} --duplicates 100"

pub fn with_tool(scene: fn()) {
  scenarios.run(main, autostart: false, files: [("photos", photos)], scene)
}

// Checks that the command succeeds, and prints exactly this.
pub fn expect_output(options: Str, input: Str, stdout: Str) {
  with_tool(() => {
    expect run_command(options, input) == CommandResult { stdout }
  })
}

fn refusal(exit_code: u8, message: Str) -> CommandResult {
  CommandResult { exit_code, stderr: "latebind: {message}\n" }
}

// Late binding sends 2 messages for each of the 6 placeholders, 2 for each of the 3 tasks, and
// cancels 3 leftovers. Random placement sends 2 for each task.
test "a run that can be worked out by hand" with scenarios {
  expected = """
    job     tasks  arrival ms  longest task ms  late binding ms  random ms
    first       2       0.000          100.000          205.000    201.000
    second      1    1000.000           50.000           53.000     51.000

                        late binding   random
    jobs finished             2 of 2   2 of 2
    mean ms                  129.000  126.000
    median ms                 53.000   51.000
    95th percentile ms       205.000  201.000
    slowest ms               205.000  201.000
    messages sent                 21        6
    messages lost                  0        0
    messages repeated              0        0

    """
  expect_output(exact, two_jobs, expected)
  with_tool(() => {
    expect run_command(exact, input: "\u{feff}{two_jobs}").stdout == expected
    expect run_command("{exact} --summary", input: two_jobs).stdout == expected.cut_text("\n\n").1
    expect run_command("{exact} --until 1s", input: two_jobs).stdout.contains("unfinished")
  })
}

// This pins the defaults too, since each of them affects the times or the traffic.
test "the example prints what README.md shows" with scenarios {
  with_tool(() => {
    lines = run_command("photos").stdout
      .lines()
      .map(line => if line.is_empty() { "" } else { "    {line}" })
    expect readme.contains("$ tmp/main examples/photos.jobs\n{lines.join("\n")}\n\nA job's time")
  })
}

test "the example of slots prints what README.md shows" with scenarios {
  with_tool(() => {
    lines = run_command("--summary", input: slots).stdout.lines().map(line => "    {line}\n")
    expect readme.contains("$ tmp/main examples/slots.jobs --summary\n{lines.join("")}\n")
  })
}

test "--probes says how many placeholders are left for each task" with scenarios {
  with_tool(() => {
    for probes in [1, 3, 20] {
      output = run_command("{exact} --probes {probes} --trace", input: two_jobs).stdout
      expect output.count(": reserve first/") == 2 * probes
    }
  })
}

// The first job ends at 201ms under random placement, and at 205ms under late binding.
test "--until cuts both columns off at the same time" with scenarios {
  with_tool(() => {
    for (until, late, random) in [
      ("200999us", "unfinished", "unfinished"),
      ("201ms", "unfinished", "201.000"),
      ("205ms", "205.000", "201.000"),
    ] {
      lines = run_command("{exact} --until {until}", input: two_jobs).stdout.lines()
      expect lines[1].words().list()[4..] == [late, random]
      expect lines[2].words().list()[4..] == ["unfinished", "unfinished"]
    }
  })
}

// The scheduler misses the first callback, and the worker gives up before it can repeat it.
test "a trace shows each message and task" with scenarios {
  input = "workers 1\njob a at 0s 5ms\nsilence 0 from 1ms to 4ms"
  expected = """
         0.000  scheduler 0 takes job a
         0.000  scheduler 0 -> worker 0: reserve a/p0
         1.000  worker 0 -> scheduler 0: queued a/p0
         1.000  worker 0 -> scheduler 0: callback a/p0
         2.000  scheduler 0 is silent, and misses: queued a/p0
         2.000  scheduler 0 is silent, and misses: callback a/p0
         3.500  worker 0 -> scheduler 0: gave up a/p0
         4.000  scheduler 0 -> worker 0: cancel a/p0
         4.000  scheduler 0 -> worker 0: reserve a/p1
         4.500  scheduler 0 -> worker 0: noted a/p0
         5.000  worker 0 -> scheduler 0: gave up a/p0
         5.000  worker 0 -> scheduler 0: queued a/p1
         5.000  worker 0 -> scheduler 0: gave up a/p0
         5.500  worker 0 -> scheduler 0: callback a/p1
         6.000  scheduler 0 -> worker 0: noted a/p0
         6.000  scheduler 0 -> worker 0: noted a/p0
         6.500  scheduler 0 -> worker 0: grant a/task0 for a/p1
         7.500  worker 0 starts a/task0
        12.500  worker 0 finishes a/task0
    """
  with_tool(() => {
    output = run_command("{exact} --probes 1 --wait 2500us --trace", input).stdout
    expect output.cut_text("\n\n").0 == expected
  })
}

test "a trace's marks agree with the summary" with scenarios {
  with_tool(() => {
    output = run_command("photos --loss 30 --duplicates 5 --trace").stdout
    for (mark, title) in [(" (lost)\n", "messages lost"), (" (repeated)\n", "messages repeated")] {
      row = output.lines().first_where(line => line.starts_with(title))
        else panic("it's in the summary")
      expect row.words().get(2) == "{output.count(mark)}"
    }
  })
}

test "a trace marks faults, and doesn't change the run" with scenarios {
  with_tool(() => {
    traced = run_command("photos --loss 20 --duplicates 20 --trace").stdout
    expect traced.contains(" (lost)\n") and traced.contains(" (repeated)\n")
    expect traced.cut_text("\n\n").1 == run_command("photos --loss 20 --duplicates 20").stdout
  })
}

test "the seed decides the run" with scenarios {
  with_tool(() => {
    first = run_command("photos --seed 5")
    expect first.exit_code == 0 and run_command("photos --seed 5") == first
    expect run_command("photos --seed 6") != first
  })
}

test "a bad workload exits with 1" with scenarios {
  with_tool(() => {
    expect run_command("", input: "workers 1\njob a at 0s 1s:gpu")
      == refusal(1, "line 2: no worker has gpu")
    expect run_command("", input: "workers 2x8\nworkers 2x1025 gpu\njob a at 0ms 10ms\n")
      == refusal(1, "line 2: '1025' isn't a number of slots from 1 to 1024")
    expect run_command("", input: [0xff]) == refusal(1, "the input isn't UTF-8")
    expect run_command("", input: "workers 1\njob a at 0s 2x30000y")
      == refusal(1, "the run outlasts the simulated clock's 36,000 years")
  })
}

test "a bad option or a missing file exits with 2" with scenarios {
  with_tool(() => {
    expect run_command("x") == refusal(2, "\"x\": no such file or folder")
    expect run_command("photos --loss 100")
      == refusal(2, "--loss: must be at least 0 and less than 100 (see --help)")
    expect run_command("photos --probes 0")
      == refusal(2, "--probes: must be from 1 to 4294967295 (see --help)")
    for limit in ["0", "4294967296"] {
      expect run_command("photos --queue {limit}")
        == refusal(2, "--queue: must be from 1 to 4294967295 (see --help)")
    }

    for limit in ["", "-1", "1.5", "none", "99999999999999999999"] {
      result = run_command("photos --queue {limit}")
      expect result.exit_code == 2 and result.stdout == "" and result.stderr.contains("--queue")
    }

    expect run_command("photos --delay 4ms --jitter 1999us").exit_code == 0
    expect run_command("photos --delay 4ms --jitter 2ms")
      == refusal(2, "--wait has to be longer than an average round trip, which is 10ms")
    expect run_command("photos --delay 5ms --jitter 0s")
      == refusal(2, "--wait has to be longer than an average round trip, which is 10ms")
  })
}

test "a reader that goes away ends the tool with 141" with scenarios {
  with_tool(() => {
    process = start_command("photos")
    process.close_output()
    expect process.wait_for_exit(1m) == 141
  })
}

// This fails if workers or faults are drawn in another way, or in another order.
test "a seed keeps its exact results, with labels, loss and a silence" with scenarios {
  input = """
    workers 3x1
    workers 2x1 gpu
    job a at 0ms 4x20ms 2x30ms:gpu
    job b at 5ms 3x10ms
    silence 0 from 15ms to 60ms
    """
  expected = """
    job  tasks  arrival ms  longest task ms  late binding ms  random ms
    a        6       0.000           30.000          109.747     90.555
    b        3       5.000           10.000           54.431     95.555

                        late binding  random
    jobs finished             2 of 2  2 of 2
    mean ms                   82.089  93.055
    median ms                 54.431  90.555
    95th percentile ms       109.747  95.555
    slowest ms               109.747  95.555
    messages sent                145      24
    messages lost                 23       4
    messages repeated              1       0

    """
  expect_output("--loss 20 --seed 3", input, expected)
}

test "a # inside a word is refused" with scenarios {
  with_tool(() => {
    for line in ["job a at 0s 10ms:c# 5x1s\n", "workers 1 c# gpu\njob a at 0s 10ms:c# 5x1s\n"] {
      expect run_command("", input: "workers 1 c\n{line}")
        == refusal(1, "line 2: a comment needs a space before its #")
    }
  })
}

test "a comment may start a line or follow a tab, and x8 is a label" with scenarios {
  input = "#for c# jobs\nworkers 1 x8\t#one slot\njob a at 0s 2x10ms:x8 # not 5x1s:c#\n"
  expected = """
    job  tasks  arrival ms  longest task ms  late binding ms  random ms
    a        2       0.000           10.000           25.000     21.000

                        late binding  random
    jobs finished             1 of 1  1 of 1
    mean ms                   25.000  21.000
    median ms                 25.000  21.000
    95th percentile ms        25.000  21.000
    slowest ms                25.000  21.000
    messages sent                  8       4
    messages lost                  0       0
    messages repeated              0       0

    """
  expect_output("{exact} --probes 1", input, expected)
}

const too_many_workers = "the run is too large: its workers come to more than 100,000,000"

const too_many_tasks =
  "the run is too large: its tasks times --probes come to more than 100,000,000"

test "a run that's too large is refused" with scenarios {
  with_tool(() => {
    input = "workers 1\njob a at 1s 2x1ms\njob b at 1s 1ms 2ms\n"
    expect run_command("--probes 25000001 --until 1ms", input)
      == refusal(1, "line 3: {too_many_tasks}")
    expect run_command("--probes 4294967295", input: "workers 2\njob a at 0s 17000000x1ms\n")
      == refusal(1, "line 2: {too_many_tasks}")
    expect run_command("", input: "workers 2\njob a at 0s 4294967295x1ms\n")
      == refusal(1, "line 2: {too_many_tasks}")
    for count in [99_999_999, 4_294_967_295] {
      expect run_command("", input: "workers 2\nworkers {count}\njob a at 0s 1ms\n")
        == refusal(1, "line 2: {too_many_workers}")
    }
  })
}

test "a run that's exactly at the limit is allowed" with scenarios {
  input = "workers 1\njob a at 1s 2x1ms\njob b at 1s 1ms 2ms\n"
  expected = """
    job  tasks  arrival ms  longest task ms  late binding ms   random ms
    a        2    1000.000            1.000       unfinished  unfinished
    b        2    1000.000            2.000       unfinished  unfinished

                       late binding  random
    jobs finished            0 of 2  0 of 2
    messages sent                 0       0
    messages lost                 0       0
    messages repeated             0       0

    """
  expect_output("{exact} --probes 25000000 --until 1ms", input, expected)
}

type Margin = Int where -2 <= it <= 2

// Returns the number of the first line at which the lines' sizes add up to more than the limit.
fn first_past_limit(sizes: [Int]) -> Int? {
  for line in 1..=sizes.size {
    if sizes[..line].sum() > 100_000_000 { return line }
  }

  none
}

// With no jobs, a cluster that's allowed isn't run.
test "the first line with too many workers in all is refused, whatever their slots" (
  lines: List<(Few, Few)>,
  spare: u8,
  margin: Margin,
) with scenarios {
  counts = lines.map(((count, _)) => Int(count))
  first = 100_000_000 - counts.first_items(spare).sum() + margin
  input =
    "workers {first}x1024\n" + lines.map(((count, width)) => "workers {count}x{width}\n").join("")
  message = match first_past_limit([first] + counts) {
    some(line) => "line {line}: {too_many_workers}"
    none => "there are no jobs"
  }

  with_tool(() => { expect run_command("", input) == refusal(1, message) })
}

test "the first line with too many tasks in all is refused, though no job is reached" (
  first: (Few, Few),
  rest: List<(Few, Few)>,
  spare: u8,
  margin: Margin,
) with scenarios {
  var input = "workers 1x8 gpu\n", tasks = List<Int>()
  for id, (plain, gpu) in [first] + rest {
    input += "job j{id} at 1s {plain}x1ms 2ms {gpu}x1ms:gpu\n"
    tasks.push(plain + 1 + gpu)
  }

  probes = 100_000_000 / tasks.first_items(1 + Int(spare)).sum() + margin
  with_tool(() => {
    result = run_command("--probes {probes} --until 0s", input)
    match first_past_limit([0] + tasks.map(count => count * probes)) {
      some(line) => { expect result == refusal(1, "line {line}: {too_many_tasks}") }
      none => { expect result.exit_code == 0 }
    }
  })
}

test "a job with via still uses up a turn" with scenarios {
  input = "workers 1\njob a at 0s via 0 5ms\njob b at 20ms 5ms\nsilence 1 from 15ms to 50ms\n"
  expected = """
    job  tasks  arrival ms  longest task ms  late binding ms  random ms
    a        1       0.000            5.000            8.000      6.000
    b        1      20.000            5.000           38.000     36.000

                        late binding  random
    jobs finished             2 of 2  2 of 2
    mean ms                   23.000  21.000
    median ms                  8.000   6.000
    95th percentile ms        38.000  36.000
    slowest ms                38.000  36.000
    messages sent                  8       4
    messages lost                  0       0
    messages repeated              0       0

    """
  expect_output("{exact} --probes 1", input, expected)
}
