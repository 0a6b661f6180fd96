// The options and workloads that the command refuses, and the edges of its limits on size.
import server/scenarios { CommandResult, run_command }
import ../main { exact, expect_output, with_tool }
import ../samples { Few }

fn refusal(exit_code: u8, message: Str) -> CommandResult {
  CommandResult { exit_code, stderr: "latebind: {message}\n" }
}

test "a bad option or a missing file exits with 2" with scenarios {
  with_tool(() => {
    expect run_command("x") == refusal(2, "\"x\": no such file or folder")
    expect run_command("photos --loss 100")
      == refusal(2, "--loss: must be at least 0 and less than 100 (see --help)")
    expect run_command("photos --probes 0")
      == refusal(2, "--probes: must be from 1 to 4294967295 (see --help)")
    for limit in ["0", "4294967296"] {
      expect run_command("photos --queue {limit}")
        == refusal(2, "--queue: must be from 1 to 4294967295 (see --help)")
    }

    for limit in ["", "-1", "1.5", "none", "99999999999999999999"] {
      result = run_command("photos --queue {limit}")
      expect result.exit_code == 2 and result.stdout == "" and result.stderr.contains("--queue")
    }

    expect run_command("photos --delay 4ms --jitter 1999us").exit_code == 0
    expect run_command("photos --delay 4ms --jitter 2ms")
      == refusal(2, "--wait has to be longer than an average round trip, which is 10ms")
    expect run_command("photos --delay 5ms --jitter 0s")
      == refusal(2, "--wait has to be longer than an average round trip, which is 10ms")
  })
}

test "a wait that's no longer than an average round trip is refused" with scenarios {
  with_tool(() => {
    expect run_command("--delay 4ms --jitter 2ms", input: "workers 1\njob a at 0s 1ms\n")
      == refusal(2, "--wait has to be longer than an average round trip, which is 10ms")
  })
}

test "a bad workload exits with 1" with scenarios {
  with_tool(() => {
    expect run_command("", input: "workers 1\njob a at 0s 1s:gpu")
      == refusal(1, "line 2: no worker has gpu")
    expect run_command("", input: "workers 2x8\nworkers 2x1025 gpu\njob a at 0ms 10ms\n")
      == refusal(1, "line 2: '1025' isn't a number of slots from 1 to 1024")
    expect run_command("", input: [0xff]) == refusal(1, "the input isn't UTF-8")
    expect run_command("", input: "workers 1\njob a at 0s 2x30000y")
      == refusal(1, "the run outlasts the simulated clock's 36,000 years")
  })
}

test "a # inside a word is refused" with scenarios {
  with_tool(() => {
    for line in ["job a at 0s 10ms:c# 5x1s\n", "workers 1 c# gpu\njob a at 0s 10ms:c# 5x1s\n"] {
      expect run_command("", input: "workers 1 c\n{line}")
        == refusal(1, "line 2: a comment needs a space before its #")
    }
  })
}

test "a no-break space is part of a word, so a comment can't follow it" with scenarios {
  with_tool(() => {
    expect run_command("", input: "workers 1\njob a at 0s 1ms\u{a0}# pasted\n")
      == refusal(1, "line 2: a comment needs a space before its #")
  })
}

const too_many_workers = "the run is too large: its workers come to more than 100,000,000"

const too_many_tasks =
  "the run is too large: its tasks times --probes come to more than 100,000,000"

test "a run that's too large is refused" with scenarios {
  with_tool(() => {
    input = "workers 1\njob a at 1s 2x1ms\njob b at 1s 1ms 2ms\n"
    expect run_command("--probes 25000001 --until 1ms", input)
      == refusal(1, "line 3: {too_many_tasks}")
    expect run_command("--probes 4294967295", input: "workers 2\njob a at 0s 17000000x1ms\n")
      == refusal(1, "line 2: {too_many_tasks}")
    expect run_command("", input: "workers 2\njob a at 0s 4294967295x1ms\n")
      == refusal(1, "line 2: {too_many_tasks}")
    for count in [99_999_999, 4_294_967_295] {
      expect run_command("", input: "workers 2\nworkers {count}\njob a at 0s 1ms\n")
        == refusal(1, "line 2: {too_many_workers}")
    }
  })
}

test "a line that's too large and has another mistake is refused for that mistake" with scenarios {
  input = "workers 1 gpu\nworkers 1 ssd\njob a at 0s 200000000x1ms 1ms:ssd,gpu\n"
  with_tool(() => {
    expect run_command("", input) == refusal(1, "line 3: no worker has gpu and ssd")
  })
}

test "a run that's exactly at the limit is allowed" with scenarios {
  input = "workers 1\njob a at 1s 2x1ms\njob b at 1s 1ms 2ms\n"
  expected = """
    job  tasks  arrival ms  longest task ms  late binding ms   random ms
    a        2    1000.000            1.000       unfinished  unfinished
    b        2    1000.000            2.000       unfinished  unfinished

                       late binding  random
    jobs finished            0 of 2  0 of 2
    messages sent                 0       0
    messages lost                 0       0
    messages repeated             0       0

    """
  expect_output("{exact} --probes 25000000 --until 1ms", input, expected)
}

type Margin = Int where -2 <= it <= 2

// Returns the number of the first line at which the lines' sizes add up to more than the limit.
fn first_past_limit(sizes: [Int]) -> Int? {
  for line in 1..=sizes.size {
    if sizes[..line].sum() > 100_000_000 { return line }
  }

  none
}

// With no jobs, a cluster that's allowed isn't run.
test "the first line with too many workers in all is refused, whatever their slots" (
  lines: List<(Few, Few)>,
  spare: u8,
  margin: Margin,
) with scenarios {
  counts = lines.map(((count, _)) => Int(count))
  first = 100_000_000 - counts.first_items(spare).sum() + margin
  input =
    "workers {first}x1024\n" + lines.map(((count, width)) => "workers {count}x{width}\n").join("")
  message = match first_past_limit([first] + counts) {
    some(line) => "line {line}: {too_many_workers}"
    none => "there are no jobs"
  }

  with_tool(() => { expect run_command("", input) == refusal(1, message) })
}

test "the first line with too many tasks in all is refused, though no job is reached" (
  first: (Few, Few),
  rest: List<(Few, Few)>,
  spare: u8,
  margin: Margin,
) with scenarios {
  var input = "workers 1x8 gpu\n", tasks = List<Int>()
  for id, (plain, gpu) in [first] + rest {
    input += "job j{id} at 1s {plain}x1ms 2ms {gpu}x1ms:gpu\n"
    tasks.push(plain + 1 + gpu)
  }

  probes = 100_000_000 / tasks.first_items(1 + Int(spare)).sum() + margin
  with_tool(() => {
    result = run_command("--probes {probes} --until 0s", input)
    match first_past_limit([0] + tasks.map(count => count * probes)) {
      some(line) => { expect result == refusal(1, "line {line}: {too_many_tasks}") }
      none => { expect result.exit_code == 0 }
    }
  })
}
