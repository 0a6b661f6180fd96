// The command. It reads a workload, runs it with late binding and with random placement, and
// prints the completion times of both.
import cli
import io
import system
import ./count { Count }
import ./experiment { Conditions }
import ./late_binding { Happening }
import ./network { ClockOverflow, Faults, Loss, Percent, Span }
import ./parser
import ./random_placement
import ./report { Outcome }
import ./timeline
import ./workload { Workload }

// Simulates the jobs in FILE, or in standard input, and compares their completion times under late
// binding and under random placement.
data Options {
  file: cli.File?,
  probes: Count = 2,          // placeholders to leave for each task
  queue: Count?,              // placeholders that a worker may queue for each slot
  wait: Span = 10ms,          // how long a worker waits for a silent scheduler
  delay: Span = 500us,        // the least time that a message takes
  jitter: Span = 500us,       // how much longer a message may take
  loss: Loss = 1.0,           // the percentage of messages that are lost
  duplicates: Percent = 1.0,  // the percentage of messages that arrive twice
  seed: Int = 1,              // the same seed gives the same run
  until: Span?,               // stop at this simulated time
  summary: Bool,              // leave out the line for each job
  trace: Bool,                // first print every message and task of late binding
}

Options is cli.Cli {
  file as "FILE", loss as "--loss PERCENT", duplicates as "--duplicates PERCENT"
}

data Failure { exit_code: u8, message: Text }

fn Options.conditions(self) -> Conditions {
  // No option is changed on its way to the run, and only a wait that's too short is refused.
  claim fails == (@wait <= @delay * 2 + @jitter)
  claim if succeeds {
    result.probes == @probes
      and result.queue == @queue
      and result.wait == @wait
      and result.seed == @seed
      and result.until == @until
      and result.faults.delay == @delay
      and result.faults.jitter == @jitter
      and identical(result.faults.loss, @loss)
      and identical(result.faults.duplicates, @duplicates)
  }

  faults = Faults { delay: @delay, jitter: @jitter, loss: @loss, duplicates: @duplicates }

  // Otherwise workers would give up on most answers, or on all of them, and the run might not end.
  if @wait <= faults.mean_round_trip() {
    message =
      "--wait has to be longer than an average round trip, which is {faults.mean_round_trip()}"
    fail Failure { exit_code: 2, message }
  }

  Conditions { faults, probes: @probes, queue: @queue, wait: @wait, seed: @seed, until: @until }
}

fn read_workload(file: cli.File?, probes: Count) -> Workload {
  input = io.reader_or_stdin(file?.path()).read_all() catch e {
    fail Failure { exit_code: 2, message: "{e}" }
  }

  text = input.utf8() else fail Failure { exit_code: 1, message: "the input isn't UTF-8" }
  parser.parse(text.trim_prefix("\u{feff}"), probes) catch e {
    fail Failure { exit_code: 1, message: e.message }
  }
}

fn run_late_binding<E>(
  work: Frozen<Workload>,
  conditions: Conditions,
  watch: fn(Duration, Happening) fails E,
) -> Outcome {
  var simulation = late_binding.Simulation(work, conditions)
  simulation.run(watch)
  Outcome { completions: simulation.score.completions(), traffic: simulation.network.traffic }
}

fn run_random_placement(work: Frozen<Workload>, conditions: Conditions) -> Outcome {
  var simulation = random_placement.Simulation(work, conditions)
  simulation.run()
  Outcome { completions: simulation.score.completions(), traffic: simulation.network.traffic }
}

fn run(options: Options) {
  // Both columns come from the same conditions, which are the user's.
  claim before late_binding.Simulation.new(_, used) {
    last Options.conditions returned asked and identical(used, asked)
  }

  claim before random_placement.Simulation.new(_, used) {
    last Options.conditions returned asked and identical(used, asked)
  }

  conditions = options.conditions()
  work = Frozen.of(read_workload(options.file, options.probes))
  io.with_stdout(print => {
    late = run_late_binding(work, conditions, (now, happening) => {
      if options.trace { print(timeline.line(work.jobs, now, happening)) }
    })

    if options.trace { print("\n") }
    random = run_random_placement(work, conditions)
    if not options.summary { print("{report.each_job(work.jobs, late, random)}\n") }
    print(report.summary(late, random))
  }) catch e {
    fail match e {
      ClockOverflow(_) => Failure {
        exit_code: 1,
        message: "the run outlasts the simulated clock's 36,000 years",
      }
      io.Error(reason) => Failure { exit_code: 3, message: "the output is incomplete: {reason}" }
    }
  }
}

fn main() -> u8 {
  options = cli.read<Options>("latebind") catch e { return cli.report(e) }
  run(options) catch failure {
    return io.report(failure.exit_code, "latebind: {system.unquoted_line(failure.message)}")
  }

  0
}
