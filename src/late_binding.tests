import ./samples { Sample, exact }
import ./workload

fn simulation_of(text: Str, conditions: Conditions) -> Simulation {
  Simulation(Frozen.of(workload.parse(text)), conditions)
}

fn completions(text: Str, conditions: Conditions = exact) -> List<Duration?> {
  var simulation = simulation_of(text, conditions)
  simulation.run((_, _) => {})
  simulation.score.completions()
}

test "a task starts after three messages, and the next one after two more" {
  expect completions("workers 1\njob a at 5ms 100ms") == [103ms]
  expect completions("workers 1\njob a at 5ms 2x100ms") == [205ms]
}

test "a task goes to whichever worker is ready first" (seed: u8) {
  text = "workers 2\njob long at 0s 900ms\njob short at 10ms 3x100ms"
  expect completions(text, Conditions { ..exact, seed: Int(seed) }) == [903ms, 307ms]
}

test "a job that's cut off has no completion time" {
  text = "workers 2\njob a at 0s 10ms\njob b at 0s 1s"
  expect completions(text, Conditions { ..exact, until: 500ms }) == [13ms, none]
}

// The worker reaches the first of a's 100 placeholders at 1ms, and gives up at 11ms.
test "a silent scheduler delays another's job by one wait, however many placeholders it left" {
  text = "workers 1\njob a at 0s 50x10ms\njob b at 1ms 100ms\nsilence 0 from 1500us"
  expect completions(text) == [none, 112ms]
  expect completions("{text} to 1s") is [some(_), some(b)] and b == 112ms
}

test "the worker waits for exactly as long as it was told to" {
  wait = each(2001us, 9ms, 11ms, 250ms, 30s)
  text = "workers 1\njob a at 0s 10ms\njob b at 1ms 100ms\nsilence 0 from 1500us"
  expect completions(text, Conditions { ..exact, wait }) == [none, wait + 102ms]
}

test "a job that arrives at a silent scheduler starts when it's back" {
  text = "workers 1\njob a at 5ms 100ms\nsilence 0 from 0s to 1s\nsilence 0 from 1s to 2s"
  expect completions(text) == [2098ms]
}

// This checks what an onlooker sees against the sample itself, and not against the nodes' records.
test "on a faulty network, every task runs once, on a free worker that suits it" (sample: Sample) {
  kinds = sample.workers()
  needs = sample.jobs().map(job => job.needs())
  var simulation = simulation_of(sample.text(), sample.conditions())
  var runs = needs.map(tasks => List.filled(tasks.size, 0))
  var is_busy = List.filled(kinds.size, false)
  var granted = Map<Placeholder, Task>()
  simulation.run((_, happening) => match happening {
    :sent_to_worker(placeholder, :grant(task), _) => {
      expect granted.get_or_insert(placeholder, task) == task
      expect kinds[placeholder.worker].meets(needs[task.job][task.number])
    }
    :sent_to_scheduler(placeholder, :callback, _) => { expect not is_busy[placeholder.worker] }
    :started(id, task) => {
      expect not is_busy[id] and kinds[id].meets(needs[task.job][task.number])
      is_busy[id] = true
      runs[task.job][task.number] += 1
    }
    :finished(id, _) => is_busy[id] = false
    else => {}
  })

  sample.check_runs(runs, simulation.score.completions())

  // No placeholder is left anywhere, unless its scheduler is gone.
  for node in simulation.workers {
    expect node.activity is :idle
    expect node.queue.lanes.all((_, lane) => not sample.must_finish(lane[0].placeholder.job))
  }

  for _, node in simulation.schedulers {
    expect node.jobs.all((id, job) => job.open.is_empty() or not sample.must_finish(id))
  }
}

test "no worker waits for an answer for longer than the fixed wait" (sample: Sample) {
  var simulation = simulation_of(sample.text(), sample.conditions())
  var waiting_since = Map<Placeholder, Duration>()
  while simulation.step() is not none {
    now = simulation.network.now
    for node in simulation.workers {
      :waiting(placeholder) = node.activity else continue
      expect now - waiting_since.get_or_insert(placeholder, now) <= 10ms
    }
  }
}
