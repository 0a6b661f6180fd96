import ./samples { Sample, exact }
import ./workload

fn simulation_of(text: Str, conditions: Conditions) -> Simulation {
  Simulation(Frozen.of(workload.parse(text)), conditions)
}

fn completions(text: Str, conditions: Conditions = exact) -> List<Duration?> {
  var simulation = simulation_of(text, conditions)
  simulation.run((_, _) => {})
  simulation.score.completions()
}

test "a task starts after three messages, and the next one after two more" {
  expect completions("workers 1\njob a at 5ms 100ms") == [103ms]
  expect completions("workers 1\njob a at 5ms 2x100ms") == [205ms]
}

test "a task goes to whichever worker is ready first" (seed: u8) {
  text = "workers 2\njob long at 0s 900ms\njob short at 10ms 3x100ms"
  expect completions(text, Conditions { ..exact, seed: Int(seed) }) == [903ms, 307ms]
}

test "a job that's cut off has no completion time" {
  text = "workers 2\njob a at 0s 10ms\njob b at 0s 1s"
  expect completions(text, Conditions { ..exact, until: 500ms }) == [13ms, none]
}

// This checks what an onlooker sees against the sample itself, and not against the nodes' records.
test "on a faulty network, every task runs once, on a free worker that suits it" (sample: Sample) {
  kinds = sample.workers()
  needs = sample.jobs().map(job => job.needs())
  var simulation = simulation_of(sample.text(), sample.conditions())
  var runs = needs.map(tasks => List.filled(tasks.size, 0))
  var is_busy = List.filled(kinds.size, false)
  var granted = Map<Placeholder, Task>()
  simulation.run((_, happening) => match happening {
    :sent_to_worker(placeholder, :grant(task), _) => {
      expect granted.get_or_insert(placeholder, task) == task
      expect kinds[placeholder.worker].meets(needs[task.job][task.number])
    }
    :sent_to_scheduler(placeholder, :callback, _) => { expect not is_busy[placeholder.worker] }
    :started(id, task) => {
      expect not is_busy[id] and kinds[id].meets(needs[task.job][task.number])
      is_busy[id] = true
      runs[task.job][task.number] += 1
    }
    :finished(id, _) => is_busy[id] = false
    else => {}
  })

  expect runs.all(job => job.all(count => count == 1))
  expect simulation.score.completions().all(completion => completion is not none)

  // No placeholder is left anywhere.
  expect simulation.workers.all(node => node.activity is :idle and node.queue.lanes.is_empty())
  expect simulation.schedulers.all((_, node) => node.jobs.all((_, job) => job.open.is_empty()))
}
