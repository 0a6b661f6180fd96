import ./samples { Sample, exact }
import ./workload

fn run(text: Str, conditions: Conditions = exact) -> Simulation {
  var simulation = Simulation(Frozen.of(workload.parse(text)), conditions)
  simulation.run()
  simulation
}

test "a task starts after one message, and the next one at once" {
  expect run("workers 1\njob a at 5ms 100ms").score.completions() == [101ms]
  expect run("workers 1\njob a at 5ms 2x100ms\njob b at 10ms 1s").score.completions()
    == [201ms, 1196ms]
}

test "each task's worker is drawn on its own, with equal chances" {
  counts = run("workers 4\njob a at 0s 4000x1ms").workers.map(worker => worker.received.size)
  expect counts.all(count => 900 < count < 1100) and counts.any(count => count != 1000)
}

test "a silent scheduler holds up its own jobs, but not tasks that it has already sent" {
  text = "workers 1\njob a at 0s 10ms\njob b at 5ms via 0 10ms\nsilence 0 from 1ms"
  expect run(text).score.completions() == [11ms, none]
  expect run("{text} to 50ms").score.completions() == [11ms, 56ms]
}

test "on a faulty network, every task goes to one worker that suits it" (sample: Sample) {
  simulation = run(sample.text(), sample.conditions())
  needs = sample.jobs().map(job => job.needs())
  var runs = needs.map(tasks => List.filled(tasks.size, 0))
  for id, kind in sample.workers() {
    for task in simulation.workers[id].received {
      expect kind.meets(needs[task.job][task.number])
      runs[task.job][task.number] += 1
    }
  }

  sample.check_runs(runs, simulation.score.completions())
}
