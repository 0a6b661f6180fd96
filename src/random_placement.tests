import ./parser
import ./samples { Sample, SmallSample, exact }

fn run(text: Str, conditions: Conditions = exact) -> Simulation {
  var simulation = Simulation(Frozen.of(parser.parse(text, conditions.probes)), conditions)
  simulation.run()
  simulation
}

test "a task starts after one message, and the next one at once" {
  expect run("workers 1\njob a at 5ms 100ms").score.completions() == [101ms]
  expect run("workers 1\njob a at 5ms 2x100ms\njob b at 10ms 1s").score.completions()
    == [201ms, 1196ms]
}

test "a worker starts tasks in order, each as soon as any slot is free" {
  text = "workers 1x2\njob a at 0s 100ms\njob b at 0s 10ms\njob c at 0s 30ms\njob d at 0s 5ms"
  expect run("{text}\njob e at 60ms 1ms").score.completions() == [101ms, 11ms, 41ms, 46ms, 2ms]
}

test "each task's worker is drawn on its own, with equal chances" {
  counts = run("workers 4\njob a at 0s 4000x1ms").workers.map(worker => worker.received.size)
  expect counts.all(count => 900 < count < 1100) and counts.any(count => count != 1000)
}

test "an eligible worker's share of the tasks follows its slots" {
  text = "workers 1x3 gpu\nworkers 1x9\nworkers 1 gpu\njob a at 0s 4000x1ms:gpu"
  counts = run(text).workers.map(worker => worker.received.size)
  expect 2900 < counts[0] < 3100 and counts[1] == 0 and 900 < counts[2] < 1100
}

test "a large cluster is used from end to end" {
  counts = run("workers 2000\njob a at 0s 4000x1ms").workers.map(worker => worker.received.size)
  for quarter in counts.chunks(500) { expect 900 < quarter.sum() < 1100 }
}

// Two independent draws of 100 of these workers have about 9 in common, on average.
test "each scheduler, each job and each seed draws its own workers" {
  text = "schedulers 3\nworkers 1000\n"
    + ["a", "b", "c", "d"].map(name => "job {name} at 0s 100x1ms\n").join("")
  var draws = List<Set<WorkerId>>()
  for seed in [1, 2] {
    workers = run(text, Conditions { ..exact, seed }).workers
    var by_job = List.filled(4, Set<WorkerId>())
    for id, worker in workers {
      for task in worker.received { by_job[task.job].add(id) }
    }

    draws += by_job
  }

  for at, draw in draws {
    expect draw.size > 80
    for earlier in draws[..at] { expect draw.intersection(earlier).size < 30 }
  }
}

test "a silent scheduler holds up its own jobs, but not tasks that it has already sent" {
  text = "workers 1\njob a at 0s 10ms\njob b at 5ms via 0 10ms\nsilence 0 from 1ms"
  expect run(text).score.completions() == [11ms, none]
  expect run("{text} to 50ms").score.completions() == [11ms, 56ms]
}

test "on a faulty network, every task goes to one worker that suits it" (sample: Sample) {
  simulation = run(sample.text(), sample.conditions())
  needs = sample.jobs().map(job => job.needs())
  var runs = needs.map(tasks => List.filled(tasks.size, 0))
  for id, kind in sample.workers() {
    for task in simulation.workers[id].received {
      expect kind.meets(needs[task.job][task.number])
      runs[task.job][task.number] += 1
    }
  }

  sample.check_runs(runs, simulation.score.completions())
}

// Only the choice of workers is taken from the run. Every message takes 1ms.
test "its times match workers that run their tasks in the order that they were sent" (
  sample: SmallSample,
) {
  simulation = run(sample.text(), Conditions { ..exact, seed: Int(sample.seed) })
  jobs = sample.jobs()
  var expected = List<Duration?>.filled(jobs.size, none)
  for id, worker in simulation.workers {
    var last_delivery = 0s, start = 0s, ends = List<Duration>()
    for task in worker.received {
      sent = sample.start_of(task.job) else panic("its scheduler never took the job")
      expect sent + 1ms >= last_delivery
      last_delivery = sent + 1ms
      start = max(start, last_delivery)
      while ends.count(other => other > start) >= sample.slots_of(id) { start += 1ms }
      end = start + jobs[task.job].durations()[task.number]
      ends.push(end)
      expected[task.job] = max(expected[task.job] else 0s, end - jobs[task.job].arrival_ms * 1ms)
    }
  }

  expect simulation.score.completions() == expected
  for job, time in expected { expect (time is none) == (sample.start_of(job) is none) }
}

// Every message takes 1ms, so each worker gets its tasks in the order that they were sent.
test "a scheduler places its jobs in the order that they arrived" (sample: SmallSample) {
  for worker in run(sample.text(), Conditions { ..exact, seed: Int(sample.seed) }).workers {
    var jobs = worker.received.map(task => task.job)
    jobs.dedup()
    for at, job in jobs {
      expect jobs[..at].all(earlier => sample.may_precede(earlier, job))
    }
  }
}

test "it doesn't matter how a silence is split into lines" (sample: SmallSample) {
  expect run(sample.text_with_split_pauses(), sample.conditions()).score.completions()
    == run(sample.text(), sample.conditions()).score.completions()
}

test "a task is sent again 1ms after the slowest round trip, once its scheduler can" {
  text = "workers 1\njob a at 0s 10ms\nsilence 0 from 1ms to 50ms"
  expect run("workers 1\njob a at 0s 10ms").network.traffic.sent == 2

  // The scheduler misses the confirmation, so the task and that are both sent twice.
  for (until, sent) in [(49ms, 2), (50ms, 3), (1s, 4)] {
    expect run(text, Conditions { ..exact, until }).network.traffic.sent == sent
  }

  brief = text.replace("50ms", "2500us")
  for (until, sent) in [(2999us, 2), (3ms, 3)] {
    expect run(brief, Conditions { ..exact, until }).network.traffic.sent == sent
  }
}

test "a time limit only leaves out the jobs that end after it" (sample: Sample) {
  sample.check_until(conditions => run(sample.text(), conditions).score.completions())
}
