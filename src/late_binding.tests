import ./network { Faults, Traffic }
import ./onlooker { Onlooker }
import ./parser
import ./samples { Few, Sample, SmallSample, TinySample, exact }

fn simulation_of(text: Str, conditions: Conditions) -> Simulation {
  Simulation(Frozen.of(parser.parse(text, conditions.probes)), conditions)
}

fn completions(text: Str, conditions: Conditions = exact) -> List<Duration?> {
  var simulation = simulation_of(text, conditions)
  simulation.run((_, _) => {})
  simulation.score.completions()
}

test "a task starts after three messages, and the next one after two more" {
  expect completions("workers 1\njob a at 5ms 100ms") == [103ms]
  expect completions("workers 1\njob a at 5ms 2x100ms") == [205ms]
}

test "a task goes to whichever worker is ready first" (seed: u8) {
  text = "workers 2\njob long at 0s 900ms\njob short at 10ms 3x100ms"
  expect completions(text, Conditions { ..exact, seed: Int(seed) }) == [903ms, 307ms]
}

test "a job that's cut off has no completion time" {
  text = "workers 2\njob a at 0s 10ms\njob b at 0s 1s"
  expect completions(text, Conditions { ..exact, until: 500ms }) == [13ms, none]
}

// The worker reaches the first of a's 100 placeholders at 1ms, and gives up at 11ms.
test "a silent scheduler delays another's job by one wait, however many placeholders it left" {
  text = "workers 1\njob a at 0s 50x10ms\njob b at 1ms 100ms\nsilence 0 from 1500us"
  expect completions(text) == [none, 112ms]
  expect completions("{text} to 1s") is [some(_), some(b)] and b == 112ms
}

test "a silent scheduler that holds every slot costs one wait, however many there are" {
  slots = each(2, 7, 1024)
  text =
    "workers 1x{slots}\njob a at 0s 1500x10ms\njob b at 1ms {slots}x100ms\nsilence 0 from 1500us"
  expect completions(text) == [none, 112ms]
  expect completions("{text} to 200ms") is [some(_), some(b)] and b == 112ms
}

// The worker gives up on a at about 11ms. Job b's placeholders were sent just before the silence,
// and one arrives after that.
test "a message from before a silence doesn't cost the worker a second wait" {
  text = "workers 1\njob a at 0s 2x1ms\njob b at 4ms via 0 1ms\nsilence 0 from 5ms"
  faults = Faults { ..exact.faults, delay: 0s, jitter: 9ms }
  var simulation = simulation_of(text, Conditions { ..exact, faults, seed: 10 })
  var given_up_at = Map<Placeholder, Duration>()
  simulation.run((now, happening) => if happening is :sent_to_scheduler(about, :gave_up, _) {
    _ = given_up_at.get_or_insert(about, now)
  })

  expect given_up_at.values() == [11120us]
}

test "the worker waits for exactly as long as it was told to" {
  wait = each(2001us, 9ms, 11ms, 250ms, 30s)
  text = "workers 1\njob a at 0s 10ms\njob b at 1ms 100ms\nsilence 0 from 1500us"
  expect completions(text, Conditions { ..exact, wait }) == [none, wait + 102ms]
}

test "a job that arrives at a silent scheduler starts when it's back" {
  text = "workers 1\njob a at 5ms 100ms\nsilence 0 from 0s to 1s\nsilence 0 from 1s to 2s"
  expect completions(text) == [2098ms]
}

test "a run ends at once if a long silence leads into one that's for good" {
  text = "workers 1\njob a at 0s 1ms\nsilence 0 from 1ms to 1y\nsilence 0 from 1y"
  expect completions(text) == [none]
}

// Returns the workers that each job's placeholders are left with.
fn sampled_workers(text: Str, conditions: Conditions = exact) -> Map<JobId, Set<WorkerId>> {
  var simulation = simulation_of(text, conditions), sampled = Map<JobId, Set<WorkerId>>()
  simulation.run((_, happening) => if happening is :sent_to_worker(placeholder, :reserve, _) {
    sampled.get_or_insert(placeholder.job, Set()).add(placeholder.worker)
  })

  sampled
}

// Two independent samples of 100 of these workers have 10 in common, on average.
test "each scheduler, each job and each seed has its own sample of workers" {
  text = "schedulers 3\nworkers 1000\n"
    + ["a", "b", "c", "d"].map(name => "job {name} at 0s 50x1ms\n").join("")
  samples =
    sampled_workers(text).values() + sampled_workers(text, Conditions { ..exact, seed: 2 }).values()
  expect samples.map(sample => sample.size) == List.filled(8, 100)
  for at, sample in samples {
    for earlier in samples[..at] { expect sample.intersection(earlier).size < 30 }
  }
}

test "each replacement's worker is drawn afresh" {
  lossy = Conditions { ..exact, faults: Faults { ..exact.faults, loss: 50.0 } }
  var simulation = simulation_of("workers 1000\njob a at 0s 100x1s", lossy)
  var replaced_at = List<WorkerId>()
  simulation.run(
    (now, happening) => if now > 0s and happening is :sent_to_worker(placeholder, :reserve, _) {
      replaced_at.push(placeholder.worker)
    }
  )

  expect replaced_at.size >= 50 and Set.of(replaced_at.first_items(50)).size >= 45
}

test "a scheduler's sample doesn't depend on what the others are doing" {
  alone = "workers 1000\njob a at 5ms via 1 50x1ms"
  expect sampled_workers(alone)[0] == sampled_workers("{alone}\njob b at 0s via 0 500x1s")[0]
}

// This checks what an onlooker sees against the sample itself, and not against the nodes' records.
test "on a faulty network, every task runs once, in a free slot that suits it" (sample: Sample) {
  kinds = sample.workers()
  needs = sample.jobs().map(job => job.needs())
  var simulation = simulation_of(sample.text(), sample.conditions())
  var runs = needs.map(tasks => List.filled(tasks.size, 0))
  var free_slots = List.filled_by(kinds.size, id => sample.slots_of(id))
  var granted = Map<Placeholder, Task>()
  simulation.run((_, happening) => match happening {
    :sent_to_worker(placeholder, :grant(task), _) => {
      expect granted.get_or_insert(placeholder, task) == task
      expect kinds[placeholder.worker].meets(needs[task.job][task.number])
    }
    :sent_to_scheduler(placeholder, :callback, _) => { expect free_slots[placeholder.worker] > 0 }
    :started(id, task) => {
      expect free_slots[id] > 0 and kinds[id].meets(needs[task.job][task.number])
      free_slots[id] -= 1
      runs[task.job][task.number] += 1
    }
    :finished(id, _) => free_slots[id] += 1
    else => {}
  })

  sample.check_runs(runs, simulation.score.completions())

  // No placeholder is left anywhere, unless its scheduler is gone.
  for node in simulation.workers {
    expect node.running == 0 and node.awaited.is_empty()
    expect node.queue.lanes.all((_, lane) => not sample.must_finish(lane[0].placeholder.job))
  }

  for _, node in simulation.schedulers {
    expect node.jobs.all((id, job) => job.open.is_empty() or not sample.must_finish(id))
  }
}

test "a worker's slots are never overfilled, or free while it could serve a placeholder" (
  sample: SmallSample,
) {
  var simulation = simulation_of(sample.text(), sample.conditions())
  var running = List.filled(sample.workers().size, 0)
  while simulation.step() is some(happenings) {
    for happening in happenings {
      if happening is :started(id, _) { running[id] += 1 }
      if happening is :finished(id, _) { running[id] -= 1 }
    }

    for id, node in simulation.workers {
      free_slots = sample.slots_of(id) - running[id] - node.awaited.size
      expect free_slots >= 0
      expect free_slots == 0
        or node.queue.lanes.all((scheduler, _) => node.passed_over.has(scheduler))
    }
  }
}

test "the most restricted task goes first, and every leftover is sent a cancel" (
  sample: SmallSample,
) {
  var simulation = simulation_of(sample.text(), sample.conditions()), onlooker = Onlooker(sample)
  while simulation.step() is some(happenings) { onlooker.watch(happenings) }
}

test "a worker stops calling back once a cancel has reached it" (sample: Sample) {
  conditions = sample.conditions()
  var simulation = simulation_of(sample.text(), conditions)
  var canceled_by = Map<Placeholder, Duration>()
  simulation.run((now, happening) => match happening {
    :sent_to_worker(placeholder, :cancel, copies) if copies > 0 => {
      _ = canceled_by.get_or_insert(
        placeholder,
        now + conditions.faults.delay + conditions.faults.jitter,
      )
    }
    :sent_to_scheduler(placeholder, :callback, _) => {
      if canceled_by.get(placeholder) is some(latest) { expect now <= latest }
    }
    else => {}
  })
}

test "no worker waits for an answer for longer than the fixed wait" (sample: Sample) {
  var simulation = simulation_of(sample.text(), sample.conditions())
  var waiting_since = Map<Placeholder, Duration>()
  while simulation.step() is not none {
    now = simulation.network.now
    for node in simulation.workers {
      for placeholder, _ in node.awaited {
        expect now - waiting_since.get_or_insert(placeholder, now) <= sample.wait.time
      }
    }
  }
}

test "a worker gives up on a scheduler at most once in each of its silences" (sample: SmallSample) {
  var simulation = simulation_of(sample.text(), sample.conditions())
  var given_up = Set<Placeholder>()
  var ran_out_at = Map<(WorkerId, Int), Duration>()  // This is kept for each worker and pause.
  simulation.run((now, happening) => {
    :sent_to_scheduler(placeholder, :gave_up, _) = happening else return
    if not given_up.add(placeholder) { return }
    for at, pause in sample.pauses {
      if pause.scheduler % sample.schedulers == placeholder.scheduler and pause.covers(now) {
        expect ran_out_at.get_or_insert((placeholder.worker, at), now) == now
      }
    }
  })
}

// A moment counts if any slot is waiting. Answers that were already on their way may be waited for
// too, so that time is allowed for.
test "a whole silence costs a worker at most one wait" (sample: SmallSample) {
  conditions = sample.conditions()
  var simulation = simulation_of(sample.text(), conditions)
  var blocked = Map<(WorkerId, Int), Duration>()  // This is kept for each worker and pause.
  loop {
    start = simulation.network.now
    awaited = Set.of(simulation.workers.flat_map(node => {
      node.awaited.map((placeholder, _) => (placeholder.worker, placeholder.scheduler))
    }))

    if simulation.step() is none { break }
    for (id, scheduler_id) in awaited {
      for at, pause in sample.pauses {
        if pause.scheduler % sample.schedulers == scheduler_id {
          blocked.get_or_insert((id, at), 0s) += pause.overlap(start, simulation.network.now)
        }
      }
    }
  }

  for _, time in blocked {
    expect time <= conditions.wait + conditions.faults.delay + conditions.faults.jitter
  }
}

test "a scheduler takes its own jobs as soon as it can, and does nothing while it's silent" (
  sample: SmallSample,
) {
  var simulation = simulation_of(sample.text(), sample.conditions())
  simulation.run((now, happening) => match happening {
    :arrived(job) => { expect now == sample.start_of(job) }
    :sent_to_worker(placeholder, _, _) => {
      expect placeholder.scheduler == sample.scheduler_of(placeholder.job)
      expect not sample.is_silent(placeholder.scheduler, now)
    }
    :missed(placeholder, _) => { expect sample.is_silent(placeholder.scheduler, now) }
    else => {}
  })
}

test "a scheduler takes its jobs in the order that they arrived" (sample: SmallSample) {
  var simulation = simulation_of(sample.text(), sample.conditions()), taken = List<JobId>()
  simulation.run((_, happening) => if happening is :arrived(job) {
    expect taken.all(earlier => sample.may_precede(earlier, job))
    taken.push(job)
  })
}

test "it doesn't matter how a silence is split into lines" (sample: SmallSample) {
  expect completions(sample.text_with_split_pauses(), sample.conditions())
    == completions(sample.text(), sample.conditions())
}

test "the times and the traffic that are reported are those that were seen" (sample: SmallSample) {
  jobs = sample.jobs()
  durations = jobs.map(job => job.durations())
  var simulation = simulation_of(sample.text(), sample.conditions())
  var started_at = Map<Task, (WorkerId, Duration)>()
  var ends = List.filled(jobs.size, List<Duration>())
  var copies_sent = List<Int>()
  simulation.run((now, happening) => match happening {
    :sent_to_worker(_, _, copies) | :sent_to_scheduler(_, _, copies) => copies_sent.push(copies)
    :started(id, task) => started_at[task] = (id, now)
    :finished(id, task) => {
      expect started_at.swap_remove(task) == (id, now - durations[task.job][task.number])
      ends[task.job].push(now - jobs[task.job].arrival_ms * 1ms)
    }
    :arrived(_) | :missed(_, _) | :turned_away(_) => {}
  })

  for job, time in simulation.score.completions() {
    expect time == if ends[job].size == durations[job].size { ends[job].max() } else { none }
  }

  expect simulation.network.traffic == Traffic {
    sent: copies_sent.size,
    lost: copies_sent.count(copies => copies == 0),
    duplicated: copies_sent.count(copies => copies == 2),
  }
}

test "a time limit only leaves out the jobs that end after it" (sample: Sample) {
  sample.check_until(conditions => completions(sample.text(), conditions))
}

// This once sent 13.7 million.
test "a scheduler's return doesn't flood the network with reports" {
  text = "workers 1x64\njob a at 0s 2000x10ms\nsilence 0 from 1ms to 110ms"
  faults = Faults { delay: 500us, jitter: 500us, loss: 1.0, duplicates: 10.0 }
  var simulation = simulation_of(text, Conditions { ..exact, faults })
  while simulation.step() is not none { expect simulation.network.traffic.sent < 100_000 }
  expect simulation.score.completions() is [some(_)]
}

// The worker gives up on a at 11ms, and a's other placeholder stays in its queue.
test "a silent scheduler can't keep a worker full" {
  text = "workers 1\njob a at 0s 10ms\njob b at 20ms 2x10ms\nsilence 0 from 1ms"
  conditions = Conditions { ..exact, queue: 1, until: 2s }
  expect completions(text, conditions) == [none, 25ms]
  expect completions("{text} to 1s", conditions) is [some(_), some(b)] and b == 25ms
}

// The time limit is far beyond any sample's end. It makes a stranded job fail, instead of hanging.
test "with a limit on queues, jobs still finish, and no ready slot turns work away" (
  sample: TinySample,
  queue: Few,
) {
  conditions = Conditions { ..sample.conditions(), queue, until: 5m }
  var simulation = simulation_of(sample.text(), conditions), onlooker = Onlooker(sample)
  var runs = sample.jobs().map(job => List.filled(job.needs().size, 0))
  while simulation.step() is some(happenings) {
    onlooker.watch(happenings)
    for happening in happenings {
      if happening is :started(_, task) { runs[task.job][task.number] += 1 }
      if happening is :turned_away(placeholder) {
        node = simulation.workers[placeholder.worker]
        expect happenings.size == 1
        expect node.running + node.awaited.size == sample.slots_of(placeholder.worker)
          or node.passed_over.has(placeholder.scheduler)
      }
    }
  }

  sample.check_runs(runs, simulation.score.completions())
}
