import ./samples { workload_of }

const timing = Timing { retry: 3ms, wait: 10ms }

fn System.open(self, id: SchedulerId, job: JobId) -> List<Placeholder> {
  @schedulers[id].jobs[job].open.keys()
}

// The proof would say nothing if tasks couldn't run in its system.
test "a task whose first grant is held up runs elsewhere, and only there" {
  groups = workload_of("workers 2\njob a at 0s 1s").jobs[0].groups
  task = groups[0].tasks[0]
  var system = System(1, [1, 1], 2, timing, 1)
  system.submit(0, 0, groups)
  first = system.open(0, 0)[0]
  system.at_worker(first.worker, :message(first, :reserve))
  system.at_scheduler(first, :message(:callback))
  system.at_worker(first.worker, :alarm(:give_up(first)))
  system.at_scheduler(first, :message(:gave_up))

  second = system.open(0, 0).first_where(other => other.worker != first.worker)
    else panic("both workers get a new placeholder")
  system.at_worker(second.worker, :message(second, :reserve))
  system.at_scheduler(second, :message(:callback))
  for placeholder in [first, second, first, second] {
    system.at_worker(placeholder.worker, :message(placeholder, :grant(task)))
    system.at_worker(placeholder.worker, :task_finished)
  }

  expect system.runs.map(run => (run.placeholder, run.task)) == [(second, task)]
}

test "several schedulers' jobs can share a worker" {
  jobs = workload_of("workers 1\njob a at 0s 1s\njob b at 0s 2s\njob c at 0s 3s").jobs
  var system = System(2, [1], 1, timing, 1)
  for id, job in jobs { system.submit(job.scheduler, id, job.groups) }
  placeholders = system.open(0, 0) + system.open(1, 1) + system.open(0, 2)
  for placeholder in placeholders { system.at_worker(0, :message(placeholder, :reserve)) }
  tasks = jobs.map(job => job.groups[0].tasks[0])
  for placeholder in placeholders {
    system.at_scheduler(placeholder, :message(:callback))
    for task in tasks { system.at_worker(0, :message(placeholder, :grant(task))) }
    system.at_worker(0, :task_finished)
  }

  expect system.runs.map(run => run.task) == tasks
}
