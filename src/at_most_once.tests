import random
import ./workload

// The proof would say nothing if tasks couldn't run in its system.
test "a task whose first grant is held up runs elsewhere, and only there" {
  groups = workload.parse("workers 2\njob a at 0s 1s").jobs[0].groups
  task = groups[0].tasks[0]
  var rng = random.new(1)
  var system = System(0, groups, 2, 2, Timing { retry: 3ms, wait: 10ms }, edit rng)
  first = system.dispatch.open.keys()[0]
  system.at_worker(first.worker, :message(first, :reserve))
  system.at_scheduler(first, :message(:callback), edit rng)
  system.at_worker(first.worker, :alarm(:give_up(first)))
  system.at_scheduler(first, :message(:gave_up), edit rng)

  second = system.dispatch.open.keys().first_where(other => other.worker != first.worker)
    else panic("both workers get a new placeholder")
  system.at_worker(second.worker, :message(second, :reserve))
  system.at_scheduler(second, :message(:callback), edit rng)
  for placeholder in [first, second, first, second] {
    system.at_worker(placeholder.worker, :message(placeholder, :grant(task)))
    system.at_worker(placeholder.worker, :task_finished)
  }

  expect system.runs.map(run => (run.placeholder, run.task)) == [(second, task)]
}
