// The baseline. As a job arrives, each task is sent to the worker of a random eligible slot, and
// waits in that worker's queue. It has the same network as late binding, so a task is sent until
// it's confirmed.
import random { Rng }
import ./cluster { SchedulerId, Slots, WorkerId }
import ./experiment { Conditions, Score }
import ./network { Network }
import ./silence { Silence }
import ./workload { JobId, Task, Workload }

type Event =
  | arrival(JobId)
  | reply_due(WorkerId, Task)
  | confirmation(Task)
  | delivery(WorkerId, Task)
  | task_finished(Task)

type Scheduler { rng: Rng, unconfirmed: Set<Task> = Set() }

// Its queue is first come, first served, so all that matters is when each slot will be free.
type Worker {
  slots: Slots,
  received: Set<Task> = Set(),
  free_at: Heap<Duration> = Heap(),  // A slot that has never been used isn't here.
}
  claim @free_at.size <= @slots
  claim is_heap(@free_at.items(), is_earlier)

fn is_earlier(a: Duration, b: Duration) -> Bool { a < b }

// Gives a task that arrives now the first slot to be free, and returns when it will start.
fn Worker.book(edit self, now: Duration, duration: Duration) -> Duration {
  claim @slots == old @slots

  // A slot is free when it starts, and none is free while it waits.
  claim result >= now and (old self).booked_at(result) < @slots
  claim every time: Duration {
    if now <= time < result { (old self).booked_at(time) == @slots }
  }

  // It then holds one slot until it ends.
  claim every time: Duration {
    if time >= result {
      @booked_at(time) == (old self).booked_at(time) + if time < result + duration { 1 } else { 0 }
    }
  }

  start = if @free_at.size == @slots and @free_at.pop(is_earlier) is some(earliest) {
    max(earliest, now)
  } else {
    now
  }

  @free_at.push(start + duration, is_earlier)
  start
}

// Counts the slots whose tasks won't all have ended by this time.
spec fn Worker.booked_at(self, time: Duration) -> Int {
  @free_at.items().count(free => free > time)
}

pub type Simulation {
  workload: Frozen<Workload>,
  conditions: Conditions,
  schedulers: Map<SchedulerId, Scheduler> = Map(),  // Each is made when its first job arrives.
  workers: List<Worker>,
  pub readonly network: Network<Event>,
  pub readonly score: Score,
}
  claim @network.is_within(@conditions.until)
  claim every method except [scheduler_of] { identical(@conditions, old @conditions) }

pub fn Simulation.new(take workload: Frozen<Workload>, conditions: Conditions) -> Simulation {
  claim identical(result.conditions, conditions)

  var network = conditions.network<Event>()
  for id, job in workload.jobs { network.schedule(job.arrival, :arrival(id)) }
  workers = workload.cluster.slots_of_each().map(slots => Worker { slots })
  Simulation { score: Score(workload), workload, conditions, workers, network }
}

pub fn Simulation.run(edit self) {
  claim if succeeds { @network.is_over(@conditions.until) }

  while @network.next(@conditions.until) is some(event) {
    if @silence_in_the_way(event) is some(silence) {
      if event is not :confirmation(_) { @network.postpone(silence.end, event) }
      continue
    }

    match event {
      :arrival(job) => @place(job)
      :reply_due(worker, task) => {
        if @scheduler_of(task.job).unconfirmed.has(task) { @send(worker, task) }
      }
      :confirmation(task) => @scheduler_of(task.job).unconfirmed.swap_remove(task)
      :delivery(worker, task) => @deliver(worker, task)
      :task_finished(task) => @score.finish(task, @network.now)
    }
  }
}

fn Simulation.silence_in_the_way(self, event: Event) -> Silence? {
  job = match event {
    :arrival(id) => id
    :reply_due(_, task) | :confirmation(task) => task.job
    :delivery(_, _) | :task_finished(_) => return none
  }

  @workload.silence_at(@workload.jobs[job].scheduler, @network.now)
}

fn Simulation.scheduler_of(edit self, job: JobId) -> edit Scheduler {
  id = @workload.jobs[job].scheduler
  @schedulers.get_or_insert_by(id, () => Scheduler { rng: @conditions.rng_for(id) })
}

fn Simulation.place(edit self, job: JobId) {
  for group in copy @workload.jobs[job].groups {
    for task in group.tasks {
      edit scheduler = @scheduler_of(job)
      worker = group.workers.owner_of(scheduler.rng.below(group.workers.slots))
      scheduler.unconfirmed.add(task)
      @send(worker, task)
    }
  }
}

fn Simulation.send(edit self, worker: WorkerId, task: Task) {
  @network.send(:delivery(worker, task))
  @network.schedule(@conditions.timing().retry, :reply_due(worker, task))
}

fn Simulation.deliver(edit self, id: WorkerId, task: Task) {
  @network.send(:confirmation(task))
  edit worker = @workers[id]
  if not worker.received.add(task) { return }
  end = worker.book(@network.now, task.duration) + task.duration
  @network.schedule(end - @network.now, :task_finished(task))
}
