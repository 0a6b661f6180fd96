// Runs the schedulers and workers over the simulated network. This only carries events to nodes
// and carries out their actions, so a node learns nothing that isn't in its own messages.
import ./cluster { SchedulerId, WorkerId }
import ./dispatch
import ./experiment { Conditions, Score }
import ./network { Network }
import ./protocol { Placeholder, ToScheduler, ToWorker }
import ./scheduler { Scheduler }
import ./silence { Silence }
import ./worker { Worker }
import ./workload { JobId, Task, Workload }

type Event =
  | arrival(JobId)
  | at_scheduler(Placeholder, dispatch.Event)
  | at_worker(WorkerId, worker.Event)
  | task_finished(WorkerId, Task)

// What an onlooker sees. `copies` is 0 if the network loses the message, and 2 if it repeats it.
pub type Happening =
  | arrived(JobId)
  | sent_to_worker(Placeholder, ToWorker, copies: Int)
  | sent_to_scheduler(Placeholder, ToScheduler, copies: Int)
  | missed(Placeholder, ToScheduler)  // It reached a silent scheduler.
  | turned_away(Placeholder)          // It reached a full worker.
  | started(WorkerId, Task)
  | finished(WorkerId, Task)

pub type Simulation {
  workload: Frozen<Workload>,
  conditions: Conditions,
  schedulers: Map<SchedulerId, Scheduler> = Map(),  // Each is made when its first job arrives.
  workers: List<Worker>,
  pub readonly network: Network<Event>,
  pub readonly score: Score,
}
  // Every worker's fixed wait is the one that the user asked for.
  claim every node in @workers { node.timing.wait == @conditions.wait }

  // So is the limit on its queue, and it leaves no slot free that it could use.
  claim every node in @workers { node.limit() == @conditions.queue and node.uses_its_slots() }

  // Every worker has the slots that the workload gives it.
  claim @workers.size == @workload.cluster.workers.size
  claim every id, node in @workers { node.slots == @workload.cluster.workers[id].slots }

  // Every scheduler goes by its own number, and leaves as many placeholders as were asked for.
  claim every id, node in @schedulers { node.id == id and node.probes == @conditions.probes }

  claim @network.is_within(@conditions.until)
  claim every method { identical(@conditions, old @conditions) }

pub fn Simulation.new(take workload: Frozen<Workload>, conditions: Conditions) -> Simulation {
  claim identical(result.conditions, conditions)

  var network = conditions.network<Event>()
  for id, job in workload.jobs { network.schedule(job.arrival, :arrival(id)) }
  workers = workload.cluster.slots_of_each()
    .map(slots => Worker(conditions.timing(), slots, conditions.queue))
  Simulation { score: Score(workload), workload, conditions, workers, network }
}

// Runs until nothing is left to happen, and shows each thing that does to `watch`.
pub fn Simulation.run<E>(edit self, watch: fn(Duration, Happening) fails E) {
  claim if succeeds { @network.is_over(@conditions.until) }

  while @step() is some(happenings) {
    for happening in happenings { watch(@network.now, happening) }
  }
}

fn Simulation.step(edit self) -> List<Happening>? {
  next = try @network.next(@conditions.until)
  match next {
    :arrival(job) => match @workload.silence_at(@workload.jobs[job].scheduler, @network.now) {
      none => return @submit(job)
      some(silence) => @network.postpone(silence.end, next)
    }
    :at_scheduler(placeholder, event) => match (@silence_of(placeholder), event) {
      (none, _) => return @carry_out(@schedulers[placeholder.scheduler].handle(placeholder, event))
      (some(_), :message(message)) => return [:missed(placeholder, message)]
      (some(silence), :reply_due) => @network.postpone(silence.end, next)
    }
    :at_worker(id, event) => if not @is_futile(event) { return @step_worker(id, event) }
    :task_finished(id, task) => {
      @score.finish(task, @network.now)
      return [Happening.finished(id, task)] + @step_worker(id, :task_finished)
    }
  }

  []
}

fn Simulation.silence_of(self, placeholder: Placeholder) -> Silence? {
  @workload.silence_at(placeholder.scheduler, @network.now)
}

// A worker would go on reporting to a scheduler that's gone for good. That can change nothing, and
// it's left out so that the run ends.
fn Simulation.is_futile(self, event: worker.Event) -> Bool {
  event is :alarm(:report_again(placeholder, _))
    and @silence_of(placeholder) is some(silence)
    and silence.end is none
}

fn Simulation.submit(edit self, id: JobId) -> List<Happening> {
  job = @workload.jobs[id]
  edit node = @schedulers.get_or_insert_by(job.scheduler, () => {
    rng = @conditions.rng_for(job.scheduler)
    Scheduler(job.scheduler, @conditions.probes, @conditions.timing(), rng)
  })

  actions = node.submit(id, job.groups)
  [Happening.arrived(id)] + @carry_out(actions)
}

fn Simulation.carry_out(edit self, actions: [scheduler.Action]) -> List<Happening> {
  var happenings = List<Happening>()
  for action in actions {
    match action {
      :send(placeholder, message) => {
        copies = @network.send(:at_worker(placeholder.worker, :message(placeholder, message)))
        happenings.push(:sent_to_worker(placeholder, message, copies))
      }
      :expect_reply(placeholder, after) => {
        @network.schedule(after, :at_scheduler(placeholder, :reply_due))
      }
    }
  }

  happenings
}

fn Simulation.step_worker(edit self, id: WorkerId, event: worker.Event) -> List<Happening> {
  var happenings = List<Happening>()
  for action in @workers[id].handle(event) {
    match action {
      :send(placeholder, message) => {
        copies = @network.send(:at_scheduler(placeholder, :message(message)))
        happenings.push(:sent_to_scheduler(placeholder, message, copies))
      }
      :set_alarm(after, alarm) => @network.schedule(after, :at_worker(id, :alarm(alarm)))
      :start(_, task) => {
        @network.schedule(task.duration, :task_finished(id, task))
        happenings.push(:started(id, task))
      }
      :turn_away(placeholder) => happenings.push(:turned_away(placeholder))
    }
  }

  happenings
}
