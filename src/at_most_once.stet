// A proof that no task runs twice. It isn't part of the command.
//
// It joins one job's real Dispatch to real Workers by the worst possible network. Any event may
// happen at any node, at any time and any number of times, with two exceptions: nobody hears of a
// grant for this job, or that a worker gave up, unless that was sent.
import random { Rng }
import ./cluster { WorkerId }
import ./dispatch { Dispatch }
import ./ledger { Slot }
import ./protocol { Placeholder, Timing }
import ./worker { Worker }
import ./workload { Count, Group, JobId, Task }

pub data Run { slot: Slot, task: Task, placeholder: Placeholder }

pub type System {
  job: JobId,
  dispatch: Dispatch,
  workers: List<Worker>,
  grants: Map<Placeholder, Task> = Map(),
  give_ups: Set<Placeholder> = Set(),
  pub readonly runs: List<Run> = [],
}
  // Each run is of a different one of the job's tasks.
  claim every later in 0..@runs.size {
    every earlier in 0..later { @runs[earlier].slot != @runs[later].slot }
  }

  // That's because a placeholder that has run its task holds it for good,
  claim every run in @runs {
    @dispatch.ledger.holder(run.slot) == run.placeholder
      and @dispatch.ledger.task(run.slot) == run.task
      and stage(@workers, run.placeholder) == :started
  }

  // since a granted task is only taken back from a worker that says it gave up,
  claim every placeholder, answer in @dispatch.ledger.answers {
    if answer is :task(slot) {
      @dispatch.ledger.holder(slot) == placeholder or @give_ups.has(placeholder)
    }
  }

  // and a worker that says so has never run it, and never will.
  claim every placeholder in @give_ups { stage(@workers, placeholder) == :given_up }

  // Each node only says and hears what fits its records.
  claim every placeholder, task in @grants {
    @dispatch.ledger.answers.get(placeholder) is some(:task(slot))
      and @dispatch.ledger.task(slot) == task
  }

  claim every id, node in @workers {
    every placeholder, _ in node.stages { placeholder.worker == id }
  }
  claim @dispatch.is_in_order()

spec fn stage(workers: [Worker], placeholder: Placeholder) -> worker.Stage? {
  (try workers.get(placeholder.worker)).stages.get(placeholder)
}

pub fn System.new(
  job: JobId,
  groups: [Group],
  probes: Count,
  workers: Size,
  timing: Timing,
  edit rng: Rng,
) -> System {
  (started, _) = dispatch.start(0, job, groups, probes, edit rng)
  System { job, dispatch: started, workers: List.filled(workers, Worker(timing)) }
}

pub fn System.at_scheduler(
  edit self,
  placeholder: Placeholder,
  event: dispatch.Event,
  edit rng: Rng,
) {
  if placeholder.number >= @dispatch.placed { return }
  if event is :message(:gave_up) and not @give_ups.has(placeholder) { return }

  for send in @dispatch.handle(placeholder, event, edit rng) {
    if send.message is :grant(task) { @grants[send.placeholder] = task }
  }
}

// The event may be about any job, since a worker serves other schedulers too.
pub fn System.at_worker(edit self, id: WorkerId, event: worker.Event) {
  if event is :message(placeholder, message) {
    if placeholder.worker != id { return }
    if message is :grant(task) and placeholder.job == @job and @grants.get(placeholder) != task {
      return
    }
  }

  actions = @workers[id].handle(event)
  for action in actions {
    if action is :send(placeholder, :gave_up) { @give_ups.add(placeholder) }
  }

  // A worker starts at most one task for an event, so the first is the only one.
  prove actions.count(action => action is :start(_, _)) <= 1
  if actions.first_where(action => action is :start(_, _)) is some(:start(placeholder, task))
      and placeholder.job == @job {
    :task(slot) = @dispatch.ledger.answers[placeholder] else panic("it was granted a task")
    @runs.push(Run { slot, task, placeholder })
  }
}
