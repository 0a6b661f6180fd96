// A proof that no task runs twice. It isn't part of the command.
//
// It joins real Schedulers, with any jobs, to real Workers by the worst possible network. Any event
// may happen at the node that its placeholder names, at any time and any number of times, with two
// exceptions: nobody hears of a grant, or that a worker gave up, unless that was sent.
import random
import ./cluster { SchedulerId, Slots, WorkerId }
import ./count { Count }
import ./dispatch
import ./ledger { Entry, Ledger }
import ./protocol { Placeholder, Timing }
import ./scheduler { Scheduler }
import ./worker { Worker }
import ./workload { Group, JobId, Task }

pub data Run { entry: Entry, task: Task, placeholder: Placeholder }

pub type System {
  schedulers: List<Scheduler>,
  workers: List<Worker>,
  grants: Map<Placeholder, Task> = Map(),
  give_ups: Set<Placeholder> = Set(),
  pub readonly runs: List<Run> = [],
}
  // Each run is of a different task.
  claim every later in 0..@runs.size {
    every earlier in 0..later { not is_same_task(@runs[earlier], @runs[later]) }
  }

  // That's because a placeholder that has run its task holds it for good,
  claim every run in @runs {
    ledger_of(@schedulers, run.placeholder) is some(book)
      and book.holder(run.entry) == run.placeholder
      and book.pools[run.entry.pool].group.tasks[run.entry.at] == run.task
      and stage(@workers, run.placeholder) == :started
  }

  // since a granted task is only taken back from a worker that says it gave up,
  claim every placeholder: Placeholder {
    if ledger_of(@schedulers, placeholder) is some(book)
        and book.grants.get(placeholder) is some(entry) {
      book.holder(entry) == placeholder or @give_ups.has(placeholder)
    }
  }

  // and a worker that says so has never run it, and never will.
  claim every placeholder in @give_ups { stage(@workers, placeholder) == :given_up }

  // Each node only says and hears what fits its records.
  claim every placeholder, task in @grants { is_granted(@schedulers, placeholder, task) }

  claim every id, node in @workers {
    every placeholder, _ in node.stages { placeholder.worker == id }
  }

  claim every node in @workers { node.uses_its_slots() }

spec fn is_same_task(a: Run, b: Run) -> Bool {
  a.placeholder.scheduler == b.placeholder.scheduler
    and a.placeholder.job == b.placeholder.job
    and a.entry == b.entry
}

spec fn ledger_of(schedulers: [Scheduler], placeholder: Placeholder) -> Ledger? {
  (try (try schedulers.get(placeholder.scheduler)).jobs.get(placeholder.job)).ledger
}

spec fn is_granted(schedulers: [Scheduler], placeholder: Placeholder, task: Task) -> Bool {
  ledger_of(schedulers, placeholder) is some(book)
    and book.grants.get(placeholder) is some(entry)
    and book.pools[entry.pool].group.tasks[entry.at] == task
}

spec fn stage(workers: [Worker], placeholder: Placeholder) -> worker.Stage? {
  (try workers.get(placeholder.worker)).stages.get(placeholder)
}

pub fn System.new(
  schedulers: Size,
  workers: [Slots],
  probes: Count,
  timing: Timing,
  seed: Int,
  queue: Count? = none,
) -> System {
  var nodes = List<Scheduler>()
  for id in 0..schedulers {
    invariant every node in nodes { node.jobs.is_empty() }

    nodes.push(Scheduler(id, probes, timing, random.stream(seed, id)))
  }

  System { schedulers: nodes, workers: workers.map(slots => Worker(timing, slots, queue)) }
}

// A new job only sends `reserve`, which a worker may hear anyway.
pub fn System.submit(edit self, id: SchedulerId, job: JobId, groups: [Group]) {
  _ = @schedulers[id].submit(job, groups)
}

pub fn System.at_scheduler(edit self, placeholder: Placeholder, event: dispatch.Event) {
  if event is :message(:gave_up) and not @give_ups.has(placeholder) { return }

  actions = @schedulers[placeholder.scheduler].handle(placeholder, event)

  // A grant that's sent now is in the ledger.
  prove every action in actions {
    if action is :send(to, :grant(task)) {
      scheduler.sends_in(actions).has(dispatch.Send { placeholder: to, message: :grant(task) })
    }
  }

  prove every action in actions {
    if action is :send(to, :grant(task)) { is_granted(@schedulers, to, task) }
  }

  // Earlier grants still stand, whether they're of this job or of another.
  prove every to, task in @grants {
    if to.scheduler == placeholder.scheduler and to.job == placeholder.job {
      is_granted(@schedulers, to, task)
    }
  }

  prove every to, _ in @grants {
    if to.scheduler != placeholder.scheduler or to.job != placeholder.job {
      identical(ledger_of(@schedulers, to), ledger_of(old @schedulers, to))
    }
  }

  prove every to, task in @grants { is_granted(@schedulers, to, task) }
  for action in actions {
    invariant every to, task in @grants { is_granted(@schedulers, to, task) }

    if action is :send(to, :grant(task)) { @grants[to] = task }
  }
}

pub fn System.at_worker(edit self, id: WorkerId, event: worker.Event) {
  if event is :message(placeholder, message) {
    if placeholder.worker != id { return }
    if message is :grant(task) and @grants.get(placeholder) != task { return }
  }

  actions = @workers[id].handle(event)
  for action in actions {
    if action is :send(placeholder, :gave_up) { @give_ups.add(placeholder) }
  }

  // A worker starts at most one task for an event, so the first is the only one.
  prove actions.count(action => action is :start(_, _)) <= 1
  if actions.first_where(action => action is :start(_, _)) is some(:start(placeholder, task)) {
    entry = @schedulers[placeholder.scheduler].jobs[placeholder.job].ledger.grants[placeholder]

    // This placeholder holds the task, and hasn't run one before.
    prove not @give_ups.has(placeholder)
    prove ledger_of(@schedulers, placeholder) is some(book) and book.holder(entry) == placeholder
    prove every run in @runs { run.placeholder != placeholder }
    @runs.push(Run { entry, task, placeholder })
  }
}
