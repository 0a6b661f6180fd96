// The rules that a scheduler follows. It knows nothing of other schedulers or of the workers'
// queues, and each of its jobs is dispatched on its own.
import random { Rng }
import ./cluster { SchedulerId }
import ./dispatch { Dispatch, Event, Send }
import ./protocol { Placeholder, Timing, ToWorker }
import ./workload { Count, Group, JobId }

pub type Action =
  | send(Placeholder, ToWorker)
  | expect_reply(Placeholder, after: Duration)  // This asks for a `reply_due` event.

pub type Scheduler {
  id: SchedulerId,
  probes: Count,
  timing: Timing,
  rng: Rng,
  pub readonly jobs: Map<JobId, Dispatch> = Map(),
}
  claim every _, job in @jobs { job.is_in_order() }

pub fn Scheduler.new(id: SchedulerId, probes: Count, timing: Timing, take rng: Rng) -> Scheduler {
  Scheduler { id, probes, timing, rng }
}

pub fn Scheduler.submit(edit self, job: JobId, groups: [Group]) -> List<Action> {
  require not @jobs.has(job)

  (started, sends) = dispatch.start(@id, job, groups, @probes, edit @rng)
  @jobs[job] = started
  with_alarms(sends, @timing)
}

pub fn Scheduler.handle(edit self, placeholder: Placeholder, event: Event) -> List<Action> {
  require @jobs.has(placeholder.job)

  with_alarms(@jobs[placeholder.job].handle(placeholder, event, edit @rng), @timing)
}

fn with_alarms(sends: [Send], timing: Timing) -> List<Action> {
  // A placeholder can't be lost unnoticed.
  claim every send in sends {
    result.has(:send(send.placeholder, send.message))
      and if send.message is :reserve { result.has(:expect_reply(send.placeholder, timing.retry)) }
  }

  claim every action in result {
    if action is :send(placeholder, message) { sends.has(Send { placeholder, message }) }
  }

  var actions = List<Action>()
  for send in sends {
    actions.push(:send(send.placeholder, send.message))
    if send.message is :reserve { actions.push(:expect_reply(send.placeholder, timing.retry)) }
  }

  actions
}
