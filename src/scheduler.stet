// The rules that a scheduler follows. It knows nothing of other schedulers or of the workers'
// queues, and each of its jobs is dispatched on its own.
import random { Rng }
import ./cluster { SchedulerId }
import ./count { Count }
import ./dispatch { Dispatch, Event, Send }
import ./protocol { Placeholder, Timing, ToWorker }
import ./scheduler_rules as rules
import ./workload { Group, JobId }

pub type Action =
  | send(Placeholder, ToWorker)
  | expect_reply(Placeholder, after: Duration)  // This asks for a `reply_due` event.

pub type Scheduler {
  pub readonly id: SchedulerId,
  pub readonly probes: Count,
  pub readonly timing: Timing,
  rng: Rng,
  pub readonly jobs: Map<JobId, Dispatch> = Map(),
}
  claim every _, job in @jobs { job.is_in_order() and job.probes == @probes }
  claim every id, job in @jobs { job.job == id and job.scheduler == @id }
  claim every method {
    @id == old @id and @probes == old @probes and @timing == old @timing
  }

pub spec fn sends_in(actions: [Action]) -> List<Send> {
  actions.flat_map(action => match action {
    :send(placeholder, message) => [Send { placeholder, message }]
    :expect_reply(_, _) => []
  })
}

// A placeholder can't be lost unnoticed.
pub spec fn expects_replies(actions: [Action], timing: Timing) -> Bool {
  every action in actions {
    if action is :send(placeholder, :reserve) {
      actions.has(:expect_reply(placeholder, timing.retry))
    }
  }
}

pub fn Scheduler.new(id: SchedulerId, probes: Count, timing: Timing, take rng: Rng) -> Scheduler {
  Scheduler { id, probes, timing, rng }
}

pub fn Scheduler.submit(edit self, job: JobId, groups: [Group]) -> List<Action> {
  require not @jobs.has(job)
  claim @jobs.get(job) is some(started) and rules.starts(started, groups, sends_in(result))
  claim expects_replies(result, @timing)

  // The other jobs are left alone.
  claim every other: JobId { @jobs.has(other) == (other == job or (old @jobs).has(other)) }
  claim every other, was in old @jobs { identical(@jobs[other], was) }

  (started, sends) = dispatch.start(@id, job, groups, @probes, edit @rng)
  @jobs[job] = started
  with_alarms(sends, @timing)
}

pub fn Scheduler.handle(edit self, placeholder: Placeholder, event: Event) -> List<Action> {
  // The network never makes a placeholder up, so one that this scheduler didn't leave is a bug.
  require @jobs.get(placeholder.job) is some(job) and placeholder.number < job.placed
  claim rules.all_hold(
    (old @jobs)[placeholder.job],
    @jobs[placeholder.job],
    placeholder,
    event,
    sends_in(result),
  )
  claim expects_replies(result, @timing)

  // Only the placeholder's own job changes.
  claim every job: JobId { @jobs.has(job) == (old @jobs).has(job) }
  claim every job, now in @jobs { job == placeholder.job or identical(now, (old @jobs)[job]) }

  with_alarms(@jobs[placeholder.job].handle(placeholder, event, edit @rng), @timing)
}

fn with_alarms(sends: [Send], timing: Timing) -> List<Action> {
  claim sends_in(result) == sends and expects_replies(result, timing)
  claim every send in sends {
    result.has(:send(send.placeholder, send.message))
      and if send.message is :reserve { result.has(:expect_reply(send.placeholder, timing.retry)) }
  }

  claim every action in result {
    if action is :send(placeholder, message) { sends.has(Send { placeholder, message }) }
  }

  var actions = List<Action>()
  for send in sends {
    actions.push(:send(send.placeholder, send.message))
    if send.message is :reserve { actions.push(:expect_reply(send.placeholder, timing.retry)) }
  }

  actions
}
