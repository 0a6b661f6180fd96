// The rules that a scheduler follows for one job: where its placeholders go, how they're answered,
// and when they're replaced or canceled.
import random { Rng }
import ./cluster { SchedulerId }
import ./ledger { Answer, Ledger }
import ./protocol { Placeholder, ToScheduler, ToWorker }
import ./workload { Count, Group, JobId }

pub type Event =
  | message(ToScheduler)
  | reply_due  // The worker has had time to say that it queued the placeholder.

// A message that has to be sent to a placeholder's worker.
pub data Send { placeholder: Placeholder, message: ToWorker }

// A placeholder is left for one pool of the ledger, at a worker that can run that pool's tasks.
pub data Opening { pool: Size, is_confirmed: Bool = false }

pub type Dispatch {
  scheduler: SchedulerId,
  job: JobId,
  pub readonly probes: Count,  // This many placeholders are left for each task.
  pub readonly ledger: Ledger,
  pub readonly open: Map<Placeholder, Opening> = Map(),  // These may still call back for a task.
  pub readonly placed: Int = 0,
}

// Starts a job, and returns the messages that leave its first placeholders.
pub fn start(
  scheduler: SchedulerId,
  job: JobId,
  groups: [Group],
  probes: Count,
  edit rng: Rng,
) -> (Dispatch, List<Send>) {
  var dispatch = Dispatch { scheduler, job, probes, ledger: Ledger(groups) }, sends = List<Send>()
  for pool, group in groups {
    sends += dispatch.place(pool, group.tasks.size * probes, edit rng)
  }

  (dispatch, sends)
}

pub fn Dispatch.handle(
  edit self,
  placeholder: Placeholder,
  event: Event,
  edit rng: Rng,
) -> List<Send> {
  match event {
    :message(:queued) => {
      if edit @open.get(placeholder) is some(opening) { opening.is_confirmed = true }
      []
    }
    :message(:callback) => @answer(placeholder, edit rng)
    :message(:gave_up) => @take_back(placeholder, edit rng)
    :reply_due => {
      if @open.get(placeholder)?.is_confirmed != false { return [] }

      // Perhaps only the reply was lost, so the worker is told too.
      @ledger.cancel(placeholder)
      [Send { placeholder, message: :cancel }] + @replace(placeholder, edit rng)
    }
  }
}

fn Dispatch.answer(edit self, placeholder: Placeholder, edit rng: Rng) -> List<Send> {
  answer = @ledger.answer(placeholder)
  var sends: List<Send> = [Send { placeholder, message: @reply(answer) }]

  // If a more restricted task took this placeholder, the pool that it was left for has lost it.
  if answer is :task(slot) and @open.get(placeholder)?.pool == slot.pool {
    @open.swap_remove(placeholder)
  } else {
    sends += @replace(placeholder, edit rng)
  }

  if not @ledger.has_waiting() { sends += @cancel_leftovers() }
  sends
}

fn Dispatch.reply(self, answer: Answer) -> ToWorker {
  match answer {
    :task(slot) => :grant(@ledger.task(slot))
    :nothing => :cancel
  }
}

fn Dispatch.take_back(edit self, placeholder: Placeholder, edit rng: Rng) -> List<Send> {
  // A callback that this report overtook mustn't be given a task that nobody will run.
  @ledger.cancel(placeholder)
  var sends = [Send { placeholder, message: :noted }] + @replace(placeholder, edit rng)
  if @ledger.take_back(placeholder) is some(slot) { sends += @place(slot.pool, @probes, edit rng) }
  sends
}

// Closes a placeholder that did nothing for its pool, and leaves another if the pool needs it.
fn Dispatch.replace(edit self, placeholder: Placeholder, edit rng: Rng) -> List<Send> {
  opening = @open.swap_remove(placeholder) else return []
  if @ledger.pools[opening.pool].has_waiting() { @place(opening.pool, 1, edit rng) } else { [] }
}

fn Dispatch.place(edit self, pool: Size, count: Size, edit rng: Rng) -> List<Send> {
  var sends = List<Send>()
  for worker in @ledger.pools[pool].group.workers.sample(count, edit rng) {
    placeholder = Placeholder { scheduler: @scheduler, job: @job, number: @placed, worker }
    @placed += 1
    @open[placeholder] = Opening { pool }
    sends.push(Send { placeholder, message: :reserve })
  }

  sends
}

// A cancel isn't repeated. If it's lost, the worker calls back, and gets it as the answer.
fn Dispatch.cancel_leftovers(edit self) -> List<Send> {
  leftovers = @open.keys()
  @open = Map()
  for placeholder in leftovers { @ledger.cancel(placeholder) }
  leftovers.map(placeholder => Send { placeholder, message: :cancel })
}
