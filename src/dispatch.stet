// The rules that a scheduler follows for one job: where its placeholders go, how they're answered,
// and when they're replaced or canceled.
//
// A placeholder that the job has left is in one of three states:
// - It's open at first, which means that it may still get a task. It's then in `open`.
// - It's granted once it has been given a task. It's then in the ledger's `grants`, for good.
// - It's canceled once it has been closed without a task. It's then in neither, since full workers
//   can turn millions away, and a record of each would take gigabytes.
import random { Rng }
import ./cluster { SchedulerId }
import ./count { Count }
import ./ledger { Answer, Ledger }
import ./protocol { Placeholder, ToScheduler, ToWorker }
import ./sampling { sample }
import ./scheduler_rules as rules
import ./workload { Group, JobId }

pub type Event =
  | message(ToScheduler)
  | reply_due  // The worker has had time to say that it queued the placeholder.

// A message that has to be sent to a placeholder's worker.
pub data Send { placeholder: Placeholder, message: ToWorker }

// A placeholder is left for one pool of the ledger, at a worker that can run that pool's tasks.
pub data Opening { pool: Size, is_confirmed: Bool = false }

pub type Dispatch {
  pub readonly scheduler: SchedulerId,
  pub readonly job: JobId,
  pub readonly probes: Count,  // This many placeholders are left for each task.
  pub readonly ledger: Ledger,
  pub readonly open: Map<Placeholder, Opening> = Map(),  // These may still call back for a task.
  pub readonly placed: Int = 0,
}
  claim every placeholder, opening in @open {
    placeholder.scheduler == @scheduler
      and placeholder.job == @job
      and placeholder.number < @placed
      and opening.pool < @ledger.pools.size
      and @ledger.pools[opening.pool].group.workers.includes(placeholder.worker)
  }

// Every waiting task has its share of open placeholders, and none is open once no task is waiting.
pub spec fn Dispatch.is_in_order(self) -> Bool {
  (every placeholder, _ in @ledger.grants { @has_left(placeholder) and not @open.has(placeholder) })
    and (@ledger.has_waiting() or @open.is_empty())
    and every pool in 0..@ledger.pools.size {
      @open_for(pool) >= @probes * @ledger.pools[pool].waiting_count()
    }
}

pub spec fn Dispatch.open_for(self, pool: Int) -> Int {
  @open.values().count(opening => opening.pool == pool)
}

// Says whether a placeholder has this job's id, and a number that the job has used.
pub spec fn Dispatch.has_left(self, placeholder: Placeholder) -> Bool {
  placeholder.job == @job and placeholder.number < @placed
}

// Says what a callback about this placeholder gets. That's none if it isn't decided yet, or isn't
// for this job to decide.
pub spec fn Dispatch.answer_to(self, placeholder: Placeholder) -> Answer? {
  if @ledger.grants.get(placeholder) is some(entry) { return :task(entry) }
  if @has_left(placeholder) and not @open.has(placeholder) { :nothing } else { none }
}

// Starts a job, and returns the messages that leave its first placeholders.
pub fn start(
  scheduler: SchedulerId,
  job: JobId,
  groups: [Group],
  probes: Count,
  edit rng: Rng,
) -> (Dispatch, List<Send>) {
  claim result.0.is_in_order() and result.0.probes == probes
  claim result.0.scheduler == scheduler and result.0.job == job
  claim rules.starts(result.0, groups, result.1)

  var dispatch = Dispatch { scheduler, job, probes, ledger: Ledger(groups) }, sends = List<Send>()
  for pool, group in groups {
    invariant dispatch.ledger.has_waiting() or dispatch.open.is_empty()
    invariant every at in 0..groups.size {
      dispatch.open_for(at) == if at < pool { groups[at].tasks.size * probes } else { 0 }
    }

    sends += dispatch.place(pool, group.tasks.size * probes, edit rng)
  }

  (dispatch, sends)
}

pub fn Dispatch.handle(
  edit self,
  placeholder: Placeholder,
  event: Event,
  edit rng: Rng,
) -> List<Send> {
  require placeholder.job == @job and placeholder.number < @placed
  proved require @is_in_order()
  claim @is_in_order()
  claim rules.keeps_the_job(old self, self)
  claim rules.answers_a_callback(self, placeholder, event, result)
  claim rules.keeps_its_answers(old self, self)
  claim rules.only_sends_its_answers(self, result)
  claim rules.gives_the_best_task_once(old self, self, placeholder, event)
  claim rules.only_gives_to_the_caller(old self, self, placeholder, event, result)
  claim rules.records_each_holder(old self, self)
  claim rules.keeps_each_holder(old self, self, placeholder, event)
  claim rules.only_workers_confirm(old self, self, placeholder, event)
  claim rules.replaces_what_is_lost(old self, self, placeholder, event)
  claim rules.reserves_what_it_opens(old self, self, result)
  claim rules.cancels_what_it_closes(old self, self, placeholder, event, result)
  claim rules.only_cancels_for_a_reason(old self, self, placeholder, event, result)
  claim rules.notes_each_report(placeholder, event, result)

  match event {
    :message(:queued) => {
      if edit @open.get(placeholder) is some(opening) { opening.is_confirmed = true }
      []
    }
    :message(:callback) => @answer(placeholder, edit rng)
    :message(:gave_up) => @take_back(placeholder, edit rng)
    :reply_due => match @open.get(placeholder) {
      none => []                                   // It has already been granted or canceled.
      some(opening) if opening.is_confirmed => []  // The reply came in time.

      // Perhaps only the reply was lost, so the worker is told too.
      some(_) => [Send { placeholder, message: :cancel }] + @replace(placeholder, edit rng)
    }
  }
}

// Says whether a placeholder that this job left has been canceled.
fn Dispatch.is_canceled(self, placeholder: Placeholder) -> Bool {
  proved require @has_left(placeholder)
  claim result == (@answer_to(placeholder) == :nothing)

  not @open.has(placeholder) and not @ledger.grants.has(placeholder)
}

fn Dispatch.answer(edit self, placeholder: Placeholder, edit rng: Rng) -> List<Send> {
  proved require @has_left(placeholder) and @is_in_order()
  claim @is_in_order()
  claim rules.cancels_what_it_closes(old self, self, placeholder, :message(:callback), result)
  claim rules.only_cancels_for_a_reason(old self, self, placeholder, :message(:callback), result)
  claim rules.only_workers_confirm(old self, self, placeholder, :message(:callback))
  claim rules.reserves_what_it_opens(old self, self, result)

  // The ledger knows nothing of cancels, and would hand this placeholder a task. Its worker would
  // never run that task if the cancel reached it first.
  if @is_canceled(placeholder) { return [Send { placeholder, message: :cancel }] }

  answer = @ledger.answer(placeholder)
  message: ToWorker = match answer {
    :task(entry) => :grant(@ledger.task(entry))
    :nothing => :cancel
  }

  var sends: List<Send> = [Send { placeholder, message }]

  // If a more restricted task took this placeholder, the pool that it was left for has lost it.
  if answer is :task(entry) and @open.get(placeholder)?.pool == entry.pool {
    @open.swap_remove(placeholder)
  } else {
    sends += @replace(placeholder, edit rng)
  }

  if not @ledger.has_waiting() { sends += @cancel_leftovers() }
  sends
}

fn Dispatch.take_back(edit self, placeholder: Placeholder, edit rng: Rng) -> List<Send> {
  proved require @has_left(placeholder) and @is_in_order()
  claim @is_in_order()
  claim every other, _ in old @open { other == placeholder or @open.has(other) }
  claim rules.only_workers_confirm(old self, self, placeholder, :message(:gave_up))
  claim rules.replaces_what_is_lost(old self, self, placeholder, :message(:gave_up))
  claim rules.reserves_what_it_opens(old self, self, result)

  // Once it's closed, a callback that this report overtook can't get a task that nobody will run.
  var sends = [Send { placeholder, message: :noted }] + @replace(placeholder, edit rng)
  if @ledger.take_back(placeholder) is some(entry) {
    sends += @place(entry.pool, @probes, edit rng)
  }

  sends
}

// Closes a placeholder that did nothing for its pool, and leaves another if the pool needs it.
fn Dispatch.replace(edit self, placeholder: Placeholder, edit rng: Rng) -> List<Send> {
  opening = @open.swap_remove(placeholder) else return []
  if @ledger.pools[opening.pool].has_waiting() { @place(opening.pool, 1, edit rng) } else { [] }
}

fn Dispatch.place(edit self, pool: Size, count: Size, edit rng: Rng) -> List<Send> {
  claim identical(@ledger, old @ledger) and @probes == old @probes and @placed >= old @placed
  claim @scheduler == old @scheduler and @job == old @job
  claim every at: Int {
    @open_for(at) == (old self).open_for(at) + if at == pool { count } else { 0 }
  }

  claim @open.size == old @open.size + count
  claim every send in result { send.message is :reserve and @open.has(send.placeholder) }
  claim every placeholder, opening in old @open { @open.get(placeholder) == opening }
  claim every placeholder, opening in @open {
    (old @open).has(placeholder)
      or (placeholder.number >= old @placed
        and not opening.is_confirmed
        and result.has(Send { placeholder, message: :reserve }))
  }

  var sends = List<Send>()
  for done, worker in sample(@ledger.pools[pool].group.workers, count, edit rng) {
    invariant every at: Int {
      @open_for(at) == (old self).open_for(at) + if at == pool { done } else { 0 }
    }

    invariant @open.size == old @open.size + done

    placeholder = Placeholder { scheduler: @scheduler, job: @job, number: @placed, worker }
    @placed += 1
    @open[placeholder] = Opening { pool }
    sends.push(Send { placeholder, message: :reserve })
  }

  sends
}

// A cancel isn't repeated. If it's lost, the worker calls back, and gets it as the answer.
fn Dispatch.cancel_leftovers(edit self) -> List<Send> {
  claim @open.is_empty() and identical(@ledger, old @ledger)
  claim @probes == old @probes and @placed == old @placed
  claim @scheduler == old @scheduler and @job == old @job
  claim every send in result {
    send.message is :cancel and (old @open).has(send.placeholder)
  }

  claim every placeholder, _ in old @open { result.has(Send { placeholder, message: :cancel }) }

  leftovers = @open.keys()
  @open = Map()
  leftovers.map(placeholder => Send { placeholder, message: :cancel })
}
