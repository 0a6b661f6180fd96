// What has to be true each time that a scheduler acts. These functions are only for claims, which
// are made of one job's Dispatch, and again of the Scheduler that the simulator calls.
//
// `was` and `now` are a job before and after an event, and `sends` are the messages that were sent.
import ./dispatch { Dispatch, Event, Send }
import ./ledger { Entry, is_best_answer }
import ./protocol { Placeholder, ToWorker }
import ./workload { Group }

// A new job has all of its tasks waiting, with exactly their share of placeholders. Workers are
// told of each of those, and of nothing else.
pub spec fn starts(job: Dispatch, groups: [Group], sends: [Send]) -> Bool {
  job.ledger.grants.is_empty()
    and job.ledger.pools.size == groups.size
    and (every at, pool in job.ledger.pools {
      pool.group == groups[at]
        and pool.waiting_count() == groups[at].tasks.size
        and job.open_for(at) == groups[at].tasks.size * job.probes
    })
    and (every send in sends { send.message is :reserve and job.open.has(send.placeholder) })
    and every placeholder, opening in job.open {
      tells(sends, placeholder, :reserve) and not opening.is_confirmed
    }
}

// These are the rules for every later event.
pub spec fn all_hold(
  was: Dispatch,
  now: Dispatch,
  placeholder: Placeholder,
  event: Event,
  sends: [Send],
) -> Bool {
  keeps_the_job(was, now)
    and answers_a_callback(now, placeholder, event, sends)
    and keeps_its_answers(was, now)
    and only_sends_its_answers(now, sends)
    and gives_the_best_task_once(was, now, placeholder, event)
    and only_gives_to_the_caller(was, now, placeholder, event, sends)
    and records_each_holder(was, now)
    and keeps_each_holder(was, now, placeholder, event)
    and only_workers_confirm(was, now, placeholder, event)
    and replaces_what_is_lost(was, now, placeholder, event)
    and reserves_what_it_opens(was, now, sends)
    and cancels_what_it_closes(was, now, placeholder, event, sends)
    and only_cancels_for_a_reason(was, now, placeholder, event, sends)
    and notes_each_report(placeholder, event, sends)
}

pub spec fn tells(sends: [Send], placeholder: Placeholder, message: ToWorker) -> Bool {
  sends.has(Send { placeholder, message })
}

pub spec fn keeps_the_job(was: Dispatch, now: Dispatch) -> Bool {
  now.scheduler == was.scheduler
    and now.job == was.job
    and now.probes == was.probes
    and now.placed >= was.placed
    and now.ledger.pools.size == was.ledger.pools.size
    and every at, pool in now.ledger.pools { pool.group == was.ledger.pools[at].group }
}

// A callback is answered from the job's records,
pub spec fn answers_a_callback(
  now: Dispatch,
  placeholder: Placeholder,
  event: Event,
  sends: [Send],
) -> Bool {
  if event is :message(:callback) {
    match now.answer_to(placeholder) {
      some(:task(entry)) => tells(sends, placeholder, :grant(now.ledger.task(entry)))
      some(:nothing) => tells(sends, placeholder, :cancel)
      none => false
    }
  }
}

// where an answer never changes,
pub spec fn keeps_its_answers(was: Dispatch, now: Dispatch) -> Bool {
  every earlier: Placeholder {
    if was.answer_to(earlier) is some(answer) { now.answer_to(earlier) == answer }
  }
}

// and no worker is ever told anything else.
pub spec fn only_sends_its_answers(now: Dispatch, sends: [Send]) -> Bool {
  every send in sends {
    match send.message {
      :grant(task) =>
        now.answer_to(send.placeholder) is some(:task(entry)) and task == now.ledger.task(entry)
      :cancel => now.answer_to(send.placeholder) == :nothing
      :reserve => now.open.has(send.placeholder)
      :noted => true
    }
  }
}

// A first callback gets the most restricted task that it can, and a repeated one uses nothing up.
pub spec fn gives_the_best_task_once(
  was: Dispatch,
  now: Dispatch,
  placeholder: Placeholder,
  event: Event,
) -> Bool {
  if event is :message(:callback) and now.answer_to(placeholder) is some(answer) {
    if was.answer_to(placeholder) is not none {
      now.ledger.pools == was.ledger.pools
    } else {
      is_best_answer(was.ledger.pools, placeholder.worker, answer)
    }
  }
}

// Binding is late: a task is only granted in reply to a callback, and only a first one takes a
// task.
pub spec fn only_gives_to_the_caller(
  was: Dispatch,
  now: Dispatch,
  placeholder: Placeholder,
  event: Event,
  sends: [Send],
) -> Bool {
  (every send in sends {
    if send.message is :grant(_) {
      send.placeholder == placeholder and event is :message(:callback)
    }
  })
    and every entry: Entry {
      if was.ledger.holder(entry) is none and now.ledger.holder(entry) is some(holder) {
        holder == placeholder and event is :message(:callback) and was.answer_to(holder) is none
      }
    }
}

// The placeholder that's first granted a task holds it,
pub spec fn records_each_holder(was: Dispatch, now: Dispatch) -> Bool {
  every other, entry in now.ledger.grants {
    was.ledger.grants.has(other) or now.ledger.holder(entry) == other
  }
}

// until its worker says that it gave up.
pub spec fn keeps_each_holder(
  was: Dispatch,
  now: Dispatch,
  placeholder: Placeholder,
  event: Event,
) -> Bool {
  every entry: Entry {
    if was.ledger.holder(entry) is some(holder) {
      now.ledger.holder(entry)
        == if holder == placeholder and event is :message(:gave_up) { none } else { holder }
    }
  }
}

// A placeholder counts as confirmed exactly when its worker has said that it's queued.
pub spec fn only_workers_confirm(
  was: Dispatch,
  now: Dispatch,
  placeholder: Placeholder,
  event: Event,
) -> Bool {
  every other, opening in now.open {
    opening.is_confirmed
      == ((was.open.get(other) is some(earlier) and earlier.is_confirmed)
        or (other == placeholder and event is :message(:queued)))
  }
}

// A placeholder that's lost is closed, and another takes its place if its pool still needs one.
pub spec fn replaces_what_is_lost(
  was: Dispatch,
  now: Dispatch,
  placeholder: Placeholder,
  event: Event,
) -> Bool {
  if was.open.get(placeholder) is some(opening)
      and (event is :message(:gave_up) or (event is :reply_due and not opening.is_confirmed)) {
    not now.open.has(placeholder)
      and if now.ledger.pools[opening.pool].has_waiting() {
        now.open_for(opening.pool) == was.open_for(opening.pool)
      }
  }
}

// Workers are told of each placeholder that's left,
pub spec fn reserves_what_it_opens(was: Dispatch, now: Dispatch, sends: [Send]) -> Bool {
  every other, _ in now.open { was.open.has(other) or tells(sends, other, :reserve) }
}

// and of each one that's closed, unless it was just given a task or its worker gave it up.
pub spec fn cancels_what_it_closes(
  was: Dispatch,
  now: Dispatch,
  placeholder: Placeholder,
  event: Event,
  sends: [Send],
) -> Bool {
  every other, _ in was.open {
    now.open.has(other)
      or tells(sends, other, :cancel)
      or (other == placeholder
        and (event is :message(:gave_up) or now.answer_to(other) is some(:task(_))))
  }
}

// While tasks are waiting, the only placeholder that can be canceled is the one that the event is
// about, and there has to be a reason. Once none is waiting, the job's leftovers can be too. This
// covers every cancel that's sent, whoever's placeholder it names, and any that's only recorded.
pub spec fn only_cancels_for_a_reason(
  was: Dispatch,
  now: Dispatch,
  placeholder: Placeholder,
  event: Event,
  sends: [Send],
) -> Bool {
  every other: Placeholder {
    if tells(sends, other, :cancel) or (was.open.has(other) and now.answer_to(other) == :nothing) {
      (other == placeholder and is_reason_to_cancel(was, placeholder, event))
        or (was.open.has(other) and not now.ledger.has_waiting())
    }
  }
}

// These are the reasons that README.md gives.
pub spec fn is_reason_to_cancel(was: Dispatch, placeholder: Placeholder, event: Event) -> Bool {
  match was.open.get(placeholder) {
    some(opening) => match event {
      :reply_due => not opening.is_confirmed
      :message(:gave_up) => true
      :message(:callback) => is_best_answer(was.ledger.pools, placeholder.worker, :nothing)
      :message(:queued) => false
    }

    // A cancel is only repeated as the answer to a callback.
    none => event is :message(:callback) and was.answer_to(placeholder) == :nothing
  }
}

// A worker that gave up passes over this scheduler's placeholders until it gets this reply.
pub spec fn notes_each_report(placeholder: Placeholder, event: Event, sends: [Send]) -> Bool {
  tells(sends, placeholder, :noted) == (event is :message(:gave_up))
}
