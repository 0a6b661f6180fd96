// What has to be true each time that a worker acts. These functions are only for claims. They're
// grouped by subject, and each subject begins with the terms that its rules use.
//
// `was` and `now` are a worker before and after an event, and `actions` are what it did about it.
import ./cluster { SchedulerId }
import ./protocol { Placeholder, Timing }
import ./worker { Action, Event, Worker }
import ./workload { Task }

pub spec fn keeps_its_settings(was: Worker, now: Worker) -> Bool {
  now.timing == was.timing and now.slots == was.slots and now.limit() == was.limit()
}

// Nothing that it does contradicts its records, or the event.
pub spec fn acts_on_its_records(now: Worker, event: Event, actions: [Action]) -> Bool {
  every action in actions {
    match action {
      :start(placeholder, _) => now.stages.get(placeholder) == :started
      :send(placeholder, :callback) => now.awaited.has(placeholder)
      :send(placeholder, :gave_up) => now.stages.get(placeholder) == :given_up
      :send(placeholder, :queued) => event == :message(placeholder, :reserve)
      :set_alarm(after, :give_up(_)) => after == now.timing.wait
      :set_alarm(_, _) | :turn_away(_) => true
    }
  }
}

// Accepting placeholders, and turning them away

pub spec fn knows(node: Worker, placeholder: Placeholder) -> Bool {
  node.stages.has(placeholder) or node.canceled_early.includes(placeholder)
}

pub spec fn passes_over(node: Worker, placeholder: Placeholder) -> Bool {
  node.passed_over.has(placeholder.scheduler)
}

// The placeholders that count are those that are waiting their turn, apart from other schedulers'
// that are being passed over.
pub spec fn is_full_for(node: Worker, scheduler: SchedulerId) -> Bool {
  in_the_way = node.stages.count((placeholder, stage) => {
    stage is :queued and (placeholder.scheduler == scheduler or not passes_over(node, placeholder))
  })

  node.limit() is some(limit) and in_the_way >= limit * node.slots
}

// Says whether an event brings a new placeholder to a worker that's full.
pub spec fn finds_it_full(was: Worker, event: Event) -> Bool {
  event is :message(placeholder, :reserve)
    and not knows(was, placeholder)
    and is_full_for(was, placeholder.scheduler)
}

pub spec fn accepts_unless_full(was: Worker, now: Worker, event: Event, actions: [Action]) -> Bool {
  if event is :message(placeholder, :reserve) and not finds_it_full(was, event) {
    knows(now, placeholder) and actions.has(:send(placeholder, :queued))
  }
}

// It turns away exactly the new placeholders that find it full, and then does nothing else.
pub spec fn turns_away_if_full(was: Worker, now: Worker, event: Event, actions: [Action]) -> Bool {
  (every placeholder: Placeholder {
    actions.has(:turn_away(placeholder))
      == (event == :message(placeholder, :reserve) and finds_it_full(was, event))
  }) and if finds_it_full(was, event) { actions.size == 1 and identical(now, was) }
}

// Whatever is in its queue, it never turns away a placeholder that it could serve at once.
pub spec fn never_turns_away_what_it_could_serve(now: Worker, actions: [Action]) -> Bool {
  every placeholder: Placeholder {
    if actions.has(:turn_away(placeholder)) {
      now.running + now.awaited.size == now.slots or passes_over(now, placeholder)
    }
  }
}

// Keeping track of placeholders

// It keeps every placeholder that it has, and only adds one that a message names.
pub spec fn keeps_its_placeholders(was: Worker, now: Worker, event: Event) -> Bool {
  (every placeholder, _ in was.stages { now.stages.has(placeholder) })
    and every placeholder, _ in now.stages {
      was.stages.has(placeholder) or (event is :message(about, _) and about == placeholder)
    }
}

// A placeholder only moves forward, and only for a reason. It never leaves a final stage, so it
// starts at most one task, and none once it's canceled or given up.
pub spec fn only_moves_forward(was: Worker, now: Worker, event: Event) -> Bool {
  (every placeholder, stage in was.stages {
    if stage is :started | :canceled | :given_up { now.stages.get(placeholder) == stage }
  })
    and every placeholder, stage in now.stages {
      was.stages.get(placeholder) == stage or match stage {
        :queued => event == :message(placeholder, :reserve) and not was.stages.has(placeholder)
        :called =>
          was.stages.get(placeholder) == :queued or event == :message(placeholder, :reserve)
        :started => event is :message(about, :grant(_)) and about == placeholder
        :canceled => event == :message(placeholder, :cancel)
        :given_up => ends_the_wait(was, event, placeholder)
      }
    }
}

// A cancel always finishes its placeholder. If the worker hasn't accepted that one, the cancel is
// remembered for good, and so it's never queued.
pub spec fn remembers_each_cancel(was: Worker, now: Worker, event: Event) -> Bool {
  (if event is :message(placeholder, :cancel) {
    now.stages.get(placeholder) is some(:started | :canceled | :given_up)
      or now.canceled_early.includes(placeholder)
  })
    and every placeholder: Placeholder {
      now.canceled_early.includes(placeholder)
        == (was.canceled_early.includes(placeholder)
          or (event == :message(placeholder, :cancel) and not was.stages.has(placeholder)))
    }
}

// Calling back

// Says whether these actions call back, and set an alarm to do so again.
pub spec fn calls_back(actions: [Action], placeholder: Placeholder, timing: Timing) -> Bool {
  actions.has(:send(placeholder, :callback))
    and actions.has(:set_alarm(timing.retry, :call_again(placeholder)))
}

// Each wait sets its alarm as it begins. A placeholder is only waited for once, and never while its
// scheduler is passed over.
pub spec fn times_each_wait(was: Worker, now: Worker, actions: [Action]) -> Bool {
  every placeholder, _ in now.awaited {
    was.awaited.has(placeholder)
      or (actions.has(:set_alarm(was.timing.wait, :give_up(placeholder)))
        and was.stages.get(placeholder) is none | some(:queued)
        and not passes_over(now, placeholder))
  }
}

// A callback is repeated for as long as its wait lasts.
pub spec fn repeats_callbacks(was: Worker, now: Worker, event: Event, actions: [Action]) -> Bool {
  every placeholder, _ in now.awaited {
    if not was.awaited.has(placeholder) or event == :alarm(:call_again(placeholder)) {
      calls_back(actions, placeholder, now.timing)
    }
  }
}

// Giving up, and reporting that

// Says whether an event ends this callback, by ending the wait for any to the same scheduler.
pub spec fn ends_the_wait(was: Worker, event: Event, placeholder: Placeholder) -> Bool {
  event is :alarm(:give_up(expired))
    and was.awaited.has(expired)
    and was.awaited.has(placeholder)
    and placeholder.scheduler == expired.scheduler
}

pub spec fn is_reporting(node: Worker, placeholder: Placeholder) -> Bool {
  node.passed_over.get(placeholder.scheduler) is some(given_up)
    and given_up.unnoted.has(placeholder)
}

// Says whether these actions report giving up, and set an alarm to do so again.
pub spec fn reports(actions: [Action], placeholder: Placeholder) -> Bool {
  actions.has(:send(placeholder, :gave_up)) and any action in actions {
    action is :set_alarm(_, :report_again(about, _)) and about == placeholder
  }
}

// When a wait's alarm rings, it's over, and so is every other wait for that scheduler.
pub spec fn gives_up_on_time(was: Worker, now: Worker, event: Event, actions: [Action]) -> Bool {
  every placeholder: Placeholder {
    if ends_the_wait(was, event, placeholder) {
      not now.awaited.has(placeholder)
        and passes_over(now, placeholder)
        and is_reporting(now, placeholder)
        and reports(actions, placeholder)
    }
  }
}

// A report is repeated from when its wait runs out until it's noted. Its scheduler is passed over
// for as long as any is.
pub spec fn reports_until_noted(was: Worker, now: Worker, event: Event, actions: [Action]) -> Bool {
  (every placeholder: Placeholder {
    is_reporting(now, placeholder)
      == (ends_the_wait(was, event, placeholder)
        or (is_reporting(was, placeholder) and event != :message(placeholder, :noted)))
  })
    and if event is :alarm(:report_again(placeholder, _)) and is_reporting(now, placeholder) {
      reports(actions, placeholder)
    }
}

// Noting any of the reports from the latest wait prompts none. Any other message that isn't turned
// away prompts only the oldest that's left.
pub spec fn prompts_one_report(was: Worker, now: Worker, event: Event, actions: [Action]) -> Bool {
  if event is :message(about, message) and not finds_it_full(was, event) {
    every placeholder: Placeholder {
      actions.has(:send(placeholder, :gave_up))
        == (now.passed_over.get(about.scheduler) is some(given_up)
          and not (message is :noted and given_up.oldest_first.has(about))
          and given_up.oldest_unnoted() == placeholder)
    }
  }
}

// Running tasks

// It starts exactly the tasks that it's granted while it waits for them, and each only once.
pub spec fn starts_what_is_granted(was: Worker, event: Event, actions: [Action]) -> Bool {
  actions.count(action => action is :start(_, _)) <= 1
    and every placeholder: Placeholder, task: Task {
      actions.has(:start(placeholder, task))
        == (event == :message(placeholder, :grant(task)) and was.awaited.has(placeholder))
    }
}

// A task holds a slot from its start until its end, and nothing else counts as running.
pub spec fn counts_running_tasks(was: Worker, now: Worker, event: Event) -> Bool {
  now.running == match event {
    :message(placeholder, :grant(_)) if was.awaited.has(placeholder) => was.running + 1
    :task_finished if was.running > 0 => was.running - 1
    else => was.running
  }
}
