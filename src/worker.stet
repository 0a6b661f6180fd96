// The rules that a worker follows. It takes one event at a time, and returns what to do about it.
import ./cluster { SchedulerId }
import ./protocol { Placeholder, Timing, ToScheduler, ToWorker }
import ./worker_queue { Queue }
import ./workload { Task }

// A report to a silent scheduler is repeated less and less often, down to once in this many retry
// intervals.
const max_backoff = 16

pub type Alarm =
  | call_again(Placeholder)
  | give_up(Placeholder)
  | report_again(Placeholder, interval: Duration)

pub type Event = message(Placeholder, ToWorker) | alarm(Alarm) | task_finished

pub type Action =
  | send(Placeholder, ToScheduler)
  | set_alarm(after: Duration, Alarm)
  | start(Placeholder, Task)

pub type Activity = idle | waiting(Placeholder) | running(Task)

// How far a placeholder has come. The last three are final, and are remembered so that a late copy
// of a message can't bring it back.
pub type Stage = queued | called | started | canceled | given_up

pub type Worker {
  pub readonly timing: Timing,
  pub readonly activity: Activity = :idle,
  pub readonly stages: Map<Placeholder, Stage> = Map(),
  pub readonly queue: Queue = Queue(),  // A canceled placeholder stays here until it's reached.

  // Each of these was given up, and its scheduler may not know.
  pub readonly unreported: Map<SchedulerId, Placeholder> = Map(),
}
  claim if @activity is :waiting(placeholder) { @stages.get(placeholder) == :called }
  claim every scheduler, placeholder in @unreported {
    placeholder.scheduler == scheduler and @stages.get(placeholder) == :given_up
  }

  // No placeholder is forgotten. Until it's final, it's either in the queue or being waited for.
  claim every placeholder, stage in @stages {
    if stage is :queued { @queue.has(placeholder) }
  }
  claim every placeholder, stage in @stages {
    if stage is :called { @activity == :waiting(placeholder) }
  }

  // A scheduler that's passed over is still being sent a report, so its return will be noticed.
  claim every scheduler: SchedulerId { @queue.silent.has(scheduler) == @unreported.has(scheduler) }

  // Only a reply to that report shows that a scheduler has been awake since the wait ran out. Until
  // then the worker doesn't wait for it again, or one silence could cost it two waits.
  claim if @activity is :waiting(placeholder) { not @unreported.has(placeholder.scheduler) }

pub fn Worker.new(timing: Timing) -> Worker { Worker { timing } }

pub spec fn Worker.is_silent(self, placeholder: Placeholder) -> Bool {
  @queue.silent.has(placeholder.scheduler)
}

fn Worker.is_reporting(self, placeholder: Placeholder) -> Bool {
  @unreported.get(placeholder.scheduler) == placeholder
}

// Says whether these actions report giving up, and set an alarm to do so again.
pub spec fn reports(actions: [Action], placeholder: Placeholder) -> Bool {
  actions.has(:send(placeholder, :gave_up)) and any action in actions {
    action is :set_alarm(_, :report_again(about, _)) and about == placeholder
  }
}

pub fn Worker.handle(edit self, event: Event) -> List<Action> {
  // The fixed wait. Each wait sets its alarm as it begins, and is over when that rings. A
  // placeholder is only waited for once, and never while its scheduler counts as silent.
  claim if @activity is :waiting(placeholder) and @activity != old @activity {
    result.has(:set_alarm(old @timing.wait, :give_up(placeholder)))
      and (old @stages).get(placeholder) is none | some(:queued)
      and not @is_silent(placeholder)
  }

  claim if event is :alarm(:give_up(placeholder)) and old @activity == :waiting(placeholder) {
    @activity != :waiting(placeholder)
      and @is_silent(placeholder)
      and result.has(:send(placeholder, :gave_up))
  }

  // A scheduler counts as silent from when a wait for it runs out until it notes that very report.
  claim every scheduler: SchedulerId {
    @queue.silent.has(scheduler) == match event {
      :message(about, :noted) if (old @unreported).get(scheduler) == about => false
      :alarm(:give_up(about))
        if about.scheduler == scheduler and old @activity == :waiting(about) => true
      else => (old @queue.silent).has(scheduler)
    }
  }

  claim @timing == old @timing

  // A callback is repeated for as long as the wait lasts, and a report until it's noted.
  claim if @activity is :waiting(placeholder)
      and (@activity != old @activity or event == :alarm(:call_again(placeholder))) {
    result.has(:send(placeholder, :callback))
      and result.has(:set_alarm(@timing.retry, :call_again(placeholder)))
  }

  claim every _, placeholder in old @unreported {
    @is_reporting(placeholder) == (event != :message(placeholder, :noted))
  }

  claim if event is :alarm(:give_up(placeholder)) and old @activity == :waiting(placeholder) {
    @is_reporting(placeholder) and reports(result, placeholder)
  }

  claim if event is :alarm(:report_again(placeholder, _)) and @is_reporting(placeholder) {
    reports(result, placeholder)
  }

  claim if event is :message(about, _) and @unreported.get(about.scheduler) is some(placeholder) {
    result.has(:send(placeholder, :gave_up))
  }

  // A worker is never idle while a scheduler that isn't silent has a placeholder in its queue.
  claim if @activity is :idle { not @queue.has_ready() }

  // It starts exactly the task that it's granted while it waits, and runs one at a time.
  claim every placeholder: Placeholder, task: Task {
    result.has(:start(placeholder, task))
      == (event == :message(placeholder, :grant(task)) and old @activity == :waiting(placeholder))
  }

  claim result.count(action => action is :start(_, _)) <= 1
  claim every action in result {
    match action {
      :start(placeholder, task) => {
        @activity == :running(task) and @stages.get(placeholder) == :started
      }
      :send(placeholder, :callback) => @activity == :waiting(placeholder)
      :send(placeholder, :gave_up) => @stages.get(placeholder) == :given_up
      :send(placeholder, :queued) => event == :message(placeholder, :reserve)
      :set_alarm(after, :give_up(_)) => after == @timing.wait
      :set_alarm(_, _) => true
    }
  }

  claim if old @activity is :running(_) and event is not :task_finished {
    @activity == old @activity
  }

  // Only a task's end frees a busy worker, so it's never busy without having started one.
  claim if @activity is :running(task) and @activity != old @activity {
    event is :message(placeholder, _) and result.has(:start(placeholder, task))
  }

  // A placeholder starts at most one task, and none if the worker says that it gave up.
  claim every placeholder, stage in old @stages {
    if stage is :started | :canceled | :given_up { @stages.get(placeholder) == stage }
  }

  // It only knows of the placeholders that messages have named.
  claim every placeholder, _ in @stages {
    (old @stages).has(placeholder) or (event is :message(about, _) and about == placeholder)
  }

  // A placeholder only moves forward, and only for a reason. One that's canceled is never waited
  // for.
  claim every placeholder, stage in @stages {
    (old @stages).get(placeholder) == stage or match stage {
      :queued => event == :message(placeholder, :reserve) and not (old @stages).has(placeholder)
      :called =>
        (old @stages).get(placeholder) == :queued or event == :message(placeholder, :reserve)
      :started => event is :message(about, :grant(_)) and about == placeholder
      :canceled => event == :message(placeholder, :cancel)
      :given_up => event == :alarm(:give_up(placeholder)) and old @activity == :waiting(placeholder)
    }
  }

  claim every placeholder, _ in old @stages { @stages.has(placeholder) }
  claim if event is :message(placeholder, :reserve) {
    @stages.has(placeholder) and result.has(:send(placeholder, :queued))
  }

  claim if event is :message(placeholder, :cancel) {
    @stages.get(placeholder) is some(:started | :canceled | :given_up)
  }

  claim if event is :task_finished { @activity is not :running(_) }

  actions = match event {
    :message(placeholder, message) => {
      @receive(placeholder, message) + @remind(placeholder.scheduler)
    }
    :alarm(alarm) => @ring(alarm)
    :task_finished => {
      if @activity is :running(_) { @activity = :idle }
      []
    }
  }

  if @activity is :idle { actions + @call_next() } else { actions }
}

fn Worker.receive(edit self, placeholder: Placeholder, message: ToWorker) -> List<Action> {
  match message {
    :reserve => {
      if not @stages.has(placeholder) {
        @queue.push(placeholder)
        @stages[placeholder] = :queued
      }

      [:send(placeholder, :queued)]
    }
    :grant(task) => {
      if @activity != :waiting(placeholder) { return [] }
      @activity = :running(task)
      @stages[placeholder] = :started
      [:start(placeholder, task)]
    }
    :cancel => {
      if @activity == :waiting(placeholder) { @activity = :idle }
      if @stages.get(placeholder) is not some(:started | :given_up) {
        @stages[placeholder] = :canceled
      }

      []
    }
    :noted => {
      if @is_reporting(placeholder) {
        @unreported.swap_remove(placeholder.scheduler)
        @queue.mark_heard(placeholder.scheduler)
      }

      []
    }
  }
}

// A message from a silent scheduler may mean that it's back, or may be from before its silence. So
// the worker asks, without waiting for its next report to be due.
fn Worker.remind(self, scheduler: SchedulerId) -> List<Action> {
  placeholder = @unreported.get(scheduler) else return []
  [:send(placeholder, :gave_up)]
}

fn Worker.ring(edit self, alarm: Alarm) -> List<Action> {
  match alarm {
    :call_again(placeholder) => {
      if @activity == :waiting(placeholder) { call_back(placeholder, @timing) } else { [] }
    }
    :give_up(placeholder) => {
      if @activity != :waiting(placeholder) { return [] }
      @queue.mark_silent(placeholder.scheduler)
      @activity = :idle
      @stages[placeholder] = :given_up
      @unreported[placeholder.scheduler] = placeholder
      report(placeholder, @timing.retry)
    }
    :report_again(placeholder, interval) => {
      if not @is_reporting(placeholder) { return [] }
      report(placeholder, min(interval * 2, @timing.retry * max_backoff))
    }
  }
}

// Calls back about the next placeholder, if there is one.
fn Worker.call_next(edit self) -> List<Action> {
  proved require @activity is :idle

  while @queue.pop() is some(placeholder) {
    if @stages.get(placeholder) != :queued { continue }
    @stages[placeholder] = :called
    @activity = :waiting(placeholder)
    return call_back(placeholder, @timing) + [:set_alarm(@timing.wait, :give_up(placeholder))]
  }

  []
}

fn call_back(placeholder: Placeholder, timing: Timing) -> List<Action> {
  [:send(placeholder, :callback), :set_alarm(timing.retry, :call_again(placeholder))]
}

// The scheduler may have granted a task that only this report can free, so it's repeated until it's
// noted. That reply is also how the worker learns that a silent scheduler is back.
fn report(placeholder: Placeholder, interval: Duration) -> List<Action> {
  [:send(placeholder, :gave_up), :set_alarm(interval, :report_again(placeholder, interval))]
}
