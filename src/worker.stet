// The rules that a worker follows. It takes one event at a time, and returns what to do about it.
//
// A worker can't tell a silent scheduler from lost messages. If a callback's wait runs out, it
// gives up its callbacks to that scheduler, and reports each with a `gave_up` message. It then
// passes over that scheduler's placeholders until every one of those reports has been `noted`.
import ./cluster { SchedulerId, Slots }
import ./count { Count }
import ./give_ups { GiveUps, PassedOver }
import ./placeholder_set { PlaceholderSet }
import ./protocol { Placeholder, Timing, ToScheduler, ToWorker }
import ./room { Room }
import ./worker_queue { Queue }
import ./worker_rules as rules
import ./workload { Task }

// A report is repeated less and less often, down to once in this many retry intervals.
const max_backoff = 16

pub type Alarm =
  | call_again(Placeholder)
  | give_up(Placeholder)
  | report_again(Placeholder, interval: Duration)

pub type Event = message(Placeholder, ToWorker) | alarm(Alarm) | task_finished

pub type Action =
  | send(Placeholder, ToScheduler)
  | set_alarm(after: Duration, Alarm)
  | start(Placeholder, Task)
  | turn_away(Placeholder)  // Nothing is sent. This only says what happened, for the trace.

// How far an accepted placeholder has come. The last three are final, and are remembered so that a
// late copy of a message can't bring it back.
pub type Stage = queued | called | started | canceled | given_up

pub type Worker {
  pub readonly timing: Timing,
  pub readonly slots: Slots,
  pub readonly running: Size = 0,

  // These are the outstanding callbacks, numbered in the order that they were made.
  pub readonly awaited: Map<Placeholder, Int> = Map(),
  calls: Int = 0,

  // These were canceled without ever being accepted, so they have no stage. They're kept in case a
  // late `reserve` follows, and a worker that stays full can have millions.
  pub readonly canceled_early: PlaceholderSet = PlaceholderSet(),

  pub readonly stages: Map<Placeholder, Stage> = Map(),
  pub readonly queue: Queue = Queue(),  // A canceled placeholder stays here until it's reached.
  pub readonly passed_over: PassedOver = Map(),
  room: Box<Room>?,  // This is boxed so that workers without a limit stay small.
}
  claim @running + @awaited.size <= @slots

  claim every placeholder, _ in @stages { not @canceled_early.includes(placeholder) }
  claim every placeholder, _ in @awaited { @stages.get(placeholder) == :called }

  // A scheduler that's passed over is still being sent a report, so its return will be noticed.
  claim every scheduler, given_up in @passed_over {
    not given_up.unnoted.is_empty() and every placeholder in given_up.unnoted {
      placeholder.scheduler == scheduler and @stages.get(placeholder) == :given_up
    }
  }

  // No placeholder is forgotten. Until it's final, it's either in the queue or being waited for.
  claim every placeholder, stage in @stages {
    if stage is :queued { @queue.has(placeholder) }
  }
  claim every placeholder, stage in @stages {
    if stage is :called { @awaited.has(placeholder) }
  }

  // Only a noted report shows that a scheduler has been awake since the wait ran out. No slot
  // waits for it while any report is unnoted, so one silence can't cost the worker two waits.
  claim every placeholder, _ in @awaited { not @passed_over.has(placeholder.scheduler) }

  // Room is taken by exactly the placeholders that are waiting their turn.
  claim if @room is some(room) { counts_the_queued(room, @stages) }

pub fn Worker.new(timing: Timing, slots: Slots, limit: Count? = none) -> Worker {
  claim result.limit() == limit and result.uses_its_slots()

  Worker { timing, slots, room: limit.map(per_slot => Box.of(Room(per_slot))) }
}

spec fn counts_the_queued(room: Room, stages: Map<Placeholder, Stage>) -> Bool {
  room.taken == stages.count((_, stage) => stage is :queued) and every scheduler: SchedulerId {
    room.taken_by(scheduler) == stages.count(
      (placeholder, stage) => stage is :queued and placeholder.scheduler == scheduler
    )
  }
}

pub spec fn Worker.limit(self) -> Count? { @room?.limit }

// No slot is free while the queue has a placeholder that isn't being passed over.
pub spec fn Worker.uses_its_slots(self) -> Bool {
  if @running + @awaited.size < @slots { not @queue.has_ready(@passed_over) } else { true }
}

pub fn Worker.handle(edit self, event: Event) -> List<Action> {
  proved require @uses_its_slots()
  claim @uses_its_slots()
  claim rules.keeps_its_settings(old self, self)
  claim rules.acts_on_its_records(self, event, result)

  claim rules.accepts_unless_full(old self, self, event, result)
  claim rules.turns_away_if_full(old self, self, event, result)
  claim rules.never_turns_away_what_it_could_serve(self, result)

  claim rules.keeps_its_placeholders(old self, self, event)
  claim rules.only_moves_forward(old self, self, event)
  claim rules.remembers_each_cancel(old self, self, event)

  claim rules.times_each_wait(old self, self, result)
  claim rules.repeats_callbacks(old self, self, event, result)

  claim rules.gives_up_on_time(old self, self, event, result)
  claim rules.reports_until_noted(old self, self, event, result)
  claim rules.prompts_one_report(old self, self, event, result)

  claim rules.starts_what_is_granted(old self, event, result)
  claim rules.counts_running_tasks(old self, self, event)

  if event is :message(placeholder, :reserve)
      and @is_full_for(placeholder.scheduler)
      and not @knows(placeholder) {
    return [:turn_away(placeholder)]
  }

  actions = match event {
    :message(placeholder, message) => @receive(placeholder, message)
    :alarm(alarm) => @ring(alarm)
    :task_finished => {
      if @running > 0 { @running -= 1 }
      []
    }
  }

  prove every action in actions {
    if action is :send(placeholder, :gave_up) { @stages.get(placeholder) == :given_up }
  }

  actions + @fill_slots()
}

fn Worker.knows(self, placeholder: Placeholder) -> Bool {
  claim result == rules.knows(self, placeholder)

  @stages.has(placeholder) or @canceled_early.has(placeholder)
}

// Placeholders that are passed over take no room from other schedulers'. Otherwise they could keep
// an idle worker full for a whole silence.
fn Worker.is_full_for(self, scheduler: SchedulerId) -> Bool {
  claim result == rules.is_full_for(self, scheduler)

  room = @room else return false
  var taken: Int = room.taken
  for other, _ in @passed_over {
    invariant taken == @stages.count((placeholder, stage) => {
      stage is :queued
        and (placeholder.scheduler == scheduler
          or not rules.passes_over(self, placeholder)
          or _rest.has(placeholder.scheduler))
    })

    if other != scheduler { taken -= room.taken_by(other) }
  }

  taken >= room.limit * @slots
}

fn Worker.receive(edit self, placeholder: Placeholder, message: ToWorker) -> List<Action> {
  var actions = List<Action>()
  match message {
    :reserve => actions = @accept(placeholder)
    :grant(task) => actions = @start(placeholder, task)
    :cancel => @cancel(placeholder)

    // If even a second copy of this prompted a report, the two would feed each other.
    :noted if @is_from_latest_wait(placeholder) => {
      @note(placeholder)
      return []
    }
    :noted => {}  // It's about an earlier wait, whose reports were all noted.
  }

  actions + @remind(placeholder.scheduler)
}

fn Worker.accept(edit self, placeholder: Placeholder) -> List<Action> {
  if not @knows(placeholder) {
    @queue.push(placeholder)
    @stages[placeholder] = :queued
    if edit @room is some(room) { room.enter(placeholder.scheduler) }
  }

  [:send(placeholder, :queued)]
}

fn Worker.start(edit self, placeholder: Placeholder, task: Task) -> List<Action> {
  if @awaited.swap_remove(placeholder) is none { return [] }
  @running += 1
  @stages[placeholder] = :started
  [:start(placeholder, task)]
}

fn Worker.cancel(edit self, placeholder: Placeholder) {
  match @stages.get(placeholder) {
    none => @canceled_early.add(placeholder)
    some(:queued) => {
      @stages[placeholder] = :canceled
      if edit @room is some(room) { room.leave(placeholder.scheduler) }
    }
    some(:called) => {
      @stages[placeholder] = :canceled
      @awaited.swap_remove(placeholder)
    }
    some(:started | :canceled | :given_up) => {}
  }
}

// Says whether a placeholder was given up in the wait that its scheduler is being passed over for.
fn Worker.is_from_latest_wait(self, placeholder: Placeholder) -> Bool {
  @passed_over.get(placeholder.scheduler) is some(given_up) and given_up.has(placeholder)
}

fn Worker.note(edit self, placeholder: Placeholder) {
  edit given_up = @passed_over[placeholder.scheduler]
  given_up.note(placeholder)
  if given_up.unnoted.is_empty() { @passed_over.swap_remove(placeholder.scheduler) }
}

// A message from a scheduler that's passed over may mean that it's back, or may be from before its
// silence. So the worker asks, without waiting for its next report to be due.
fn Worker.remind(self, scheduler: SchedulerId) -> List<Action> {
  given_up = @passed_over.get(scheduler) else return []
  oldest = given_up.oldest_unnoted() else panic("passing over ends once every report is noted")
  [:send(oldest, :gave_up)]
}

fn Worker.ring(edit self, alarm: Alarm) -> List<Action> {
  claim identical(@canceled_early, old @canceled_early)
  claim every placeholder: Placeholder {
    @stages.has(placeholder) == (old @stages).has(placeholder)
  }

  match alarm {
    :call_again(placeholder) => {
      if @awaited.has(placeholder) { call_back(placeholder, @timing) } else { [] }
    }
    :give_up(placeholder) => {
      if @awaited.has(placeholder) { @give_up_on(placeholder.scheduler) } else { [] }
    }
    :report_again(placeholder, interval) => {
      if not @is_reporting(placeholder) { return [] }
      report(placeholder, min(interval * 2, @timing.retry * max_backoff))
    }
  }
}

fn Worker.is_reporting(self, placeholder: Placeholder) -> Bool {
  @passed_over.get(placeholder.scheduler) is some(given_up) and given_up.unnoted.has(placeholder)
}

// Gives up every outstanding callback to a scheduler, and reports each, oldest first.
fn Worker.give_up_on(edit self, scheduler: SchedulerId) -> List<Action> {
  proved require any placeholder, _ in @awaited { placeholder.scheduler == scheduler }
  claim rules.keeps_its_settings(old self, self) and @running == old @running
  claim identical(@canceled_early, old @canceled_early)
  claim every placeholder: Placeholder {
    if (old @awaited).has(placeholder) and placeholder.scheduler == scheduler {
      @stages.get(placeholder) == :given_up
        and rules.is_reporting(self, placeholder)
        and rules.reports(result, placeholder)
    } else {
      @stages.get(placeholder) == (old @stages).get(placeholder)
        and rules.is_reporting(self, placeholder) == rules.is_reporting(old self, placeholder)
    }
  }

  claim every placeholder: Placeholder {
    @stages.get(placeholder) == (old @stages).get(placeholder)
      or (old @stages).get(placeholder) == :called
  }

  claim every action in result {
    (action is :send(placeholder, :gave_up) and @stages.get(placeholder) == :given_up)
      or action is :set_alarm(_, :report_again(_, _))
  }

  oldest_first = @callbacks_to(scheduler)
  for done, placeholder in oldest_first {
    invariant identical(@queue, old @queue) and identical(@passed_over, old @passed_over)
    invariant every other: Placeholder {
      if oldest_first[..done].has(other) {
        not @awaited.has(other) and @stages.get(other) == :given_up
      } else {
        @awaited.has(other) == (old @awaited).has(other)
          and @stages.get(other) == (old @stages).get(other)
      }
    }

    @awaited.swap_remove(placeholder)
    @stages[placeholder] = :given_up
  }

  @passed_over[scheduler] = Box.of(GiveUps(oldest_first))
  report_each(oldest_first, @timing.retry)
}

// Lists the outstanding callbacks to a scheduler, oldest first.
fn Worker.callbacks_to(self, scheduler: SchedulerId) -> List<Placeholder> {
  claim every placeholder: Placeholder {
    result.has(placeholder) == (@awaited.has(placeholder) and placeholder.scheduler == scheduler)
  }

  @awaited.keys()
    .filter(placeholder => placeholder.scheduler == scheduler)
    .sorted_by(placeholder => @awaited[placeholder])
}

// Calls back about the next placeholder, for as long as there's one and a slot is free.
fn Worker.fill_slots(edit self) -> List<Action> {
  claim rules.keeps_its_settings(old self, self) and @running == old @running
  claim identical(@canceled_early, old @canceled_early)
  claim identical(@passed_over, old @passed_over)
    and only_calls_back(old @stages, @stages, result, @timing)
  claim @uses_its_slots()

  var actions = List<Action>()
  while @running + @awaited.size < @slots and @queue.pop(@passed_over) is some(placeholder) {
    invariant only_calls_back(old @stages, @stages, actions, @timing)

    if @stages.get(placeholder) != :queued { continue }
    @stages[placeholder] = :called
    if edit @room is some(room) { room.leave(placeholder.scheduler) }
    @awaited[placeholder] = @calls
    @calls += 1
    actions += call_back(placeholder, @timing)
    actions.push(:set_alarm(@timing.wait, :give_up(placeholder)))
  }

  actions
}

// Says whether some queued placeholders are now waited for, with just the actions that takes.
spec fn only_calls_back(
  was: Map<Placeholder, Stage>,
  now: Map<Placeholder, Stage>,
  actions: [Action],
  timing: Timing,
) -> Bool {
  (every placeholder: Placeholder {
    now.get(placeholder) == was.get(placeholder)
      or (was.get(placeholder) == :queued
        and now.get(placeholder) == :called
        and rules.calls_back(actions, placeholder, timing)
        and actions.has(:set_alarm(timing.wait, :give_up(placeholder))))
  })
    and every action in actions {
      match action {
        :send(placeholder, :callback) => now.get(placeholder) == :called
        :set_alarm(after, :give_up(_)) => after == timing.wait
        else => action is :set_alarm(_, :call_again(_))
      }
    }
}

fn call_back(placeholder: Placeholder, timing: Timing) -> List<Action> {
  [:send(placeholder, :callback), :set_alarm(timing.retry, :call_again(placeholder))]
}

// The scheduler may have granted a task that only this report can free, so it's repeated until it's
// noted. That reply is also how the worker learns that a silent scheduler is back.
fn report(placeholder: Placeholder, interval: Duration) -> List<Action> {
  [:send(placeholder, :gave_up), :set_alarm(interval, :report_again(placeholder, interval))]
}

fn report_each(placeholders: [Placeholder], interval: Duration) -> List<Action> {
  claim every placeholder in placeholders { rules.reports(result, placeholder) }
  claim every action in result {
    (action is :send(placeholder, :gave_up) and placeholders.has(placeholder))
      or action is :set_alarm(_, :report_again(_, _))
  }

  var actions = List<Action>()
  for placeholder in placeholders { actions += report(placeholder, interval) }
  actions
}
