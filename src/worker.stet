// The rules that a worker follows. It takes one event at a time, and returns what to do about it.
//
// A worker can't tell a silent scheduler from lost messages. If a callback's wait runs out, it
// gives up its callbacks to that scheduler, and reports each with a `gave_up` message. It then
// passes over that scheduler's placeholders until every one of those reports has been `noted`.
import ./cluster { SchedulerId, Slots }
import ./placeholder_set { PlaceholderSet }
import ./protocol { Placeholder, Timing, ToScheduler, ToWorker }
import ./room { Room }
import ./give_ups { GiveUps, PassedOver }
import ./worker_queue { Queue }
import ./workload { Count, Task }

// A report is repeated less and less often, down to once in this many retry intervals.
const max_backoff = 16

pub type Alarm =
  | call_again(Placeholder)
  | give_up(Placeholder)
  | report_again(Placeholder, interval: Duration)

pub type Event = message(Placeholder, ToWorker) | alarm(Alarm) | task_finished

pub type Action =
  | send(Placeholder, ToScheduler)
  | set_alarm(after: Duration, Alarm)
  | start(Placeholder, Task)
  | turn_away(Placeholder)  // Nothing is sent. This only says what happened, for the trace.

// How far an accepted placeholder has come. The last three are final, and are remembered so that a
// late copy of a message can't bring it back.
pub type Stage = queued | called | started | canceled | given_up

pub type Worker {
  pub readonly timing: Timing,
  pub readonly slots: Slots,
  pub readonly running: Size = 0,

  // These are the outstanding callbacks, numbered in the order that they were made.
  pub readonly awaited: Map<Placeholder, Int> = Map(),
  calls: Int = 0,

  // These were canceled without ever being accepted, so they have no stage. They're kept in case a
  // late `reserve` follows, and a worker that stays full can have millions.
  pub readonly canceled_early: PlaceholderSet = PlaceholderSet(),

  pub readonly stages: Map<Placeholder, Stage> = Map(),
  pub readonly queue: Queue = Queue(),  // A canceled placeholder stays here until it's reached.
  pub readonly passed_over: PassedOver = Map(),
  room: Box<Room>?,  // This is boxed so that workers without a limit stay small.
}
  claim @running + @awaited.size <= @slots

  claim every placeholder, _ in @stages { not @canceled_early.includes(placeholder) }
  claim every placeholder, _ in @awaited { @stages.get(placeholder) == :called }

  // A scheduler that's passed over is still being sent a report, so its return will be noticed.
  claim every scheduler, given_up in @passed_over {
    not given_up.unnoted.is_empty() and every placeholder in given_up.unnoted {
      placeholder.scheduler == scheduler and @stages.get(placeholder) == :given_up
    }
  }

  // No placeholder is forgotten. Until it's final, it's either in the queue or being waited for.
  claim every placeholder, stage in @stages {
    if stage is :queued { @queue.has(placeholder) }
  }
  claim every placeholder, stage in @stages {
    if stage is :called { @awaited.has(placeholder) }
  }

  // Only a noted report shows that a scheduler has been awake since the wait ran out. No slot
  // waits for it while any report is unnoted, so one silence can't cost the worker two waits.
  claim every placeholder, _ in @awaited { not @passed_over.has(placeholder.scheduler) }

  // Room is taken by exactly the placeholders that are waiting their turn.
  claim if @room is some(room) { counts_the_queued(room, @stages) }

pub fn Worker.new(timing: Timing, slots: Slots, limit: Count? = none) -> Worker {
  claim result.limit() == limit and result.uses_its_slots()

  Worker { timing, slots, room: limit.map(per_slot => Box.of(Room(per_slot))) }
}

spec fn counts_the_queued(room: Room, stages: Map<Placeholder, Stage>) -> Bool {
  room.taken == stages.count((_, stage) => stage is :queued) and every scheduler: SchedulerId {
    room.taken_by(scheduler) == stages.count(
      (placeholder, stage) => stage is :queued and placeholder.scheduler == scheduler
    )
  }
}

pub spec fn Worker.limit(self) -> Count? { @room?.limit }

// No slot is free while the queue has a placeholder that isn't being passed over.
pub spec fn Worker.uses_its_slots(self) -> Bool {
  if @running + @awaited.size < @slots { not @queue.has_ready(@passed_over) } else { true }
}

// Counts the placeholders that are waiting their turn, apart from other schedulers' that are being
// passed over.
pub spec fn Worker.in_the_way_of(self, scheduler: SchedulerId) -> Int {
  @stages.count((placeholder, stage) => {
    stage is :queued and (placeholder.scheduler == scheduler or not @is_passed_over(placeholder))
  })
}

fn Worker.knows(self, placeholder: Placeholder) -> Bool {
  claim result == (@stages.has(placeholder) or @canceled_early.includes(placeholder))

  @stages.has(placeholder) or @canceled_early.has(placeholder)
}

// Says whether an event brings a new placeholder to a worker that's full.
pub spec fn Worker.turns_away(self, event: Event) -> Bool {
  event is :message(placeholder, :reserve)
    and not @knows(placeholder)
    and @limit() is some(limit)
    and @in_the_way_of(placeholder.scheduler) >= limit * @slots
}

pub spec fn Worker.is_passed_over(self, placeholder: Placeholder) -> Bool {
  @passed_over.has(placeholder.scheduler)
}

fn Worker.is_reporting(self, placeholder: Placeholder) -> Bool {
  @passed_over.get(placeholder.scheduler) is some(given_up) and given_up.unnoted.has(placeholder)
}

// Says whether an event ends this callback, by ending the wait for any to the same scheduler.
pub spec fn Worker.gives_up(self, event: Event, placeholder: Placeholder) -> Bool {
  event is :alarm(:give_up(expired))
    and @awaited.has(expired)
    and @awaited.has(placeholder)
    and placeholder.scheduler == expired.scheduler
}

// Says whether these actions report giving up, and set an alarm to do so again.
pub spec fn reports(actions: [Action], placeholder: Placeholder) -> Bool {
  actions.has(:send(placeholder, :gave_up)) and any action in actions {
    action is :set_alarm(_, :report_again(about, _)) and about == placeholder
  }
}

// Says whether these actions call back, and set an alarm to do so again.
pub spec fn calls_back(actions: [Action], placeholder: Placeholder, timing: Timing) -> Bool {
  actions.has(:send(placeholder, :callback))
    and actions.has(:set_alarm(timing.retry, :call_again(placeholder)))
}

pub fn Worker.handle(edit self, event: Event) -> List<Action> {
  proved require @uses_its_slots()
  claim @uses_its_slots()

  // It turns away exactly the new placeholders that find it full, and then does nothing else.
  claim every placeholder: Placeholder {
    result.has(:turn_away(placeholder))
      == (event == :message(placeholder, :reserve) and (old self).turns_away(event))
  }

  claim if (old self).turns_away(event) { result.size == 1 and identical(self, old self) }

  // Whatever is in its queue, it never turns away a placeholder that it could serve at once.
  claim every placeholder: Placeholder {
    if result.has(:turn_away(placeholder)) {
      @running + @awaited.size == @slots or @is_passed_over(placeholder)
    }
  }

  // The fixed wait. Each wait sets its alarm as it begins. When that rings, it's over, and so is
  // every other wait for that scheduler. A placeholder is only waited for once, and never while its
  // scheduler is passed over.
  claim every placeholder, _ in @awaited {
    (old @awaited).has(placeholder)
      or (result.has(:set_alarm(old @timing.wait, :give_up(placeholder)))
        and (old @stages).get(placeholder) is none | some(:queued)
        and not @is_passed_over(placeholder))
  }

  claim every placeholder: Placeholder {
    if (old self).gives_up(event, placeholder) {
      not @awaited.has(placeholder)
        and @is_passed_over(placeholder)
        and @is_reporting(placeholder)
        and reports(result, placeholder)
    }
  }

  // A scheduler is passed over from when a wait for it runs out until it notes all those reports.
  claim every placeholder: Placeholder {
    @is_reporting(placeholder)
      == ((old self).gives_up(event, placeholder)
        or ((old self).is_reporting(placeholder) and event != :message(placeholder, :noted)))
  }

  claim @timing == old @timing and @slots == old @slots and @limit() == (old self).limit()

  // A callback is repeated for as long as the wait lasts, and a report until it's noted.
  claim every placeholder, _ in @awaited {
    if not (old @awaited).has(placeholder) or event == :alarm(:call_again(placeholder)) {
      calls_back(result, placeholder, @timing)
    }
  }

  claim if event is :alarm(:report_again(placeholder, _)) and @is_reporting(placeholder) {
    reports(result, placeholder)
  }

  // Noting any of the reports that were given up together prompts none. Any other message
  // that isn't turned away prompts only the oldest that's left.
  claim if event is :message(about, message) and not (old self).turns_away(event) {
    every placeholder: Placeholder {
      result.has(:send(placeholder, :gave_up))
        == (@passed_over.get(about.scheduler) is some(given_up)
          and not (message is :noted and given_up.oldest_first.has(about))
          and given_up.oldest_unnoted() == placeholder)
    }
  }

  // It starts exactly the tasks that it's granted while it waits for them.
  claim every placeholder: Placeholder, task: Task {
    result.has(:start(placeholder, task))
      == (event == :message(placeholder, :grant(task)) and (old @awaited).has(placeholder))
  }

  claim result.count(action => action is :start(_, _)) <= 1
  claim every action in result {
    match action {
      :start(placeholder, _) => @stages.get(placeholder) == :started
      :send(placeholder, :callback) => @awaited.has(placeholder)
      :send(placeholder, :gave_up) => @stages.get(placeholder) == :given_up
      :send(placeholder, :queued) => event == :message(placeholder, :reserve)
      :set_alarm(after, :give_up(_)) => after == @timing.wait
      :set_alarm(_, _) | :turn_away(_) => true
    }
  }

  // A task holds a slot from its start until its end, and nothing else counts as running.
  claim @running == match event {
    :message(placeholder, :grant(_)) if (old @awaited).has(placeholder) => old @running + 1
    :task_finished if old @running > 0 => old @running - 1
    else => old @running
  }

  // A placeholder starts at most one task, and none if the worker says that it gave up.
  claim every placeholder, stage in old @stages {
    if stage is :started | :canceled | :given_up { @stages.get(placeholder) == stage }
  }

  // It only knows of the placeholders that messages have named.
  claim every placeholder, _ in @stages {
    (old @stages).has(placeholder) or (event is :message(about, _) and about == placeholder)
  }

  // A cancel for one that it hasn't accepted is remembered for good, and so it's never queued.
  claim every placeholder: Placeholder {
    @canceled_early.includes(placeholder)
      == ((old @canceled_early).includes(placeholder)
        or (event == :message(placeholder, :cancel) and not (old @stages).has(placeholder)))
  }

  // A placeholder only moves forward, and only for a reason. One that's canceled is never waited
  // for.
  claim every placeholder, stage in @stages {
    (old @stages).get(placeholder) == stage or match stage {
      :queued => event == :message(placeholder, :reserve) and not (old @stages).has(placeholder)
      :called =>
        (old @stages).get(placeholder) == :queued or event == :message(placeholder, :reserve)
      :started => event is :message(about, :grant(_)) and about == placeholder
      :canceled => event == :message(placeholder, :cancel)
      :given_up => (old self).gives_up(event, placeholder)
    }
  }

  claim every placeholder, _ in old @stages { @stages.has(placeholder) }
  claim if event is :message(placeholder, :reserve) and not (old self).turns_away(event) {
    @knows(placeholder) and result.has(:send(placeholder, :queued))
  }

  claim if event is :message(placeholder, :cancel) {
    @stages.get(placeholder) is some(:started | :canceled | :given_up)
      or @canceled_early.includes(placeholder)
  }

  if event is :message(placeholder, :reserve)
      and @is_full_for(placeholder.scheduler)
      and not @knows(placeholder) {
    return [:turn_away(placeholder)]
  }

  actions = match event {
    :message(placeholder, message) => @receive(placeholder, message)
    :alarm(alarm) => @ring(alarm)
    :task_finished => {
      if @running > 0 { @running -= 1 }
      []
    }
  }

  prove every action in actions {
    if action is :send(placeholder, :gave_up) { @stages.get(placeholder) == :given_up }
  }

  actions + @fill_slots()
}

// Placeholders that are passed over take no room from other schedulers'. Otherwise they could keep
// an idle worker full for a whole silence.
fn Worker.is_full_for(self, scheduler: SchedulerId) -> Bool {
  claim result == (@limit() is some(limit) and @in_the_way_of(scheduler) >= limit * @slots)

  room = @room else return false
  var taken: Int = room.taken
  for other, _ in @passed_over {
    invariant taken == @stages.count((placeholder, stage) => {
      stage is :queued
        and (placeholder.scheduler == scheduler
          or not @is_passed_over(placeholder)
          or _rest.has(placeholder.scheduler))
    })

    if other != scheduler { taken -= room.taken_by(other) }
  }

  taken >= room.limit * @slots
}

fn Worker.receive(edit self, placeholder: Placeholder, message: ToWorker) -> List<Action> {
  var actions = List<Action>()
  match message {
    :reserve => actions = @accept(placeholder)
    :grant(task) => actions = @start(placeholder, task)
    :cancel => @cancel(placeholder)

    // If even a second copy of this prompted a report, the two would feed each other.
    :noted if @is_from_latest_wait(placeholder) => {
      @note(placeholder)
      return []
    }
    :noted => {}  // It's about an earlier wait, whose reports were all noted.
  }

  actions + @remind(placeholder.scheduler)
}

fn Worker.accept(edit self, placeholder: Placeholder) -> List<Action> {
  if not @knows(placeholder) {
    @queue.push(placeholder)
    @stages[placeholder] = :queued
    if edit @room is some(room) { room.enter(placeholder.scheduler) }
  }

  [:send(placeholder, :queued)]
}

fn Worker.start(edit self, placeholder: Placeholder, task: Task) -> List<Action> {
  if @awaited.swap_remove(placeholder) is none { return [] }
  @running += 1
  @stages[placeholder] = :started
  [:start(placeholder, task)]
}

fn Worker.cancel(edit self, placeholder: Placeholder) {
  match @stages.get(placeholder) {
    none => @canceled_early.add(placeholder)
    some(:queued) => {
      @stages[placeholder] = :canceled
      if edit @room is some(room) { room.leave(placeholder.scheduler) }
    }
    some(:called) => {
      @stages[placeholder] = :canceled
      @awaited.swap_remove(placeholder)
    }
    some(:started | :canceled | :given_up) => {}
  }
}

// Says whether a placeholder was given up in the wait that its scheduler is being passed over for.
fn Worker.is_from_latest_wait(self, placeholder: Placeholder) -> Bool {
  @passed_over.get(placeholder.scheduler) is some(given_up) and given_up.has(placeholder)
}

fn Worker.note(edit self, placeholder: Placeholder) {
  edit given_up = @passed_over[placeholder.scheduler]
  given_up.note(placeholder)
  if given_up.unnoted.is_empty() { @passed_over.swap_remove(placeholder.scheduler) }
}

// A message from a scheduler that's passed over may mean that it's back, or may be from before its
// silence. So the worker asks, without waiting for its next report to be due.
fn Worker.remind(self, scheduler: SchedulerId) -> List<Action> {
  given_up = @passed_over.get(scheduler) else return []
  oldest = given_up.oldest_unnoted() else panic("passing over ends once every report is noted")
  [:send(oldest, :gave_up)]
}

fn Worker.ring(edit self, alarm: Alarm) -> List<Action> {
  claim identical(@canceled_early, old @canceled_early)
  claim every placeholder: Placeholder {
    @stages.has(placeholder) == (old @stages).has(placeholder)
  }

  match alarm {
    :call_again(placeholder) => {
      if @awaited.has(placeholder) { call_back(placeholder, @timing) } else { [] }
    }
    :give_up(placeholder) => {
      if @awaited.has(placeholder) { @give_up_on(placeholder.scheduler) } else { [] }
    }
    :report_again(placeholder, interval) => {
      if not @is_reporting(placeholder) { return [] }
      report(placeholder, min(interval * 2, @timing.retry * max_backoff))
    }
  }
}

// Gives up every outstanding callback to a scheduler, and reports each, oldest first.
fn Worker.give_up_on(edit self, scheduler: SchedulerId) -> List<Action> {
  proved require any placeholder, _ in @awaited { placeholder.scheduler == scheduler }
  claim @timing == old @timing and @slots == old @slots and @running == old @running
  claim @limit() == (old self).limit() and identical(@canceled_early, old @canceled_early)
  claim every placeholder: Placeholder {
    if (old @awaited).has(placeholder) and placeholder.scheduler == scheduler {
      @stages.get(placeholder) == :given_up
        and @is_reporting(placeholder)
        and reports(result, placeholder)
    } else {
      @stages.get(placeholder) == (old @stages).get(placeholder)
        and @is_reporting(placeholder) == (old self).is_reporting(placeholder)
    }
  }

  claim every placeholder: Placeholder {
    @stages.get(placeholder) == (old @stages).get(placeholder)
      or (old @stages).get(placeholder) == :called
  }

  claim every action in result {
    (action is :send(placeholder, :gave_up) and @stages.get(placeholder) == :given_up)
      or action is :set_alarm(_, :report_again(_, _))
  }

  oldest_first = @callbacks_to(scheduler)
  for done, placeholder in oldest_first {
    invariant identical(@queue, old @queue) and identical(@passed_over, old @passed_over)
    invariant every other: Placeholder {
      if oldest_first[..done].has(other) {
        not @awaited.has(other) and @stages.get(other) == :given_up
      } else {
        @awaited.has(other) == (old @awaited).has(other)
          and @stages.get(other) == (old @stages).get(other)
      }
    }

    @awaited.swap_remove(placeholder)
    @stages[placeholder] = :given_up
  }

  @passed_over[scheduler] = GiveUps(oldest_first)
  report_each(oldest_first, @timing.retry)
}

// Lists the outstanding callbacks to a scheduler, oldest first.
fn Worker.callbacks_to(self, scheduler: SchedulerId) -> List<Placeholder> {
  claim every placeholder: Placeholder {
    result.has(placeholder) == (@awaited.has(placeholder) and placeholder.scheduler == scheduler)
  }

  @awaited.keys()
    .filter(placeholder => placeholder.scheduler == scheduler)
    .sorted_by(placeholder => @awaited[placeholder])
}

// Calls back about the next placeholder, for as long as there's one and a slot is free.
fn Worker.fill_slots(edit self) -> List<Action> {
  claim @timing == old @timing and @slots == old @slots and @running == old @running
  claim @limit() == (old self).limit() and identical(@canceled_early, old @canceled_early)
  claim identical(@passed_over, old @passed_over)
    and only_calls_back(old @stages, @stages, result, @timing)
  claim @uses_its_slots()

  var actions = List<Action>()
  while @running + @awaited.size < @slots and @queue.pop(@passed_over) is some(placeholder) {
    invariant only_calls_back(old @stages, @stages, actions, @timing)

    if @stages.get(placeholder) != :queued { continue }
    @stages[placeholder] = :called
    if edit @room is some(room) { room.leave(placeholder.scheduler) }
    @awaited[placeholder] = @calls
    @calls += 1
    actions += call_back(placeholder, @timing)
    actions.push(:set_alarm(@timing.wait, :give_up(placeholder)))
  }

  actions
}

// Says whether some queued placeholders are now waited for, with just the actions that takes.
spec fn only_calls_back(
  was: Map<Placeholder, Stage>,
  now: Map<Placeholder, Stage>,
  actions: [Action],
  timing: Timing,
) -> Bool {
  (every placeholder: Placeholder {
    now.get(placeholder) == was.get(placeholder)
      or (was.get(placeholder) == :queued
        and now.get(placeholder) == :called
        and calls_back(actions, placeholder, timing)
        and actions.has(:set_alarm(timing.wait, :give_up(placeholder))))
  })
    and every action in actions {
      match action {
        :send(placeholder, :callback) => now.get(placeholder) == :called
        :set_alarm(after, :give_up(_)) => after == timing.wait
        else => action is :set_alarm(_, :call_again(_))
      }
    }
}

fn call_back(placeholder: Placeholder, timing: Timing) -> List<Action> {
  [:send(placeholder, :callback), :set_alarm(timing.retry, :call_again(placeholder))]
}

// The scheduler may have granted a task that only this report can free, so it's repeated until it's
// noted. That reply is also how the worker learns that a silent scheduler is back.
fn report(placeholder: Placeholder, interval: Duration) -> List<Action> {
  [:send(placeholder, :gave_up), :set_alarm(interval, :report_again(placeholder, interval))]
}

fn report_each(placeholders: [Placeholder], interval: Duration) -> List<Action> {
  claim every placeholder in placeholders { reports(result, placeholder) }
  claim every action in result {
    (action is :send(placeholder, :gave_up) and placeholders.has(placeholder))
      or action is :set_alarm(_, :report_again(_, _))
  }

  var actions = List<Action>()
  for placeholder in placeholders { actions += report(placeholder, interval) }
  actions
}
